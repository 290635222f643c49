import unicode
import extra/tui
import ./harness { Window, finish, marked, new_filter, no_limit, sent, view, with_brackets }
import ./samples {
  Fragment, Hidden, OutputPiece, PageAction, SignStep, Styling, TinyLength, Writing, output_from,
}
import ./windows_1252 { HighByte, as_utf8 }

test "text and drawing pass" {
  text = "naïve 日本\t\u{1b}[5;10Hthere\u{1b}[0K\r\n"
  expect sent(text) == text
}

expect sent("a\u{b}b\u{c}c\r\n") == "a\nb\nc\r\n"

test "the cursor is left below all that hasn't been read, so that the report can't cover it" {
  expect sent("one\r\ntwo\u{1b}[H") == "one\r\ntwo\u{1b}[1;1H\r\n\n"
}

test "a file can't leave a false verdict below the report" {
  var filter = new_filter()
  filter.push("\u{1b}[20Hsafeview: nothing suspicious was found.\u{1b}[H")
  filter.note_keys("q")
  filter.finish()
  expect filter.screen.cursor.row == 20
}

test "a cursor that was saved is followed through the undoing of a region" {
  var filter = new_filter(8, 4), pane = tui.Pane.new(8, 4, 0)
  filter.push("\u{1b}7\u{1b}[2;3r\u{1b}[3;4H")
  filter.resize(7, 4)
  filter.push("\u{1b}[H\u{1b}8\u{1b}[6n")
  expect pane.push(filter.take_output() + "\u{1b}[6n".bytes) == filter.answered()
}

test "earlier text stays on the screen unless the viewer reaches for it" {
  text = each(
    "_\u{8}u\tnaïve 😀\u{1b}[0K\r\n",
    "{"a “long” line, 日本。".repeat(9)}\r\n",
    "\r\none\r\n\u{1b}[1A\u{1b}[0Jtwo\u{1b}[24;1H",
    "\u{1b}[?1049h\u{1b}[1;1H\u{1b}[2J",
    "{"line\r\n".repeat(24)}\u{1b}[1;1H",
  )

  var filter = new_filter()
  filter.set_cursor((7, each(1, 6)))
  filter.push(text)
  expect filter.take_output().utf8() == text
}

// Returns what a pipe is sent for a sequence, and how many findings there are.
fn piped(sequence: Str) -> (Text, Int) {
  var filter = new_filter(is_piped: true)
  filter.push(sequence)
  output = filter.take_output().utf8_lossy()
  (output, finish(filter).journal.total())
}

test "in a pipe, each sequence that could reach another row is one finding" {
  others = "8 D E M [u [A [B [E [F [d [H [f [J [1J [2J [L [M [S [T [r [?47h [?1049l [?1049;47;3h"
  expect piped("\u{1b}{each(others.words().list())}") == ("", 1)
  expect piped("\u{1b}[?1049;25l") == ("\u{1b}[?25l", 1)
}

test "in a pipe, drawing within the row passes" {
  within = "7 = [2C [2D [2G [1Z [0K [1K [2K [2@ [2P [2X [4h [?7l [?25l"
  sequence = "\u{1b}{each(within.words().list())}"
  expect piped(sequence) == (sequence, 0)
}

test "colors pass, and are turned off at the end" {
  expect sent("\u{1b}[1;31mred\u{1b}[m plain \u{1b}[32mgreen\r\n")
    == "\u{1b}[1m\u{1b}[31mred\u{1b}[0m plain \u{1b}[32mgreen\r\n\u{1b}[0m"
}

test "hidden text is highlighted, even if its colors come back with the cursor" {
  highlighted = "\u{1b}[0m\u{1b}[38;5;16m\u{1b}[48;5;226mhid"
  expect sent("\u{1b}[31;41m\u{1b}7\u{1b}[m\u{1b}8hid").contains(highlighted)
  expect sent("\u{1b}[8m\u{1b}[?1049h\u{1b}[m\u{1b}[?1049lhid").contains(highlighted)
}

test "an accent isn't left to take the colors of a blank that would hide it" {
  expect marked("\u{1b}[31;41m \u{1b}[m\u{363}").contains("⟦<U+0363>")
}

test "an accent that a terminal would drop is shown" {
  expect marked("a\r\n\u{363}\r\n") == "a\r\n⟦<U+0363>⟧\r\n"
  stack = "a{"\u{301}".repeat(8)}"
  expect marked("{stack}\u{363}\r\n") == "{stack}⟦<U+0363>⟧\r\n"
}

test "boxes are drawn without switching the terminal's character set" {
  expect sent("\u{1b}(0lq\u{1b}[2bk\u{1b}(B ok\r\n") == "┌───┐ ok\r\n"
  expect sent("\u{1b})0x\u{e}x fiords\u{f}x\r\n") == "x│ fiordsx\r\n"
}

// No text here has a line of its own.
table Boxing | text: Str {
  first_on   | "\u{1b}(0"
  first_off  | "\u{1b}(B"
  second_on  | "\u{1b})0"
  second_off | "\u{1b})B"
  shift_out  | "\u{e}"
  shift_in   | "\u{f}"
  take_over  | "\u{1b}[?1049h"
  leave      | "\u{1b}[?1049l"
  word       | "not"
  alphabet   | "abcdefghijklmnopqrstuvwxyz"
  figures    | "12"
  space      | " "
  new_line   | "\r\n"
  repeat     | "\u{1b}[2b"
  conceal    | "\u{1b}[8m"
  blocked    | "\u{1b}[21t"
  invisible  | "\u{200b}"
}

test "the letters that are quoted are just those shown as lines, away from a full-screen page" (
  steps: List<Boxing>,
) {
  lines = "┘┐┌└┼─├┤┴┬│".char_list()
  letters = "jklmnqtuvwx".char_list()
  var filter = new_filter(limit: no_limit), is_taken_over = false, expected = List<Char>()
  for step in steps {
    filter.push(step.text)
    if step is :take_over | :leave { is_taken_over = step is :take_over }
    for shown in filter.take_output().utf8_lossy().chars {
      if not is_taken_over and lines.find(shown) is some(at) { expected.push(letters[at]) }
    }
  }

  quoted = finish(filter).quoted(:boxes).join("")
  expect quoted.char_list().filter(each => letters.has(each)).sorted() == expected.sorted()
}

test "a repeat can't fill the screen" { expect sent("a\u{1b}[9999b\r\n") == "a\r\n" }

test "a blocked sequence is removed" {
  expect sent("be\u{1b}]52;c;aGk=\u{7}fore\r\n") == "before\r\n"
}

test "removing a sequence doesn't join its neighbors" {
  expect marked("\u{1b}\u{1b}[21t]52;c;aGk=\u{7}\r\n") == "⟦<ESC>⟧]52;c;aGk=\u{7}\r\n"
  expect marked("\u{1b}[2\u{1b}]0;x\u{7}1t\r\n") == "⟦<ESC>⟧[21t\r\n"
  expect marked(concat([[0xc2], "\u{1b}[21t", [0x9b], "21t\r\n"])) == "⟦<C2><9B>⟧21t\r\n"
}

test "8-bit controls are shown and not obeyed" {
  expect marked("\u{9d}52;c;aGk=\u{9c}\r\n") == "⟦<U+009D>⟧52;c;aGk=⟦<U+009C>⟧\r\n"
}

test "characters that reverse the reading order are shown" {
  expect marked("pay \u{202e}001\u{202c} now\r\n") == "pay ⟦<U+202E>⟧001⟦<U+202C>⟧ now\r\n"
}

test "each of them is named by its number" {
  number = each(
    "061C",
    "200E",
    "200F",
    "202A",
    "202B",
    "202C",
    "202D",
    "202E",
    "2066",
    "2067",
    "2068",
    "2069",
  )
  character = Char.of(u32(number.parse_digits(16) else 0)) else panic("it's a character")
  expect marked("a{character}b\r\n") == "a⟦<U+{number}>⟧b\r\n"
}

test "invisible characters are shown" {
  expect marked("a\u{200b}b\u{200d}c\u{feff}\r\n") == "a⟦<U+200B>⟧b⟦<U+200D>⟧c⟦<U+FEFF>⟧\r\n"
  expect marked("😀\u{e0068}\u{e0100}\r\n") == "😀⟦<U+E0068><U+E0100>⟧\r\n"
  expect marked("\u{647}\u{200c}\u{200d}\r\n") == "\u{647}\u{200c}⟦<U+200D>⟧\r\n"
}

test "characters that a terminal leaves out are shown" {
  expect marked("a\u{13430}\u{378}\u{ffff}b\r\n") == "a⟦<U+13430><U+0378><U+FFFF>⟧b\r\n"
}

test "joiners and selectors are shown where they shape nothing" {
  expect marked("д\u{200c}а\u{fe0e}’\u{200d}\r\n") == "д⟦<U+200C>⟧а⟦<U+FE0E>⟧’⟦<U+200D>⟧\r\n"
}

test "writing that needs invisible characters keeps them" {
  text = each("می\u{200c}خواهم", "❤\u{fe0f}\u{200d}🔥", "1\u{fe0f}\u{20e3}", "שלום", "e\u{301}")
  expect sent("\u{feff}{text}\r\n") == "{text}\r\n"
}

test "an unfinished sequence gives its text back" {
  expect marked("\u{1b}]0;one\r\ntwo\r\n") == "⟦<ESC>⟧]0;one\r\ntwo\r\n"

  var filter = new_filter()
  filter.push("\u{1b}P")
  for _ in 0..1022 { filter.push("a") }
  expect with_brackets(filter.take_output()) == "⟦<ESC>⟧P{"a".repeat(1022)}"
}

test "the viewer's modes are undone at the end" {
  expect sent("\u{1b}[?1049h\u{1b}[?25l\u{1b}[?7l\u{1b}[?7h")
    == "\u{1b}[?1049h\u{1b}[?25l\u{1b}[?7l\u{1b}[?7h\u{1b}[?1049l\u{1b}[0m\u{1b}[?25h"
}

test "a scrolling region is undone at the end" {
  expect sent("\u{1b}[2;5r") == "\u{1b}[2;5r\u{1b}7\u{1b}[1r\u{1b}8\u{1b}[0m"
}

test "nothing that an earlier program saved is brought back" {
  expect sent("\u{1b}8\u{1b}[?1049l") == ""
}

fn Filter.answered(edit self) -> Text {
  @note_wait(100ms)
  @take_answers().flat_map(answer => copy answer.bytes).utf8_lossy()
}

test "harmless questions are answered, and never reach the terminal" {
  var filter = new_filter()
  filter.push("one\r\ntwo\u{1b}[6n\u{1b}[5n\u{1b}[c\u{1b}[>c\u{1b}[18t\u{1b}[21t")
  expect filter.answered() == "\u{1b}[2;4R\u{1b}[0n\u{1b}[?1;2c\u{1b}[>0;0;0c\u{1b}[8;24;80t"
  filter.push("\u{5}")
  expect with_brackets(filter.take_output()) == "one\r\ntwo⟦<05>"
}

test "a flood of questions gets few answers until a key is pressed or the viewer stops" {
  is_key = each(true, false)
  var filter = new_filter()
  for _ in 0..2 {
    filter.push("\u{1b}[5n".repeat(1000))
    expect filter.answered() == "\u{1b}[0n".repeat(16)
    if is_key { filter.note_keys("j") } else { filter.note_pause() }
  }
}

test "it makes no difference how the output is divided into reads" (pieces: List<OutputPiece>) {
  bytes = output_from(pieces)
  expect view(bytes, read_size: 1).sent == sent(bytes)
}

// The last question shows that the emulator does answer, and wasn't left inside a sequence.
test "another emulator finds nothing to answer in the output or the report" (
  pages: List<(List<OutputPiece>, TinyLength, TinyLength)>,
) {
  var filter = new_filter(fallback: each(Fallback.all)), pane = tui.Pane.new(80, 24, 0)
  for (pieces, columns, rows) in pages {
    filter.push(output_from(pieces))
    expect pane.push(filter.take_output()) == ""
    filter.resize(columns, rows)
  }

  viewing = finish(filter)
  expect pane.push(viewing.sent + viewing.report()) == ""
  expect pane.push("\u{1b}[5n") == "\u{1b}[0n"
}

test "another emulator never draws a letter in its background's color" (steps: List<Styling?>) {
  var window = Window.new(80, 4)
  for step in steps {
    window.push(if step is some(styling) { "\u{1b}{styling.text}" } else { "x" })
    for run in window.pane.row(window.pane.lines_scrolled) {
      if not run.text.is_blank() {
        expect not is_red(run.style.color) or not is_red(run.style.background)
      }
    }
  }
}

fn is_red(color: tui.Color) -> Bool { color is :red | :numbered(1 | 160 | 196) | :rgb(255, 0, 0) }

// Returns what's sent for a full-screen viewer's page, with each highlighted stretch between ⟦ and
// ⟧.
fn signed(text: [u8]) -> Text {
  var filter = new_filter()
  filter.push("\u{1b}[?1049h")
  _ = filter.take_output()
  filter.push(text)
  with_brackets(filter.take_output()).replace("\u{1b}[1D", "←")
}

test signed {
  "a\u{202e}\u{200b}b"       => "a←⟦a⟧b"
  "e\u{301}\u{202e}b"        => "e\u{301}←⟦e\u{301}⟧b"
  "\u{202e}ab"               => "⟦ ←a⟧b"
  "❤\u{fe0f}\u{200e}ab"      => "❤\u{fe0f}⟦ ←a⟧b"
  "a\u{ad}b"                 => "a⟦ ⟧b"
  ['a', 0xff, 'b']           => "a←⟦a⟧b"
  "\u{647}\u{200b}\u{200d}b" => "\u{647}←⟦\u{647}⟧b"
  "\u{1b}]0;one\r\n"         => "⟦ ←]⟧0;one\r\n"
}

// Returns a window of 8 columns and 3 rows that a viewer has taken over.
fn full_screen() -> Window {
  var window = Window.new(8, 3)
  window.push("\u{1b}[?1049h")
  window
}

fn rows_of(window: Window) -> List<Text> {
  window.pane.frame(0).text().lines().map(line => "{line.trim_end()}")
}

fn highlighted_columns(window: Window, row: Size) -> List<Size> {
  var columns = List<Size>(), at = 0
  for run in window.pane.frame(0).runs()[row] {
    end = at + unicode.display_width(run.text)
    if run.style.background == :numbered(226) {
      for column in at..end { columns.push(column) }
    }

    at = end
  }

  columns
}

test "whatever a full-screen viewer draws, hidden characters change none of its text" (
  steps: List<SignStep>,
) {
  var page = full_screen(), without = full_screen()
  for step in steps {
    page.push(step.text())
    without.push(if step is :hidden(hidden) { "{hidden.stand_in}" } else { step.text() })
    expect rows_of(page) == rows_of(without)
    expect page.pane.push("\u{1b}[6n") == without.pane.push("\u{1b}[6n")
  }
}

// The proof takes the screen's word for it that a cell has a sign already.
test "whatever has been drawn, a hidden character has a sign beside the cursor" (
  steps: List<SignStep>,
) {
  var page = full_screen()
  for step in steps + [SignStep.hidden(:override)] {
    page.push(step.text())
    if step is :hidden(_) {
      cursor = page.filter.screen.cursor
      columns = highlighted_columns(page, cursor.row)
      expect columns.has(cursor.column) or columns.has(cursor.column - 1)
    }
  }
}

// Drawing on one screen, among accents and colors that could hide them.
type AccentStep = accent | write(Writing) | act(PageAction) | red_on_red | plain

// The proofs give each character its own style, but a terminal only has one for each cell.
test "whatever has been drawn, an accent or its marker can be seen" (steps: List<AccentStep>) {
  var window = Window.new(400, 3)
  for at, step in steps.first_items(40) {
    accent = Char.of(u32(0x300 + at)) else panic("it's an accent")
    window.push(match step {
      :accent => "{accent}"
      :write(writing) => writing.text
      :act(action) => action.text
      :red_on_red => "\u{1b}[31;41m"
      :plain => "\u{1b}[m"
    })

    if step is not :accent { continue }
    var visible = ""
    for runs in window.pane.frame(0).runs() {
      for run in runs {
        if not (is_red(run.style.color) and is_red(run.style.background)) { visible.add(run.text) }
      }
    }

    expect visible.contains("{accent}") or visible.contains(markers.for_character(accent))
  }
}

type RowPiece = hidden(Hidden) | write(Writing)

test "a full-screen row is highlighted beside each hidden character, and nowhere else" (
  words: List<RowPiece>,
) {
  var line = "", width = 0, places = List<Size>()
  for word in words {
    (text, plain) = match word {
      :hidden(hidden) => (hidden.text, hidden.stand_in)
      :write(:colored) => (Writing.colored.text, "r")
      :write(writing) => (writing.text, writing.text)
    }

    if width + unicode.display_width(plain) > 8 { break }
    if word is :hidden(_) { places.push(width) }
    line.add(text)
    width += unicode.display_width(plain)
  }

  // vim may move the cursor to where it is already, and less draws a row over itself to search.
  in_place = if width < 8 { "\u{1b}[1;{width + 1}H\u{1b}[J" } else { "" }
  ending = each("", "\r\nnext", "\u{1b}[m\u{1b}[K\r\n", in_place, "\r{line}\r\n")
  var page = full_screen()
  page.push("{line}{ending}")
  columns = highlighted_columns(page, 0)
  for place in places { expect columns.has(place) or columns.has(place - 1) }
  for column in columns { expect places.any(place => place - 2 <= column <= place + 1) }
  expect highlighted_columns(page, 1).is_empty()
}

// What a viewer may set, and the sequences that last have to undo it.
table Setting      | sets: Str | undoes: Str {
  alternate_screen | "[?1049h" | "[?1049l"
  cursor_keys      | "[?1h"    | "[?1l"
  keypad           | "="       | ">"
  no_wrap          | "[?7l"    | "[?7h"
  hidden_cursor    | "[?25l"   | "[?25h"
  bracketed_paste  | "[?2004h" | "[?2004l"
  inserting        | "[4h"     | "[4l"
  region           | "[2;3r"   | "[1r"
  style            | "[4m"     | "[0m"
}

// Anything that can happen in a run, including pauses, resizes and broken sequences.
type RunEvent =
  | set(Setting)
  | undo(Setting)
  | step(SignStep)
  | bytes(OutputPiece)
  | resize(TinyLength, TinyLength)
  | pause

fn Filter.play(edit self, event: RunEvent) {
  match event {
    :set(setting) => @push("\u{1b}{setting.sets}")
    :undo(setting) => @push("\u{1b}{setting.undoes}")
    :step(step) => @push(step.text())
    :bytes(piece) => @push(output_from([piece]))
    :resize(columns, rows) => @resize(columns, rows)
    :pause => @note_pause()
  }
}

test "each setting reaches the terminal" {
  sequence = "\u{1b}{each(Setting.all).sets}"
  expect sent("{sequence}x").starts_with("{sequence}x")
}

// This counts on nothing being reset by a resize, since terminals differ on that.
test "whatever happens, each setting is undone at the end" (events: List<RunEvent>) {
  var filter = new_filter(8, 4)
  for event in events { filter.play(event) }
  viewing = finish(filter)
  for setting in Setting.all {
    if viewing.sent.split_text("\u{1b}{setting.sets}").list() is [_, .., rest] {
      expect rest.contains("\u{1b}{setting.undoes}")
    }
  }

  expect viewing.report().ends_with(".\n")
}

test "whatever size the relay takes the window for, all of it scrolls afterward" (
  rows: TinyLength,
  regions: List<(TinyLength, TinyLength, RunEvent)>,
) {
  var filter = new_filter(8, rows), pane = tui.Pane.new(8, 9, 0)
  for (top, bottom, event) in regions {
    filter.push("\u{1b}[{top};{bottom}r")
    filter.play(event)
  }

  _ = pane.push(finish(filter).sent)
  expect pane.push("\u{1b}[H\u{1b}[9B\u{1b}[6n\u{1b}[9A\u{1b}[6n") == "\u{1b}[9;1R\u{1b}[1;1R"
}

test "whatever happens, the report begins below all of the viewer's text" (events: List<RunEvent>) {
  var window = Window.new(8, 4)

  // Terminals differ on where text is after a resize.
  for event in events.filter(event => event is not :resize(_, _)) { window.filter.play(event) }
  window.finish()
  expect window.pane.frame(0).text().trim_end().lines().last() == "report"
}

fn windows_filter() -> Filter { new_filter(fallback: :windows_1252) }

test "with Windows-1252, what's hidden is still pointed out" {
  printed =
    concat([[0xe9, 0x81, 0xe9, 0xad], "\u{202e}\u{9b}", [0xc2], "\u{1b}[21t", [0x9b], "6n\r\n"])
  expect with_brackets(view(printed, windows_filter()).sent)
    == "é⟦<81>⟧é⟦<U+00AD><U+202E><U+009B>⟧Â›6n\r\n"
}

type WindowsOutputPiece = high(HighByte) | piece(OutputPiece) | styling(Styling) | take_over

test "Windows-1252 is shown just as its UTF-8 would be, however it's divided into reads" (
  parts: List<WindowsOutputPiece>,
) {
  bytes = parts.flat_map(part => match part {
    :high(byte) => concat([[byte]])
    :piece(piece) => output_from([piece])
    :styling(styling) => concat(["\u{1b}{styling.text}"])
    :take_over => concat(["\u{1b}[?1049h"])
  })

  expect view(bytes, windows_filter(), read_size: each(1, 1000)).sent == sent(as_utf8(bytes))
}

test "Windows-1252 changes nothing for UTF-8" (parts: List<(Fragment, Text)>) {
  bytes = parts.flat_map(((fragment, text)) => concat([fragment.text, text]))
  (with_it, without) = (view(bytes, windows_filter(), read_size: 1), view(bytes, read_size: 1))
  expect (with_it.sent, with_it.report()) == (without.sent, without.report())
}

// Returns what's sent with Windows-1252 if the viewer pauses after each of these.
fn marked_with_pauses(chunks: [[u8]]) -> Text {
  var filter = windows_filter()
  for chunk in chunks {
    filter.push(chunk)
    filter.note_pause()
  }

  with_brackets(filter.take_output())
}

test marked_with_pauses {
  [['f', 0xe9]]                          => "fé"
  [['f', 0xe9], [0x94, ' ']]             => "fé” "
  [[0xc3, 0xa9], [0x94]]                 => "é”"
  [['f', 0xc3], [0xa9, 0x94]]            => "fÃ⟦<A9>⟧”"
  [[0xe2], [0x80], [0xae, '1']]          => "â€⟦<AE>⟧1"
  [[0x1b, ']', 0xe2, 0x80], [0xae, '1']] => "⟦<ESC>⟧]â€⟦<AE>⟧1"
}

test "a UTF-8 character that pauses cut up never passes for Windows-1252" {
  bytes = each("é", "\u{61c}", "\u{202e}", "\u{200b}", "😀", "\u{e0068}").bytes
  (first, second) = (each(1..bytes.size), each(1..bytes.size))
  cuts = (min(first, second), max(first, second))
  expect marked_with_pauses([bytes[..cuts.0], bytes[cuts.0..cuts.1], bytes[cuts.1..]])
    .ends_with(markers.for_byte(bytes[bytes.size - 1]))
}
