import extra/tui
import ./harness { Window, finish, marked, new_filter, no_limit, sent, view, with_brackets }
import ./samples {
  Fragment, Hidden, OutputPiece, PageAction, SignStep, Styling, TinyLength, Writing, output_from,
}
import ./windows_1252 { HighByte, as_utf8 }

test "text and drawing pass" {
  text = "naïve 日本\t\u{1b}[5;10Hthere\u{1b}[0K\r\n"
  expect sent(text) == text
}

expect sent("a\u{b}b\u{c}c\r\n") == "a\nb\nc\r\n"

test "the cursor is left below all that hasn't been read, so that the report can't cover it" {
  expect sent("one\r\ntwo\u{1b}[H") == "one\r\ntwo\u{1b}[1;1H\r\n\n"
}

test "a file can't leave a false verdict below the report" {
  var filter = new_filter()
  filter.push("\u{1b}[20Hsafeview: nothing suspicious was found.\u{1b}[H")
  filter.note_keys("q")
  filter.finish()
  expect filter.screen.cursor.row == 20
}

test "a cursor that was saved is followed through the undoing of a region" {
  var filter = new_filter(8, 4), pane = tui.Pane.new(8, 4, 0)
  filter.push("\u{1b}7\u{1b}[2;3r\u{1b}[3;4H")
  filter.resize(7, 4)
  filter.push("\u{1b}[H\u{1b}8\u{1b}[6n")
  expect pane.push(filter.take_output() + "\u{1b}[6n".bytes) == filter.answered()
}

test "earlier text stays on the screen unless the viewer reaches for it" {
  text = each(
    "_\u{8}u\tnaïve 😀\u{1b}[0K\r\n",
    "{"a “long” line, 日本。".repeat(9)}\r\n",
    "\r\none\r\n\u{1b}[1A\u{1b}[0Jtwo\u{1b}[24;1H",
    "\u{1b}[?1049h\u{1b}[1;1H\u{1b}[2J",
    "{"line\r\n".repeat(24)}\u{1b}[1;1H",
  )

  var filter = new_filter()
  filter.set_cursor((7, each(1, 6)))
  filter.push(text)
  expect filter.take_output().utf8() == text
}

// Returns what a pipe is sent for a sequence, and how many findings there are.
fn piped(sequence: Str) -> (Text, Int) {
  var filter = new_filter(is_piped: true)
  filter.push(sequence)
  output = filter.take_output().utf8_lossy()
  (output, finish(filter).journal.total())
}

test "in a pipe, each sequence that could reach another row is one finding" {
  others = "8 D E M [u [A [B [E [F [d [H [f [J [1J [2J [L [M [S [T [r [?47h [?1049l [?1049;47;3h"
  expect piped("\u{1b}{each(others.words().list())}") == ("", 1)
  expect piped("\u{1b}[?1049;25l") == ("\u{1b}[?25l", 1)
}

test "in a pipe, drawing within the row passes" {
  within = "7 = [2C [2D [2G [1Z [0K [1K [2K [2@ [2P [2X [4h [?7l [?25l"
  sequence = "\u{1b}{each(within.words().list())}"
  expect piped(sequence) == (sequence, 0)
}

test "a repeat can't fill the screen" { expect sent("a\u{1b}[9999b\r\n") == "a\r\n" }

test "a blocked sequence is removed" {
  expect sent("be\u{1b}]52;c;aGk=\u{7}fore\r\n") == "before\r\n"
}

test "removing a sequence doesn't join its neighbors" {
  expect marked("\u{1b}\u{1b}[21t]52;c;aGk=\u{7}\r\n") == "⟦<ESC>⟧]52;c;aGk=\u{7}\r\n"
  expect marked("\u{1b}[2\u{1b}]0;x\u{7}1t\r\n") == "⟦<ESC>⟧[21t\r\n"
  expect marked(concat([[0xc2], "\u{1b}[21t", [0x9b], "21t\r\n"])) == "⟦<C2><9B>⟧21t\r\n"
}

test "an unfinished sequence gives its text back" {
  expect marked("\u{1b}]0;one\r\ntwo\r\n") == "⟦<ESC>⟧]0;one\r\ntwo\r\n"

  var filter = new_filter()
  filter.push("\u{1b}P")
  for _ in 0..1022 { filter.push("a") }
  expect with_brackets(filter.take_output()) == "⟦<ESC>⟧P{"a".repeat(1022)}"
}

test "the viewer's modes are undone at the end" {
  expect sent("\u{1b}[?1049h\u{1b}[?25l\u{1b}[?7l\u{1b}[?7h")
    == "\u{1b}[?1049h\u{1b}[?25l\u{1b}[?7l\u{1b}[?7h\u{1b}[?1049l\u{1b}[0m\u{1b}[?25h"
}

test "a scrolling region is undone at the end" {
  expect sent("\u{1b}[2;5r") == "\u{1b}[2;5r\u{1b}7\u{1b}[1r\u{1b}8\u{1b}[0m"
}

test "nothing that an earlier program saved is brought back" {
  expect sent("\u{1b}8\u{1b}[?1049l") == ""
}

fn Filter.answered(edit self) -> Text {
  @note_wait(100ms)
  @take_answers().flat_map(answer => copy answer.bytes).utf8_lossy()
}

test "harmless questions are answered, and never reach the terminal" {
  var filter = new_filter()
  filter.push("one\r\ntwo\u{1b}[6n\u{1b}[5n\u{1b}[c\u{1b}[>c\u{1b}[18t\u{1b}[21t")
  expect filter.answered() == "\u{1b}[2;4R\u{1b}[0n\u{1b}[?1;2c\u{1b}[>0;0;0c\u{1b}[8;24;80t"
  filter.push("\u{5}")
  expect with_brackets(filter.take_output()) == "one\r\ntwo⟦<05>"
}

test "a flood of questions gets few answers until a key is pressed or the viewer stops" {
  is_key = each(true, false)
  var filter = new_filter()
  for _ in 0..2 {
    filter.push("\u{1b}[5n".repeat(1000))
    expect filter.answered() == "\u{1b}[0n".repeat(16)
    if is_key { filter.note_keys("j") } else { filter.note_pause() }
  }
}

test "it makes no difference how the output is divided into reads" (pieces: List<OutputPiece>) {
  bytes = output_from(pieces)
  expect view(bytes, read_size: 1).sent == sent(bytes)
}

// The last question shows that the emulator does answer, and wasn't left inside a sequence.
test "another emulator finds nothing to answer in the output or the report" (
  pages: List<(List<OutputPiece>, TinyLength, TinyLength)>,
) {
  var filter = new_filter(fallback: each(Fallback.all)), pane = tui.Pane.new(80, 24, 0)
  for (pieces, columns, rows) in pages {
    filter.push(output_from(pieces))
    expect pane.push(filter.take_output()) == ""
    filter.resize(columns, rows)
  }

  viewing = finish(filter)
  expect pane.push(viewing.sent + viewing.report()) == ""
  expect pane.push("\u{1b}[5n") == "\u{1b}[0n"
}

// What a viewer may set, and the sequences that last have to undo it.
table Setting      | sets: Str | undoes: Str {
  alternate_screen | "[?1049h" | "[?1049l"
  cursor_keys      | "[?1h"    | "[?1l"
  keypad           | "="       | ">"
  no_wrap          | "[?7l"    | "[?7h"
  hidden_cursor    | "[?25l"   | "[?25h"
  bracketed_paste  | "[?2004h" | "[?2004l"
  inserting        | "[4h"     | "[4l"
  region           | "[2;3r"   | "[1r"
  style            | "[4m"     | "[0m"
}

// Anything that can happen in a run, including pauses, resizes and broken sequences.
type RunEvent =
  | set(Setting)
  | undo(Setting)
  | step(SignStep)
  | bytes(OutputPiece)
  | resize(TinyLength, TinyLength)
  | pause

fn Filter.play(edit self, event: RunEvent) {
  match event {
    :set(setting) => @push("\u{1b}{setting.sets}")
    :undo(setting) => @push("\u{1b}{setting.undoes}")
    :step(step) => @push(step.text())
    :bytes(piece) => @push(output_from([piece]))
    :resize(columns, rows) => @resize(columns, rows)
    :pause => @note_pause()
  }
}

test "each setting reaches the terminal" {
  sequence = "\u{1b}{each(Setting.all).sets}"
  expect sent("{sequence}x").starts_with("{sequence}x")
}

// This counts on nothing being reset by a resize, since terminals differ on that.
test "whatever happens, each setting is undone at the end" (events: List<RunEvent>) {
  var filter = new_filter(8, 4)
  for event in events { filter.play(event) }
  viewing = finish(filter)
  for setting in Setting.all {
    if viewing.sent.split_text("\u{1b}{setting.sets}").list() is [_, .., rest] {
      expect rest.contains("\u{1b}{setting.undoes}")
    }
  }

  expect viewing.report().ends_with(".\n")
}

test "whatever size the relay takes the window for, all of it scrolls afterward" (
  rows: TinyLength,
  regions: List<(TinyLength, TinyLength, RunEvent)>,
) {
  var filter = new_filter(8, rows), pane = tui.Pane.new(8, 9, 0)
  for (top, bottom, event) in regions {
    filter.push("\u{1b}[{top};{bottom}r")
    filter.play(event)
  }

  _ = pane.push(finish(filter).sent)
  expect pane.push("\u{1b}[H\u{1b}[9B\u{1b}[6n\u{1b}[9A\u{1b}[6n") == "\u{1b}[9;1R\u{1b}[1;1R"
}

test "whatever happens, the report begins below all of the viewer's text" (events: List<RunEvent>) {
  var window = Window.new(8, 4)

  // Terminals differ on where text is after a resize.
  for event in events.filter(event => event is not :resize(_, _)) { window.filter.play(event) }
  window.finish()
  expect window.pane.frame(0).text().trim_end().lines().last() == "report"
}

fn windows_filter() -> Filter { new_filter(fallback: :windows_1252) }

test "with Windows-1252, what's hidden is still pointed out" {
  printed =
    concat([[0xe9, 0x81, 0xe9, 0xad], "\u{202e}\u{9b}", [0xc2], "\u{1b}[21t", [0x9b], "6n\r\n"])
  expect with_brackets(view(printed, windows_filter()).sent)
    == "é⟦<81>⟧é⟦<U+00AD><U+202E><U+009B>⟧Â›6n\r\n"
}

type WindowsOutputPiece = high(HighByte) | piece(OutputPiece) | styling(Styling) | take_over

test "Windows-1252 is shown just as its UTF-8 would be, however it's divided into reads" (
  parts: List<WindowsOutputPiece>,
) {
  bytes = parts.flat_map(part => match part {
    :high(byte) => concat([[byte]])
    :piece(piece) => output_from([piece])
    :styling(styling) => concat(["\u{1b}{styling.text}"])
    :take_over => concat(["\u{1b}[?1049h"])
  })

  expect view(bytes, windows_filter(), read_size: each(1, 1000)).sent == sent(as_utf8(bytes))
}

test "Windows-1252 changes nothing for UTF-8" (parts: List<(Fragment, Text)>) {
  bytes = parts.flat_map(((fragment, text)) => concat([fragment.text, text]))
  (with_it, without) = (view(bytes, windows_filter(), read_size: 1), view(bytes, read_size: 1))
  expect (with_it.sent, with_it.report()) == (without.sent, without.report())
}

// Returns what's sent with Windows-1252 if the viewer pauses after each of these.
fn marked_with_pauses(chunks: [[u8]]) -> Text {
  var filter = windows_filter()
  for chunk in chunks {
    filter.push(chunk)
    filter.note_pause()
  }

  with_brackets(filter.take_output())
}

test marked_with_pauses {
  [['f', 0xe9]]                          => "fé"
  [['f', 0xe9], [0x94, ' ']]             => "fé” "
  [[0xc3, 0xa9], [0x94]]                 => "é”"
  [['f', 0xc3], [0xa9, 0x94]]            => "fÃ⟦<A9>⟧”"
  [[0xe2], [0x80], [0xae, '1']]          => "â€⟦<AE>⟧1"
  [[0x1b, ']', 0xe2, 0x80], [0xae, '1']] => "⟦<ESC>⟧]â€⟦<AE>⟧1"
}

test "a UTF-8 character that pauses cut up never passes for Windows-1252" {
  bytes = each("é", "\u{61c}", "\u{202e}", "\u{200b}", "😀", "\u{e0068}").bytes
  (first, second) = (each(1..bytes.size), each(1..bytes.size))
  cuts = (min(first, second), max(first, second))
  expect marked_with_pauses([bytes[..cuts.0], bytes[cuts.0..cuts.1], bytes[cuts.1..]])
    .ends_with(markers.for_byte(bytes[bytes.size - 1]))
}
