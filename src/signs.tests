import unicode
import ./harness { Window, new_filter, view, with_brackets }
import ./samples { Hidden, SignStep, Writing }

// Returns what's sent for a full-screen viewer's page, with each highlighted stretch between ⟦ and
// ⟧.
fn signed(text: [u8]) -> Text {
  var filter = new_filter()
  filter.push("\u{1b}[?1049h")
  _ = filter.take_output()
  filter.push(text)
  with_brackets(filter.take_output()).replace("\u{1b}[1D", "←")
}

test signed {
  "a\u{202e}\u{200b}b"       => "a←⟦a⟧b"
  "e\u{301}\u{202e}b"        => "e\u{301}←⟦e\u{301}⟧b"
  "\u{202e}ab"               => "⟦ ←a⟧b"
  "❤\u{fe0f}\u{200e}ab"      => "❤\u{fe0f}⟦ ←a⟧b"
  "a\u{ad}b"                 => "a⟦ ⟧b"
  ['a', 0xff, 'b']           => "a←⟦a⟧b"
  "\u{647}\u{200b}\u{200d}b" => "\u{647}←⟦\u{647}⟧b"
  "\u{1b}]0;one\r\n"         => "⟦ ←]⟧0;one\r\n"
}

test "repeating a sign prints nothing, and isn't a finding" {
  page = "\u{1b}[?1049ha\u{200b}"
  (repeated, once) = (view("{page}\u{1b}[2b"), view(page))
  expect (repeated.sent, repeated.report()) == (once.sent, once.report())
}

// Returns a window of 8 columns and 3 rows that a viewer has taken over.
fn full_screen() -> Window {
  var window = Window.new(8, 3)
  window.push("\u{1b}[?1049h")
  window
}

fn rows_of(window: Window) -> List<Text> {
  window.pane.frame(0).text().lines().map(line => "{line.trim_end()}")
}

fn highlighted_columns(window: Window, row: Size) -> List<Size> {
  var columns = List<Size>(), at = 0
  for run in window.pane.frame(0).runs()[row] {
    end = at + unicode.display_width(run.text)
    if run.style.background == :numbered(226) {
      for column in at..end { columns.push(column) }
    }

    at = end
  }

  columns
}

test "whatever a full-screen viewer draws, hidden characters change none of its text" (
  steps: List<SignStep>,
) {
  var page = full_screen(), without = full_screen()
  for step in steps {
    page.push(step.text())
    without.push(if step is :hidden(hidden) { "{hidden.stand_in}" } else { step.text() })
    expect rows_of(page) == rows_of(without)
    expect page.pane.push("\u{1b}[6n") == without.pane.push("\u{1b}[6n")
  }
}

// The proof takes the screen's word for it that a cell has a sign already.
test "whatever has been drawn, a hidden character has a sign beside the cursor" (
  steps: List<SignStep>,
) {
  var page = full_screen()
  for step in steps + [SignStep.hidden(:override)] {
    page.push(step.text())
    if step is :hidden(_) {
      cursor = page.filter.screen.cursor
      columns = highlighted_columns(page, cursor.row)
      expect columns.has(cursor.column) or columns.has(cursor.column - 1)
    }
  }
}

type RowPiece = hidden(Hidden) | write(Writing)

test "a full-screen row is highlighted beside each hidden character, and nowhere else" (
  words: List<RowPiece>,
) {
  var line = "", width = 0, places = List<Size>()
  for word in words {
    (text, plain) = match word {
      :hidden(hidden) => (hidden.text, hidden.stand_in)
      :write(:colored) => (Writing.colored.text, "r")
      :write(writing) => (writing.text, writing.text)
    }

    if width + unicode.display_width(plain) > 8 { break }
    if word is :hidden(_) { places.push(width) }
    line.add(text)
    width += unicode.display_width(plain)
  }

  // vim may move the cursor to where it is already, and less draws a row over itself to search.
  in_place = if width < 8 { "\u{1b}[1;{width + 1}H\u{1b}[J" } else { "" }
  ending = each("", "\r\nnext", "\u{1b}[m\u{1b}[K\r\n", in_place, "\r{line}\r\n")
  var page = full_screen()
  page.push("{line}{ending}")
  columns = highlighted_columns(page, 0)
  for place in places { expect columns.has(place) or columns.has(place - 1) }
  for column in columns { expect places.any(place => place - 2 <= column <= place + 1) }
  expect highlighted_columns(page, 1).is_empty()
}
