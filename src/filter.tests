// What becomes of whole and broken sequences. The rest that goes through a filter is tested by
// subject, as in markers.tests, signs.tests, earlier.tests and ending.tests.
import extra/tui
import ./harness { finish, marked, new_filter, sent, view, with_brackets }
import ./samples { OutputPiece, TinyLength, output_from }

test "text and drawing pass" {
  text = "naïve 日本\t\u{1b}[5;10Hthere\u{1b}[0K\r\n"
  expect sent(text) == text
}

expect sent("a\u{b}b\u{c}c\r\n") == "a\nb\nc\r\n"

test "a repeat can't fill the screen" { expect sent("a\u{1b}[9999b\r\n") == "a\r\n" }

test "a blocked sequence is removed" {
  expect sent("be\u{1b}]52;c;aGk=\u{7}fore\r\n") == "before\r\n"
}

test "removing a sequence doesn't join its neighbors" {
  expect marked("\u{1b}\u{1b}[21t]52;c;aGk=\u{7}\r\n") == "⟦<ESC>⟧]52;c;aGk=\u{7}\r\n"
  expect marked("\u{1b}[2\u{1b}]0;x\u{7}1t\r\n") == "⟦<ESC>⟧[21t\r\n"
  expect marked(concat([[0xc2], "\u{1b}[21t", [0x9b], "21t\r\n"])) == "⟦<C2><9B>⟧21t\r\n"
}

test "an unfinished sequence gives its text back" {
  expect marked("\u{1b}]0;one\r\ntwo\r\n") == "⟦<ESC>⟧]0;one\r\ntwo\r\n"

  var filter = new_filter()
  filter.push("\u{1b}P")
  for _ in 0..1022 { filter.push("a") }
  expect with_brackets(filter.take_output()) == "⟦<ESC>⟧P{"a".repeat(1022)}"
}

test "it makes no difference how the output is divided into reads" (pieces: List<OutputPiece>) {
  bytes = output_from(pieces)
  expect view(bytes, read_size: 1).sent == sent(bytes)
}

// The last question shows that the emulator does answer, and wasn't left inside a sequence.
test "another emulator finds nothing to answer in the output or the report" (
  pages: List<(List<OutputPiece>, TinyLength, TinyLength)>,
) {
  var filter = new_filter(encoding: each(Encoding.all)), pane = tui.Pane.new(80, 24, 0)
  for (pieces, columns, rows) in pages {
    filter.push(output_from(pieces))
    expect pane.push(filter.take_output()) == ""
    filter.resize(columns, rows)
  }

  viewing = finish(filter)
  expect pane.push(viewing.sent + viewing.report()) == ""
  expect pane.push("\u{1b}[5n") == "\u{1b}[0n"
}
