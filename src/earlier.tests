import extra/tui
import ./drawing { Command }
import ./harness { Window, new_filter }
import ./samples { Digit, PageStep, bytes_for }

test "earlier text stays on the screen unless the viewer reaches for it" {
  text = each(
    "_\u{8}u\tnaïve 😀\u{1b}[0K\r\n",
    "{"a “long” line, 日本。".repeat(9)}\r\n",
    "\r\none\r\n\u{1b}[1A\u{1b}[0Jtwo\u{1b}[24;1H",
    "\u{1b}[?1049h\u{1b}[1;1H\u{1b}[2J",
    "{"line\r\n".repeat(24)}\u{1b}[1;1H",
  )

  var filter = new_filter(destination: :terminal((7, each(1, 6))))
  filter.push(text)
  expect filter.take_output().utf8() == text
}

// Every line of the scrollback and the screen.
fn lines_of(pane: tui.Pane) -> List<Text> {
  List.filled_by(pane.lines_scrolled + pane.rows, number => {
    "{pane.row(number).map(run => run.text).join("").trim_end()}"
  })
}

// Adds the other ways to reach an earlier row: a jump, any command at all, or a change of height.
type ReachingStep = step(PageStep) | go(Digit, Digit) | any(Command) | height(Digit)

fn ReachingStep.bytes(self) -> List<u8> {
  match self {
    :step(:narrow(count)) => concat(["x".repeat(count)])
    :step(:wide) => concat(["日😀"])
    :step(:bare(base)) => concat([base.text])
    :step(:accented(_)) => concat(["\u{301}"])
    :step(:trick(trick, count)) => concat(["\u{1b}[{count}{trick.final}"])
    :step(:act(action)) => concat([action.text])
    :go(row, column) => concat(["\u{1b}[{row};{column}H"])
    :any(command) => bytes_for(command)
    :height(_) => []
  }
}

test "whatever is drawn, all that was printed before the run is kept as it was" (
  count: Digit,
  has_label: Bool,
  is_late: Bool,
  steps: List<ReachingStep>,
) {
  var pane = tui.Pane.new(8, 6, 100_000)
  earlier = List.filled_by(count - 1, number => "line {number}")
  label = if has_label { "name:" } else { "" }
  _ = pane.push((earlier + ["{label}"]).join("\r\n"))

  // Only the terminal's reply can show that there's a label.
  reply = (u16(min(count, 6)), u16(label.size + 1))
  cursor: (u16, u16)? = if has_label or not is_late { reply } else { none }
  var window = Window { filter: new_filter(8, 6, destination: :terminal(cursor)), pane }
  for step in steps {
    if step is :height(rows) {
      window.pane.resize(8, rows)
      window.filter.resize(8, rows)
    }

    window.push(step.bytes())
  }

  window.finish()
  lines = lines_of(window.pane)
  expect lines[..earlier.size] == earlier and lines[earlier.size].starts_with(label)
}
