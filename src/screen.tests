import extra/tui
import ./harness { Window, answered, new_filter, sent }
import ./samples { bytes_for }

// This goes a little past the edges of the test's window.
type Distance = Int where 1 <= it <= 12

// Anything that could move the cursor.
type CursorStep =
  | letter
  | wide
  | accent
  | line(Distance)
  | go(Distance, Distance)
  | region(Distance, Distance)
  | nudge(Motion, Distance)
  | control(drawing.Control)
  | any(Command)

fn CursorStep.command(self) -> Command? {
  match self {
    :letter | :wide | :accent | :line(_) => none
    :go(row, column) => :move_to(row, column)
    :region(top, bottom) => :scroll_within(top, bottom)
    :nudge(motion, count) => :move(motion, count)
    :control(control) => :control(control)
    :any(command) => command
  }
}

fn CursorStep.text(self) -> Text {
  match self {
    :letter => "a"
    :wide => "日"
    :accent => "e\u{301}"
    :line(length) => "x".repeat(length)
    else => ""
  }
}

test "the cursor is where another terminal emulator puts it" (steps: List<CursorStep>) {
  var window = Window.new(10, 6)
  for step in steps {
    if step.command() is some(command) { window.push(bytes_for(command)) }
    window.push(step.text())
    cursor = window.filter.screen.cursor
    expect window.pane.push("\u{1b}[6n") == "\u{1b}[{cursor.row + 1};{cursor.column + 1}R"
  }
}

test "a smaller window keeps the cursor inside" {
  var screen = Screen.new(80, 24)
  screen.apply(:move_to(24, 80))
  expect screen.resize(1, 1).is_empty()
  screen.print('日')
  expect screen.cursor == Position {}
}

test "a cursor that was saved is followed through the undoing of a region" {
  var filter = new_filter(8, 4), pane = tui.Pane.new(8, 4, 0)
  filter.push("\u{1b}7\u{1b}[2;3r\u{1b}[3;4H")
  filter.resize(7, 4)
  filter.push("\u{1b}[H\u{1b}8\u{1b}[6n")
  expect pane.push(filter.take_output() + "\u{1b}[6n".bytes) == answered(edit filter)
}

test "nothing that an earlier program saved is brought back" {
  expect sent("\u{1b}8\u{1b}[?1049l") == ""
}
