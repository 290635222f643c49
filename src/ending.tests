// However a run goes, the terminal is given back as it was, with the cursor below the viewer's
// text.
import extra/tui
import ./filter { Filter }
import ./harness { Window, finish, new_filter, sent }
import ./samples { OutputPiece, SignStep, TinyLength, output_from }

test "the cursor is left below all that hasn't been read, so that the report can't cover it" {
  expect sent("one\r\ntwo\u{1b}[H") == "one\r\ntwo\u{1b}[1;1H\r\n\n"
}

test "a file can't leave a false verdict below the report" {
  var filter = new_filter()
  filter.push("\u{1b}[20Hsafeview: nothing suspicious was found.\u{1b}[H")
  filter.note_keys("q")
  _ = filter.finish()
  expect filter.screen.cursor.row == 20
}

test "the viewer's modes are undone at the end" {
  expect sent("\u{1b}[?1049h\u{1b}[?25l\u{1b}[?7l\u{1b}[?7h")
    == "\u{1b}[?1049h\u{1b}[?25l\u{1b}[?7l\u{1b}[?7h\u{1b}[?1049l\u{1b}[0m\u{1b}[?25h"
}

test "a scrolling region is undone at the end" {
  expect sent("\u{1b}[2;5r") == "\u{1b}[2;5r\u{1b}7\u{1b}[1r\u{1b}8\u{1b}[0m"
}

// What a viewer may set, and the sequences that last have to undo it.
table Setting      | sets: Str | undoes: Str {
  alternate_screen | "[?1049h" | "[?1049l"
  cursor_keys      | "[?1h"    | "[?1l"
  keypad           | "="       | ">"
  no_wrap          | "[?7l"    | "[?7h"
  hidden_cursor    | "[?25l"   | "[?25h"
  bracketed_paste  | "[?2004h" | "[?2004l"
  inserting        | "[4h"     | "[4l"
  region           | "[2;3r"   | "[1r"
  style            | "[4m"     | "[0m"
}

// Anything that can happen in a run, including pauses, resizes and broken sequences.
type RunEvent =
  | set(Setting)
  | undo(Setting)
  | step(SignStep)
  | bytes(OutputPiece)
  | resize(TinyLength, TinyLength)
  | pause

fn play(edit filter: Filter, event: RunEvent) {
  match event {
    :set(setting) => filter.push("\u{1b}{setting.sets}")
    :undo(setting) => filter.push("\u{1b}{setting.undoes}")
    :step(step) => filter.push(step.text())
    :bytes(piece) => filter.push(output_from([piece]))
    :resize(columns, rows) => filter.resize(columns, rows)
    :pause => filter.note_pause()
  }
}

test "each setting reaches the terminal" {
  sequence = "\u{1b}{each(Setting.all).sets}"
  expect sent("{sequence}x").starts_with("{sequence}x")
}

// This counts on nothing being reset by a resize, since terminals differ on that.
test "whatever happens, each setting is undone at the end" (events: List<RunEvent>) {
  var filter = new_filter(8, 4)
  for event in events { play(edit filter, event) }
  viewing = finish(filter)
  for setting in Setting.all {
    if viewing.sent.split_text("\u{1b}{setting.sets}").list() is [_, .., rest] {
      expect rest.contains("\u{1b}{setting.undoes}")
    }
  }

  expect viewing.report().ends_with(".\n")
}

test "whatever size the relay takes the window for, all of it scrolls afterward" (
  rows: TinyLength,
  regions: List<(TinyLength, TinyLength, RunEvent)>,
) {
  var filter = new_filter(8, rows), pane = tui.Pane.new(8, 9, 0)
  for (top, bottom, event) in regions {
    filter.push("\u{1b}[{top};{bottom}r")
    play(edit filter, event)
  }

  _ = pane.push(finish(filter).sent)
  expect pane.push("\u{1b}[H\u{1b}[9B\u{1b}[6n\u{1b}[9A\u{1b}[6n") == "\u{1b}[9;1R\u{1b}[1;1R"
}

test "whatever happens, the report begins below all of the viewer's text" (events: List<RunEvent>) {
  var window = Window.new(8, 4)

  // Terminals differ on where text is after a resize.
  for event in events.filter(event => event is not :resize(_, _)) {
    play(edit window.filter, event)
  }

  window.finish()
  expect window.pane.frame(0).text().trim_end().lines().last() == "report"
}
