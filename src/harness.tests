// Makes, feeds and finishes filters, for the tests of all that a viewer's output goes through.
import extra/tui
import ./filter { Destination, Filter, Setup }
import ./findings { Finding, Kind }
import ./journal { Journal }
import ./report
import ./scanner { Encoding }
import ./screen { Length }

// No test has this many findings of one kind.
pub const no_limit = 100_000

pub fn new_filter(
  columns: Length = 80,
  rows: Length = 24,
  limit: Size = 20,
  encoding: Encoding = :utf8,
  destination: Destination = :terminal((1, 1)),
) -> Filter {
  Filter.new(Setup { destination, columns, rows, encoding }, Journal.new(limit))
}

// What the terminal was sent in a run, and what was found.
pub data Viewing { sent: Text, journal: Journal }

// Ends a run with `printed`, which comes in reads of `read_size` bytes.
pub fn view(
  printed: [u8],
  take filter: Filter = new_filter(),
  read_size: Size = 1 << 20,
) -> Viewing {
  for chunk in printed.chunks(read_size) { filter.push(chunk) }
  finish(filter)
}

pub fn finish(take filter: Filter) -> Viewing {
  journal = filter.finish()
  Viewing { sent: filter.take_output().utf8_lossy(), journal }
}

pub fn Viewing.report(self) -> Text { report.render(@journal).utf8_lossy() }

// Returns each finding that's listed, as often as it was seen.
pub fn Viewing.findings(self) -> List<Finding> {
  var found = List<Finding>()
  for finding, count in @journal.findings { found.grow_by(count, finding) }
  found
}

pub fn Viewing.quoted(self, kind: Kind) -> List<Text> {
  @findings().filter(finding => finding.kind == kind).map(finding => finding.what)
}

pub fn sent(printed: [u8]) -> Text { view(printed).sent }

pub fn marked(printed: [u8]) -> Text { with_brackets(sent(printed)) }

pub fn report_for(printed: [u8]) -> Text { view(printed).report() }

// Puts each highlighted stretch between ⟦ and ⟧.
pub fn with_brackets(output: [u8]) -> Text {
  output.utf8_lossy().replace("\u{1b}[38;5;16m\u{1b}[48;5;226m", "⟦").replace("\u{1b}[0m", "⟧")
}

// A filter, and another terminal emulator that shows its output.
pub data Window { filter: Filter, pane: tui.Pane }

pub fn Window.new(columns: Length, rows: Length) -> Window {
  Window { filter: new_filter(columns, rows), pane: tui.Pane.new(columns, rows, 0) }
}

pub fn Window.push(edit self, printed: [u8]) {
  @filter.push(printed)
  _ = @pane.push(@filter.take_output())
}

// Ends the run, and prints the word "report" where the report would begin.
pub fn Window.finish(edit self) {
  _ = @filter.finish()
  _ = @pane.push(@filter.take_output() + "report".bytes)
}

pub fn is_red(color: tui.Color) -> Bool {
  color is :red | :numbered(1 | 160 | 196) | :rgb(255, 0, 0)
}

// Returns the answers that a viewer gets if it waits now.
pub fn answered(edit filter: Filter) -> Text {
  filter.note_wait(100ms)
  filter.take_answers().flat_map(answer => copy answer.bytes).utf8_lossy()
}
