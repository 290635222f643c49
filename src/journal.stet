// Keeps what was blocked or exposed, with the words around it.
import ./findings { Finding, Kind, Routine }
import ./gatherer { Gatherer, Run }
import ./words { context_bytes }

// Findings of one kind may wait for their words in greater numbers than the limit, since they may
// turn out to be repeats, which don't count toward it. Each waits for `context_bytes` of text, so
// with a byte of text after each, about this many are waiting at once.
const usually_waiting = context_bytes

// How many findings of a kind are listed, waiting for the words after them, and only counted.
data Tally { listed: Int = 0, waiting: Int = 0, omitted: Int = 0 }

// Each kind has its own limit, so that a flood of one can't push another out of the report.
pub type Journal {
  limit_per_kind: Size,
  pub readonly findings: Map<Finding, Int> = Map(),  // how often each was seen
  pub readonly routines: List<Routine> = [],
  tallies: List<Tally>,
  gatherer: Gatherer = Gatherer.new(),
  box_run: Run? = none,  // text in the box-drawing set, which is kept once a letter becomes a line
}
  claim @tallies.size == Kind.all.size and every tally in @tallies { tally.omitted >= 0 }
  claim every _, count in @findings { count > 0 }
  claim if @box_run is some(run) { run.kind is :boxes }
  claim if @gatherer.latest is some(run) { run.is_kept }

  // No finding is ever forgotten.
  claim every method { @keeps_all_of(old self) }

// Whether the text is quoted under this kind, or the kind has more findings than are listed.
pub spec fn Journal.has(self, kind: Kind, text: Str) -> Bool {
  @omitted(kind) > 0
    or (any finding, _ in @findings { finding.quotes(kind, text) })
    or @gatherer.has(kind, text)
    or @box_run is some(run) and run.quotes(kind, text)
}

pub spec fn Journal.keeps_all_of(self, earlier: Journal) -> Bool {
  every kind: Kind {
    every text: Text {
      if earlier.has(kind, text) { @has(kind, text) }
    }
  }
}

pub spec fn Journal.is_finished(self) -> Bool { @gatherer.is_empty() and @box_run is none }

pub fn Journal.new(limit_per_kind: Size) -> Journal {
  Journal { limit_per_kind, tallies: List.filled(Kind.all.size, Tally {}) }
}

pub fn Journal.omitted(self, kind: Kind) -> Int { @tallies[Int(kind)].omitted }

// Returns how many findings there have been, once the journal is finished.
pub fn Journal.total(self) -> Int {
  claim if @is_finished() { (result == 0) == @is_empty() }

  @findings.values().sum() + @tallies.sum(tally => tally.omitted)
}

// Whether nothing has been found.
pub fn Journal.is_empty(self) -> Bool {
  @findings.is_empty()
    and @gatherer.is_empty()
    and @box_run?.is_kept != true
    and @tallies.all(tally => tally.omitted == 0)
}

// Notes a character that was shown.
pub fn Journal.add_character(edit self, character: Char) {
  @gatherer.add_character(character)
  @record_complete()
}

pub fn Journal.add_routine(edit self, routine: Routine) { @routines.push_unique(routine) }

// Notes something that isn't on the screen.
pub fn Journal.add_removed(edit self, kind: Kind, what: Str) {
  claim @has(kind, what)

  if @admit(kind) { @gatherer.begin(@gatherer.new_run(kind, what)) }
}

// Notes text that was put on the screen to expose it. It joins a run of the same kind.
pub fn Journal.add_exposed(edit self, kind: Kind, text: Str) {
  claim @has(kind, text)

  fresh = @gatherer.add_exposed(kind, text)
  @record_complete()
  if take fresh is some(run) and @admit(kind) { @gatherer.begin(run) }
}

// Notes how the viewer spelled a character in the box-drawing set, before it's noted as shown.
pub fn Journal.add_to_box_run(edit self, text: Str, is_line: Bool) {
  claim if is_line { @has(:boxes, text) }

  if text == " " and not is_line {
    if edit @box_run is some(run) { run.gap = " " }
    return
  }

  if @box_run is some(full) and not full.can_take(:boxes) { @end_box_run() }
  var run = @box_run.take() else @gatherer.new_run(:boxes, "", is_kept: false)
  run.extend(text)
  if is_line { run.is_kept = true }
  @box_run = run
}

pub fn Journal.is_in_box_run(self) -> Bool { @box_run is not none }

// This doesn't end the latest run, since concealed text may go on past the boxes.
pub fn Journal.end_box_run(edit self) {
  run = @box_run.take() else return
  if run.is_kept and @admit(:boxes) { @gatherer.add_ended(run) }
}

// Stops waiting for the words after the latest findings.
pub fn Journal.finish(edit self) {
  claim @is_finished()

  @end_box_run()
  while not @gatherer.is_empty() { @record_oldest() }
}

// Counts a new finding, and returns whether it may wait for the words after it. A flood with no
// words in it would otherwise pile up without end.
fn Journal.admit(edit self, kind: Kind) -> Bool {
  claim result or @omitted(kind) > 0

  edit tally = @tallies[Int(kind)]
  has_room = tally.waiting < @limit_per_kind + usually_waiting
  if has_room { tally.waiting += 1 } else { tally.omitted += 1 }
  has_room
}

fn Journal.record_complete(edit self) {
  while @gatherer.has_complete() { @record_oldest() }
}

fn Journal.record_oldest(edit self) {
  finding = @gatherer.take_oldest() else panic("a finding is waiting")
  edit tally = @tallies[Int(finding.kind)]
  tally.waiting -= 1
  if edit @findings.get(finding) is some(count) {
    count += 1
  } else if tally.listed < @limit_per_kind {
    tally.listed += 1
    @findings.put(finding, 1)
  } else {
    tally.omitted += 1
  }
}
