// Keeps what was blocked or exposed, with the words around it.
import ./findings { Kind, Routine }
import ./words { Words, context_bytes }

// A run of exposed text that's longer than this is continued in another finding.
pub const max_run_bytes = 1024

// `before` and `after` begin and end with an ellipsis if there was more.
pub data Finding { kind: Kind, what: Text, before: Text, after: Text }

// Text in the box-drawing set. It's a finding once any of its letters has become a line.
data BoxRun { finding: Finding, has_line: Bool = false }

// How many findings of a kind are listed, waiting for the words after them, and only counted.
data Tally { listed: Int = 0, open: Int = 0, omitted: Int = 0 }

// Each kind has its own limit, so that a flood of one can't push another out of the report.
pub type Journal {
  limit_per_kind: Size,
  pub readonly findings: Map<Finding, Int> = Map(),  // how often each was seen
  pub readonly routines: List<Routine> = [],
  tallies: List<Tally>,
  open: Deque<Finding> = Deque(),
  box_run: BoxRun? = none,      // the one that hasn't ended
  recent: Words = Words.new(),  // the latest on the screen
}
  claim @tallies.size == Kind.all.size and every tally in @tallies { tally.omitted >= 0 }
  claim every _, count in @findings { count > 0 }
  claim if @box_run is some(run) { run.finding.kind is :boxes }

  // No finding is ever forgotten.
  claim every method { @keeps_all_of(old self) }

// Whether the text is quoted under this kind, or the kind has more findings than are listed.
pub spec fn Journal.has(self, kind: Kind, text: Str) -> Bool {
  @omitted(kind) > 0
    or (any finding, _ in @findings { finding.quotes(kind, text) })
    or (any finding in @open { finding.quotes(kind, text) })
    or @box_run is some(run) and run.has_line and run.finding.quotes(kind, text)
}

pub spec fn Finding.quotes(self, kind: Kind, text: Str) -> Bool {
  @kind == kind and @what.contains(text)
}

pub spec fn Journal.keeps_all_of(self, earlier: Journal) -> Bool {
  every kind: Kind {
    every text: Text {
      if earlier.has(kind, text) { @has(kind, text) }
    }
  }
}

pub spec fn Journal.is_finished(self) -> Bool { @open.is_empty() and @box_run is none }

pub fn Journal.new(limit_per_kind: Size) -> Journal {
  Journal { limit_per_kind, tallies: List.filled(Kind.all.size, Tally {}) }
}

pub fn Journal.omitted(self, kind: Kind) -> Int { @tallies[Int(kind)].omitted }

// Returns how many findings there have been, once the journal is finished.
pub fn Journal.total(self) -> Int {
  claim if @is_finished() { (result == 0) == @is_empty() }

  @findings.values().sum() + @tallies.sum(tally => tally.omitted)
}

// Whether nothing has been found.
pub fn Journal.is_empty(self) -> Bool {
  @findings.is_empty()
    and @open.is_empty()
    and @box_run?.has_line != true
    and @tallies.all(tally => tally.omitted == 0)
}

// Notes a character that was shown.
pub fn Journal.add_character(edit self, character: Char) {
  if not @recent.add(character) { return }
  for at in 0..@open.size { @open[at].after.push_char(character) }
  while @open.first() is some(oldest) and oldest.after.size > context_bytes { @close_oldest() }
}

pub fn Journal.add_routine(edit self, routine: Routine) { @routines.push_unique(routine) }

// Notes something that isn't on the screen.
pub fn Journal.add_removed(edit self, kind: Kind, what: Str) {
  claim @has(kind, what)

  @begin(Finding { kind, what, before: @recent.before(), after: "" }, @open.size)
}

// Notes text that was put on the screen to expose it. It joins a run of the same kind.
pub fn Journal.add_exposed(edit self, kind: Kind, text: Str) {
  claim @has(kind, text)

  var run: Finding? = none
  if @open.last() is some(last)
      and last.kind == kind
      and last.after.is_blank()
      and last.what.size < max_run_bytes {
    run = @open.pop_back()
  }

  before = if run is none { @recent.before() } else { "" }
  for character in text.chars { @add_character(character) }
  match take run {
    some(earlier) =>
      @open.push_back(Finding { ..earlier, what: "{earlier.what}{earlier.after}{text}", after: "" })
    none => @begin(Finding { kind, what: text, before, after: "" }, @open.size)
  }
}

// Notes how the viewer spelled a character in the box-drawing set, before it's noted as shown.
pub fn Journal.add_to_box_run(edit self, text: Str, is_line: Bool) {
  claim if is_line { @has(:boxes, text) }

  if text == " " and not is_line {
    if edit @box_run is some(run) { run.finding.after = " " }
    return
  }

  if @box_run is some(full) and full.finding.what.size >= max_run_bytes { @end_box_run() }
  var run = @box_run.take()
    else BoxRun { finding: Finding { kind: :boxes, what: "", before: @recent.before(), after: "" } }

  run.finding.what.add(replace(edit run.finding.after, ""))
  run.finding.what.add(text)
  if is_line { run.has_line = true }
  @box_run = run
}

pub fn Journal.is_in_box_run(self) -> Bool { @box_run is not none }

pub fn Journal.end_box_run(edit self) {
  run = @box_run.take() else return
  if not run.has_line { return }

  // Concealed text may go on past the boxes, and can only be joined while it's last.
  is_joinable = @open.last() is some(last) and last.kind is not :boxes and last.after.is_blank()
  @begin(run.finding, if is_joinable { @open.size - 1 } else { @open.size })
}

// Stops waiting for the words after the latest findings.
pub fn Journal.finish(edit self) {
  claim @is_finished()

  @end_box_run()
  while not @open.is_empty() { @close_oldest() }
}

// `at` is its place among the open findings.
fn Journal.begin(edit self, take finding: Finding, at: Size) {
  claim @has(finding.kind, finding.what)

  edit tally = @tallies[Int(finding.kind)]

  // Findings only pile up like this when there are no words between them.
  if tally.open - context_bytes >= @limit_per_kind {
    tally.omitted += 1
    return
  }

  tally.open += 1
  @open.insert(at, finding)
}

fn Journal.close_oldest(edit self) {
  var finding = @open.pop_front() else panic("a finding is open")
  finding.after = words.shortened(take finding.after)

  edit tally = @tallies[Int(finding.kind)]
  tally.open -= 1
  if edit @findings.get(finding) is some(count) {
    count += 1
  } else if tally.listed < @limit_per_kind {
    tally.listed += 1
    @findings.put(finding, 1)
  } else {
    tally.omitted += 1
  }
}
