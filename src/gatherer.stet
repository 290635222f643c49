// Gathers findings for a viewer's report and for a check. It joins hidden text into runs, and keeps
// each finding until it has the words after it.
import ./findings { Finding, Kind }
import ./words { Words, context_bytes }

// A run that's longer than this is continued in another finding.
const max_run_bytes = 1024

// A finding that only blanks have followed, so that more of its kind could still join it.
pub data Run {
  kind: Kind,
  what: Text,
  before: Text,
  gap: Text = "",  // those blanks, which are inside the run if it goes on, and after it otherwise
  is_kept: Bool,   // If it isn't, the run is followed to its end and then dropped.
}

pub spec fn Run.quotes(self, kind: Kind, text: Str) -> Bool {
  @is_kept and @kind == kind and @what.contains(text)
}

pub fn Run.can_take(self, kind: Kind) -> Bool { @kind == kind and @what.size < max_run_bytes }

pub fn Run.extend(edit self, text: Str) {
  @what.add(@gap)
  @what.add(text)
  @gap.clear()
}

pub type Gatherer {
  recent: Words = Words.new(),
  waiting: Deque<Finding> = Deque(),  // for the words after them, oldest first
  pub readonly latest: Run? = none,   // It comes after all of those.
}
  // A finding that's kept leaves only by being taken.
  claim every method except [take_oldest] { @keeps_all_of(old self) }

  // Only a new run can change what the latest one is.
  claim every method except [begin] { @continues(old self) }

pub spec fn Gatherer.has(self, kind: Kind, text: Str) -> Bool {
  (any finding in @waiting { finding.quotes(kind, text) })
    or @latest is some(run) and run.quotes(kind, text)
}

spec fn Gatherer.keeps_all_of(self, earlier: Gatherer) -> Bool {
  every kind: Kind {
    every text: Text {
      if earlier.has(kind, text) { @has(kind, text) }
    }
  }
}

spec fn Gatherer.continues(self, earlier: Gatherer) -> Bool {
  run = @latest else return true
  earlier.latest is some(was) and was.kind == run.kind and was.is_kept == run.is_kept
}

pub fn Gatherer.new() -> Gatherer { Gatherer {} }

pub fn Gatherer.is_empty(self) -> Bool { @waiting.is_empty() and @latest is none }

// Returns a run that begins after the words so far.
pub fn Gatherer.new_run(self, kind: Kind, what: Str, is_kept: Bool = true) -> Run {
  Run { kind, what, before: @recent.before(), is_kept }
}

// Makes this the latest run, and ends the one that was.
pub fn Gatherer.begin(edit self, take run: Run) {
  @end_latest()
  @latest = run
}

// Takes a run that has ended. It goes before the latest, which may still go on.
pub fn Gatherer.add_ended(edit self, take run: Run) {
  Run { kind, what, before, gap, is_kept } = take run
  if is_kept {
    @waiting.push_back(Finding { kind, what, before, after: gap })
  }
}

// Adds hidden text or a marker to the words. If it can't join the latest run, it's returned as a
// new one, for the caller to count and begin.
pub fn Gatherer.add_exposed(edit self, kind: Kind, text: Str) -> Run? {
  claim if result is some(run) { run.quotes(kind, text) }
  claim if result is none {
    @latest is some(run) and run.kind == kind and run.what.contains(text)
  }

  if edit @latest is some(run) and run.can_take(kind) {
    run.extend(text)
    for character in text.chars { _ = @add_to_words(character) }
    return none
  }

  fresh = @new_run(kind, text)
  for character in text.chars { @add_character(character) }
  fresh
}

// Adds a character that isn't part of the latest run to the words.
pub inline fn Gatherer.add_character(edit self, character: Char) {
  if @add_to_words(character) and @latest is not none { @widen_gap(character) }
}

// Whether the oldest finding has all the words after it.
pub fn Gatherer.has_complete(self) -> Bool {
  @waiting.first() is some(oldest) and is_complete(oldest)
}

// Returns the oldest finding, with as many of the words after it as have come.
pub fn Gatherer.take_oldest(edit self) -> Finding? {
  if @waiting.is_empty() { @end_latest() }
  var finding = try @waiting.pop_front()
  finding.after = words.shortened(take finding.after)
  finding
}

// The next finding has none of the words so far before it.
pub fn Gatherer.forget_words(edit self) { @recent = Words.new() }

fn Gatherer.widen_gap(edit self, character: Char) {
  edit run = @latest else return
  run.gap.push_char(character)

  // Findings are handed over in order, so a wide gap ends a run only once the earlier ones are
  // ready.
  is_too_wide = run.gap.size > context_bytes and @waiting.all(is_complete)
  if is_too_wide or not is_blank(character) { @end_latest() }
}

fn Gatherer.end_latest(edit self) {
  if @latest.take() is some(run) { @add_ended(run) }
}

// Returns false for a space that's left out. Findings that are ready to be taken get no more.
fn Gatherer.add_to_words(edit self, character: Char) -> Bool {
  if not @recent.add(character) { return false }
  if @waiting.is_empty() { return true }
  var ready = 0
  while ready < @waiting.size and is_complete(@waiting[ready]) { ready += 1 }
  for at in ready..@waiting.size { @waiting[at].after.push_char(character) }
  true
}

fn is_complete(finding: Finding) -> Bool { finding.after.size > context_bytes }

// Most text is ASCII, and isn't worth making a string of.
fn is_blank(character: Char) -> Bool {
  if character <= '~' { character == ' ' } else { "{character}".is_blank() }
}
