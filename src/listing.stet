// Lists one file's findings in the order in which they begin, with the words on their own line.
// Unlike a Journal, it hands each over as soon as it has the words after it, and keeps only counts.
import ./findings { Kind }
import ./journal { Finding, max_run_bytes }
import ./words { Words, context_bytes }

pub type Listing {
  name: Text,  // the file's, as it's printed
  limit_per_kind: Size,
  counts: List<Int>,
  line_number: Int = 1,
  recent: Words = Words.new(),
  run: Finding? = none,            // hidden text or markers that more of their kind could join
  open: Deque<Finding> = Deque(),  // earlier findings, which are waiting for the words after them
  ready: List<Text> = [],
}
  claim @counts.size == Kind.all.size and every count in @counts { count >= 0 }
  claim if @run is some(run) { @counts[Int(run.kind)] > 0 }

  // No finding is ever forgotten.
  claim every method {
    if @is_empty() { (old self).is_empty() }
  }

pub fn Listing.new(take name: Text, limit_per_kind: Size) -> Listing {
  Listing { name, limit_per_kind, counts: List.filled(Kind.all.size, 0) }
}

pub fn Listing.is_empty(self) -> Bool { @counts.all(count => count == 0) }

// Notes a visible character or a space.
pub fn Listing.add_character(edit self, character: Char) {
  if not @add_to_words(character) { return }
  if edit @run is some(run) {
    run.after.push_char(character)
    if not run.after.is_blank() or run.after.size > context_bytes { @end_run() }
  }
}

// Notes a sequence, which isn't among the line's words.
pub fn Listing.add_sequence(edit self, kind: Kind, what: Str) {
  claim not @is_empty()

  @begin_run(kind, what)
  @end_run()
}

// Notes hidden text or a marker. It joins a run of the same kind.
pub fn Listing.add_exposed(edit self, kind: Kind, text: Str) {
  claim not @is_empty()

  if edit @run is some(run) and run.kind == kind and run.what.size < max_run_bytes {
    run.what.add(replace(edit run.after, ""))
    run.what.add(text)
  } else {
    @begin_run(kind, text)
  }

  for character in text.chars { _ = @add_to_words(character) }
}

pub fn Listing.end_line(edit self) {
  @end_run()
  while not @open.is_empty() { @close_oldest() }
  @recent = Words.new()
  @line_number += 1
}

// Returns the lines of output that have built up since the last call.
pub fn Listing.take_lines(edit self) -> List<Text> { replace(edit @ready, []) }

// Returns the last line for a file that has been read to its end.
pub fn Listing.verdict(self) -> Text {
  claim (result == "{@name}: clean") == @is_empty()

  if @is_empty() { return "{@name}: clean" }
  found = Kind.all.filter(kind => @counts[Int(kind)] > 0)
  totals = found.map(kind => "{@counts[Int(kind)]} {kind.label}").join(", ")
  omitted = @counts.sum(count => max(count - @limit_per_kind, 0))
  "{@name}: found {totals}{if omitted > 0 { " ({omitted} not listed)" } else { "" }}"
}

fn Listing.begin_run(edit self, kind: Kind, what: Str) {
  @end_run()
  @counts[Int(kind)] += 1
  @run = Finding { kind, what, before: @recent.before(), after: "" }
}

// A run past the limit is followed to its end too, so that the limit changes no count.
fn Listing.end_run(edit self) {
  run = @run.take() else return
  if @counts[Int(run.kind)] <= @limit_per_kind { @open.push_back(run) }
  @close_full()
}

// Returns false for a space that's left out.
fn Listing.add_to_words(edit self, character: Char) -> Bool {
  if not @recent.add(character) { return false }
  for at in 0..@open.size { @open[at].after.push_char(character) }
  @close_full()
  true
}

fn Listing.close_full(edit self) {
  while @open.first() is some(oldest) and oldest.after.size > context_bytes { @close_oldest() }
}

fn Listing.close_oldest(edit self) {
  finding = @open.pop_front() else panic("a finding is open")
  @ready.push("{@name}:{@line_number}: {finding.kind.label}: {finding.what}")
  @ready.push("    at: {finding.before}[HERE]{words.shortened(finding.after).trim_end()}")
}
