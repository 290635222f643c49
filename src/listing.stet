// Lists one file's findings in the order in which they begin, with the words on their own line.
// Unlike a Journal, it hands each over as soon as it has the words after it, and keeps only counts.
import ./findings { Kind }
import ./gatherer { Gatherer, Run }

pub type Listing {
  name: Text,  // the file's, as it's printed
  limit_per_kind: Size,
  counts: List<Int>,
  line_number: Int = 1,
  gatherer: Gatherer = Gatherer.new(),
  ready: List<Text> = [],
}
  claim @counts.size == Kind.all.size and every count in @counts { count >= 0 }
  claim if @gatherer.latest is some(run) { @counts[Int(run.kind)] > 0 }

  // No finding is ever forgotten.
  claim every method {
    if @is_empty() { (old self).is_empty() }
  }

pub fn Listing.new(take name: Text, limit_per_kind: Size) -> Listing {
  Listing { name, limit_per_kind, counts: List.filled(Kind.all.size, 0) }
}

pub fn Listing.is_empty(self) -> Bool { @counts.all(count => count == 0) }

// Notes a visible character or a space.
pub fn Listing.add_character(edit self, character: Char) {
  @gatherer.add_character(character)
  @list_complete()
}

// Notes a sequence, which isn't among the line's words.
pub fn Listing.add_sequence(edit self, kind: Kind, what: Str) {
  claim not @is_empty()

  @begin(@gatherer.new_run(kind, what))
}

// Notes hidden text or a marker. It joins a run of the same kind.
pub fn Listing.add_exposed(edit self, kind: Kind, text: Str) {
  claim not @is_empty()

  if @gatherer.add_exposed(kind, text) is some(run) { @begin(run) }
  @list_complete()
}

pub fn Listing.end_line(edit self) {
  while not @gatherer.is_empty() { @list_oldest() }
  @gatherer.forget_words()
  @line_number += 1
}

// Returns the lines of output that have built up since the last call.
pub fn Listing.take_lines(edit self) -> List<Text> { replace(edit @ready, []) }

// Returns the last line for a file that has been read to its end.
pub fn Listing.verdict(self) -> Text {
  claim (result == "{@name}: clean") == @is_empty()

  if @is_empty() { return "{@name}: clean" }
  found = Kind.all.filter(kind => @counts[Int(kind)] > 0)
  totals = found.map(kind => "{@counts[Int(kind)]} {kind.label}").join(", ")
  omitted = @counts.sum(count => max(count - @limit_per_kind, 0))
  "{@name}: found {totals}{if omitted > 0 { " ({omitted} not listed)" } else { "" }}"
}

// A run past the limit is followed to its end too, so that the limit changes no count.
fn Listing.begin(edit self, take run: Run) {
  @counts[Int(run.kind)] += 1
  run.is_kept = @counts[Int(run.kind)] <= @limit_per_kind
  @gatherer.begin(run)
}

fn Listing.list_complete(edit self) {
  while @gatherer.has_complete() { @list_oldest() }
}

fn Listing.list_oldest(edit self) {
  finding = @gatherer.take_oldest() else return  // There was only a run past the limit.
  @ready.push("{@name}:{@line_number}: {finding.kind.label}: {finding.what}")
  @ready.push(finding.place_line())
}
