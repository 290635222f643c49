// Checks whole files and folders without a viewer, and lists what's in them on standard output.
import io
import system
import ./examiner { Examiner }
import ./listing { Listing }
import ./markers
import ./plain_lines
import ./scanner { Encoding }

// How many files there have been of each sort.
pub data Totals { clean: Size = 0, with_findings: Size = 0, not_checked: Size = 0 }

// This has a type of its own, so that it's never taken for a file that can't be read.
pub data OutputLost { cause: io.Error }

type Source = standard_input | file(io.File)

// An open folder. `waiting` has the names in it that are still to be checked, with the next one
// last.
type Level { folder: io.Folder, prefix: Text, waiting: List<Text> }

fn Level.new(name: Str, take folder: io.Folder) -> Level {
  // A name that isn't UTF-8 has a different place as text than as bytes.
  waiting = folder.list_names().sorted_by(entry => system.raw_name_bytes(entry)).reversed()
  Level { folder, prefix: if name.ends_with("/") { "{name}" } else { "{name}/" }, waiting }
}

type Check { limit_per_kind: Size, encoding: Encoding, totals: Totals = Totals {} }

pub fn run(paths: [system.Setting], limit_per_kind: Size, encoding: Encoding) -> Totals
    fails OutputLost {
  // It changes no file, starts no program and asks the terminal nothing.
  claim never uses files except [files.read]
  claim never uses programs
  claim never uses Terminal

  // Whatever goes wrong, and whatever is found, shows in the totals.
  claim if succeeds { result.follows(Totals {}) and print never failed }

  var check = Check { limit_per_kind, encoding }
  for path in paths {
    invariant check.totals.follows(Totals {}) and print never failed

    name = markers.spell_out(path.exact_bytes())
    check.add_named(name, path) catch io.Error(e) { check.give_up(name, e.reason) }
  }

  Totals { clean, with_findings, not_checked } = check.totals
  print(["safeview: {clean} clean, {with_findings} with findings, {not_checked} not checked."])
  check.totals
}

// Whether these totals keep the earlier ones, and show what has happened in this call.
spec fn Totals.follows(self, earlier: Totals) -> Bool {
  @not_checked >= earlier.not_checked
    and @with_findings >= earlier.with_findings
    and (@not_checked > 0 or has_read_everything())
    and (@with_findings > 0 or has_found_nothing())
}

pub spec fn has_read_everything() -> Bool {
  Check.give_up never called and Check.add_named never failed and Check.add_found never failed
}

pub spec fn has_found_nothing() -> Bool {
  every Listing.verdict(listing) returned _ { listing.is_empty() }
}

// Here and below, `name` is as it's printed.
fn Check.add_named(edit self, name: Str, path: system.Setting) {
  if path == "-" { return @add_file(name, :standard_input) }
  if io.stat("{path}")?.kind == :folder {
    @add_folder(Level.new(name, io.Folder.open_to_read("{path}")))
  } else {
    @add_file(name, :file(io.open("{path}")))
  }
}

// A walk of std/file_trees would pass over a folder that's renamed meanwhile, without a word.
fn Check.add_folder(edit self, take top: Level) {
  claim if succeeds { @totals.follows(old @totals) and print never failed }

  var levels: List<Level> = [top]
  loop {
    var level = levels.pop() else return
    entry = level.waiting.pop() else continue
    name = "{level.prefix}{markers.spell_out(system.raw_name_bytes(entry))}"
    below = @add_found(name, level.folder, entry) catch io.Error(e) {
      @give_up(name, e.reason)
      none
    }

    if not level.waiting.is_empty() { levels.push(level) }
    if take below is some(inner) { levels.push(inner) }
  }
}

// Returns a folder, whose entries are still to be checked.
fn Check.add_found(edit self, name: Str, folder: io.Folder, entry: Str) -> Level? {
  stat = folder.stat(entry) else fail folder.error(entry, :missing)
  match stat.kind {
    :folder => return Level.new(name, folder.subfolder(entry))
    :file => @add_file(name, :file(folder.open(entry)))
    :link => @give_up(name, :link)
    :pipe | :socket | :char_device | :block_device | :unknown => @give_up(name, :not_file)
  }

  none
}

fn Check.add_file(edit self, name: Str, source: Source) {
  // A file gets a verdict only once all of it has been examined.
  claim before Listing.verdict {
    last next_chunk returned none and next_chunk never failed and Examiner.finish called
  }

  claim before Examiner.finish { last next_chunk returned none }
  claim if succeeds { Listing.verdict called }
  claim if not fails OutputLost { @totals.follows(old @totals) and print never failed }

  var examiner = Examiner.new(name, @limit_per_kind, @encoding)
  read_unchanged(source, edit examiner) catch io.Error(e) {
    examiner.abandon()
    print(examiner.take_lines())
    fail e
  }

  examiner.finish()
  print(examiner.take_lines() + [examiner.listing.verdict()])
  if examiner.listing.is_empty() { @totals.clean += 1 } else { @totals.with_findings += 1 }
}

// A file that's still being written may have anything in the part that has been read.
fn read_unchanged(source: Source, edit examiner: Examiner) {
  claim if succeeds { last next_chunk returned none and next_chunk never failed }

  if source is :file(file) and file.stat().kind is :file {
    file.fail_if_changed(() => read_to_end(source, edit examiner))
  } else {
    read_to_end(source, edit examiner)
  }
}

fn read_to_end(source: Source, edit examiner: Examiner) {
  claim if succeeds { last next_chunk returned none and next_chunk never failed }
  claim if print failed _ { fails OutputLost }
  claim after next_chunk returned some(chunk) { Examiner.push(bytes: chunk) called }

  var at: Size = 0
  while next_chunk(source, edit at) is some(chunk) {
    examiner.push(chunk)
    print(examiner.take_lines())
  }
}

// An io.Reader would stop at the size that a file had when it was opened.
fn next_chunk(source: Source, edit at: Size) -> List<u8>? {
  match source {
    :standard_input => io.read_stdin_chunk()
    :file(file) => file.next_at(edit at)
  }
}

fn Check.give_up(edit self, name: Str, reason: system.FsError) {
  @totals.not_checked += 1

  // If the reason is lost, the exit code is that of a failure already.
  _ = Stderr.write(plain_lines.render(["safeview: can't check {name}: {reason}"]))
  print(["{name}: not checked"])
}

fn print(lines: [Text]) {
  if lines.is_empty() { return }
  io.write_stdout(plain_lines.render(lines)) catch cause { fail OutputLost { cause } }
}
