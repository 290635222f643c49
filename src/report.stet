// Words the report that the editor sees once the viewer has ended.
import ./display { codes, display_after }
import ./findings { Finding, Kind }
import ./journal { Journal }
import ./permitted { is_safe }
import ./plain_lines

const all_clear = "safeview: nothing suspicious was found."

pub fn render(journal: Journal) -> List<u8> {
  proved require journal.is_finished()
  claim is_safe(result)
  claim codes(display_after(result).glyphs) == plain_lines.characters_of(lines(journal))

  plain_lines.render(lines(journal))
}

// The summary comes last, where a file can't print a false one below it.
fn lines(journal: Journal) -> List<Text> {
  // Each kind that was found has its heading, and each finding that's listed is quoted.
  claim every kind: Kind {
    if journal.omitted(kind) > 0 { has_heading(result, kind) }
  }

  claim every finding, _ in journal.findings { lists(result, finding) }

  // A file is called clean only if it is.
  claim if journal.is_finished() { (result.last() == all_clear) == journal.is_empty() }

  var lines = Kind.all.flat_map(kind => section(journal, kind))
  if not journal.routines.is_empty() {
    labels = journal.routines.map(routine => routine.label)
    lines.push("safeview: routine requests kept from the terminal: {labels.join(", ")}.")
  }

  lines.push(summary(journal))
  lines
}

fn section(journal: Journal, kind: Kind) -> List<Text> {
  claim if journal.omitted(kind) > 0 { has_heading(result, kind) }
  claim every finding, _ in journal.findings {
    if finding.kind == kind { lists(result, finding) }
  }

  var entries = List<Text>()
  for finding, count in journal.findings {
    invariant every done, _ in journal.findings {
      if done.kind == kind and not _rest.has(done) {
        any line in entries { quotes(line, done) }
      }
    }

    if finding.kind != kind { continue }
    entries.push("  {finding.what}{if count > 1 { "  ({count} times)" } else { "" }}")
    entries.push(finding.place_line())
  }

  omitted = journal.omitted(kind)
  if omitted > 0 {
    entries.push("  and {omitted.with_commas()} more, which a higher --limit would list")
  }

  if entries.is_empty() { return [] }
  heading = kind.heading else panic("only a check finds a kind that has no heading")
  [copy heading] + entries + [""]
}

spec fn has_heading(texts: [Text], kind: Kind) -> Bool {
  kind.heading is some(heading) and texts.has(heading)
}

spec fn lists(texts: [Text], finding: Finding) -> Bool {
  has_heading(texts, finding.kind) and any line in texts { quotes(line, finding) }
}

spec fn quotes(line: Str, finding: Finding) -> Bool {
  appears_at(line.bytes, finding.what.bytes, 2)
}

fn summary(journal: Journal) -> Text {
  claim if journal.is_finished() { (result == all_clear) == journal.is_empty() }

  match journal.total() {
    0 => all_clear
    1 => "safeview: 1 thing was blocked or exposed."
    total => "safeview: {total.with_commas()} things were blocked or exposed."
  }
}
