// Words the report that the editor sees once the viewer has ended.
import ./display { codes, display_after }
import ./findings { Kind }
import ./ink { Ink }
import ./journal { Finding, Journal }
import ./output { Output }
import ./permitted { is_safe }

const all_clear = "safeview: nothing suspicious was found."

pub fn render(journal: Journal) -> List<u8> {
  proved require journal.is_finished()
  claim is_safe(result)
  claim codes(display_after(result).glyphs) == characters_of(lines(journal))

  render_lines(lines(journal))
}

// Takes lines that have no control characters.
pub fn render_lines(texts: [Text]) -> List<u8> {
  claim is_safe(result)
  claim codes(display_after(result).glyphs) == characters_of(texts)

  var output = Output.new()
  ink = Ink.plain()
  for at, line in texts {
    invariant output.is_all_untaken() and codes(output.glyphs()) == characters_of(texts[..at])

    for character in line.chars {
      invariant codes(output.glyphs()) + utf8_chars(_rest)
        == characters_of(texts[..at]) + utf8_chars(line)

      output.print(character, ink)
    }

    output.draw(:control(:line_feed))
  }

  output.take_bytes()
}

spec fn characters_of(texts: [Text]) -> [Int] { texts.flat_map(text => utf8_chars(text)) }

// The summary comes last, where a file can't print a false one below it.
fn lines(journal: Journal) -> List<Text> {
  // Each kind that was found has its heading, and each finding that's listed is quoted.
  claim every kind: Kind {
    if journal.omitted(kind) > 0 { result.has(kind.heading) }
  }

  claim every finding, _ in journal.findings { lists(result, finding) }

  // A file is called clean only if it is.
  claim if journal.is_finished() { (result.last() == all_clear) == journal.is_empty() }

  var lines = Kind.all.flat_map(kind => section(journal, kind))
  if not journal.routines.is_empty() {
    labels = journal.routines.map(routine => routine.label)
    lines.push("safeview: routine requests kept from the terminal: {labels.join(", ")}.")
  }

  lines.push(summary(journal))
  lines
}

fn section(journal: Journal, kind: Kind) -> List<Text> {
  claim if journal.omitted(kind) > 0 { result.has(kind.heading) }
  claim every finding, _ in journal.findings {
    if finding.kind == kind { lists(result, finding) }
  }

  var entries = List<Text>()
  for finding, count in journal.findings {
    invariant every done, _ in journal.findings {
      if done.kind == kind and not _rest.has(done) {
        any line in entries { quotes(line, done) }
      }
    }

    if finding.kind != kind { continue }
    entries.push("  {finding.what}{if count > 1 { "  ({count} times)" } else { "" }}")
    entries.push("    at: {finding.before}[HERE]{finding.after.trim_end()}")
  }

  omitted = journal.omitted(kind)
  if omitted > 0 {
    entries.push("  and {omitted.with_commas()} more, which a higher --limit would list")
  }

  if entries.is_empty() { [] } else { [copy kind.heading] + entries + [""] }
}

spec fn lists(texts: [Text], finding: Finding) -> Bool {
  texts.has(finding.kind.heading) and any line in texts { quotes(line, finding) }
}

spec fn quotes(line: Str, finding: Finding) -> Bool {
  appears_at(line.bytes, finding.what.bytes, 2)
}

fn summary(journal: Journal) -> Text {
  claim if journal.is_finished() { (result == all_clear) == journal.is_empty() }

  match journal.total() {
    0 => all_clear
    1 => "safeview: 1 thing was blocked or exposed."
    total => "safeview: {total.with_commas()} things were blocked or exposed."
  }
}
