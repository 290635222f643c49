// Words the report that the editor sees once the viewer has ended.
import ./findings { Kind }
import ./ink { Ink }
import ./journal { Journal }
import ./output { Output }

pub fn render(journal: Journal) -> List<u8> { render_lines(lines(journal)) }

// Takes lines that have no control characters.
pub fn render_lines(texts: [Text]) -> List<u8> {
  var output = Output.new()
  ink = Ink.plain()
  for line in texts {
    for character in line.chars { output.print(character, ink) }
    output.draw(:control(:line_feed))
  }

  output.take_bytes()
}

// The summary comes last, where a file can't print a false one below it.
fn lines(journal: Journal) -> List<Text> {
  var lines = List<Text>(), total = 0
  for kind in Kind.all {
    var section = List<Text>(), omitted = journal.omitted(kind)
    for finding, count in journal.findings {
      if finding.kind != kind { continue }
      section.push("  {finding.what}{if count > 1 { "  ({count} times)" } else { "" }}")
      section.push("    at: {finding.before}[HERE]{finding.after.trim_end()}")
      total += count
    }

    if omitted > 0 {
      section.push("  and {omitted.with_commas()} more, which a higher --limit would list")
    }

    total += omitted
    if not section.is_empty() { lines.append([copy kind.heading] + section + [""]) }
  }

  if not journal.routines.is_empty() {
    labels = journal.routines.map(routine => routine.label)
    lines.push("safeview: routine requests kept from the terminal: {labels.join(", ")}.")
  }

  lines.push(match total {
    0 => "safeview: nothing suspicious was found."
    1 => "safeview: 1 thing was blocked or exposed."
    else => "safeview: {total.with_commas()} things were blocked or exposed."
  })

  lines
}
