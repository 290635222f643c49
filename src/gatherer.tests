// Compares a viewer's findings, and a check's, with a slow model that shares no code with them.
import ./harness { no_limit }
import ./journal { Journal }
import ./listing { listed }

// Capitals are concealed, ! is a stray marker and @ is a title.
table LinePiece | text: Str {
  word          | "word"
  long_word     | "ééééééééééééééééééééééééé"
  space         | " "
  hard_space    | "\u{a0}"
  wide_gap      | "\u{3000}\u{3000}\u{3000}\u{3000}\u{3000}\u{3000}\u{3000}\u{3000}"
  hidden        | "HIDDEN"
  marker        | "!"
  sequence      | "@"
}

// Where a finding is among the line's words.
data Span { kind: Kind, start: Size, end: Size }

// Spells out the whole line first, and then cuts each finding out of it.
fn model_findings(text: Str) -> List<Finding> {
  var line = "", spans = List<Span>()
  for character in text.chars {
    start = line.size
    match character {
      '@' => spans.push(Span { kind: :title, start, end: start })
      '!' => line.add("<01>")
      ' ' if line.is_empty() or line.ends_with(" ") => {}
      else => line.push_char(character)
    }

    if character is not '!' | 'A'..='Z' { continue }
    kind: Kind = if character == '!' { :stray } else { :concealed }
    if spans.last() is some(last)
        and last.kind == kind
        and last.end - last.start < 1024
        and start - last.end <= 48
        and line[last.end..start].is_blank() {
      spans[spans.size - 1].end = line.size
    } else {
      spans.push(Span { kind, start, end: line.size })
    }
  }

  spans.map(span => Finding {
    kind: span.kind,
    what: if span.kind is :title { "@" } else { line[span.start..span.end] },
    before: model_before(line[..span.start]),
    after: model_after(line[span.end..]),
  })
}

fn model_before(all: Str) -> Text {
  if all.size <= 48 { return all }
  tail = all.last_bytes(48)
  first_word = if tail.trim_end().find(' ') is some(space) { space + 1 } else { 0 }
  "…{tail[first_word..]}"
}

fn model_after(all: Str) -> Text {
  var head = ""
  for character in all.chars {
    head.push_char(character)
    if head.size > 48 {
      whole_words = head[..head.find_last(' ') else 0]
      return "{if whole_words.is_blank() { head[..] } else { whole_words }}…"
    }
  }

  head
}

// The start may bring a run close to its limit.
fn line_from(pieces: [LinePiece]) -> Text {
  "A".repeat(each(0, 1018)) + pieces.map(piece => piece.text).join("")
}

test "a viewer's runs and their words are the model's" (pieces: List<LinePiece>) {
  text = line_from(pieces)
  var journal = Journal.new(no_limit), expected = Map<Finding, Int>()
  for character in text.chars {
    match character {
      'A'..='Z' => journal.add_exposed(:concealed, "{character}")
      '!' => journal.add_exposed(:stray, "<01>")
      '@' => journal.add_removed(:title, "@")
      else => journal.add_character(character)
    }
  }

  journal.finish()
  for finding in model_findings(text) { expected.increment(finding) }
  expect journal.findings == expected and journal.findings.keys() == expected.keys()
}

test "a check's runs and their words are the model's" (pieces: List<LinePiece>) {
  text = line_from(pieces)
  limit = each(1, no_limit)
  var counts = Map<Kind, Int>(), expected = List<Text>()
  for finding in model_findings(text) {
    edit count = counts.get_or_insert(finding.kind, 0)
    count += 1
    if count > limit { continue }
    expected.push("f:1: {finding.kind.label}: {finding.what}")
    expected.push("    at: {finding.before}[HERE]{finding.after.trim_end()}")
  }

  lines = listed(text, limit)
  expect lines[..lines.size - 1] == expected
}
