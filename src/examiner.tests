import ./harness { new_filter, no_limit, view }
import ./windows_1252 { HighByte, as_utf8 }

// Returns all that's printed for a file that arrives in these reads.
fn lines_for(chunks: [[u8]], encoding: Encoding = :utf8) -> List<Text> {
  var examiner = Examiner.new("f", no_limit, encoding), lines = List<Text>()
  for chunk in chunks {
    examiner.push(chunk)
    lines.append(examiner.take_lines())
  }

  examiner.finish()
  lines + examiner.take_lines() + [examiner.listing.verdict()]
}

// Returns each finding's line number, kind and text.
fn found_in(contents: [u8]) -> List<Text> {
  lines = lines_for([contents])
  lines[..lines.size - 1].chunks(2).map(pair => "{pair[0].trim_prefix("f:")}")
}

test "text, layout, colors and styles pass" {
  expect lines_for([
    each(
      "",
      "\u{feff}a\tb\u{b}c\u{c}d\r\n\r\r\n\n",
      "\u{1b}[1;5;31mred\u{1b}(B\u{1b}[m \u{1b}[58;5;1m\u{1b}[4:3mwavy",
      "\u{1b}[8m \t\n\u{1b}[30m  \u{1b}[m",
      "e\u{301} \u{301} می\u{200c}خواهم ❤\u{fe0f}\u{200d}🔥",
    ).bytes,
  ]) == ["f: clean"]
}

test "every other complete sequence is one finding" {
  (after_escape, label) = each(
    ("]52;c;?\u{7}", "clipboard"),
    ("[6n", "question"),
    ("[21t", "question"),
    ("]2;x\u{7}", "title"),
    ("]8;;x\u{7}", "link"),
    ("]11;red\u{7}", "palette"),
    ("_note\u{7}", "message"),
    ("[K", "sequence"),
    ("E", "sequence"),
    ("[?12;25;1000;3h", "sequence"),
    ("[2b", "sequence"),
    ("(0", "sequence"),
    (")B", "sequence"),
    ("]11;?\u{7}", "sequence"),
    ("[>4;2m", "sequence"),
    ("[38;5m", "sequence"),
  )

  sequence = "\u{1b}{after_escape}"
  expect found_in("a{sequence}not") == ["1: {label}: {markers.spell_out(sequence)}"]
}

test found_in {
  "a\rb\r\nc\r"                       => ["1: overwrite: <0D>", "2: overwrite: <0D>"]
  "a\r\r\u{8}\r\n"                    => ["1: overwrite: <0D><0D><08>"]
  "a\r\u{1b}[m\n"                     => ["1: overwrite: <0D>"]
  "\u{0}\u{7}\u{e}\u{f}\u{7f}"        => ["1: stray: <00><BEL><0E><0F><7F>"]
  ['a', 0xe2, 0x80]                   => ["1: stray: <E2><80>"]
  "\u{1b}]0;a\nb\u{7}"                => ["1: unfinished: <ESC>", "2: stray: <BEL>"]
  "\u{feff}\u{feff}"                  => ["1: invisible: <U+FEFF>"]
  "\n\u{feff}"                        => ["2: invisible: <U+FEFF>"]
  "a\u{b}\u{c}\u{301}"                => ["1: invisible: <U+0301>"]
  "\u{647}\n\u{200c}"                 => ["2: invisible: <U+200C>"]
  "\u{1b}[97m \u{1b}[m\u{301}"        => ["1: invisible: <U+0301>"]
  "\u{1b}[8ma\tb\r\nc"                => ["1: concealed: a b", "2: concealed: c"]
  "\u{1b}[30ma\u{1b}[97mb\u{1b}[31mc" => ["1: color: ab"]
  "\u{1b}[8m\u{1b}ca"                 => ["1: sequence: <ESC>c", "1: concealed: a"]
}

test "what a failed read cuts short isn't a finding" {
  var examiner = Examiner.new("f", 20)
  examiner.push("a\u{200b}b\r\u{1b}[3")
  examiner.abandon()
  expect examiner.take_lines() == ["f:1: invisible: <U+200B>", "    at: a[HERE]b"]
}

// A viewer and a check have the same rules for all of these.
table Common | text: Str {
  word       | "né 日"
  space      | " "
  tab        | "\t"
  accents    | "\u{301}\u{302}\u{303}"
  arabic     | "\u{647}"
  emoji      | "❤"
  joiner     | "\u{200d}"
  selector   | "\u{fe0f}"
  override   | "\u{202e}"
  control    | "\u{1}"
  unfinished | "\u{1b}é"
  title      | "\u{1b}]0;x\u{7}"
  conceal    | "\u{1b}[8m"
  red_on_red | "\u{1b}[31;41m"
  plain      | "\u{1b}[m"
}

// The viewer's row has room for all of these, since it ignores a tab at its right edge.
type CommonParts = List<Common> where it.size <= 100

test "a check finds in a line what a viewer's report does" (parts: CommonParts) {
  text = parts.map(part => part.text).join("")
  reported = view(text, new_filter(2500, 2, no_limit)).findings()
  expected = reported.map(finding => "1: {finding.kind.label}: {finding.what}")
  expect found_in(text).sorted() == expected.sorted()
}

type FilePiece = common(Common) | byte(u8) | return_ | line_feed | mark | string_start | long_text

fn file_from(pieces: [FilePiece]) -> List<u8> {
  pieces.flat_map(piece => match piece {
    :common(part) => concat([part.text])
    :byte(byte) => concat([[byte]])
    :return_ => concat(["\r"])
    :line_feed => concat(["\n"])
    :mark => concat(["\u{feff}"])
    :string_start => concat(["\u{1b}]"])
    :long_text => concat(["a".repeat(510)])
  })
}

type ReadSize = Int where 1 <= it <= 9

test "it makes no difference how a file's bytes arrive" (pieces: List<FilePiece>, size: ReadSize) {
  bytes = file_from(pieces)
  expect lines_for(bytes.chunks(size).list()) == lines_for([bytes])
}

test "nothing in a file can add a line, or act on a terminal" (pieces: List<FilePiece>) {
  for line in lines_for([file_from(pieces)], each(Encoding.all)) {
    expect line.starts_with("f:") or line.starts_with("    at: ")
    expect not line.char_list().any(character => character.is_unsafe_to_print())
  }
}

test "with Windows-1252, only its undefined bytes and its soft hyphen are findings" {
  byte = u8(each(0x80..=0xff))
  expect lines_for([['a', byte]], :utf8_or_windows_1252).last() == match byte {
    0x81 | 0x8d | 0x8f | 0x90 | 0x9d => "f: found 1 stray"
    0xad => "f: found 1 invisible"
    else => "f: clean"
  }
}

type WindowsFilePiece = high(HighByte) | common(Common) | line_feed

test "Windows-1252 has the findings and the words that its UTF-8 would, however it arrives" (
  parts: List<WindowsFilePiece>,
  size: ReadSize,
) {
  bytes = parts.flat_map(part => match part {
    :high(byte) => concat([[byte]])
    :common(common) => concat([common.text])
    :line_feed => concat(["\n"])
  })

  expect lines_for(bytes.chunks(size).list(), :utf8_or_windows_1252) == lines_for([as_utf8(bytes)])
}

test "Windows-1252 changes nothing for UTF-8" (pieces: List<FilePiece>, size: ReadSize) {
  bytes = concat([file_from(pieces).utf8_lossy()])
  expect lines_for(bytes.chunks(size).list(), :utf8_or_windows_1252) == lines_for([bytes])
}
