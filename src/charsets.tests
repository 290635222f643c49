import ./harness { finish, new_filter, no_limit, report_for, sent, view }

test "boxes are drawn without switching the terminal's character set" {
  expect sent("\u{1b}(0lq\u{1b}[2bk\u{1b}(B ok\r\n") == "┌───┐ ok\r\n"
  expect sent("\u{1b})0x\u{e}x fiords\u{f}x\r\n") == "x│ fiordsx\r\n"
}

// No text here has a line of its own.
table Boxing | text: Str {
  first_on   | "\u{1b}(0"
  first_off  | "\u{1b}(B"
  second_on  | "\u{1b})0"
  second_off | "\u{1b})B"
  shift_out  | "\u{e}"
  shift_in   | "\u{f}"
  take_over  | "\u{1b}[?1049h"
  leave      | "\u{1b}[?1049l"
  word       | "not"
  alphabet   | "abcdefghijklmnopqrstuvwxyz"
  figures    | "12"
  space      | " "
  new_line   | "\r\n"
  repeat     | "\u{1b}[2b"
  conceal    | "\u{1b}[8m"
  blocked    | "\u{1b}[21t"
  invisible  | "\u{200b}"
}

test "the letters that are quoted are just those shown as lines, away from a full-screen page" (
  steps: List<Boxing>,
) {
  lines = "┘┐┌└┼─├┤┴┬│".char_list()
  letters = "jklmnqtuvwx".char_list()
  var filter = new_filter(limit: no_limit), is_taken_over = false, expected = List<Char>()
  for step in steps {
    filter.push(step.text)
    if step is :take_over | :leave { is_taken_over = step is :take_over }
    for shown in filter.take_output().utf8_lossy().chars {
      if not is_taken_over and lines.find(shown) is some(at) { expected.push(letters[at]) }
    }
  }

  quoted = finish(filter).quoted(:boxes).join("")
  expect quoted.char_list().filter(each => letters.has(each)).sorted() == expected.sorted()
}

// Takes text in which « and » switch the box-drawing set on and off.
fn boxes_in(text: Str) -> List<Text> {
  viewing = view(text.replace("«", "\u{1b}(0").replace("»", "\u{1b}(B"))
  found = viewing.findings().filter(finding => finding.kind is :boxes)
  found.map(finding => "{finding.before}«{finding.what}»{finding.after.trim_end()}")
}

test boxes_in {
  "He «did not pay» it"                   => ["He «did not pay» it"]
  "He« is\r\n  not »in"                   => ["He «is not» in"]
  "«n»«o»«t"                              => ["«not»"]
  "«no» «tax»"                            => ["«no» ├a│", "┼o «tax»"]
  "«n\u{1b}[21to\u{200b}\u{1b}[8mt»"      => ["«no<U+200B>t»"]
  "«lq\u{1b}[2bk»"                        => ["«lqqqk»"]
  "«no\u{1b}[?1049ht"                     => ["«no»├"]
  "\u{1b}[?1049h«n»\u{1b}[?1049l\u{1b}[b" => ["┼«n»"]
  "\u{1b}[?1049h«lqqk»\u{1b}[?1049l"      => []
}

test "boxes have a heading of their own, and don't divide the concealed text around them" {
  expect report_for("\u{1b}[8mdid \u{1b}(0not\u{1b}(B pay") == """
    Exposed: text that was marked as concealed
      did ┼o├ pay
        at: [HERE]

    Exposed: letters that were turned into box-drawing lines
      not
        at: did [HERE] pay

    safeview: 2 things were blocked or exposed.

    """
}

test "a very long run of boxes is continued in another finding" {
  report = report_for("\u{1b}(0{"q".repeat(1024)}not")
  expect report.contains("  {"q".repeat(1024)}\n") and report.contains("  not\n")
}
