import ./harness { new_filter, report_for, view }

expect report_for("plain text") == "safeview: nothing suspicious was found.\n"

test "a blocked sequence is spelled out between its neighbors" {
  expect report_for("The mayor\r\n\tsaid \u{1b}]52;c;aGk=\u{7}no.\r\n") == """
    Blocked: clipboard access
      <ESC>]52;c;aGk=<BEL>
        at: The mayor said [HERE]no.

    safeview: 1 thing was blocked or exposed.

    """
}

test "long surroundings are cut at a word" {
  words = "alpha beta gamma delta ".repeat(200)
  expect report_for("{words}\u{1b}[21t{words}").contains(
    "at: …alpha beta gamma delta alpha beta gamma delta [HERE]alpha beta gamma delta alpha beta gamma delta…\n"
  )
}

test "the words before a finding are kept, wherever it falls in a long text" {
  words = "word ".repeat(each(610..630))
  expect report_for("{words}\u{1b}[21t").contains("at: …{"word ".repeat(9)}[HERE]")
}

test "findings of different kinds aren't joined" {
  report = report_for("a\u{202e}\u{200b}b")
  expect report.contains("reading order\n  <U+202E>\n")
    and report.contains("characters\n  <U+200B>\n")
}

test "repeats of one finding don't push out the next" {
  same = "\u{1b}]0;same\u{7}".repeat(30)
  expect report_for("{same}\u{1b}]0;other\u{7}").contains("<ESC>]0;other<BEL>")
}

test "a question or a repeat that's refused is reported" {
  expect report_for("\u{1b}[5n".repeat(17)).contains("type a reply\n  <ESC>[5n\n")
  expect report_for("a\u{1b}[9999b").contains("  <ESC>[9999b\n")
}

test "a style that terminals differ on is reported, and changes nothing" {
  style = each("38;2:0;200;0;28", "58;2;28;;0", "0;".repeat(16), "0000")
  report = report_for("\u{1b}[8m\u{1b}[{style}mtwice")
  expect report.contains("drawing\n  <ESC>[{style}m\n") and report.contains("concealed\n  twice\n")
}

test "a line that's written over is reported where that happened" {
  expect report_for("pay 10\rpay 900 now\r\n").contains("at: pay 10 pay [HERE]900 now\n")
}

test "a page that's drawn again isn't listed again" {
  page = "{"word ".repeat(12)}\u{1b}[21t{"text ".repeat(12)}\r\n"
  expect report_for(page.repeat(3)).contains("<ESC>[21t  (3 times)\n")
}

test "stray bytes in a row are one finding" {
  expect report_for(concat(["a", [1, 0xff], "b"])).contains("  <01><FF>\n    at: a[HERE]b\n")
}

test "routine requests are named, and aren't suspicious" {
  expect report_for("\u{1b}[22;0;0t\u{1b}[?1000h\u{1b}[23;0;0t") == """
    safeview: routine requests kept from the terminal: saving the title, mouse and focus reports.
    safeview: nothing suspicious was found.

    """
}

test "a flood is counted in full, and doesn't push out another kind" {
  gap = each("", "word ")
  var flood = ""
  for number in 0..1000 { flood.add("\u{1b}]0;{number}\u{7}{gap}") }
  report = view("{flood}\u{1b}]52;c;aGk=\u{7}", new_filter(limit: 2)).report()
  expect report.contains("<ESC>]52;c;aGk=<BEL>") and report.contains("<ESC>]0;1<BEL>")
  expect report.contains("and 998 more")
    and report.ends_with("1,001 things were blocked or exposed.\n")
}

test "hidden words are quoted together" {
  (code, heading) = each(("8", "marked as concealed"), ("31;41", "color of its background"))
  expect report_for("Pay \u{1b}[{code}mhalf of\u{1b}[m it")
    .contains("{heading}\n  half of\n    at: Pay [HERE] it\n")
}

expect report_for("\u{1b}[31;41m    \u{1b}[m") == "safeview: nothing suspicious was found.\n"
