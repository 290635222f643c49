// Takes text in which capitals are concealed, ! is a stray marker and @ is a title.
pub fn listed(text: Str, limit: Size = 20) -> List<Text> {
  var listing = Listing.new("f", limit)
  for character in text.chars {
    match character {
      'A'..='Z' => listing.add_exposed(:concealed, "{character}")
      '!' => listing.add_exposed(:stray, "<01>")
      '@' => listing.add_sequence(:title, "@")
      '\n' => listing.end_line()
      else => listing.add_character(character)
    }
  }

  listing.end_line()
  listing.take_lines() + [listing.verdict()]
}

expect listed("plain\ntext") == ["f: clean"]

test "findings are listed as they begin, and counted in the kinds' order" {
  expect listed("one\n  a !@ b\nthree") == [
    "f:2: stray: <01>",
    "    at: a [HERE] b",
    "f:2: title: @",
    "    at: a <01>[HERE] b",
    "f: found 1 title, 1 stray",
  ]
}

test "a run takes in spaces, but not the next line" {
  expect listed("AB  C \nD") == [
    "f:1: concealed: AB C",
    "    at: [HERE]",
    "f:2: concealed: D",
    "    at: [HERE]",
    "f: found 2 concealed",
  ]
}

test "a run takes in any blanks, as far as the words after it would go" {
  expect listed("!{"\u{a0}".repeat(24)}!").last() == "f: found 1 stray"
  expect listed("!{"\u{a0}".repeat(25)}!").last() == "f: found 2 stray"
}

test "a very long run is continued in another finding" {
  lines = listed("A".repeat(1025))
  expect (lines[0], lines[2]) == ("f:1: concealed: {"A".repeat(1024)}", "f:1: concealed: A")
}

test "the limit is for each kind, and changes no count" {
  text = "{"@AB ".repeat(1200)}!"
  expect listed(text, 0) == ["f: found 1200 title, 1200 concealed, 1 stray (2401 not listed)"]
  expect listed(text, 2).size == 11
  expect listed(text, 2).last() == "f: found 1200 title, 1200 concealed, 1 stray (2396 not listed)"
  expect listed(text, 1200).last() == "f: found 1200 title, 1200 concealed, 1 stray"
}

test "a finding is handed over before its line ends" {
  var listing = Listing.new("f", 20)
  listing.add_sequence(:title, "@")
  for character in "word ".repeat(10).chars { listing.add_character(character) }
  expect listing.take_lines() == ["f:1: title: @", "    at: [HERE]{"word ".repeat(8)}word…"]
}
