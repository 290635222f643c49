import ./harness { answered, new_filter, with_brackets }

test "harmless questions are answered, and never reach the terminal" {
  var filter = new_filter()
  filter.push("one\r\ntwo\u{1b}[6n\u{1b}[5n\u{1b}[c\u{1b}[>c\u{1b}[18t\u{1b}[21t")
  expect answered(edit filter) == "\u{1b}[2;4R\u{1b}[0n\u{1b}[?1;2c\u{1b}[>0;0;0c\u{1b}[8;24;80t"
  filter.push("\u{5}")
  expect with_brackets(filter.take_output()) == "one\r\ntwo⟦<05>"
}

test "a flood of questions gets few answers until a key is pressed or the viewer stops" {
  is_key = each(true, false)
  var filter = new_filter()
  for _ in 0..2 {
    filter.push("\u{1b}[5n".repeat(1000))
    expect answered(edit filter) == "\u{1b}[0n".repeat(16)
    if is_key { filter.note_keys("j") } else { filter.note_pause() }
  }
}
