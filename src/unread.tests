import extra/tui
import ./filter { Filter }

fn erased_by(filter: Filter) -> List<Text> {
  filter.journal.findings.keys().filter(each => each.kind is :erased).map(each => each.what)
}

fn erased(printed: Str) -> List<Text> {
  var filter = Filter.new(20, 4, 20)
  filter.push(printed)
  filter.finish()
  erased_by(filter)
}

test "each way of erasing text is reported, with the rest of its line" {
  cover = each(
    "\rpay 900",
    "\u{8}\u{8} ",
    "\u{1b}[2K",
    "\r\n\u{1b}[A\u{1b}[J",
    "\u{1b}[2J",
    "\r\u{1b}[2P",
    "\r\u{1b}[X",
    "\r\u{1b}[14@",
    "\u{1b}[M",
    "\u{1b}[S",
    "\u{1b}[4T",
    "\u{1b}[1;2r\n\n",
    "\u{1b}[?1049h\u{1b}[?1049l\u{1b}[2K",
  )

  expect erased("pay 日 10{cover}") == ["pay 日 10"]
}

expect erased("日\u{8}\u{1b}[@") == ["日"]
expect erased("\u{1b}[?1049hsecret") == ["secret"]

test "text that can still be read isn't reported" {
  expect erased("line\r\n".repeat(50)).is_empty()
  expect erased("same\rsame b\u{8}b _\u{8}u").is_empty()
  expect erased("\u{1b}[?7l{"long line ".repeat(5)}").is_empty()
}

test "vim's way of wrapping a line isn't taken for erasing" {
  expect erased("a row of twenty chars\u{1b}[2;1Hmore") == ["s"]
  expect erased("a row of twenty charr\u{1b}[2;1Hmore").is_empty()
  expect erased("\n   \u{1b}[Ha row of twenty charr\u{1b}[2;1Hmore").is_empty()
  expect erased("100\r\n0\r ") == ["0"]
}

test "a page that the editor has had time to read may be erased" {
  var filter = Filter.new(20, 4, 20)
  filter.push("\u{1b}[?1049hpage one")
  filter.note_pause()
  filter.push("\u{1b}[2J\u{1b}[Hpage two")
  filter.note_keys("\u{1b}OB")
  filter.push("\r\u{1b}[K ESCOB\r\u{1b}[K...skipping...\r\u{1b}[K")
  filter.finish()
  expect erased_by(filter).is_empty()
}

type Small = Int where 1 <= it <= 9

table Trick    | final: Str {
  up           | "A"
  down         | "B"
  right        | "C"
  left         | "D"
  column       | "G"
  insert       | "@"
  delete       | "P"
  blank        | "X"
  insert_lines | "L"
  delete_lines | "M"
  scroll_up    | "S"
  scroll_down  | "T"
}

table Fixed         | text: Str {
  backspace         | "\u{8}"
  tab               | "\t"
  return_           | "\r"
  line_feed         | "\n"
  reverse_line_feed | "\u{1b}M"
  save              | "\u{1b}7"
  restore           | "\u{1b}8"
  erase_right       | "\u{1b}[K"
  erase_left        | "\u{1b}[1K"
  erase_below       | "\u{1b}[J"
  erase_above       | "\u{1b}[1J"
  region            | "\u{1b}[2;3r"
  alternate         | "\u{1b}[?1049h"
  main              | "\u{1b}[?1049l"
  inserting         | "\u{1b}[4h"
  no_wrap           | "\u{1b}[?7l"
}

type Step = narrow(Small) | wide | trick(Trick, Small) | fixed(Fixed)

// Each character is printed only once, so that it can be looked for.
test "whatever is drawn, each character ends up on the terminal or in the report" (
  steps: List<Step>,
) {
  var filter = Filter.new(8, 4, 100_000)
  var printed = List<Char>()
  var narrow: u32 = 0x100
  var wide: u32 = 0x4e00
  for step in steps.first_items(60) {
    match step {
      :narrow(count) => for _ in 0..count {
        narrow = if narrow == 0x2af { 0x400 } else { narrow + 1 }
        printed.push(Char.of(narrow) else panic("it's a letter"))
        filter.push("{printed[printed.size - 1]}")
      }
      :wide => {
        wide += 1
        printed.push(Char.of(wide) else panic("it's an ideograph"))
        filter.push("{printed[printed.size - 1]}")
      }
      :trick(trick, count) => filter.push("\u{1b}[{count}{trick.final}")
      :fixed(fixed) => filter.push(fixed.text)
    }
  }

  filter.finish()
  var pane = tui.Pane.new(8, 4, 1000), readable = erased_by(filter).join("")
  _ = pane.push(filter.take_output())
  for offset in 0..=pane.scrollback_size() { readable.add(pane.frame(offset).text()) }
  for character in printed { expect readable.contains("{character}") }
}
