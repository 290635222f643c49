import extra/tui
import ./filter { Filter }
import ./harness { finish, new_filter, no_limit, view }
import ./samples { Action, PageStep }
import ./screen { Length }

fn erased(printed: Str, take filter: Filter = new_filter(20, 4)) -> List<Text> {
  view(printed, filter).quoted(:erased)
}

test "each way of erasing text is reported, with the rest of its line" {
  cover = each(
    "\rpay 900",
    "\u{8}\u{8} ",
    "\u{1b}[2K",
    "\r\n\u{1b}[A\u{1b}[J",
    "\u{1b}[2J",
    "\r\u{1b}[2P",
    "\r\u{1b}[X",
    "\r\u{1b}[14@",
    "\u{1b}[M",
    "\u{1b}[S",
    "\u{1b}[4T",
    "\u{1b}[1;2r\n\n",
    "\u{1b}[?1049h\u{1b}[?1049l\u{1b}[2K",
  )

  expect erased("pay 日 10{cover}") == ["pay 日 10"]
}

expect erased("日\u{8}\u{1b}[@") == ["日"]
expect erased("\u{1b}[?1049hsecret") == ["secret"]

test "text that can still be read isn't reported" {
  expect erased("line\r\n".repeat(50)).is_empty()
  expect erased("same\rsame b\u{8}b _\u{8}u").is_empty()
  expect erased("\u{1b}[?7l{"long line ".repeat(5)}").is_empty()
}

test "vim's way of wrapping a line isn't taken for erasing" {
  expect erased("a row of twenty chars\u{1b}[2;1Hmore") == ["s"]
  expect erased("a row of twenty charr\u{1b}[2;1Hmore").is_empty()
  expect erased("\n   \u{1b}[Ha row of twenty charr\u{1b}[2;1Hmore").is_empty()
  expect erased("100\r\n0\r ") == ["0"]
}

test "words can't hide behind underlining, or behind vim's way of wrapping" {
  expect erased("_x\r日") == ["_x"]
  expect erased("a row of twenty charr secret\r\u{1b}[K") == ["r secret"]
}

test "figures can't pass for vim's ruler" {
  figures = each("1,500,000 25%", "900,000 5%", "2024-01-05,90 no%")
  expect erased("{figures}\r\u{1b}[K") == [figures]
}

// The steps may take over the screen and leave it again, but the figures stay on the other page.
test "away from a full-screen page, a ruler is quoted just as other figures are" (
  steps: List<Action>,
  wipe: Wipe,
) {
  rest = "{steps.map(step => step.text).join("")}{wipe.text}"
  expect erased("250,500 5%{rest}") == erased("250.500 5%{rest}").map(row => row.replace(".", ","))
}

test "on a full-screen page, a ruler is let off however it's erased" {
  expect erased("\u{1b}[?1049h250,500 5%{each(Wipe.all).text}").is_empty()
  expect erased("\u{1b}[?1049h250,500 5%").is_empty()
}

test "accents can't be erased unnoticed" {
  expect erased("ไม\u{e48}\u{8}ม") == ["ไม\u{e48}"]
  expect erased("_\u{363}\u{8}a") == ["_\u{363}"]
  expect erased("_\u{363}\u{8}a\u{8}b") == ["_\u{363}", "a"]
  expect erased(" \u{363} \u{364}\r\u{1b}[K") == ["\u{363} \u{364}"]
}

test "a letter that's printed over itself with its accents isn't reported" {
  expect erased("ท\u{e35}\u{e48}\u{8}ท\u{e35}\u{e48}").is_empty()
}

test "a shorter window keeps the rows that are nearest the cursor" {
  var filter = new_filter(20, 4)
  filter.push("one\r\ntwo\r\nthree\r\nfour")
  filter.resize(20, 2)
  filter.note_pause()
  expect erased("\u{1b}[2J\u{1b}[Hone\r\nfour\u{1b}[2J", filter) == ["one"]
}

test "a page that the editor has had time to read may be erased" {
  var filter = new_filter(20, 4)
  filter.push("\u{1b}[?1049hpage one")
  filter.note_pause()
  filter.push("\u{1b}[2J\u{1b}[Hpage two")
  filter.note_keys("\u{1b}OB")
  expect erased("\r\u{1b}[K ESCOB\r\u{1b}[K...skipping...\r\u{1b}[K", filter).is_empty()
}

// Takes a page that the editor reads, and what's printed after it.
fn erased_after(page: Str, printed: Str) -> List<Text> {
  var filter = new_filter(20, 4)
  filter.push("\u{1b}[?1049h{page}")
  filter.note_pause()
  erased(printed, filter)
}

test "a row that's drawn again may be erased a piece at a time" {
  cover = each("\u{8} \u{8}\u{8} ", "\u{8}\u{1b}[K", "\r\u{1b}[2P", "\r\u{1b}[14@", "\rpay 日 10")
  expect erased_after("pay 日 10", "\rpay 日 10{cover}").is_empty()
}

test "it's the whole row that has to be the same, and not the part that's drawn again" {
  expect erased_after("paid 100 to him", "\u{1b}[1;6H\u{1b}[7m100").is_empty()
  expect erased_after("paid 100\r\n900", "\u{1b}[1;6H900") == ["900"]
}

test "new words are quoted even if they're printed over a row that was drawn again" {
  expect erased_after("paid 100 to him", "\rpaid 100 to him\rpaid 900 to her")
    == ["paid 900 to her"]
  expect erased_after("paid 1000", "\rpaid 1000\rpaid 100\u{1b}[K") == ["paid 100"]
}

test "a full-screen row's hidden characters are part of its words, and are quoted as markers" {
  line = "\u{200f}a\u{202e}\u{200b} 日\u{200e}b\u{ad}c"
  expect erased_after(line, "\r{line}\r{line}").is_empty()
  expect erased_after("a 日b c", "\r{line}") == ["<U+200F>a<U+202E><U+200B> 日<U+200E>b<U+00AD>c"]
  expect erased_after("a\u{200b}b", "\ra\u{202e}b") == ["a<U+202E>b"]
}

test "a row that the alternate screen covered wasn't read with it" {
  var filter = new_filter(20, 4)
  filter.push("secret\u{1b}[?1049h")
  filter.note_pause()
  expect erased("\u{1b}[?1049l\u{1b}[2J", filter) == ["secret"]
}

// Some of these have the same words, and the rest very nearly do.
table Line | drawn: Str                  | words: Str {
  plain    | "paid 100"                  | "paid 100"
  colored  | "paid \u{1b}[7m100\u{1b}[m" | "paid 100"
  spaced   | " paid\t100 "               | "paid 100"
  longer   | "paid 1000"                 | "paid 1000"
  split    | "paid 10 0"                 | "paid 10 0"
  accented | "pai\u{308}d 100"           | "pai\u{308}d 100"
  wide     | "日本 100"                  | "日本 100"
}

table Wipe    | text: Str {
  screen      | "\u{1b}[2J"
  below       | "\u{1b}[H\u{1b}[J"
  each_line   | "\u{1b}[H\u{1b}[K\n\u{1b}[K\n\u{1b}[K"
  delete      | "\u{1b}[H\u{1b}[3M"
  scroll_up   | "\u{1b}[4H\n\n\n"
  scroll_down | "\u{1b}[H\u{1b}M\u{1b}M\u{1b}M\u{1b}M"
  spaces      | "\u{1b}[H \u{1b}[18b\r\n \u{1b}[18b\r\n \u{1b}[18b"
  leave       | "\u{1b}[?1049l\u{1b}[?1049h"
}

type Lines = List<Line> where it.size <= 3
type Turn = show(Lines, Wipe) | repaint | key | pause | resize

test "a row is quoted exactly when it's erased unread and wasn't on the page last read" (
  turns: List<Turn>,
) {
  var filter = new_filter(20, 4, no_limit), columns: Length = 20
  var page = List<Line>(), is_unread = false, last_read = List<Text>(), expected = List<Text>()
  filter.push("\u{1b}[?1049h")
  for turn in turns.first_items(30) + [Turn.show([], :screen)] {
    match turn {
      :show(next, wipe) => {
        filter.push(wipe.text)
        for line in page {
          if is_unread and not last_read.has(line.words) { expected.push(line.words) }
        }

        page = next
      }
      :repaint => {}
      :key => filter.note_keys("j")
      :pause => filter.note_pause()
      :resize => {
        columns = if columns == 20 { 19 } else { 20 }
        filter.resize(columns, 4)
      }
    }

    is_unread = turn is :show(_, _) | :repaint
    if is_unread {
      for row, line in page { filter.push("\u{1b}[{row + 1}H{line.drawn}") }
    } else {
      last_read = page.map(line => "{line.words}")
    }
  }

  quoted = finish(filter).findings().map(finding => finding.what)
  expect quoted.sorted() == expected.sorted()
}

// Each character is printed only once, so that it can be looked for.
test "whatever is drawn, each character ends up on the terminal or in the report" (
  steps: List<PageStep>,
) {
  var filter = new_filter(8, 4, no_limit)
  var printed = List<Char>()
  var narrow: u32 = 0x100
  var wide: u32 = 0x4e00
  for at, step in steps.first_items(60) {
    match step {
      :narrow(count) => for _ in 0..count {
        narrow = if narrow == 0x2af { 0x400 } else { narrow + 1 }
        printed.push(Char.of(narrow) else panic("it's a letter"))
        filter.push("{printed[printed.size - 1]}")
      }
      :wide => {
        wide += 1
        printed.push(Char.of(wide) else panic("it's an ideograph"))
        filter.push("{printed[printed.size - 1]}")
      }
      :bare(base) => filter.push(base.text)
      :accented(base) => {
        printed.push(Char.of(u32(0x300 + at)) else panic("it's an accent"))
        filter.push("{base.text}{printed[printed.size - 1]}")
      }
      :trick(trick, count) => filter.push("\u{1b}[{count}{trick.final}")
      :act(action) => filter.push(action.text)
    }
  }

  viewing = finish(filter)
  var pane = tui.Pane.new(8, 4, 1000), readable = viewing.quoted(:erased).join("")
  _ = pane.push(viewing.sent)
  for offset in 0..=pane.scrollback_size() { readable.add(pane.frame(offset).text()) }
  for character in printed { expect readable.contains("{character}") }
}
