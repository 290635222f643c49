import ./harness { Window, is_red, marked, sent }
import ./samples { PageAction, Writing }

test "8-bit controls are shown and not obeyed" {
  expect marked("\u{9d}52;c;aGk=\u{9c}\r\n") == "⟦<U+009D>⟧52;c;aGk=⟦<U+009C>⟧\r\n"
}

test "characters that reverse the reading order are shown" {
  expect marked("pay \u{202e}001\u{202c} now\r\n") == "pay ⟦<U+202E>⟧001⟦<U+202C>⟧ now\r\n"
}

test "each of them is named by its number" {
  number = each(
    "061C",
    "200E",
    "200F",
    "202A",
    "202B",
    "202C",
    "202D",
    "202E",
    "2066",
    "2067",
    "2068",
    "2069",
  )
  character = Char.of(u32(number.parse_digits(16) else 0)) else panic("it's a character")
  expect marked("a{character}b\r\n") == "a⟦<U+{number}>⟧b\r\n"
}

test "invisible characters are shown" {
  expect marked("a\u{200b}b\u{200d}c\u{feff}\r\n") == "a⟦<U+200B>⟧b⟦<U+200D>⟧c⟦<U+FEFF>⟧\r\n"
  expect marked("😀\u{e0068}\u{e0100}\r\n") == "😀⟦<U+E0068><U+E0100>⟧\r\n"
  expect marked("\u{647}\u{200c}\u{200d}\r\n") == "\u{647}\u{200c}⟦<U+200D>⟧\r\n"
}

test "characters that a terminal leaves out are shown" {
  expect marked("a\u{13430}\u{378}\u{ffff}b\r\n") == "a⟦<U+13430><U+0378><U+FFFF>⟧b\r\n"
}

test "joiners and selectors are shown where they shape nothing" {
  expect marked("д\u{200c}а\u{fe0e}’\u{200d}\r\n") == "д⟦<U+200C>⟧а⟦<U+FE0E>⟧’⟦<U+200D>⟧\r\n"
}

test "writing that needs invisible characters keeps them" {
  text = each("می\u{200c}خواهم", "❤\u{fe0f}\u{200d}🔥", "1\u{fe0f}\u{20e3}", "שלום", "e\u{301}")
  expect sent("\u{feff}{text}\r\n") == "{text}\r\n"
}

test "an accent isn't left to take the colors of a blank that would hide it" {
  expect marked("\u{1b}[31;41m \u{1b}[m\u{363}").contains("⟦<U+0363>")
}

test "an accent that a terminal would drop is shown" {
  expect marked("a\r\n\u{363}\r\n") == "a\r\n⟦<U+0363>⟧\r\n"
  stack = "a{"\u{301}".repeat(8)}"
  expect marked("{stack}\u{363}\r\n") == "{stack}⟦<U+0363>⟧\r\n"
}

// Drawing on one screen, among accents and colors that could hide them.
type AccentStep = accent | write(Writing) | act(PageAction) | red_on_red | plain

// The proofs give each character its own style, but a terminal only has one for each cell.
test "whatever has been drawn, an accent or its marker can be seen" (steps: List<AccentStep>) {
  var window = Window.new(400, 3)
  for at, step in steps.first_items(40) {
    accent = Char.of(u32(0x300 + at)) else panic("it's an accent")
    window.push(match step {
      :accent => "{accent}"
      :write(writing) => writing.text
      :act(action) => action.text
      :red_on_red => "\u{1b}[31;41m"
      :plain => "\u{1b}[m"
    })

    if step is not :accent { continue }
    var visible = ""
    for runs in window.pane.frame(0).runs() {
      for run in runs {
        if not (is_red(run.style.color) and is_red(run.style.background)) { visible.add(run.text) }
      }
    }

    expect visible.contains("{accent}") or visible.contains(for_character(accent))
  }
}
