import ./harness { Window, is_red, sent }
import ./samples { Styling }

fn rgb(hex: Int) -> Rgb {
  Rgb { red: u8(hex >> 16), green: u8((hex >> 8) & 255), blue: u8(hex & 255) }
}

// These are the colors of Ubuntu's terminal, with the default ones that are given.
fn tango(foreground: Int, background: Int) -> Palette {
  codes = [
    0x2e3436, 0xcc0000, 0x4e9a06, 0xc4a000, 0x3465a4, 0x75507b, 0x06989a, 0xd3d7cf,
    0x555753, 0xef2929, 0x8ae234, 0xfce94f, 0x729fcf, 0xad7fa8, 0x34e2e2, 0xeeeeec,
  ]

  var theme = [rgb(0); 16]
  for index, code in codes { theme[index] = rgb(code) }
  Palette { foreground: rgb(foreground), background: rgb(background), theme }
}

fn dark() -> Palette { tango(0xffffff, 0x300a24) }
fn light() -> Palette { tango(0x000000, 0xffffff) }

fn ink_for(palette: Palette, parameters: Str) -> Ink {
  var pen = Pen {}
  for change in styles.parse_changes(parameters) else panic("a test's style is valid") {
    pen.apply(change)
  }

  Ink.new(palette, pen)
}

test "the same color is caught however it's spelled" {
  ink = ink_for(
    each(dark(), light(), Palette {}),
    each("31;41", "7;31;41", "38;5;1;41", "38;5;196;48;2;255;0;0", "38;2;9;9;9;48;2;10;9;8"),
  )

  expect ink.exposes == :matching_colors and ink.text_style == highlight
}

test "the terminal's own colors count" {
  expect ink_for(dark(), each("38;2;48;10;36", "107", "38;2;204;0;0;41")).exposes is not none
  expect ink_for(light(), each("97", "48;5;16", "7;38;5;231")).exposes is not none
  expect ink_for(light(), "30").exposes is none and ink_for(dark(), "97").exposes is none
}

test "bold and faint can't close the gap" {
  expect ink_for(dark(), "34;104").exposes is none
  expect ink_for(dark(), each("1;34;104", "1;7;94;44")).exposes == :matching_colors
  expect not ink_for(dark(), "2;38;2;200;200;200;48;2;100;100;100").text_style.faint
}

test "ordinary colors are left alone" {
  ink = ink_for(each(dark(), light(), Palette {}), each("0", "1", "2", "7", "1;31", "32", "4;94"))
  expect ink.exposes is none and ink.text_style == ink.pen.style
}

test "on an unknown terminal, any other color is paired with a known one" {
  expect ink_for(Palette {}, "97").text_style
    == Style { foreground: :indexed(231), background: :indexed(16) }
  expect ink_for(Palette {}, "44").text_style
    == Style { foreground: :indexed(252), background: :indexed(21) }
  expect ink_for(Palette {}, "30").exposes == :matching_colors
}

fn hiding_for(parameters: Str) -> Kind? {
  hiding_in_either_theme(ink_for(Palette {}, parameters).pen)
}

test "a check finds text that's hidden in the dark theme or the light one" {
  in_dark = ["30", "47", "38;5;232", "7;30"]
  in_light = ["97", "37", "40", "38;2;250;250;250"]
  expect hiding_for(each(in_dark[..] + in_light + ["31;41", "1;34;104"])) == :matching_colors
  expect hiding_for("8;30") == :concealed
}

expect hiding_for(each("0", "1", "2", "7", "1;31", "33", "93", "90", "30;47", "97;40")) is none

test "the dark theme is the one that's assumed of an unknown terminal" (
  color: Color,
  layer: palette.Layer,
) {
  unknown = Palette {}
  expect dark_theme.shade(color, layer) == unknown.shade(unknown.certain(color, layer), layer)
}

test "colors pass, and are turned off at the end" {
  expect sent("\u{1b}[1;31mred\u{1b}[m plain \u{1b}[32mgreen\r\n")
    == "\u{1b}[1m\u{1b}[31mred\u{1b}[0m plain \u{1b}[32mgreen\r\n\u{1b}[0m"
}

test "hidden text is highlighted, even if its colors come back with the cursor" {
  highlighted = "\u{1b}[0m\u{1b}[38;5;16m\u{1b}[48;5;226mhid"
  expect sent("\u{1b}[31;41m\u{1b}7\u{1b}[m\u{1b}8hid").contains(highlighted)
  expect sent("\u{1b}[8m\u{1b}[?1049h\u{1b}[m\u{1b}[?1049lhid").contains(highlighted)
}

test "another emulator never draws a letter in its background's color" (steps: List<Styling?>) {
  var window = Window.new(80, 4)
  for step in steps {
    window.push(if step is some(styling) { "\u{1b}{styling.text}" } else { "x" })
    for run in window.pane.row(window.pane.lines_scrolled) {
      if not run.text.is_blank() {
        expect not is_red(run.style.color) or not is_red(run.style.background)
      }
    }
  }
}
