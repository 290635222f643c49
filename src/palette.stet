// What each color looks like on the real terminal, as far as that's known.
import ./styles { Color, Rgb }

pub data Palette { foreground: Rgb? = none, background: Rgb? = none, theme: [Rgb; 16]? = none }

pub type Layer = foreground | background

pub spec fn Palette.is_complete(self) -> Bool {
  @foreground is not none and @background is not none and @theme is not none
}

pub fn Palette.shade(self, color: Color, layer: Layer) -> Rgb? {
  match color {
    :default => if layer is :foreground { @foreground } else { @background }
    :indexed(index) if index < 16 => (try @theme)[index]
    :indexed(index) => standard_shade(index)
    :direct(shade) => shade
  }
}

// Returns the color if its shade is known, or else one like it that's the same on every terminal.
// An unknown theme is taken to be a dark one.
pub fn Palette.certain(self, color: Color, layer: Layer) -> Color {
  claim @shade(result, layer) is not none

  if @shade(color, layer) is not none { return color }
  if color is :indexed(index) { return :indexed(stand_ins[index]) }
  :indexed(if layer is :foreground { 252 } else { 16 })
}

const stand_ins: [u8; 16] = [
  16, 160, 40, 184, 21, 164, 44, 254, 244, 196, 46, 226, 63, 201, 51, 231,
]

// A check asks no terminal, so it tries the theme that `certain` assumes, and that with black text
// on white.
pub const dark_theme = Palette {
  foreground: standard_shade(252),
  background: standard_shade(16),
  theme: stand_in_shades(),
}

pub const light_theme = Palette {
  ..dark_theme,
  foreground: standard_shade(16),
  background: standard_shade(231),
}

fn stand_in_shades() -> [Rgb; 16] {
  var shades = [standard_shade(16); 16]
  for at, index in stand_ins { shades[at] = standard_shade(index) }
  shades
}

// Indexes from 16 up are a cube of six levels of each primary, and then 24 grays.
fn standard_shade(index: u8) -> Rgb {
  require index >= 16
  claim if index >= 232 {
    result.red == 10 * index - 2312 and result.green == result.red and result.blue == result.red
  } else {
    index == 16 + 36 * place(result.red) + 6 * place(result.green) + place(result.blue)
  }

  if index >= 232 {
    gray = 8 + 10 * (index - 232)
    return Rgb { red: gray, green: gray, blue: gray }
  }

  cell = index - 16
  Rgb { red: level(cell / 36), green: level(cell / 6 % 6), blue: level(cell % 6) }
}

// These are xterm's levels. No index comes out right with any other.
spec fn place(shade: u8) -> Int {
  match shade {
    0 => 0
    95 => 1
    135 => 2
    175 => 3
    215 => 4
    255 => 5
    else => 256
  }
}

fn level(step: u8) -> u8 {
  require step < 6

  if step == 0 { 0 } else { 55 + 40 * step }
}

expect standard_shade(16) == Rgb { red: 0, green: 0, blue: 0 }
expect standard_shade(208) == Rgb { red: 255, green: 135, blue: 0 }
expect standard_shade(231) == Rgb { red: 255, green: 255, blue: 255 }
expect standard_shade(255) == Rgb { red: 238, green: 238, blue: 238 }
