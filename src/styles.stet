// Colors and effects, and the sequence that changes them (SGR).

pub data Rgb { red: u8, green: u8, blue: u8 }

// The first 16 indexes are the theme's colors, of which 8 to 15 are the bright ones.
pub type Color = default | indexed(u8) | direct(Rgb)

// Concealing isn't part of a Style, so there's no way to ask the real terminal for it.
pub data Style {
  foreground: Color = :default,
  background: Color = :default,
  bold: Bool = false,
  faint: Bool = false,
  italic: Bool = false,
  underline: Bool = false,
  reverse: Bool = false,
  strike: Bool = false,
}

// What the viewer has asked for.
pub data Pen { style: Style = Style {}, is_concealed: Bool = false }

pub type PenChange = code(u8) | foreground(Color) | background(Color)

// Codes that aren't here, such as blinking and fonts, have no effect.
pub fn Pen.apply(edit self, change: PenChange) {
  match change {
    :foreground(color) => @style.foreground = color
    :background(color) => @style.background = color
    :code(code) => match code {
      0 => self = Pen {}
      1 => @style.bold = true
      2 => @style.faint = true
      22 => @style = Style { ..@style, bold: false, faint: false }
      3 | 23 => @style.italic = code == 3
      4 | 21 | 24 => @style.underline = code != 24
      7 | 27 => @style.reverse = code == 7
      8 | 28 => @is_concealed = code == 8
      9 | 29 => @style.strike = code == 9
      30..=37 => @style.foreground = :indexed(code - 30)
      40..=47 => @style.background = :indexed(code - 40)
      90..=97 => @style.foreground = :indexed(code - 90 + 8)
      100..=107 => @style.background = :indexed(code - 100 + 8)
      39 => @style.foreground = :default
      49 => @style.background = :default
      else => {}
    }
  }
}

// Some terminals ignore a longer style, or its end.
const max_numbers = 16
const max_digits = 3

// Reads parameters such as "1;38;5;208" or "38:2::255:0:0". It returns none if they're malformed,
// or if terminals could differ on what they mean.
pub fn parse_changes(parameters: [u8]) -> List<PenChange>? {
  var groups = List<List<u8?>>()
  for group in parameters.split(';') { groups.push(try numbers_in(group)) }
  if groups.sum(group => group.size) > max_numbers { return none }

  var changes = List<PenChange>(), at = 0
  while at < groups.size {
    var group = copy groups[at]
    at += 1

    // The older form of a color has semicolons where the standard's has colons.
    if group is [some(38 | 48 | 58)] {
      size = if (try groups.get(at)) is [some(5)] { 2 } else { 4 }
      for next in try groups.slice(at, at + size) {
        [number] = next else return none
        group.push(number)
      }

      at += size
    }

    match group {
      [some(38), ..] => changes.push(:foreground(try color_from(group[1..])))
      [some(48), ..] => changes.push(:background(try color_from(group[1..])))
      [some(58), ..] => _ = try color_from(group[1..])  // This is the underline's color.
      [some(4), shape] => changes.push(:code(if shape is none | some(0) { 24 } else { 4 }))
      [code] => changes.push(:code(code else 0))
      else => return none
    }
  }

  changes
}

// A number that's left out is none.
fn numbers_in(group: [u8]) -> List<u8?>? {
  var numbers = List<u8?>()
  for part in group.split(':') {
    if part.size > max_digits { return none }
    numbers.push(if part.is_empty() { none } else { try u8.of(try part.parse_digits(10)) })
  }

  numbers
}

fn color_from(numbers: [u8?]) -> Color? {
  match numbers {
    [some(5), index] => :indexed(try index)
    [some(2), red, green, blue] | [some(2), _, red, green, blue] =>
      :direct(Rgb { red: try red, green: try green, blue: try blue })
    else => none
  }
}
