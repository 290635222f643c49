// Says what a terminal prints for the bytes that it's sent, and in which style. Only claims use
// this module, and it shares no code with the writer that they judge.
import unicode
import ./permitted { Parameters, Parser, parser_after, step }
import ./styles { Color, Rgb, Style }

// A character that the terminal has printed. Its style is none if that could have been any.
pub spec data Glyph { code: Int, style: Style? }

pub spec fn codes(glyphs: [Glyph]) -> [Int] { glyphs.map(glyph => glyph.code) }

// This is all of ASCII that can be printed, and any other character that Unicode says is drawn.
pub spec fn is_text(character: Char) -> Bool {
  character is ' '..='~'
    or not (character.is_unsafe_to_print()
      or unicode.is_default_ignorable(character)
      or unicode.category(character) is :unassigned
      or character is '\u{fff9}'..='\u{fffb}' | '\u{13430}'..='\u{1343f}')
}

// The terminal is taken to start in the plain style.
pub spec data Display {
  parser: Parser = :ready,
  style: Style? = Style {},
  // all that it has printed, in order, even if that has been erased since
  glyphs: List<Glyph> = [],
}

pub spec fn display_after(bytes: [u8]) -> Display {
  claim result.parser == parser_after(bytes)

  last = bytes.last() else return Display {}
  display_after(bytes[..bytes.size - 1]).after(last)
}

pub spec fn Display.after(self, byte: Int) -> Display {
  next = Display { ..self, parser: step(@parser, byte) }
  if next.parser is not :ready { return next }
  match @parser {
    :ready => if byte < 0x20 { next } else { next.with_glyph(byte) }
    :in_character(bits, _) => next.with_glyph(bits * 64 + byte - 0x80)

    // Restoring the cursor brings back a saved style, and so does leaving the alternate screen.
    :after_escape => if byte == '8' { Display { ..next, style: none } } else { next }
    :in_parameters(parameters) => Display {
      ..next,
      style: style_after_sequence(@style, parameters, byte),
    }
    :refused => next
  }
}

pub spec fn Display.with_glyph(self, code: Int) -> Display {
  Display { ..self, glyphs: @glyphs + [Glyph { code, style: @style }] }
}

spec fn style_after_sequence(style: Style?, parameters: Parameters, final: Int) -> Style? {
  numbers = parameters.numbers()
  if final == 'l' and numbers is [1049] { return none }
  if final != 'm' { return style }
  if numbers is [0] { Style {} } else { restyled(try style, numbers) }
}

spec fn restyled(style: Style, numbers: [Int]) -> Style? {
  match numbers {
    [1] => Style { ..style, bold: true }
    [2] => Style { ..style, faint: true }
    [3] => Style { ..style, italic: true }
    [4] => Style { ..style, underline: true }
    [7] => Style { ..style, reverse: true }
    [9] => Style { ..style, strike: true }
    [code] if 30 <= code <= 37 => Style { ..style, foreground: :indexed(u8(code - 30)) }
    [code] if 40 <= code <= 47 => Style { ..style, background: :indexed(u8(code - 40)) }
    [code] if 90 <= code <= 97 => Style { ..style, foreground: :indexed(u8(code - 82)) }
    [code] if 100 <= code <= 107 => Style { ..style, background: :indexed(u8(code - 92)) }
    [38, ..] => Style { ..style, foreground: try color_of(numbers) }
    [48, ..] => Style { ..style, background: try color_of(numbers) }
    else => none
  }
}

spec fn color_of(numbers: [Int]) -> Color? {
  match numbers {
    [_, 5, index] => :indexed(try byte_of(index))
    [_, 2, red, green, blue] =>
      :direct(Rgb { red: try byte_of(red), green: try byte_of(green), blue: try byte_of(blue) })
    else => none
  }
}

spec fn byte_of(number: Int) -> u8? {
  if 0 <= number <= 255 { u8(number) } else { none }
}
