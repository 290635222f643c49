// Writes the bytes for the real terminal. A viewer's sequences are never copied: each is written
// afresh from a Command, so nothing that was removed can leave a piece behind.
import ./display { Display, Glyph }
import ./drawing { Command, Mode, Number }
import ./ink { Ink }
import ./permitted { Parameters, is_safe }
import ./styles { Color, Style }
import ./wire { Wire }

pub type Printable = Char where not it.is_unsafe_to_print()

pub type Output {
  wire: Wire = Wire.new(),
  style: Style? = Style {},  // the terminal's style once it has read the bytes, if that's known
}
  claim @wire.display.parser is :ready
  claim @style == @wire.display.style

// All that the terminal has printed once it has read the bytes.
pub spec fn Output.glyphs(self) -> [Glyph] { @wire.display.glyphs }

pub spec fn Output.terminal_style(self) -> Style? { @wire.display.style }

pub spec fn Output.is_all_untaken(self) -> Bool { @wire.is_all_untaken() }

pub fn Output.new() -> Output { Output {} }

// Returns the bytes that have built up since the last call.
pub fn Output.take_bytes(edit self) -> List<u8> {
  claim is_safe(result) and result == old @wire.bytes and @wire.bytes.is_empty()
  claim @glyphs() == (old self).glyphs()

  @wire.take_bytes()
}

pub spec fn glyph_of(character: Char, ink: Ink) -> Glyph {
  Glyph {
    code: Int(character),
    style: if character == ' ' { ink.space_style } else { ink.text_style },
  }
}

pub fn Output.print(edit self, character: Printable, ink: Ink) {
  claim @glyphs() == (old self).glyphs() + [glyph_of(character, ink)]

  @set_style(if character == ' ' { ink.space_style } else { ink.text_style })
  put_character(edit @wire, character)
}

pub fn Output.set_style(edit self, style: Style) {
  claim @terminal_style() == style and @glyphs() == (old self).glyphs()

  if @style == style { return }
  put_style(edit @wire, @style, style)
  @style = style
}

pub fn Output.draw(edit self, command: Command) {
  claim @glyphs() == (old self).glyphs()

  // These bring back a style that the terminal saved.
  if command is :restore_cursor | :switch(:alternate_screen, false) { @style = none }
  edit wire = @wire
  match command {
    :control(control) => wire.put(control.byte)
    :move(motion, count) => put_sequence(edit wire, count, motion.final)
    :move_to(row, column) => put_pair(edit wire, row, column, 'H')
    :reverse_line_feed => put_escape(edit wire, 'M')
    :save_cursor => put_escape(edit wire, '7')
    :restore_cursor => put_escape(edit wire, '8')
    :change(change, count) => put_sequence(edit wire, count, change.final)
    :erase_line(part) => put_sequence(edit wire, part.number, 'K')
    :erase_screen(part) => put_sequence(edit wire, part.number, 'J')
    :scroll_within(top, some(bottom)) => put_pair(edit wire, top, bottom, 'r')
    :scroll_within(top, none) => put_sequence(edit wire, top, 'r')
    :switch(mode, is_on) => put_mode(edit wire, mode, is_on)
  }
}

fn put_style(edit wire: Wire, current: Style?, wanted: Style) {
  proved require wire.display.parser is :ready and wire.display.style == current
  claim wire.display == Display { ..old wire.display, style: wanted }

  if current != Style {} { put_sequence(edit wire, 0, 'm') }
  if wanted.bold { put_sequence(edit wire, 1, 'm') }
  if wanted.faint { put_sequence(edit wire, 2, 'm') }
  if wanted.italic { put_sequence(edit wire, 3, 'm') }
  if wanted.underline { put_sequence(edit wire, 4, 'm') }
  if wanted.reverse { put_sequence(edit wire, 7, 'm') }
  if wanted.strike { put_sequence(edit wire, 9, 'm') }
  put_color(edit wire, 30, wanted.foreground)
  put_color(edit wire, 40, wanted.background)
}

// `black` is the code for black, from which the other codes are counted.
fn put_color(edit wire: Wire, black: Number, color: Color) {
  require black is 30 | 40
  proved require wire.display.parser is :ready
  claim if old wire.display.style is some(style) {
    wire.display == Display {
      ..old wire.display,
      style: if color is :default {
        style
      } else if black == 30 {
        Style { ..style, foreground: color }
      } else {
        Style { ..style, background: color }
      },
    }
  }

  match color {
    :default => {}
    :indexed(index) if index < 8 => put_sequence(edit wire, black + index, 'm')
    :indexed(index) if index < 16 => put_sequence(edit wire, black + 60 + index - 8, 'm')
    :indexed(index) => {
      put_pair(edit wire, black + 8, 5, ';')
      put_number(edit wire, index)
      wire.put('m')
    }
    :direct(shade) => {
      put_pair(edit wire, black + 8, 2, ';')
      put_number(edit wire, shade.red)
      wire.put(';')
      put_number(edit wire, shade.green)
      wire.put(';')
      put_number(edit wire, shade.blue)
      wire.put('m')
    }
  }
}

fn put_mode(edit wire: Wire, mode: Mode, is_on: Bool) {
  proved require wire.display.parser is :ready
  claim wire.display == Display {
    ..old wire.display,
    style: if mode is :alternate_screen and not is_on { none } else { old wire.display.style },
  }

  final: u8 = if is_on { 'h' } else { 'l' }
  match mode {
    :keypad => put_escape(edit wire, if is_on { '=' } else { '>' })
    :inserting => put_sequence(edit wire, 4, final)
    :cursor_keys => put_private(edit wire, 1, final)
    :wrapping => put_private(edit wire, 7, final)
    :visible_cursor => put_private(edit wire, 25, final)
    :alternate_screen => put_private(edit wire, 1049, final)
    :bracketed_paste => put_private(edit wire, 2004, final)
  }
}

fn put_sequence(edit wire: Wire, number: Number, final: u8) {
  put_escape(edit wire, '[')
  put_number(edit wire, number)
  wire.put(final)
}

fn put_private(edit wire: Wire, number: Number, final: u8) {
  put_escape(edit wire, '[')
  wire.put('?')
  put_number(edit wire, number)
  wire.put(final)
}

fn put_pair(edit wire: Wire, first: Number, second: Number, final: u8) {
  put_escape(edit wire, '[')
  put_number(edit wire, first)
  wire.put(';')
  put_number(edit wire, second)
  wire.put(final)
}

fn put_escape(edit wire: Wire, byte: u8) {
  wire.put(0x1b)
  wire.put(byte)
}

fn put_number(edit wire: Wire, number: Number) {
  claim if old wire.display.parser is :in_parameters(before) and before.current is none {
    wire.display == Display {
      ..old wire.display,
      parser: :in_parameters(Parameters { ..before, current: number }),
    }
  }

  if number >= 1000 { wire.put('0' + u8(number / 1000)) }
  if number >= 100 { wire.put('0' + u8(number / 100 % 10)) }
  if number >= 10 { wire.put('0' + u8(number / 10 % 10)) }
  wire.put('0' + u8(number % 10))
}

fn put_character(edit wire: Wire, character: Char) {
  proved require wire.display.parser is :ready and not character.is_unsafe_to_print()
  claim wire.display == (old wire.display).with_glyph(Int(character))

  code = Int(character)
  if code < 0x80 { return wire.put(u8(code)) }
  if code < 0x800 {
    wire.put(u8(0xc0 + code / 64))
  } else {
    if code < 0x10000 {
      wire.put(u8(0xe0 + code / 4096))
    } else {
      wire.put(u8(0xf0 + code / 262144))
      wire.put(u8(0x80 + code / 4096 % 64))
    }

    wire.put(u8(0x80 + code / 64 % 64))
  }

  wire.put(u8(0x80 + code % 64))
}
