// Writes the bytes for the real terminal. A viewer's sequences are never copied: each is written
// afresh from a Command, so nothing that was removed can leave a piece behind.
import ./drawing { Command, Mode, Number }
import ./ink { Ink }
import ./permitted { Parameters, is_safe, parser_after, step }
import ./styles { Color, Style }

pub type Printable = Char where not it.is_unsafe_to_print()

pub type Output {
  pub readonly bytes: List<u8> = [],
  style: Style? = Style {},  // the terminal's style once it has read the bytes, if that's known
}
  claim is_safe(@bytes)

pub fn Output.new() -> Output { Output {} }

// Returns the bytes that have built up since the last call.
pub fn Output.take_bytes(edit self) -> List<u8> {
  claim is_safe(result)

  replace(edit @bytes, [])
}

pub fn Output.print(edit self, character: Printable, ink: Ink) {
  // This is the only way to print, and an Ink's style for text is always visible.
  claim character == ' ' or @style == ink.text_style

  @set_style(if character == ' ' { ink.space_style } else { ink.text_style })
  put_character(edit @bytes, character)
}

pub fn Output.set_style(edit self, style: Style) {
  if @style != style { put_style(edit @bytes, @style, style) }
  @style = style
}

pub fn Output.draw(edit self, command: Command) {
  // These bring back a style that the terminal saved.
  if command is :restore_cursor | :switch(:alternate_screen, false) { @style = none }
  edit bytes = @bytes
  match command {
    :control(control) => put(edit bytes, control.byte)
    :move(motion, count) => put_sequence(edit bytes, count, motion.final)
    :move_to(row, column) => put_pair(edit bytes, row, column, 'H')
    :reverse_line_feed => put_escape(edit bytes, 'M')
    :save_cursor => put_escape(edit bytes, '7')
    :restore_cursor => put_escape(edit bytes, '8')
    :change(change, count) => put_sequence(edit bytes, count, change.final)
    :erase_line(part) => put_sequence(edit bytes, part.number, 'K')
    :erase_screen(part) => put_sequence(edit bytes, part.number, 'J')
    :scroll_within(top, some(bottom)) => put_pair(edit bytes, top, bottom, 'r')
    :scroll_within(top, none) => put_sequence(edit bytes, top, 'r')
    :switch(mode, is_on) => put_mode(edit bytes, mode, is_on)
  }
}

fn put_style(edit bytes: List<u8>, current: Style?, wanted: Style) {
  claim if is_safe(old bytes) { is_safe(bytes) }

  if current != Style {} { put_sequence(edit bytes, 0, 'm') }
  if wanted.bold { put_sequence(edit bytes, 1, 'm') }
  if wanted.faint { put_sequence(edit bytes, 2, 'm') }
  if wanted.italic { put_sequence(edit bytes, 3, 'm') }
  if wanted.underline { put_sequence(edit bytes, 4, 'm') }
  if wanted.reverse { put_sequence(edit bytes, 7, 'm') }
  if wanted.strike { put_sequence(edit bytes, 9, 'm') }
  put_color(edit bytes, 30, wanted.foreground)
  put_color(edit bytes, 40, wanted.background)
}

// `black` is the code for black, from which the other codes are counted.
fn put_color(edit bytes: List<u8>, black: Number, color: Color) {
  require black is 30 | 40
  claim if is_safe(old bytes) { is_safe(bytes) }

  match color {
    :default => {}
    :indexed(index) if index < 8 => put_sequence(edit bytes, black + index, 'm')
    :indexed(index) if index < 16 => put_sequence(edit bytes, black + 60 + index - 8, 'm')
    :indexed(index) => {
      put_pair(edit bytes, black + 8, 5, ';')
      put_number(edit bytes, index)
      put(edit bytes, 'm')
    }
    :direct(shade) => {
      put_pair(edit bytes, black + 8, 2, ';')
      put_number(edit bytes, shade.red)
      put(edit bytes, ';')
      put_number(edit bytes, shade.green)
      put(edit bytes, ';')
      put_number(edit bytes, shade.blue)
      put(edit bytes, 'm')
    }
  }
}

fn put_mode(edit bytes: List<u8>, mode: Mode, is_on: Bool) {
  claim if is_safe(old bytes) { is_safe(bytes) }

  final: u8 = if is_on { 'h' } else { 'l' }
  match mode {
    :keypad => put_escape(edit bytes, if is_on { '=' } else { '>' })
    :inserting => put_sequence(edit bytes, 4, final)
    :cursor_keys => put_private(edit bytes, 1, final)
    :wrapping => put_private(edit bytes, 7, final)
    :visible_cursor => put_private(edit bytes, 25, final)
    :alternate_screen => put_private(edit bytes, 1049, final)
    :bracketed_paste => put_private(edit bytes, 2004, final)
  }
}

fn put_sequence(edit bytes: List<u8>, number: Number, final: u8) {
  put_escape(edit bytes, '[')
  put_number(edit bytes, number)
  put(edit bytes, final)
}

fn put_private(edit bytes: List<u8>, number: Number, final: u8) {
  put_escape(edit bytes, '[')
  put(edit bytes, '?')
  put_number(edit bytes, number)
  put(edit bytes, final)
}

fn put_pair(edit bytes: List<u8>, first: Number, second: Number, final: u8) {
  put_escape(edit bytes, '[')
  put_number(edit bytes, first)
  put(edit bytes, ';')
  put_number(edit bytes, second)
  put(edit bytes, final)
}

fn put_escape(edit bytes: List<u8>, byte: u8) {
  put(edit bytes, 0x1b)
  put(edit bytes, byte)
}

fn put_number(edit bytes: List<u8>, number: Number) {
  claim if parser_after(old bytes) is :in_parameters(before) and before.current is none {
    parser_after(bytes) == :in_parameters(Parameters { ..before, current: number })
  }

  if number >= 1000 { put(edit bytes, '0' + u8(number / 1000)) }
  if number >= 100 { put(edit bytes, '0' + u8(number / 100 % 10)) }
  if number >= 10 { put(edit bytes, '0' + u8(number / 10 % 10)) }
  put(edit bytes, '0' + u8(number % 10))
}

fn put_character(edit bytes: List<u8>, character: Char) {
  claim if is_safe(old bytes) and not character.is_unsafe_to_print() { is_safe(bytes) }

  code = Int(character)
  if code < 0x80 { return put(edit bytes, u8(code)) }
  if code < 0x800 {
    put(edit bytes, u8(0xc0 + code / 64))
  } else {
    if code < 0x10000 {
      put(edit bytes, u8(0xe0 + code / 4096))
    } else {
      put(edit bytes, u8(0xf0 + code / 262144))
      put(edit bytes, u8(0x80 + code / 4096 % 64))
    }

    put(edit bytes, u8(0x80 + code / 64 % 64))
  }

  put(edit bytes, u8(0x80 + code % 64))
}

fn put(edit bytes: List<u8>, byte: u8) {
  claim parser_after(bytes) == step(parser_after(old bytes), byte)

  bytes.push(byte)
}
