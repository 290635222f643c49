// Turns what a viewer prints into what the real terminal is sent.
import ./drawing { Command, Control, Mode }
import ./output { Output }
import ./policy
import ./scanner

pub type Filter {
  pub readonly output: Output = Output.new(),
  pub readonly held: List<u8> = [],  // the start of a sequence or a character that hasn't ended
  changed_modes: List<Mode> = [],
}

pub fn Filter.new() -> Filter { Filter {} }

pub fn Filter.push(edit self, bytes: [u8]) {
  // However long a sequence goes on, only this much of the viewer's output is still held back.
  claim @held.size < scanner.max_sequence_bytes

  input = concat([@held, bytes])
  @held = copy input[@scan(input, false)..]
}

// Gives up on a sequence that hasn't ended, and shows its text.
pub fn Filter.release(edit self) {
  claim @held.is_empty()

  input = replace(edit @held, [])
  @held = copy input[@scan(input, true)..]
}

// Shows what's held back, and undoes the viewer's changes to the terminal.
pub fn Filter.finish(edit self) {
  @release()
  for mode in copy @changed_modes { @draw(:switch(mode, mode.starts_on)) }
}

// Returns the bytes for the terminal that have built up since the last call.
pub fn Filter.take_output(edit self) -> Output { replace(edit @output, Output.new()) }

// Handles each token of `input`, and returns how many bytes they took.
fn Filter.scan(edit self, input: [u8], is_final: Bool) -> Size {
  claim result <= input.size
  claim if is_final { result == input.size }
  claim input.size - result < scanner.max_sequence_bytes

  var at = 0
  while at < input.size {
    (token, size) = scanner.first_token(input[at..], is_final) else break
    match token {
      :character(character) => @handle_character(character)
      :sequence => @handle_sequence(input[at..at + size])
      :unfinished | :invalid => @show_marker(byte_marker(input[at]))
    }

    at += size
  }

  at
}

fn Filter.handle_character(edit self, character: Char) {
  if not character.is_unsafe_to_print() { return @output.print(character) }
  if Control.all.first_where(each => each.byte == Int(character)) is some(control) {
    return @draw(:control(control))
  }

  match character {
    '\u{b}' | '\u{c}' => @draw(:control(:line_feed))  // A terminal treats VT and FF as line feeds.
    '\u{0}' => {}                                     // This is padding.
    else => @show_marker(character_marker(character))
  }
}

fn Filter.handle_sequence(edit self, sequence: [u8]) {
  for verdict in policy.judge(sequence) {
    match verdict {
      :draw(command) => @draw(command)
      :skip(_) | :block(_) => {}
    }
  }
}

fn Filter.draw(edit self, command: Command) {
  if command is :switch(mode, is_on) {
    if @changed_modes.has(mode) == (is_on != mode.starts_on) { return }
    @changed_modes.retain(each => each != mode)
    if is_on != mode.starts_on { @changed_modes.push(mode) }
  }

  @output.draw(command)
}

fn Filter.show_marker(edit self, marker: Str) {
  for character in marker.chars { @handle_character(character) }
}

fn byte_marker(byte: u8) -> Text {
  if byte == scanner.escape { "<ESC>" } else { "<{Int(byte).hex(2).upper_ascii()}>" }
}

fn character_marker(character: Char) -> Text {
  code = Int(character)
  if code < 0x80 { byte_marker(u8(code)) } else { "<U+{code.hex(4).upper_ascii()}>" }
}
