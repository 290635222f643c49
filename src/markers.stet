// Visible stand-ins, such as <ESC> and <U+202E>, for what can't be shown as itself.
import ./characters
import ./permitted
import ./scanner

pub fn for_byte(byte: u8) -> Text {
  match byte {
    scanner.escape => "<ESC>"
    scanner.bell => "<BEL>"
    else => "<{Int(byte).hex(2).upper_ascii()}>"
  }
}

pub fn for_character(character: Char) -> Text {
  claim if permitted.sets_direction(Int(character)) {
    result.size == 8 and result.starts_with("<U+") and result.ends_with(">")
  }

  code = Int(character)
  if code < 0x80 { for_byte(u8(code)) } else { "<U+{code.hex(4).upper_ascii()}>" }
}

// Returns the bytes as text in which nothing is invisible or can act on a terminal.
pub fn spell_out(bytes: [u8]) -> Text {
  var text = "", at = 0
  while at < bytes.size {
    (character, size) = bytes.decode_char(at) else {
      text.add(for_byte(bytes[at]))
      at += 1
      continue
    }

    if character.is_unsafe_to_print() or characters.is_invisible(character) {
      text.add(for_character(character))
    } else {
      text.push_char(character)
    }

    at += size
  }

  text
}

expect spell_out("\u{1b}]0;é\u{202e}\u{200b}\u{7}") == "<ESC>]0;é<U+202E><U+200B><BEL>"
expect spell_out([0x9b, 'a', '\n']) == "<9B>a<0A>"
