// The upper half of Windows-1252, whose lower half is ASCII.

// Returns none for the five bytes that it leaves undefined. Browsers take those for control codes.
pub fn character_for(byte: u8) -> Char? {
  require byte >= 0x80
  claim (result is none) == (byte is 0x81 | 0x8d | 0x8f | 0x90 | 0x9d)

  // No byte becomes a control character, or one that changes the reading order.
  claim if result is some(character) { not character.is_unsafe_to_print() }

  match byte {
    0x80 => '€'
    0x82 => '‚'
    0x83 => 'ƒ'
    0x84 => '„'
    0x85 => '…'
    0x86 => '†'
    0x87 => '‡'
    0x88 => 'ˆ'
    0x89 => '‰'
    0x8a => 'Š'
    0x8b => '‹'
    0x8c => 'Œ'
    0x8e => 'Ž'
    0x91 => '‘'
    0x92 => '’'
    0x93 => '“'
    0x94 => '”'
    0x95 => '•'
    0x96 => '–'
    0x97 => '—'
    0x98 => '˜'
    0x99 => '™'
    0x9a => 'š'
    0x9b => '›'
    0x9c => 'œ'
    0x9e => 'ž'
    0x9f => 'Ÿ'
    0xa0..=0xff => Char(byte)  // These are Unicode's own numbers.
    else => none
  }
}
