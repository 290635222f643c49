// Splits bytes into characters and control sequences, without judging them. The bytes may be a
// viewer's output, a file that's being checked or the terminal's replies.
import ./windows_1252

// The most that one sequence may take, and so the most text that it can ever hold back.
pub const max_sequence_bytes = 1024

pub const escape: u8 = 0x1b
pub const bell: u8 = 0x07

// How text is read. Whatever is valid UTF-8 is always read as that, so these differ only on the
// other bytes.
pub type Encoding = utf8 | utf8_or_windows_1252

pub type Token =
  | character(Char)
  | sequence    // a complete sequence, from its ESC to its terminator
  | unfinished  // the ESC of a sequence that never ends. What follows it is scanned as text
  | stray       // one byte that the encoding has no character for

// Whether these bytes, and no others, make up such a token.
pub spec fn is_token(token: Token, bytes: [u8], encoding: Encoding) -> Bool {
  match token {
    :character(character) => bytes.decode_char(0) == (character, bytes.size) and bytes[0] != 0x1b
      or bytes is [0x80..=0xff]
        and encoding is :utf8_or_windows_1252
        and windows_1252.character_for(bytes[0]) == character
    :sequence => is_complete_sequence(bytes)
    :unfinished => bytes is [0x1b]
    :stray =>
      bytes is [0x80..=0xff] and (encoding is :utf8 or bytes[0] is 0x81 | 0x8d | 0x8f | 0x90 | 0x9d)
  }
}

// A complete sequence is short, has its terminator, and doesn't run past it or past a line's end.
spec fn is_complete_sequence(bytes: [u8]) -> Bool {
  if not 2 <= bytes.size <= 1024 or bytes[0] != 0x1b { return false }
  last = bytes.size - 1
  match bytes[1] {
    ']' | 'P' | 'X' | '^' | '_' => bytes[last] == 0x07 and are_within(bytes, 2, last, ' ', 0xff)
      or bytes[last] == '\\'
        and bytes[last - 1] == 0x1b
        and are_within(bytes, 2, last - 1, ' ', 0xff)
    '[' => last >= 2 and bytes[last] is '@'..='~' and are_within(bytes, 2, last, ' ', '?')
    else => bytes[last] is '0'..='~' and are_within(bytes, 1, last, ' ', '/')
  }
}

spec fn are_within(bytes: [u8], start: Int, end: Int, lowest: u8, highest: u8) -> Bool {
  require 0 <= start and end <= bytes.size

  every at in start..end { lowest <= bytes[at] <= highest }
}

// How far a sequence goes.
type Extent = ends(Size) | broken | needs_more

// Returns the first token of `bytes` and its size, or none if that depends on bytes that are still
// to come. With `is_final`, no more are coming.
pub fn first_token(bytes: [u8], is_final: Bool, encoding: Encoding = :utf8) -> (Token, Size)? {
  require bytes.size > 0

  // Little is held back while more may come, and nothing at the end.
  claim if result is none { not is_final and bytes.size < max_sequence_bytes }
  claim if result is some((_, size)) { 1 <= size <= min(bytes.size, max_sequence_bytes) }

  claim if result is some((token, size)) { is_token(token, bytes[..size], encoding) }

  // A character is never taken for stray bytes, even if only its start has come.
  claim if result is some((:stray, _)) {
    bytes.decode_char(0) is none and (is_final or not bytes.trim_partial_char().is_empty())
  }

  // Nor is it ever taken for Windows-1252.
  claim if bytes[0] != escape and bytes.decode_char(0) is some((character, size)) {
    result == (:character(character), size)
  }

  claim if result is some((:character(_), _)) and bytes.decode_char(0) is none {
    is_final or not bytes.trim_partial_char().is_empty()
  }

  // Giving up on a sequence takes its ESC, and none of the text after it.
  claim if result is some((:unfinished | :stray, size)) { size == 1 }

  // A sequence never takes text from a second line.
  claim if result is some((:sequence, size)) {
    size >= 2 and bytes[0] == escape and every i in 0..size { bytes[i] != '\n' }
  }

  if bytes[0] == escape {
    return match extent(bytes.first_items(max_sequence_bytes)) {
      :ends(size) => (:sequence, size)
      :needs_more if not is_final and bytes.size < max_sequence_bytes => none
      :needs_more | :broken => (:unfinished, 1)
    }
  }

  if bytes.decode_char(0) is some((character, size)) { return (:character(character), size) }
  if not is_final and bytes.trim_partial_char().is_empty() { return none }
  if encoding is :utf8_or_windows_1252 and windows_1252.character_for(bytes[0]) is some(character) {
    return (:character(character), 1)
  }

  (:stray, 1)
}

// Reading Windows-1252 changes no token but a stray byte, and never where a token ends.
pub proof fn only_stray_bytes_are_read_differently(bytes: [u8], is_final: Bool) {
  require bytes.size > 0

  claim match first_token(bytes, is_final, :utf8) {
    some((:stray, _)) => first_token(bytes, is_final, :utf8_or_windows_1252) is some((_, 1))
    else =>
      first_token(bytes, is_final, :utf8_or_windows_1252) == first_token(bytes, is_final, :utf8)
  }
}

// Whether an ESC and this byte begin a string: OSC, DCS, SOS, PM or APC.
pub fn begins_string(byte: u8) -> Bool { byte is ']' | 'P' | 'X' | '^' | '_' }

// The syntax is ECMA-48's, except that a control character breaks any sequence that it's in.
fn extent(bytes: [u8]) -> Extent {
  if bytes.size < 2 { return :needs_more }
  if begins_string(bytes[1]) { return string_extent(bytes) }
  if bytes[1] == '[' { extent_to_final(bytes, 2, '@') } else { extent_to_final(bytes, 1, '0') }
}

// Finds the final byte of a sequence whose other bytes are all below `lowest_final`.
fn extent_to_final(bytes: [u8], start: Size, lowest_final: u8) -> Extent {
  for at in start..bytes.size {
    if not ' ' <= bytes[at] <= '~' { return :broken }
    if bytes[at] >= lowest_final { return :ends(at + 1) }
  }

  :needs_more
}

fn string_extent(bytes: [u8]) -> Extent {
  for at in 2..bytes.size {
    if bytes[at] == bell { return :ends(at + 1) }
    if bytes[at] == escape {
      next = bytes.get(at + 1) else return :needs_more
      return if next == '\\' { :ends(at + 2) } else { :broken }
    }

    if bytes[at] < ' ' { return :broken }
  }

  :needs_more
}
