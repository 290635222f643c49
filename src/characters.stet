// Decides what becomes of each character outside a control sequence.
import unicode
import ./drawing { Control }
import ./findings { Kind }
import ./output { Printable }

pub type Treatment = print(Printable) | obey(Control) | shift(to_second: Bool) | mark(Kind) | drop

// tmux keeps this much beside any character, and drops the rest.
const max_accent_bytes = 16

// What a joiner or a selector would shape, and what a viewer would repeat.
pub type Previous =
  | start  // A byte-order mark belongs only here.
  | character(Char)
  | not_text

// What a character's treatment depends on, of all that has come before it.
pub type Context {
  pub readonly previous: Previous = :start,
  accent_room: Int = 0,  // how many more bytes of accents would be seen in the cell before
}

pub fn Context.new() -> Context { Context {} }

// `is_hidden` is whether the character's pen hides text, as a space's would hide an accent.
pub fn Context.note_text(edit self, character: Char, is_hidden: Bool) {
  @previous = :character(character)
  if is_accent(character) {
    @accent_room -= character.utf8_size()
  } else {
    @accent_room = if character == ' ' and is_hidden { 0 } else { max_accent_bytes }
  }
}

// After a tab, a line's end or other drawing, an accent has no character to go on.
pub fn Context.note_move(edit self) { @accent_room = 0 }

// A hidden character got a sign on a full-screen page.
pub fn Context.note_sign(edit self) { @previous = :not_text }

// A check quoted a marker. As in a viewer, an accent may go on its last character.
pub fn Context.note_marker(edit self) { (@previous, @accent_room) = (:not_text, max_accent_bytes) }

pub fn Context.leave_start(edit self) {
  if @previous is :start { @previous = :not_text }
}

pub fn treatment(character: Char, context: Context) -> Treatment {
  claim if result is :print(printed) { printed == character }
  claim if ' ' <= character <= '~' { result is :print(_) }
  claim if result is :drop { character is '\u{0}' | '\u{feff}' }
  claim if Int(character) is 0x061c | 0x200e | 0x200f | 0x202a..=0x202e | 0x2066..=0x2069 {
    result == :mark(:direction)
  }

  // Nothing else that's invisible is printed but a joiner or a selector, and that never
  // after an ASCII letter or a space.
  claim if result is :print(_)
      and character > '~'
      and (unicode.is_default_ignorable(character)
        or unicode.category(character) is :unassigned
        or character is '\u{fff9}'..='\u{fffb}' | '\u{13430}'..='\u{1343f}') {
    character is '\u{200c}' | '\u{200d}' | '\u{fe0e}' | '\u{fe0f}'
      and context.previous is :character(base)
      and (base > '~' or base is '0'..='9' | '#' | '*')
  }

  claim (result is :obey(_) | :shift(_)) == (character is '\u{7}'..='\u{f}')

  match character {
    ' '..='~' => :print(character)
    '\n' | '\u{b}' | '\u{c}' => :obey(:line_feed)
    '\r' => :obey(:carriage_return)
    '\t' => :obey(:tab)
    '\u{8}' => :obey(:backspace)
    '\u{7}' => :obey(:bell)
    '\u{e}' | '\u{f}' => :shift(character == '\u{e}')
    '\u{0}' => :drop                                   // This is padding.
    '\u{feff}' if context.previous is :start => :drop  // This is a file's byte-order mark.
    '\u{61c}' | '\u{200e}' | '\u{200f}' | '\u{202a}'..='\u{202e}' | '\u{2066}'..='\u{2069}' =>
      :mark(:direction)
    else => {
      printable = Printable.of(character) else return :mark(:stray)
      would_be_lost = is_accent(character) and character.utf8_size() > context.accent_room
      if would_be_lost or is_invisible(character) and not shapes(character, context.previous) {
        :mark(:invisible)
      } else {
        :print(printable)
      }
    }
  }
}

// Whether a terminal draws this character in the cell before it, and in that cell's colors.
pub fn is_accent(character: Char) -> Bool { character > '~' and unicode.char_width(character) == 0 }

// Whether a terminal may draw nothing for this character, though it isn't a control character.
pub fn is_invisible(character: Char) -> Bool {
  unicode.is_default_ignorable(character)
    or character is '\u{fff9}'..='\u{fffb}' | '\u{13430}'..='\u{1343f}'
    or unicode.category(character) is :unassigned
}

// Persian, the scripts of India and emoji all need invisible characters that shape the one before.
// They're only let through there, since a run of them could spell a message.
fn shapes(character: Char, previous: Previous) -> Bool {
  :character(base) = previous else return false
  if base <= '~' {
    return base is '0'..='9' | '#' | '*' and character is '\u{fe0e}' | '\u{fe0f}'
  }

  match character {
    '\u{200c}' => uses_joiners(base)
    '\u{200d}' => uses_joiners(base) or is_emoji(base) or base == '\u{fe0f}'
    '\u{fe0e}' | '\u{fe0f}' => is_emoji(base)
    else => false
  }
}

// Arabic's vowels and its stretching stroke are in its block, though not in its script.
fn uses_joiners(base: Char) -> Bool {
  if is_invisible(base) { return false }
  match unicode.script(base) {
    :latin | :greek | :cyrillic | :armenian | :georgian | :ethiopic | :ogham => false
    :han | :hiragana | :katakana | :hangul | :unknown => false
    :common | :inherited => base is '\u{600}'..='\u{6ff}'
    else => true
  }
}

// The first and the last code point of each range, in order.
const emoji_ranges: List<Int> = unicode.property_ranges("Emoji") else panic("Unicode has emoji")

fn is_emoji(character: Char) -> Bool {
  emoji_ranges.chunks(2).any(range => range[0] <= Int(character) <= range[1])
}
