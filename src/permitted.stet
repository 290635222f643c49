// Says what the real terminal may be sent, by following a terminal's parser a byte at a time.
// Only claims use this module, and it shares nothing with the code that they judge.

pub spec type Parser =
  | ready
  | in_character(Int, Int)  // the bits of a character so far, and how many bytes are missing
  | after_escape
  | in_parameters(Parameters)
  | refused  // it has been sent something that isn't permitted

// The numbers of a control sequence so far. `current` is none until its first digit.
pub spec data Parameters { is_private: Bool = false, earlier: List<Int> = [], current: Int? = none }

// A number that's left out counts as 0.
pub spec fn Parameters.numbers(self) -> [Int] { @earlier + [@current else 0] }

// Whether the bytes are all whole characters and whole, permitted sequences.
pub spec fn is_safe(bytes: [u8]) -> Bool { parser_after(bytes) is :ready }

pub spec fn parser_after(bytes: [u8]) -> Parser {
  last = bytes.last() else return :ready
  step(parser_after(bytes[..bytes.size - 1]), last)
}

// However the output is divided into writes, no two of them can form anything new.
pub proof fn safe_writes_stay_safe(earlier: [u8], later: [u8]) {
  require is_safe(earlier)
  claim parser_after(earlier + later) == parser_after(later)
}

pub spec fn step(parser: Parser, byte: Int) -> Parser {
  match parser {
    :ready => {
      if byte == 0x1b { return :after_escape }
      if byte < 0x80 { return after_character(byte) }
      if 0xc2 <= byte < 0xe0 { return :in_character(byte - 0xc0, 1) }
      if 0xe0 <= byte < 0xf0 { return :in_character(byte - 0xe0, 2) }
      if 0xf0 <= byte < 0xf5 { :in_character(byte - 0xf0, 3) } else { :refused }
    }
    :in_character(bits, missing) => {
      if not 0x80 <= byte < 0xc0 { return :refused }
      code = bits * 64 + byte - 0x80
      if missing > 1 { :in_character(code, missing - 1) } else { after_character(code) }
    }
    :after_escape => {
      if byte == '[' { return :in_parameters(Parameters {}) }

      // These save and restore the cursor, set the keypad's mode, and move up a line.
      if byte is '7' | '8' | '=' | '>' | 'M' { :ready } else { :refused }
    }
    :in_parameters(so_far) => step_in_parameters(so_far, byte)
    :refused => :refused
  }
}

spec fn after_character(code: Int) -> Parser {
  is_layout = code is 0x07 | 0x08 | 0x09 | 0x0a | 0x0d
  is_control = code < 0x20 or 0x7f <= code <= 0x9f
  if is_layout or not (is_control or sets_direction(code)) { :ready } else { :refused }
}

// These are Unicode's Bidi_Control characters.
pub spec fn sets_direction(code: Int) -> Bool {
  code is 0x061c | 0x200e | 0x200f | 0x202a..=0x202e | 0x2066..=0x2069
}

spec fn step_in_parameters(so_far: Parameters, byte: Int) -> Parser {
  if byte == '?' and so_far == Parameters {} {
    return :in_parameters(Parameters { is_private: true })
  }

  if '0' <= byte <= '9' {
    return :in_parameters(Parameters {
      ..so_far,
      current: (so_far.current else 0) * 10 + byte - '0',
    })
  }

  if byte == ';' {
    return :in_parameters(Parameters { ..so_far, earlier: so_far.numbers(), current: none })
  }

  if so_far.current is not none and is_permitted(so_far, byte) { :ready } else { :refused }
}

// None of these makes a terminal reply, or reaches its clipboard, title, palette or scrollback.
spec fn is_permitted(parameters: Parameters, final: Int) -> Bool {
  numbers = parameters.numbers()

  // These are the cursor keys, wrapping, the cursor, the alternate screen and bracketed paste.
  if parameters.is_private {
    return final is 'h' | 'l' and numbers is [1 | 7 | 25 | 1049 | 2004]
  }

  match final {
    'A'..='G' | 'd' | 'Z' => numbers.size == 1                    // moving the cursor
    '@' | 'P' | 'X' | 'L' | 'M' | 'S' | 'T' => numbers.size == 1  // inserting, deleting, scrolling
    'H' | 'r' => numbers.size <= 2                                // a position, a scrolling region
    'J' | 'K' => numbers is [0..=2]                               // erasing, but not the scrollback
    'h' | 'l' => numbers is [4]                                   // insert mode
    'm' => is_permitted_style(numbers)
    else => false
  }
}

// Each sequence sets one effect or one color, and 8, which conceals text, isn't among them. A color
// has to be exact, since a terminal takes any number that's left over for an effect.
spec fn is_permitted_style(numbers: [Int]) -> Bool {
  match numbers {
    [0..=4 | 7 | 9 | 30..=37 | 40..=47 | 90..=97 | 100..=107] => true
    [38 | 48, 5, 0..=255] | [38 | 48, 2, 0..=255, 0..=255, 0..=255] => true
    else => false
  }
}
