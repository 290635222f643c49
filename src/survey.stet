// Asks the real terminal for its colors and its cursor's position, before the viewer starts, and
// keeps the replies from reaching the viewer as keys.
import ./palette { Palette }
import ./scanner
import ./styles { Rgb }
import ./subsequences { is_subsequence, joining, keeping_all }

// Terminals reply in order, and all of them answer the last question, so its reply marks the end.
pub const questions: Text = all_questions()

fn all_questions() -> Text {
  var text = "\u{1b}[0m\u{1b}]10;?\u{1b}\\\u{1b}]11;?\u{1b}\\"
  for index in 0..16 { text.add("\u{1b}]4;{index};?\u{1b}\\") }
  text + "\u{1b}[6n\u{1b}[c"
}

// Keys can't wait while a viewer is running. So only the start of a reply is then kept for the next
// read, and the Escape key isn't.
pub type Phase = awaiting_replies | viewing

pub type Survey {
  pub readonly is_waiting: Bool,
  pub readonly cursor: (u16, u16)? = none,  // the row and the column, which count from 1
  foreground: Rgb? = none,
  background: Rgb? = none,
  theme: [Rgb?; 16] = [none; 16],
  has_replied: Bool = false,
  held: List<u8> = [],
  pub readonly handled: ProofOnly<List<u8>> = proof_only([]),  // all the input that isn't held
}

pub spec fn Survey.received(self) -> [u8] { @handled + @held }

pub fn Survey.asked() -> Survey { Survey { is_waiting: true } }

pub fn Survey.not_asked() -> Survey { Survey { is_waiting: false } }

pub fn Survey.palette(self) -> Palette {
  Palette { foreground: @foreground, background: @background, theme: @whole_theme() }
}

fn Survey.whole_theme(self) -> [Rgb; 16]? {
  var theme = [Rgb { red: 0, green: 0, blue: 0 }; 16]
  for index in 0..16 { theme[index] = try @theme[index] }
  theme
}

// Takes the replies out of the terminal's input, and returns the rest, which was typed.
pub fn Survey.keys_in(edit self, bytes: [u8], phase: Phase) -> List<u8> {
  claim @received() == (old self).received() + bytes
  claim (old @handled).is_prefix_of(@handled)

  // No key is made up, repeated or moved, and none is taken out once the replies have all come.
  claim is_subsequence(result, @handled[old @handled.size..])
  claim if not old @is_waiting { result == old @held + bytes }

  input = concat([@held, bytes])
  var keys = List<u8>(), at = 0
  while @is_waiting and at < input.size {
    is_final = phase is :viewing and not @may_begin_reply(input[at..])
    (token, size) = scanner.first_token(input[at..], is_final) else break
    proof {
      joining(keys, input[..at], input[at..at + size], input[at..at + size])
      joining(keys, input[..at], [], input[at..at + size])
    }

    if not (token is :sequence and @read_reply(input[at + 1..at + size])) {
      keys.extend(input[at..at + size])
    }

    at += size
  }

  @held = copy input[at..]
  proof { keeping_all(@held) }

  if not @is_waiting { keys.append(replace(edit @held, [])) }
  @handled = proof_only(@handled + input[..input.size - @held.size])
  keys
}

// Once one reply has come, the rest are close behind, so even the Escape key can wait for them.
fn Survey.may_begin_reply(self, input: [u8]) -> Bool {
  @has_replied or input is [scanner.escape, '[' | ']', ..]
}

// Takes a sequence without its ESC, and returns whether it was a reply.
fn Survey.read_reply(edit self, sequence: [u8]) -> Bool {
  if sequence.starts_with("[?") and sequence.ends_with("c") {
    @is_waiting = false
  } else if position_in(sequence) is some(position) {
    @cursor = position
  } else if sequence.strip_prefix("]10;") is some(color) {
    @foreground = shade_in(color)
  } else if sequence.strip_prefix("]11;") is some(color) {
    @background = shade_in(color)
  } else if sequence.strip_prefix("]4;")?.cut(';') is some((number, some(color))) {
    if number.parse_digits(10) is some(index) and index < 16 { @theme[index] = shade_in(color) }
  } else {
    return false
  }

  @has_replied = true
  true
}

fn position_in(sequence: [u8]) -> (u16, u16)? {
  (row, column) = (try (try sequence.strip_prefix("[")).strip_suffix("R")).cut(';')
  (try u16.of(try row.parse_digits(10)), try u16.of(try (try column).parse_digits(10)))
}

// Reads a color such as "rgb:ffff/8080/0000", and the terminator after it.
fn shade_in(color: [u8]) -> Rgb? {
  unterminated = try (color.strip_suffix("\u{7}") else color.strip_suffix("\u{1b}\\"))
  levels = try (unterminated.strip_prefix("rgb:") else unterminated.strip_prefix("rgba:"))
  [red, green, blue, ..] = levels.split('/').list() else return none
  Rgb { red: try level_in(red), green: try level_in(green), blue: try level_in(blue) }
}

// Scales one to four hexadecimal digits to a byte.
fn level_in(digits: [u8]) -> u8? {
  if not 1 <= digits.size <= 4 { return none }
  u8((try digits.parse_digits(16)) * 255 / (16.pow(digits.size) - 1))
}
