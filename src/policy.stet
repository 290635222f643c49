// Decides what becomes of each complete control sequence. Whatever isn't named here is blocked.
import ./answers { Question }
import ./charsets { CharsetChange }
import ./drawing { Command, Count, Number, Part }
import ./findings { Kind, Routine }
import ./scanner
import ./styles { PenChange }

pub type Verdict =
  | draw(Command)
  | restyle(PenChange)
  | charset(CharsetChange)
  | repeat(Count)
  | answer(Question)
  | skip(Routine)
  | block(Kind)

// Takes a sequence that the scanner found. One sequence may ask for several things.
pub fn judge(sequence: [u8]) -> List<Verdict> {
  require sequence.size >= 2 and sequence[1..] != "[".bytes

  // A string, such as one for the clipboard, is blocked unless it's a few fixed bytes.
  claim if scanner.begins_string(sequence[1]) {
    result is [:block(_)] or result is [:skip(_)] and sequence.size <= 7
  }

  // Nothing else is taken for a style, or for a return to the usual character set.
  claim if result.all(verdict => verdict is :restyle(_)) { sequence is [_, '[', .., 'm'] }
  claim if result is [:charset(:first(false))] { sequence is [_, '(', 'B'] }

  if routine_request(sequence) is some(routine) { return [:skip(routine)] }
  if sequence[1] == '[' { return judge_control_sequence(sequence[2..]) }
  if scanner.begins_string(sequence[1]) { return [:block(kind_of_string(sequence[1..]))] }
  match sequence[1..] {
    ['7'] => [:draw(:save_cursor)]
    ['8'] => [:draw(:restore_cursor)]
    ['='] => [:draw(:switch(:keypad, true))]
    ['>'] => [:draw(:switch(:keypad, false))]
    ['D'] => [:draw(:control(:line_feed))]
    ['E'] => [:draw(:control(:carriage_return)), :draw(:control(:line_feed))]
    ['M'] => [:draw(:reverse_line_feed)]
    ['(', set] if set is '0' | 'B' => [:charset(:first(set == '0'))]
    [')', set] if set is '0' | 'B' => [:charset(:second(set == '0'))]
    ['Z'] => [:block(:question)]
    else => [:block(:other_sequence)]
  }
}

// A pipe may lead to a terminal of any size, and get there after the report. So nothing can be
// known of its other rows. Takes one sequence's verdicts, which make one finding at most.
pub fn for_pipe(take verdicts: List<Verdict>) -> List<Verdict> {
  if verdicts.all(keeps_to_row) { return verdicts }
  verdicts.retain(keeps_to_row)
  verdicts.push_unique(:block(:other_sequence))
  verdicts
}

fn keeps_to_row(verdict: Verdict) -> Bool {
  :draw(command) = verdict else return true
  match command {
    :move(motion, _) => motion is :right | :left | :to_column | :previous_tab
    :change(change, _) => change is :insert_blanks | :delete_characters | :erase_characters
    :switch(mode, _) => mode is not :alternate_screen
    :erase_line(_) | :save_cursor => true
    else => false
  }
}

fn routine_request(sequence: [u8]) -> Routine? {
  match try sequence[1..].utf8() {
    "[22;0;0t" | "[22;0t" | "[22;1t" | "[22;2t" => :title_saving
    "[23;0;0t" | "[23;0t" | "[23;1t" | "[23;2t" => :title_saving
    "[>4;2m" | "[>4;1m" | "[>4;0m" | "[>4;m" | "[>4m" | "[>1u" | "[<u" | "[=1;1u" | "[=0;1u" =>
      :key_encoding
    "[0 q" | "[1 q" | "[2 q" | "[3 q" | "[4 q" | "[5 q" | "[6 q" | "[34h" | "[34l" | "g" => :display
    "[?0c" | "[?1c" | "[?8c" => :display  // These are the Linux console's cursor shapes.
    "Pzz\u{1b}\\" | "[0%m" | "[?4m" | "[?u" | "[?12$p" | "]10;?\u{7}" | "]11;?\u{7}" =>
      :terminal_test
    else => none
  }
}

// Takes a string without its ESC. Every string is blocked, so this only words the report.
fn kind_of_string(string: [u8]) -> Kind {
  if string.starts_with("P$q") or string.starts_with("P+q") { return :question }
  command = string.strip_prefix("]") else return :message
  match command[..command.skip(0, digits)].parse_digits(10) {
    some(52) => :clipboard
    some(0..=2) => :title
    some(8) => :link
    some(4 | 5 | 10..=19) if command.has('?') => :question
    some(4 | 5 | 10..=19 | 104 | 105 | 110..=119) => :palette
    else => :message
  }
}

const digits = ascii_set("0123456789")

// Takes what follows "ESC [".
fn judge_control_sequence(body: [u8]) -> List<Verdict> {
  (parameters, final) = (body[..body.size - 1], body[body.size - 1])
  if answers.question_in(body) is some(question) { return [:answer(question)] }
  if final is 'h' | 'l' { return judge_modes(parameters, final == 'h') }
  if final == 'm' and styles.parse_changes(parameters) is some(changes) {
    return changes.map(change => Verdict.restyle(change))
  }

  if numbers_in(parameters) is some(numbers) {
    if command_for(numbers, final) is some(command) { return [:draw(command)] }
    if final == 'b' and numbers is [number] { return [:repeat(count_from(number))] }
  }

  [:block(if is_question(body) { :question } else { :other_sequence })]
}

// Reads numbers such as "5;;12", where a missing one is 0.
fn numbers_in(parameters: [u8]) -> List<Number>? {
  claim if result is some(all) { not all.is_empty() }

  var numbers = List<Number>()
  for part in parameters.split(';') {
    numbers.push(if part.is_empty() { 0 } else { try Number.of(try part.parse_digits(10)) })
  }

  numbers
}

fn command_for(numbers: [Number], final: u8) -> Command? {
  match (final, numbers) {
    ('H' | 'f', [row]) => :move_to(count_from(row), 1)
    ('H' | 'f', [row, column]) => :move_to(count_from(row), count_from(column))
    ('r', [top]) => :scroll_within(count_from(top), none)
    ('r', [top, bottom]) => :scroll_within(count_from(top), Count.of(bottom))
    ('J', [part]) => :erase_screen(try Part.all.first_where(each => each.number == part))
    ('K', [part]) => :erase_line(try Part.all.first_where(each => each.number == part))
    ('s', [0]) => :save_cursor
    ('u', [0]) => :restore_cursor
    (_, [number]) => counted_command(final, count_from(number))
    else => none
  }
}

// A count of 0 means 1.
fn count_from(number: Number) -> Count { max(number, 1) }

fn counted_command(final: u8, count: Count) -> Command? {
  if final == '`' { return :move(:to_column, count) }
  if drawing.Motion.all.first_where(each => each.final == final) is some(motion) {
    return :move(motion, count)
  }

  :change(try drawing.Change.all.first_where(each => each.final == final), count)
}

fn judge_modes(parameters: [u8], is_on: Bool) -> List<Verdict> {
  claim result is [:draw(_) | :skip(_) | :block(_), ..]

  if parameters == "4".bytes { return [:draw(:switch(:inserting, is_on))] }
  listed = parameters.strip_prefix("?") else return [:block(:other_sequence)]
  numbers = numbers_in(listed) else return [:block(:other_sequence)]
  var verdicts = List<Verdict>()
  for number in numbers {
    verdicts.push_unique(match number {
      1 => :draw(:switch(:cursor_keys, is_on))
      7 => :draw(:switch(:wrapping, is_on))
      25 => :draw(:switch(:visible_cursor, is_on))
      47 | 1047 | 1049 => :draw(:switch(:alternate_screen, is_on))
      2004 => :draw(:switch(:bracketed_paste, is_on))
      9 | 1000..=1007 | 1015 | 1016 => :skip(:mouse)
      1034 => :skip(:key_encoding)
      5 | 12 | 2026 => :skip(:display)
      else => :block(:other_sequence)
    })
  }

  verdicts
}

// Whether a terminal would reply to this control sequence. This only words the report.
fn is_question(body: [u8]) -> Bool {
  if body.ends_with("t") {
    return body[..body.skip(0, digits)].parse_digits(10) is some(11 | 13..=21)
  }

  ["c", "n", "x", "$p", "$w", "*y", ">q", ">0q"].any(ending => body.ends_with(ending))
}
