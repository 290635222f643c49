// Recognizes what viewers themselves print and at once erase, which isn't worth reporting. A file
// that imitates it can hide only these fixed notices, a ruler, or what the editor has just typed or
// told less to start with.
import ./less_echoes

const notices: List<Text> = [
  ":",
  "(END)",
  "--More--",
  "...skipping...",
  "...back 1 page",
  "Calculating line numbers... (interrupt to abort)",
  "▽",  // vim measures this character as it starts, and echoes keys as the next two.
  "~@k",
  "^[",
]

const remembered_bytes = 256

pub type Chatter {
  typed: Text = "",          // the latest keys, spelled as less echoes them
  first_echoes: List<Text>,  // the rows that less shows for its command line
}

// Takes the viewer and its arguments.
pub fn Chatter.new(command_line: [Text]) -> Chatter {
  Chatter { first_echoes: less_echoes.rows_for(command_line) }
}

pub fn Chatter.note_keys(edit self, keys: [u8]) {
  for key in keys.utf8_lossy().chars {
    match key {
      '\u{1b}' => @typed.add("ESC")
      '\u{0}'..='\u{1f}' => @typed.add("^{Char(u8(Int(key) + 64))}")
      else => @typed.push_char(key)
    }
  }

  @typed = copy @typed.last_bytes(remembered_bytes)
}

// A row may have an echo, a notice and a ruler, in that order, and any of them may be missing.
// Only the page of a viewer that has taken over the screen has a ruler.
pub fn Chatter.explains(self, erased: Str, is_taken_over: Bool) -> Bool {
  rest = if is_taken_over { without_ruler(erased) } else { erased }
  @first_echoes.has(erased)
    or @is_echo(rest)
    or notices.any(notice => rest.strip_suffix(notice) is some(start) and @is_echo(start))
}

// vim shows the last key to the right of the command that it repeats.
fn Chatter.is_echo(self, text: Str) -> Bool {
  @is_command(text)
    or text.cut_last(' ') is (start, some(key))
      and key.size == 1
      and @typed.ends_with(key)
      and @is_command(start)
}

// The prompt may not have been typed, as when a search is repeated in the other direction.
fn Chatter.is_command(self, text: Str) -> Bool {
  @typed.contains(if text.get(0) is some(':' | '/' | '?') { text[1..] } else { text })
}

// Removes vim's ruler, such as "12,1 Top" or "40,7-9 35%", from the end of a line.
fn without_ruler(line: Str) -> Str {
  (start, some(share)) = line.cut_last(' ') else return line
  is_share = share is "Top" | "Bot" | "All"
    or share.strip_suffix("%") is some(percent) and is_number(percent, 99)
  (rest, position) = match start.cut_last(' ') {
    (words, some(last)) => (words, last)
    (_, none) => (start[..0], start)
  }

  if is_share and is_position(position) { rest } else { line }
}

fn is_position(text: Str) -> Bool {
  (line, some(columns)) = text.cut(',') else return false
  (byte, column) = columns.cut('-')
  [line, byte, column else byte].all(part => is_number(part, i32.max_value()))
}

// Whether the text is a number up to `most`, with no zeros in front.
fn is_number(text: Str, most: Int) -> Bool {
  text.parse_digits(10) is some(number) and number <= most and text == "{number}"
}
