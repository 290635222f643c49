// The questions that the relay answers in the terminal's place.
import ./screen { Screen }

pub type Question = status | identity | version | cursor_position | window_size

// Takes what follows "ESC [".
pub fn question_in(body: [u8]) -> Question? {
  match try body.utf8() {
    "5n" => :status
    "c" | "0c" => :identity
    ">c" | ">0c" => :version
    "6n" => :cursor_position
    "18t" => :window_size
    else => none
  }
}

pub type Answer { pub readonly bytes: List<u8> }
  claim is_harmless(@bytes)

// An answer is one short sequence of numbers, so it has no room for words or for Enter.
pub spec fn is_harmless(bytes: [u8]) -> Bool {
  3 <= bytes.size <= 20
    and bytes[0] == 0x1b
    and bytes[1] == '['
    and bytes[bytes.size - 1] is 'n' | 'c' | 'R' | 't'
    and every at in 2..bytes.size - 1 { bytes[at] is '0'..='9' | ';' | '?' | '>' }
}

// The relay says that it's a plain VT100, so that a viewer doesn't try anything fancier.
pub fn answer(question: Question, screen: Screen) -> Answer {
  (row, column) = (screen.cursor.row + 1, screen.cursor.column + 1)
  bytes = match question {
    :status => concat(["\u{1b}[0n"])
    :identity => concat(["\u{1b}[?1;2c"])
    :version => concat(["\u{1b}[>0;0;0c"])
    :cursor_position => concat(["\u{1b}[{row};{column}R"])
    :window_size => concat(["\u{1b}[8;{screen.rows};{screen.columns}t"])
  }

  Answer { bytes }
}
