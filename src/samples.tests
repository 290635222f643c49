// The pieces from which the tests of several modules generate a viewer's output.
import ./drawing { Command }
import ./output { Output }

pub fn bytes_for(command: Command) -> List<u8> {
  var output = Output.new()
  output.draw(command)
  output.take_bytes()
}

// In a window of so few columns or rows, most drawing meets an edge.
pub type TinyLength = Int where 1 <= it <= 5

// Pieces from which many sequences can be made, both whole and broken.
pub type OutputPiece = known(Fragment) | byte(u8)

pub table Fragment | text: Str {
  escape           | "\u{1b}"
  control_sequence | "\u{1b}["
  command          | "\u{1b}]"
  device           | "\u{1b}P"
  terminator       | "\u{1b}\\"
  bell             | "\u{7}"
  new_line         | "\r\n"
  clipboard        | "52;c;"
  alternate        | "?1049"
  two              | "2"
  eight            | "8"
  separator        | ";"
  set              | "h"
  style            | "m"
  status           | "6n"
  position         | "H"
  erase            | "J"
  word             | "né 日"
  override         | "\u{202e}"
}

pub fn output_from(pieces: [OutputPiece]) -> List<u8> {
  var bytes = List<u8>()
  for piece in pieces {
    match piece {
      :known(fragment) => bytes.extend(fragment.text)
      :byte(byte) => bytes.push(byte)
    }
  }

  bytes
}

// Several of these are one color in different words.
pub table Styling | text: Str {
  reset           | "[m"
  conceal         | "[8m"
  reverse         | "[7m"
  red             | "[31m"
  red_by_index    | "[38:5:1m"
  on_red          | "[41m"
  bright          | "[38;5;196m"
  on_bright       | "[48;2;255;0;0m"
  on_default      | "[49m"
  save            | "7"
  restore         | "8"
  alternate       | "[?1049h"
  main            | "[?1049l"
  repeat          | "[b"
}

pub table Action    | text: Str {
  backspace         | "\u{8}"
  tab               | "\t"
  return_           | "\r"
  line_feed         | "\n"
  reverse_line_feed | "\u{1b}M"
  home              | "\u{1b}[H"
  last_column       | "\u{1b}[8G"
  save              | "\u{1b}7"
  restore           | "\u{1b}8"
  erase_right       | "\u{1b}[K"
  erase_left        | "\u{1b}[1K"
  erase_below       | "\u{1b}[J"
  erase_above       | "\u{1b}[1J"
  blank             | "\u{1b}[X"
  insert            | "\u{1b}[@"
  delete            | "\u{1b}[P"
  insert_line       | "\u{1b}[L"
  delete_line       | "\u{1b}[M"
  region            | "\u{1b}[2;3r"
  alternate         | "\u{1b}[?1049h"
  main              | "\u{1b}[?1049l"
  inserting         | "\u{1b}[4h"
  replacing         | "\u{1b}[4l"
  no_wrap           | "\u{1b}[?7l"
}

// An action that stays on the same screen.
pub type PageAction = Action where it is not :alternate | :main

// `stand_in` takes up as many columns as a terminal gives the hidden character.
pub table Hidden | text: Str                   | stand_in: Str {
  override       | "\u{202e}"                  | ""
  run            | "\u{200b}\u{200b}\u{e0068}" | ""
  control        | "\u{1}"                     | ""
  soft_hyphen    | "\u{ad}"                    | " "
  filler         | "\u{3164}"                  | "\u{3000}"
}

pub table Writing | text: Str {
  letter          | "a"
  word            | "word"
  space           | " "
  colored         | "\u{1b}[31mr\u{1b}[m"
  accented        | "e\u{301}"
  wide            | "日"
}

// Drawing on one screen, among hidden characters that need signs.
pub type SignStep = hidden(Hidden) | write(Writing) | act(PageAction)

pub fn SignStep.text(self) -> Text {
  match self {
    :hidden(hidden) => hidden.text
    :write(writing) => writing.text
    :act(action) => action.text
  }
}

pub type Digit = Int where 1 <= it <= 9

pub table Trick | final: Str {
  up            | "A"
  down          | "B"
  right         | "C"
  left          | "D"
  column        | "G"
  insert        | "@"
  delete        | "P"
  blank         | "X"
  insert_lines  | "L"
  delete_lines  | "M"
  scroll_up     | "S"
  scroll_down   | "T"
}

// These may be printed over without a report, so only their accents are looked for.
pub table Base | text: Str {
  letter       | "e"
  underscore   | "_"
  space        | " "
}

// Text of each width, and any drawing that could erase it. Each test chooses the characters.
pub type PageStep =
  | narrow(Digit)
  | wide
  | bare(Base)
  | accented(Base)
  | trick(Trick, Digit)
  | act(Action)
