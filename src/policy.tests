import ./harness { finish, new_filter }
import ./output { Output }

fn verdicts(after_escape: Str) -> List<Verdict> { judge("\u{1b}{after_escape}") }

test "ordinary drawing is permitted" {
  expect verdicts("[H") == [:draw(:move_to(1, 1))]
  expect verdicts("[;7f") == [:draw(:move_to(1, 7))]
  expect verdicts("[0A") == [:draw(:move(:up, 1))]
  expect verdicts("[3L") == [:draw(:change(:insert_lines, 3))]
  expect verdicts("[K") == [:draw(:erase_line(:to_end))]
  expect verdicts("[2;r") == [:draw(:scroll_within(2, none))]
  expect verdicts("[?47h") == [:draw(:switch(:alternate_screen, true))]
}

test "every command is read as it's written" (command: Command) {
  var output = Output.new()
  output.draw(command)
  bytes = output.take_bytes()
  if command is not :control(_) { expect judge(bytes) == [:draw(command)] }
}

test "other spellings of a command mean the same" {
  (other, usual) = each(("[s", "7"), ("[u", "8"), ("[5`", "[5G"), ("[?1047l", "[?1049l"))
  expect verdicts(other) == verdicts(usual)
}

expect verdicts("D") == [:draw(:control(:line_feed))]
expect verdicts("E") == [:draw(:control(:carriage_return)), :draw(:control(:line_feed))]

test "each mode in a list is judged by itself" {
  expect verdicts("[?12;25;1000;3h") == [
    :skip(:display),
    :draw(:switch(:visible_cursor, true)),
    :skip(:mouse),
    :block(:other_sequence),
  ]
}

table Attack       | text: Str                      | kind: Kind {
  set_clipboard    | "]52;c;aGk=\u{7}"              | :clipboard
  read_clipboard   | "]052;c;?\u{1b}\\"             | :clipboard
  set_title        | "]2;rm -rf ~\u{7}"             | :title
  read_title       | "[21t"                         | :question
  read_setting     | "P$q;id\u{1b}\\"               | :question
  read_color       | "]4;1;?\u{7}"                  | :question
  read_mode        | "[?25$p"                       | :question
  read_screen      | "[1;1;1;1;1;1*y"               | :question
  set_background   | "]11;white\u{7}"               | :palette
  link             | "]8;;https://example.com\u{7}" | :link
  through_tmux     | "Ptmux;\u{1b}\\"               | :message
  send_file        | "]1337;File=:aGk=\u{7}"        | :message
  erase_scrollback | "[3J"                          | :other_sequence
  reset            | "c"                            | :other_sequence
  print            | "[5i"                          | :other_sequence
  resize           | "[8;1;1t"                      | :other_sequence
  leave_utf8       | "%@"                           | :other_sequence
  track_mouse      | "[1;2;3;4;5T"                  | :other_sequence
  huge_number      | "[99999999999999999999A"       | :other_sequence
}

test "known attacks are blocked" {
  attack = each(Attack.all)
  expect verdicts(attack.text) == [:block(attack.kind)]
}

// Returns what a pipe is sent for a sequence, and how many findings there are.
fn piped(sequence: Str) -> (Text, Int) {
  var filter = new_filter(destination: :pipe)
  filter.push(sequence)
  output = filter.take_output().utf8_lossy()
  (output, finish(filter).journal.total())
}

test "in a pipe, each sequence that could reach another row is one finding" {
  others = "8 D E M [u [A [B [E [F [d [H [f [J [1J [2J [L [M [S [T [r [?47h [?1049l [?1049;47;3h"
  expect piped("\u{1b}{each(others.words().list())}") == ("", 1)
  expect piped("\u{1b}[?1049;25l") == ("\u{1b}[?25l", 1)
}

test "in a pipe, drawing within the row passes" {
  within = "7 = [2C [2D [2G [1Z [0K [1K [2K [2@ [2P [2X [4h [?7l [?25l"
  sequence = "\u{1b}{each(within.words().list())}"
  expect piped(sequence) == (sequence, 0)
}
