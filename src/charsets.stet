// Full-screen viewers draw boxes by switching the terminal to another character set, in which
// letters stand for lines. A file could garble its text that way, so the terminal is never
// switched. The relay draws the lines itself, and leaves every other letter as it is.
import ./output { Printable }

pub type CharsetChange =
  | first(draws_lines: Bool)
  | second(draws_lines: Bool)
  | shift(to_second: Bool)

pub data Charsets {
  first_draws_lines: Bool = false,
  second_draws_lines: Bool = false,
  is_shifted: Bool = false,
}

pub fn Charsets.apply(edit self, change: CharsetChange) {
  match change {
    :first(draws_lines) => @first_draws_lines = draws_lines
    :second(draws_lines) => @second_draws_lines = draws_lines
    :shift(to_second) => @is_shifted = to_second
  }
}

pub fn Charsets.draws_lines(self) -> Bool {
  if @is_shifted { @second_draws_lines } else { @first_draws_lines }
}

pub fn Charsets.translate(self, character: Printable) -> Printable {
  claim result == character or @draws_lines() and character is 'j'..='x' and result is '─'..='┼'

  if @draws_lines() { line_for(character) else character } else { character }
}

pub table line_for(letter: Char) -> Printable? {
  'j'  => '┘'
  'k'  => '┐'
  'l'  => '┌'
  'm'  => '└'
  'n'  => '┼'
  'q'  => '─'
  't'  => '├'
  'u'  => '┤'
  'v'  => '┴'
  'w'  => '┬'
  'x'  => '│'
  else => none
}
