// Everything that a viewer may do to the real terminal, apart from printing text in a style.

pub type Number = Int where 0 <= it <= 9999
pub type Count = Int where 1 <= it <= 9999

// Rows and columns count from 1 here, as they do in a control sequence.
pub type Command =
  | control(Control)
  | move(Motion, Count)
  | move_to(row: Count, column: Count)
  | reverse_line_feed
  | save_cursor
  | restore_cursor
  | change(Change, Count)
  | erase_line(Part)
  | erase_screen(Part)
  | scroll_within(top: Count, bottom: Count?)
  | switch(Mode, is_on: Bool)

pub fn Command.separates_words(self) -> Bool {
  self is :control(:tab | :line_feed | :carriage_return) | :move(_, _) | :move_to(_, _)
}

pub table Control | byte: u8 {
  bell            | 0x07
  backspace       | 0x08
  tab             | 0x09
  line_feed       | 0x0a
  carriage_return | 0x0d
}

// There's none to the next tab stop, since tmux ignores that. Viewers print a tab instead.
pub table Motion | final: u8 {
  up             | 'A'
  down           | 'B'
  right          | 'C'
  left           | 'D'
  next_line      | 'E'
  previous_line  | 'F'
  to_column      | 'G'
  to_row         | 'd'
  previous_tab   | 'Z'
}

pub table Change    | final: u8 {
  insert_blanks     | '@'
  delete_characters | 'P'
  erase_characters  | 'X'
  insert_lines      | 'L'
  delete_lines      | 'M'
  scroll_up         | 'S'
  scroll_down       | 'T'
}

// The part of a line or of the screen that's erased, which includes the cursor's cell.
pub table Part | number: Number {
  to_end       | 0
  from_start   | 1
  whole        | 2
}

pub table Mode   | starts_on: Bool = false {
  alternate_screen
  cursor_keys
  keypad
  wrapping       | true
  visible_cursor | true
  bracketed_paste
  inserting
}
