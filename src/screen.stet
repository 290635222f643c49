// Follows the real terminal's cursor and modes, and keeps it from doing what can't be followed.
import unicode
import ./drawing { Command, Mode, Motion }

pub type Length = Int where 1 <= it <= 0xffff
pub type Offset = Int where 0 <= it < 0xffff

// Rows and columns count from 0.
pub data Position { row: Offset = 0, column: Offset = 0 }

const tab_width = 8

pub type Screen {
  pub readonly rows: Length,
  pub readonly columns: Length,
  pub readonly cursor: Position = Position {},
  is_line_full: Bool = false,  // whether the cursor is still on a last column that it has filled
  top: Size = 0,               // the first and last rows that scroll
  bottom: Size,
  saved: Position? = none,
  main_cursor: Position = Position {},  // where the cursor was before the alternate screen
  changed_modes: List<Mode> = [],
}

pub fn Screen.new(columns: Length, rows: Length) -> Screen {
  Screen { rows, columns, bottom: rows - 1 }
}

pub fn Screen.resize(edit self, columns: Length, rows: Length) {
  if (columns, rows) == (@columns, @rows) { return }
  (@columns, @rows, @top, @bottom) = (columns, rows, 0, rows - 1)
  @move_to(@cursor.row, @cursor.column)
}

// A terminal stops its cursor at the edges.
pub fn Screen.move_to(edit self, row: Int, column: Int) {
  @cursor = Position { row: row.clamp(0, @rows - 1), column: column.clamp(0, @columns - 1) }
  @is_line_full = false
}

fn Screen.is_on(self, mode: Mode) -> Bool { @changed_modes.has(mode) != mode.starts_on }

// Whether the command should do nothing, though some terminals would act on it. They might bring
// back what an earlier program saved, or erase the character that has just filled a line.
pub fn Screen.ignores(self, command: Command) -> Bool {
  match command {
    :switch(mode, is_on) => @is_on(mode) == is_on
    :restore_cursor => @saved is none
    :control(:backspace) => @cursor.column == 0
    :control(:tab) | :erase_line(:to_end) => @is_line_full
    :change(:insert_lines | :delete_lines, _) => not @top <= @cursor.row <= @bottom
    :scroll_within(top, bottom) => top >= min(bottom else @rows, @rows)
    else => false
  }
}

// Returns a command to send first, where terminals would differ on where this one leaves the
// cursor.
pub fn Screen.preparation(self, command: Command) -> Command? {
  match command {
    :change(:insert_lines | :delete_lines, _) => :control(:carriage_return)
    :control(:bell | :carriage_return) | :move_to(_, _) | :move(:to_column, _) => none
    :switch(:cursor_keys | :keypad | :visible_cursor | :bracketed_paste | :inserting, _) => none
    else => if @is_line_full { :move(:to_column, 9999) } else { none }
  }
}

// Returns the commands that undo the viewer's settings.
pub fn Screen.restoring_commands(self) -> List<Command> {
  var commands = @changed_modes.map(mode => Command.switch(mode, mode.starts_on))

  // Setting the region moves the cursor.
  if (@top, @bottom) != (0, @rows - 1) {
    commands.append([:save_cursor, :scroll_within(1, none), :restore_cursor])
  }

  commands
}

pub fn Screen.print(edit self, character: Char) {
  width = if character <= '~' { 1 } else { min(unicode.char_width(character), @columns) }
  if width == 0 { return }
  if @is_on(:wrapping) and (@is_line_full or @cursor.column + width > @columns) {
    @cursor.column = 0
    @line_feed()
  }

  end = min(@cursor.column + width, @columns)
  @is_line_full = end == @columns
  @cursor.column = min(end, @columns - 1)
}

// Takes a command that isn't ignored, after its preparation.
pub fn Screen.apply(edit self, command: Command) {
  match command {
    :control(:bell) => {}
    :control(:backspace) => @move(:left, 1)
    :control(:tab) => @move(:next_tab, 1)
    :control(:line_feed) => @line_feed()
    :control(:carriage_return) => @move(:to_column, 1)
    :move(motion, count) => @move(motion, count)
    :move_to(row, column) => @move_to(row - 1, column - 1)
    :reverse_line_feed => @move(:up, 1)
    :save_cursor => @saved = @cursor
    :restore_cursor => if @saved is some(saved) { @move_to(saved.row, saved.column) }
    :change(_, _) | :erase_line(_) | :erase_screen(_) => {}
    :scroll_within(top, bottom) => {
      (@top, @bottom) = (top - 1, min(bottom else @rows, @rows) - 1)
      @move_to(0, 0)
    }
    :switch(mode, is_on) => @switch(mode, is_on)
  }
}

fn Screen.line_feed(edit self) { @move(:down, 1) }

fn Screen.move(edit self, motion: Motion, count: drawing.Count) {
  (row, column) = (@cursor.row, @cursor.column)

  // The cursor can enter the scrolling region this way, but can't pass its far edge.
  above = if row >= @top { max(row - count, @top) } else { row - count }
  below = if row <= @bottom { min(row + count, @bottom) } else { row + count }
  match motion {
    :up => @move_to(above, column)
    :down => @move_to(below, column)
    :right => @move_to(row, column + count)
    :left => @move_to(row, column - count)
    :next_line => @move_to(below, 0)
    :previous_line => @move_to(above, 0)
    :to_column => @move_to(row, count - 1)
    :to_row => @move_to(count - 1, column)
    :next_tab => @move_to(row, (column / tab_width + count) * tab_width)
    :previous_tab => @move_to(row, (column.ceil_div(tab_width) - count) * tab_width)
  }
}

fn Screen.switch(edit self, mode: Mode, is_on: Bool) {
  @changed_modes.retain(each => each != mode)
  if is_on != mode.starts_on { @changed_modes.push(mode) }
  if mode is not :alternate_screen { return }

  // Terminals differ on whether the two screens share a saved cursor.
  @saved = none
  if is_on { @main_cursor = @cursor } else { @move_to(@main_cursor.row, @main_cursor.column) }
}
