// Follows the real terminal's cursor, modes and text, and keeps it from doing what can't be
// followed.
part corrections, earlier, signs

import unicode
import ./drawing { Change, Command, Count, Mode, Motion, Part }
import ./page { Page }
import ./row

pub type Length = Int where 1 <= it <= 0xffff
pub type Offset = Int where 0 <= it < 0xffff

// Rows and columns count from 0.
pub data Position { row: Offset = 0, column: Offset = 0 }

const tab_width = 8
const to_last_column = Command.move(:to_column, 9999)

pub type Screen {
  pub readonly rows: Length,
  pub readonly columns: Length,
  pub readonly cursor: Position = Position {},
  is_line_full: Bool = false,  // whether the cursor is still on a last column that it has filled
  top: Size = 0,               // the first and last rows that scroll
  bottom: Size,
  must_undo_region: Bool = false,  // even one of all the rows, since the window may be taller
  saved: Position? = none,
  main_cursor: Position = Position {},  // where the cursor was before the alternate screen
  changed_modes: List<Mode> = [],
  page: Page,
  waiting_markers: Text = "",  // of the hidden characters whose sign is on the cursor's cell
  earlier: Earlier = Earlier {},
  may_lag: Bool = false,  // whether the terminal may have given some character fewer columns
}

pub fn Screen.new(columns: Length, rows: Length) -> Screen {
  Screen { rows, columns, bottom: rows - 1, page: Page.new(columns, rows) }
}

// Returns the commands to send, which the screen has followed already. They undo any scrolling
// region, since some terminals would keep it and others wouldn't.
pub fn Screen.resize(edit self, columns: Length, rows: Length) -> List<Command> {
  if (columns, rows) == (@columns, @rows) { return [] }
  commands = @undoing_region()
  (@columns, @rows, @top, @bottom) = (columns, rows, 0, rows - 1)
  @must_undo_region = false
  @page.resize(columns, rows, @cursor.row)
  @lose_place()  // A terminal may rewrap its lines, or bring some back from its scrollback.
  @fit_cursor(@cursor)
  @waiting_markers.clear()
  if commands.has(:save_cursor) and @saved is not none { @saved = @cursor }
  commands
}

pub fn Screen.mark_read(edit self) { @page.mark_read() }

pub fn Screen.has_erased(self) -> Bool { @page.has_erased() }

// Returns the rows of unread text that have been erased since the last call.
pub fn Screen.take_erased(edit self) -> List<Text> { @page.take_erased() }

// A terminal stops its cursor at the edges.
fn Screen.move_to(edit self, row: Int, column: Int) {
  @cursor = Position { row: row.clamp(0, @rows - 1), column: column.clamp(0, @columns - 1) }
  @is_line_full = false
}

// Takes a position from before a resize. A shorter window drops rows from the top to keep it.
fn Screen.fit_cursor(edit self, position: Position) {
  @move_to(position.row, position.column)
  if not @is_taken_over() { @earlier.rows -= position.row - @cursor.row }
}

fn Screen.is_on(self, mode: Mode) -> Bool { @changed_modes.has(mode) != mode.starts_on }

// A viewer has taken over the screen while it uses the alternate one.
pub fn Screen.is_taken_over(self) -> Bool { @is_on(:alternate_screen) }

fn Screen.scrolls_only_some_rows(self) -> Bool { (@top, @bottom) != (0, @rows - 1) }

// Returns the commands that undo the viewer's settings.
pub fn Screen.restoring_commands(self) -> List<Command> {
  @changed_modes.map(mode => Command.switch(mode, mode.starts_on)) + @undoing_region()
}

// Setting the region moves the cursor.
fn Screen.undoing_region(self) -> List<Command> {
  if @must_undo_region { [:save_cursor, :scroll_within(1, none), :restore_cursor] } else { [] }
}

// Returns the commands that put the cursor on a fresh line, below all of the viewer's text.
pub fn Screen.leaving_commands(self) -> List<Command> {
  last = @page.last_row_with_text() else -1
  if last < @cursor.row and @cursor.column == 0 and not @shares_row() { return [] }
  line_feeds = List.filled(max(last - @cursor.row, 0) + 1, Command.control(:line_feed))
  [Command.control(:carriage_return)] + line_feeds
}

fn Screen.is_past_edge(self, width: Size) -> Bool {
  width > 0 and (@is_line_full or @cursor.column + width > @columns)
}

fn Screen.width(self, character: Char) -> Size {
  if character <= '~' { 1 } else { min(unicode.char_width(character), @columns) }
}

fn Screen.column_before_cursor(self) -> Size? {
  if @is_line_full { @cursor.column } else { Size.of(@cursor.column - 1) }
}

// Takes a character after `make_way_for`. If it's a blank in place of a hidden character,
// `marker` is that one's.
pub fn Screen.print(edit self, character: Char, marker: Str = "") {
  if not has_settled_width(character) { @may_lag = true }
  width = @width(character)
  if width == 0 {
    if @column_before_cursor() is some(column) { @page.add_accent(@cursor.row, column, character) }

    return
  }

  @page.end_letter()
  if @is_past_edge(width) {
    @move(:to_column, 1)
    @line_feed()
  }

  (row, column) = (@cursor.row, @cursor.column)
  if @is_on(:inserting) { @page.insert_blanks(row, column, width) }
  @page.write(row, column, character, width)
  if @is_sign_waiting() or not marker.is_empty() {
    var spelling = replace(edit @waiting_markers, "")
    if marker.is_empty() { spelling.push_char(character) } else { spelling.add(marker) }
    @page.row(row).note_sign(column, spelling)
  }

  @is_line_full = column + width == @columns
  @cursor.column = min(column + width, @columns - 1)
}

// Takes a command from `draw`.
pub fn Screen.apply(edit self, command: Command) {
  @page.end_letter()
  start = @cursor
  match command {
    :control(:bell) => {}
    :control(:backspace) => @move(:left, 1)
    :control(:tab) => @move(:right, tab_width - @cursor.column % tab_width)
    :control(:line_feed) => @line_feed()
    :control(:carriage_return) => @move(:to_column, 1)
    :move(motion, count) => @move(motion, count)
    :move_to(row, column) => @move_to(row - 1, column - 1)
    :reverse_line_feed => @reverse_line_feed()
    :save_cursor => @saved = @cursor
    :restore_cursor => if @saved is some(saved) { @move_to(saved.row, saved.column) }
    :change(change, count) => @change(change, count)
    :erase_line(part) => @erase_line(part)
    :erase_screen(part) => @erase_screen(part)
    :scroll_within(top, bottom) => {
      (@top, @bottom) = (top - 1, min(bottom else @rows, @rows) - 1)
      @must_undo_region = top > 1 or bottom is not none
      @move_to(0, 0)
    }
    :switch(mode, is_on) => @switch(mode, is_on)
  }

  if @cursor != start or not spares_hidden_character(command) { @waiting_markers.clear() }
}

fn Screen.line_feed(edit self) {
  if @is_near_earlier_text() { @follow_earlier_text() }
  if @cursor.row != @bottom { return @move(:down, 1) }
  if @scrolls_only_some_rows() or @is_taken_over() {
    @page.scroll_up(@top, @bottom, 1)
  } else {
    @page.scroll_into_history()
  }
}

fn Screen.reverse_line_feed(edit self) {
  if @cursor.row == @top { @page.scroll_down(@top, @bottom, 1) } else { @move(:up, 1) }
}

fn Screen.change(edit self, change: Change, count: Count) {
  (row, column) = (@cursor.row, @cursor.column)
  match change {
    :insert_blanks => @page.insert_blanks(row, column, count)
    :delete_characters => @page.delete(row, column, count)
    :erase_characters => @page.erase(row, column, column + count)
    :insert_lines => @page.scroll_down(row, @bottom, count)
    :delete_lines => @page.scroll_up(row, @bottom, count)
    :scroll_up => @page.scroll_up(@top, @bottom, count)
    :scroll_down => @page.scroll_down(@top, @bottom, count)
  }
}

fn Screen.erase_line(edit self, part: Part) {
  start = if part is :to_end { @cursor.column } else { 0 }
  end = if part is :from_start { @cursor.column + 1 } else { @columns }
  @page.erase(@cursor.row, start, end)
}

fn Screen.erase_screen(edit self, part: Part) {
  if part is not :to_end { @page.erase_rows(0, @cursor.row) }
  @erase_line(part)
  if part is not :from_start { @page.erase_rows(@cursor.row + 1, @rows) }
}

fn Screen.move(edit self, motion: Motion, count: Count) {
  (row, column) = (@cursor.row, @cursor.column)

  // The cursor can enter the scrolling region this way, but can't pass its far edge.
  above = if row >= @top { max(row - count, @top) } else { row - count }
  below = if row <= @bottom { min(row + count, @bottom) } else { row + count }
  match motion {
    :up => @move_to(above, column)
    :down => @move_to(below, column)
    :right => @move_to(row, column + count)
    :left => @move_to(row, column - count)
    :next_line => @move_to(below, 0)
    :previous_line => @move_to(above, 0)
    :to_column => @move_to(row, count - 1)
    :to_row => @move_to(count - 1, column)
    :previous_tab => @move_to(row, (column.ceil_div(tab_width) - count) * tab_width)
  }
}

fn Screen.switch(edit self, mode: Mode, is_on: Bool) {
  @changed_modes.retain(each => each != mode)
  if is_on != mode.starts_on { @changed_modes.push(mode) }
  if mode is not :alternate_screen { return }

  // Terminals differ on whether the two screens share a saved cursor.
  @saved = none
  if is_on {
    @main_cursor = @cursor
  } else {
    @fit_cursor(@main_cursor)
    @page.erase_rows(0, @rows)
  }

  @page.swap_screens()
}
