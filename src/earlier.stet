// Keeps the viewer away from what was printed before the run, such as another file's report. Honest
// viewers use the whole screen too, so nothing is refused. That text is scrolled into the
// scrollback before the first command that could reach it.
part of screen

data Earlier {
  rows: Size = 0,          // how many rows at the top of the main screen have it
  columns: Size = 0,       // how much of the last of those it takes, if the run began there
  is_placed: Bool = true,  // If it isn't, the terminal may be showing more rows above those.
}

pub fn Screen.start_at(edit self, row: Int, column: Int) {
  @move_to(row, column)
  if @cursor.column == 0 {
    @earlier = Earlier { rows: @cursor.row }
  } else {
    // A cursor in the last column may have filled it.
    columns = if @cursor.column == @columns - 1 { @columns } else { @cursor.column }
    @earlier = Earlier { rows: @cursor.row + 1, columns }
  }
}

// The real cursor could be on any row, so all that's above it counts as earlier text.
pub fn Screen.lose_place(edit self) {
  row = if @is_taken_over() { @main_cursor.row } else { @cursor.row }
  @earlier = Earlier { ..@earlier, rows: max(@earlier.rows, row), is_placed: false }
}

// Returns the commands that put the earlier text out of this one's reach.
fn Screen.sparing_earlier_text(self, command: Command) -> List<Command> {
  if not @has_earlier_text() or @ignores(command) { return [] }
  if @is_taken_over() {
    // The two screens share a scrolling region.
    is_leaving = command is :switch(:alternate_screen, false)
    return if is_leaving and @must_undo_region { [:scroll_within(1, none)] } else { [] }
  }

  if @could_reach_earlier_rows(command) { return @scrolling_away() }
  if @shares_row() and @could_change_shared_row(command) { [:control(:line_feed)] } else { [] }
}

// If the real cursor has fallen behind to the first column, tmux takes a backspace up a row.
fn Screen.kept_to_its_row(self, command: Command) -> Command {
  if command is :control(:backspace) and @may_lag and @is_near_earlier_text() {
    :move(:left, 1)
  } else {
    command
  }
}

fn Screen.has_earlier_text(self) -> Bool { @earlier.rows > 0 or not @earlier.is_placed }

fn Screen.is_near_earlier_text(self) -> Bool { @has_earlier_text() and not @is_taken_over() }

// Whether the run began partway along a row, and the cursor is still on it.
fn Screen.shares_row(self) -> Bool { @cursor.row < @earlier.rows and not @is_taken_over() }

fn Screen.is_on_earlier_text(self) -> Bool { @cursor.column < @earlier.columns and @shares_row() }

fn Screen.could_reach_earlier_rows(self, command: Command) -> Bool {
  target = match command {
    :move(:up | :previous_line, count) => @cursor.row - count
    :move(:down | :next_line, count) => min(@cursor.row + count, @rows - 1)
    :move(:to_row, row) | :move_to(row, _) => min(row, @rows) - 1
    :reverse_line_feed => @cursor.row - 1
    :restore_cursor => (@saved else @cursor).row
    :change(:scroll_up | :scroll_down, _) | :erase_screen(:from_start | :whole) => 0
    :scroll_within(_, _) => 0
    else => return false
  }

  target < @earlier.rows or not @earlier.is_placed
}

fn Screen.could_change_shared_row(self, command: Command) -> Bool {
  match command {
    :erase_line(:from_start | :whole) | :change(:insert_lines | :delete_lines, _) => true
    :erase_line(_) | :erase_screen(_) | :change(_, _) | :control(:tab) => @is_on_earlier_text()
    :control(:backspace) | :move(_, _) => @may_lag
    else => false
  }
}

// Brings the viewer's first row to the top. These moves are relative, so they're right wherever the
// real cursor is.
fn Screen.scrolling_away(self) -> List<Command> {
  count = @earlier.rows + @rows - 1 - @cursor.row
  List.filled(count, Command.control(:line_feed)) + List.filled(count, Command.move(:up, 1))
}

// Takes a line feed on the main screen, before the cursor has moved.
fn Screen.follow_earlier_text(edit self) {
  if @cursor.row == @rows - 1 and @earlier.rows > 0 { @earlier.rows -= 1 }

  // The viewer's own rows now fill the screen.
  if @cursor.row >= @rows - 2 and @earlier.rows == 0 { @earlier.is_placed = true }
}

// Whether no terminal gives the character fewer columns than the relay does. They drop those that
// are too new for them, and join others. The rows here are for Latin, Greek and Cyrillic, for
// punctuation and boxes, for kana and wide punctuation, and for ideographs and Hangul.
fn has_settled_width(character: Char) -> Bool {
  match character {
    '\u{0}'..='\u{4ff}' | '\u{1e00}'..='\u{1fff}' => true
    '\u{2010}'..='\u{203e}' | '€' | '™' | '\u{2500}'..='\u{257f}' => true
    '\u{3000}'..='\u{301f}' | '\u{3041}'..='\u{30ff}' | '\u{ff01}'..='\u{ff60}' => true
    '\u{4e00}'..='\u{9fa5}' | '\u{ac00}'..='\u{d7a3}' => true
    else => false
  }
}
