// The text on a screen that the editor has had no chance to read, kept so that it can be quoted if
// it's erased. Losing any of a row gives up the whole row, which has the words around the loss.

// Stands for the second cell of a wide character.
const continuation = '\u{0}'

pub type Unread {
  columns: Size,
  rows: List<List<Char>>,  // A space, or a cell past the end of its row, has nothing unread.
  erased: List<Text> = [],
}

pub fn Unread.new(columns: Size, rows: Size) -> Unread {
  Unread { columns, rows: List.filled(rows, List<Char>()) }
}

pub fn Unread.has_erased(self) -> Bool { not @erased.is_empty() }

// Returns the rows that have been lost since the last call.
pub fn Unread.take_erased(edit self) -> List<Text> { replace(edit @erased, []) }

pub fn Unread.last_row(self) -> Size? {
  @rows.find_last_where(cells => cells.any(cell => cell != ' '))
}

pub fn Unread.mark_read(edit self) {
  for edit cells in @rows { cells.clear() }
}

// Brings back the text of the screen that this one covered.
pub fn Unread.uncover(edit self, take covered: Unread) { @rows = take covered.rows }

pub fn Unread.write(edit self, row: Size, column: Size, character: Char, width: Size) {
  if column < @rows[row].size {
    // Manual pages print a letter over itself for bold, and over an underscore to underline it.
    if @rows[row][column] == character { return }
    if @rows[row][column] == '_' { @rows[row][column] = ' ' }
    @erase(row, column, column + width)
  }

  edit cells = @rows[row]
  cells.grow_to(column + width, ' ')
  cells[column] = character
  if width == 2 { cells[column + 1] = continuation }
}

pub fn Unread.erase(edit self, row: Size, start: Size, end: Size) {
  if start == 0 and @only_repeats_the_row_above(row) { @rows[row].clear() }
  edit cells = @rows[row]
  if start >= cells.size or cells[start..min(end, cells.size)].all(cell => cell == ' ') { return }
  var text = ""
  for cell in cells {
    if cell != continuation { text.push_char(cell) }
  }

  @erased.push(text.words().list().join(" "))
  cells.clear()
}

// To make the terminal wrap a long line, vim prints a full row's last character a second time, and
// then writes over it.
fn Unread.only_repeats_the_row_above(self, row: Size) -> Bool {
  first = @rows[row].first() else return false
  row > 0 and @rows[row - 1].get(@columns - 1) == first and @rows[row][1..].all(cell => cell == ' ')
}

pub fn Unread.erase_rows(edit self, start: Size, end: Size) {
  for row in start..end { @erase(row, 0, @rows[row].size) }
}

// What's pushed past the edge is lost, and so is a wide character that's split.
pub fn Unread.insert_blanks(edit self, row: Size, column: Size, count: Size) {
  if @rows[row].get(column) == continuation { @erase(row, column, column + 1) }
  @erase(row, max(column, @columns - count), @columns)
  edit cells = @rows[row]
  if column >= cells.size { return }
  rest = cells.split_off(column)
  cells.grow_by(min(count, @columns - column), ' ')
  cells.append(rest)
  cells.truncate(@columns)
}

pub fn Unread.delete(edit self, row: Size, column: Size, count: Size) {
  @erase(row, column, column + count)
  edit cells = @rows[row]
  if column < cells.size { cells.remove_range(column, min(column + count, cells.size)) }
}

// Moves the top row into the terminal's scrollback, where it can still be read.
pub fn Unread.scroll_into_history(edit self) {
  @rows[0].clear()
  @scroll_up(0, @rows.size - 1, 1)
}

pub fn Unread.scroll_up(edit self, top: Size, bottom: Size, count: Size) {
  for _ in 0..min(count, bottom - top + 1) { @recycle(top, bottom) }
}

pub fn Unread.scroll_down(edit self, top: Size, bottom: Size, count: Size) {
  for _ in 0..min(count, bottom - top + 1) { @recycle(bottom, top) }
}

fn Unread.recycle(edit self, from: Size, to: Size) {
  @erase_rows(from, from + 1)
  var cells = @rows.remove(from)
  cells.clear()
  @rows.insert(to, cells)
}
