// The text on the screen, kept so that it can be quoted if it's erased before the editor has had a
// chance to read it. Losing any unread text gives up the whole row, which has the words around it.
import ./row { Row }

// The accents that a letter lost when it was printed over, and its row's words before that.
data Overstrike { accents: List<Char>, words: Text }

pub type Page {
  columns: Size,
  rows: List<Row>,
  covered: List<Row>,            // the screen that isn't showing
  last_read: Set<Text> = Set(),  // the words of each row when the screen last counted as read
  erased: List<Text> = [],
  overstrike: Overstrike? = none,  // while its accents may still be printed again
}

pub fn Page.new(columns: Size, rows: Size) -> Page {
  Page { columns, rows: List.filled(rows, Row.new()), covered: List.filled(rows, Row.new()) }
}

pub spec fn Page.has_sign(self, row: Int, column: Int) -> Bool {
  @rows.get(row) is some(found) and found.has_sign(column)
}

pub fn Page.has_erased(self) -> Bool { not @erased.is_empty() }

// Returns the rows that have been lost since the last call.
pub fn Page.take_erased(edit self) -> List<Text> { replace(edit @erased, []) }

pub fn Page.last_row_with_text(self) -> Size? { @rows.find_last_where(row => not row.is_blank()) }

pub fn Page.mark_read(edit self) {
  for edit row in @rows { row.mark_read() }
  @last_read = Set.of(@rows.map(row => row.words()))
}

// Whether the row's unread text only makes up what the editor has just read.
fn Page.is_drawn_again(self, row: Size) -> Bool {
  not @last_read.is_empty()
    and @rows[row].has_unread(0, @columns)
    and @last_read.has(@rows[row].words())
}

// Both screens count as read. A terminal keeps what still fits, and drops rows from the top only to
// keep the cursor's.
pub fn Page.resize(edit self, columns: Size, rows: Size, cursor_row: Size) {
  @mark_read()
  @rows.remove_range(0, max(cursor_row + 1 - rows, 0))
  crop(edit @rows, columns, rows)
  crop(edit @covered, columns, rows)
  @columns = columns
}

fn crop(edit screen: List<Row>, columns: Size, rows: Size) {
  screen.truncate(rows)
  screen.grow_to(rows, Row.new())
  for edit row in screen {
    row.mark_read()
    row.crop(columns)
  }
}

// Changes places with the screen that isn't showing.
pub fn Page.swap_screens(edit self) { swap(edit @rows, edit @covered) }

pub fn Page.write(edit self, row: Size, column: Size, character: Char, width: Size) {
  if column < @rows[row].size() { @make_room(row, column, character, width) }
  @rows[row].write(column, character, width)
}

fn Page.make_room(edit self, row: Size, column: Size, character: Char, width: Size) {
  // What's printed over such a row is new text, even where it begins the same way.
  if column == 0 and @is_drawn_again(row) { @rows[row].mark_read() }

  // Manual pages print a letter over itself for bold, and over an underscore to underline it.
  match @rows[row].unread_at(column) {
    some(earlier) if earlier == character => {}
    some('_') => @give_up(row, column + 1, column + width)
    else => @give_up(row, column, column + width)
  }

  accents = @rows[row].unread_accents_at(column)
  if not accents.is_empty() and not @is_drawn_again(row) {
    @overstrike = Overstrike { accents, words: @rows[row].unread_words() }
  }

  @rows[row].blank(column, column + width)
}

pub fn Page.add_accent(edit self, row: Size, column: Size, accent: Char) {
  @rows[row].add_accent(column, accent)
  if edit @overstrike is some(lost) { lost.accents.retain(each => each != accent) }
}

// The last letter can get no more accents, so any that it hasn't got back are lost.
pub fn Page.end_letter(edit self) {
  if @overstrike is none { return }
  if @overstrike.take() is some(lost) and not lost.accents.is_empty() { @erased.push(lost.words) }
}

// This is only for changes that lose no text.
pub fn Page.row(self, row: Size) -> edit Row { @rows[row] }

pub fn Page.erase(edit self, row: Size, start: Size, end: Size) {
  @give_up(row, start, end)
  @rows[row].blank(start, end)
}

// Quotes the row if these cells, which are about to be lost, have unread text.
fn Page.give_up(edit self, row: Size, start: Size, end: Size) {
  if not @rows[row].has_unread(start, end) { return }
  is_known = @is_drawn_again(row) or start == 0 and @only_repeats_the_row_above(row)
  if not is_known { @erased.push(@rows[row].unread_words()) }
  @rows[row].mark_read()
}

// To make the terminal wrap a long line, vim prints a full row's last character a second time, and
// then writes over it.
fn Page.only_repeats_the_row_above(self, row: Size) -> Bool {
  first = @rows[row].unread_at(0) else return false
  row > 0
    and @rows[row - 1].unread_at(@columns - 1) == first
    and @rows[row].unread_accents_at(0).is_empty()
    and not @rows[row].has_unread(1, @columns)
}

pub fn Page.erase_rows(edit self, start: Size, end: Size) {
  for row in start..end { @erase(row, 0, @columns) }
}

// What's pushed past the edge is lost, and so is a wide character that's split.
pub fn Page.insert_blanks(edit self, row: Size, column: Size, count: Size) {
  if @rows[row].is_continued_at(column) { @erase(row, column, column + 1) }
  @erase(row, max(column, @columns - count), @columns)
  @rows[row].insert_blanks(column, count)
}

pub fn Page.delete(edit self, row: Size, column: Size, count: Size) {
  @erase(row, column, column + count)
  @rows[row].remove(column, count)
}

// Moves the top row into the terminal's scrollback, where it can still be read.
pub fn Page.scroll_into_history(edit self) {
  @rows[0].blank(0, @columns)
  @scroll_up(0, @rows.size - 1, 1)
}

pub fn Page.scroll_up(edit self, top: Size, bottom: Size, count: Size) {
  for _ in 0..min(count, bottom - top + 1) { @recycle(top, bottom) }
}

pub fn Page.scroll_down(edit self, top: Size, bottom: Size, count: Size) {
  for _ in 0..min(count, bottom - top + 1) { @recycle(bottom, top) }
}

fn Page.recycle(edit self, from: Size, to: Size) {
  @erase(from, 0, @columns)
  row = @rows.remove(from)
  @rows.insert(to, row)
}
