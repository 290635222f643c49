// One row of the screen: what its cells show, and which of them the editor has had no chance to
// read.
import ./characters { is_accent }

// Stands for the second cell of a wide character.
const continuation = '\u{0}'

// Terminals keep fewer accents on one character than this, and a file could send millions. Markers
// past the limit are still in the report, under their own heading.
pub const max_spelling_bytes = 64

// Latin, Greek, Cyrillic, Hebrew and Arabic come before this. The scripts of India, wide
// characters, joiners and emoji don't.
const first_joining = '\u{900}'

data Cell {
  character: Char = ' ',
  spelling: Text = "",  // the character with its accents and markers, if it has any
  is_unread: Bool = false,
  has_sign: Bool = false,  // whether it's highlighted for a hidden character, as it is with markers
}

fn Cell.accents(self) -> List<Char> { @spelling.char_list().filter(is_accent) }

fn Cell.is_blank(self) -> Bool { @character == ' ' and not @spelling.chars.any(is_accent) }

fn Cell.has_unread_text(self) -> Bool { @is_unread and not @is_blank() }

fn is_between_words(text: Str) -> Bool { text.is_empty() or text.ends_with(" ") }

pub type Row { cells: List<Cell> = [] }  // The cells past the end are blank.

pub fn Row.new() -> Row { Row {} }

pub fn Row.size(self) -> Size { @cells.size }

pub fn Row.is_blank(self) -> Bool { @cells.all(cell => cell.is_blank()) }

pub fn Row.mark_read(edit self) {
  for edit cell in @cells { cell.is_unread = false }
}

pub fn Row.has_unread(self, start: Size, end: Size) -> Bool {
  start < min(end, @cells.size)
    and @cells[start..min(end, @cells.size)].any(cell => cell.has_unread_text())
}

pub fn Row.unread_at(self, column: Size) -> Char? {
  cell = try @cells.get(column)
  if cell.has_unread_text() { cell.character } else { none }
}

pub fn Row.unread_accents_at(self, column: Size) -> List<Char> {
  if @cells.get(column) is some(cell) and cell.is_unread { cell.accents() } else { [] }
}

pub fn Row.words(self) -> Text { @words_where(_ => true) }

pub fn Row.unread_words(self) -> Text { @words_where(cell => cell.is_unread) }

// Returns the words in some of the cells, with one space between them.
fn Row.words_where(self, is_included: fn(Cell) -> Bool) -> Text {
  var words = ""
  words.reserve(@cells.size)
  for cell in @cells {
    if not is_included(cell) or cell.character == ' ' and cell.spelling.is_empty() {
      if not is_between_words(words) { words.push(' ') }
    } else if not cell.spelling.is_empty() {
      words.add(if is_between_words(words) { cell.spelling.trim_start() } else { cell.spelling })
    } else if cell.character != continuation {
      words.push_char(cell.character)
    }
  }

  words.truncate(words.trim_end().size)
  words
}

// Whether the column is the second one of a wide character.
pub fn Row.is_continued_at(self, column: Size) -> Bool {
  @cells.get(column)?.character == continuation
}

// Takes columns that are blank.
pub fn Row.write(edit self, column: Size, character: Char, width: Size) {
  @put(column, character)
  if width == 2 { @put(column + 1, continuation) }
}

fn Row.put(edit self, column: Size, character: Char) {
  if column > @cells.size { @cells.grow_to(column, Cell {}) }
  cell = Cell { character, is_unread: true }
  if column == @cells.size { @cells.push(cell) } else { @cells[column] = cell }
}

// Returns the column in which the character that takes up this one begins.
fn Row.start_of(self, column: Size) -> Size {
  if @is_continued_at(column) { column - 1 } else { column }
}

// Adds a character that has no width to the one that takes up this column.
pub fn Row.add_accent(edit self, column: Size, accent: Char) {
  @cells.grow_to(column + 1, Cell {})
  start = @start_of(column)
  for edit half in @cells[start..column + 1] { half.is_unread = true }
  edit cell = @cells[start]
  if cell.spelling.is_empty() { cell.spelling.push_char(cell.character) }
  if cell.spelling.size < max_spelling_bytes { cell.spelling.push_char(accent) }
}

// Takes a cell that has its sign, since a marker mustn't be printed with the cell's text.
pub fn Row.add_marker(edit self, column: Size, marker: Str) {
  edit cell = @cells[@start_of(column)]
  if cell.spelling.is_empty() { cell.spelling.push_char(cell.character) }
  if cell.spelling.size < max_spelling_bytes { cell.spelling.add(marker) }
}

pub spec fn Row.has_sign(self, column: Int) -> Bool {
  cell = @cells.get(column) else return false
  if cell.character == continuation {
    @cells.get(column - 1)?.has_sign == true
  } else {
    cell.has_sign
  }
}

// Returns the columns and the text that have to be printed in the highlight, unless they have been.
pub fn Row.add_sign(edit self, column: Size) -> (Size, Size, Text)? {
  @cells.grow_to(column + 1, Cell {})
  start = @start_of(column)
  end = if @is_continued_at(start + 1) { start + 2 } else { start + 1 }
  edit cell = @cells[start]
  if cell.has_sign { return none }
  cell.has_sign = true
  (start, end, if cell.spelling.is_empty() { "{cell.character}" } else { copy cell.spelling })
}

// Takes a cell that has just been printed in the highlight.
pub fn Row.note_sign(edit self, column: Size, take spelling: Text) {
  @cells[column].spelling = spelling
  @cells[column].has_sign = true
}

// Whether every terminal gives this cell's character one column of its own.
pub fn Row.stands_alone(self, column: Size) -> Bool {
  [column - 1, column].all(at => {
    cell = @cells.get(at) else return true
    cell.character < first_joining and cell.spelling.chars.all(each => each < first_joining)
  })
}

// A wide character that loses either half is lost altogether.
pub fn Row.blank(edit self, start: Size, end: Size) {
  from = @start_of(start)
  to = if @is_continued_at(end) { end + 1 } else { end }
  if to >= @cells.size { return @cells.truncate(from) }
  for edit cell in @cells[from..to] { cell = Cell {} }
}

pub fn Row.crop(edit self, columns: Size) { @blank(columns, max(columns, @cells.size)) }

pub fn Row.insert_blanks(edit self, column: Size, count: Size) {
  if column >= @cells.size { return }
  rest = @cells.split_off(column)
  @cells.grow_by(count, Cell {})
  @cells.append(rest)
}

// Takes cells that have been blanked.
pub fn Row.remove(edit self, column: Size, count: Size) {
  if column < @cells.size {
    @cells.remove_range(column, min(column + count, @cells.size))
  }
}
