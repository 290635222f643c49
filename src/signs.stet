// Points out hidden characters on a full-screen viewer's page, where a marker would push other text
// out of place. The sign is the highlight on a neighboring cell, which keeps its text.
part of screen

// How to print a cell again and leave the cursor as it was.
pub data Sign { before: List<Command>, text: Text, after: List<Command> }

// Whether the next character has to be highlighted, for a hidden one that stands before it.
pub fn Screen.is_sign_waiting(self) -> Bool { not @waiting_markers.is_empty() }

// Whether the cursor's cell, or the one before it, is noted as having been given a sign.
pub spec fn Screen.has_sign_beside_cursor(self) -> Bool {
  @page.has_sign(@cursor.row, @cursor.column) or @page.has_sign(@cursor.row, @cursor.column - 1)
}

// Notes a hidden character of no width at the cursor, and returns its sign unless that's showing.
// The sign goes on the cell before, as an accent would, so that it lasts as long as that cell does.
// But terminals join some characters with their neighbors, and printing one again could split them.
pub fn Screen.point_out(edit self, marker: Str) -> Sign? {
  claim if result is some(sign) {
    not sign.text.is_empty()
  } else {
    (old self).has_sign_beside_cursor() or marker.is_empty()
  }

  if @column_before_cursor() is some(column)
      and (@is_line_full or @page.row(@cursor.row).stands_alone(column)) {
    sign = @sign_on(column)
    @page.row(@cursor.row).add_marker(column, marker)
    return sign
  }

  if @waiting_markers.size < row.max_spelling_bytes { @waiting_markers.add(marker) }
  @waiting_sign()
}

// Returns the sign for the cursor's own cell, if one is waiting and isn't showing. It can't be left
// until the next character, since the line may end here.
pub fn Screen.waiting_sign(edit self) -> Sign? {
  if @is_sign_waiting() { @sign_on(@cursor.column) } else { none }
}

// Whether a hidden character at the cursor is still there after a command that hasn't moved it.
fn spares_hidden_character(command: Command) -> Bool {
  match command {
    :erase_line(part) | :erase_screen(part) => part is :to_end
    :change(change, _) => change is :insert_blanks | :delete_characters | :erase_characters
    :control(:line_feed) | :reverse_line_feed | :switch(:alternate_screen, _) => false
    else => true
  }
}

fn Screen.sign_on(edit self, column: Size) -> Sign? {
  (start, end, text) = try @page.row(@cursor.row).add_sign(column)
  var before = moves_left(@cursor.column, start, @is_line_full), after = List<Command>()

  // Printing a full line's last cell leaves it full again.
  if not @is_line_full {
    after = moves_left(min(end, @columns - 1), @cursor.column, end == @columns)
  }

  if @is_on(:inserting) {
    before.push(:switch(:inserting, false))
    after.push(:switch(:inserting, true))
  }

  Sign { before, text, after }
}

// These moves are relative, so they're right even if the terminal measured earlier text
// differently.
fn moves_left(from: Size, to: Size, is_line_full: Bool) -> List<Command> {
  var commands = List<Command>()
  if is_line_full { commands.push(to_last_column) }
  if from > to { commands.push(:move(:left, from - to)) }
  commands
}
