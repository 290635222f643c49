// Decides which commands the terminal is sent for the viewer's drawing, and in what order. Some are
// added, changed or left out, so that earlier text is spared and every terminal does just what the
// screen expects.
//
// Only the viewer's commands go through `obey`. The relay's own are safe as they stand, and go
// straight to `draw`. Undoing a region, for one, mustn't scroll the earlier text away. Those of a
// resize or a sign skip `draw` too, since the screen has already allowed for them.
part of screen

// Takes the commands one at a time, since each changes the screen that the next is chosen by.
// The functions that take one are inline, so that the filter's proofs can see through them.
pub trait Canvas {
  current_screen(self) -> read Screen

  // Sends the command to the terminal, and applies it to the screen.
  send(edit self, command: Command)
}

// Draws a command of the viewer's.
pub inline fn obey<C: Canvas>(edit canvas: C, command: Command) {
  for each in canvas.current_screen().sparing_earlier_text(command) { draw(edit canvas, each) }
  for each in canvas.current_screen().erasing_split_characters(command) { draw(edit canvas, each) }
  draw(edit canvas, canvas.current_screen().kept_to_its_row(command))
}

// Takes the character that's about to be printed.
pub inline fn make_way_for<C: Canvas>(edit canvas: C, character: Char) {
  if canvas.current_screen().needs_new_line(character) {
    draw(edit canvas, :control(:carriage_return))
    draw(edit canvas, :control(:line_feed))
  } else if canvas.current_screen().would_split(character) {
    draw(edit canvas, :change(:erase_characters, 1))
  }
}

// Sends a command in the form that all terminals agree on.
pub inline fn draw<C: Canvas>(edit canvas: C, command: Command) {
  if canvas.current_screen().ignores(command) { return }
  if canvas.current_screen().settling_cursor(command) is some(move) { canvas.send(move) }
  canvas.send(command)
}

// Whether the command should do nothing, though some terminals would act on it. They might bring
// back what an earlier program saved, or erase the character that has just filled a line.
fn Screen.ignores(self, command: Command) -> Bool {
  match command {
    :switch(mode, is_on) => @is_on(mode) == is_on
    :restore_cursor => @saved is none
    :control(:backspace) => @cursor.column == 0
    :control(:tab) | :erase_line(:to_end) => @is_line_full
    :change(:insert_lines | :delete_lines, _) => not @top <= @cursor.row <= @bottom
    :scroll_within(top, bottom) => top >= min(bottom else @rows, @rows)
    else => false
  }
}

// Returns a move after which terminals agree on where the command leaves the cursor, if it needs
// one.
fn Screen.settling_cursor(self, command: Command) -> Command? {
  match command {
    :change(:insert_lines | :delete_lines, _) => :control(:carriage_return)
    :control(:bell | :carriage_return) | :move_to(_, _) | :move(:to_column, _) => none
    :switch(:cursor_keys | :keypad | :visible_cursor | :bracketed_paste | :inserting, _) => none
    else => if @is_line_full { to_last_column } else { none }
  }
}

// Returns the commands that erase any wide character which this one would split. tmux
// would keep its second half, and later blank whatever had been printed before that.
fn Screen.erasing_split_characters(self, command: Command) -> List<Command> {
  match command {
    :erase_line(:from_start) | :erase_screen(:from_start) => @erasing_half(1)
    :change(:erase_characters | :delete_characters, count) => @erasing_half(count)
    :change(:insert_blanks, count) =>
      @erasing_half(0) + @erasing_half(max(@columns - count - @cursor.column, 0))
    else => []
  }
}

// Takes how far the cell is to the right of the cursor.
fn Screen.erasing_half(self, distance: Size) -> List<Command> {
  if not @page.row(@cursor.row).is_continued_at(@cursor.column + distance) { return [] }
  erase = Command.change(:erase_characters, 1)
  count = Count.of(distance) else return [erase]
  [:move(:right, count), erase, :move(:left, count)]
}

// Whether a line's end has to be sent first, since the character would land on earlier text or
// might not wrap. It doesn't if wrapping is off, and tmux doesn't insert one that wraps.
fn Screen.needs_new_line(self, character: Char) -> Bool {
  if @is_on_earlier_text() { return true }

  // Counting a wrap that didn't happen would make an earlier row seem to be the viewer's.
  is_doubtful = @is_near_earlier_text() and (@may_lag or not has_settled_width(character))
  (is_doubtful or not @is_on(:wrapping) or @is_on(:inserting)) and @is_past_edge(@width(character))
}

// Whether the character would be inserted between the halves of a wide one.
fn Screen.would_split(self, character: Char) -> Bool {
  @is_on(:inserting)
    and @width(character) > 0
    and @page.row(@cursor.row).is_continued_at(@cursor.column)
}
