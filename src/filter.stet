// Turns what a viewer prints into what the real terminal is sent.
import unicode
import ./answer_queue { AnswerQueue }
import ./answers { Answer, Question }
import ./characters { Context }
import ./charsets { Charsets }
import ./chatter { Chatter }
import ./display { Glyph, is_text }
import ./drawing { Command }
import ./findings { Kind }
import ./ink { Ink, highlight, is_visible }
import ./journal { Journal }
import ./markers
import ./output { Output, Printable }
import ./palette { Palette }
import ./permitted { sets_direction }
import ./policy
import ./reader { Next, Reader }
import ./scanner { Encoding, Token }
import ./screen { Length, Screen, Sign }
import ./styles { Pen }

const wide_space = '\u{3000}'

// A terminal may have said where its cursor is. The row and the column count from 1.
pub type Destination = terminal(cursor: (u16, u16)?) | pipe

// All that a filter has to know before the viewer starts.
pub data Setup {
  destination: Destination,
  columns: Length,
  rows: Length,
  palette: Palette = Palette {},
  encoding: Encoding,
  command_line: List<Text> = [],  // the viewer and its arguments
}

pub type Filter {
  output: Output = Output.new(),
  journal: Journal,
  reader: Reader,
  is_piped: Bool,  // whether the output isn't a terminal
  ink: Ink,
  saved_pen: Pen = Pen {},
  charsets: Charsets = Charsets {},
  context: Context = Context.new(),
  last_spelled: Printable = ' ',  // the viewer's last text, before any change to a line
  pub readonly screen: Screen,
  chatter: Chatter,
  answers: AnswerQueue = AnswerQueue.new(),
  handled: ProofOnly<List<u8>> = proof_only([]),  // the bytes of each token so far
}
  // Every character that the terminal has printed, apart from spaces, was in a visible style.
  claim every glyph in @output.glyphs() {
    glyph.code == ' ' or glyph.style is some(style) and is_visible(@ink.palette, style)
  }

  // Nothing that has been printed or found is taken back.
  claim every method { @extends(old self) }

  // Nothing that a viewer prints can change how its bytes are read.
  claim every method { @reader.encoding == old @reader.encoding }

  // Signs are only for a full-screen page, so nothing comes between a marker's characters.
  claim not @screen.is_sign_waiting() or @screen.is_taken_over()

  // Each byte that's pushed is held until it's handled, once and in order.
  claim every method except [push, read, handle] { @received() == (old self).received() }

spec fn Filter.extends(self, earlier: Filter) -> Bool {
  earlier.glyphs().is_prefix_of(@glyphs()) and @journal.keeps_all_of(earlier.journal)
}

spec fn Filter.received(self) -> [u8] { @handled + @reader.held }

pub spec fn Filter.glyphs(self) -> [Glyph] { @output.glyphs() }

pub fn Filter.new(setup: Setup, take journal: Journal) -> Filter {
  claim result.reader.encoding == setup.encoding

  var screen = Screen.new(setup.columns, setup.rows)
  match setup.destination {
    :terminal(some((row, column))) => screen.start_at(Int(row) - 1, Int(column) - 1)
    :terminal(none) => screen.lose_place()
    :pipe => {}
  }

  Filter {
    journal,
    reader: Reader.new(setup.encoding),
    is_piped: setup.destination is :pipe,
    ink: Ink.new(setup.palette, Pen {}),
    screen,
    chatter: Chatter.new(setup.command_line),
  }
}

pub fn Filter.resize(edit self, columns: Length, rows: Length) {
  claim @glyphs() == (old self).glyphs()

  for command in @screen.resize(columns, rows) { @output.draw(command) }
}

pub fn Filter.push(edit self, bytes: [u8]) {
  // However long a sequence goes on, only this much of the viewer's output is still held back.
  claim @reader.held.size < 1024
  claim @received() == (old self).received() + bytes

  @read(bytes, :more)
}

// The editor has typed, and so has had their chance to read the screen.
pub fn Filter.note_keys(edit self, keys: [u8]) {
  @answers.renew_ration()
  @screen.mark_read()
  @chatter.note_keys(keys)
}

// The viewer has stopped printing for long enough that the screen can be read. What's held back is
// shown.
pub fn Filter.note_pause(edit self) {
  claim @reader.held.is_empty()

  @answers.renew_ration()
  @screen.mark_read()
  @read([], :pause)
}

// Shows what's held back, undoes the viewer's changes to the terminal, and returns what was found.
pub fn Filter.finish(edit self) -> Journal {
  claim identical(result, @journal)
  claim @reader.held.is_empty() and @journal.is_finished()
  claim @output.terminal_style() == styles.Style {}

  @read([], :end)
  @draw_own(@screen.restoring_commands())
  @set_pen(Pen {})
  @draw_own(@screen.leaving_commands())
  @output.set_style(styles.Style {})
  @journal.finish()
  @journal
}

// Returns the bytes for the terminal that have built up since the last call.
pub fn Filter.take_output(edit self) -> List<u8> {
  claim Output.take_bytes.calls.size == 1 and Output.take_bytes returned result

  @output.take_bytes()
}

pub fn Filter.has_answers(self) -> Bool { not @answers.is_empty() }

// The viewer has had this much more time to print, and all that it printed before has been pushed.
pub fn Filter.note_wait(edit self, time: Duration) { @answers.note_wait(time) }

// Returns the answers that the viewer has waited for.
pub fn Filter.take_answers(edit self) -> List<Answer> {
  // A sequence that a file left open may be holding the pager's prompt.
  if @reader.held.is_empty() { @answers.take_due() } else { [] }
}

// Handles each token that these bytes settle.
fn Filter.read(edit self, bytes: [u8], next: Next) {
  claim @received() == (old self).received() + bytes
  claim @reader.held.size < 1024
  claim if next is not :more { @reader.held.is_empty() }

  var reader = copy @reader  // The closure edits all of self, so this can't be read in place.
  reader.read(bytes, next, (token, token_bytes) => @handle(token, token_bytes))
  @reader = reader
}

// Only this adds to `handled`, so its claims are about all of the viewer's output.
fn Filter.handle(edit self, token: Token, bytes: [u8]) {
  proved require scanner.is_token(token, bytes, @reader.encoding)
    or scanner.is_token(token, bytes, :utf8)
  claim @handled == old @handled + bytes

  claim if token is :character(character) and is_text(character) {
    @has_shown(character, old self) or @has_marked_accent(character, old self)
  }

  // What isn't text is pointed out, both on the screen and in the report.
  claim if token is :character(character) and sets_direction(Int(character)) {
    @has_pointed_out(:direction, markers.for_character(character), old self)
  }

  claim if token is :character(character)
      and characters.treatment(character, old @context) is :mark(kind) {
    @has_pointed_out(kind, markers.for_character(character), old self)
  }

  claim if token is :unfinished { @has_pointed_out(:unfinished, "<ESC>", old self) }
  claim if token is :stray {
    @has_pointed_out(:stray, markers.for_byte(bytes[0]), old self)
  }

  // Text that the pen would have hidden is reported.
  claim if token is :character(character)
      and is_text(character)
      and character != ' '
      and not (old @charsets).draws_lines()
      and old @ink.exposes is some(kind) {
    @journal.has(kind, "{character}") or @has_marked_accent(character, old self)
  }

  // So is a character that's shown as any other, unless a viewer has taken over the screen.
  claim if token is :character(character)
      and is_text(character)
      and not (old @screen).is_taken_over()
      and @glyphs().last()?.code != Int(character) {
    @journal.has(:boxes, "{character}") or @has_marked_accent(character, old self)
  }

  // Text leaves no earlier question to be answered.
  claim if token is :character(character) and is_text(character) and character != ' ' {
    not @has_answers()
  }

  // A string for the terminal is reported if it has room for any words.
  claim if token is :sequence and scanner.begins_string(bytes[1]) and bytes.size > 7 {
    any kind: Kind { @journal.has(kind, markers.spell_out(bytes)) }
  }

  match token {
    :character(character) => @handle_character(character)
    :sequence => @handle_sequence(bytes)
    :unfinished => @show_marker(:unfinished, markers.for_byte(bytes[0]))
    :stray => @show_marker(:stray, markers.for_byte(bytes[0]))
  }

  @handled = proof_only(@handled + bytes)
}

// Whether the terminal has just printed the character. Only a request for boxes can turn one of its
// letters into a line.
spec fn Filter.has_shown(self, character: Char, earlier: Filter) -> Bool {
  glyph = @glyphs().last() else return false
  is_box =
    earlier.charsets.draws_lines() and character is 'j'..='x' and glyph.code is 0x2500..=0x253c
  @glyphs().size > earlier.glyphs().size and (glyph.code == Int(character) or is_box)
}

spec fn Filter.has_marked_accent(self, character: Char, earlier: Filter) -> Bool {
  character > '~'
    and unicode.char_width(character) == 0
    and @has_pointed_out(:invisible, markers.for_character(character), earlier)
}

// Whether the report has the marker, and the terminal has just printed it in the highlight. On a
// full-screen page it prints a sign instead, unless there's one beside the cursor already.
spec fn Filter.has_pointed_out(self, kind: Kind, marker: Str, earlier: Filter) -> Bool {
  @journal.has(kind, marker)
    and if earlier.screen.is_taken_over() {
      @has_drawn_sign(earlier) or earlier.screen.has_sign_beside_cursor()
    } else {
      @glyphs() == earlier.glyphs() + highlighted(utf8_chars(marker))
    }
}

spec fn Filter.has_drawn_sign(self, earlier: Filter) -> Bool {
  @glyphs().size > earlier.glyphs().size and @glyphs().last()?.style == highlight
}

spec fn highlighted(text: [Int]) -> [Glyph] { text.map(code => Glyph { code, style: highlight }) }

fn Filter.handle_character(edit self, character: Char) {
  claim if characters.treatment(character, old @context) is :mark(kind) {
    @has_pointed_out(kind, markers.for_character(character), old self)
  }

  claim if is_text(character) {
    @has_shown(character, old self) or @has_marked_accent(character, old self)
  }

  spec is_printed = characters.treatment(character, old @context) is :print(_)
  claim if is_printed
      and character != ' '
      and not (old @charsets).draws_lines()
      and old @ink.exposes is some(kind) {
    @journal.has(kind, "{character}")
  }

  claim if is_printed
      and not (old @screen).is_taken_over()
      and @glyphs().last()?.code != Int(character) {
    @journal.has(:boxes, "{character}")
  }

  claim if is_text(character) and not is_printed { @has_marked_accent(character, old self) }

  match characters.treatment(character, @context) {
    :print(printable) => @show_text(@charsets.translate(printable), printable)
    :obey(control) => screen.obey(edit self, :control(control))
    :shift(to_second) => @charsets.apply(:shift(to_second))
    :mark(kind) =>
      @show_marker(kind, markers.for_character(character), unicode.char_width(character))
    :drop => {}
  }
}

fn Filter.handle_sequence(edit self, sequence: [u8]) {
  claim every verdict in (old self).judge(sequence) {
    if verdict is :block(kind) { @journal.has(kind, markers.spell_out(sequence)) }
  }

  for verdict in @judge(sequence) {
    match verdict {
      :draw(command) => screen.obey(edit self, command)
      :restyle(change) => {
        var pen = copy @ink.pen
        pen.apply(change)
        @set_pen(pen)
      }
      :charset(change) => @charsets.apply(change)
      :repeat(count) => @repeat(count, sequence)
      :answer(question) => @answer(question, sequence)
      :skip(routine) => @journal.add_routine(routine)
      :block(kind) => @journal.add_removed(kind, markers.spell_out(sequence))
    }
  }
}

fn Filter.judge(self, sequence: [u8]) -> List<policy.Verdict> {
  // A pipe lets off nothing that's blocked on a terminal.
  claim every verdict in policy.judge(sequence) { verdict is not :block(_) or result.has(verdict) }

  verdicts = policy.judge(sequence)
  if @is_piped { policy.for_pipe(verdicts) } else { verdicts }
}

// Prints the last character again. A viewer only does that within one line.
fn Filter.repeat(edit self, count: Size, sequence: [u8]) {
  if @context.previous is :start or count >= @screen.columns {
    return @journal.add_removed(:other_sequence, markers.spell_out(sequence))
  }

  :character(character) = @context.previous else return  // A sign has no text to repeat.
  if charsets.line_for(@last_spelled) is some(line) and line == character {
    for _ in 0..count { @show_text(line, @last_spelled) }
  } else {
    for _ in 0..count { @handle_character(character) }
  }
}

fn Filter.answer(edit self, question: Question, sequence: [u8]) {
  if not @answers.has_room() {
    return @journal.add_removed(:question, markers.spell_out(sequence))
  }

  @answers.add(answers.answer(question, @screen))
  @journal.add_routine(:harmless_question)
}

fn Filter.set_pen(edit self, pen: Pen) { @ink = Ink.new(@ink.palette, pen) }

// Draws commands that are the relay's, and not the viewer's.
fn Filter.draw_own(edit self, commands: [Command]) {
  for command in commands { screen.draw(edit self, command) }
}

Filter is screen.Canvas {
  fn current_screen(self) -> read Screen { @screen }
  fn send(edit self, command: Command) { @carry_out(command) }
}

// Sends a command that corrections.stet has chosen, and notes what comes of it.
fn Filter.carry_out(edit self, command: Command) {
  claim if command is not :switch(_, _) and not (old @screen).is_taken_over() {
    @glyphs() == (old self).glyphs() and not @screen.is_taken_over()
  }

  claim @ink.palette == old @ink.palette
  claim if command is :control(_) | :move(_, _) | :change(_, _) { @ink == old @ink }

  if command.separates_words() {
    @note_spelling(" ")
    @journal.add_character(' ')
  }

  // grep erases the rest of the line after each match, even between a letter and its accent.
  if command is not :erase_line(:to_end) { @context.note_move() }

  // Erasing and scrolling fill cells with the background's color.
  @output.set_style(@ink.pen.style)
  @output.draw(command)
  was_taken_over = @screen.is_taken_over()  // Leaving a full-screen page erases it.
  @screen.apply(command)
  if @screen.has_erased() { @note_erased(was_taken_over) }
  if @screen.waiting_sign() is some(sign) { @draw_sign(sign) }
  match command {
    :save_cursor | :switch(:alternate_screen, true) => @saved_pen = @ink.pen
    :restore_cursor | :switch(:alternate_screen, false) => @set_pen(@saved_pen)
    else => {}
  }
}

// `spelled` is what the viewer printed, which differs if a letter is shown as a line.
fn Filter.show_text(edit self, character: Printable, spelled: Printable) {
  claim if character != ' ' and old @ink.exposes is some(kind) { @journal.has(kind, "{character}") }
  claim if character != spelled and not (old @screen).is_taken_over() {
    @journal.has(:boxes, "{spelled}")
  }

  claim if character != ' ' { not @has_answers() }
  claim @glyphs().size > (old self).glyphs().size and @glyphs().last()?.code == Int(character)

  if character != ' ' { @answers.cancel() }
  @print(character, @ink)
  @last_spelled = spelled

  // Most text is nowhere near a box, and isn't worth making a string of.
  if character != spelled or @charsets.draws_lines() or @journal.is_in_box_run() {
    @note_spelling("{spelled}", is_line: character != spelled)
  }

  if character != ' ' and @ink.exposes is some(kind) {
    @journal.add_exposed(kind, "{character}")
  } else {
    @journal.add_character(character)
  }
}

// Only a viewer that has taken over the screen may draw boxes unreported.
fn Filter.note_spelling(edit self, text: Str, is_line: Bool = false) {
  if (is_line or @charsets.draws_lines()) and not @screen.is_taken_over() {
    @journal.add_to_box_run(text, is_line)
  } else {
    @journal.end_box_run()
  }
}

// `width` is how many columns a terminal would have given to what's hidden. On a full-screen
// viewer's page it gets just as many.
fn Filter.show_marker(edit self, kind: Kind, marker: Str, width: Size = 0) {
  proved require not marker.is_empty()
  claim @has_pointed_out(kind, marker, old self)

  @answers.cancel()
  if @screen.is_taken_over() {
    @show_sign(marker, width)
  } else {
    ink = @highlight_ink()
    for character in marker.chars {
      invariant not @screen.is_taken_over() and @extends(old self)
      invariant @glyphs() + highlighted(utf8_chars(_rest))
        == (old self).glyphs() + highlighted(utf8_chars(marker))

      @print(character, ink)
    }
  }

  @note_spelling(marker)
  @journal.add_exposed(kind, marker)
}

fn Filter.show_sign(edit self, marker: Str, width: Size) {
  proved require not marker.is_empty()
  proved require @screen.is_taken_over()
  claim @has_drawn_sign(old self) or (old @screen).has_sign_beside_cursor()

  if width > 0 {
    @print(if width == 1 { ' ' } else { wide_space }, @highlight_ink(), marker)
  } else if @screen.point_out(marker) is some(sign) {
    @draw_sign(sign)
  }

  @context.note_sign()
}

fn Filter.highlight_ink(self) -> Ink {
  claim result.text_style == highlight and result.space_style == highlight
  claim result.palette == @ink.palette

  Ink.new(@ink.palette, Pen { style: highlight })
}

// This changes only a cell's colors, so the screen has nothing to follow.
fn Filter.draw_sign(edit self, sign: Sign) {
  claim @glyphs() == (old self).glyphs() + highlighted(utf8_chars(sign.text))

  ink = @highlight_ink()
  for command in sign.before { @output.draw(command) }

  for character in sign.text.chars {
    invariant @extends(old self)
      and @glyphs() + highlighted(utf8_chars(_rest))
        == (old self).glyphs() + highlighted(utf8_chars(sign.text))

    @output.print(character, ink)
  }

  for command in sign.after { @output.draw(command) }
}

fn Filter.print(edit self, character: Printable, ink: Ink, marker: Str = "") {
  proved require ink.palette == @ink.palette
  claim if not (old @screen).is_taken_over() {
    @glyphs() == (old self).glyphs() + [output.glyph_of(character, ink)]
      and not @screen.is_taken_over()
  }

  claim if ink.text_style == highlight and ink.space_style == highlight {
    @has_drawn_sign(old self)
  }

  claim @ink == old @ink
  claim @glyphs().size > (old self).glyphs().size and @glyphs().last()?.code == Int(character)

  screen.make_way_for(edit self, character)
  @context.note_text(character, is_hidden: ink.exposes is not none)
  if @screen.is_sign_waiting() {
    @output.print(character, @highlight_ink())
  } else {
    @output.print(character, ink)
  }

  @screen.print(character, marker)
  if @screen.has_erased() { @note_erased(@screen.is_taken_over()) }
}

fn Filter.note_erased(edit self, is_taken_over: Bool) {
  for line in @screen.take_erased() {
    if not @chatter.explains(line, is_taken_over) { @journal.add_removed(:erased, line) }
  }
}
