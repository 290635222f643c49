// Finds what's hidden in one file. It follows the filter's rules, but obeys nothing except colors
// and styles, and lets nothing off as a viewer's.
import ./characters { Context }
import ./display { is_text }
import ./findings { Kind }
import ./ink
import ./listing { Listing }
import ./markers
import ./policy
import ./reader { Next, Reader }
import ./scanner { Encoding, Token }
import ./styles { Pen }

pub type Examiner {
  pub readonly listing: Listing,
  reader: Reader,
  returns: Size = 0,  // carriage returns that are a line's end if a line feed comes next
  pen: Pen = Pen {},
  hiding: Kind? = none,  // how the pen hides text, if it does
  context: Context = Context.new(),
  handled: ProofOnly<List<u8>> = proof_only([]),  // the bytes of each token so far
}
  claim if @hiding is none { ink.is_visible_in_both_themes(@pen) }
  claim if @context.previous is :start { @handled.is_empty() }
  claim if @listing.is_empty() and @handled.last() == '\r' { @returns > 0 }

  // Nothing in a file, and no pause in it, can change how its bytes are read.
  claim @reader.cut.is_empty()
  claim every method { @reader.encoding == old @reader.encoding }

  // No finding is ever forgotten.
  claim every method {
    if @listing.is_empty() { (old @listing).is_empty() }
  }

  // Each byte that's pushed is held until it's handled, once and in order.
  claim every method except [push, read, handle] { @received() == (old self).received() }

spec fn Examiner.received(self) -> [u8] { @handled + @reader.held }

// `name` is the file's, as it's printed.
pub fn Examiner.new(name: Str, limit_per_kind: Size, encoding: Encoding = :utf8) -> Examiner {
  claim result.reader.encoding == encoding

  Examiner { listing: Listing.new(name, limit_per_kind), reader: Reader.new(encoding) }
}

pub fn Examiner.push(edit self, bytes: [u8]) {
  claim @reader.held.size < 1024
  claim @received() == (old self).received() + bytes

  @read(bytes, :more)
}

// The file has been read to its end.
pub fn Examiner.finish(edit self) {
  claim @reader.held.is_empty()

  // A carriage return at the very end is a finding too.
  claim if @listing.is_empty() { @handled.last() != '\r' }

  @read([], :end)
  @mark_returns()
  @listing.end_line()
}

// The rest of the file can't be read, so what's held back can't be judged.
pub fn Examiner.abandon(edit self) { @listing.end_line() }

// Returns the lines of output that have built up since the last call.
pub fn Examiner.take_lines(edit self) -> List<Text> { @listing.take_lines() }

// Handles each token that these bytes settle.
fn Examiner.read(edit self, bytes: [u8], next: Next) {
  proved require next is not :pause
  claim @received() == (old self).received() + bytes
  claim @reader.held.size < 1024
  claim if next is not :more { @reader.held.is_empty() }

  var reader = copy @reader  // The closure edits all of self, so this can't be read in place.
  reader.read(bytes, next, (token, token_bytes) => @handle(token, token_bytes))
  @reader = reader
}

// Only this adds to `handled`, so its claims are about all of the file.
fn Examiner.handle(edit self, token: Token, bytes: [u8]) {
  proved require scanner.is_token(token, bytes, @reader.encoding)
  claim @handled == old @handled + bytes

  // A file that's still clean has had nothing but what passes.
  claim if @listing.is_empty() {
    match token {
      :character(character) => passes(character, old @pen, (old @handled).is_empty())
      :sequence => is_style(bytes) or bytes is [0x1b, '(', 'B']
      :unfinished | :stray => false
    }
  }

  claim if @listing.is_empty() and (old @handled).last() == '\r' {
    token is :character('\r' | '\n')
  }

  if @returns > 0 and token is not :character('\r' | '\n') { @mark_returns() }
  match token {
    :character(character) => @handle_character(character)
    :sequence => @handle_sequence(bytes)
    :unfinished => @mark(:unfinished, markers.for_byte(bytes[0]))
    :stray => @mark(:stray, markers.for_byte(bytes[0]))
  }

  @returns = if token is :character('\r') { @returns + 1 } else { 0 }
  @context.leave_start()
  @handled = proof_only(@handled + bytes)
}

spec fn passes(character: Char, pen: Pen, is_first: Bool) -> Bool {
  match character {
    ' ' | '\t' | '\n' | '\u{b}' | '\u{c}' | '\r' => true
    '\u{feff}' => is_first
    '\u{200c}' | '\u{200d}' | '\u{fe0e}' | '\u{fe0f}' => ink.is_visible_in_both_themes(pen)
    else => is_text(character) and ink.is_visible_in_both_themes(pen)
  }
}

spec fn is_style(sequence: [u8]) -> Bool { sequence is [0x1b, '[', .., 'm'] }

fn Examiner.handle_character(edit self, character: Char) {
  match character {
    '\r' => {}  // It's judged by what comes next.
    '\n' => {
      @context.note_move()
      @listing.end_line()
    }
    '\t' | '\u{b}' | '\u{c}' => {
      @context.note_move()
      @listing.add_character(' ')
    }
    '\u{8}' => @mark(:overwrite, markers.for_character(character))
    else => match characters.treatment(character, @context) {
      :print(_) => @add_text(character)
      :mark(kind) => @mark(kind, markers.for_character(character))
      :drop if character == '\u{feff}' => {}
      :drop | :obey(_) | :shift(_) => @mark(:stray, markers.for_character(character))
    }
  }
}

// A sequence is one finding, however many things it asks for.
fn Examiner.handle_sequence(edit self, sequence: [u8]) {
  claim if @listing.is_empty() and sequence[0] == 0x1b {
    is_style(sequence) or sequence is [0x1b, '(', 'B']
  }

  verdicts = policy.judge(sequence)
  if verdicts.all(verdict => verdict is :restyle(_)) { return @restyle(verdicts) }
  kind: Kind = match verdicts {
    [:charset(:first(false))] => return  // This is ESC ( B.
    [:answer(_)] => :question
    [:block(blocked)] => blocked
    else => :other_sequence
  }

  @listing.add_sequence(kind, markers.spell_out(sequence))
}

fn Examiner.restyle(edit self, verdicts: [policy.Verdict]) {
  for verdict in verdicts {
    if verdict is :restyle(change) { @pen.apply(change) }
  }

  @hiding = ink.hiding_in_either_theme(@pen)
}

fn Examiner.add_text(edit self, character: Char) {
  @context.note_text(character, is_hidden: @hiding is not none)
  if character != ' ' and @hiding is some(kind) {
    @listing.add_exposed(kind, "{character}")
  } else {
    @listing.add_character(character)
  }
}

fn Examiner.mark_returns(edit self) {
  claim if @listing.is_empty() { old @returns == 0 }

  for _ in 0..@returns { @mark(:overwrite, markers.for_byte('\r')) }
}

fn Examiner.mark(edit self, kind: Kind, marker: Str) {
  @context.note_marker()
  @listing.add_exposed(kind, marker)
}
