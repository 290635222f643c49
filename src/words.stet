// The words on each side of a finding.

// How much of the text on each side is kept.
pub const context_bytes = 48

// The latest words, with one space between them.
pub type Words { recent: Text = "" }

pub fn Words.new() -> Words { Words {} }

// Returns false for a space that's left out, since it follows no word.
pub fn Words.add(edit self, character: Char) -> Bool {
  if character == ' ' and (@recent.is_empty() or @recent.ends_with(" ")) { return false }
  if @recent.size > 64 * context_bytes { @recent = copy @recent.last_bytes(2 * context_bytes) }
  @recent.push_char(character)
  true
}

// Returns the words before a finding that begins here.
pub fn Words.before(self) -> Text {
  if @recent.size <= context_bytes { return @recent }
  tail = @recent.last_bytes(context_bytes)
  if tail.cut(' ') is (_, some(whole_words)) and not whole_words.is_empty() {
    "…{whole_words}"
  } else {
    "…{tail}"
  }
}

// Takes the words after a finding, which stop at the first character that doesn't fit.
pub fn shortened(take after: Text) -> Text {
  if after.size <= context_bytes { return after }
  (whole_words, _) = after.cut_last(' ')
  if not whole_words.is_blank() { after.truncate(whole_words.size) }
  after.add("…")
  after
}
