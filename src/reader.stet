// Hands over the tokens of a viewer's output or a file, however its bytes are divided into reads.
import ./scanner { Encoding, Token }

// What comes after a read. Unless it's more, a token that hasn't ended is given up on.
pub type Next = more | pause | end

pub type Reader {
  pub readonly encoding: Encoding,
  pub readonly held: List<u8> = [],  // the start of a sequence or a character that hasn't ended
  // the start of a UTF-8 character that was given up on at a pause
  pub readonly cut: List<u8> = [],
}

pub fn Reader.new(encoding: Encoding) -> Reader { Reader { encoding } }

// Calls `handle` with each token that's settled now, and its bytes.
pub fn Reader.read(edit self, bytes: [u8], next: Next, handle: fn(Token, [u8])) {
  input = concat([@held, bytes])
  var at = 0

  // A cut character's start may have been shown as Windows-1252. Its last byte has to be stray, or
  // even one that reverses the reading order would go unreported.
  if @end_of_cut(input) is some(last) {
    at += scan(input[..last], :end, @encoding, handle)
    at += scan(input[last..last + 1], :end, :utf8, handle)
  }

  at += scan(input[at..], next, @encoding, handle)
  @held = copy input[at..]
  if next is :pause or not @cut.is_empty() {
    @cut = unfinished_character(concat([@cut, input[..at]]))
  }
}

// Handles each token of `input`, and returns how many bytes they took.
fn scan(input: [u8], next: Next, encoding: Encoding, handle: fn(Token, [u8])) -> Size {
  is_final = next is not :more
  var at = 0
  while at < input.size {
    (token, size) = scanner.first_token(input[at..], is_final, encoding) else break
    handle(token, input[at..at + size])
    at += size
  }

  at
}

// Returns where the last byte of the cut character is, if the input completes it.
fn Reader.end_of_cut(self, input: [u8]) -> Int? {
  if @cut.is_empty() { return none }
  (_, size) = try concat([@cut, input]).decode_char(0)
  size - @cut.size - 1
}

// Returns the start of a UTF-8 character, if the bytes end with one.
fn unfinished_character(bytes: [u8]) -> List<u8> { copy bytes[bytes.trim_partial_char().size..] }
