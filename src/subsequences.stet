// Lets a claim say that bytes were only taken out, and that none was added or moved.

pub spec fn is_subsequence(part: [u8], whole: [u8]) -> Bool {
  decreases whole.size

  if part.is_empty() { return true }
  last = whole.last() else return false
  rest = whole[..whole.size - 1]
  is_subsequence(part, rest) or part.last() == last and is_subsequence(part[..part.size - 1], rest)
}

pub proof fn keeping_all(bytes: [u8]) { claim is_subsequence(bytes, bytes) }

pub proof fn joining(part: [u8], whole: [u8], next_part: [u8], next_whole: [u8]) {
  require is_subsequence(part, whole), is_subsequence(next_part, next_whole)
  claim is_subsequence(part + next_part, whole + next_whole)
  decreases next_whole.size

  if next_whole.size > 0 {
    rest = next_whole[..next_whole.size - 1]
    if is_subsequence(next_part, rest) {
      joining(part, whole, next_part, rest)
    } else {
      joining(part, whole, next_part[..next_part.size - 1], rest)
    }
  }
}
