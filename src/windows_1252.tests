pub type HighByte = u8 where it >= 0x80

// Returns the file as it would have been saved in UTF-8. An undefined byte is left as it is.
pub fn as_utf8(bytes: [u8]) -> List<u8> {
  var saved = List<u8>(), at = 0
  while at < bytes.size {
    if bytes.decode_char(at) is some((_, size)) {
      saved.extend(bytes[at..at + size])
      at += size
    } else {
      if character_for(bytes[at]) is some(character) {
        saved.extend("{character}")
      } else {
        saved.push(bytes[at])
      }

      at += 1
    }
  }

  saved
}

expect as_utf8([0x93, 0xe9, 0xc3, 0xa9, 0x81]) == concat(["“éé", [0x81]])
