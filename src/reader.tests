// Returns the tokens that each read settles.
fn tokens_of(reads: List<(List<u8>, Next)>) -> List<List<Token>> {
  var reader = Reader.new(:utf8_or_windows_1252), settled = List<List<Token>>()
  for (bytes, next) in reads {
    var tokens = List<Token>()
    reader.read(bytes, next, (token, _) => tokens.push(token))
    settled.push(tokens)
  }

  settled
}

test "a token that hasn't ended is held only while more is coming" {
  expect tokens_of([([0x1b], :more), (['7'], :more)]) == [[], [:sequence]]
  expect tokens_of([([0x1b], :more), ([], each(:pause, :end))]) == [[], [:unfinished]]
}

test "a cut character's last byte is stray, however many reads the rest of it takes" {
  expect tokens_of([([0xe2], :pause), ([0x80], :more), ([0xae, 0xae], :more)])
    == [[:character('â')], [:character('€')], [:stray, :character('®')]]
}
