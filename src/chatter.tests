test "only notices, rulers and echoes are explained" {
  var chatter = Chatter.new([])
  chatter.note_keys("\u{1b}[6~\u{6}/of")
  expect chatter.explains(
    each("(END)", "ESC[6~", "^F", ":/of", "of 200,17 Bot", "3,0-1 5%"),
    is_taken_over: true,
  )
  expect not chatter.explains(
    each("off", "paid 200,17 Bot", "(END) note", "up 5%"),
    is_taken_over: true,
  )
  expect not chatter.explains(each("900 5%", "1,2 secret%"), is_taken_over: true)
}

test "a search that's repeated in either direction is explained" {
  (prompt, pattern, key) = (each("/", "?"), each("", "line 2"), each("", " N"))
  var chatter = Chatter.new([])
  chatter.note_keys("{each("/", "?")}line 2\rN")
  expect chatter.explains("{prompt}{pattern}{key}", is_taken_over: true)
  expect not chatter.explains(
    each("{prompt}secret{key}", "{prompt}{pattern} secret", "l i e"),
    is_taken_over: true,
  )
}

test "only one key is explained beside a command" {
  var chatter = Chatter.new([])
  chatter.note_keys("secret")
  expect not chatter.explains("secret secret", is_taken_over: true)
}

test "any echo and any notice are explained together, but not with a word that wasn't typed" (
  earlier: Text,
  letters: List<u8>,
) {
  var chatter = Chatter.new([]), echo = ""
  for letter in letters.first_items(20) { echo.push('a' + letter % 26) }
  chatter.note_keys(earlier)
  chatter.note_keys(echo)
  untyped = "{earlier}{echo} secret"
  for notice in notices {
    expect chatter.explains("{echo}{notice}", is_taken_over: true)
      and chatter.explains(":{echo}{notice}", is_taken_over: true)
    expect not chatter.explains("{echo}{untyped}{notice}", is_taken_over: true)
    expect not chatter.explains("{echo}{notice}{untyped}", is_taken_over: true)
  }
}

// Prints the numbers that are in the text as vim would print a position.
fn as_vim_prints(text: Str) -> Text? {
  numbers = text.split_in(ascii_set(",-")).filter_map(part => i32.of(try part.to_int()))
  match numbers {
    [line, column] => "{line},{column}"
    [line, byte, column] => "{line},{byte}-{column}"
    else => none
  }
}

test "the only figures that are explained are those that vim could show as its ruler" {
  pieces = ["", "0", "75", "411111111", ",", "-"]
  var positions: List<Text> = [""]
  for _ in 0..5 {
    positions = positions.flat_map(start => pieces.map(piece => "{start}{piece}"))
  }

  share = each("Top", "0%", "25%", "05%", "100%", "%", "no%")
  for position in positions {
    is_ruler = as_vim_prints(position) == position and share is "Top" | "0%" | "25%"
    expect Chatter.new([]).explains("{position} {share}", is_taken_over: true) == is_ruler
  }
}
