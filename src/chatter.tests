// Prints the numbers that are in the text as vim would print a position.
fn as_vim_prints(text: Str) -> Text? {
  numbers = text.split_in(ascii_set(",-")).filter_map(part => i32.of(try part.to_int()))
  match numbers {
    [line, column] => "{line},{column}"
    [line, byte, column] => "{line},{byte}-{column}"
    else => none
  }
}

test "the only figures that are explained are those that vim could show as its ruler" {
  pieces = ["", "0", "75", "411111111", ",", "-"]
  var positions: List<Text> = [""]
  for _ in 0..5 {
    positions = positions.flat_map(start => pieces.map(piece => "{start}{piece}"))
  }

  share = each("Top", "0%", "25%", "05%", "100%", "%", "no%")
  for position in positions {
    is_ruler = as_vim_prints(position) == position and share is "Top" | "0%" | "25%"
    expect Chatter.new().explains("{position} {share}", is_taken_over: true) == is_ruler
  }
}
