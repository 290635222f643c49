// Takes the parameters of each sequence, with spaces between them.
fn pen_after(sequences: Str) -> Pen? {
  var pen = Pen {}
  for parameters in sequences.words() {
    for change in try parse_changes(parameters) { pen.apply(change) }
  }

  pen
}

test "each way of writing a color is read" {
  orange: Color = :direct(Rgb { red: 255, green: 128, blue: 0 })
  parameters = each("38;2;255;128;0;1", "38:2:255:128:0;1", "38:2::255:128:0;01")
  expect pen_after(parameters)?.style == Style { foreground: orange, bold: true }
  expect pen_after(each("101", "48;5;9", "48:5:9"))?.style == Style { background: :indexed(9) }
}

test "an 8 conceals, unless it's part of a color" {
  expect pen_after("0;008") == Pen { is_concealed: true }
  expect pen_after("38;5;8;58;5;8") == Pen { style: Style { foreground: :indexed(8) } }
}

expect pen_after("1;2;3;4:3;7;8;9;31;42 22;23;4:0;27;28;29;39;49") == Pen {}
expect pen_after("21") == pen_after("4")
expect pen_after("1;31;") == Pen {}

test "malformed parameters are refused" {
  expect pen_after(each("38", "38;5", "48;2;1;2", "38;5;256", "38;7;1;2;3", ">4;2", "1:2")) is none
  expect pen_after(each("38:2::255:128:;01", "38;5;", "38;5:1", "38;2;1;2;3:4", "0000")) is none
}
