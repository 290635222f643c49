fn drawn(command: Command) -> Text {
  var output = Output.new()
  output.draw(command)
  output.take_bytes().utf8_lossy()
}

expect drawn(:control(:line_feed)) == "\n"
expect drawn(:move(:up, 1)) == "\u{1b}[1A"
expect drawn(:move_to(105, 9999)) == "\u{1b}[105;9999H"
expect drawn(:change(:delete_lines, 20)) == "\u{1b}[20M"
expect drawn(:erase_screen(:whole)) == "\u{1b}[2J"
expect drawn(:scroll_within(1, none)) == "\u{1b}[1r"
expect drawn(:switch(:alternate_screen, true)) == "\u{1b}[?1049h"
expect drawn(:switch(:keypad, false)) == "\u{1b}>"

test "a character is written as UTF-8" (generated: Char) {
  for character in [generated, 'a', 'é', '\u{7ff}', '\u{800}', '€', '\u{ffff}', '\u{10000}', '😀'] {
    if character.is_unsafe_to_print() { continue }
    var output = Output.new()
    output.print(character, Ink.plain())
    expect output.take_bytes().utf8() == "{character}"
  }
}

test "a style reads back as itself, whatever came before" (earlier: Style, style: Style) {
  var output = Output.new(), pen = styles.Pen {}
  output.set_style(earlier)
  output.set_style(style)
  for sequence in output.take_bytes().split('m') {
    parameters = sequence.strip_prefix("\u{1b}[") else continue
    for change in styles.parse_changes(parameters) else [] { pen.apply(change) }
  }

  expect pen == styles.Pen { style }
}
