import ./filter { Filter }
import ./harness { new_filter, sent, view, with_brackets }
import ./markers
import ./samples { Fragment, OutputPiece, Styling, output_from }

pub type HighByte = u8 where it >= 0x80

// Returns the file as it would have been saved in UTF-8. An undefined byte is left as it is.
pub fn as_utf8(bytes: [u8]) -> List<u8> {
  var saved = List<u8>(), at = 0
  while at < bytes.size {
    if bytes.decode_char(at) is some((_, size)) {
      saved.extend(bytes[at..at + size])
      at += size
    } else {
      if character_for(bytes[at]) is some(character) {
        saved.extend("{character}")
      } else {
        saved.push(bytes[at])
      }

      at += 1
    }
  }

  saved
}

expect as_utf8([0x93, 0xe9, 0xc3, 0xa9, 0x81]) == concat(["“éé", [0x81]])

fn windows_filter() -> Filter { new_filter(encoding: :utf8_or_windows_1252) }

test "with Windows-1252, what's hidden is still pointed out" {
  printed =
    concat([[0xe9, 0x81, 0xe9, 0xad], "\u{202e}\u{9b}", [0xc2], "\u{1b}[21t", [0x9b], "6n\r\n"])
  expect with_brackets(view(printed, windows_filter()).sent)
    == "é⟦<81>⟧é⟦<U+00AD><U+202E><U+009B>⟧Â›6n\r\n"
}

type WindowsOutputPiece = high(HighByte) | piece(OutputPiece) | styling(Styling) | take_over

test "Windows-1252 is shown just as its UTF-8 would be, however it's divided into reads" (
  parts: List<WindowsOutputPiece>,
) {
  bytes = parts.flat_map(part => match part {
    :high(byte) => concat([[byte]])
    :piece(piece) => output_from([piece])
    :styling(styling) => concat(["\u{1b}{styling.text}"])
    :take_over => concat(["\u{1b}[?1049h"])
  })

  expect view(bytes, windows_filter(), read_size: each(1, 1000)).sent == sent(as_utf8(bytes))
}

test "Windows-1252 changes nothing for UTF-8" (parts: List<(Fragment, Text)>) {
  bytes = parts.flat_map(((fragment, text)) => concat([fragment.text, text]))
  (with_it, without) = (view(bytes, windows_filter(), read_size: 1), view(bytes, read_size: 1))
  expect (with_it.sent, with_it.report()) == (without.sent, without.report())
}

// Returns what's sent with Windows-1252 if the viewer pauses after each of these.
fn marked_with_pauses(chunks: [[u8]]) -> Text {
  var filter = windows_filter()
  for chunk in chunks {
    filter.push(chunk)
    filter.note_pause()
  }

  with_brackets(filter.take_output())
}

test marked_with_pauses {
  [['f', 0xe9]]                          => "fé"
  [['f', 0xe9], [0x94, ' ']]             => "fé” "
  [[0xc3, 0xa9], [0x94]]                 => "é”"
  [['f', 0xc3], [0xa9, 0x94]]            => "fÃ⟦<A9>⟧”"
  [[0xe2], [0x80], [0xae, '1']]          => "â€⟦<AE>⟧1"
  [[0x1b, ']', 0xe2, 0x80], [0xae, '1']] => "⟦<ESC>⟧]â€⟦<AE>⟧1"
}

test "a UTF-8 character that pauses cut up never passes for Windows-1252" {
  bytes = each("é", "\u{61c}", "\u{202e}", "\u{200b}", "😀", "\u{e0068}").bytes
  (first, second) = (each(1..bytes.size), each(1..bytes.size))
  cuts = (min(first, second), max(first, second))
  expect marked_with_pauses([bytes[..cuts.0], bytes[cuts.0..cuts.1], bytes[cuts.1..]])
    .ends_with(markers.for_byte(bytes[bytes.size - 1]))
}
