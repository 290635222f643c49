const last_reply = "\u{1b}[?62;4c"

test "replies are read and keys are kept, however they're divided" {
  var input = "j\u{1b}]10;rgb:ffff/8080/0000\u{1b}\\\u{1b}]11;rgba:30/a/240/ff\u{7}\u{1b}OB"
  for index in 0..16 {
    input.add("\u{1b}]4;{index};rgb:00/00/{index.hex(2)}\u{1b}\\")
  }

  input.add("\u{1b}[12;3R{last_reply}\u{1b}[1;2R\u{1b}")

  var survey = Survey.asked(), keys = List<u8>()
  for chunk in input.bytes.chunks(each(1, 7, 1000)) {
    keys.append(survey.keys_in(chunk, :awaiting_replies))
  }

  expect keys.utf8() == "j\u{1b}OB\u{1b}[1;2R\u{1b}"
  expect not survey.is_waiting and survey.cursor == (12, 3)

  palette = survey.palette()
  expect palette.foreground == Rgb { red: 255, green: 128, blue: 0 }
  expect palette.background == Rgb { red: 0x30, green: 0xaa, blue: 35 }
  expect palette.shade(:indexed(15), :foreground) == Rgb { red: 0, green: 0, blue: 15 }
}

test "what isn't answered, or can't be read, stays unknown" {
  var survey = Survey.asked()
  replies = "\u{1b}]10;white\u{7}\u{1b}]4;0;rgb:0/0/0\u{7}\u{1b}]4;99;rgb:0/0/0\u{7}{last_reply}"
  expect survey.keys_in(replies, :awaiting_replies).is_empty()
  expect survey.palette() == Palette {}
}

test "a late reply that's divided isn't taken for keys" {
  var survey = Survey.asked()
  expect survey.keys_in("\u{1b}]10;rgb:0", :viewing).is_empty()
  expect survey.keys_in("/0/0\u{1b}\\", :viewing).is_empty()
}

// An ESC that comes by itself, before any reply, is the Escape key.
test "late replies are taken out wherever they're divided" {
  input = "\u{1b}]10;rgb:f/8/0\u{1b}\\j\u{1b}]11;rgb:0/0/0\u{7}\u{1b}[B\u{1b}[12;3R{last_reply}q"
  (first, second) = (each(2..input.size), each(2..input.size))
  (start, end) = (min(first, second), max(first, second))
  var survey = Survey.asked(), keys = List<u8>()
  for piece in [input[..start], input[start..end], input[end..]] {
    keys.append(survey.keys_in(piece, :viewing))
  }

  expect keys.utf8() == "j\u{1b}[Bq" and not survey.is_waiting
}

test "the Escape key isn't held once the viewer has started" {
  var survey = Survey.asked()
  expect survey.keys_in("\u{1b}", :viewing) == [0x1b]
}
