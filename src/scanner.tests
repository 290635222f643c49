table Complete | text: Str {
  escape_only  | "\u{1b}7"
  charset      | "\u{1b}(B"
  color        | "\u{1b}[1;31m"
  private      | "\u{1b}[?1049h"
  cursor_shape | "\u{1b}[2 q"
  title        | "\u{1b}]0;café\u{7}"
  clipboard    | "\u{1b}]52;c;aGk=\u{1b}\\"
  device       | "\u{1b}P$qm\u{1b}\\"
  application  | "\u{1b}_note\u{1b}\\"
}

test "a complete sequence is one token" {
  text = each(Complete.all).text
  expect first_token("{text}after", is_final: false) == (:sequence, text.size)
}

test "a part of a sequence waits for the rest, unless there's no more" {
  bytes = each(Complete.all).text.bytes
  for size in 1..bytes.size {
    expect first_token(bytes[..size], is_final: false) is none
    expect first_token(bytes[..size], is_final: true) == (:unfinished, 1)
  }
}

test "a control character breaks a sequence" {
  start = each("\u{1b}", "\u{1b}(", "\u{1b}[3", "\u{1b}]52;c;", "\u{1b}Pq")
  control = each("\n", "\r", "\u{18}", "\u{1b}[m")
  expect first_token("{start}{control}1m\u{7}", is_final: false) == (:unfinished, 1)
}

test "a sequence may take 1,024 bytes and no more" {
  expect first_token("\u{1b}]{"a".repeat(1021)}\u{7}", is_final: false) == (:sequence, 1024)
  expect first_token("\u{1b}]{"a".repeat(1022)}\u{7}", is_final: false) == (:unfinished, 1)
  expect first_token("\u{1b}[{"1".repeat(1022)}", is_final: false) == (:unfinished, 1)
}

test "characters are decoded, and other bytes are stray" {
  expect first_token("é!", is_final: false) == (:character('é'), 2)
  expect first_token([0xe2, 0x80], is_final: false) is none
  expect first_token([0xe2, 0x80], is_final: true) == (:stray, 1)
  expect first_token([0x9b, '6', 'n'], is_final: false) == (:stray, 1)
  expect first_token([0xc0, 0x9b], is_final: false) == (:stray, 1)  // This is an overlong ESC.
}

test "with Windows-1252, a byte that isn't part of a UTF-8 character is a character of its own" {
  expect first_token([0xe9, '!'], is_final: false, encoding: :utf8_or_windows_1252)
    == (:character('é'), 1)
  expect first_token([0x9b, '6', 'n'], is_final: false, encoding: :utf8_or_windows_1252)
    == (:character('›'), 1)
  expect first_token([0xc0, 0x9b], is_final: false, encoding: :utf8_or_windows_1252)
    == (:character('À'), 1)
  expect first_token([0xc3, 0xa9], is_final: false, encoding: :utf8_or_windows_1252)
    == (:character('é'), 2)
}

test "a Windows-1252 letter waits while it could begin a UTF-8 character" {
  expect first_token([0xe9, 0x94], is_final: false, encoding: :utf8_or_windows_1252) is none
  expect first_token([0xe9, 0x94], is_final: true, encoding: :utf8_or_windows_1252)
    == (:character('é'), 1)
  expect first_token([0x94], is_final: false, encoding: :utf8_or_windows_1252)
    == (:character('”'), 1)
}

test "a byte that Windows-1252 leaves undefined is still stray" {
  expect first_token(
    [u8(each(0x81, 0x8d, 0x8f, 0x90, 0x9d))],
    is_final: false,
    encoding: :utf8_or_windows_1252,
  ) == (:stray, 1)
}
