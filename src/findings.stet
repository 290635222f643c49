// The things that the relay blocks or exposes, as the editor is told of them.

pub table Kind    | heading: Str {
  clipboard       | "Blocked: clipboard access"
  question        | "Blocked: a question that makes the terminal type a reply"
  title           | "Blocked: a change to the window's title"
  link            | "Blocked: a link whose address isn't shown"
  palette         | "Blocked: a change to the terminal's colors"
  message         | "Blocked: a hidden message for the terminal"
  other_sequence  | "Blocked: a control sequence that isn't ordinary drawing"
  concealed       | "Exposed: text that was marked as concealed"
  matching_colors | "Exposed: text in the color of its background"
  boxes           | "Exposed: letters that were turned into box-drawing lines"
  erased          | "Exposed: lines that were erased or written over before you could read them"
  direction       | "Exposed: characters that change the reading order"
  invisible       | "Exposed: invisible characters"
  unfinished      | "Exposed: a control sequence that never ended"
  stray           | "Exposed: control characters, or bytes that aren't UTF-8"
}

// Requests that ordinary viewers make and can do without. They have no room for a file's words.
pub table Routine   | label: Str {
  mouse             | "mouse and focus reports"
  key_encoding      | "key encodings"
  title_saving      | "saving the title"
  display           | "display effects"
  harmless_question | "harmless questions"
  terminal_test     | "tests of the terminal"
}
