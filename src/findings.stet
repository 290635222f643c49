// The things that the relay blocks or exposes, or that a check finds.

// A check prints the labels, and a viewer's report prints the headings. A check obeys nothing, so
// only it finds `overwrite`, and it finds no `boxes` or `erased`.
pub table Kind    | label: Str   | heading: Str? {
  clipboard       | "clipboard"  | "Blocked: clipboard access"
  question        | "question"   | "Blocked: a question that makes the terminal type a reply"
  title           | "title"      | "Blocked: a change to the window's title"
  link            | "link"       | "Blocked: a link whose address isn't shown"
  palette         | "palette"    | "Blocked: a change to the terminal's colors"
  message         | "message"    | "Blocked: a hidden message for the terminal"
  other_sequence  | "sequence"   | "Blocked: a control sequence that isn't ordinary drawing"
  concealed       | "concealed"  | "Exposed: text that was marked as concealed"
  matching_colors | "color"      | "Exposed: text in the color of its background"
  boxes           | "boxes"      | "Exposed: letters that were turned into box-drawing lines"
  erased          | "erased"     | "Exposed: lines that were erased or written over before you could read them"
  overwrite       | "overwrite"  | none
  direction       | "direction"  | "Exposed: characters that change the reading order"
  invisible       | "invisible"  | "Exposed: invisible characters"
  unfinished      | "unfinished" | "Exposed: a control sequence that never ended"
  stray           | "stray"      | "Exposed: control characters, or bytes that aren't UTF-8"
}

// `before` and `after` begin and end with an ellipsis if there was more.
pub data Finding { kind: Kind, what: Text, before: Text, after: Text }

pub spec fn Finding.quotes(self, kind: Kind, text: Str) -> Bool {
  @kind == kind and @what.contains(text)
}

// Returns the line that shows where it was found.
pub fn Finding.place_line(self) -> Text { "    at: {@before}[HERE]{@after.trim_end()}" }

// Requests that ordinary viewers make and can do without. They have no room for a file's words.
pub table Routine   | label: Str {
  mouse             | "mouse and focus reports"
  key_encoding      | "key encodings"
  title_saving      | "saving the title"
  display           | "display effects"
  harmless_question | "harmless questions"
  terminal_test     | "tests of the terminal"
}
