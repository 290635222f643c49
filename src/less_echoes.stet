// less shows a search or a line's number from its command line as if that had been typed, and
// erases it at once. This works out those rows.

// A search may begin with these, and its prompt names them in this order.
table Modifier | key: Char | label: Str {
  non_match    | '!'       | "Non-match "
  past_the_end | '*'       | "EOF-ignore "
  first_file   | '@'       | "First-file "
}

// Takes the viewer and its arguments. It may be zless, or be started by a program such as env.
pub fn rows_for(command_line: [Text]) -> List<Text> {
  less_at = command_line.find_where(word => word.ends_with("less")) else return []
  var rows = List<Text>()
  for at in less_at + 1..command_line.size {
    if command_line[at] == "--" { break }
    if first_command(command_line[at..]) is some(command) { rows.append(rows_for_command(command)) }
  }

  rows
}

// Returns the keys that the first argument stands for, if it's one such as +/word or -p.
fn first_command(arguments: [Text]) -> Text? {
  // less ends an option there, but not a value that's separate.
  (option, _) = arguments[0].cut('$')
  if option.strip_prefix("+") is some(command) { return "{command.trim_prefix("+")}" }
  if option.strip_prefix("--")?.cut('=') is some((name, value)) {
    if not "pattern".starts_with(name.lower_ascii()) { return none }
    if value is some(pattern) { return "/{pattern}" }
  } else {
    pattern = try (try option.strip_prefix("-")).cut('p').1
    if not pattern.is_empty() { return "/{pattern}" }
  }

  "/{try arguments.get(1)}"
}

fn rows_for_command(command: Str) -> List<Text> {
  if command.get(0) is some('/' | '?') { return rows_for_search(command[..1], command[1..]) }
  [":{command[..command.skip(0, ascii_set("0123456789"))]}"]
}

// The prompt is drawn again for each modifier.
fn rows_for_search(direction: Str, search: Str) -> List<Text> {
  var rows = List<Text>(), prompt = "{direction}"
  for key in search.chars {
    if not Modifier.all.any(modifier => modifier.key == key) { break }
    chosen = Modifier.all.filter(modifier => search[..rows.size + 1].chars.has(modifier.key))
    prompt = "{chosen.map(modifier => modifier.label).join("")}{direction}"
    rows.push(prompt)
  }

  // An erased row is quoted with one space between its words.
  whole = "{prompt}{search[rows.size..]}"
  rows + [whole.words().list().join(" ")]
}
