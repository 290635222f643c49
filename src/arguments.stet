// Finds a file's name that a check would take for something else. A shell's * passes on whatever
// names strangers chose, and they can't be told from what the editor typed.
import io
import system { Setting }

// Returns the first argument that names something in the current folder but wouldn't be checked.
pub fn find_ambiguous(arguments: [Setting]) -> Text? {
  claim never uses files except [files.read]

  for argument in non_paths(arguments) {
    // No shell got a name from a folder that's closed to this user, or one that's too long.
    is_there = io.exists("{argument}") catch io.Error { reason: :denied | :invalid, .. } { false }
    if is_there { return "{argument}" }
  }

  none
}

// Returns the arguments after --check that would be taken as an option, as -- or as standard input.
fn non_paths(arguments: [Setting]) -> List<Setting> {
  end = end_of_options(arguments)
  check_at = arguments[..end].find_where(argument => argument == "--check") else return []
  arguments[check_at + 1..end].filter(argument => argument.starts_with("-"))
    + arguments[end..].filter(argument => argument == "-")
}

// Returns where the viewer or the first path is. Only --limit has a value.
fn end_of_options(arguments: [Setting]) -> Size {
  for at, argument in arguments {
    if argument == "--" { return at + 1 }
    is_option = argument.starts_with("-") and argument != "-"
    if not is_option and (at == 0 or arguments[at - 1] != "--limit") { return at }
  }

  arguments.size
}
