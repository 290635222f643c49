// safeview shows strangers' files without letting them control the terminal.
import io
import ./scanner

// For now, this counts the control sequences on standard input.
fn main() {
  input = io.read_stdin()
  var at = 0, count = 0
  while at < input.size and scanner.first_token(input[at..], true) is some((token, size)) {
    if token is :sequence { count += 1 }
    at += size
  }

  Console.print("{count}")
}
