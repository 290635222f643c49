// Reads what the real terminal types. No other module can make a Keyboard or a Typed, so nothing
// else can pass for keys.
import exec
import system
import terminal

// Shows that the relay's standard input is the terminal. Its field only keeps it private.
pub type Keyboard { _is_found: () = () }

// One read of the terminal. It can't be copied, so the viewer gets it at most once.
pub unique type Typed { pub readonly bytes: List<u8> }

pub fn Typed.nothing() -> Typed {
  claim result.bytes.is_empty()

  Typed { bytes: [] }
}

// Returns the keyboard, if there is one, and the viewer's standard input. Piped input may be a
// stranger's, so the viewer gets it as data and never as keys. None of the viewer's streams is the
// real terminal, since it could write to that.
pub fn Keyboard.find() -> (Keyboard?, exec.Stdio) fails system.FsError {
  claim if succeeds and result.0 is not none {
    Terminal.is_terminal(:input) returned true or terminal.take_over_input returned _
  }

  is_piped = not Terminal.is_terminal(:input)
  without_keys: exec.Stdio = if is_piped { :inherit } else { :discard }
  if not Terminal.is_terminal(:output) { return (none, without_keys) }
  if not is_piped { return (Keyboard {}, :terminal) }

  original = terminal.take_over_input() catch terminal.NoTerminal(_) { return (none, without_keys) }
  (Keyboard {}, :conn(original.stream))
}

// Returns nothing if the wait is cut short, and none once the keyboard has gone.
pub fn Keyboard.read(self, max_bytes: Size) -> Typed? {
  claim if result is some(typed) {
    typed.bytes.is_empty() or Stdin.read returned :ok(typed.bytes)
  }

  match Stdin.read(max_bytes) {
    :ok(bytes) => Typed { bytes }
    :timed_out | :canceled => Typed.nothing()
    :closed | :failed(_) | :malformed => none
  }
}
