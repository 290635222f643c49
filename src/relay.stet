// Runs a viewer on a pseudo-terminal, and carries its output to the editor and their keys to it.
import exec
import io
import net
import sockets
import system
import tasks
import terminal
import unix
import ./filter { Filter }
import ./screen { Length }
import ./survey { Survey }

const read_bytes = 16 << 10

// How long the viewer has to be silent to count as having stopped.
const quiet_time = 1s

// How soon to offer input again to a viewer that couldn't take it.
const retry_time = 10ms

// How long the real terminal gets to say what its colors are.
const survey_time = 1s

// This is far more than a pseudo-terminal can hold.
const max_bytes_after_exit = 1 << 20

pub type Failure = not_found | not_runnable | system(Literal, system.FsError)

// Runs the viewer until it exits or this task is canceled, and returns how it ended.
pub fn run(viewer: Command, edit filter: Filter) -> exec.StopResult {
  proved require filter.glyphs().is_empty()
  claim if (old filter).journal.is_finished() { filter.journal.is_finished() }

  sockets.receive_signals(
    [:winch, :cont],
    signals => run_with_signals(viewer, signals, edit filter),
  )
}

fn run_with_signals(
  viewer: Command,
  signals: sockets.SignalQueue,
  edit filter: Filter,
) -> exec.StopResult {
  proved require filter.glyphs().is_empty()

  // All that's read from the viewer goes to the filter, which is made to show what it still holds.
  claim after Net.read(_, printed, _) returned _ {
    printed.is_empty() or Filter.push(bytes: printed) called
  }

  claim after Net.read_some(_, printed, _) returned :ok(count) {
    count == 0 or Filter.push(bytes: printed) called
  }

  claim after Filter.push returned _ { Filter.finish called }
  claim after Filter.finish returned _ { send called }
  claim after Filter.note_pause returned _ { send called }

  keyboard = find_keyboard()
  _raw_mode = if keyboard.is_present { some(RawMode.enter()) } else { none }
  var survey = if keyboard.is_present { ask_terminal() } else { Survey.not_asked() }
  typed_ahead = await_replies(edit survey)

  (columns, rows) = window_size()
  filter.resize(columns, rows)
  filter.set_palette(survey.palette())
  if survey.cursor is some((row, column)) { filter.set_cursor(row, column) }

  child = start(viewer, keyboard.viewer_input, columns, rows)
  first_on_terminal: exec.Stream = if keyboard.viewer_input is :terminal { :input } else { :output }
  var session = Session {
    viewer: Exec.stream(child, first_on_terminal) else panic("the viewer has a terminal"),
    has_keyboard: keyboard.is_present,
    survey,
  }

  session.handle_keys(typed_ahead, edit filter)
  ending = session.relay(child, signals, edit filter) catch e {
    finish(edit filter)
    fail e
  }

  finish(edit filter)

  // Replies that are still on their way would be typed into the editor's shell.
  _ = await_replies(edit session.survey)
  ending
}

fn finish(edit filter: Filter) {
  filter.finish()
  send(edit filter)
}

// Keys reach the viewer as they're typed, for as long as this lives.
unique type RawMode {} cleanup Terminal.set_input_mode(:normal)

fn RawMode.enter() -> RawMode {
  if Terminal.set_input_mode(:raw) is :failed(cause) {
    fail Failure.system("set up the terminal", cause)
  }

  RawMode {}
}

data Keyboard { is_present: Bool, viewer_input: exec.Stdio }

// Piped input may be a stranger's, so the viewer gets it as data and never as keys. None of the
// viewer's streams is the real terminal, since it could write to that.
fn find_keyboard() -> Keyboard {
  is_piped = not Terminal.is_terminal(:input)
  absent = Keyboard { is_present: false, viewer_input: if is_piped { :inherit } else { :discard } }
  if not Terminal.is_terminal(:output) { return absent }
  if not is_piped {
    return Keyboard { is_present: true, viewer_input: :terminal }
  }

  original = terminal.take_over_input() catch e {
    match e {
      terminal.NoTerminal(_) => return absent
      system.FsError(cause) => fail Failure.system("read the keyboard", cause)
    }
  }

  Keyboard { is_present: true, viewer_input: :conn(original.stream) }
}

fn ask_terminal() -> Survey {
  io.write_stdout(survey.questions)
  Survey.asked()
}

// Returns the keys that were typed meanwhile.
fn await_replies(edit survey: Survey) -> List<u8> {
  var keys = List<u8>()
  tasks.limit_waits(survey_time, () => {
    while survey.is_waiting and Stdin.read(read_bytes) is :ok(bytes) {
      keys.append(survey.keys_in(bytes, false))
    }
  })

  keys
}

// Returns the columns and rows of the real terminal, or the usual ones if there's none.
pub fn window_size() -> (Length, Length) {
  if Terminal.size(:output) is :ok(columns, rows) and columns > 0 and rows > 0 {
    (columns, rows)
  } else {
    (80, 24)
  }
}

fn start(viewer: Command, input: exec.Stdio, columns: Length, rows: Length) -> exec.Child {
  options = exec.Start {
    input,
    output: :terminal,
    error: :terminal,
    rows,
    columns,
    passes_inherited_fds: true,  // This is for files such as <(curl …).
  }

  match exec.start(viewer, options) {
    :started(child) => child
    :failed(:missing) => fail Failure.not_found
    :not_runnable | :failed(:denied) => fail Failure.not_runnable
    :failed(cause) => fail Failure.system("start the viewer", cause)
  }
}

// Writes even in a canceled task, since the filter counts on all of its output arriving.
fn send(edit filter: Filter) {
  claim Filter.take_output.calls.size == 1 and io.write_stdout.calls.size <= 1
  claim before io.write_stdout(bytes) { Filter.take_output returned bytes }
  claim if succeeds {
    after Filter.take_output(_) returned output {
      output.is_empty() or io.write_stdout(output) returned _
    }
  }

  output = filter.take_output()
  if not output.is_empty() { tasks.uncanceled(forever, () => io.write_stdout(output)) }
}

type Session {
  survey: Survey,  // It goes on taking out replies that come late.
  viewer: net.ConnId,
  has_keyboard: Bool,
  is_open: Bool = true,             // whether the viewer may print more
  quiet_at: MonotonicTime? = none,  // when the viewer will count as having stopped
  unsent: List<u8> = [],            // input that the viewer hasn't had room for
  answers: List<u8> = [],           // answers that the viewer hasn't been ready for
}

fn Session.relay(
  edit self,
  child: exec.Child,
  signals: sockets.SignalQueue,
  edit filter: Filter,
) -> exec.StopResult {
  var printed = List<u8>()
  while not tasks.is_canceled() {
    printed.clear()
    (is_open, keys, signal, ending, _) = tasks.race(
      () => @read_viewer(edit printed),
      () => @read_keys(),
      () => signals.next(),
      () => wait_for_exit(child),
      () => tasks.sleep(@time_to_wait()),
    )

    @is_open = is_open
    @handle_output(printed, edit filter)
    match keys {
      some([]) => {}
      some(bytes) => @handle_keys(@survey.keys_in(bytes, true), edit filter)
      none => @has_keyboard = false
    }

    if signal is some(kind) { @handle_signal(kind, edit filter) }
    if ending is not :timed_out {
      @drain(edit filter)
      return ending
    }

    @write_viewer()
  }

  exec.stop(child, :hup, 1s)
}

// Returns :timed_out if the wait is canceled.
fn wait_for_exit(child: exec.Child) -> exec.StopResult {
  loop {
    match Exec.wait(child) {
      :exited(code) => return :exited(code)
      :killed(signal) => return :killed(signal)
      :closed | :malformed => return :gone
      :timed_out | :canceled => return :timed_out

      // Some viewers stop themselves at Ctrl-Z, and their terminal has no shell to resume them.
      // The signal only fails if the viewer has ended, which the next wait reports.
      :stopped(_) => _ = Exec.signal(child, :cont, true)
    }
  }
}

fn Session.time_to_wait(self) -> Duration {
  if not (@unsent.is_empty() and @answers.is_empty()) { return retry_time }
  if @quiet_at is some(time) { time - Clock.monotonic() } else { forever }
}

fn Session.handle_keys(edit self, keys: [u8], edit filter: Filter) {
  if keys.is_empty() { return }
  filter.note_keys(keys)
  @unsent.extend(keys)
}

fn Session.handle_output(edit self, printed: [u8], edit filter: Filter) {
  if not printed.is_empty() {
    filter.push(printed)
    @answers.append(filter.take_answers())
    send(edit filter)

    // The wait begins now, since a slow terminal mustn't make the viewer seem silent.
    @quiet_at = Clock.monotonic() + quiet_time
  } else if @quiet_at is some(time) and Clock.monotonic() >= time {
    filter.note_pause()
    send(edit filter)
    @answers.clear()
    @quiet_at = none
  }
}

// Returns whether the viewer may print more.
fn Session.read_viewer(self, edit printed: List<u8>) -> Bool {
  if @is_open {
    return not Net.read(@viewer, edit printed, read_bytes) is :closed | :malformed
  }

  _ = tasks.sleep(forever)
  false
}

// Returns none once the keyboard has gone. Keys stay unread while the viewer is far behind.
fn Session.read_keys(self) -> List<u8>? {
  if not @has_keyboard or @unsent.size >= read_bytes {
    _ = tasks.sleep(forever)
    return []
  }

  match Stdin.read(read_bytes) {
    :ok(keys) => keys
    :timed_out | :canceled => []
    :closed | :failed(_) | :malformed => none
  }
}

// This never waits, since the viewer may itself be waiting for its output to be read.
fn Session.write_viewer(edit self) {
  if not @answers.is_empty() and @is_listening() { @unsent.append(replace(edit @answers, [])) }
  if @unsent.is_empty() { return }
  match Net.write_some(@viewer, @unsent) {
    :sent(count) => @unsent.remove_range(0, count)
    :closed | :secured => @unsent.clear()
  }
}

// A program that expects an answer reads its input key by key. Given to one such as cat, an answer
// would be echoed, and would become the start of the next line that's typed.
fn Session.is_listening(self) -> Bool {
  @unsent.size < read_bytes and Exec.modes(@viewer) is :ok(modes) and not modes.has(:icanon)
}

fn Session.handle_signal(edit self, kind: unix.SignalKind, edit filter: Filter) {
  // The shell resets the terminal when it stops a job, and the size may have changed meanwhile.
  // A terminal that hangs up sends this signal too, and then has no mode to set.
  if kind is :cont and @has_keyboard { @has_keyboard = Terminal.set_input_mode(:raw) is :done(_) }
  (columns, rows) = window_size()
  filter.resize(columns, rows)
  if Exec.resize(@viewer, rows, columns) is :failed(cause) and @is_open {
    fail Failure.system("resize the viewer's terminal", cause)
  }
}

// Reads what the viewer printed before it exited, without following a process that it left behind.
fn Session.drain(self, edit filter: Filter) {
  var total = 0
  while total < max_bytes_after_exit {
    var printed = List<u8>()
    :ok(count) = Net.read_some(@viewer, edit printed, read_bytes) else return
    if count == 0 { return }
    total += count
    filter.push(printed)
    send(edit filter)
  }
}
