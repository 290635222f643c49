// Runs a viewer on a pseudo-terminal, and carries its output to the editor and their keys to it.
import exec
import io
import net
import sockets
import system
import tasks
import unix
import ./filter { Filter, Setup }
import ./inbox { Inbox }
import ./journal { Journal }
import ./keyboard { Keyboard, Typed }
import ./scanner { Encoding }
import ./screen { Length }
import ./survey { Survey }

const read_bytes = 16 << 10

// How long the viewer has to be silent to count as having stopped.
const quiet_time = 1s

// How soon to offer input again to a viewer that couldn't take it, or that isn't due its answer.
const retry_time = 10ms

// How soon to look again at a terminal that the viewer has closed, since it may open /dev/tty.
const reopen_time = 100ms

// How long the real terminal gets to say what its colors are.
const survey_time = 1s

// This is far more than a pseudo-terminal can hold.
const max_bytes_after_exit = 1 << 20

pub data Viewer {
  command: Command,
  command_line: List<Text>,  // the same, as words
  encoding: Encoding,        // of its output
}

pub type Failure =
  | not_found
  | not_runnable
  | system(Literal, system.FsError)
  | output_lost(io.Error)

// A failure is kept as one of these until the run has been cleaned up.
type Outcome = ended(exec.StopResult) | failed(Failure)

// Runs the viewer until it exits or this task is canceled, and returns how it ended. What's found
// goes in the journal, even if the run fails.
pub fn run(viewer: Viewer, edit journal: Journal) -> exec.StopResult {
  claim if (old journal).is_finished() { journal.is_finished() }

  sockets.receive_signals(
    [:winch, :cont],
    signals => run_with_signals(viewer, signals, edit journal),
  )
}

fn run_with_signals(
  viewer: Viewer,
  signals: sockets.SignalQueue,
  edit journal: Journal,
) -> exec.StopResult {
  // All that's read from the viewer goes to the filter, which is made to show what it still holds.
  claim after Net.read(_, printed, _) returned _ {
    printed.is_empty() or Filter.push(bytes: printed) called
  }

  claim after Net.read_some(_, printed, _) returned :ok(count) {
    count == 0 or Filter.push(bytes: printed) called
  }

  claim after Filter.push returned _ { Filter.finish called }
  claim after Filter.finish returned _ { send called }
  claim after Filter.note_pause returned _ { send called }

  // The caller gets all that the filter found.
  claim if Filter.finish called {
    last Filter.finish returned found and identical(journal, found)
  }

  (keyboard, viewer_input) = Keyboard.find() catch cause {
    fail Failure.system("read the keyboard", cause)
  }

  _raw_mode = if keyboard is not none { some(RawMode.enter()) } else { none }
  var inbox = Inbox.new(if keyboard is not none { ask_terminal() } else { Survey.not_asked() })
  typed_ahead = await_replies(keyboard, edit inbox)

  setup = setup_for(viewer, inbox.survey)
  var session = Session { keyboard, inbox, filter: Filter.new(setup, journal) }
  outcome = session.run(viewer.command, viewer_input, typed_ahead, signals, edit journal)

  send(edit session.filter)
  _ = await_replies(keyboard, edit session.inbox)
  match take outcome {
    :ended(ending) => ending
    :failed(failure) => fail failure
  }
}

fn setup_for(viewer: Viewer, replies: Survey) -> Setup {
  (columns, rows) = window_size()
  Setup {
    destination: if Terminal.is_terminal(:output) { :terminal(replies.cursor) } else { :pipe },
    columns,
    rows,
    palette: replies.palette(),
    encoding: viewer.encoding,
    command_line: viewer.command_line,
  }
}

// Keys reach the viewer as they're typed, for as long as this lives.
unique type RawMode {} cleanup Terminal.set_input_mode(:normal)

fn RawMode.enter() -> RawMode {
  if Terminal.set_input_mode(:raw) is :failed(cause) {
    fail Failure.system("set up the terminal", cause)
  }

  RawMode {}
}

fn ask_terminal() -> Survey {
  io.write_stdout(survey.questions) catch cause { fail Failure.output_lost(cause) }
  Survey.asked()
}

// Returns the keys that were typed meanwhile. It waits even in a canceled task, since replies that
// come after the relay has ended are typed into the editor's shell.
fn await_replies(keyboard: Keyboard?, edit inbox: Inbox) -> List<u8> {
  present = keyboard else return []
  var keys = List<u8>()
  tasks.uncanceled(survey_time, () => {
    while inbox.survey.is_waiting {
      typed = present.read(read_bytes) else break
      if typed.bytes.is_empty() { break }
      keys.append(inbox.add_typed(typed, :awaiting_replies))
    }
  })

  keys
}

// Returns the columns and rows of the real terminal, or the usual ones if there's none.
fn window_size() -> (Length, Length) {
  if Terminal.size(:output) is :ok(columns, rows) and columns > 0 and rows > 0 {
    (columns, rows)
  } else {
    (80, 24)
  }
}

fn start(viewer: Command, input: exec.Stdio, columns: Length, rows: Length) -> exec.Child {
  options = exec.Start {
    input,
    output: :terminal,
    error: :terminal,
    rows,
    columns,
    passes_inherited_fds: true,  // This is for files such as <(curl …).
  }

  match exec.start(viewer, options) {
    :started(child) => child
    :failed(:missing) => fail Failure.not_found
    :not_runnable | :failed(:denied) => fail Failure.not_runnable
    :failed(cause) => fail Failure.system("start the viewer", cause)
  }
}

// Writes even in a canceled task, since the filter counts on all of its output arriving.
fn send(edit filter: Filter) {
  claim Filter.take_output.calls.size == 1 and io.write_stdout.calls.size <= 1
  claim before io.write_stdout(bytes) { Filter.take_output returned bytes }
  claim if succeeds {
    after Filter.take_output(_) returned output {
      output.is_empty() or io.write_stdout(output) returned _
    }
  }

  output = filter.take_output()
  if output.is_empty() { return }
  tasks.uncanceled(forever, () => io.write_stdout(output)) catch cause {
    fail Failure.output_lost(cause)
  }
}

type Session {
  inbox: Inbox,
  filter: Filter,
  keyboard: Keyboard?,
  is_open: Bool = true,             // whether the viewer has its terminal open
  quiet_at: MonotonicTime? = none,  // when the viewer will count as having stopped
}

// Starts the viewer and relays for it. Once it has started, the filter is finished whatever
// happens.
fn Session.run(
  edit self,
  command: Command,
  input: exec.Stdio,
  typed_ahead: [u8],
  signals: sockets.SignalQueue,
  edit journal: Journal,
) -> Outcome {
  child = start(command, input, @filter.screen.columns, @filter.screen.rows) catch failure {
    return :failed(failure)
  }

  first_on_terminal: exec.Stream = if input is :terminal { :input } else { :output }
  viewer = Exec.stream(child, first_on_terminal) else panic("the viewer has a terminal")
  @note_keys(typed_ahead)
  outcome = Outcome.ended(@relay(child, viewer, signals)) catch failure { Outcome.failed(failure) }
  journal = @filter.finish()
  outcome
}

fn Session.relay(
  edit self,
  child: exec.Child,
  viewer: net.ConnId,
  signals: sockets.SignalQueue,
) -> exec.StopResult {
  var printed = List<u8>()
  while not tasks.is_canceled() {
    printed.clear()
    (began, time_to_wait) = (Clock.monotonic(), @time_to_wait())
    (is_open, keys, signal, ending, _) = tasks.race(
      () => @read_viewer(viewer, edit printed),
      () => @read_keys(),
      () => signals.next(),
      () => wait_for_exit(child),
      () => tasks.sleep(time_to_wait),
    )

    // Only this time counts as waiting, since a slow terminal holds the viewer up.
    @filter.note_wait(Clock.monotonic() - began)
    @is_open = is_open

    // Another wait may have won though there was output, and that mustn't pass for silence.
    if printed.is_empty() and @filter.has_answers() {
      _ = Net.read_some(viewer, edit printed, read_bytes)
    }

    if printed.is_empty() { @handle_silence(viewer) } else { @handle_output(printed) }

    match take keys {
      some(typed) if typed.bytes.is_empty() => {}
      some(typed) => @note_keys(@inbox.add_typed(typed, :viewing))
      none => @keyboard = none
    }

    if signal is some(kind) { @handle_signal(kind, viewer) }
    if ending is not :timed_out {
      @drain(viewer)
      return ending
    }

    @write_viewer(viewer)
  }

  exec.stop(child, :hup, 1s)
}

// Returns :timed_out if the wait is canceled.
fn wait_for_exit(child: exec.Child) -> exec.StopResult {
  loop {
    match Exec.wait(child) {
      :exited(code) => return :exited(code)
      :killed(signal) => return :killed(signal)
      :closed | :malformed => return :gone
      :timed_out | :canceled => return :timed_out

      // Some viewers stop themselves at Ctrl-Z, and their terminal has no shell to resume them.
      // The signal only fails if the viewer has ended, which the next wait reports.
      :stopped(_) => _ = Exec.signal(child, :cont, true)
    }
  }
}

fn Session.time_to_wait(self) -> Duration {
  if @filter.has_answers() or not @inbox.is_empty() { return retry_time }
  if @quiet_at is some(time) { time - Clock.monotonic() } else { forever }
}

fn Session.note_keys(edit self, keys: [u8]) {
  if not keys.is_empty() { @filter.note_keys(keys) }
}

fn Session.handle_output(edit self, printed: [u8]) {
  @filter.push(printed)
  send(edit @filter)

  // The wait begins now, since a slow terminal mustn't make the viewer seem silent.
  @quiet_at = Clock.monotonic() + quiet_time
}

fn Session.handle_silence(edit self, viewer: net.ConnId) {
  @inbox.hold_answers(@filter.take_answers())
  if @quiet_at is some(time) and Clock.monotonic() >= time {
    @filter.note_pause()
    send(edit @filter)
    @write_viewer(viewer)  // If the relay was held up, its answers have only just come due.
    @inbox.drop_answers()
    @quiet_at = none
  }
}

// Returns whether the viewer has its terminal open.
fn Session.read_viewer(self, viewer: net.ConnId, edit printed: List<u8>) -> Bool {
  // Whatever came before, the viewer is never left unread.
  claim Net.read called

  if Net.read(viewer, edit printed, read_bytes) is not :closed | :malformed { return true }
  _ = tasks.sleep(reopen_time)
  false
}

// Returns none once the keyboard has gone. Keys stay unread while the viewer is far behind.
fn Session.read_keys(self) -> Typed? {
  if @keyboard is some(keyboard) and @inbox.unsent_size() < read_bytes {
    return keyboard.read(read_bytes)
  }

  _ = tasks.sleep(forever)
  Typed.nothing()
}

fn Session.write_viewer(edit self, viewer: net.ConnId) {
  if @inbox.has_answers() and @is_listening(viewer) { @inbox.release_answers() }
  @inbox.write_to(viewer)
}

// A program that expects an answer reads its input key by key. Given to one such as cat, an answer
// would be echoed, and would become the start of the next line that's typed.
fn Session.is_listening(self, viewer: net.ConnId) -> Bool {
  @inbox.unsent_size() < read_bytes and Exec.modes(viewer) is :ok(modes) and not modes.has(:icanon)
}

fn Session.handle_signal(edit self, kind: unix.SignalKind, viewer: net.ConnId) {
  // The shell resets the terminal when it stops a job, and the size may have changed meanwhile.
  // A terminal that hangs up sends this signal too, and then has no mode to set.
  if kind is :cont and @keyboard is not none and Terminal.set_input_mode(:raw) is not :done(_) {
    @keyboard = none
  }

  (columns, rows) = window_size()
  @filter.resize(columns, rows)
  if Exec.resize(viewer, rows, columns) is :failed(cause) and @is_open {
    fail Failure.system("resize the viewer's terminal", cause)
  }
}

// Reads what the viewer printed before it exited, without following a process that it left behind.
fn Session.drain(edit self, viewer: net.ConnId) {
  var total = 0
  while total < max_bytes_after_exit {
    var printed = List<u8>()
    :ok(count) = Net.read_some(viewer, edit printed, read_bytes) else return
    if count == 0 { return }
    total += count
    @handle_output(printed)
  }
}
