// safeview shows strangers' files without letting them control the terminal.
import cli
import exec
import io
import sockets
import system
import terminal
import ./arguments
import ./check
import ./examiner { Examiner }
import ./filter { Filter }
import ./inbox { Inbox }
import ./journal { Journal }
import ./keyboard
import ./markers
import ./output
import ./permitted { is_safe }
import ./plain_lines
import ./relay
import ./report
import ./scanner { Encoding }
import ./survey

// Every write to the terminal is whole characters and whole, permitted sequences, apart from the
// relay's own fixed questions before the viewer starts.
claim before io.write_stdout(bytes) {
  is_safe(bytes) or bytes == survey.questions.bytes and not exec.start called
}

// The terminal gets all of the filter's output, with nothing in between.
claim never uses io.write_stdout except [relay.send, relay.ask_terminal, check.print]
claim never uses Filter.take_output except [relay.send]
claim never uses output.Output.take_bytes except [Filter.take_output, plain_lines.render]

// Standard error is the terminal too.
claim before Stderr.write(bytes) { is_safe(bytes) }

// The help and a wrong option's message are the library's, and come before any file is read.
claim before cli.read { not exec.start called }
claim before cli.report { not exec.start called }

// No option is obeyed, not even --help, while it could be the name of a file that's to be checked.
claim before cli.read { arguments.find_ambiguous returned none }

// There's no other way to reach the terminal, such as the log, /dev/tty or another program.
claim never uses Stdout except [io.write_stdout, cli.read, cli.report]
claim never uses Log except [Stderr.write, cli.report]
claim never uses files except [exec.start, check.run, arguments.find_ambiguous]
claim never uses Terminal.set_exit_sequence
claim never uses Exec.standard_stream except [terminal.take_over_input]
claim never uses Exec.spawn except [exec.start]

// The viewer prints only to a terminal of its own. It gets the relay's input only if that isn't the
// terminal, which it could write to.
claim before exec.start(_, options) {
  options.output is :terminal and options.error is :terminal and options.extra_fds.is_empty()
}

claim before exec.start(_, options) {
  match options.input {
    :terminal | :discard => true
    :inherit =>
      Terminal.is_terminal(:input) returned false and terminal.take_over_input never returned _
    :conn(_) => Terminal.is_terminal(:input) returned false
    else => false
  }
}

// The viewer is sent only what's in its inbox, which takes keys only from the keyboard.
claim never uses Net.write except [Inbox.write_to]
claim never uses Stdin except [keyboard.Keyboard.read, check.next_chunk]

// What a check alone may do never happens in a run with a viewer.
claim before check.run { not relay.run called }
claim before relay.run { not check.run called }
claim never uses check.print except [check.run]
claim never uses check.next_chunk except [check.run]

// A viewer that reads whole lines would take an answer for the start of one.
claim before Inbox.release_answers {
  last Exec.modes returned :ok(modes) and not modes.has(:icanon)
}

// A viewer's output and a check's files are read as Windows-1252 just when the option says so.
claim before Filter.new(setup: setup) {
  last cli.read<Options> returned options
    and options.windows_1252 == (setup.encoding is :utf8_or_windows_1252)
}

claim before Examiner.new(encoding: encoding) {
  last cli.read<Options> returned options
    and options.windows_1252 == (encoding is :utf8_or_windows_1252)
}

// Runs a viewer, such as `less -R story.txt`, and keeps the files that it shows from controlling
// the terminal. `safeview --check PATH...` lists what's hidden in whole files and folders instead.
data Options {
  check: Bool,         // take paths in place of a viewer, or - for standard input
  limit: Size = 20,    // how many findings of each kind to list
  windows_1252: Bool,  // read text that isn't UTF-8 as Windows-1252
  viewer: cli.Setting,
  arguments: cli.Rest,
}

Options is cli.Cli { viewer as "VIEWER", arguments as "ARGUMENT" }

const wrong_usage: u8 = 2

// These exit codes are those of env and timeout, so that they're seldom taken for a viewer's. A
// check uses the first one too.
const safeview_failed: u8 = 125
const not_runnable: u8 = 126
const not_found: u8 = 127

fn main() -> u8 {
  claim after relay.run returned _ { print_report called }

  claim if run_check called { run_check returned result }

  // A report that's lost is a failure, though a signal's exit code comes first.
  claim if relay.run returned _ and Stderr.write returned :failed(_) {
    result == 125 or result > 128
  }

  ambiguous = arguments.find_ambiguous(Env.args()) catch e {
    return complain(safeview_failed, "safeview: can't tell whether an argument names a file: {e}")
  }

  if ambiguous is some(name) {
    return complain(
      wrong_usage,
      "safeview: something here is named {name}, and wouldn't be checked. Put ./ before each path, as in ./*",
    )
  }

  options = cli.read<Options>("safeview") catch e { return cli.report(e) }
  if not expects_utf8(locale()) {
    return complain(
      safeview_failed,
      "safeview: the locale isn't UTF-8. If your terminal really is, set LC_ALL=C.UTF-8",
    )
  }

  encoding: Encoding = if options.windows_1252 { :utf8_or_windows_1252 } else { :utf8 }
  if options.check {
    run_check([options.viewer.setting()] + options.arguments.settings(), options.limit, encoding)
  } else {
    run_viewer(options, encoding)
  }
}

fn run_viewer(options: Options, encoding: Encoding) -> u8 {
  name = options.viewer.text()
  viewer = relay.Viewer {
    command: exec.any_program(options.viewer.setting(), options.arguments.texts()),
    command_line: ["{name}"] + options.arguments.texts(),
    encoding,
  }

  var journal = Journal.new(options.limit)
  (ending, signal) = sockets.until_signal([:term, :int, :hup, :quit], 5s, () => {
    relay.run(viewer, edit journal)
  }) catch failure {
    // The viewer didn't get to the end, so a file in which nothing was found isn't called clean.
    if not journal.is_empty() { _ = print_report(journal) }
    return match failure {
      :not_found => complain(not_found, "safeview: can't find {name}")
      :not_runnable => complain(not_runnable, "safeview: can't run {name}")
      :system(task, cause) => complain(safeview_failed, "safeview: can't {task}: {cause}")
      :output_lost(cause) => complain(safeview_failed, "safeview: output was lost: {cause}")
    }
  }

  is_reported = print_report(journal)
  if signal is some(kind) { return kind.exit_code() }
  if not is_reported { return safeview_failed }
  match ending {
    :exited(code) => u8(code)
    :killed(number) => u8(128 + number)
    :gone | :timed_out => complain(safeview_failed, "safeview: the viewer didn't end")
  }
}

fn run_check(paths: [system.Setting], limit: Size, encoding: Encoding) -> u8 {
  claim if result == 0 {
    check.has_read_everything() and check.has_found_nothing() and check.print never failed
  }

  totals = check.run(paths, limit, encoding) catch e {
    return complain(safeview_failed, "safeview: output was lost: {e.cause}")
  }

  if totals.not_checked > 0 { return safeview_failed }
  if totals.with_findings > 0 { 1 } else { 0 }
}

fn locale() -> Text {
  for value in [Env.get("LC_ALL"), Env.get("LC_CTYPE"), Env.get("LANG")] {
    if value is some(name) and not name.is_empty() { return "{name}" }
  }

  "C"
}

// In another encoding, a terminal may take a part of a character for a control code. A locale that
// names no encoding, such as en_US, means an old one. Only C and POSIX say nothing about the
// terminal.
fn expects_utf8(locale_name: Str) -> Bool {
  if locale_name is "C" | "POSIX" { return true }
  (_, rest) = locale_name.cut('.')
  (encoding, _) = (rest else locale_name).cut('@')
  encoding.lower_ascii() is "utf-8" | "utf8"
}

// Returns whether it was written. If it wasn't, only the exit code can say so.
fn print_report(journal: Journal) -> Bool {
  proved require journal.is_finished()
  claim Stderr.write(report.render(journal)) called

  Stderr.write(report.render(journal)) is :done
}

fn complain(exit_code: u8, message: LogLine) -> u8 {
  claim result == exit_code

  _ = Stderr.write(plain_lines.render([markers.spell_out("{message}")]))
  exit_code
}
