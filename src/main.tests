// These tests run the real main on a simulated machine, with a viewer that follows a script.
import exec { Script, ScriptStep }
import extra/tui
import server/scenarios { HostProcess, becomes_true, run_command, start_command }
import ./drawing

with scenarios

const highlight = "\u{1b}[38;5;16m\u{1b}[48;5;226m"

fn with_viewer(steps: List<ScriptStep>, code: Int, scene: fn()) {
  scenarios.run(main, autostart: false, () => {
    Exec.only_scripts = true
    for name in ["viewer", "less"] { Exec.register(name, Script { steps, code }) }
    scene()
  })
}

fn shows(process: HostProcess, text: Str) -> Bool {
  becomes_true(5s, () => process.terminal_output().contains(text))
}

test "the viewer gets its arguments, and its exit code is passed on" {
  with_viewer([:stdout("a\u{1b}]52;c;aGk=\u{7}b\r\n")], 3, () => {
    result = run_command("viewer --help -R story.txt")
    expect (result.exit_code, result.stdout) == (3, "ab\r\n")
    expect result.stderr.contains("<ESC>]52;c;aGk=<BEL>\n    at: a[HERE]b\n")
    expect Exec.calls == [["viewer", "--help", "-R", "story.txt"]]
  })
}

// Returns what a terminal is sent after its replies, which ends with the report.
fn shown_on_terminal() -> Text {
  process = start_command("viewer", has_terminal: true)
  process.type_text("\u{1b}[1;1R\u{1b}[?62c")
  expect process.wait_for_exit(5s) == 0
  "{process.terminal_output().trim_prefix(survey.questions)}"
}

const clear = "\u{1b}[H\u{1b}[2J"
const clear_as_sent = "\u{1b}[1;1H\u{1b}[2J"

test "a page that's drawn again and erased is reported only if it wasn't read" {
  (first, wait, second, verdict) = each(
    ("one\r\ntwo", 2s, "one\r\ntwo", "nothing suspicious"),
    ("paid 100 to him", 2s, "paid \u{1b}[7m100\u{1b}[0m to him", "nothing suspicious"),
    ("one\r\ntwo", 2s, "one\r\nsecret", "safeview: 1 thing was"),
    ("paid 1000", 2s, "paid 100", "safeview: 1 thing was"),
    ("secret", 0s, "secret", "erased"),
  )

  rest = "{clear}{second}\r\n{clear}three\r\n"
  with_viewer([:stdout("{first}\r\n"), :sleep(wait), :stdout(rest)], 0, () => {
    drawn = "{first}\r\n{clear_as_sent}{second}\r\n{clear_as_sent}three\r\n"
    expect shown_on_terminal().strip_prefix(drawn) is some(reported)
      and reported.contains(verdict)
      and not reported.contains("\u{1b}")

    piped = run_command("viewer")
    expect (piped.exit_code, piped.stdout) == (0, "{first}\r\n{second}\r\nthree\r\n")
    expect piped.stderr.contains("safeview: 4 things were")
  })
}

test "with piped output, a file can't reach a report or set a scrolling region" {
  (printed, shown, reported) = each(
    ("\u{1b}[6A\u{1b}[JThe mayor spoke.\r\n", "The mayor spoke.\r\n", "<ESC>[6A"),
    (
      "He said \u{1b}]52;c;aGk=\u{7}no.\r\n\u{1b}[1;24r\u{1b}[99H",
      "He said no.\r\n",
      "safeview: 3 things were",
    ),
    ("The end.\r\n\u{1b}[?1049h", "The end.\r\n", "<ESC>[?1049h"),
  )

  with_viewer([:stdout(printed)], 0, () => {
    result = run_command("viewer")
    expect (result.exit_code, result.stdout) == (0, shown)
    expect result.stderr.contains(reported)
  })
}

// A pipe may lead to a terminal of any size, at any time, with anything on its other rows.
test "whatever is drawn, piped output leaves its row only at a line's end" (
  commands: List<drawing.Command>,
) {
  var printed = output.Output.new()
  for command in commands {
    if command is not :control(:line_feed) { printed.draw(command) }
  }

  with_viewer([:stdout(printed.take_bytes().utf8_lossy())], 0, () => {
    var pane = tui.Pane.new(100, 3, 0)
    _ = pane.push("above\u{1b}7\r\n\r\nbelow\u{1b}[2H")
    for byte in run_command("viewer").stdout.trim_suffix("\n").bytes {
      _ = pane.push([byte])
      expect [0, 2].map(row => "{pane.row(row).map(run => run.text).join("").trim_end()}")
        == ["above", "below"]
    }

    expect pane.push("\r\u{1b}[6n\n\u{1b}[6n") == "\u{1b}[2;1R\u{1b}[3;1R"
  })
}

test "markers are spelled out for a viewer that hasn't taken over the screen" {
  with_viewer([:stdout("pay \u{202e}001\u{202c} now\r\n")], 0, () => {
    result = run_command("viewer")
    expect result.stdout
      == "pay {highlight}<U+202E>\u{1b}[0m001{highlight}<U+202C>\u{1b}[0m now\r\n"
    expect result.exit_code == 0 and result.stderr.contains("safeview: 2 things were")
  })
}

test "the neighbors of a blocked sequence are shown as text" {
  with_viewer([:stdout("He said \u{1b}\u{1b}[21t]52;c;aGk=\u{7}no.\r\n")], 0, () => {
    result = run_command("viewer")
    expect result.stdout == "He said {highlight}<ESC>\u{1b}[0m]52;c;aGk=\u{7}no.\r\n"
    expect result.exit_code == 0 and result.stderr.contains("safeview: 2 things were")
  })
}

test "findings past --limit are only counted" {
  printed = "One \u{1b}]0;a\u{7}two \u{1b}]0;b\u{7}three \u{1b}]0;c\u{7}four.\r\n"
  with_viewer([:stdout(printed)], 0, () => {
    result = run_command("--limit 1 viewer")
    expect (result.exit_code, result.stdout) == (0, "One two three four.\r\n")
    expect result.stderr.contains("and 2 more")
  })
}

test "a repeated character is among the words around a finding" {
  with_viewer([:stdout("Sum: 10\u{1b}[2b, paid \u{1b}[8mtwice\u{1b}[m.\r\n")], 0, () => {
    result = run_command("viewer")
    expect result.stdout == "Sum: 1000, paid {highlight}twice\u{1b}[0m.\r\n"
    expect result.exit_code == 0 and result.stderr.contains("at: Sum: 1000, paid [HERE].")
  })
}

test "a full line loses nothing to an erasure at its end, or to wrapping being off" {
  (first, second) = ("y".repeat(80), "x".repeat(80))
  with_viewer([:stdout("{first}\u{1b}[K\r\n\u{1b}[?7l{second}end\r\n")], 0, () => {
    result = run_command("viewer")
    expect result.stdout == "{first}\r\n\u{1b}[?7l{second}\r\nend\r\n\u{1b}[?7h"
    expect result.exit_code == 0 and result.stderr.contains("nothing suspicious")
  })
}

test "words that are turned into lines are reported" {
  (printed, shown, quoted) = each(
    ("He did \u{1b}(0not\u{1b}(B pay.", "He did ┼o├ pay.", "not\n    at: He did [HERE] pay."),
    ("They sold \u{1b})0\u{e}junk\u{f} bonds.", "They sold ┘┤┼┐ bonds.", "junk"),
  )

  with_viewer([:stdout("{printed}\r\n")], 0, () => {
    result = run_command("viewer")
    expect (result.exit_code, result.stdout) == (0, "{shown}\r\n")
    expect result.stderr.contains("\n  {quoted}\n")
    expect result.stderr.contains("safeview: 1 thing was")
  })
}

test "text in the box-drawing set isn't reported if none of it became a line" {
  with_viewer([:stdout("Page \u{1b}(012\u{1b}(B ends\u{1b}(B\u{1b}[m.\r\n")], 0, () => {
    result = run_command("viewer")
    expect (result.exit_code, result.stdout) == (0, "Page 12 ends.\r\n")
    expect result.stderr.contains("nothing suspicious")
  })
}

test "erased figures are reported even if they look just like a ruler" {
  printed = "250,500 5%\r          \rnone\r\n"
  with_viewer([:stdout(printed)], 0, () => {
    result = run_command("viewer")
    expect (result.exit_code, result.stdout) == (0, printed)
    expect result.stderr.contains("before you could read them\n  250,500 5%\n")
  })
}

test "more's prompt isn't reported, but other words are, and so is a search that nobody asked for" {
  (printed, verdict) = each(
    ("The mayor spoke.\r\n--More--\r\u{1b}[K(END)\r\u{1b}[Kdone\r\n", "nothing suspicious"),
    ("--More-- paid 900\r\u{1b}[K/200\r\u{1b}[Kdone\r\n", "safeview: 2 things were"),
  )

  with_viewer([:stdout(printed)], 0, () => {
    result = run_command("viewer a.txt")
    expect (result.exit_code, result.stdout) == (0, printed.replace("[K", "[0K"))
    expect result.stderr.contains(verdict)
  })
}

test "a search in less's arguments isn't reported, but other words are" {
  (erased, verdict) = each(
    ("/200", "nothing suspicious"),
    ("/200 paid", "  /200 paid\n"),
    ("paid /200", "  paid /200\n"),
    ("200", "  200\n"),
    ("/20", "  /20\n"),
    ("/a.txt", "  /a.txt\n"),
  )

  with_viewer([:stdout("{erased}\r\u{1b}[K")], 0, () => {
    expect run_command("less {each("+/200", "-p 200")} a.txt").stderr.contains(verdict)

    // Here it's only a file's name.
    expect run_command(each("viewer +/200", "less -- +/200")).stderr.contains("  {erased}\n")
  })
}

test "a full-screen viewer's boxes and ruler aren't reported, unless the output is piped" {
  page = "\u{1b}[?1049h\u{1b}(0lqqk\u{1b}(B\r\n250,500 5%\r          \rdone"
  with_viewer([:stdout(page), :sleep(2s), :stdout("\u{1b}[?1049l")], 0, () => {
    drawn = "┌──┐\r\n250,500 5%\r          \rdone"
    expect shown_on_terminal().trim_end()
      == "\u{1b}[?1049h{drawn}\u{1b}[?1049l\u{1b}[0msafeview: nothing suspicious was found."

    piped = run_command("viewer")
    expect (piped.exit_code, piped.stdout) == (0, "{drawn}\r\n")
    expect piped.stderr.contains("safeview: 4 things were")
  })
}

test "a viewer that's missing is named" {
  with_viewer([], 0, () => {
    result = run_command("absent")
    expect (result.exit_code, result.stderr) == (127, "safeview: can't find absent\n")
    expect run_command("").exit_code == 2
  })
}

test "an error doesn't pass on the control characters in a name" {
  with_viewer([], 0, () => {
    result = run_command("a\u{1b}[21t\u{202e}\u{200b}")
    expect result.exit_code == 127 and result.stderr.starts_with("safeview: can't find \"a")
    expect result.stderr.trim_end().bytes.all(byte => byte is ' '..='~')
  })
}

test "text isn't held back while the viewer waits for a key" {
  with_viewer([:stdout("\u{1b}]0;--More--"), :read_until("q")], 0, () => {
    process = start_command("viewer", has_terminal: true)
    expect shows(process, "<ESC>\u{1b}[0m]0;--More--")
    process.type_text("q")
    expect process.wait_for_exit(5s) == 0
  })
}

// What a viewer may print, and what that asks for.
table Printing | text: Str          | is_text: Bool | answer: Str {
  status       | "\u{1b}[5n"        | false         | "\u{1b}[0n"
  identity     | "\u{1b}[c"         | false         | "\u{1b}[?1;2c"
  spaces       | "  \t\r\n"         | false         | ""
  drawing      | "\u{1b}[m\u{1b}[K" | false         | ""
  prompt       | ":"                | true          | ""
  wide         | "日"               | true          | ""
  concealed    | "\u{1b}[8m:"       | true          | ""
  line         | "\u{1b}(0q"        | true          | ""
  invisible    | "\u{200b}"         | true          | ""
}

// Runs a viewer that reads key by key, and that waits once it has taken its steps.
fn expect_answers(steps: List<ScriptStep>, expected: Str) {
  with_viewer(steps + [ScriptStep.read_to_end], 0, () => {
    var modes = exec.TerminalModes {}
    modes.set([:icanon, :echo], false)
    Exec.terminal = modes
    process = start_command("viewer", has_terminal: true)
    process.type_text("\u{1b}[1;1R\u{1b}[?62c")
    var run_time = 0s
    for step in steps {
      if step is :sleep(time) { run_time += time }
    }

    expect process.wait_for_exit(run_time + 130ms) is none
    expect Exec.stdin_of(0) == expected
  })
}

// No sum of these is close to a tenth of a second.
table Gap | ms: Int {
  instant | 0
  short   | 40
  long    | 150
}

type Printings = List<(Printing, Gap)> where it.size <= 12

test "a question is answered exactly when no text follows it for a tenth of a second" (
  printings: Printings,
) {
  var steps = List<ScriptStep>(), expected = ""
  for at, (printing, gap) in printings {
    steps.append([:stdout(printing.text), :sleep(Duration.from_ms(gap.ms))])
    next_text = printings[at..].find_where(((later, _)) => later.is_text)
    if next_text is some(count) and printings[at..at + count].sum(each => each.1.ms) < 100 {
      continue
    }

    expected.add(printing.answer)
  }

  expect_answers(steps, expected)
}

// The second page leaves a sequence open, so that its prompt is held back for a second.
test "a pager gets no answer, however its page is divided into reads" {
  page = each("a\u{1b}[cb\u{1b}[6n \r\n\u{1b}[7m:", "a\u{1b}[c\u{1b}[6n\u{1b}]0;More")
  at = each(1..17)
  expect_answers([:stdout(page[..at]), :sleep(80ms), :stdout(page[at..]), :sleep(2s)], "")
}

test "questions that are left unanswered don't use up the answers" {
  printed = "{"\u{1b}[ca".repeat(20)}{"\u{1b}[5n".repeat(20)}"
  expect_answers([:stdout(printed)], "\u{1b}[0n".repeat(16))
}

test "a signal stops the viewer and restores the terminal" {
  with_viewer([:stdout("\u{1b}[?1049hpage"), :sleep(1h)], 0, () => {
    process = start_command("viewer", has_terminal: true)
    expect shows(process, "page")
    process.signal(:term)
    expect process.wait_for_exit(5s) == 143
    expect shows(process, "page\u{1b}[?1049l")
  })
}

test "however the run ends, a slow terminal's replies aren't left for the shell" {
  (viewer, run_time, exit_code) = each(("viewer", 0s, 0), ("absent", 0s, 127), ("viewer", 1h, 143))
  with_viewer([:sleep(run_time)], 0, () => {
    process = start_command(viewer, has_terminal: true)
    expect process.wait_for_exit(1200ms) is none
    if run_time > 0s { process.signal(:term) }
    expect process.wait_for_exit(500ms) is none
    process.type_text("\u{1b}[1;1R\u{1b}[?62c")
    expect process.wait_for_exit(100ms) == exit_code
  })
}

test "a locale that names another encoding is refused" {
  expect expects_utf8(each("C", "C.UTF-8", "en_GB.utf8", "ca_ES.UTF-8@valencia"))
  expect not expects_utf8(each("de_DE.ISO-8859-1", "ja_JP.eucJP"))
}

test "a locale is accepted only if it names UTF-8, or is C or POSIX" {
  language = each("C", "POSIX", "c", "en", "en_US", "german")
  encoding = each("", ".", ".UTF-8", ".utf8", ".UTF-16", ".ISO-8859-15")
  name = "{language}{encoding}{each("", "@euro", "@utf8")}"
  expect expects_utf8(name) == (encoding is ".UTF-8" | ".utf8" or name is "C" | "POSIX")
}

expect expects_utf8("UTF-8") and not expects_utf8("ISO-8859-1")
