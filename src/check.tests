// These tests run the real main on a simulated machine.
import file_details
import io
import system
import server/scenarios { CommandResult, main_host, run_command, start_command, write_file }
import ./main

with scenarios

fn with_files(files: [(Str, Str)], scene: fn()) {
  scenarios.run(main.main, autostart: false, () => {
    for (name, contents) in files { write_file(name, contents) }
    scene()
  })
}

fn check_with(files: [(Str, Str)], arguments: Str, input: Str = "") -> CommandResult {
  var result = CommandResult {}
  with_files(files, () => result = run_command("--check {arguments}", input))
  result
}

test "each finding has its line and the words around it" {
  files = [
    (
      "story.txt",
      "The mayor spoke.\nHe said \u{1b}]52;c;aGk=\u{7}no.\nHe paid 900\u{8}\u{8}\u{8}100.\nSend \u{202e}001\u{202c} now\n",
    ),
  ]

  result = check_with(files, "story.txt")
  expect result.stdout == """
    story.txt:2: clipboard: <ESC>]52;c;aGk=<BEL>
        at: He said [HERE]no.
    story.txt:3: overwrite: <08><08><08>
        at: He paid 900[HERE]100.
    story.txt:4: direction: <U+202E>
        at: Send [HERE]001<U+202C> now
    story.txt:4: direction: <U+202C>
        at: Send <U+202E>001[HERE] now
    story.txt: found 1 clipboard, 1 overwrite, 2 direction
    safeview: 0 clean, 1 with findings, 0 not checked.

    """
  expect (result.exit_code, result.stderr) == (1, "")
}

test "line ends, tabs, page breaks and colors are clean" {
  files = [
    ("table.csv", "\u{feff}name,sum\r\nRenée,1200\r\r\n"),
    ("log.txt", "\u{1b}[31mfailed\u{1b}(B\u{1b}[m\tpage one\n\u{c}page two"),
    ("empty.txt", ""),
  ]

  result = check_with(files, "table.csv log.txt empty.txt")
  expect result.stdout == """
    table.csv: clean
    log.txt: clean
    empty.txt: clean
    safeview: 3 clean, 0 with findings, 0 not checked.

    """
  expect (result.exit_code, result.stderr) == (0, "")
}

test "nothing is let off as a viewer's" {
  files = [
    (
      "story.txt",
      "\u{1b}[?1049hTop\nHe did \u{1b}(0not\u{1b}(B pay.\n250,500 5%\rnone\nShe \u{1b}[6npaid.\n\u{1b}[?1000h\nx\u{0}y\n",
    ),
  ]

  result = check_with(files, "story.txt")
  expect result.stdout == """
    story.txt:1: sequence: <ESC>[?1049h
        at: [HERE]Top
    story.txt:2: sequence: <ESC>(0
        at: He did [HERE]not pay.
    story.txt:3: overwrite: <0D>
        at: 250,500 5%[HERE]none
    story.txt:4: question: <ESC>[6n
        at: She [HERE]paid.
    story.txt:5: sequence: <ESC>[?1000h
        at: [HERE]
    story.txt:6: stray: <00>
        at: x[HERE]y
    story.txt: found 1 question, 3 sequence, 1 overwrite, 1 stray
    safeview: 0 clean, 1 with findings, 0 not checked.

    """
  expect (result.exit_code, result.stderr) == (1, "")
}

test "hidden text is listed line by line, and the next file starts afresh" {
  files = [
    (
      "a.txt",
      "One \u{1b}[97mwhite\u{1b}[m word.\nOne \u{1b}[30mblack\u{1b}[m word.\nShe paid \u{1b}[8mtwice  over\nin cash\ncut \u{1b}]52;c;",
    ),
    ("b.txt", "aGk= is plain.\n"),
  ]

  result = check_with(files, "a.txt b.txt")
  expect result.stdout == """
    a.txt:1: color: white
        at: One [HERE] word.
    a.txt:2: color: black
        at: One [HERE] word.
    a.txt:3: concealed: twice over
        at: She paid [HERE]
    a.txt:4: concealed: in cash
        at: [HERE]
    a.txt:5: concealed: cut
        at: [HERE] <ESC>]52;c;
    a.txt:5: unfinished: <ESC>
        at: cut [HERE]]52;c;
    a.txt:5: concealed: ]52;c;
        at: cut <ESC>[HERE]
    a.txt: found 4 concealed, 2 color, 1 unfinished
    b.txt: clean
    safeview: 1 clean, 1 with findings, 0 not checked.

    """
  expect (result.exit_code, result.stderr) == (1, "")
}

test "a style that a terminal could read differently is a finding" {
  files = [
    (
      "a.txt",
      "She paid \u{1b}[38;2:0;200;0;8mtwice\u{1b}[m.\nHe paid \u{1b}[58;2;28;;8monce\u{1b}[m.\n",
    ),
    (
      "b.txt",
      "She paid \u{1b}[8m\u{1b}[0;0;0;0;0;0;0;0;0;0;0;0;0;0;0;0;0mtwice\u{1b}[m.\nHe paid \u{1b}[0000monce.\n",
    ),
    (
      "c.txt",
      "\u{1b}[8m\u{1b}[000;000;000;000;000;000;000;000;000;000;000;000;000;000;000;000mOne \u{1b}[01;38:2::0:120:200mtwo \u{1b}[;38;5;160;4mthree \u{1b}[38:2:200:0:0mfour\u{1b}[m.\n",
    ),
  ]

  result = check_with(files, "a.txt b.txt c.txt")
  expect result.stdout == """
    a.txt:1: sequence: <ESC>[38;2:0;200;0;8m
        at: She paid [HERE]twice.
    a.txt:2: sequence: <ESC>[58;2;28;;8m
        at: He paid [HERE]once.
    a.txt: found 2 sequence
    b.txt:1: sequence: <ESC>[0;0;0;0;0;0;0;0;0;0;0;0;0;0;0;0;0m
        at: She paid [HERE]twice.
    b.txt:1: concealed: twice
        at: She paid [HERE].
    b.txt:2: sequence: <ESC>[0000m
        at: He paid [HERE]once.
    b.txt: found 2 sequence, 1 concealed
    c.txt: clean
    safeview: 1 clean, 2 with findings, 0 not checked.

    """
  expect (result.exit_code, result.stderr) == (1, "")
}

test "a joiner, an accent or a byte-order mark passes only in its place" {
  files = [
    ("a.txt", "می\u{200c}خواهم ❤\u{fe0f}\u{200d}🔥\na\u{200d}b\n\u{301}c\n"),
    ("b.txt", "\u{1b}[m\u{feff}x\n"),
  ]

  result = check_with(files, "a.txt b.txt")
  expect result.stdout == """
    a.txt:2: invisible: <U+200D>
        at: a[HERE]b
    a.txt:3: invisible: <U+0301>
        at: [HERE]c
    a.txt: found 2 invisible
    b.txt:1: invisible: <U+FEFF>
        at: [HERE]x
    b.txt: found 1 invisible
    safeview: 0 clean, 2 with findings, 0 not checked.

    """
  expect (result.exit_code, result.stderr) == (1, "")
}

test "the words around a finding in a long line are cut at a word" {
  four = "alpha beta gamma delta"
  side = "{four} ".repeat(3)
  story = "{side}\u{1b}]11;red\u{7}{side}\nSee \u{1b}_note\u{1b}\\it.\n"

  result = check_with([("a.txt", story[..])], "a.txt")
  expect result.stdout == """
    a.txt:1: palette: <ESC>]11;red<BEL>
        at: …{four} {four} [HERE]{four} {four}…
    a.txt:2: message: <ESC>_note<ESC>\\
        at: See [HERE]it.
    a.txt: found 1 palette, 1 message
    safeview: 0 clean, 1 with findings, 0 not checked.

    """
  expect (result.exit_code, result.stderr) == (1, "")
}

test "the limit is for each kind in each file" {
  files = [
    ("a.txt", "a\u{200b}b\na\u{200b}b\na\u{200b}b\nend\u{1b}]0;hi\u{7}\n"),
    ("b.txt", "c\u{200b}\u{200b}d\n"),
  ]

  result = check_with(files, "--limit 2 a.txt b.txt")
  expect result.stdout == """
    a.txt:1: invisible: <U+200B>
        at: a[HERE]b
    a.txt:2: invisible: <U+200B>
        at: a[HERE]b
    a.txt:4: title: <ESC>]0;hi<BEL>
        at: end[HERE]
    a.txt: found 1 title, 3 invisible (1 not listed)
    b.txt:1: invisible: <U+200B><U+200B>
        at: c[HERE]d
    b.txt: found 1 invisible
    safeview: 0 clean, 2 with findings, 0 not checked.

    """
  expect (result.exit_code, result.stderr) == (1, "")
}

test "a file that's missing isn't checked, and the others still are" {
  files = [("ok.txt", "fine\n")]

  result = check_with(
    files,
    "--limit 0 gone.txt - ok.txt",
    "see \u{1b}]8;;http://example.com\u{1b}\\this\n",
  )
  expect result.stdout == """
    gone.txt: not checked
    -: found 1 link (1 not listed)
    ok.txt: clean
    safeview: 1 clean, 1 with findings, 1 not checked.

    """
  expect (result.exit_code, result.stderr)
    == (125, "safeview: can't check gone.txt: no such file or folder\n")
}

test "a check needs a path" {
  result = check_with([], each("", "--limit 3"))
  expect (result.exit_code, result.stdout) == (2, "")
}

test "what follows the first path is a path too" {
  expect check_with([("a", ""), ("--limit", "")], "a --limit").stdout
    .starts_with("a: clean\n--limit: clean\n")
}

const hostile = "He said \u{1b}]52;c;aGk=\u{7}no.\n"

test "a check is refused if a file's name would be taken for something else" {
  (name, arguments) = each(
    ("--help", "--help ok.txt"),
    ("--windows-1252", "--windows-1252 ok.txt"),
    ("-", "-- - ok.txt"),
  )

  result = check_with([(name, hostile), ("ok.txt", "fine\n")], arguments)
  expect (result.exit_code, result.stdout) == (2, "") and result.stderr.contains("./")
}

test "such a file is checked if it's named plainly" {
  expect check_with([("-", hostile), ("--help", "fine\n")], "--limit 0 -- ./- --help")
    == CommandResult {
      exit_code: 1,
      stdout: "./-: found 1 clipboard (1 not listed)\n--help: clean\nsafeview: 1 clean, 1 with findings, 0 not checked.\n",
    }
}

const odd_names = "- -- -h --help --check --limit --limit=0 --windows-1252 -x 0 a"

test "whatever files are named, a check that names them all reads each one or is refused" {
  names = [each(odd_names.words().list()), each(odd_names.words().list()), "z"]
  files = names.map(name => (name, hostile))
  result = check_with(files, "{each("", "-- ", "--limit 1 ")}{names.join(" ")}")
  if result.exit_code == 2 {
    expect result.stdout == "" and result.stderr.contains("./")
  } else {
    expect result.exit_code == 1
    expect result.stdout.ends_with("safeview: 0 clean, 3 with findings, 0 not checked.\n")
  }
}

test "a name is no reason to refuse unless it would be misread after --check" {
  (name, arguments) = each(
    ("--check", "--check a"),
    ("--windows-1252", "--windows-1252 --check a"),
    ("5", "--check --limit 5 a"),
    ("--", "--check a --"),
    ("--help", "--check -"),
    ("-", "--check --help"),
  )

  with_files([(name, ""), ("a", "")], () => { expect run_command(arguments).exit_code == 0 })
}

test "a viewer's own --check is left to it" {
  with_files([("-", "")], () => {
    Exec.only_scripts = true
    expect run_command("absent --check -").exit_code == 127
  })
}

test "a check is refused in a locale that isn't UTF-8" {
  with_files([("a", "")], () => {
    result = run_command("LC_ALL=en_US --check a")
    expect (result.exit_code, result.stdout) == (125, "")
    expect result.stderr.contains("the locale isn't UTF-8")
  })
}

test "a name can't add a line or act on the terminal" {
  result = check_with([("a\nb: clean\u{1b}c", "\u{0}")], "'a\nb: clean\u{1b}c' 'c\r\u{200b}'")
  expect result.stdout == """
    a<0A>b: clean<ESC>c:1: stray: <00>
        at: [HERE]
    a<0A>b: clean<ESC>c: found 1 stray
    c<0D><U+200B>: not checked
    safeview: 0 clean, 1 with findings, 1 not checked.

    """
  expect result.stderr == "safeview: can't check c<0D><U+200B>: no such file or folder\n"
}

test "a sequence that's slow to arrive is still one sequence" {
  with_files([], () => {
    process = start_command("--check -")
    process.type_text("a\u{1b}]0;")
    expect process.wait_for_exit(1h) is none
    process.type_text("x\u{7}b\r")
    expect process.wait_for_exit(1h) is none
    process.type_text("\n")
    process.close_input()
    expect process.wait_for_exit(1s) == 1 and process.stdout().contains("-: found 1 title\n")
  })
}

test "a terminal is asked nothing" {
  with_files([("a", "\u{1b}[6n")], () => {
    process = start_command("--check a", has_terminal: true)
    expect process.wait_for_exit(10ms) == 1 and not process.terminal_output().contains("\u{1b}")
  })
}

test "output that's lost is a failure" {
  with_files([], () => {
    process = start_command("--check -")
    process.close_output()
    process.close_input()
    expect process.wait_for_exit(1s) == 125 and process.stderr().contains("output was lost")
  })
}

test "a folder is checked depth first, in byte order" {
  files = [
    ("in/b.txt", "fine\n"),
    ("in/a/z.txt", "x\u{2066}y\n"),
    ("in/a.txt", "fine\n"),
    ("in/.note", "fine\n"),
    ("in/Z\u{202e}txt.csv", "fine\n"),
  ]

  result = check_with(files, "in")
  expect result.stdout == """
    in/.note: clean
    in/Z<U+202E>txt.csv: clean
    in/a/z.txt:1: direction: <U+2066>
        at: x[HERE]y
    in/a/z.txt: found 1 direction
    in/a.txt: clean
    in/b.txt: clean
    safeview: 4 clean, 1 with findings, 0 not checked.

    """
  expect (result.exit_code, result.stderr) == (1, "")
}

test "a folder's name is printed as it was given" {
  (given, printed) = each(("in/", "in/a"), ("./in", "./in/a"), (".", "./in/a"))
  expect check_with([("in/a", "")], given).stdout.starts_with("{printed}: clean\n")
}

test "names that aren't UTF-8 are in byte order too, and are spelled out" {
  with_files([("in/é", ""), ("in/z", "")], () => {
    main_host().run_function(() => io.save("in/{system.decode_file_name([0x80])}", ""))
    expect run_command("--check in").stdout
      .starts_with("in/z: clean\nin/<80>: clean\nin/é: clean\n")
  })
}

test "an empty folder adds nothing" {
  with_files([], () => {
    main_host().run_function(() => io.make_folders("in/empty"))
    expect run_command("--check in")
      == CommandResult { stdout: "safeview: 0 clean, 0 with findings, 0 not checked.\n" }
  })
}

test "a link is followed only if it's named" {
  with_files([("in/z", ""), ("out/a", "")], () => {
    main_host().run_function(() => {
      file_details.make_symlink("../out/a", "in/file")
      file_details.make_symlink("../out", "in/folder")
    })

    result = run_command("--check in in/file in/folder")
    expect result.exit_code == 125 and result.stderr.lines().size == 2
    expect result.stdout == """
      in/file: not checked
      in/folder: not checked
      in/z: clean
      in/file: clean
      in/folder/a: clean
      safeview: 3 clean, 0 with findings, 2 not checked.

      """
  })
}

test "a file or a folder that can't be read isn't checked, and the rest are" {
  with_files([("in/a", ""), ("in/b/c", ""), ("in/d", "")], () => {
    main_host().edit_disk(disk => disk.denied = ["in/a", "in/b"])
    result = run_command("--check in in/b")
    expect result.exit_code == 125 and result.stderr.contains("in/b: access is denied\n")
    expect result.stdout == """
      in/a: not checked
      in/b: not checked
      in/d: clean
      in/b: not checked
      safeview: 1 clean, 0 with findings, 3 not checked.

      """
  })
}

test "whichever call of the disk fails, what it was for isn't checked" {
  var unchecked = Set<Text>()
  for failing in 0..60 {
    with_files([("in/a", "a"), ("in/b/c", "c")], () => {
      main_host().edit_disk(disk => disk.failing_calls = [failing])
      result = run_command("--check in")
      if result.exit_code == 0 {
        expect result.stdout.starts_with("in/a: clean\nin/b/c: clean\nsafeview: 2 clean")
      } else {
        expect result.exit_code == 125 and result.stdout.ends_with(" 1 not checked.\n")
        unchecked.extend(
          result.stdout.lines().filter_map(line => "{try line.strip_suffix(": not checked")}")
        )
      }
    })
  }

  expect unchecked == Set.of(["in", "in/a", "in/b", "in/b/c"].map(name => "{name}"))
}

test "a story from Windows is clean only with --windows-1252" {
  story = concat([
    "The caf",
    [0xe9],
    " owner said ",
    [0x93, 'n', 'o', 0x94, ' ', 0x96],
    " it",
    [0x92, 's', ' ', 0x80],
    "5.\n",
  ])
  with_files([], () => {
    write_file("story.txt", story)
    expect run_command("--check --windows-1252 story.txt") == CommandResult {
      stdout: "story.txt: clean\nsafeview: 1 clean, 0 with findings, 0 not checked.\n",
    }

    expect run_command("--check --limit 0 story.txt") == CommandResult {
      exit_code: 1,
      stdout: "story.txt: found 5 stray (5 not listed)\nsafeview: 0 clean, 1 with findings, 0 not checked.\n",
    }
  })
}

test "one run checks a folder that has both Windows-1252 and UTF-8" {
  with_files([("in/c.txt", "naïve\n")], () => {
    write_file("in/a.txt", concat([
      "Ren",
      [0xe9],
      "e said \u{1b}]52;c;aGk=\u{7}",
      [0x93, 'n', 'o', 0x94],
      ".\n",
    ]))
    write_file("in/b.txt", concat([
      "Se",
      [0xf1],
      "or Mu",
      [0xf1],
      "oz paid ",
      [0xa3],
      "900\u{8}\u{8}\u{8}100 ",
      [0x97],
      " voil",
      [0xe0],
      ".\n",
    ]))
    result = run_command("--windows-1252 --check in")
    expect result.stdout == """
      in/a.txt:1: clipboard: <ESC>]52;c;aGk=<BEL>
          at: Renée said [HERE]“no”.
      in/a.txt: found 1 clipboard
      in/b.txt:1: overwrite: <08><08><08>
          at: Señor Muñoz paid £900[HERE]100 — voilà.
      in/b.txt: found 1 overwrite
      in/c.txt: clean
      safeview: 1 clean, 2 with findings, 0 not checked.

      """
    expect (result.exit_code, result.stderr) == (1, "")
  })
}

test "names and the quotes of sequences aren't read as Windows-1252" {
  with_files([("in/z", "")], () => {
    contents = concat([[0xe9], "\u{1b}]0;", [0xe9], "\u{7}"])
    main_host().run_function(() => io.save("in/{system.decode_file_name([0xe9])}", contents))
    expect run_command("--check --windows-1252 in").stdout
      .contains("in/<E9>:1: title: <ESC>]0;<E9><BEL>\n    at: é[HERE]\n")
  })
}
