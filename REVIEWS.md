# Reviews

## 2027-01-08, at a2bd139
I tried the built program with cat, less 590, more 2.38.1 and vim in tmux 3.3a, and `--check` on odd
names, pipes, deep and huge folders, changing files and its own output. These found nothing:
- 1,500 random streams on terminals of 1 to 80 columns, half of them with resizes. None crashed it or
  got a forbidden sequence through.
- 400 random Windows-1252 files. Each gave just the screen, report and check of its UTF-8 copy.
- 14 kinds of flood, of 5 MB each. None took 3 seconds.

### Bugs, worst first
**1. A check calls a file clean though its text is concealed.**

    printf 'She paid \033[38;2:0;200;0;8mtwice\033[m.\n' > a.txt
    printf 'She paid \033[8m\033[%s0mtwice\033[m.\n' "$(printf '0;%.0s' $(seq 40))" > b.txt
    safeview --check a.txt b.txt

Both should have a finding (rule 11). Under plain `cat` or `less -R`, tmux marks "twice" as concealed
in both, as `tmux capture-pane -p -e` shows. The check calls both clean. It does the same with
`58;2:0;0;0;8` as the first file's numbers, or with 81 zeros as the second file's reset, and tmux
conceals those too. Viewing through safeview does show the word.

**2. Erased text goes unreported if the output is piped, or the terminal replies late.** In an 80 by
24 tmux window:

    printf 'SECRET 900\n\033[23;1HThe total was 100.\033[K\n' > a.txt
    seq 40; safeview cat a.txt | tee log

The report should quote `SECRET 900` (rule 8, whose exceptions don't cover this), as it does without
`| tee log`. The line is gone from the screen and the scrollback, and the report says "nothing
suspicious was found". The same happens with no pipe if the terminal's replies take 1.2 seconds, as
they may over a slow link.

**3. README.md's recipe for scripts passes a hostile file that's named `-`.**

    printf 'He said \033]52;c;aGk=\007no.\n' > ./-
    safeview --check -- * < /dev/null

README.md gives this command as the safe way to check strangers' names, so it shouldn't exit with 0
while one of those files is unread (rule 11). It reads standard input, prints `-: clean` and exits
with 0. `safeview --check .` finds the clipboard request.

**4. A file that's replaced during its check is called clean.** Start `safeview --check story.txt`
on 100 MB of honest text, and 0.4 seconds later `mv` a file with a clipboard request over it, as rsync
would. It should be "not checked", as it is if it's cut short: by NOTES.md, that's the answer for a
file whose size or time changes while it's being read. After the move, it prints `story.txt: clean`
and exits with 0.

**5. Reading any file to its end in `more` gives a false finding.**

    echo 'The mayor spoke.' > a.txt
    safeview more a.txt     # wait, and then press q

It should say that nothing was found, since a viewer's own notices aren't reported (NOTES.md). It
reports `--More--` as erased, and "1 thing was blocked or exposed". So does a longer file that's paged
to its end, though not under `more -e`. `less -p 30 FILE` likewise gets its own `/30` reported.

### For the owner to decide
These follow the ticket, README.md or NOTES.md, but I saw each, and each could hurt an editor.
- **`--windows-1252` garbles everyday French and German, and calls it clean.** Its bytes happen to form
  UTF-8. `« la vérité »`, with the no-break spaces that French uses, reads `« la vérit頻`. `Spaß“` reads
  `Spaߓ`, `José…”` reads `Jos酔` and `JOSÉ’S` reads `JOSɒS`. Nothing tells the editor that a line was
  read in both encodings.
- **Barely visible text isn't a finding,** in a viewer or a check: gray `#262626` on black, or yellow
  `#ffff5f` on white. A check also passes `ESC[2;38;5;237m`, a dark gray that's faint too, and
  `ESC[1;107m`, which is white on white where bold brightens the default color.
- **A file can still erase text unreported** under `safeview cat`, as README.md admits. In tmux,
  `x`, six U+0600, `SECRET`, `ESC[8G` and six spaces lose the word. A file that takes over the screen
  loses `250,500 5%`. Both get "nothing suspicious was found".
- **So does what less hides or passes on.** `900\b\b\b100` under `less -R`, and `ESC(0not` under
  `less -r`, get no finding. Only `--check` finds them.
- **A second's silence inside a UTF-8 character** shows `cafÃ<A9>` with `--windows-1252`. That's the
  open question in NOTES.md. It's reported, so it misleads no one into trusting the text.

## 2027-01-08, at 8d1c086
The code is unchanged, so the bugs above still stand. I looked where that review didn't: one run after
another, safeview inside or piped into itself, other window sizes, and the admitted gaps that it left
untried. tmux 3.3a was again the only real terminal. These found no bug:
- 3,000 random streams of text and drawing, in tmux. Every letter ended up on the screen, in the
  scrollback or in the report.
- Honest prose in 11 languages, and emoji, under cat, less and vim, with and without safeview.
- less's jumps, help, filter and follow mode, git's pager, watch, `tail -f`, jq and sqlite3.
- A 330 KB paste into vim, odd arguments and names for a viewer, xargs, and starting in the background.
- Checks of 50 MB of random bytes and 200 MB of NULs, which took 4 and 17 seconds.

### Bugs, worst first
**1. A file can erase the previous file's text and report, and nothing is reported.**

    printf 'SECRET \033]52;c;aGk=\007900\n' > a.txt
    printf '\033[6A\033[JThe mayor spoke.\n' > b.txt
    for f in a.txt b.txt; do safeview cat $f; done

The editor should get to see the clipboard request, or at least be told that lines were erased (rules
6 and 8). `safeview cat a.txt b.txt` reports both. After the loop, all that's left on the screen or in
the scrollback is `The mayor spoke.` and `safeview: nothing suspicious was found.`

**2. With piped output, a file can wipe out its own report and leave the terminal broken.** In an 80 by
40 tmux window:

    printf 'He said \033]52;c;aGk=\007no.\n\033[1;24r\033[99H' > a.txt
    safeview cat a.txt | tee log
    seq 5

The report should be readable, and the terminal as it was (rules 6 and 7), as they are without
`| tee log`. In all of 20 runs, tmux was left scrolling only rows 1 to 24, with the prompt below them,
so the output of a later command such as `seq 5` is lost. In 18 of them the report's lines were printed
over each other, leaving only `$ feview: 1 thing was blocked or exposed.` The same happens with no pipe
on a terminal that gives no size (`stty rows 0 cols 0`).

**3. A file can get its report printed over older text.** In an 80 by 24 tmux window:

    printf '\033[HHe said \033]52;c;aGk=\007no.\n' > a.txt; echo Fine. > ok.txt; clear
    for i in $(seq 6); do safeview cat ok.txt; done
    safeview cat a.txt

The report should have lines of its own, so that it shows just what was blocked and the words around it
(rule 6). It's mixed with the old text at the top of the window, as in
`<ESC>]52;c;aGk=<BEL>icious was found.` An old "nothing suspicious was found" stands whole inside it,
and another is the lowest verdict on the screen.

### For the owner to decide
These follow README.md or NOTES.md, but I saw each, and each could hurt an editor.
- **Text can vanish in tmux with no sequence at all, and even `--check` calls it clean.** Of 14 Hebrew
  letters with U+200D between them, only the first four are kept. `Total 1` and three U+1CCF0, an
  outlined zero from Unicode 16, reads `Total 1`. Under cat and plain less, nothing is reported.
- **A file alone can type into `less -r`,** with no slow pipe. Given `ESC[18t` and then a line of five
  million `x`, less took the answer for commands, and ended at `No next tag  (press RETURN)`. The report
  lists the question only among the routine "harmless questions". A line of one million didn't do it.
- **A clean file can be black on black under plain `less -R`,** with ordinary colors: `ESC[47m`, a line
  feed, and `ESC[30mSECRET`. A check carries the white background on to the next line, and less doesn't.
  Viewing through safeview exposes the word.
- **Blank lines can push text out of the scrollback.** `SECRET 900`, 2,100 line feeds, `ESC[H` and an
  honest line leave only that line, with tmux's default history. Under cat, nothing is reported.
- **Without an alternate screen, text can be erased unreported.** With tmux's `alternate-screen off`,
  `ESC[?1049h`, `ESC[A`, `ESC[2K` and `ESC[?1049l` erase the line above, and "nothing suspicious was
  found".
- **Honest files get findings,** which may teach an editor to ignore them. Just opening a story with
  long paragraphs in vim reports the row under `@@@` as erased. A file's byte-order mark is reported
  under `cat -n`, or if it's cat's second file. So is the emoji for Scotland's flag.
