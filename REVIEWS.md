# Reviews

## 2027-01-08, at a2bd139
I tried the built program with cat, less 590, more 2.38.1 and vim in tmux 3.3a, and `--check` on odd
names, pipes, deep and huge folders, changing files and its own output. These found nothing:
- 1,500 random streams on terminals of 1 to 80 columns, half of them with resizes. None crashed it or
  got a forbidden sequence through.
- 400 random Windows-1252 files. Each gave just the screen, report and check of its UTF-8 copy.
- 14 kinds of flood, of 5 MB each. None took 3 seconds.

### Bugs, worst first
**1. A check calls a file clean though its text is concealed.**

    printf 'She paid \033[38;2:0;200;0;8mtwice\033[m.\n' > a.txt
    printf 'She paid \033[8m\033[%s0mtwice\033[m.\n' "$(printf '0;%.0s' $(seq 40))" > b.txt
    safeview --check a.txt b.txt

Both should have a finding (rule 11). Under plain `cat` or `less -R`, tmux marks "twice" as concealed
in both, as `tmux capture-pane -p -e` shows. The check calls both clean. It does the same with
`58;2:0;0;0;8` as the first file's numbers, or with 81 zeros as the second file's reset, and tmux
conceals those too. Viewing through safeview does show the word.

**2. Erased text goes unreported if the output is piped, or the terminal replies late.** In an 80 by
24 tmux window:

    printf 'SECRET 900\n\033[23;1HThe total was 100.\033[K\n' > a.txt
    seq 40; safeview cat a.txt | tee log

The report should quote `SECRET 900` (rule 8, whose exceptions don't cover this), as it does without
`| tee log`. The line is gone from the screen and the scrollback, and the report says "nothing
suspicious was found". The same happens with no pipe if the terminal's replies take 1.2 seconds, as
they may over a slow link.

**3. README.md's recipe for scripts passes a hostile file that's named `-`.**

    printf 'He said \033]52;c;aGk=\007no.\n' > ./-
    safeview --check -- * < /dev/null

README.md gives this command as the safe way to check strangers' names, so it shouldn't exit with 0
while one of those files is unread (rule 11). It reads standard input, prints `-: clean` and exits
with 0. `safeview --check .` finds the clipboard request.

**4. A file that's replaced during its check is called clean.** Start `safeview --check story.txt`
on 100 MB of honest text, and 0.4 seconds later `mv` a file with a clipboard request over it, as rsync
would. It should be "not checked", as it is if it's cut short: by NOTES.md, that's the answer for a
file whose size or time changes while it's being read. After the move, it prints `story.txt: clean`
and exits with 0.

**5. Reading any file to its end in `more` gives a false finding.**

    echo 'The mayor spoke.' > a.txt
    safeview more a.txt     # wait, and then press q

It should say that nothing was found, since a viewer's own notices aren't reported (NOTES.md). It
reports `--More--` as erased, and "1 thing was blocked or exposed". So does a longer file that's paged
to its end, though not under `more -e`. `less -p 30 FILE` likewise gets its own `/30` reported.

### For the owner to decide
These follow the ticket, README.md or NOTES.md, but I saw each, and each could hurt an editor.
- **`--windows-1252` garbles everyday French and German, and calls it clean.** Its bytes happen to form
  UTF-8. `« la vérité »`, with the no-break spaces that French uses, reads `« la vérit頻`. `Spaß“` reads
  `Spaߓ`, `José…”` reads `Jos酔` and `JOSÉ’S` reads `JOSɒS`. Nothing tells the editor that a line was
  read in both encodings.
- **Barely visible text isn't a finding,** in a viewer or a check: gray `#262626` on black, or yellow
  `#ffff5f` on white. A check also passes `ESC[2;38;5;237m`, a dark gray that's faint too, and
  `ESC[1;107m`, which is white on white where bold brightens the default color.
- **A file can still erase text unreported** under `safeview cat`, as README.md admits. In tmux,
  `x`, six U+0600, `SECRET`, `ESC[8G` and six spaces lose the word. A file that takes over the screen
  loses `250,500 5%`. Both get "nothing suspicious was found".
- **So does what less hides or passes on.** `900\b\b\b100` under `less -R`, and `ESC(0not` under
  `less -r`, get no finding. Only `--check` finds them.
- **A second's silence inside a UTF-8 character** shows `cafÃ<A9>` with `--windows-1252`. That's the
  open question in NOTES.md. It's reported, so it misleads no one into trusting the text.
