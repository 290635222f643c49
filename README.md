# safeview

A text file can hold control codes that change your clipboard, make your terminal type, or hide
words from you. safeview lets you read a stranger's file in a terminal without those codes taking
effect. It was written for newsroom editors who open freelancers' files.

You can use it in two ways. You can **view** a file in your usual viewer, such as less, while
safeview filters what that viewer prints. Or you can **check** whole files and folders before you
open them.

It needs Linux and a UTF-8 terminal. Build it with `stet release -o out/safeview`.

## Viewing a file
Put `safeview` before the command that you'd normally use. It works with piped input too.

    out/safeview less -R README.md
    git log -p --color | out/safeview less -R

Paging and color work as usual. safeview passes on ordinary drawing and blocks the other control
sequences. It shows hidden text in black on yellow. When the viewer ends, it prints a report of its
findings, which are the things that it blocked or exposed, with the words around them.

This file tries to change your clipboard, and conceals the word "twice":

    $ printf 'He said \033]52;c;aGk=\007no.\nShe paid \033[8mtwice\033[m.\n' > hostile.txt
    $ out/safeview cat hostile.txt
    He said no.
    She paid twice.
    Blocked: clipboard access
      <ESC>]52;c;aGk=<BEL>
        at: He said [HERE]no. She paid twice.

    Exposed: text that was marked as concealed
      twice
        at: He said no. She paid [HERE].

    safeview: 2 things were blocked or exposed.

An invisible character, or one that changes the reading order, is spelled out as a marker such as
`<U+202E>`. There's no room for that while a viewer has taken over the screen, as less and vim do by
using the terminal's alternate screen. So on such a full-screen page, the character or the blank
beside it is highlighted instead, and the report spells it out.

## Checking files
`safeview --check PATH...` reads each file to its end, with no viewer, and says which lines are
wrong. This file uses backspaces to print 100 over 900:

    $ printf 'The mayor spoke.\nHe paid 900\b\b\b100.\n' > story.txt
    $ out/safeview --check story.txt
    story.txt:2: overwrite: <08><08><08>
        at: He paid 900[HERE]100.
    story.txt: found 1 overwrite
    safeview: 0 clean, 1 with findings, 0 not checked.

A path may be a folder, or `-` for standard input. To check everything that someone sent, name the
folder or write `--check ./*`. Don't write a bare `*`, since a file may be called `--help` or `-`.

## Options and exit codes
Options go before the viewer or the paths.

- `--limit N` sets how many findings of each kind are listed, in a report or for each file of a
  check. The default is 20, and the rest are counted. In a check, `--limit 0` leaves one line for
  each file.
- `--windows-1252` is for files that were saved in that encoding. Without it, each of their accents,
  curly quotes and dashes is shown as a stray byte, such as `<E9>`.

Here is some text from Windows:

    $ printf 'The caf\351 owner said \223no\224.\n' | out/safeview --windows-1252 cat
    The café owner said “no”.
    safeview: nothing suspicious was found.

When you view a file, the exit code is the viewer's, or 128 plus a signal's number. It's 2 for a
wrong option, 125 if safeview itself failed, 126 if the viewer can't be run and 127 if it wasn't
found.

A check exits with 125 if anything wasn't checked, output was lost or the locale was refused.
Otherwise it exits with 1 if anything was found, and with 0 if every file was clean. It exits with 2
if you gave no path or a wrong option, or if a name was refused.

## More about viewing
The report goes to standard error, so `2> report` saves it in a file.

A file can't erase or write over what was printed before its run, such as the last file's report. If
the viewer reaches for those rows, as `more -c` does, they're scrolled into your scrollback first.
So after a loop over files, look there for the earlier reports.

If the output isn't a terminal, as with `| tee log`, only text, styles, line ends and drawing within
a row pass. Each sequence that could reach another row, set a scrolling region or switch screens is
blocked and reported, even a viewer's own. So use cat there, and not less.

## More about checking
A folder stands for everything below it, dot files too, depth first and in byte order. A symbolic
link, pipe or device in it is "not checked", though one that you name is read. Anything that can't
be read to its end is "not checked" too, and the reason goes to standard error.

If an argument after `--check` would be taken as an option, `--` or standard input, and something in
the current folder has that very name, the check is refused.

Visible text passes, and so do colors, styles, `ESC(B`, tabs, vertical tabs, form feeds and line
ends. A line ends at a line feed, with any carriage returns just before it. A byte-order mark at the
start passes too, as does a joiner or a selector that shapes the character before it. Everything
else is a finding, even what a viewer would be allowed:

| Kind | What it is |
|-|-|
| `clipboard`, `title`, `link`, `palette`, `message` | a sequence for the clipboard, the window's title, a link or the terminal's colors, or another message for it |
| `question` | a sequence that asks the terminal for a reply, unless it's a viewer's routine test |
| `sequence` | any other complete one, such as drawing, another character set or a routine request |
| `concealed` | text that's marked as concealed |
| `color` | text that matches its background in a dark theme, or in that theme with black on white |
| `overwrite` | a backspace, or a carriage return that isn't part of a line's end |
| `direction`, `invisible` | characters that change the reading order, or can't be seen |
| `unfinished` | the ESC of a sequence that never ends |
| `stray` | any other control character, or a byte that isn't UTF-8 and isn't read as Windows-1252 |

Terminals differ on odd styles. So in a check and in viewing, a style passes only if it has at most
16 numbers, counting empty ones, of at most three digits each, and each color has all its numbers,
with only semicolons or only colons between them. `38:2::R:G:B` passes too. Any other changes no
style, and is a `sequence`.

## More about files from Windows
With `--windows-1252`, each byte of text that isn't part of a UTF-8 character is read in that
encoding, whether you view the file or check it. No file's encoding is guessed. Whatever is valid
UTF-8 is still read as UTF-8, even on the same line, so one run can check a folder that has both.

The five bytes that Windows-1252 leaves undefined, 81, 8D, 8F, 90 and 9D, are still stray. Its soft
hyphen is an invisible character and its no-break space is text, as they are in UTF-8.

Your terminal still has to be UTF-8. Files' names and the quotes of blocked sequences are still
spelled with markers, and your keys and piped input reach the viewer unchanged.

## What's proved
These rules are proved for every input. Each rests on some work that's only tested, which the next
section lists.

- **Nothing controls your terminal.** Whatever the viewer prints, standard output and standard error
  get only whole characters and whole sequences from a short list. None of them reaches the
  clipboard, asks for a reply, conceals text or overrides the reading order. That covers the
  report, all that a check prints and safeview's errors, and safeview has no other way to write
  there. The viewer's input, output and errors are never connected straight to your terminal. The
  exceptions are safeview's fixed questions to the terminal, its help and its message for a wrong
  option, which all come before the viewer starts, and the runtime's message if safeview crashes or
  runs out of open files.
- **A file can't type words or press Enter.** The viewer is sent only what your terminal sent, in
  order and at most once, and safeview's answers. Piped input is never read as keys. An answer is
  one sequence of numbers, of 20 bytes at most, with no words and no Enter. It's passed on only if
  the viewer was reading key by key when safeview last looked. Any visible character but a space
  cancels the answers that are still waiting for their time.
- **No text is swallowed.** All that's read from the viewer is handled. Less than 1,024 bytes are
  held back after each read, and none after a pause or at the end. A sequence is removed only if
  it's complete, within 1,024 bytes and on one line. Otherwise all that follows its ESC is treated
  as text. Every character of text is printed, apart from control characters, invisible ones and
  accents that are pointed out instead. Letters from j to x may become lines while the viewer is
  drawing boxes.
- **Text is visible.** Every character of the viewer's but a space is printed in two colors that are
  apart, and the terminal is left in the plain style. If your terminal has said what its colors are,
  colors that are apart already are left alone. If it hasn't, its default text and six hues are
  trusted on its default background.
- **Hidden characters are pointed out.** Outside a sequence, each character that changes the reading
  order is a finding, and its marker is printed in black on yellow. So is any other invisible
  character, a stray byte and the ESC of an unfinished sequence. The exceptions are joiners, emoji
  selectors, NUL and the byte-order mark. On a full-screen page a highlight takes the marker's
  place, and hidden characters that are next to each other may share one.
- **The report has what was found.** Each blocked sequence is a finding. A message for the terminal,
  such as one for the clipboard, is always blocked, unless it's a routine one of 7 bytes at most.
  Each character that colors or concealing would have hidden is a finding, apart from spaces,
  joiners, selectors and text in boxes. So is each letter that's shown as a line, unless a viewer
  has taken over the screen. The report quotes each finding, or else says that it left out some of
  that kind. It says that nothing suspicious was found only if there's no finding. Unless safeview
  itself fails first, the report is written, or else the exit code is 125 or a signal's.
- **A check calls a file clean only if it found nothing but text and styles.** A file gets its
  verdict only once it has been read to its end with no failure. It's clean only if each character
  is one that passes, as listed above, and each sequence is `ESC(B` or begins with `ESC[` and ends
  with `m`. As safeview reads those styles, no text but spaces is concealed, and its colors are
  apart in both themes, leaving aside bold and faint. **A clean file can still hide text if you open
  it without safeview,** in the ways listed under "What it can't do".
- **A check's exit code is 0 only if** each file that it tried was read and had no finding, and no
  output was lost. It changes no file, starts no viewer and doesn't touch the terminal's modes.
- **Windows-1252 is read only if you ask,** and all of the above holds for its characters too. None
  of them is a control character or changes the reading order. A byte is read that way only if it
  would otherwise be stray, so never in a UTF-8 character, unless a viewer's pause cuts that in two.

The proofs have three limits:
- They're about a model of your terminal, in src/permitted.stet and src/display.stet. It starts in
  the plain style, and follows which characters are printed and in what style, but not where. So no
  proof says that text stays on the screen once it's printed.
- Colors count as "apart" if they differ by about 36 steps of gray out of 255. Such text can still
  be hard to see, as `#262626` is on black. The 240 fixed colors are taken to be xterm's.
- safeview isn't proved never to crash, and the proofs of what's shown and reported are about runs
  in which it doesn't.

safeview also checks at run time that no control character is ever printed as text. That check is
what keeps a file's name or contents from adding a line to the output of `--check`.

## What's only tested
Tests cover each of the following, but no proof does.

- **Everyday use.** Paging and color work with less, more and vim in tmux. Keys, resizing, signals
  and piped input work on real pseudo-terminals. You get your terminal's modes and scrolling region
  back. The right locales are refused.
- **Answers and keys.** Answers are right and few, and they wait a tenth of a second, so that a
  pager gets none. All your keys reach the viewer, and the terminal's replies about its colors
  don't.
- **Pauses and endings.** safeview notices a viewer's pause, and reads what's left when the viewer
  exits. What has been found is reported even if safeview fails partway.
- **Colors and styles.** safeview reads a file's colors and styles, and your terminal's colors,
  correctly. The proofs about colors and concealing start from that reading. Only the forms of a
  style that are listed above pass, and a check's two themes have the right colors. An accent can be
  seen, though a real terminal draws it in the colors of the character before it.
- **Hidden characters.** In viewing and in a check, a joiner or a selector passes only where it
  shapes something, and an accent only where it can be seen. In viewing, a byte-order mark passes
  only at the start. Each marker has the right number. On a full-screen page, a highlight is in the
  right place, is still showing and changes no row's text.
- **The report.** The right sequences are findings, and the right ones are dropped as routine. The
  counts, the findings that are left out, the spelling of a sequence and the words around a finding
  are right. So are the start and end of a run of boxes, and lines that a sequence repeats.
- **Erased text.** Text that's erased before you could read it is quoted in the report. A row that
  you've just read isn't, and nor is more's prompt or a search on less's command line.
- **Earlier text and pipes.** What was printed before a run stays on the screen or in the
  scrollback, unchanged. Piped output has no sequence that could reach another row, and each such
  sequence is one finding.
- **Checks.** A harmless file is called clean. The kinds, line numbers, counts, order and words are
  right, and don't depend on how a file's bytes arrive. A check tries every path that you name and
  everything below a folder, opens no link, pipe or device that it finds, and notices a file that
  changes. It's refused if a name would be taken for something else.
- **Windows-1252.** Each byte stands for the right character. A file gives the same screen, and the
  same findings and words in a check, as it would in UTF-8. The option changes no output for a file
  that is UTF-8. A UTF-8 character that a viewer's pause cuts in two is reported, even with the
  option.

Highlights and the report of erased text rest on a model of the screen, which the tests compare with
tmux and another emulator.

## What it can't do
safeview isn't a sandbox, so the viewer runs with your rights. Its other limits follow, beginning
with those that you're likeliest to meet.

### Honest files can get findings
- safeview can't tell skipping from hiding. Lines that fly past unread, as after `50j` in less, may
  be reported as erased. A page that you've read and that's only drawn again, as in a search, isn't.
- It reports a long paragraph that vim covers with `@@@`, flags such as Scotland's, and a byte-order
  mark that isn't the first thing printed, as under `cat -n`.
- It reports less's first search if that's wider than the window, has a control character, or comes
  from `LESS` or a script and not from safeview's own command line.

### The viewer makes a difference
- safeview sees only what the viewer prints, so it can't expose what the viewer itself leaves out.
  For example, less applies a file's backspaces itself unless you give it `-U`. Use `--check` for
  that.
- `more` and `less -X` don't take over the screen, so they get markers, as cat does. They don't know
  that those make a line longer. So the top of a page may scroll away, and you have to look for it
  in your terminal's scrollback, and paging back may garble rows. Use plain `less` for such a file.

### Files from Windows can still look wrong
- A viewer that spells out their bytes itself, as less does, is left to do so. You still see its
  `<E9>` with `--windows-1252`, so use `cat` for such a file.
- Everyday Windows-1252 text can happen to form UTF-8, and is then garbled with no finding. `Spaß“`
  reads `Spaߓ`, and `É”` reads `ɔ`.
- With that option, if a viewer falls silent for a second inside a UTF-8 character, the start of it
  is shown as Windows-1252. Its last byte is then reported as stray, as in `Ã<A9>` for `é`.

### A check has limits of its own
- It can't know your theme, so text that matches only your own colors is called clean. So is text
  that only bold or faint makes hard to see, such as faint dark gray.
- It carries colors on from one line to the next, and plain `less -R` doesn't. So a clean file can
  be black on black there. Viewing it through safeview exposes that text.
- If another file is moved over one that's being checked, the verdict is still the old file's.
- Its memory doesn't grow with the file, but can with `--limit`: sequences with no words between
  them are all kept, up to the limit, until the words after them come. The findings of one long run
  of carriage returns are kept together too.

### Piped output can spoil the report
- With a slow pipe, the report doesn't wait for the output to reach your terminal. It may come in
  the middle of the text, in whatever colors and modes the file has set by then, even ones that hide
  it. The rest of the file can then scroll it away, or print a false verdict below it. Add `2>
  report` to keep it apart.
- A pipe is taken to be 80 columns wide and to start on a fresh line. If it's shown otherwise,
  drawing within a line can erase some of that line unreported.
- If a signal comes while nothing is reading the output, safeview is killed after 5 seconds, with no
  report. A signal never cuts off a write, since that could leave your terminal half a sequence.

### A carefully made file still has some tricks
- A file's own black on yellow looks just like a highlight, and can disguise one. The report still
  lists what was hidden.
- safeview counts on your scrollback. Enough lines, even blank ones, push text and earlier reports
  out of that unreported.
- It can't tell a viewer's boxes from a file's. Letters that are shown as lines, such as `┼o├` for
  "not", are reported unless a viewer has taken over the screen. So under `less -r` a file's go
  unreported, and so do those of a file that takes over the screen itself, under cat or `more`.
- It can't tell vim's ruler from figures such as `250,500 5%`. Those can be erased unreported on the
  page of a viewer that has taken over the screen, or of a file that has.
- A sequence that goes on for over 1,024 bytes is shown as text even in a full-screen viewer, where
  it can push rows off the page. Those that you hadn't read are quoted in the report.
- safeview can't tell a file's question from the viewer's own, so it answers only a viewer that
  waits: one that prints no text but spaces for a tenth of a second. `more` and `less -r` go on to
  print their prompt, and get no answer. But if one stalls for that long just after a question, as
  it may on a slow pipe or on a line of many megabytes, it takes the answer for keys. `less -R`
  passes no question on. A viewer that asks, goes on drawing and only then waits gets no answer.

### Your terminal may not be what safeview expects
- safeview can't know which characters your terminal drops. tmux loses some that are new in Unicode
  16, and the end of a long run of letters with joiners between them. Neither viewing nor a check
  reports that.
- A terminal that measures a character's width differently, draws differently or rewraps its lines
  after a resize can get out of step with safeview's model of the screen. A file can use that on
  purpose, to erase text unreported, as with U+0600 in tmux. safeview doesn't place the cursor
  itself after characters whose width terminals differ on, since joined letters and emoji must stay
  whole.
- If the terminal takes over a second to reply, the run is taken to start at the top left, below any
  earlier lines. Text before the cursor on its own row can then be written over, and a viewer that
  asks where the cursor is may be told the wrong place.
- safeview has only the locale's word that your terminal is UTF-8. It accepts one that names UTF-8,
  or is `C`, `POSIX` or unset. Any other, such as `en_US`, is refused with exit code 125: if your
  terminal really is UTF-8, set `LC_ALL=C.UTF-8`. A terminal that isn't, under a locale that's
  accepted, could take part of a letter such as `Ý` for a clipboard request.
- A terminal that gives no size is taken to have 80 columns and 24 rows. If it doesn't have those, a
  file can erase earlier lines or its own unreported, and can get its report printed over other
  text.
- On a terminal with no alternate screen, a file that asks for one can erase any text unreported,
  even an earlier report. vim's own ruler is also reported there if it's erased unread, as in a
  search.
