# safeview

Shows strangers' files in a terminal viewer without letting them touch your clipboard, type into
your terminal or hide text. It runs the viewer on a pseudo-terminal of its own, and passes on only
ordinary drawing and color. Hidden text is shown in black on yellow. When the viewer ends, it lists
what it blocked, with the words around it.

It needs Linux and a UTF-8 terminal. Build it with `stet release -o out/safeview`.

    out/safeview less -R README.md
    git log -p --color | out/safeview less -R

Here is a hostile file, and what you see of it:

    $ printf 'He said \033]52;c;aGk=\007no.\nShe paid \033[8mtwice\033[m.\n' | out/safeview cat
    He said no.
    She paid twice.
    Blocked: clipboard access
      <ESC>]52;c;aGk=<BEL>
        at: He said [HERE]no. She paid twice.

    Exposed: text that was marked as concealed
      twice
        at: He said no. She paid [HERE].

    safeview: 2 things were blocked or exposed.

An invisible character, or one that changes the reading order, is spelled out as a marker such as
`<U+202E>`. While a viewer has taken over the screen, as less and vim do, there's no room for that.
The character or the blank beside it is highlighted instead, so each row keeps its text, and the
report spells it out.

`more` and `less -X` don't take over the screen, so they get markers, as cat does. They don't know
that those make a line longer. So the top of a page may scroll away, and you have to look for it in
your terminal's scrollback, and paging back may garble rows. Use plain `less` for such a file.

The report goes to standard error, and lists 20 findings of each kind and counts the rest. For more,
put `--limit 1000` before the viewer. The exit code is the viewer's, or 128 plus a signal's number.
It's 2 for a wrong option, 125 if safeview itself failed, 126 if the viewer can't be run and 127 if
it wasn't found.

## What's proved
- Whatever the viewer prints, your terminal gets only whole characters and whole sequences from the
  short list in src/permitted.stet. None of them reaches the clipboard, asks for a reply, conceals
  text or overrides the reading order. The same goes for the report. The exceptions are safeview's
  own words: fixed questions to the terminal before the viewer starts, its help and its errors.
- After each read, less than 1,024 bytes of the viewer's output are held back. A sequence never takes
  text from a second line, and one that doesn't end takes only its ESC. That the rest is then shown
  is only tested.
- Every character but a space is printed in a style whose two colors are clearly apart. If your
  terminal hasn't said what its colors are, its default text and six hues are trusted on its default
  background. If it has, colors that are clearly visible are left alone. Reading the terminal's
  colors, looking up a color's shade and writing a style as bytes are only tested.
- An answer to a question is one sequence of numbers, of 20 bytes at most, with no words and no
  Enter. That it's the right answer, and is all that a file can send to the viewer, is only tested.

## What's only tested
- That paging and color work, with less and vim in tmux, and that keys, resizing, signals and piped
  input work on real pseudo-terminals.
- That the report has each finding and its words, and that invisible characters get their markers.
- That on a full-screen viewer's page, hidden characters are highlighted where they stand, and
  change no row's text.
- That text which is erased before you could read it is quoted in the report, and that a row you've
  just read isn't.

Those last two rest on a model of the screen, which is compared with another emulator. A terminal
that measures a character's width differently, or rewraps its lines after a resize, can get out of
step with it.

That no control character is ever printed as text is also checked at run time.

## What it can't do
- It sees only what the viewer prints, so it can't expose what the viewer itself leaves out. For
  example, less applies a file's backspaces itself unless you give it `-U`.
- It can't tell skipping from hiding. Lines that fly past unread, as after `50j` in less, may be
  reported as erased. A page that you've read and that's only drawn again, as in a search, isn't.
- A sequence that goes on for over 1,024 bytes is shown as text even in a full-screen viewer, where
  it can push rows off the page. Those that you hadn't read are quoted in the report.
- It isn't a sandbox. The viewer runs with your rights.
