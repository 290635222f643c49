# Notes

## Open questions
None.

## Rules that must always hold
1. Only complete, permitted control sequences reach my terminal, and removing one never lets its
   neighbors form another. So no file can touch my clipboard. That covers the report and all that a
   check prints. The exception is a terminal that isn't UTF-8, though its locale is accepted.
2. A file can't make my terminal type. safeview answers harmless questions itself, and an answer
   never has a file's words or presses Enter. Only a viewer that waits is answered, so a question in
   a file never reaches more or less as keys, however their output is divided into reads. The
   exception is a pager that stalls for a tenth of a second between the question and its next text.
3. A sequence that never ends can't swallow unlimited text.
4. Text whose color matches its background, or that's marked as concealed, is always made visible.
   A style in any form but those in README.md changes nothing and is a finding, in a check too.
5. A character that reverses the reading order is always pointed out, and never obeyed.
6. Afterward I see what was blocked and the words around it. The exception is a signal while nothing
   is reading the output. A signal never cuts off a write, since rule 1 outranks this one.
7. Ordinary paging and color still work, and I get my terminal back as it was. No scrolling region
   is left set, even if the terminal gives no size or the wrong one.
8. Erasing passes as ordinary drawing, but words that are erased before I've had any chance to read
   them are quoted in the report. This holds where the terminal has the size that safeview takes it
   for, and measures characters as safeview does. The exception is a row that's just like a viewer's
   own, such as a ruler on the page of a viewer that has taken over the screen.
9. Pointing out a hidden character never costs me any other text on a full-screen viewer's page.
   The exception is a sequence of over 1,024 bytes, which is shown as text there too, since rule 3
   outranks this one.
10. Unless a viewer has taken over the screen, every letter that's shown as a line is a finding.
11. No file can erase or write over earlier text, which is a report or anything else that was before
    the cursor when its run began. It's still on the screen or in the scrollback afterward. This
    holds on a terminal that gives its size, replies in time and has an alternate screen.
12. Output that isn't a terminal has no sequence that could reach or change another row, set a
    scrolling region or switch screens. Each one that the viewer prints is one finding.
13. A check calls a file clean only if all of it was read, and it has nothing but visible text and
    what README.md says passes. Exit code 0 means that every file was clean, and never that a file's
    name, even a broken link's, was taken for an option, `--` or standard input.
14. A file's findings in a check depend only on its bytes: not on my terminal, the files before it,
    or how its bytes arrive.
15. No file's contents or name can add a line of its own to what a check prints.
16. A check starts no viewer, changes no file and asks the terminal nothing. It never opens a link,
    a pipe or a device that it finds in a folder.
17. A byte is read as Windows-1252 only with `--windows-1252`, and only if it isn't part of a UTF-8
    character. It then reads just as it would if it had been saved as UTF-8. The exception is a
    UTF-8 character that a viewer's pause cuts in two: its start is shown as Windows-1252, and its
    last byte is a `stray` finding.

## Other rules of viewing
### What's shown
- A blocked sequence leaves no mark on the screen, so the viewer's layout is kept.
- Links, titles, mouse reports and cursor shapes never reach the terminal. Requests that ordinary
  viewers make are named in one line of the report, and don't count as suspicious.
- `ESC [ I`, which asks for the next tab stop, is blocked, since some terminals ignore it.
- A sequence is given up on at any control character, or when the viewer has been silent for a
  second. It's then shown as `<ESC>`, or its highlight, and its text.
- On a full-screen page, a hidden character's highlight is on the character before it. At the start
  of a row, or within two columns after a character from U+0900 on, such as an emoji, it's on the
  cell after, even a blank one, unless the row is full. One that takes up room, such as a soft
  hyphen, becomes a highlighted blank of its width. Control characters and stray bytes take up none.
- An accent, or any other character of no width, counts as invisible unless it follows a character
  or a space in visible colors. So do those past 16 bytes on one character.
- One joiner is let through after an emoji or in a script that uses them, such as Arabic or those of
  India, and one emoji selector after an emoji. Code points that Unicode 17 hasn't assigned count as
  invisible. A byte-order mark at the start, and NUL bytes, are dropped without a report.
- A Windows-1252 letter that could begin a UTF-8 character, such as `é`, is shown only once a later
  byte settles it, or the viewer has ended or been silent for a second. After such a silence it's
  new text, which doesn't count as read yet.
- While the viewer has asked for the character set that draws boxes, the letters j to n, q and t to
  x are shown as lines. A run in that set goes on until any text, space or move of the cursor comes
  outside it, or the screen is taken over. A repeated line is quoted as its letter. Past 1,024 bytes
  a run is continued in another finding, as concealed text is.
- With wrapping turned off, a long line wraps anyway, so that its end isn't lost.
- Resizing the window undoes the viewer's scrolling region, on any terminal.

### Colors
- Nearly equal colors count as matching: 3, 4 and 2 times their differences in red, green and blue
  add up to less than 320. Spaces in matching colors aren't reported.
- The terminal gets a second to say what its colors are. Those that it doesn't give are taken to be
  a dark theme's, and are replaced by fixed colors wherever the pair could otherwise match
  unnoticed. If it hasn't replied when the run ends, it gets another second, so that the shell isn't
  typed at.
- Blinking and underline colors are dropped. So is faint, except in the default colors, and so is
  bold in the default color on any other background.

### Erased and earlier text
- Text counts as read once a key is pressed, the window is resized or the viewer has been silent for
  a second. Text that scrolls into the scrollback isn't erased. Typing ahead of a slow viewer can
  get a page reported that was only skipped.
- A row that was on the screen when the screen last counted as read isn't reported if the same words
  are drawn again and erased, in any colors, at any place and with any spacing between them. Any
  other difference makes a row new, even an accent, a hidden character or a space inside a word.
  Drawing a row twice doesn't make it read. Only about 64 bytes of the accents and markers on one
  character are compared and quoted.
- A viewer's own notices and echoes of keys aren't reported as erased, even where they share a row,
  as when less changes files or a search is repeated. A ruler is let off with them on a full-screen
  page, including when the viewer leaves it. On any page, so is the doubled character with which vim
  wraps a line, and less's echo of `+/word`, `-p word` or `+50`, if that's all that the row has and
  the argument comes after one that ends in `less`.
- Earlier text stays where it is until the viewer does something that could reach it, such as moving
  up to it, clearing the screen or setting a scrolling region. Scrolling it away isn't a finding.
  - After a resize, or if the terminal hasn't said where its cursor is, all that's above the cursor
    counts as earlier text, and any move to a row could reach it.
  - If the run begins partway along a row, a viewer that would draw over the start of that row gets
    the next row instead.
  - While it's on the screen, a long line is broken with a line end if the viewer has printed a
    character that a terminal might drop or join. That's any but the usual ones of Latin, Greek,
    Cyrillic, Chinese, Japanese and Korean, punctuation and boxes.
  - Leaving the alternate screen for one with earlier text undoes the viewer's scrolling region.

### Answers, pipes and the end of a run
- Questions about status, identity, the cursor's position and the window's size are answered in
  order, and only to a viewer that reads key by key.
  - An answer goes once it has waited a tenth of a second, at the viewer's next silence of a
    hundredth, unless that's partway through a sequence. Writing to a slow terminal isn't waiting.
  - Any text but spaces cancels the answers that are waiting, and so does whatever gets a marker.
    Those questions count as routine.
  - There are 16 answers between keys or pauses, not counting canceled ones. A question that finds
    all 16 taken is reported.
- Piped input is the viewer's data, and keys then come from the terminal.
- If the output isn't a terminal, the viewer gets 80 columns, 24 rows and no keys, and its lines end
  with CR LF. `ESC D`, `ESC E` and restoring the cursor count as reaching another row there, and
  saving the cursor doesn't. If a list of modes switches screens, its other modes still pass.
- The report begins below all of the viewer's text that's still on the screen.
- If safeview fails partway, as when its output is cut off by `| head`, what it has found so far is
  reported before the error. If that's nothing, there's only the error.
- Ctrl-Z doesn't suspend the viewer. When the viewer exits, so does safeview, even if the viewer
  left other processes running.

## Other rules of a check
- A byte-order mark passes only as a file's very first character. Any other is `invisible`.
- Bold text is also `color` if the bright version of its color matches its background in either
  theme, as on a terminal that has said what its colors are.
- Only a line feed begins a line. A tab, a vertical tab or a form feed is quoted as a space.
  Concealing carries on from one line to the next, as colors do.
- The bell's marker is `<BEL>`. Every invisible character in a name gets a marker, even a joiner
  that would pass in text, and so does a byte that isn't UTF-8.
- A file whose size or time changes while it's being read is "not checked", unless it's standard
  input. If a read fails, a sequence or a line end that it cut short isn't a finding.
- A folder has a line of its own only if it can't be read, so an empty one adds nothing. A path
  that's named twice is checked twice, and a second `-` gets what's left of standard input.
- If output is lost, the check stops there.
- The number after `--limit` is never taken for a file's name. If looking for a name in the current
  folder fails, the exit code is 125, unless I may not look in that folder at all.

## Another rule of both
- The locale is the first of `LC_ALL`, `LC_CTYPE` and `LANG` that isn't empty.
