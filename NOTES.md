# Notes

## Open questions
- **Is erasing text a way of hiding it?** The spec says both that a file can't hide text and that
  ordinary drawing passes, and a relay can't tell a file's cursor movement from its viewer's. So the
  drawing passes, and text that's erased before the editor could read it is quoted in the report.
- **How close do colors have to be to match?** One step apart hides text as well as equal colors do,
  so colors that are nearly the same count too.

## Rules that must always hold
1. Only complete, permitted control sequences reach my terminal, and removing one never lets its
   neighbors form another. So no file can touch my clipboard.
2. A file can't make my terminal type. The relay answers harmless questions itself, and an answer
   never has a file's words or presses Enter.
3. A sequence that never ends can't swallow unlimited text.
4. Text whose color matches its background, or that's marked as concealed, is always made visible.
5. A character that reverses the reading order is shown to me, and never obeyed.
6. Afterward I see what was blocked and the words around it, and that report is safe to print.
7. Ordinary paging and color still work, and I get my terminal back as it was.
