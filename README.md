# safeview

Shows strangers' files in a terminal viewer without letting them control the terminal.
