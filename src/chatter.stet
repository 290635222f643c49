// Recognizes what viewers themselves print and at once erase, which isn't worth reporting. A file
// that imitates it can hide only these fixed notices, or what the editor has just typed.

const notices: List<Text> = [
  ":",
  "(END)",
  "...skipping...",
  "...back 1 page",
  "Calculating line numbers... (interrupt to abort)",
  "▽",  // vim measures this character as it starts, and echoes keys as the next two.
  "~@k",
  "^[",
]

const remembered_bytes = 256

// The latest keys, spelled as less echoes them.
pub type Chatter { typed: Text = "" }

pub fn Chatter.new() -> Chatter { Chatter {} }

pub fn Chatter.note_keys(edit self, keys: [u8]) {
  for key in keys.utf8_lossy().chars {
    match key {
      '\u{1b}' => @typed.add("ESC")
      '\u{0}'..='\u{1f}' => @typed.add("^{Char(u8(Int(key) + 64))}")
      else => @typed.push_char(key)
    }
  }

  @typed = copy @typed.last_bytes(remembered_bytes)
}

pub fn Chatter.explains(self, erased: Str) -> Bool {
  notices.has(erased) or @typed.contains(erased.trim_prefix(":"))
}
