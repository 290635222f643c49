// Takes the name of a property or a script in Unicode's tables.
fn all_in(name: Str) -> List<Char> {
  var found = List<Char>()
  for range in (unicode.property_ranges(name) else panic("Unicode has this name")).chunks(2) {
    for code in range[0]..=range[1] {
      found.push(Char.of(u32(code)) else panic("it isn't a surrogate"))
    }
  }

  found
}

// `previous` follows a letter, since it may be an accent itself.
fn is_marked(character: Char, previous: Char) -> Bool {
  var context = Context.new()
  for each in ['a', previous] { context.note_text(each, is_hidden: false) }
  treatment(character, context) is :mark(_)
}

// These are the format characters that have a shape, such as the Arabic number sign.
fn is_drawn_sign(character: Char) -> Bool {
  Int(character) is 0x600..=0x605 | 0x6dd | 0x70f | 0x890 | 0x891 | 0x8e2 | 0x110bd | 0x110cd
}

test "every code point that has no shape is marked" {
  for character in all_in(each("Cf", "Cn", "Zl", "Zp", "Default_Ignorable_Code_Point")) {
    expect is_marked(character, 'a') != is_drawn_sign(character)
  }
}

test "writing that needs no joiners or selectors can't hide any" {
  emoji = Set.of(all_in("Emoji"))
  name = each("Latin", "Greek", "Cyrillic", "Han", "Hiragana", "Hangul", "Zs", "Quotation_Mark")
  for base in all_in(name).filter(base => not emoji.has(base)) {
    for hidden in "\u{200c}\u{200d}\u{fe0e}\u{fe0f}".chars { expect is_marked(hidden, base) }
  }
}

test "writing that needs them keeps them" {
  (name, needed) = each(
    ("Arabic", "\u{200c}\u{200d}"),
    ("Devanagari", "\u{200c}\u{200d}"),
    ("Malayalam", "\u{200c}\u{200d}"),
    ("Sinhala", "\u{200c}\u{200d}"),
    ("Emoji", "\u{fe0e}\u{fe0f}"),
    ("Emoji_Presentation", "\u{200d}"),
  )

  for base in all_in(name).filter(base => not unicode.is_default_ignorable(base)) {
    for character in needed.chars { expect not is_marked(character, base) }
  }
}
