// Turns safeview's own lines, whether of a report, a check or an error, into bytes for the
// terminal.
import ./display { codes, display_after }
import ./ink { Ink }
import ./output { Output }
import ./permitted { is_safe }

// Takes lines that have no control characters.
pub fn render(texts: [Text]) -> List<u8> {
  claim is_safe(result)
  claim codes(display_after(result).glyphs) == characters_of(texts)

  var output = Output.new()
  ink = Ink.plain()
  for at, line in texts {
    invariant output.is_all_untaken() and codes(output.glyphs()) == characters_of(texts[..at])

    for character in line.chars {
      invariant codes(output.glyphs()) + utf8_chars(_rest)
        == characters_of(texts[..at]) + utf8_chars(line)

      output.print(character, ink)
    }

    output.draw(:control(:line_feed))
  }

  output.take_bytes()
}

pub spec fn characters_of(texts: [Text]) -> [Int] { texts.flat_map(text => utf8_chars(text)) }
