// Chooses the style that text is really drawn in, so that it never matches its background.
import ./findings { Kind }
import ./palette { Palette, dark_theme, light_theme }
import ./styles { Color, Pen, Rgb, Style }

pub type Ink {
  pub readonly palette: Palette,
  pub readonly pen: Pen,
  pub readonly text_style: Style,  // for every character but a space
  pub readonly space_style: Style,
  pub readonly exposes: Kind?,  // how the pen would have hidden text, if it would have
}
  claim is_visible(@palette, @text_style)

// No theme changes these two colors, which are black and yellow.
pub const highlight = Style { foreground: :indexed(16), background: :indexed(226) }

// How far apart two colors have to be. This is about 36 steps of gray, out of 255.
const min_distance = 320

pub fn Ink.new(palette: Palette, pen: Pen) -> Ink {
  claim result.pen == pen and result.palette == palette
  claim if pen.is_concealed { result.exposes == :concealed }

  // Text keeps its colors if the terminal has told us its own, unless they'd hide it.
  claim if palette.is_complete() and result.exposes is none {
    result.text_style.foreground == pen.style.foreground
      and result.text_style.background == pen.style.background
  }

  claim if palette.is_complete() and not pen.is_concealed and is_visible(palette, pen.style) {
    result.exposes is none and result.text_style == pen.style
  }

  var style = with_certain_brightness(pen.style)
  if not is_left_to_theme(palette, style) {
    style.foreground = palette.certain(style.foreground, :foreground)
    style.background = palette.certain(style.background, :background)
  }

  exposes: Kind? = if pen.is_concealed {
    :concealed
  } else if has_matching_colors(palette, style) {
    :matching_colors
  } else {
    none
  }

  text_style = if exposes is none { style } else { highlight }
  Ink { palette, pen, text_style, space_style: style, exposes }
}

pub fn Ink.plain() -> Ink { Ink.new(Palette {}, Pen {}) }

// Returns how the pen would hide text in either of the themes that a check tries.
pub fn hiding_in_either_theme(pen: Pen) -> Kind? {
  claim if result is none { is_visible_in_both_themes(pen) }

  Ink.new(dark_theme, pen).exposes else Ink.new(light_theme, pen).exposes
}

// Terminals differ on what color faint text is, and bold text of the default color. So those are
// only kept where the theme chose both colors.
fn with_certain_brightness(style: Style) -> Style {
  is_default_text = style.foreground is :default
  is_default_background = style.background is :default
  Style {
    ..style,
    faint: style.faint and is_default_text and is_default_background,
    bold: style.bold and (is_default_background or not is_default_text),
  }
}

// A theme makes its own text color and its six hues readable on its own background. That's relied
// on only if the terminal hasn't said what they are.
fn is_left_to_theme(palette: Palette, style: Style) -> Bool {
  style.background is :default
    and style.foreground is :default | :indexed(1..=6 | 9..=14)
    and (palette.shade(style.foreground, :foreground) is none or palette.background is none)
}

fn has_matching_colors(palette: Palette, style: Style) -> Bool {
  (text, behind) = (style.foreground, style.background)

  // Some terminals draw bold text in the bright version of its color.
  are_close(palette, text, behind)
    or style.bold and are_close(palette, brightened(text), behind)
    or style.bold and style.reverse and are_close(palette, text, brightened(behind))
}

fn brightened(color: Color) -> Color {
  if color is :indexed(index) and index < 8 { :indexed(index + 8) } else { color }
}

fn are_close(palette: Palette, foreground: Color, background: Color) -> Bool {
  a = palette.shade(foreground, :foreground) else return false
  b = palette.shade(background, :background) else return false
  3 * gap(a.red, b.red) + 4 * gap(a.green, b.green) + 2 * gap(a.blue, b.blue) < min_distance
}

fn gap(a: u8, b: u8) -> Int { (Int(a) - b).abs() }

// Text is never drawn in its background's color, or in one that's within 35 steps of it in red, in
// green and in blue, even if bold brightens it.
pub proof fn text_never_matches_its_background(ink: Ink, is_brightened: Bool) {
  spec style = ink.text_style
  spec color = if is_brightened and style.bold {
    bright(style.foreground)
  } else {
    style.foreground
  }

  claim style.foreground != style.background or style.foreground is :default
  claim if ink.palette.shade(color, :foreground) is some(a)
      and ink.palette.shade(style.background, :background) is some(b) {
    (Int(a.red) - b.red).abs() > 35
      or (Int(a.green) - b.green).abs() > 35
      or (Int(a.blue) - b.blue).abs() > 35
  }
}

pub spec fn is_visible(palette: Palette, style: Style) -> Bool {
  (text, behind) = (style.foreground, style.background)
  are_apart(palette, text, behind)
    and (not style.bold or are_apart(palette, bright(text), behind))
    and (not (style.bold and style.reverse) or are_apart(palette, text, bright(behind)))
    and (not style.faint or text is :default and behind is :default)
    and (not (style.bold and text is :default) or behind is :default)
}

pub spec fn is_visible_in_both_themes(pen: Pen) -> Bool {
  (text, behind) = (pen.style.foreground, pen.style.background)
  not pen.is_concealed
    and are_apart(dark_theme, text, behind)
    and are_apart(light_theme, text, behind)
}

spec fn bright(color: Color) -> Color {
  match color {
    :indexed(index) if index <= 7 => :indexed(index + 8)
    else => color
  }
}

spec fn are_apart(palette: Palette, text: Color, behind: Color) -> Bool {
  match (palette.shade(text, :foreground), palette.shade(behind, :background)) {
    (some(a), some(b)) => distance(a, b) >= 320
    else => behind is :default and text is :default | :indexed(1..=6 | 9..=14)
  }
}

spec fn distance(a: Rgb, b: Rgb) -> Int {
  3 * (Int(a.red) - b.red).abs()
    + 4 * (Int(a.green) - b.green).abs()
    + 2 * (Int(a.blue) - b.blue).abs()
}
