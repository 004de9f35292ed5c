// The colors of threads.
import colors { srgb_to_linear }

pub table Named | rgb: u32 {
  white         | 0xffffff
  ivory         | 0xf3ead3
  gray          | 0xaab0b8
  black         | 0x17171c
  brown         | 0xa9743f
  red           | 0xf0493e
  orange        | 0xff9138
  gold          | 0xffcb3d
  green         | 0x5fc96b
  teal          | 0x35cfc3
  blue          | 0x55a8ff
  purple        | 0xb98aff
  pink          | 0xff93c0
}

pub type Color = named(Named) | rgb(u32)

// A list of colors is repeated across the threads.
pub type Colors = List<Color> where it.size > 0

pub Color is Shown {
  fn text(self) -> Text {
    if self is :named(named) { named.name } else { @code() }
  }
}

fn Color.bits(self) -> u32 {
  match self {
    :named(named) => named.rgb
    :rgb(rgb) => rgb
  }
}

// As SVG writes it.
pub fn Color.code(self) -> Text { "#{@bits().hex(6)}" }

// WCAG's ratio, from 1 for colors that are equally light to 21 for black and white.
pub fn Color.contrast(self, other: Color) -> F64 {
  (ours, theirs) = (@luminance() + 0.05, other.luminance() + 0.05)
  max(ours, theirs) / min(ours, theirs)
}

fn Color.luminance(self) -> F64 {
  light = @bits().be_bytes()[1..].map(level => srgb_to_linear(F64(level) / 255.0))
  0.2126 * light[0] + 0.7152 * light[1] + 0.0722 * light[2]
}

// Reads a name, or a code such as #c0ffee.
pub fn parse(word: Str) -> Color? {
  if Named.from_name(word.lower_ascii()) is some(named) { return :named(named) }
  digits = try word.strip_prefix("#")
  if digits.size != 6 { return none }
  :rgb(u32(try digits.parse_digits(16)))
}

// Each pair starts with a color of its own, until they run out.
pub fn by_pair() -> Colors {
  hues: List<Named> = [:ivory, :red, :gold, :teal, :pink, :blue, :orange, :green, :purple]
  hues.flat_map(hue => [Color.named(hue), Color.named(hue)])
}

pub fn of_thread(colors: Colors, thread: Size) -> Color { colors[thread % colors.size] }
