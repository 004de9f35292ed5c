// The colors of threads.

pub table Named | rgb: u32 {
  white         | 0xffffff
  ivory         | 0xf3ead3
  gray          | 0xaab0b8
  black         | 0x17171c
  brown         | 0xa9743f
  red           | 0xf0493e
  orange        | 0xff9138
  gold          | 0xffcb3d
  green         | 0x5fc96b
  teal          | 0x35cfc3
  blue          | 0x55a8ff
  purple        | 0xb98aff
  pink          | 0xff93c0
}

pub type Color = named(Named) | rgb(u32)

// A list of colors is repeated across the threads.
pub type Colors = List<Color> where it.size > 0

pub Color is Shown {
  fn text(self) -> Text {
    if self is :named(named) { named.name } else { @code() }
  }
}

// As SVG writes it.
pub fn Color.code(self) -> Text {
  match self {
    :named(named) => "#{named.rgb.hex(6)}"
    :rgb(rgb) => "#{rgb.hex(6)}"
  }
}

// Reads a name, or a code such as #c0ffee.
pub fn parse(word: Str) -> Color? {
  if Named.from_name(word.lower_ascii()) is some(named) { return :named(named) }
  digits = try word.strip_prefix("#")
  if digits.size != 6 { return none }
  :rgb(u32(try digits.parse_digits(16)))
}

// Each pair starts with a color of its own, until they run out.
pub fn by_pair() -> Colors {
  hues: List<Named> = [:ivory, :red, :gold, :teal, :pink, :blue, :orange, :green, :purple]
  hues.flat_map(hue => [Color.named(hue), Color.named(hue)])
}

pub fn of_thread(colors: Colors, thread: Size) -> Color { colors[thread % colors.size] }
