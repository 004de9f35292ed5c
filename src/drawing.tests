// The room that a character gets in the key and in a title, in hundredths of the font's size.
fn rooms(letter: Str) -> (Text, Text) {
  (text_width(letter, 100.0).to_fixed(2), title_width(letter, 100.0).to_fixed(2))
}

// README.md's table rounds these down.
test rooms {
  "W"  => ("100.00", "125.00")
  "@"  => ("100.00", "125.00")
  "A"  => ("81.00", "101.25")
  "~"  => ("81.00", "101.25")
  "7"  => ("62.00", "77.50")
  " "  => ("62.00", "77.50")
  "花" => ("157.00", "196.25")
}
