test "a color is a name or six hex digits" {
  expect parse("Gold") == Color.named(:gold)
  expect parse("#00FFee")?.code() == "#00ffee"
  expect parse(each("", "mauve", "00ffee", "#fff", "#00ffeg", "#+0ffee", "#00ffee0")) is none
}

test "a list of colors repeats across the threads" {
  two: Colors = [:named(:red), :rgb(1)]
  expect List.filled_by(3, thread => "{of_thread(two, thread)}") == ["red", "#000001", "red"]
}
