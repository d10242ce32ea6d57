import unicode

test "a name that can't affect its neighbors is left as it is" {
  name = each("", "fra 1", "Zürich", "東京", "Αθήνα", "one\ntwo")
  expect isolate(name) == name
}

test "a name can't end its isolate early, or leave it open" {
  expect isolate("א\u{2069}ב") == "\u{2068}אב\u{2069}"
  expect isolate("\u{2067}a") == "\u{2068}\u{2067}a\u{2069}\u{2069}"
  expect isolate("א{each("\n", "\t", "\u{0}", "\u{85}", "\u{2029}")}ב") == "\u{2068}א ב\u{2069}"
}

test "a line ends before an isolated name rather than inside it, and the marks take no room" {
  name = isolate("תל אביב")
  text = "to {name}, by b"
  expect wrap(text, 11.0, columns) == ["to {name},", "by b"]
  expect wrap(text, 10.0, columns) == ["to", "{name},", "by b"]
}

fn columns(word: Str) -> F64 { F64(unicode.display_width(word)) }
