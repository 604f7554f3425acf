test "a pattern is a call sign or its beginning, and may end in wildcards" {
  for (text, pattern, wildcards) in [
    ("K", "K", 0),
    ("3d2ag/p", "3D2AG/P", 0),
    ("j?", "J?", 1),
    ("4?", "4?", 1),
    (" kg4??? ", "KG4???", 3),
  ] {
    expect parse(text) == pattern and wildcard_count(Pattern(pattern)) == wildcards
  }
}

test "a wildcard can't stand alone, or before anything else" {
  expect parse(each("", "?", "???", "?A", "K?6", "K?A?", "K?/P", "K/?", "K ?", "K? ?", "K?é"))
    is none
}
