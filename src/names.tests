test "an index numbers each different name once, in order" (drawn: List<Text>, repeats: u8) {
  var index = Index.new(0), expected = List<Text>()
  for text in drawn.repeat(2) + List.filled_by(repeats, n => "a long name, number {n % 100}") {
    expect (index.find(text, key_of(text)) is not none) == expected.has(text)
    expected.push_unique(text)
    expect index.add(text) == expected.find(text)
  }

  expect List.filled_by(index.names.size(), number => index.names.text(number)) == expected
}

test "names are put in byte order" (drawn: List<Text>) {
  texts = drawn + drawn.map(text => "prefix{text}") + ["a\u{0}", "a", "prefix12", "prefix11", "é"]
  expect Names.of(texts).order().map(number => texts[number]) == texts.sorted()
}
