fn outline(text: Str) -> List<Text> {
  parse(text).map(passage => "{passage.title}: {passage.words.join("|")}")
}

test "blank lines and titles separate passages" {
  expect outline("One two\nthree  four.\n \n\n# A Title\n\nFive!\n# Next\nsix")
    == ["One two three: One|two|three|four.", "A Title: Five!", "Next: six"]
}

test "text with no words has no passages" {
  expect outline(each("", " \n\t\n", "# Only a title\n", "\u{feff}\n")).is_empty()
}

test "a file from another system reads the same" {
  expect outline("\u{feff}# T\r\nun\u{a0}été\r\n\r\ndeux\r\n") == ["T: un|été", "deux: deux"]
}

test "a passage can't send escapes to the terminal" {
  expect outline("a\u{1b}[2J") == ["a\u{fffd}[2J: a\u{fffd}[2J"]
}
