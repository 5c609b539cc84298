import random

fn outline(text: Str) -> List<Text> {
  parse(text).map(passage => "{passage.title}: {passage.words.join("|")}")
}

test "blank lines and titles separate passages" {
  expect outline("One two\nthree  four.\n \n\n# A Title\n\nFive!\n# Next\nsix")
    == ["One two three: One|two|three|four.", "A Title: Five!", "Next: six"]
}

test "one to six signs before other words make a title, and any other signs are text" {
  count = each(1..=8)
  (before, after) = each(("", " Psalm"), ("  ", "\tPsalm"), ("", ""), ("", "Psalm 1"), ("a ", " b"))
  line = "{before}{"#".repeat(count)}{after}"
  if count <= 6 and after.trim() == "Psalm" {
    expect outline("amen\n{line}{each("\n", "\n\n")}selah") == ["amen: amen", "Psalm: selah"]
    expect outline("### Book\n{line}\nselah") == ["Psalm: selah"]
  } else {
    expect outline("# T\n{line}\nselah") == ["T: {line.words().list().join("|")}|selah"]
  }
}

test "text with no words has no passages" {
  expect outline(each("", " \n\t\n", "# Only a title\n", "\u{feff}\n")).is_empty()
}

test "a file from another system reads the same" {
  expect outline("\u{feff}# T\r\nun\u{a0}été\r\n\r\ndeux\r\n") == ["T: un|été", "deux: deux"]
}

test "a passage can't send escapes to the terminal" {
  expect outline("a\u{1b}[2J") == ["a\u{fffd}[2J: a\u{fffd}[2J"]
}

test "Hebrew with direction marks keeps its title, its words and its blank lines" {
  expect outline("\u{200f}# תהילים\nלא אחסר.\u{200f}\n\u{200f}\n\u{202b}בנאות דשא\u{202c}\n")
    == ["תהילים: לא|אחסר.", "בנאות דשא: בנאות|דשא"]
}

test "files that were joined together keep their titles, despite their byte-order marks" {
  expect outline("\u{feff}# One\nalpha\n\u{feff}# Two\nbeta\n") == ["One: alpha", "Two: beta"]
}

const invisible_marks = "\u{feff}\u{200b}\u{2060}\u{61c}\u{200e}\u{200f}\u{202a}\u{202b}\u{202c}"
  + "\u{202d}\u{202e}\u{2066}\u{2067}\u{2068}\u{2069}\u{ad}"

test "a text reads the same with invisible marks anywhere in it" (seed: Int) {
  var rng = random.new(seed), plain = "", marked = ""
  pieces: List<Text> = ["#", " ", "\n", "\r", "\n\n# ", "amen", "אמן", "."]
  marks = invisible_marks.char_list()
  for _ in 0..20 {
    piece = pieces[rng.below(pieces.size)]
    plain.add(piece)
    marked.add(piece)
    if rng.chance(0.3) { marked.push_char(marks[rng.below(marks.size)]) }
  }

  expect parse(marked) == parse(plain)
}

test "the joiners that are part of a word's spelling are kept" {
  expect parse("می\u{200c}خواهم क्\u{200d}ष")[0].words == ["می\u{200c}خواهم", "क्\u{200d}ष"]
}
