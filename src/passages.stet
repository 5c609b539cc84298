// The texts that a library starts with.
import printf
import unicode

pub type Words = List<Text> where it.size > 0

// A text as its author wrote it. Each word carries its own capitals and punctuation.
pub data Passage { title: Text, words: Words }

// Reads passages that are separated by blank lines. A line that starts with "# " is a title, and
// also begins a new passage.
pub fn parse(text: Str) -> List<Passage> {
  var passages = List<Passage>(), words = List<Text>()
  var title: Text? = none
  for line in text.trim_prefix("\u{feff}").lines() + [""] {
    line_words = unicode.words(line).map(word => printf.replace_control_chars(word))
    is_title = line_words.size > 1 and line_words[0] == "#"
    if (is_title or line_words.is_empty()) and not words.is_empty() {
      passages.push(Passage { title: title.take() else opening_words(words), words })
      words = []
    }

    if is_title { title = line_words[1..].join(" ") } else { words.append(line_words) }
  }

  passages
}

// An untitled work is known by its first words, as medieval books were.
fn opening_words(words: [Text]) -> Text { words.first_items(3).join(" ") }
