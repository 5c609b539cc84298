// The texts that a library starts with.
import printf
import unicode

pub type Words = List<Text> where it.size > 0

// A text as its author wrote it. Each word carries its own capitals and punctuation.
pub data Passage { title: Text, words: Words }

// Reads passages that are separated by blank lines. A line of one to six # signs and then other
// words is a title, and also begins a new passage.
pub fn parse(text: Str) -> List<Passage> {
  var passages = List<Passage>(), words = List<Text>()
  var title: Text? = none
  for line in without_invisible_marks(text).lines() + [""] {
    line_words = unicode.words(line).map(word => printf.replace_control_chars(word))
    is_title = line_words.size > 1 and is_title_mark(line_words[0])
    if (is_title or line_words.is_empty()) and not words.is_empty() {
      passages.push(Passage { title: title.take() else opening_words(words), words })
      words = []
    }

    if is_title { title = line_words[1..].join(" ") } else { words.append(line_words) }
  }

  passages
}

fn is_title_mark(word: Str) -> Bool { 1 <= word.size <= 6 and word.bytes.all(c => c == '#') }

fn without_invisible_marks(text: Str) -> Text {
  var visible = ""
  for c in text.chars {
    if not is_invisible_mark(c) { visible.push_char(c) }
  }

  visible
}

// Editors and web pages leave these in a text, and they're no part of any word's spelling.
table is_invisible_mark(c: Char) -> Bool {
  '\u{feff}'                            => true  // the byte-order mark
  '\u{200b}' or '\u{2060}'              => true  // where a line may break, or may not
  '\u{ad}'                              => true  // the soft hyphen, where a word may break
  '\u{61c}' or '\u{200e}' or '\u{200f}' => true  // direction marks
  '\u{202a}'..='\u{202e}'               => true  // direction embeddings and overrides
  '\u{2066}'..='\u{2069}'               => true  // direction isolates
  else                                  => false
}

// An untitled work is known by its first words, as medieval books were.
fn opening_words(words: [Text]) -> Text { words.first_items(3).join(" ") }
