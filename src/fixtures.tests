// The small pages and libraries that several files of tests work with.
import ./scribes { Reading }

// In these pages, _ is a hole and - is a skipped word.
pub fn page_of(text: Str) -> List<Reading> {
  text.words().map(word => match word {
    "_" => Reading.hole
    "-" => Reading.skipped
    else => Reading.word(word)
  })
}
