// The book names, libraries and pages that several files of tests work with.
import random { Rng }
import ./library { BookId, Library, Order, Receipt, Task }
import ./passages
import ./scribes { Reading }

pub const a1 = BookId { work: 0, number: 0 }
pub const a2 = BookId { work: 0, number: 1 }
pub const a3 = BookId { work: 0, number: 2 }
pub const b1 = BookId { work: 1, number: 0 }
pub const b2 = BookId { work: 1, number: 1 }
pub const c1 = BookId { work: 2, number: 0 }
pub const d1 = BookId { work: 3, number: 0 }

pub fn library_of(text: Str, seed: Int = 1) -> Library {
  Library(passages.parse(text), random.new(seed))
}

// Each work is the one word "amen".
pub fn library_of_amens(works: Size) -> Library { library_of("amen\n\n".repeat(works)) }

// Gives an order that names no scribe.
pub fn assign(edit game: Library, take task: Task) -> Receipt { game.give(Order { task }) }

// In these pages, _ is a hole and - is a skipped word.
pub fn page_of(text: Str) -> List<Reading> {
  text.words().map(word => match word {
    "_" => Reading.hole
    "-" => Reading.skipped
    else => Reading.word(word)
  })
}

// A page that reads like the passage, with skips that may be anywhere.
pub fn with_skips(passage: [Reading], skips: Int, edit rng: Rng) -> List<Reading> {
  var page = copy passage
  for _ in 0..skips { page.insert(rng.between(0, page.size), :skipped) }
  page
}
