// The books of one work, with the history of every word in them. Only this module can change what
// a book says.
import random { Rng }
import ./passages { Passage }
import ./scribes { Change, Reading, Scribe }

pub type Job = copying | repair
pub type Peril = damp | mice | fire

// `book` is the number of the book in which it happened, which later copies go on naming.
pub data Act { job: Job, scribe: Text, year: Int, book: Int }
pub data Mishap { peril: Peril, year: Int, book: Int }

// One place in a book. It has the author's word, or else the one reason why it hasn't.
pub type Cell = authentic(Text) | changed(Change, Act, seen: Reading) | hole(Mishap)

// All that a scribe can see of a cell.
pub fn Cell.reading(self) -> Reading {
  match self {
    :authentic(word) | :changed(:swap(word), _, _) | :changed(:guess(word), _, _) => :word(word)
    :changed(:skip, _, _) => :skipped
    :hole(_) => :hole
  }
}

pub type Origin = author | copied(parent: Int, scribe: Text, year: Int)

pub data Book { cells: List<Cell>, origin: Origin }

pub fn Book.page(self) -> List<Reading> { @cells.map(cell => cell.reading()) }

// A book's number is its position in `books`. The original exists only in proofs, so no code that
// has a Family can read it.
pub type Family {
  pub readonly title: Text,
  pub readonly books: List<Book>,
  pub readonly original: ProofOnly<List<Text>>,
}
  // A word that isn't put down to a scribe or a mishap is the author's own.
  claim every book in @books { is_traced(book.cells, @original) }

pub spec fn is_traced(cells: [Cell], original: [Text]) -> Bool {
  cells.size == original.size and every place in 0..cells.size {
    if cells[place] is :authentic(word) { word == original[place] }
  }
}

// Starts a family with the author's own book.
pub fn Family.new(passage: Passage) -> Family {
  claim result.original == passage.words

  cells = passage.words.map(word => Cell.authentic(word))
  Family {
    title: passage.title,
    books: [Book { cells, origin: :author }],
    original: proof_only(passage.words),
  }
}

// Adds a copy of the parent, and returns its number.
pub fn Family.copy_book(edit self, parent: Int, scribe: Scribe, year: Int, edit rng: Rng) -> Int {
  require 0 <= parent < @books.size
  claim result == old @books.size and @books.size == result + 1
  claim @books[..result] == old @books
  claim differs_only_by(@books[result].cells, @books[parent].cells, Act {
    job: :copying,
    scribe: scribe.name,
    year,
    book: result,
  })

  act = Act { job: :copying, scribe: scribe.name, year, book: @books.size }
  changes = scribe.hand.copy_out(@books[parent].page(), edit rng)
  cells = with_changes(@books[parent].cells, changes, act)
  @books.push(Book { cells, origin: :copied(parent, scribe.name, year) })
  act.book
}

// Each place either has what it had before, history and all, or names this act and what it saw.
spec fn differs_only_by(after: [Cell], before: [Cell], act: Act) -> Bool {
  after.size == before.size and every place in 0..after.size {
    after[place] == before[place]
      or (after[place] is :changed(_, by, seen) and by == act and seen == before[place].reading())
  }
}

fn with_changes(cells: [Cell], changes: [Change?], act: Act) -> List<Cell> {
  require changes.size == cells.size
  claim differs_only_by(result, cells, act)

  List.filled_by(cells.size, place => match changes[place] {
    some(change) => Cell.changed(change, act, cells[place].reading())
    none => cells[place]
  })
}
