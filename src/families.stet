// The books of one work, with the history of every word in them. Only this module can change what
// a book says.
part blind_scribes

import random { Rng }
import ./passages { Passage }
import ./perils { Peril }
import ./scribes { Change, Hand, Reading, Scribe }

pub type Job = copying | repair

// `book` is the number of the book in which it happened, which later copies go on naming.
pub data Act { job: Job, scribe: Text, year: Int, book: Int }
pub data Mishap { peril: Peril, year: Int, book: Int }

// One place in a book. It has the author's word, or else the one reason why it hasn't.
pub type Cell = authentic(Text) | changed(Change, Act, seen: Reading) | hole(Mishap)

// All that a scribe can see of a cell.
pub fn Cell.reading(self) -> Reading {
  match self {
    :authentic(word) | :changed(:swap(word), _, _) | :changed(:guess(word), _, _) => :word(word)
    :changed(:skip, _, _) => :skipped
    :hole(_) => :hole
  }
}

pub fn Cell.was_mended_in(self, book: Int) -> Bool {
  self is :changed(_, act, _) and act.job == :repair and act.book == book
}

pub type Origin = author | copied(parent: Int, scribe: Text, year: Int)

pub data Book {
  cells: List<Cell>,
  origin: Origin,
  sources: List<Int> = [],   // the books that have given it words in a comparison
  last_mended: Int? = none,  // the last year in which a mender wrote a word in it
}

pub fn Book.page(self) -> List<Reading> { @cells.map(cell => cell.reading()) }

pub fn Book.hole_count(self) -> Int { @cells.count(cell => cell.reading() == :hole) }

// A book's number is its position in `books`. The original exists only in proofs, so no code that
// has a Family can read it.
pub type Family {
  pub readonly title: Text,
  pub readonly books: List<Book>,
  pub readonly original: ProofOnly<List<Text>>,
}
  claim @original.size > 0
  claim every method { @original == old @original }

  // A word that isn't put down to a scribe or a mishap is the author's own.
  claim every book in @books { is_traced(book.cells, @original) }

  // Nobody is blamed for a slip in a book that he didn't write, or a mender for more than a guess.
  // The book that he guessed in is known to be mended.
  claim every book in @books {
    every cell in book.cells { blames_fairly(cell, @books) }
  }

  // Every book but the first was copied from an older one, so they all hang in one tree.
  claim @books.size > 0
  claim every number, book in @books {
    if book.origin is :copied(parent, _, _) { 0 <= parent < number } else { number == 0 }
  }

spec fn blames_fairly(cell: Cell, books: [Book]) -> Bool {
  match cell {
    :authentic(_) => true
    :hole(mishap) => 0 <= mishap.book < books.size
    :changed(change, act, seen) => 0 <= act.book < books.size and match act.job {
      :copying => books[act.book].origin is :copied(_, scribe, year)
        and scribe == act.scribe
        and year == act.year
      :repair => change is :guess(_) and seen == :hole and books[act.book].last_mended is not none
    }
  }
}

pub spec fn is_traced(cells: [Cell], original: [Text]) -> Bool {
  cells.size == original.size and every place in 0..cells.size {
    if cells[place] is :authentic(word) { word == original[place] }
  }
}

// Starts a family with the author's own book.
pub fn Family.new(passage: Passage) -> Family {
  claim result.original == passage.words
  claim result.books is [book] and every cell in book.cells { cell is :authentic(_) }

  cells = passage.words.map(word => Cell.authentic(word))
  Family {
    title: passage.title,
    books: [Book { cells, origin: :author }],
    original: proof_only(passage.words),
  }
}

pub fn Family.word_count(self) -> Size { @books[0].cells.size }

// The words that can be read in a book, right or wrong, less those that a mender guessed in that
// very book.
pub fn Family.words_kept(self, number: Int) -> Int {
  require 0 <= number < @books.size
  claim result == @books[number].cells.count(cell => match cell {
    :authentic(_) => true
    :hole(_) | :changed(:skip, _, _) => false
    :changed(_, act, _) => act.job == :copying or act.book != number
  })

  @books[number].cells.count(cell => cell.reading() is :word(_) and not cell.was_mended_in(number))
}

// Adds a copy of the parent, and returns its number.
pub fn Family.copy_book(edit self, parent: Int, scribe: Scribe, year: Int, edit rng: Rng) -> Int {
  require 0 <= parent < @books.size
  claim result == old @books.size and @books.size == result + 1
  claim @books[..result] == old @books
  claim @books[result].origin == :copied(parent, scribe.name, year)
  claim differs_only_by(@books[result].cells, @books[parent].cells, Act {
    job: :copying,
    scribe: scribe.name,
    year,
    book: result,
  })

  act = Act { job: :copying, scribe: scribe.name, year, book: @books.size }
  changes = scribe.hand.copy_out(@books[parent].page(), edit rng)
  cells = with_changes(@books[parent].cells, changes, act)
  @books.push(Book { cells, origin: :copied(parent, scribe.name, year) })
  act.book
}

// Fills a book's holes by guesswork, and returns how many were filled.
pub fn Family.mend(edit self, number: Int, scribe: Str, year: Int, edit rng: Rng) -> Int {
  require 0 <= number < @books.size
  claim changes_only(@books, old @books, number)
  claim differs_only_by(@books[number].cells, old @books[number].cells, Act {
    job: :repair,
    scribe,
    year,
    book: number,
  })

  // He leaves alone every word that can still be read.
  claim every place, cell in old @books[number].cells {
    cell is :hole(_) or @books[number].cells[place] == cell
  }

  // A mending counts if he writes a word, and not otherwise.
  claim @books[number].last_mended
    == if @books[number].cells == old @books[number].cells {
      old @books[number].last_mended
    } else {
      year
    }

  act = Act { job: :repair, scribe, year, book: number }
  changes = scribes.mend(@books[number].page(), edit rng)
  guesses = changes.count(change => change is not none)
  edit book = @books[number]
  book.cells = with_changes(book.cells, changes, act)
  if guesses > 0 { book.last_mended = year }
  guesses
}

// Corrects the first of these books against the others, and returns how many places changed. A word
// that's taken from another book brings its history with it.
pub fn Family.compare(edit self, compared: [Int], hand: Hand, edit rng: Rng) -> Int {
  require compared.size > 0, compared.all(number => 0 <= number < @books.size)
  claim changes_only(@books, old @books, compared[0])
  claim @books[compared[0]].last_mended == old @books[compared[0]].last_mended

  // He writes nothing that isn't at that place in one of the books.
  claim every place, cell in @books[compared[0]].cells {
    any number in compared { cell == old @books[number].cells[place] }
  }

  // So if they all share a reading, right or wrong, it stays.
  claim every place, cell in @books[compared[0]].cells {
    spec was = old @books[compared[0]].cells[place].reading()
    if every number in compared { old @books[number].cells[place].reading() == was } {
      cell.reading() == was
    }
  }

  // Which book he follows depends only on their pages.
  claim every place, witness in pages_followed(hand, old @pages(compared), old rng) {
    @books[compared[0]].cells[place] == old @books[compared[witness]].cells[place]
  }

  followed = hand.collate(@pages(compared), edit rng)
  cells = List.filled_by(followed.size, place => @books[compared[followed[place]]].cells[place])

  edit book = @books[compared[0]]
  book.cells = cells
  for witness in 1..compared.size {
    if followed.has(witness) { _ = book.sources.push_unique(compared[witness]) }
  }

  followed.count(witness => witness != 0)
}

fn Family.pages(self, numbers: [Int]) -> List<List<Reading>> {
  numbers.map(number => @books[number].page())
}

// Makes holes in a book, and returns how many words it lost.
pub fn Family.damage(edit self, mishap: Mishap, edit rng: Rng) -> Int {
  require 0 <= mishap.book < @books.size
  claim changes_only(@books, old @books, mishap.book)
  claim @books[mishap.book].last_mended == old @books[mishap.book].last_mended
  claim every place, cell in @books[mishap.book].cells {
    cell == old @books[mishap.book].cells[place] or cell == :hole(mishap)
  }

  book = @books[mishap.book]
  struck = mishap.peril.strike(book.cells.size, edit rng)
  cells = List.filled_by(book.cells.size, place => {
    cell = book.cells[place]
    if struck[place] and cell.reading() is :word(_) { Cell.hole(mishap) } else { cell }
  })

  words_lost = cells.count(cell => cell.reading() == :hole) - book.hole_count()
  @books[mishap.book].cells = cells
  words_lost
}

// No other book changes, and this one keeps its place in the family tree.
spec fn changes_only(after: [Book], before: [Book], number: Int) -> Bool {
  after.size == before.size and every other in 0..after.size {
    after[other].origin == before[other].origin
      and (other == number or after[other] == before[other])
  }
}

// Each place either has what it had before, history and all, or names this act and what it saw.
pub spec fn differs_only_by(after: [Cell], before: [Cell], act: Act) -> Bool {
  after.size == before.size and every place in 0..after.size {
    after[place] == before[place]
      or (after[place] is :changed(_, by, seen) and by == act and seen == before[place].reading())
  }
}

fn with_changes(cells: [Cell], changes: [Change?], act: Act) -> List<Cell> {
  require changes.size == cells.size
  claim differs_only_by(result, cells, act)

  List.filled_by(cells.size, place => match changes[place] {
    some(change) => Cell.changed(change, act, cells[place].reading())
    none => cells[place]
  })
}
