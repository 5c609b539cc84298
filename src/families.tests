const odo = Scribe { name: "Odo", hand: :hasty }
const proverb = "The goat fears the frost, and the frost fears the king."

fn family_of(text: Str) -> Family { Family(passages.parse(text)[0]) }

test "the author's book has the original words" {
  expect family_of("One two.").books[0].page() == [:word("One"), :word("two.")]
}

test "each word in a line of copies is the author's, or names the copy that changed it" (
  seed: Int,
) {
  var rng = random.new(seed), family = family_of(proverb)
  for parent in 0..30 { _ = family.copy_book(parent, odo, 800 + parent, edit rng) }
  for place, cell in family.books[30].cells {
    match cell {
      :authentic(word) => expect word == proverb.words().get(place)
      :changed(_, act, seen) => {
        expect act == Act { job: :copying, scribe: "Odo", year: 799 + act.book, book: act.book }
        expect family.books[act.book - 1].page()[place] == seen and seen != cell.reading()
        expect family.books[act.book..].all(book => book.cells[place] == cell)
      }
      :hole(_) => expect false
    }
  }
}

test "mistakes pile up over a line of copies" {
  var rng = random.new(1), family = family_of(proverb)
  for parent in 0..30 { _ = family.copy_book(parent, odo, 800, edit rng) }
  expect family.books[30].cells.count(cell => cell is :changed(_, _, _)) >= 5
}

test "a hole names the first mishap that made it, and a copy inherits it" {
  var rng = random.new(1), family = family_of(proverb), words_lost = 0
  first = Mishap { peril: :mice, year: 800, book: 0 }
  for _ in 0..200 { words_lost += family.damage(first, edit rng) }
  expect words_lost == 11
  expect family.damage(Mishap { peril: :damp, year: 810, book: 0 }, edit rng) == 0

  _ = family.copy_book(0, odo, 820, edit rng)
  expect family.books[1].cells.all(cell => cell == :hole(first))
}

// Copies a book until a copy has "fiend" for "friend", and returns that copy's number.
fn Family.copy_until_fiend(edit self, parent: Int, edit rng: Rng) -> Int {
  loop {
    number = @copy_book(parent, odo, 800, edit rng)
    if @books[number].page() == [:word("fiend")] { return number }
  }
}

test "books that share a mistake can't correct it, but an independent one can" (seed: Int) {
  var rng = random.new(seed), family = family_of("friend")
  first = family.copy_until_fiend(0, edit rng)
  second = family.copy_until_fiend(first, edit rng)
  third = family.copy_until_fiend(first, edit rng)
  expect family.compare([second, first, third], :learned, edit rng) == 0
  expect family.books[second].page() == [:word("fiend")]

  expect family.compare([second, 0], :learned, edit rng) == 1
  expect family.books[second].cells == [:authentic("friend")]
  expect family.books[second].sources == [0]
}

test "a shared mistake outvotes the truth, and still names the scribe who made it" (seed: Int) {
  var rng = random.new(seed), family = family_of("friend")
  first = family.copy_until_fiend(0, edit rng)
  second = family.copy_until_fiend(first, edit rng)
  expect family.compare([0, first, second], :learned, edit rng) == 1
  expect family.books[0].cells[0] is :changed(:swap("fiend"), act, _) and act.book == first
}

// Copies the author's book until a copy skips just those places, and returns that copy's number.
fn Family.copy_until_skip(edit self, start: Int, end: Int, edit rng: Rng) -> Int {
  var wanted = @books[0].page()
  for place in start..end { wanted[place] = :skipped }
  for _ in 0..1000 {
    number = @copy_book(0, odo, 800, edit rng)
    if @books[number].page() == wanted { return number }
  }

  panic("no scribe makes that skip")
}

test "books that left out the same words can't restore them, wherever each eye jumped" {
  (text, start, length) = each(
    ("Holy holy holy is the Lord", 1, 1),
    ("The wind comes to the fool as the wind comes to the monk.", 2, 7),
  )

  var rng = random.new(1), family = family_of(text)
  early = family.copy_until_skip(start, start + length, edit rng)
  late = family.copy_until_skip(start + 1, start + 1 + length, edit rng)
  expect family.compare([early, late], :learned, edit rng) == 0
  expect family.compare([late, early], :learned, edit rng) == 0

  expect family.compare([early, late, 0], :learned, edit rng) == length
  expect family.books[early].cells == family.books[0].cells
}

test "a guessed word names its repair, even if the guess is right" {
  var rng = random.new(1), family = family_of("amen ".repeat(100))
  words_lost = family.damage(Mishap { peril: :damp, year: 800, book: 0 }, edit rng)
  expect words_lost > 0 and family.mend(0, "Odo", 810, edit rng) == words_lost

  act = Act { job: :repair, scribe: "Odo", year: 810, book: 0 }
  expect family.books[0].cells.count(cell => cell == :changed(:guess("amen"), act, :hole))
    == words_lost
}

// The same pages, but from another original, and with none of their words marked as the author's.
fn disguised(family: Family) -> Family {
  act = Act { job: :copying, scribe: "Nobody", year: 0, book: 0 }
  var other = family_of("amen ".repeat(family.word_count()))
  other.books = family.books.map(book => {
    cells = book.cells.map(cell => {
      if cell.reading() is :word(word) { Cell.changed(:swap(word), act, :hole) } else { cell }
    })

    Book { ..book, cells }
  })

  other
}

// Does a random job or mishap, and returns what the books then say.
fn Family.pages_after_step(edit self, edit rng: Rng) -> List<List<Reading>> {
  numbers = List.filled_by(3, _ => rng.below(@books.size))
  _ = match rng.below(4) {
    0 => @copy_book(numbers[0], odo, 800, edit rng)
    1 => @compare(numbers, :steady, edit rng)
    2 => @mend(numbers[0], "Odo", 800, edit rng)
    else => @damage(Mishap { peril: :damp, year: 800, book: numbers[0] }, edit rng)
  }

  @books.map(book => book.page())
}

test "what a scribe writes doesn't depend on which words are the author's" (seed: Int) {
  var rng = random.new(seed), same_rng = random.new(seed), family = family_of(proverb)
  for _ in 0..30 {
    var other = disguised(family)
    expect family.pages_after_step(edit rng) == other.pages_after_step(edit same_rng)
  }
}

test "a mender's guess, even a right one, isn't a kept word while it stands in the book he mended" {
  var rng = random.new(1), family = family_of("amen ".repeat(100))
  _ = family.copy_book(0, Scribe { name: "Bede", hand: :steady }, 800, edit rng)
  expect family.words_kept(1) == 100
  holes = family.damage(Mishap { peril: :damp, year: 810, book: 0 }, edit rng)
  expect holes > 0 and family.mend(0, "Odo", 810, edit rng) == holes
  expect family.words_kept(0) == 100 - holes

  // It's a word like any other in a book that it's copied or compared into.
  _ = family.copy_book(0, odo, 820, edit rng)
  expect family.words_kept(2) == family.books[2].page().count(seen => seen != :skipped)
  while family.books[1].hole_count() < 100 {
    _ = family.damage(Mishap { peril: :mice, year: 820, book: 1 }, edit rng)
  }

  _ = family.compare([1, 0], :learned, edit rng)
  expect family.words_kept(1) == 100
}

test "a copyist's guess is a kept word" {
  var rng = random.new(1), family = family_of("amen ".repeat(100))
  _ = family.damage(Mishap { peril: :damp, year: 800, book: 0 }, edit rng)
  book = family.books[family.copy_book(0, odo, 800, edit rng)]
  expect book.cells.any(cell => cell is :changed(:guess(_), _, _))
  expect family.words_kept(1) == book.page().count(seen => seen is :word(_))
}
