// The state of a game: where each book is, who can work on it, and how much parchment is left.
part decades

import random { Rng }
import ./families { Act, Book, Family, Mishap }
import ./houses { House }
import ./passages { Passage }
import ./perils { Peril }
import ./scribes { Hand, Scribe }

pub const first_year = 800
pub const last_year = 1300

// A book falls apart when it's this worn, and each job wears the books that it uses.
pub const fatal_wear = 100
const handling_wear = 2

pub data BookId { work: Int, number: Int }

// A book is on a desk for the rest of the decade in which it's used or made.
pub type Place = shelf | desk | lent(House, due: Int) | lost(Fate, year: Int)
pub type Fate = crumbled | burned | vanished

pub fn Place.is_at_home(self) -> Bool { self is :shelf | :desk }

// A book as an object, apart from what it says. It's checked from when a comparison names it first
// until it next gains a hole.
pub data Volume { wear: Size = 0, place: Place, is_checked: Bool = false }

// All that the player can tell of a book's wear.
pub type Condition = fresh | sound | worn | frail | crumbling

table condition_at(wear: Size) -> Condition {
  0..=19  => :fresh
  20..=39 => :sound
  40..=59 => :worn
  60..=79 => :frail
  else    => :crumbling
}

pub data Desk { scribe: Scribe, retires: Int, is_busy: Bool = false }

pub type Library {
  pub readonly families: List<Family>,
  pub readonly volumes: Map<BookId, Volume>,
  pub readonly desks: List<Desk>,
  pub readonly parchment: Size,
  pub readonly year: Int = first_year,
  scribes_hired: Size,
  rng: Rng,
}
  // Every book has a place, so none can be overlooked, and a new one never takes a lost one's name.
  claim every id: BookId { @volumes.has(id) == has_book(@families, id) }

spec fn has_book(works: [Family], id: BookId) -> Bool {
  0 <= id.work < works.size and 0 <= id.number < works[id.work].books.size
}

// They're used in turn, so a name comes back only after centuries.
const scribe_names: List<Text> = [
  "Odo", "Bede", "Alcuin", "Anselm", "Dunstan", "Eadfrith", "Gerbert", "Hugo", "Ivo", "Lupus",
  "Notker", "Orderic", "Rabanus", "Sedulius", "Theodulf", "Ultan", "Walafrid", "Wulfstan",
  "Aldred", "Cuthbert", "Fulbert", "Guibert", "Jocelin", "Lanfranc", "Maurus", "Osbern",
]

pub fn Library.new(originals: [Passage], take rng: Rng) -> Library uses nothing {
  // The author's words, in every family's claims, are those of the passages that were given.
  claim result.families.size == originals.size
  claim every work, family in result.families { family.original == originals[work].words }

  // Any scribe can copy any one work as the first order, since `give` carries out a fair one.
  claim every work in 0..originals.size {
    every desk in result.desks { result.is_fair(:copying(BookId { work, number: 0 }), desk) }
  }

  families = originals.map(passage => Family(passage))
  volumes = Map.of(range_of(families.size), work => {
    (BookId { work, number: 0 }, Volume { wear: rng.between(10, 45), place: :shelf })
  })

  desks = List.filled_by(Hand.all.size, seat => {
    scribe = Scribe { name: scribe_names[seat], hand: Hand.all[seat] }
    Desk { scribe, retires: retirement(first_year, edit rng) }
  })

  // There's enough to copy about half of the works, and always enough for the longest.
  longest = families.map(family => leaves_to_copy(family, :steady)).max() else 0
  parchment = max(leaves_for_all(families).ceil_div(2), longest)
  prove every desk in desks { not desk.is_busy }
  prove every _, volume in volumes { volume.place == :shelf }
  prove every work in 0..families.size { volumes.has(BookId { work, number: 0 }) }
  prove every family in families {
    every hand: Hand {
      family.original.size.ceil_div(hand.words_per_leaf) <= longest
    }
  }

  Library { families, volumes, desks, parchment, scribes_hired: desks.size, rng }
}

fn retirement(start: Int, edit rng: Rng) -> Int { start + 10 * rng.between(3, 6) }

fn range_of(size: Size) -> List<Int> { List.filled_by(size, index => index) }

pub fn leaves_to_copy(family: Family, hand: Hand) -> Size {
  family.word_count().ceil_div(hand.words_per_leaf)
}

fn leaves_for_all(works: [Family]) -> Size { works.sum(family => leaves_to_copy(family, :steady)) }

pub fn Library.book(self, id: BookId) -> read Book { @families[id.work].books[id.number] }

pub fn Library.condition(self, id: BookId) -> Condition { condition_at(@volumes[id].wear) }

// Every book that a work has had, oldest first.
pub fn Library.all_books(self, work: Int) -> List<BookId> {
  List.filled_by(@families[work].books.size, number => BookId { work, number })
}

pub fn Library.survivors(self, work: Int) -> List<BookId> {
  @all_books(work).filter(id => @volumes[id].place is not :lost(_, _))
}

// The work's best book to copy, as far as anyone in the library can tell. Holes, skips and its
// own mender's guesses count against a book. Other wrong words can't, since only the original would
// show them.
pub fn Library.fullest_on_shelf(self, work: Int) -> BookId? {
  claim if result is some(best) { best.work == work and @is_on_shelf(best) }

  // No book on the shelf is passed over for none, for one with fewer words, or for a newer equal.
  claim every number, book in @families[work].books {
    if @is_on_shelf(BookId { work, number }) {
      result is some(best)
        and book.words_kept(number) <= @book(best).words_kept(best.number)
        and (best.number <= number or book.words_kept(number) < @book(best).words_kept(best.number))
    }
  }

  on_shelf = @all_books(work).filter(id => @volumes[id].place == :shelf)
  on_shelf.max_by(id => @book(id).words_kept(id.number))
}

// The same books of this work are on both shelves. They read alike, and were mended in the same
// places. The originals may differ, and so may the rest of the words' histories, the books' wear
// and checks, and all the books that are elsewhere.
spec fn shelves_read_alike(a: Library, b: Library, work: Int) -> Bool {
  0 <= work < min(a.families.size, b.families.size)
    and a.families[work].books.size == b.families[work].books.size
    and every number, book in a.families[work].books {
      id = BookId { work, number }
      other = b.families[work].books[number]
      a.is_on_shelf(id) == b.is_on_shelf(id)
        and if a.is_on_shelf(id) {
          families.read_alike(book, other) and every place, cell in book.cells {
            cell.was_mended_in(number) == other.cells[place].was_mended_in(number)
          }
        }
    }
}

pub proof fn choosing_is_blind(a: Library, b: Library, work: Int) {
  require shelves_read_alike(a, b, work)
  claim if a.fullest_on_shelf(work) returns in_a and b.fullest_on_shelf(work) returns in_b {
    in_a == in_b
  }

  prove every number, book in a.families[work].books {
    if a.is_on_shelf(BookId { work, number }) {
      book.words_kept(number) == b.families[work].books[number].words_kept(number)
    }
  }
}

pub fn Library.is_lending_to(self, house: House) -> Bool {
  @volumes.any((_, volume) => volume.place is :lent(borrower, _) and borrower == house)
}

pub fn Library.is_over(self) -> Bool {
  @year >= last_year or @volumes.all((_, volume) => volume.place is :lost(_, _))
}

pub type Task =
  | copying(BookId)
  | comparing(BookId, witnesses: List<BookId>)
  | mending(BookId)
  | lending(BookId, House)

pub fn Task.books(self) -> List<BookId> {
  claim every id: BookId { result.has(id) == @names(id) }

  match self {
    :copying(id) | :mending(id) | :lending(id, _) => [id]
    :comparing(id, witnesses) => [id] + witnesses
  }
}

pub spec fn Task.names(self, id: BookId) -> Bool {
  match self {
    :copying(book) | :mending(book) | :lending(book, _) => id == book
    :comparing(book, witnesses) => id == book or witnesses.has(id)
  }
}

pub spec fn Task.alters(self, id: BookId) -> Bool {
  self is :mending(book) | :comparing(book, _) and id == book
}

// If no seat is given, the task goes to the free scribe who suits it best.
pub data Order { task: Task, seat: Int? = none }

pub type Refusal =
  | not_on_shelf(BookId, Place)
  | same_book_twice
  | different_works
  | no_holes(BookId)
  | already_borrowing(House)
  | all_busy
  | busy(scribe: Text)
  | short_of_parchment(scribe: Text, needed: Int)

pub type Outcome =
  | copied(parent: BookId, made: BookId, leaves: Int)
  | corrected(BookId, places: Int)
  | mended(BookId, guesses: Int)
  | lent(BookId, House, due: Int)

pub data Receipt { scribe: Text, outcome: Outcome }

// A copy takes enough whole leaves for the work in that hand, and other tasks are free.
spec fn Library.cost_of(self, task: Task, hand: Hand) -> Int {
  :copying(id) = task else return 0
  family = @families.get(id.work) else return 0
  family.original.size.ceil_div(hand.words_per_leaf)
}

spec fn Library.is_on_shelf(self, id: BookId) -> Bool {
  @volumes.get(id) is some(Volume { place: :shelf, .. })
}

spec fn Library.is_fair(self, task: Task, desk: Desk) -> Bool {
  not desk.is_busy and @has_books_for(task) and @cost_of(task, desk.scribe.hand) <= @parchment
}

spec fn Library.has_books_for(self, task: Task) -> Bool {
  match task {
    :copying(id) => @is_on_shelf(id)
    :comparing(id, witnesses) => @is_on_shelf(id) and every at, witness in witnesses {
      @is_on_shelf(witness)
        and witness.work == id.work
        and witness != id
        and not witnesses[..at].has(witness)
    }
    :mending(id) => @is_on_shelf(id) and any cell in @book(id).cells { cell is :hole(_) }
    :lending(id, house) => @is_on_shelf(id) and every _, volume in @volumes {
      if volume.place is :lent(borrower, _) { borrower != house }
    }
  }
}

// The book hangs from its parent in the tree, and differs from it only where this scribe signed.
pub spec fn Library.is_fresh_copy(self, made: BookId, parent: BookId, scribe: Text) -> Bool {
  act = Act { job: :copying, scribe, year: @year, book: made.number }
  has_book(@families, made)
    and has_book(@families, parent)
    and made.work == parent.work
    and @book(made).origin == :copied(parent.number, scribe, @year)
    and families.differs_only_by(@book(made).cells, @book(parent).cells, act)
}

// Carries out an order, whose books and seat have to exist.
pub fn Library.give(edit self, order: Order) -> Receipt {
  claim if fails { identical(self, old self) }
  claim if succeeds {
    @parchment == old @parchment - if result.outcome is :copied(_, _, leaves) { leaves } else { 0 }
  }

  // No copy is free, and none is made on credit.
  claim if succeeds and order.task is :copying(_) {
    result.outcome is :copied(_, _, leaves) and 0 < leaves <= old @parchment
  }

  // A fair order is carried out, and no other. The scribe who does it was free, and is now busy.
  claim if order.seat is some(seat) and 0 <= seat < old @desks.size {
    succeeds == (old self).is_fair(order.task, old @desks[seat])
  }

  claim if order.seat is none and any desk in old @desks { not desk.is_busy } {
    succeeds or any desk in old @desks {
      not desk.is_busy and not (old self).is_fair(order.task, desk)
    }
  }

  claim if succeeds {
    any seat, desk in old @desks {
      (order.seat is none or order.seat == seat)
        and (old self).is_fair(order.task, desk)
        and result.scribe == desk.scribe.name
        and @desks == (old @desks).with_item_at(seat, Desk { ..desk, is_busy: true })
        and @parchment == old @parchment - (old self).cost_of(order.task, desk.scribe.hand)
    }
  }

  // Whatever a scribe reads is on the shelf.
  claim if succeeds {
    every id in order.task.books() { old @volumes[id].place == :shelf }
  }

  // And he works from just the books that the order names.
  claim before Family.copy_book(family, number, _, _, _) {
    order.task is :copying(id) and family == old @families[id.work] and number == id.number
  }

  claim before Family.mend(family, number, _, _, _) {
    order.task is :mending(id) and family == old @families[id.work] and number == id.number
  }

  claim before Family.compare(family, numbers, _, _) {
    order.task is :comparing(id, witnesses)
      and family == old @families[id.work]
      and numbers == [id.number] + witnesses.map(witness => witness.number)
      and every witness in witnesses { witness.work == id.work }
  }

  // A reading that none of those books has, true or false, can't come from comparing them.
  claim if succeeds and order.task is :comparing(id, witnesses) {
    every place, cell in @book(id).cells {
      cell == old @book(id).cells[place]
        or any witness in witnesses { cell == old @book(witness).cells[place] }
    }
  }

  // A copy or a repair is signed by the scribe who's on the receipt, with this year and that book.
  claim if succeeds and order.task is :copying(parent) {
    result.outcome is :copied(named, made, _)
      and named == parent
      and not (old @volumes).has(made)
      and @is_fresh_copy(made, parent, result.scribe)
  }

  claim if succeeds and order.task is :mending(id) {
    act = Act { job: :repair, scribe: result.scribe, year: @year, book: id.number }
    families.differs_only_by(@book(id).cells, old @book(id).cells, act)
  }

  // Each book that's used is the worse for it, and can't serve another job in this decade.
  claim if succeeds {
    every id in order.task.books() {
      @volumes[id].place is :desk | :lent(_, _) and @volumes[id].wear > old @volumes[id].wear
    }
  }

  // No other book changes or moves.
  claim every id, volume in old @volumes { order.task.names(id) or @volumes.get(id) == volume }
  claim every id, _ in old @volumes { order.task.alters(id) or @book(id) == old @book(id) }

  if @objection_to(order.task) is some(refusal) { fail refusal }
  seat = order.seat else @best_free_seat(order.task) else fail Refusal.all_busy
  scribe = copy @desks[seat].scribe
  if @desks[seat].is_busy { fail Refusal.busy(scribe.name) }

  outcome = match order.task {
    :copying(parent) => {
      leaves = leaves_to_copy(@families[parent.work], scribe.hand)
      if leaves > @parchment { fail Refusal.short_of_parchment(scribe.name, leaves) }
      @parchment -= leaves
      number = @families[parent.work].copy_book(parent.number, scribe, @year, edit @rng)
      made = BookId { work: parent.work, number }
      @volumes[made] = Volume { place: :desk }
      Outcome.copied(parent, made, leaves)
    }
    :comparing(id, _) => {
      @volumes[id].is_checked = true
      numbers = order.task.books().map(book => book.number)
      Outcome.corrected(id, @families[id.work].compare(numbers, scribe.hand, edit @rng))
    }
    :mending(id) => {
      Outcome.mended(id, @families[id.work].mend(id.number, scribe.name, @year, edit @rng))
    }
    :lending(id, house) => Outcome.lent(id, house, @year + house.years)
  }

  @desks[seat].is_busy = true
  place = if outcome is :lent(_, house, due) { Place.lent(house, due) } else { Place.desk }
  take_down(edit @volumes, order.task.books(), place)
  Receipt { scribe: scribe.name, outcome }
}

fn take_down(edit volumes: Map<BookId, Volume>, ids: [BookId], place: Place) {
  claim every id: BookId { ids.has(id) or volumes.get(id) == (old volumes).get(id) }
  claim every id in ids {
    (old volumes).get(id) is some(was)
      and volumes.get(id) is some(volume)
      and volume.place == place
      and volume.wear > was.wear
  }

  for at, id in ids {
    invariant every other: BookId {
      ids[..at].has(other) or volumes.get(other) == (old volumes).get(other)
    }

    volumes[id] = Volume { ..volumes[id], wear: volumes[id].wear + handling_wear, place }
  }
}

// Why these books can't be used for this task, whoever does it.
fn Library.objection_to(self, task: Task) -> Refusal? {
  claim (result is none) == @has_books_for(task)

  books = task.books()
  if books.first_where(id => @volumes[id].place != :shelf) is some(id) {
    return :not_on_shelf(id, @volumes[id].place)
  }

  if Set.of(books).size < books.size { return :same_book_twice }
  if books.any(id => id.work != books[0].work) { return :different_works }
  if task is :mending(id) and @book(id).hole_count() == 0 { return :no_holes(id) }
  if task is :lending(_, house) and @is_lending_to(house) { return :already_borrowing(house) }
  none
}

fn Library.best_free_seat(self, task: Task) -> Int? {
  claim match result {
    some(seat) => 0 <= seat < @desks.size and not @desks[seat].is_busy
    none => every desk in @desks { desk.is_busy }
  }

  // Work that needs no skill goes to the scribe who's least missed.
  preferred: [Hand; 3] = match task {
    :copying(_) => [:steady, :hasty, :learned]
    :comparing(_, _) => [:learned, :steady, :hasty]
    :mending(_) | :lending(_, _) => [:hasty, :learned, :steady]
  }

  prove every hand: Hand {
    hand == preferred[0] or hand == preferred[1] or hand == preferred[2]
  }

  for hand in preferred {
    seat = @desks.find_where(desk => not desk.is_busy and desk.scribe.hand == hand)
    if seat is not none { return seat }
  }

  none
}
