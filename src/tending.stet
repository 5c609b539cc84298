// The chores that spare scribes do for the tended works, and when those works need the player. Both
// go by what he can see, and never by what a book says.
import ./families { Origin }
import ./library { BookId, Condition, Library, Order, Place, Receipt, Task, Volume }

// What the shelf, the receipts and the news have told the player about a book.
data KnownBook {
  id: BookId,
  place: Place,
  condition: Condition,
  is_checked: Bool,
  origin: Origin,
  last_mended: Int?,
}

// Every book that a work has had, oldest first.
fn catalog(game: Library, work: Int) -> List<KnownBook> {
  claim result.size == game.families[work].books.size
  claim every number, book in result {
    book.id == BookId { work, number }
      and game.volumes.get(book.id) is some(volume)
      and book.place == volume.place
      and book.condition == game.condition(book.id)
      and book.is_checked == volume.is_checked
      and book.origin == game.book(book.id).origin
      and book.last_mended == game.book(book.id).last_mended
  }

  game.all_books(work).map(id => {
    volume = game.volumes[id]
    KnownBook {
      id,
      place: volume.place,
      condition: game.condition(id),
      is_checked: volume.is_checked,
      origin: game.book(id).origin,
      last_mended: game.book(id).last_mended,
    }
  })
}

fn surviving(books: [KnownBook]) -> List<KnownBook> {
  books.filter(book => book.place is not :lost(_, _))
}

fn older_on_shelf(books: [KnownBook], than: KnownBook) -> List<KnownBook> {
  books.filter(book => book.id.number < than.id.number and book.place == :shelf)
}

// Puts the free scribes to work for this decade. A chore that's refused is passed over.
pub fn do_chores(edit game: Library, tended: [Int]) -> List<Receipt> {
  claim game.parchment == old game.parchment
  claim before Library.give(_, order) { is_chore(order, tended) }

  // A mended book corrects no other, except a copy that was made from it since.
  claim before Library.give(now, order) {
    if order.task is :comparing(id, witnesses) {
      every witness in witnesses {
        if now.book(witness).last_mended is some(mended) {
          now.book(id).origin is :copied(parent, _, year)
            and parent == witness.number
            and year > mended
        }
      }
    }
  }

  // An untended work's books keep their words, their wear and their place.
  claim every id, volume in old game.volumes {
    tended.has(id.work) or (game.volumes.get(id) == volume and game.book(id) == old game.book(id))
  }

  // No work loses its last book at home.
  claim every work: Int {
    if has_book_at_home(old game, work) { has_book_at_home(game, work) }
  }

  var receipts = List<Receipt>()
  for work in tended {
    invariant every id, was in old game.volumes {
      if was.place is :shelf | :desk {
        game.volumes.get(id) is some(Volume { place: :shelf | :desk, .. })
      }
    }

    task = check_for(catalog(game, work)) else continue
    receipt = game.give(Order { task }) catch _ { continue }
    receipts.push(receipt)
  }

  loan = first_loan(game, tended) else return receipts
  receipt = game.give(Order { task: loan }) catch _ { return receipts }
  receipts + [receipt]
}

// It names no scribe, and either compares a tended work's books or lends one to Fulda.
pub spec fn is_chore(order: Order, tended: [Int]) -> Bool {
  order.seat is none
    and order.task is :comparing(id, _) | :lending(id, :fulda)
    and tended.has(id.work)
}

spec fn has_book_at_home(game: Library, work: Int) -> Bool {
  any id, volume in game.volumes { id.work == work and volume.place is :shelf | :desk }
}

fn check_for(books: [KnownBook]) -> Task? {
  claim if result is some(task) {
    task is :comparing(_, _) and every id: BookId {
      if task.names(id) {
        any book in books { book.id == id }
      }
    }
  }

  newest = try surviving(books).last()
  if newest.is_checked or newest.place != :shelf { return none }
  witnesses = older_on_shelf(books, newest).filter(book => may_correct(book, newest))
  if witnesses.is_empty() { return none }
  :comparing(newest.id, witnesses.map(book => book.id).reversed())
}

// A mender's guesses would overwrite good words in any book but a copy that was made from them. A
// copy from the year of the mending is Iona's, which came home before the mender began.
fn may_correct(witness: KnownBook, book: KnownBook) -> Bool {
  mended = witness.last_mended else return true
  book.origin is :copied(parent, _, year) and parent == witness.id.number and year > mended
}

fn first_loan(game: Library, tended: [Int]) -> Task? {
  claim if result is some(task) {
    task is :lending(id, :fulda) and tended.has(id.work) and any kept, volume in game.volumes {
      kept.work == id.work and kept != id and volume.place is :shelf | :desk
    }
  }

  for work in tended {
    if loan_for(catalog(game, work)) is some(loan) { return loan }
  }

  none
}

fn loan_for(books: [KnownBook]) -> Task? {
  claim if result is some(task) {
    task is :lending(id, :fulda)
      and any book in books { book.id == id }
      and any kept in books { kept.id != id and kept.place is :shelf | :desk }
  }

  newest = try surviving(books).last()
  if not newest.is_checked or not newest.place.is_at_home() { return none }
  older = older_on_shelf(books, newest)
  spare = try older.first_where(book => book.condition != :crumbling)
  :lending(spare.id, :fulda)
}

pub type Alarm = lost | down_to_one_book | needs_copying

// Why the decade that has just passed should end a wait for this work, if it should.
pub fn alarm_for(game: Library, work: Int) -> Alarm? {
  can_afford_copy = library.leaves_to_copy(game.families[work], :steady) <= game.parchment
  alarm_in(catalog(game, work), game.year, can_afford_copy)
}

fn alarm_in(books: [KnownBook], this_year: Int, can_afford_copy: Bool) -> Alarm? {
  survivors = surviving(books)
  has_lost_a_book = books.any(book => book.place is :lost(_, year) and year == this_year)
  if has_lost_a_book and survivors.is_empty() { return :lost }
  if has_lost_a_book and survivors.size == 1 { return :down_to_one_book }

  needs_copying = survivors.all(book => book.condition is not :fresh | :sound)
    and survivors.any(book => book.place == :shelf)
    and can_afford_copy
  if needs_copying { :needs_copying } else { none }
}

// The shelf, the receipts and the news tell the player this much about a work. What its books and
// its original say may differ, and so may the books' exact wear.
spec fn show_player_the_same(a: Library, b: Library, work: Int) -> Bool {
  0 <= work < min(a.families.size, b.families.size)
    and a.year == b.year
    and a.parchment == b.parchment
    and library.leaves_to_copy(a.families[work], :steady)
      == library.leaves_to_copy(b.families[work], :steady)
    and a.families[work].books.size == b.families[work].books.size
    and every id, volume in a.volumes {
      if id.work == work {
        b.volumes.get(id) is some(other)
          and volume.place == other.place
          and volume.is_checked == other.is_checked
          and a.condition(id) == b.condition(id)
          and a.book(id).origin == b.book(id).origin
          and a.book(id).last_mended == b.book(id).last_mended
      }
    }
}

pub proof fn tending_is_blind(a: Library, b: Library, work: Int) {
  require show_player_the_same(a, b, work)

  // A work's catalog is all that `check_for` and `loan_for` are given.
  claim if catalog(a, work) returns of_a and catalog(b, work) returns of_b { of_a == of_b }
  claim if alarm_for(a, work) returns in_a and alarm_for(b, work) returns in_b { in_a == in_b }
}
