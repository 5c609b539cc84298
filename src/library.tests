import ./choosing
import ./fixtures { a1, a2, a3, assign, b1, c1, d1, library_of, library_of_amens }

// Four works of 30 words, which take 3 leaves each, or 2 in a hasty hand.
fn small_library(seed: Int = 1) -> Library {
  library_of(("the goat fears the frost ".repeat(6) + "\n\n").repeat(4), seed)
}

test "a copy takes parchment and a scribe, and the best copyist goes first" {
  var library = small_library()
  expect library.parchment == 6
  expect assign(edit library, :copying(a1))
    == Receipt { scribe: "Odo", outcome: :copied(a1, a2, 3) }
  expect assign(edit library, :copying(b1)).scribe == "Bede" and library.parchment == 1
  expect assign(edit library, :copying(c1)) fails :short_of_parchment("Alcuin", 3)
}

test "the first parchment covers half of the works or the longest, whichever takes more" {
  (lengths, leaves) = each(([31, 1, 1], 4), ([1, 1, 31], 4), ([20, 20, 20], 3), ([20, 20, 30], 4))
  text = lengths.map(length => "amen ".repeat(length)).join("\n\n")
  expect library_of(text).parchment == leaves
}

test "a scribe does one job in a decade" {
  var library = small_library()
  library.parchment = 100
  expect library.give(Order { task: :copying(a1), seat: 2 }).scribe == "Alcuin"
  expect library.give(Order { task: :copying(b1), seat: 2 }) fails :busy("Alcuin")
  _ = assign(edit library, :copying(b1))
  _ = assign(edit library, :copying(c1))
  expect assign(edit library, :copying(d1)) fails :all_busy
}

test "a book is used once in a decade, and a new one isn't ready yet" {
  var library = small_library()
  _ = assign(edit library, :copying(a1))
  expect assign(edit library, :copying(a1)) fails :not_on_shelf(a1, :desk)
  expect assign(edit library, :copying(a2)) fails :not_on_shelf(a2, :desk)
}

test "pointless work is refused" {
  var library = small_library()
  expect assign(edit library, :comparing(a1, [a1])) fails :same_book_twice
  expect assign(edit library, :comparing(a1, [b1])) fails :different_works
  expect assign(edit library, :mending(a1)) fails :no_holes(a1)
}

test "a new decade frees the scribes and the books" {
  var library = small_library()
  _ = assign(edit library, :copying(a1))
  _ = library.pass_decade()
  expect library.year == 810
  expect library.desks.all(desk => not desk.is_busy)
  expect assign(edit library, :comparing(a2, [a1])).scribe == "Alcuin"
}

test "a neglected library is lost within two centuries, and each loss is told once" (seed: Int) {
  var library = small_library(seed), events = List<Event>()
  while not library.is_over() { events.append(library.pass_decade()) }
  expect library.year <= 1000
  for work in 0..4 {
    expect events.count(event => event == :work_lost(work)) == 1
    expect events.count(event => event is :book_lost(id, _) and id.work == work) == 1
  }

  expect assign(edit library, :copying(a1)) fails :not_on_shelf(a1, :lost(_, _))
}

test "scribes are replaced, by men with different names and a mix of hands" (seed: Int) {
  var library = small_library(seed)
  for _ in 0..50 {
    _ = library.pass_decade()
    expect library.desks.all(desk => desk.retires > library.year)
    expect Set.of(library.desks.map(desk => desk.scribe.name)).size == 3
    expect Set.of(library.desks.map(desk => desk.scribe.hand)).size >= 2
  }
}

test "five centuries bring enough parchment to copy everything only a few times" {
  var library = small_library(each(1..6))
  for _ in 0..50 { _ = library.pass_decade() }
  expect 4 * 12 <= library.parchment <= 7 * 12
}

test "a lent book isn't at hand, and a house borrows one at a time" {
  var library = small_library()
  expect assign(edit library, :lending(a1, :iona)).outcome == :lent(a1, :iona, 840)
  _ = library.pass_decade()
  expect assign(edit library, :copying(a1)) fails :not_on_shelf(a1, :lent(:iona, 840))
  expect assign(edit library, :lending(b1, :iona)) fails :already_borrowing(:iona)
  expect assign(edit library, :lending(b1, :fulda)).outcome == :lent(b1, :fulda, 830)
}

test "a lent book comes back unharmed, on time and with its gift, or never" (
  house: House,
  seed: Int,
) {
  var library = small_library(seed), events = List<Event>()
  _ = assign(edit library, :lending(a1, house))
  while library.year < 800 + house.years {
    expect library.volumes[a1].place is :lent(_, _)
    events = library.pass_decade()
  }

  gift: Gift? = match house {
    :fulda => :parchment(1)
    :iona => :book(a2)
    :toledo => none
  }

  has_returned = library.volumes[a1].place == :shelf
  expect has_returned == events.has(:returned(a1, house, gift))
  expect has_returned != events.has(:book_lost(a1, :vanished))
  expect library.volumes.has(a2) == (has_returned and house == :iona)
  expect library.book(a1).hole_count() == 0 and not library.is_lending_to(house)
}

test "lending can't keep a book from falling apart" {
  var library = small_library()
  library.volumes[a1].wear = 97
  _ = assign(edit library, :lending(a1, each(House.all)))
  expect library.pass_decade().has(:book_lost(a1, :crumbled))
}

// A1 says "friend", while A2 and A3 share the mistake "fiend". All three are on the shelf.
fn library_with_shared_mistake(seed: Int) -> Library {
  var library = library_of("friend", seed)
  odo = Scribe { name: "Odo", hand: :learned }
  for parent in [0, 1] {
    while library.families[0].books.size == parent + 1 {
      var family = copy library.families[0]
      number = family.copy_book(parent, odo, first_year, edit library.rng)
      if family.books[number].page() == [:word("fiend")] { library.families[0] = family }
    }

    library.volumes[BookId { work: 0, number: parent + 1 }] = Volume { place: :shelf }
  }

  library
}

test "no scribe gets the true word from a book that the order doesn't name" (seed: u8) {
  var library = library_with_shared_mistake(seed)
  library.volumes[a1].place = each(Place.shelf, :lent(:toledo, 900), :lost(:burned, 800))
  receipt = library.give(Order { task: :comparing(a3, [a2]), seat: each(0..3) })
  expect receipt.outcome == :corrected(a3, 0)
  expect library.book(a3).page() == [:word("fiend")]
}

test "a book that the order doesn't name has no vote" {
  seat = each(0..3)

  // If A3 voted, the mistake would always win. A scribe may overlook it, so he gets many tries.
  expect numbers_below(30).any(seed => {
    var library = library_with_shared_mistake(seed)
    _ = library.give(Order { task: :comparing(a2, [a1]), seat })
    library.book(a2).page() == [:word("friend")]
  })
}

test "a witness has to be on the shelf too" {
  var library = library_with_shared_mistake(1)
  place = each(Place.desk, :lent(:toledo, 900), :lost(:burned, 800))
  library.volumes[a1].place = place
  expect assign(edit library, :comparing(a3, [a2, a1])) fails :not_on_shelf(a1, place)
}

test "a hole that the compared books share isn't filled from a lost book" {
  var library = library_with_shared_mistake(1)
  library.volumes[a1].place = :lost(:burned, 800)
  for id in [a2, a3] {
    var events = List<Event>()
    while events.is_empty() { library.suffer(id, :damp, edit events) }
  }

  _ = library.give(Order { task: :comparing(a3, [a2]), seat: each(0..3) })
  expect library.book(a3).page() == [:hole]
}

test "the monk of Iona copies the book that he was lent, mistake and all" {
  var gifts = 0
  for seed in 0..20 {
    var library = library_with_shared_mistake(seed)
    library.volumes[a1].place = :lost(:burned, 800)
    _ = assign(edit library, :lending(a2, :iona))
    for _ in 0..4 { _ = library.pass_decade() }
    gift = library.families[0].books.get(3) else continue
    expect gift.origin == :copied(a2.number, "a monk of Iona", 840)
    expect gift.cells == library.book(a2).cells or gift.cells is [:changed(_, _, :word("fiend"))]
    expect library.volumes[BookId { ..a2, number: 3 }] == Volume { wear: 0, place: :shelf }
    gifts += 1
  }

  expect gifts >= 10
}

test "an order goes to the best free copyist, even if only a hasty one could afford it" {
  var library = small_library()
  library.parchment = 2
  expect assign(edit library, :copying(a1)) fails :short_of_parchment("Odo", 3)
  expect library.give(Order { task: :copying(a1), seat: 1 }).outcome == :copied(a1, a2, 2)
  expect library.parchment == 0
}

test "the parchment that Fulda is said to pay really arrives" {
  var library = small_library()
  expect library.receive_thanks(a1, :fulda) == :parchment(1) and library.parchment == 7
}

test "the news of a decade's damage matches the new holes, and only a fire chars or burns" (
  seed: u8,
) {
  var library = small_library(seed)
  while not library.is_over() {
    before = copy library.volumes
    events = library.pass_decade()
    is_fire = events.has(:fire_broke_out)
    expect library.year >= 860 or not is_fire
    for id, was in before {
      expect is_fire or not events.has(:book_lost(id, :burned))
      for peril in Peril.all {
        mishap = Mishap { peril, year: library.year, book: id.number }
        holes = library.book(id).cells.count(cell => cell == :hole(mishap))
        told = events.filter(
          event => event is :damaged(book, cause, _) and book == id and cause == peril
        )
        if holes == 0 {
          expect told.is_empty()
        } else {
          expect told == [:damaged(id, peril, holes)] and (is_fire or peril != :fire)
          expect library.volumes[id].wear > was.wear + wear_per_decade
        }
      }
    }
  }
}

test "a scribe serves for 30 to 60 years" (seed: u8) {
  var library = small_library(seed), hired = Map<Text, Int>()
  for desk in library.desks { hired[desk.scribe.name] = first_year }
  for _ in 0..20 {
    events = library.pass_decade()
    for event in events {
      :succeeded(retired, successor) = event else continue
      expect 30 <= library.year - hired[retired] <= 60
      hired[successor.name] = library.year
    }
  }
}

test "a loan is carried by the scribe who's least missed" {
  var library = small_library()
  expect assign(edit library, :lending(a1, :fulda)).scribe == "Bede"
  expect assign(edit library, :lending(b1, :iona)).scribe == "Alcuin"
}

test "Toledo keeps a book that would crumble at home, though it may never come back" {
  var places = List<Place>()
  for seed in 0..40 {
    var library = small_library(seed)
    library.volumes[a1].wear = 70
    _ = assign(edit library, :lending(a1, :toledo))
    for _ in 0..10 { _ = library.pass_decade() }
    places.push(library.volumes[a1].place)
  }

  vanished = places.count(place => place == :lost(:vanished, 900))
  expect 1 <= vanished <= 10 and places.count(place => place == :shelf) == 40 - vanished
}

test "a book on loan keeps its work and the game alive" {
  var library = library_with_shared_mistake(1)
  _ = assign(edit library, :lending(a1, :toledo))
  for id in [a2, a3] { library.volumes[id].wear = fatal_wear }
  expect library.pass_decade().count(event => event is :work_lost(_)) == 0
  expect library.survivors(0) == [a1] and not library.is_over()
}

fn Library.checked_books(self) -> List<BookId> {
  @volumes.keys().filter(id => @volumes[id].is_checked)
}

test "an accepted comparison checks just its first book, even if it finds nothing" {
  var library = library_with_shared_mistake(1)
  expect assign(edit library, :comparing(a2, [a2])) fails :same_book_twice
  expect library.checked_books().is_empty()
  expect assign(edit library, :comparing(a3, [a2])).outcome == :corrected(a3, 0)
  expect library.checked_books() == [a3]
}

test "a book stays checked through any job or loan, until it gains a hole" (seed: u8) {
  var library = library_with_shared_mistake(seed)
  library.volumes[a3].is_checked = true
  _ = assign(edit library, each(Task.copying(a3), :comparing(a2, [a3]), :lending(a3, :iona)))
  while not library.is_over() {
    _ = library.pass_decade()
    expect library.volumes[a3].is_checked == (library.book(a3).hole_count() == 0)
    expect library.checked_books().all(id => id == a2 or id == a3)
  }
}

// This one is here, and not beside choosing.stet, because it sets the books' wear and place.
test "the best book to copy is the oldest of equals, however worn, but has to be on the shelf" {
  var library = library_of_amens(1)
  _ = assign(edit library, :copying(a1))
  expect library.book(a2).page() == library.book(a1).page()
  expect choosing.best_to_copy(library, 0) is none

  library.volumes[a1] = Volume { wear: 99, place: :shelf }
  library.volumes[a2] = Volume { place: :shelf, is_checked: true }
  expect choosing.best_to_copy(library, 0) == a1

  library.volumes[a1].place = each(Place.desk, Place.lent(:fulda, 820), Place.lost(:burned, 800))
  expect choosing.best_to_copy(library, 0) == a2
}
