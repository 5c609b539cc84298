import ./fixtures { a1, a2, a3, assign, b1, b2, c1, d1, library_of, library_of_amens }
import ./library { Outcome }

// It's 820. A has three books on the shelf, B has two, and the other works have one.
fn stocked_library() -> Library {
  var game = library_of_amens(12)
  _ = assign(edit game, :copying(a1))
  _ = assign(edit game, :copying(b1))
  _ = game.pass_decade()
  _ = assign(edit game, :copying(a2))
  _ = game.pass_decade()
  game
}

fn chores_done(edit game: Library, tended: [Int]) -> List<Outcome> {
  do_chores(edit game, tended).map(done => done.outcome)
}

test "the newest book is checked against all the others on the shelf, newest first" {
  var game = stocked_library()
  expect check_for(catalog(game, 0)) == :comparing(a3, [a2, a1])
  _ = assign(edit game, :copying(b1))
  _ = assign(edit game, :lending(a2, :iona))
  expect check_for(catalog(game, 0)) == :comparing(a3, [a1])
  expect check_for(catalog(game, each(1, 2))) is none
}

test "an older book isn't checked in place of a newest one that's on loan" {
  var game = stocked_library()
  _ = assign(edit game, :lending(a3, :toledo))
  expect chores_done(edit game, [0]).is_empty()
}

test "the last free scribe takes the first check on the list" {
  var game = stocked_library()
  _ = assign(edit game, :copying(c1))
  _ = assign(edit game, :copying(d1))
  expect chores_done(edit game, [2, 1, 0]) == [:corrected(b2, 0)]
}

test "the oldest spare book of the first checked work goes to Fulda, if Fulda is free" {
  var game = stocked_library()
  expect chores_done(edit game, [0, 1]) == [:corrected(a3, 0), :corrected(b2, 0)]
  _ = game.pass_decade()
  (tended, spare) = each(([2, 0, 1], a1), ([2, 1, 0], b1))
  expect chores_done(edit game, tended) == [:lent(spare, :fulda, 850)]
  _ = game.pass_decade()
  expect chores_done(edit game, tended).is_empty()
}

test "a spare book is lent while the newest is in use, but not while it's away" {
  var game = stocked_library()
  expect loan_for(catalog(game, 0)) is none
  _ = assign(edit game, :comparing(a3, [a1]))
  expect loan_for(catalog(game, 0)) == :lending(a2, :fulda)
  _ = game.pass_decade()
  _ = assign(edit game, :lending(a3, :iona))
  expect loan_for(catalog(game, 0)) is none
}

test "a worn work doesn't need copying while its only book is on loan" {
  var game = stocked_library()
  while game.condition(c1) is :fresh | :sound { _ = game.pass_decade() }
  expect alarm_for(game, 2) == :needs_copying

  _ = assign(edit game, :lending(c1, :fulda))
  _ = game.pass_decade()
  expect alarm_for(game, 2) is none

  // With this seed it never gets home, which raises the alarm in that decade only.
  expect game.pass_decade().has(:book_lost(c1, :vanished))
  expect alarm_for(game, 2) == :lost
  _ = game.pass_decade()
  expect alarm_for(game, 2) is none
}

// Gives these orders for work A, a decade apart, and lets the last decade pass too. The library has
// eight works, so that there's parchment for several copies. It takes the first seed with which
// each order can be given, and no book of A is lost.
fn library_after(decades: [List<Task>], text: Str = "amen ".repeat(200)) -> Library {
  for seed in 0..1000 {
    var game = library_of("{text}\n\n".repeat(8), seed)
    for tasks in decades {
      _ = tasks.map(task => assign(edit game, task)) catch _ { break }
      _ = game.pass_decade()
    }

    if game.year == 800 + 10 * decades.size and game.survivors(0) == game.all_books(0) {
      return game
    }
  }

  panic("no seed allows those orders")
}

test "a mended book is left out of a check, unless the book was copied straight from it since" {
  (decades, check): (List<List<Task>>, Task?) = each(
    ([[:copying(a1)], [:mending(a1)]], none),
    ([[], [:mending(a1)], [:copying(a1)]], :comparing(a2, [a1])),
    ([[], [:mending(a1)], [:copying(a1)], [:mending(a1)]], none),
    ([[], [:mending(a1)], [:copying(a1)], [:copying(a2)]], :comparing(a3, [a2])),
    ([[:copying(a1)], [:mending(a2)], [:copying(a1)]], :comparing(a3, [a1])),
    ([[], [:mending(a1)], [:lending(a1, :iona)], [], [], []], :comparing(a2, [a1])),
    ([[], [:lending(a1, :iona)], [], [], [], [:mending(a1)]], none),
  )

  expect check_for(catalog(library_after(decades), 0)) == check
}

test "a mender who guesses nothing doesn't keep a book out of a check" {
  game = library_after([[:copying(a1)], [:mending(a1)]], "amen")
  expect game.book(a1).page() == [:hole] and check_for(catalog(game, 0)) == :comparing(a2, [a1])
}

test "a book with only a mended one beside it stays unchecked, until the player compares them" {
  var game = library_after([[:copying(a1)], [:mending(a1)]])
  expect chores_done(edit game, [0]).is_empty() and not game.volumes[a2].is_checked
  _ = assign(edit game, :comparing(a2, [a1]))
  expect game.volumes[a2].is_checked
}

test "a mended book can be checked itself, or lent" {
  var game = library_after([[:copying(a1)], [:mending(a2)]])
  expect chores_done(edit game, [0]) is [:corrected(id, _)] and id == a2
  expect loan_for(
    catalog(library_after([[:copying(a1)], [:mending(a1)], [:comparing(a2, [a1])]]), 0)
  ) is some(:lending(lent, :fulda)) and lent == a1
}
