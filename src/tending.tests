import random
import ./passages
import ./library { Outcome }

const a1 = BookId { work: 0, number: 0 }
const a2 = BookId { work: 0, number: 1 }
const a3 = BookId { work: 0, number: 2 }
const b1 = BookId { work: 1, number: 0 }
const b2 = BookId { work: 1, number: 1 }
const c1 = BookId { work: 2, number: 0 }
const d1 = BookId { work: 3, number: 0 }

fn assign(edit game: Library, tasks: [Task]) {
  for task in tasks { _ = game.give(Order { task }) }
}

// It's 820. A has three books on the shelf, B has two, and the other works have one.
fn stocked_library() -> Library {
  var game = Library(passages.parse("amen\n\n".repeat(12)), random.new(1))
  assign(edit game, [:copying(a1), :copying(b1)])
  _ = game.pass_decade()
  assign(edit game, [:copying(a2)])
  _ = game.pass_decade()
  game
}

fn chores_done(edit game: Library, tended: [Int]) -> List<Outcome> {
  do_chores(edit game, tended).map(done => done.outcome)
}

test "the newest book is checked against all the others on the shelf, newest first" {
  var game = stocked_library()
  expect check_for(catalog(game, 0)) == :comparing(a3, [a2, a1])
  assign(edit game, [:copying(b1), :lending(a2, :iona)])
  expect check_for(catalog(game, 0)) == :comparing(a3, [a1])
  expect check_for(catalog(game, each(1, 2))) is none
}

test "an older book isn't checked in place of a newest one that's on loan" {
  var game = stocked_library()
  assign(edit game, [:lending(a3, :toledo)])
  expect chores_done(edit game, [0]).is_empty()
}

test "the last free scribe takes the first check on the list" {
  var game = stocked_library()
  assign(edit game, [:copying(c1), :copying(d1)])
  expect chores_done(edit game, [2, 1, 0]) == [:corrected(b2, 0)]
}

test "the oldest spare book of the first checked work goes to Fulda, if Fulda is free" {
  var game = stocked_library()
  expect chores_done(edit game, [0, 1]) == [:corrected(a3, 0), :corrected(b2, 0)]
  _ = game.pass_decade()
  (tended, spare) = each(([2, 0, 1], a1), ([2, 1, 0], b1))
  expect chores_done(edit game, tended) == [:lent(spare, :fulda, 850)]
  _ = game.pass_decade()
  expect chores_done(edit game, tended).is_empty()
}

test "a spare book is lent while the newest is in use, but not while it's away" {
  var game = stocked_library()
  expect loan_for(catalog(game, 0)) is none
  assign(edit game, [:comparing(a3, [a1])])
  expect loan_for(catalog(game, 0)) == :lending(a2, :fulda)
  _ = game.pass_decade()
  assign(edit game, [:lending(a3, :iona)])
  expect loan_for(catalog(game, 0)) is none
}

test "a worn work doesn't need copying while its only book is on loan" {
  var game = stocked_library()
  while game.condition(c1) is :fresh | :sound { _ = game.pass_decade() }
  expect alarm_for(game, 2) == :needs_copying

  assign(edit game, [:lending(c1, :fulda)])
  _ = game.pass_decade()
  expect alarm_for(game, 2) is none

  // With this seed it never gets home, which raises the alarm in that decade only.
  expect game.pass_decade().has(:book_lost(c1, :vanished))
  expect alarm_for(game, 2) == :lost
  _ = game.pass_decade()
  expect alarm_for(game, 2) is none
}
