import random
import ./ending
import ./library { BookId }
import ./sayings

// A careful player checks each new copy against its parent, and fills the newest book's holes from
// the others. He copies the newest book in good time, lends the old ones, and never guesses.
fn play_carefully(edit game: Library) {
  var checks = List<Task>(), copies = List<(Int, Task)>(), loans = List<Task>()
  for work in 0..game.families.size {
    at_hand = game.survivors(work).filter(id => game.volumes[id].place == :shelf)
    newest = at_hand.last() else continue
    older = at_hand[..at_hand.size - 1].reversed()
    wear = game.volumes[newest].wear
    if not older.is_empty() and (wear <= 5 or can_fill_holes(game, newest, older)) {
      checks.push(:comparing(newest, older))
    } else if wear >= 25 and newest == game.survivors(work).last() {
      copies.push((-wear, :copying(newest)))
    }

    for id in older { loans.push(:lending(id, :fulda)) }
  }

  for task in checks + copies.sorted_by(pair => pair.0).map(pair => pair.1) + loans {
    _ = game.give(Order { task }) catch _ { continue }
  }
}

fn can_fill_holes(game: Library, id: BookId, others: [BookId]) -> Bool {
  for place, reading in game.book(id).page() {
    if reading == :hole and others.any(other => game.book(other).page()[place] is :word(_)) {
      return true
    }
  }

  false
}

// Plays games to their end, and returns the share of words and of works that survive, in percent.
fn average_result(games: Int, play_decade: fn(edit Library)) -> (Int, Int) {
  var saved = 0, total = 0, works_left = 0
  for seed in 0..games {
    var rng = random.new(seed)
    originals = sayings.generate(edit rng)
    var game = Library(originals, rng)
    while not game.is_over() {
      play_decade(edit game)
      _ = game.pass_decade()
    }

    for work, original in originals {
      saved += ending.words_saved(game, work, original.words)
      total += original.words.size
      if not game.survivors(work).is_empty() { works_left += 1 }
    }
  }

  (saved * 100 / total, works_left * 100 / (games * 5))
}

test "the steward saves most works in a poor state, and a careful player does much better" {
  (steward_words, steward_works) =
    average_result(100, (edit game) => { _ = give_orders(edit game) })
  (careful_words, _) = average_result(100, (edit game) => play_carefully(edit game))
  expect steward_works > 50 and 30 <= steward_words <= 60
  expect steward_words + 10 <= careful_words <= 90
}
