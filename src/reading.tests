import random
import ./fixtures { a1, library_of, with_skips }

test "books are lined up, and a place that all of them skip leaves no trace" {
  first: List<Reading> = [:word("The"), :word("goat"), :skipped, :word("fears"), :word("frost.")]
  second: List<Reading> = [:word("the"), :word("boat"), :skipped, :skipped, :hole]
  expect interlinear(["A9", "A10"], [first, second])
    == ["A9   The goat fears frost.", "A10  the boat       ___", "         ^"]
}

test "books that read the same are shown the same, wherever their scribes skipped" (seed: Int) {
  var rng = random.new(seed)
  marks = [Reading.word("holy"), :word("holy"), :word("Lord"), :hole]
  passage = List.filled_by(rng.between(1, 12), _ => marks[rng.below(marks.size)])
  pages = List.filled_by(3, _ => with_skips(passage, 4, edit rng))

  names: List<Text> = ["A1", "A2", "A3"]
  expect interlinear(names, pages) == interlinear(names, List.filled(3, passage))
}

test "books whose skips overlap, and that read differently, keep their own words" {
  first: List<Reading> = [:word("a"), :skipped, :skipped, :word("d"), :word("e")]
  second: List<Reading> = [:word("a"), :word("b"), :skipped, :skipped, :word("e")]
  expect interlinear(["A1", "A2"], [first, second]) == ["A1  a   d e", "A2  a b   e", ""]
}

test "a long work is broken to fit the page, and loses no word" {
  page = List.filled(100, Reading.word("amen"))
  lines = interlinear(["A1", "A2"], [page, page])
  expect lines.all(line => line.size <= 80)
  expect lines.sum(line => line.count("amen")) == 200
}

test "a lost book can't be read" {
  var game = library_of("One two.")
  expect book(game, a1) == ["A1  One two."] and work(game, 0) == book(game, a1)

  while not game.is_over() { _ = game.pass_decade() }
  expect not book(game, a1)[0].contains("One")
  expect work(game, 0) == ["No book of A is here to read."]
}
