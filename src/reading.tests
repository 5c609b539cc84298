import random
import ./passages

test "books are lined up, and a place that all of them skip leaves no trace" {
  first: List<Reading> = [:word("The"), :word("goat"), :skipped, :word("fears"), :word("frost.")]
  second: List<Reading> = [:word("the"), :word("boat"), :skipped, :skipped, :hole]
  expect interlinear(["A9", "A10"], [first, second])
    == ["A9   The goat fears frost.", "A10  the boat       ___", "         ^"]
}

test "a long work is broken to fit the page, and loses no word" {
  page = List.filled(100, Reading.word("amen"))
  lines = interlinear(["A1", "A2"], [page, page])
  expect lines.all(line => line.size <= 80)
  expect lines.sum(line => line.count("amen")) == 200
}

test "a lost book can't be read" {
  var game = Library(passages.parse("One two."), random.new(1))
  a1 = BookId { work: 0, number: 0 }
  expect book(game, a1) == ["A1  One two."] and work(game, 0) == book(game, a1)

  while not game.is_over() { _ = game.pass_decade() }
  expect not book(game, a1)[0].contains("One")
  expect work(game, 0) == ["No book of A is here to read."]
}
