import random
import ./families { Mishap }
import ./library { Order }

const copied = Act { job: :copying, scribe: "Odo", year: 900, book: 1 }
const mended = Act { job: :repair, scribe: "Ivo", year: 950, book: 2 }
const proverb: List<Text> = ["The", "goat", "fears", "the", "frost", "and", "the", "king."]

const battered: List<Cell> = [
  :changed(:guess("The"), mended, :hole),
  :changed(:swap("moat"), copied, :word("boat")),
  :changed(:guess("and"), mended, :hole),
  :authentic("the"),
  :changed(:skip, copied, :word("frost")),
  :changed(:skip, copied, :word("and")),
  :hole(Mishap { peril: :mice, year: 880, book: 0 }),
  :changed(:swap("ring."), copied, :word("king.")),
]

expect true_words(battered, proverb) == 2
expect marked(battered, proverb) == "The *moat* *and* the [...] ___ *ring.*"
expect sentences(["One.", "Two", "three?", "Four"]) == [(0, 1), (1, 3), (3, 4)]

test "each change is traced to its act, and each hole to its mishap" {
  expect trace_changes(1, battered, proverb) == [
    `* "The": guessed rightly by Ivo when mending B3, 950.`,
    `* "goat" → "moat": misread from "boat" by Odo when writing B2, 900.`,
    `* "fears" → "and": guessed by Ivo when mending B3, 950.`,
    `* "frost and": skipped by Odo when writing B2, 900.`,
    `* "the": lost to mice in B1, 880.`,
    `* "king." → "ring.": misread by Odo when writing B2, 900.`,
  ]
}

test "the report sets the best book beside the original, above the tree" {
  originals = passages.parse("# Amen\nAlpha omega. Amen!")
  var game = Library(originals, random.new(1))
  _ = game.give(Order { task: :copying(BookId { work: 0, number: 0 }) })
  expect report(game, originals)[3..].join("\n") == """

    --- A  Amen ---
    THE ORIGINAL                           │ THE BEST SURVIVING BOOK, A1
    Alpha omega.                           │ Alpha omega.
    Amen!                                  │ Amen!

    A1 the author's book; SURVIVES
    │  3 of 3 words are true: the best
    └─A2 by Odo, 800; SURVIVES
         3 of 3 words are true

    Works surviving: 1 of 1. True words: 3 of 3 (100%).
    You lay down your keys before the work is done.
    """
}

test "a lost book saves nothing" {
  originals = passages.parse("Alpha omega.")
  var game = Library(originals, random.new(1))
  while not game.is_over() { _ = game.pass_decade() }
  lines = report(game, originals)
  expect lines.any(line => line.ends_with("NO BOOK SURVIVES"))
  expect lines.has("Works surviving: 0 of 1. True words: 0 of 2 (0%).")
}
