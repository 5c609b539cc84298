import random
import ./families { Mishap }
import ./fixtures { a1, assign }
import ./random_play

const copied = Act { job: :copying, scribe: "Odo", year: 900, book: 1 }
const mended = Act { job: :repair, scribe: "Ivo", year: 950, book: 2 }
const proverb: List<Text> = ["The", "goat", "fears", "the", "frost", "and", "the", "king."]

const battered: List<Cell> = [
  :changed(:guess("The"), mended, :hole),
  :changed(:swap("moat"), copied, :word("boat")),
  :changed(:guess("and"), mended, :hole),
  :authentic("the"),
  :changed(:skip, copied, :word("frost")),
  :changed(:skip, copied, :word("and")),
  :hole(Mishap { peril: :mice, year: 880, book: 0 }),
  :changed(:swap("ring."), copied, :word("king.")),
]

expect true_words(battered, proverb) == 2
expect marked(battered, proverb) == "The *moat* *and* the [...] ___ *ring.*"
expect sentences(["One.", "Two", "three?", "Four"]) == [(0, 1), (1, 3), (3, 4)]

test "each change is traced to its act, and each hole to its mishap" {
  expect trace_changes(1, battered, proverb) == [
    `* "The": guessed rightly by Ivo when mending B3, 950.`,
    `* "goat" → "moat": misread from "boat" by Odo when writing B2, 900.`,
    `* "fears" → "and": guessed by Ivo when mending B3, 950.`,
    `* "frost and": skipped by Odo when writing B2, 900.`,
    `* "the": lost to mice in B1, 880.`,
    `* "king." → "ring.": misread by Odo when writing B2, 900.`,
  ]
}

test "the report sets the best book beside the original, above the tree" {
  originals = passages.parse("# Amen\nAlpha omega. Amen!")
  var game = Library(originals, random.new(1))
  _ = assign(edit game, :copying(a1))
  expect report(game, originals)[3..].join("\n") == """

    --- A  Amen ---
    THE ORIGINAL                           │ THE BEST SURVIVING BOOK, A1
    Alpha omega.                           │ Alpha omega.
    Amen!                                  │ Amen!

    A1 the author's book; SURVIVES
    │  3 of 3 words are true: the best
    └─A2 by Odo, 800; SURVIVES
         3 of 3 words are true

    Works surviving: 1 of 1. True words: 3 of 3 (100%).
    You lay down your keys before the work is done.
    """
}

test "a lost book saves nothing" {
  originals = passages.parse("Alpha omega.")
  var game = Library(originals, random.new(1))
  while not game.is_over() { _ = game.pass_decade() }
  lines = report(game, originals)
  expect lines.any(line => line.ends_with("NO BOOK SURVIVES"))
  expect lines.has("Works surviving: 0 of 1. True words: 0 of 2 (0%).")
}

// The rest of this file reads whole endings as a player would, and checks them against the books.
// It calls none of the report's helpers, so that it can't share their mistakes.
test "the printed ending is true to the game" (seed: u8) {
  (opened, originals) = random_play.start(seed)
  var sitting = opened, rng = random.new(seed)
  while not sitting.is_over() {
    for _ in 0..25 {
      if not sitting.is_over() {
        _ = sitting.reply_to(random_play.some_command(sitting.game, edit rng))
      }
    }

    // The player may quit at any time.
    check_ending(sitting.game, originals)
  }
}

fn check_ending(game: Library, originals: [Passage]) {
  printed = report(game, originals).join("\n")
  (body, last_lines) = printed.cut_text("\n\nWorks surviving: ")
  sections = body.split_text("\n\n--- ").list()
  expect sections.size == 1 + originals.size

  var saved = 0, total = 0, works_left = 0
  for work, original in originals {
    best = plainly_best(game, work, original)
    check_work(sections[work + 1], game, work, original, best)
    total += original.words.size
    if best is some(id) {
      saved += plain_score(game, id, original)
      works_left += 1
    }
  }

  totals = "{works_left} of 5. True words: {saved} of {total} ({saved * 100 / total}%)."
  expect last_lines is some(text) and text.lines()[0] == totals
}

// This is enough for the generated sayings.
fn plainly_true(cell: Cell, original: Str) -> Bool {
  cell.reading() is :word(word)
    and word.trim_chars(punctuation).equals_no_case_ascii(original.trim_chars(punctuation))
}

const punctuation = ascii_set(".,;")

fn plain_score(game: Library, id: BookId, original: Passage) -> Int {
  var score = 0
  for place, cell in game.book(id).cells {
    if plainly_true(cell, original.words[place]) { score += 1 }
  }

  score
}

fn plainly_best(game: Library, work: Int, original: Passage) -> BookId? {
  var best: BookId? = none, best_score = -1
  for id, volume in game.volumes {
    if id.work != work or volume.place is :lost(_, _) { continue }
    score = plain_score(game, id, original)
    if score > best_score { (best, best_score) = (id, score) }
  }

  best
}

fn check_work(section: Str, game: Library, work: Int, original: Passage, best: BookId?) {
  paragraphs = section.split_text("\n\n").list()
  rows = paragraphs[0].lines()
  expect rows[0] == "{of_work(work)}  {original.title} ---"
  expect column(rows[2..], 0) == original.words
  check_tree(paragraphs[paragraphs.size - 1], game, work, original, best)

  account = paragraphs[1..paragraphs.size - 1].join("\n")
  if best is some(id) {
    expect rows[1].ends_with("│ THE BEST SURVIVING BOOK, {of_book(id)}")
    check_wording(column(rows[2..], 1), game.book(id).cells, original)
    check_account(account, work, game.book(id).cells, original)
  } else {
    expect column(rows[1..], 1) == ["NO", "BOOK", "SURVIVES"] and account.is_empty()
  }
}

fn column(rows: [Str], side: Int) -> List<Text> {
  rows.flat_map(row => row.split_text("│").list()[side].words().map(word => "{word}"))
}

fn check_wording(printed: [Text], cells: [Cell], original: Passage) {
  expected = List.filled_by(cells.size, place => match cells[place].reading() {
    :word(word) if plainly_true(cells[place], original.words[place]) => "{word}"
    :word(word) => "*{word}*"
    :hole => "___"
    :skipped => "[...]"
  })

  expect with_skips_merged(printed) == with_skips_merged(expected)
}

fn with_skips_merged(shown: [Text]) -> List<Text> {
  var merged = List<Text>()
  for word in shown {
    if word != "[...]" or merged.last() != word { merged.push(word) }
  }

  merged
}

// The entries have to go through the book's changes in order, with none left out or left over.
fn check_account(account: Str, work: Int, cells: [Cell], original: Passage) {
  places = numbers_below(cells.size).filter(place => cells[place] is not :authentic(_))
  unwrapped = account.replace("\n  ", " ")
  var done = 0
  for entry in unwrapped.lines() {
    (change, cause) = entry.trim_prefix(`* "`).cut_text(`": `)
    (was, now) = change.cut_text(`" → "`)
    for at, word in was.words().list() {
      cell = cells[places[done]]
      expect word == original.words[places[done]]
      expect cause is some(text) and text.ends_with(signature(work, cell))
      if cell.reading() is :word(written) { expect (now else was).words().get(at) == written }
      done += 1
    }
  }

  expect done == places.size
}

fn signature(work: Int, cell: Cell) -> Text {
  match cell {
    :authentic(_) => panic("the author's own word has no entry")
    :hole(mishap) => " {mishap.peril.name} in {of_work(work)}{mishap.book + 1}, {mishap.year}."
    :changed(_, act, _) => {
      job = if act.job == :copying { "writing" } else { "mending" }
      " by {act.scribe} when {job} {of_work(work)}{act.book + 1}, {act.year}."
    }
  }
}

// A book as the tree shows it. Its `lines` begin with its own, and go on to the remarks below it.
data Drawn { parent: Text?, lines: List<Text> }

fn read_tree(tree: Str, work: Int) -> Map<Text, Drawn> {
  var drawn = Map<Text, Drawn>(), ancestors = List<Text>()
  for line in tree.lines() {
    (branches, text) = unicode.split_prefix_where(line, c => c is ' ' | '│' | '├' | '└' | '─')
    if text.starts_with(of_work(work)) {
      name = text.cut(' ').0
      expect not drawn.has(name)
      ancestors.truncate(branches.char_count() / 2)
      drawn[name] = Drawn { parent: ancestors.last(), lines: [] }
      ancestors.push(name)
    }

    drawn[ancestors[ancestors.size - 1]].lines.push(text)
  }

  drawn
}

fn check_tree(tree: Str, game: Library, work: Int, original: Passage, best: BookId?) {
  drawn = read_tree(tree, work)
  names = List.filled_by(game.families[work].books.size, number => of_book(BookId { work, number }))
  expect drawn.size == names.size
  for number, book in game.families[work].books {
    id = BookId { work, number }
    var parent: Text? = none, birth = "the author's book"
    if book.origin is :copied(from, scribe, year) {
      (parent, birth) = (names[from], "by {scribe}, {year}")
    }

    place = game.volumes[id].place
    fate = match place {
      :shelf | :desk => "SURVIVES"
      :lent(house, _) => "SURVIVES at {house.title}"
      :lost(how, year) => "{how.name} in {year}"
    }

    var lines: List<Text> = ["{names[number]} {birth}; {fate}"]
    sources = book.sources.map(source => names[source]).join(", ")
    if not sources.is_empty() { lines.push("corrected from {sources}") }
    if place is not :lost(_, _) {
      score = "{plain_score(game, id, original)} of {original.words.size} words are true"
      lines.push(if id == best { "{score}: the best" } else { score })
    }

    expect drawn[names[number]] == Drawn { parent, lines }
  }
}
