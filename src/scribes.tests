import ./fixtures { page_of, with_skips }

// The page as it looks after the changes.
fn changed(page: [Reading], changes: [Change?]) -> Text {
  var shown = List<Text>()
  for place, reading in page {
    match (changes[place], reading) {
      (some(:swap(word)), _) | (some(:guess(word)), _) | (none, :word(word)) => shown.push(word)
      (none, :hole) => shown.push("_")
      (some(:skip), _) | (none, :skipped) => {}
    }
  }

  shown.join(" ")
}

// Every different copy that turns up in many tries.
fn copies_of(text: Str) -> List<Text> {
  var rng = random.new(1), copies = Set<Text>()
  page = page_of(text)
  for _ in 0..600 {
    copies.add(changed(page, Hand.hasty.copy_out(page, edit rng)))
  }

  copies.keys().sorted()
}

test "the eye skips from a word to its twin, and nowhere else" {
  expect copies_of("alpha The beta gamma the delta")
    == ["alpha The beta gamma the delta", "alpha The delta"]
  expect copies_of("the a b c d e f g h the") == ["the a b c d e f g h the"]
}

test "a word is swapped for a similar one, and keeps its capital and punctuation" {
  expect copies_of("Friend, adieu!") == ["Fiend, adieu!", "Friend, adieu!"]
  expect copies_of("père mère") == ["mère mère", "père mère", "père père"]
}

test "a misreading is in capitals if the word has two or more, and no small letters" {
  (word, neighbor, written) = each(
    ("LORD", "", "LARD"),
    ("NO", "", "SO"),
    ("LORD'S", "lard's", "LARD'S"),
    ("PÈRE", "mère", "MÈRE"),
    ("БОГ", "бок", "БОК"),
    ("WEIN", "weiß", "WEISS"),
    ("MP3", "mp4", "MP4"),
    ("LORD's", "LARD'S", "Lard's"),
    ("LoRD", "", "Lard"),
    ("Lord", "LARD", "Lard"),
    ("lord", "LARD", "lard"),
    ("A1", "an", "An"),
  )

  (opening, closing) = each(("", ""), ("“", ",”"))
  var rng = random.new(1)
  tries = List.filled_by(30, _ => {
    misread("{opening}{word}{closing}", marks_on(page_of(neighbor)), edit rng)
  })

  expect tries.has(Change.swap("{opening}{written}{closing}"))
}

test "a guess isn't written in capitals, even from a word that is" {
  expect mended("LORD _", 1) == "LORD lord" and mended("LORD. _", 1) == "LORD. Lord"
}

test "a word isn't swapped for one that its capital makes the same" {
  var rng = random.new(1)
  (word, neighbor) = each(("Işık", "ışık"), ("Some", "ſome"))
  page = page_of("{word} {neighbor}")
  for _ in 0..600 { expect Hand.learned.copy_out(page, edit rng)[0] is none }
}

test "a copyist guesses a lone hole from the page, and leaves a longer one" {
  expect copies_of("the abbot a b c d e f g h the _").all(text => text.ends_with("the abbot"))
  expect copies_of("the abbot a b c d e f g h the _ _").all(text => text.ends_with("the _ _"))
  expect copies_of("alpha _ beta") == ["alpha _ beta"]
}

table Token | text: Str {
  the       | "the"
  goat      | "goat"
  boat      | "Boat."
  hole      | "_"
  skipped   | "-"
}

fn page_from(tokens: [Token]) -> List<Reading> {
  page_of(tokens.map(token => token.text).join(" "))
}

test "a copyist can't tell where earlier scribes skipped" (
  tokens: List<Token>,
  hand: Hand,
  seed: Int,
) {
  var rng = random.new(seed), same_rng = random.new(seed)
  page = page_from(tokens)
  closed_up = page.filter(reading => reading != :skipped)
  expect changed(page, hand.copy_out(page, edit rng))
    == changed(closed_up, hand.copy_out(closed_up, edit same_rng))
}

test "a swap changes a word, and a guess fills a hole from the page" (
  tokens: List<Token>,
  hand: Hand,
  seed: Int,
) {
  var rng = random.new(seed)
  page = page_from(tokens)
  for place, change in hand.copy_out(page, edit rng) {
    match change {
      some(:swap(word)) => expect page[place] is :word(was) and not words.are_same(was, word)
      some(:guess(word)) => {
        expect page[place] == :hole
        expect page.any(reading => reading is :word(seen) and words.are_same(seen, word))
      }
      some(:skip) => expect page[place] != :skipped
      none => {}
    }
  }
}

fn collated(hand: Hand, texts: [Str], seed: Int = 1) -> List<Int> {
  var rng = random.new(seed)
  hand.collate(texts.map(text => page_of(text)), edit rng)
}

test "any scribe fills holes and skips from another book, and never copies them in" (seed: Int) {
  expect collated(each(Hand.all), ["_ - c d _ -", "a b _ - - _"], seed) == [1, 1, 0, 0, 0, 0]
}

test "the word that most books have wins, and a tie goes to the first witness" {
  expect collated(:learned, ["goat", "boat"]) == [1]
  expect collated(:learned, ["goat", "boat", "coat"]) == [1]
  expect collated(:learned, ["goat", "boat", "Goat,"]) == [0]
  expect collated(:learned, ["goat", "coat", "boat", "boat"]) == [2]
  expect collated(:learned, ["goat", "_", "_", "boat"]) == [3]
}

// What the first page reads once a scribe who misses nothing has corrected it.
fn corrected(pages: [List<Reading>]) -> List<Reading> {
  var rng = random.new(1)
  followed = Hand.learned.collate(pages, edit rng)
  List
    .filled_by(followed.size, place => pages[followed[place]][place])
    .filter(reading => reading != :skipped)
}

test "where the books read the same he changes nothing, and he still corrects what's around it" (
  tokens: List<Token>,
  seed: Int,
) {
  var rng = random.new(seed)
  passage = page_from(tokens).filter(reading => reading != :skipped)
  skips = rng.between(1, 8)
  pages = List.filled_by(rng.between(2, 4), book => {
    (opening, closing) = if book == 0 {
      ("- so", "and _ ham")
    } else {
      ("just so", "and then amen")
    }

    page_of(opening) + with_skips(passage, skips, edit rng) + page_of(closing)
  })

  expect corrected(pages) == page_of("just so") + passage + page_of("and then amen")
}

// The page with some of its words misread, in any way that a copyist could.
fn with_misreadings(page: [Reading], edit rng: Rng) -> List<Reading> {
  marks = marks_on(page)
  page.map(reading => {
    :word(word) = reading else return reading
    some(:swap(written)) = misread(word, marks, edit rng) else return reading
    if rng.chance(0.3) { Reading.word(written) } else { reading }
  })
}

const misreadable: List<Text> = [
  "holy", "holy", "Lord,", "LORD", "père", "mère", "WEIN", "weiß", "alleluia",
]

test "books that lack the same words don't get them back, whatever one has misread" (seed: Int) {
  var rng = random.new(seed)
  passage = List.filled_by(rng.between(1, 12), _ => {
    Reading.word(misreadable[rng.below(misreadable.size)])
  })

  (skips, misreader) = (rng.between(1, 8), rng.below(3))
  pages = List.filled_by(3, book => {
    copied = if book == misreader { with_misreadings(passage, edit rng) } else { copy passage }
    (opening, closing) = if book == 0 { ("- so", "and ham") } else { ("just so", "and amen") }
    page_of(opening) + with_skips(copied, skips, edit rng) + page_of(closing)
  })

  result = corrected(pages[..each(2, 3)])
  expect result.size == passage.size + 4
  expect result.first_items(2) == page_of("just so") and result.last_items(2) == page_of("and amen")
}

test "an earlier skip of words that look like them doesn't hide a shared omission" {
  var pages = [
    page_of("lord - - holy holy holy holy"),
    page_of("lord holey lord holy holy holy holy"),
  ]
  pages[each(0, 1)][each(3..7)] = :word(each("holy", "holey"))
  for edit page in pages { page[each(4..7)] = :skipped }
  if each(false, true) { pages.reverse() }

  var rng = random.new(1)
  for place, followed in Hand.learned.collate(pages, edit rng) {
    if place >= 3 and pages[0][place] == :skipped { expect followed == 0 }
  }
}

test "lookalikes are corrected outside such a passage, and beside a skip that's one book's alone" {
  expect corrected([
    page_of("lard ho holy - holey end cat"),
    page_of("lord ho holy holy - end hat"),
  ]) == page_of("lord ho holy holey end hat")
  expect corrected([page_of("holy - holey holy end"), page_of("holy holy holy holy end")])
    == page_of("holy holy holy holy end")
}

test "a word is never repeated more often than in the fullest book" (seed: Int) {
  var rng = random.new(seed)
  counts = List.filled_by(rng.between(2, 4), _ => rng.between(1, 8))
  pages = counts.map(count => with_skips(page_of("holy ".repeat(count)), 8 - count, edit rng))
  expect counts[0] <= corrected(pages).size and counts.any(count => corrected(pages).size <= count)
}

test "a book that lacks nothing fills every gap, whatever the other books lack" (
  tokens: List<Token>,
  seed: Int,
) {
  var rng = random.new(seed)
  whole = page_from(tokens).filter(reading => reading is :word(_))
  var pages = List.filled_by(rng.between(1, 3), _ => {
    whole.map(word => [word, word, Reading.hole, Reading.skipped][rng.below(4)])
  })

  pages.insert(rng.between(1, pages.size), whole)
  expect corrected(pages) == whole
}

// The word that the help promises: most books win, and a tie goes to the first witness.
fn voted(readings: [Reading]) -> Reading {
  written = (readings[1..] + readings[..1]).filter(reading => reading is :word(_))
  written.max_by(word => written.count(other => other == word)) else readings[0]
}

test "if any book has no skip, a learned scribe leaves each word as the vote says" (seed: Int) {
  var rng = random.new(seed)
  choices = page_of("holy holy holey lord _ - - -")
  (size, count) = (rng.between(1, 12), rng.between(2, 5))
  whole = rng.below(count)
  pages = List.filled_by(count, book => {
    List.filled_by(size, _ => choices[rng.below(if book == whole { 5 } else { choices.size })])
  })

  for place, followed in Hand.learned.collate(pages, edit rng) {
    expect pages[followed][place] == voted(pages.map(page => page[place]))
  }
}

test "where each book lacks one holy, nothing is taken from the first skip to the last" (
  seed: Int,
) {
  var rng = random.new(seed)
  skips = List.filled_by(rng.between(2, 5), _ => rng.below(6))
  pages = skips.map(skip => {
    var page = List.filled_by(6, _ => Reading.word(if rng.chance(0.3) { "holey" } else { "holy" }))
    page[skip] = :skipped
    page
  })

  in_order = skips.sorted()
  followed = Hand.learned.collate(pages, edit rng)
  expect followed[in_order[0]..in_order[skips.size - 1] + 1].all(book => book == 0)
}

test "skips that overlap are left alone, and skips that are apart are made good" {
  expect collated(:learned, ["a - - d e", "a b - - e"]) == [0, 0, 0, 0, 0]
  expect collated(:learned, ["a - c d e", "a b c - e"]) == [0, 1, 0, 0, 0]
}

test "where skips overlap, the winning word comes from the first whole book that has it" {
  expect collated(:learned, ["a - - d e", "a b - - e", "a b c d e", "a b c d e"]) == [0, 2, 2, 0, 0]
  expect collated(:learned, ["a - - d e", "a b - - e", "a _ c d e", "a b c d e"]) == [0, 3, 2, 0, 0]
  expect collated(:learned, ["a - - d e", "a b - - e", "a x c d e"]) == [0, 1, 2, 0, 0]
  expect collated(:learned, ["a _ c d e", "a b - - e", "a - - d e", "a b c d e"]) == [0, 3, 0, 0, 0]
}

test "a book is whole in a passage even if it has a skip elsewhere, or just beside it" {
  expect collated(:learned, ["a - - d e f g", "a b - - e f g", "a b c d e - g"])
    == [0, 2, 2, 0, 0, 0, 0]
  expect collated(:learned, ["a b - d e", "a - c d e", "a b c - e"]) == [0, 0, 1, 0, 0]
}

test "nothing is taken from a passage that no book has whole, in whatever order they're named" {
  var texts: List<Str> = ["a b c d - f", "a b - - - f", "a x c - e f"]
  texts.swap(0, each(0..3))
  texts.swap(1, each(1..3))
  expect collated(:learned, ["a - - d e f"] + texts) == [0, 0, 0, 0, 0, 0]
}

test "books that each lack a different holy don't count as whole for one another" {
  (second, third) = each(
    ("ho - _ ho ho ho end", "ho ho _ ho ho - end"),
    ("ho - hot ho ho ho end", "ho ho who ho ho - end"),
  )

  expect collated(:learned, ["ho ho ho - ho ho end", second, third]) == [0, 0, 0, 0, 0, 0, 0]
}

test "a hole doesn't make a shared omission look like two" {
  expect collated(:learned, ["ho - _ ho ho end", "ho ho ho ho - end"]) == [0, 0, 0, 0, 0, 0]
}

test "a charred page is filled from a book that has skips of its own there" {
  expect corrected([page_of("a - _ _ _ _ _ _"), page_of("a b c d e f - h")])
    == page_of("a b c d e f _ h")
}

test "a hasty scribe overlooks some differences" {
  followed = collated(:hasty, ["goat ".repeat(50), "boat ".repeat(50)])
  expect followed.has(0) and followed.has(1)
}

fn mended(text: Str, seed: Int) -> Text {
  var rng = random.new(seed)
  changed(page_of(text), mend(page_of(text), edit rng))
}

test "mending borrows the phrase that fits best, or else any word on the page" (seed: Int) {
  expect mended("my old grey goat; my _ _ _", seed) == "my old grey goat; my old grey goat"
  expect mended("the cat sat, the dog ran, the _ ran", seed)
    == "the cat sat, the dog ran, the dog ran"
  expect mended("go home. _ home.", seed) == "go home. Go home."
  expect mended("alpha _", seed) == "alpha alpha"
  expect mended("_ _", seed) == "_ _"
}

test "a mender can't tell where earlier scribes skipped" (tokens: List<Token>, seed: Int) {
  var rng = random.new(seed), same_rng = random.new(seed)
  page = page_from(tokens)
  closed_up = page.filter(reading => reading != :skipped)
  expect changed(page, mend(page, edit rng)) == changed(closed_up, mend(closed_up, edit same_rng))
}
