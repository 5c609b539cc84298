// What a scribe does at his desk. He's given the readings of the books in front of him and nothing
// else: not the original, and not the record of who wrote which word. Keep it so, by importing
// neither the passages nor the families here.
import random { Rng }
import ./tangles
import ./words

// What a book has at one place in a work. A hole can be seen, but a skipped word leaves no mark.
pub type Reading = word(Text) | hole | skipped

pub fn Reading.shows(self) -> Bool { self != :skipped }

// How a scribe departs from the page in front of him.
pub type Change = swap(Text) | guess(Text) | skip

// The chances are for each opportunity: a word that repeats, a word that has a lookalike, or a word
// on which two books differ. A hasty scribe writes small, and a learned one misses nothing, but
// improves what he copies.
pub table Hand | skip_chance: F64 | swap_chance: F64 | notice_chance: F64 | words_per_leaf: Int {
  steady       | 0.008            | 0.02             | 0.6                | 10
  hasty        | 0.05             | 0.03             | 0.4                | 15
  learned      | 0.015            | 0.08             | 1.0                | 10
}

pub data Scribe { name: Text, hand: Hand }

// The farthest that an eye jumps between repeated words, and that it strays for a similar one.
const longest_skip = 8
const glance = 40

// A word or a hole that shows on the page, with its place in the work. A hole has no bare word.
data Mark { place: Int, bare_word: Text? }

fn marks_on(page: [Reading]) -> List<Mark> {
  var marks = List<Mark>()
  for place, reading in page {
    match reading {
      :word(word) => marks.push(Mark { place, bare_word: words.bare(word) })
      :hole => marks.push(Mark { place, bare_word: none })
      :skipped => {}
    }
  }

  marks
}

fn near(marks: [Mark], at: Int) -> [Mark] {
  marks[max(at - glance, 0)..min(at + glance, marks.size)]
}

// Copies a page, and returns the change that he makes at each place, if any.
pub fn Hand.copy_out(self, page: [Reading], edit rng: Rng) -> List<Change?> {
  claim result.size == page.size

  // He's never blamed for misreading a word that he got right.
  claim every place, change in result {
    if change is some(:swap(written)) {
      page[place] is :word(word) and not words.are_same(word, written)
    }
  }

  marks = marks_on(page)
  var changes = List<Change?>.filled(page.size, none), at = 0
  while at < marks.size {
    place = marks[at].place
    if page[place] is :word(word) {
      if rng.chance(@swap_chance) { changes[place] = misread(word, near(marks, at), edit rng) }

      // He looks back for the word that he just wrote, and finds its twin further on.
      if next_repeat(marks, at) is some(twin) and rng.chance(@skip_chance) {
        for missed in marks[at + 1..twin + 1] { changes[missed.place] = :skip }
        at = twin
      }
    } else if is_lone_hole(marks, at) {
      changes[place] = guess_at(page, marks, at, 1, edit rng).map(word => Change.guess(word))
    }

    at += 1
  }

  changes
}

fn next_repeat(marks: [Mark], at: Int) -> Int? {
  ahead = marks[at + 1..].first_items(longest_skip)
  at + 1 + try ahead.find_where(mark => mark.bare_word == marks[at].bare_word)
}

fn misread(word: Str, nearby: [Mark], edit rng: Rng) -> Change? {
  claim if result is some(:swap(written)) { not words.are_same(word, written) }

  // Two letters can have the same capital, as i and ı do.
  candidates = words.lookalikes(words.bare(word), nearby.filter_map(mark => mark.bare_word))
    .map(lookalike => words.dressed_like(word, lookalike))
    .filter(written => not words.are_same(word, written))
  :swap(try rng.choice(candidates))
}

// A copyist guesses at one missing word, but leaves a space for a longer hole.
fn is_lone_hole(marks: [Mark], at: Int) -> Bool {
  [at - 1, at + 1].all(side => marks.get(side) is not some(Mark { bare_word: none, .. }))
}

// Guesses at every hole in a page. Each guess helps with the next, so a long hole fills with a
// phrase from elsewhere on the page. Unlike a copyist, he'll use a word that doesn't fit.
pub fn mend(page: [Reading], edit rng: Rng) -> List<Change?> {
  claim result.size == page.size
  claim every place, change in result {
    change is none or (change is some(:guess(_)) and page[place] == :hole)
  }

  var marks = marks_on(page), changes = List<Change?>.filled(page.size, none)
  for at in 0..marks.size {
    place = marks[at].place
    if page[place] == :hole and guess_at(page, marks, at, 0, edit rng) is some(word) {
      marks[at].bare_word = words.bare(word)
      changes[place] = :guess(word)
    }
  }

  changes
}

// Guesses the word in a hole, from the nearby words that fit it best. A word's fit is how many of
// its two neighbors are the same as the hole's.
fn guess_at(page: [Reading], marks: [Mark], at: Int, least_fit: Int, edit rng: Rng) -> Text? {
  var best = List<Text>(), best_fit = least_fit
  for other in max(at - glance, 0)..min(at + glance, marks.size) {
    word = marks[other].bare_word else continue
    fit = [-1, 1].count(side => are_same_word(marks, at + side, other + side))
    if fit > best_fit {
      best = []
      best_fit = fit
    }

    if fit == best_fit { best.push(word) }
  }

  guess = try rng.choice(best)
  starts_sentence =
    at == 0 or (page[marks[at - 1].place] is :word(previous) and words.ends_sentence(previous))
  if starts_sentence { words.capitalized(guess) } else { guess }
}

fn are_same_word(marks: [Mark], a: Int, b: Int) -> Bool {
  word = marks.get(a)?.bare_word
  word is not none and word == marks.get(b)?.bare_word
}

// Corrects the first page against the others, and returns which page he follows at each place.
// He can always see that words are missing, but may overlook that two words differ. He takes
// nothing from a passage that he can't line up. Where a whole book lines it up for him, every book
// votes, and he takes the winning word from a whole one if he can.
pub fn Hand.collate(self, pages: [List<Reading>], edit rng: Rng) -> List<Int> {
  require pages.size > 0
  proved require every page in pages { page.size == pages[0].size }
  claim result.size == pages[0].size
  claim every place, followed in result {
    0 <= followed < pages.size and (followed == 0 or pages[followed][place] is :word(_))
  }

  guidance = tangles.guidance_for(pages)
  List.filled_by(pages[0].size, place => {
    :vote(whole) = guidance[place] else return 0
    readings = pages.map(page => page[place])
    winner = best_attested(readings) else return 0
    followed = whole.first_where(book => readings[book].agrees_with(readings[winner])) else winner
    if not readings[0].agrees_with(readings[followed])
        and (readings[0] is not :word(_) or rng.chance(@notice_chance)) {
      followed
    } else {
      0
    }
  })
}

pub fn Reading.agrees_with(self, other: Reading) -> Bool {
  self is :word(word) and other is :word(other_word) and words.are_same(word, other_word)
}

// Finds the word that most books have. A tie goes to the earliest book after the first, since the
// first is the one that's in doubt.
fn best_attested(readings: [Reading]) -> Int? {
  claim if result is some(best) { 0 <= best < readings.size and readings[best] is :word(_) }

  var best: Int? = none, most_votes = 0
  for witness in 1..readings.size {
    votes = readings.count(reading => reading.agrees_with(readings[witness]))
    if votes > most_votes {
      best = witness
      most_votes = votes
    }
  }

  best
}
