// Finds the passages in which two books can't be lined up place by place.
//
// A skip leaves no mark, so where words repeat, nobody can see which of them were left out. These
// books both read "holy holy", and a scribe who put them together would be using the original:
//
//     holy holy  -
//     holy  -   holy
//
// Such a passage, in which each book has a place that the other skipped, is a tangle. It's still
// one if a book has "holey" for a "holy", so a scribe who compares allows for misreadings.
import ./numbers { numbers_below }
import ./partings { Parting, next_parting }
import ./scribes { Reading }
import ./words

// What a scribe who compares may do at one place. A whole book has no skip anywhere in the tangle.
pub type Guidance =
  // A tangle here has no whole book to line the others up by.
  | take_nothing
  // Every book votes. These are whole in every tangle here, so outside a tangle it's all of them.
  // The list is empty if tangles overlap here, and each has a whole book that the other hasn't.
  | vote(whole_books: List<Int>)

// The guidance for each place. Books are numbered and listed in the order of their pages.
pub fn guidance_for(pages: [List<Reading>]) -> List<Guidance> {
  require pages.size > 0
  claim result.size == pages[0].size
  claim every guidance in result {
    if guidance is :vote(whole_books) {
      every book in whole_books { 0 <= book < pages.size }
    }
  }

  // Two books with the same marks in a tangle may have their skips anywhere in it. If they counted
  // as whole in a part of it, three books that each lack a "holy" could vouch for one another.
  var tangles = List<Parting>()
  var may_lack = pages.map(page => page.map(reading => not reading.shows()))
  for later in 1..pages.size {
    for earlier in 0..later {
      for tangle in tangles_between(pages[earlier], pages[later]) {
        tangles.push(tangle)
        if tangle.ending != :same_marks { continue }
        for place in tangle.start..tangle.end {
          may_lack[earlier][place] = true
          may_lack[later][place] = true
        }
      }
    }
  }

  all_books = numbers_below(pages.size)
  var by_place = List.filled(pages[0].size, Guidance.vote(all_books))
  for tangle in tangles {
    whole = all_books.filter(book => not may_lack[book][tangle.start..tangle.end].has(true))
    for place in tangle.start..tangle.end {
      :vote(so_far) = by_place[place] else continue
      by_place[place] = if whole.is_empty() {
        :take_nothing
      } else {
        :vote(so_far.filter(book => whole.has(book)))
      }
    }
  }

  by_place
}

fn tangles_between(a: [Reading], b: [Reading]) -> List<Parting> {
  var tangles = List<Parting>(), from = 0
  while next_parting(a, b, from, is_same_or_misread) is some(parting) {
    (in_a, in_b) = (a[parting.start..parting.end], b[parting.start..parting.end])
    if has_more(in_a, in_b) and has_more(in_b, in_a) { tangles.push(parting) }
    from = resume_at(parting, in_a, in_b)
  }

  tangles
}

// Where to look for the next tangle. That's usually after this parting, but lookalikes can lead a
// scribe on past a second skip. Here he takes "holy" for "holey", reads on, and breaks off only
// when he pairs the next "holy" with "lord":
//
//     -      -     holy  -     holy  holy
//     holey  lord  holy  holy  holy  -
//
// By then he has passed a skip that could be the same as the one at the end, and would fill it. So
// he starts again from the last skip that he passed.
fn resume_at(parting: Parting, in_a: [Reading], in_b: [Reading]) -> Int {
  if parting.ending == :broken_off
      and last_skip(in_a, in_b) is some(last)
      and has_met_lookalikes(in_a, in_b, parting.pairs_matched) {
    parting.start + last
  } else {
    parting.end
  }
}

// Where the books last part after a place that both have, if they ever do.
fn last_skip(a: [Reading], b: [Reading]) -> Int? {
  var last: Int? = none, after_shared: Int? = none
  for place, reading in a {
    if reading.shows() and b[place].shows() { after_shared = place + 1 }
    if reading.shows() != b[place].shows() { last = after_shared }
  }

  last
}

// Whether lookalikes stand at the same place, or were among the pairs that he took for a match.
fn has_met_lookalikes(a: [Reading], b: [Reading], pairs_matched: Int) -> Bool {
  (marks_in_a, marks_in_b) = (marks_in(a), marks_in(b))
  for pair in 0..pairs_matched {
    (from_a, from_b) = (marks_in_a[pair], marks_in_b[pair])
    if not is_same_mark(from_a, from_b) and could_be_misread(from_a, from_b) { return true }
  }

  for place, reading in a {
    if could_be_misread(reading, b[place]) { return true }
  }

  false
}

// Whether the first has a place that the second skipped.
fn has_more(a: [Reading], b: [Reading]) -> Bool {
  for place, reading in a {
    if reading.shows() and not b[place].shows() { return true }
  }

  false
}

// The pages as `read A` sets them out. Where one is tangled with an earlier page that reads the
// same, its words go below that page's. Lookalikes don't count as the same here.
pub fn line_up(pages: [List<Reading>]) -> List<List<Reading>> {
  var lined_up = List<List<Reading>>()
  for page in pages {
    var moved = copy page
    for earlier in lined_up {
      var from = 0
      while next_parting(earlier, moved, from, is_same_mark) is some(parting) {
        Parting { start, end, ending, .. } = parting
        if ending == :same_marks { move_below(earlier[start..end], edit moved[start..end]) }
        from = end
      }
    }

    lined_up.push(moved)
  }

  lined_up
}

// The two have equally many marks. It does nothing if one has a hole for the other's word.
fn move_below(model: [Reading], edit passage: [Reading]) {
  marks = marks_in(passage)
  places = numbers_below(model.size).filter(place => model[place].shows())
  for at, mark in marks {
    if not is_same_mark(mark, model[places[at]]) { return }
  }

  for edit reading in passage { reading = :skipped }
  for at, mark in marks { passage[places[at]] = mark }
}

fn marks_in(passage: [Reading]) -> List<Reading> { passage.filter(reading => reading.shows()) }

// Two holes, or the same word apart from its capitals and punctuation.
fn is_same_mark(a: Reading, b: Reading) -> Bool { a == b or a.agrees_with(b) }

// Two words that a copyist could take for one another.
fn could_be_misread(a: Reading, b: Reading) -> Bool {
  a != b and a is :word(word) and b is :word(other) and words.look_alike(word, other)
}

fn is_same_or_misread(a: Reading, b: Reading) -> Bool {
  is_same_mark(a, b) or could_be_misread(a, b)
}
