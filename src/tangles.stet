// Finds the passages in which two books can't be lined up place by place.
//
// A skip leaves no mark, so where words repeat, nobody can see which of them were left out. These
// books both read "holy holy", and a scribe who put them together would be using the original:
//
//     holy holy  -
//     holy  -   holy
//
// Such a passage, in which each book has a place that the other skipped, is a tangle. It's still
// one if a book has "holey" for a "holy", so a scribe who compares allows for misreadings.
import ./scribes { Reading }
import ./words

// `reads_alike` is false where the books' skips only overlap or touch, and their words differ.
data Tangle { start: Int, end: Int, reads_alike: Bool }

// For each place, the books that are whole in every tangle there, in order. Outside a tangle,
// that's all of them. It's none where a tangle has no whole book to line the others up by.
pub fn whole_books(pages: [List<Reading>]) -> List<List<Int>?> {
  require pages.size > 0
  claim result.size == pages[0].size
  claim every whole in result {
    if whole is some(books) {
      every book in books { 0 <= book < pages.size }
    }
  }

  // A book's skip could be anywhere in a tangle that reads alike, so it's whole nowhere in that
  // one. Otherwise three books that each lack a different "holy" could vouch for one another.
  var tangles = List<Tangle>()
  var may_lack = pages.map(page => page.map(reading => not shows(reading)))
  for later in 1..pages.size {
    for earlier in 0..later {
      for tangle in tangles_between(pages[earlier], pages[later], allows_misreadings: true) {
        tangles.push(tangle)
        if not tangle.reads_alike { continue }
        for place in tangle.start..tangle.end {
          may_lack[earlier][place] = true
          may_lack[later][place] = true
        }
      }
    }
  }

  all_books = List.filled_by(pages.size, book => book)
  var by_place = List<List<Int>?>.filled(pages[0].size, all_books)
  for tangle in tangles {
    whole = all_books.filter(book => not may_lack[book][tangle.start..tangle.end].has(true))
    for place in tangle.start..tangle.end {
      so_far = by_place[place] else continue
      by_place[place] = if whole.is_empty() { none } else { so_far.filter(book => whole.has(book)) }
    }
  }

  by_place
}

// The pages as a reader would set them out. Where one is tangled with an earlier page that reads
// the same, its words go below that page's.
pub fn line_up(pages: [List<Reading>]) -> List<List<Reading>> {
  var lined_up = List<List<Reading>>()
  for page in pages {
    var moved = copy page
    for earlier in lined_up {
      for tangle in tangles_between(earlier, moved, allows_misreadings: false) {
        move_below(earlier[tangle.start..tangle.end], edit moved[tangle.start..tangle.end])
      }
    }

    lined_up.push(moved)
  }

  lined_up
}

// Does nothing unless the two read the same.
fn move_below(model: [Reading], edit passage: [Reading]) {
  marks = passage.filter(reading => shows(reading))
  places = List.filled_by(model.size, place => place).filter(place => shows(model[place]))
  if marks.size != places.size { return }
  for at, mark in marks {
    if not are_alike(mark, model[places[at]]) { return }
  }

  for edit reading in passage { reading = :skipped }
  for at, mark in marks { passage[places[at]] = mark }
}

fn tangles_between(a: [Reading], b: [Reading], allows_misreadings: Bool) -> List<Tangle> {
  var tangles = List<Tangle>(), start = 0
  while start < a.size {
    if shows(a[start]) == shows(b[start]) {
      start += 1
      continue
    }

    parting = read_on(a[start..], b[start..], allows_misreadings)
    end = start + parting.places
    (in_a, in_b) = (a[start..end], b[start..end])
    if has_more(in_a, in_b) and has_more(in_b, in_a) {
      tangles.push(Tangle { start, end, reads_alike: parting.reads_alike })
    }

    // The last skip that he passed may be the same as one further on, so he starts again from it.
    last = if parting.may_have_misled { last_skip(in_a, in_b) } else { 0 }
    start = if last > 0 { start + last } else { end }
  }

  tangles
}

// How long two books are out of step. Lookalikes may have misled the reader if he met some, and the
// books then turned out to differ.
data Parting { places: Int, reads_alike: Bool, may_have_misled: Bool }

// Reads on from a place that only one book has, until it's safe to line them up again. That takes a
// place that both have. If they've read the same so far, they also have to have read equally far,
// or else the one that's behind may yet turn out to lack the same words.
fn read_on(a: [Reading], b: [Reading], allows_misreadings: Bool) -> Parting {
  var read_in_a = List<Reading>(), read_in_b = List<Reading>()
  var alike = 0, has_passed_hole = false, has_met_lookalikes = false
  for place in 0..a.size {
    if shows(a[place]) { read_in_a.push(a[place]) }
    if shows(b[place]) { read_in_b.push(b[place]) }
    read_in_both = min(read_in_a.size, read_in_b.size)
    if alike < read_in_both {
      (from_a, from_b) = (read_in_a[alike], read_in_b[alike])
      if are_alike(from_a, from_b) {
        alike += 1
      } else if allows_misreadings and look_alike(from_a, from_b) {
        has_met_lookalikes = true
        alike += 1
      } else if (from_a == :hole or from_b == :hole) and not has_passed_hole {
        // One hole may hide the same word. If they all could, a charred page would be one tangle.
        has_passed_hole = true
        alike += 1
      }
    }

    is_level = read_in_a.size == read_in_b.size
    if (is_level or alike < read_in_both) and shows(a[place]) and shows(b[place]) {
      return Parting {
        places: place,
        reads_alike: is_level and alike >= read_in_both - 1,  // This place isn't part of it.
        may_have_misled: has_met_lookalikes and not is_level,
      }
    }

    if allows_misreadings and look_alike(a[place], b[place]) { has_met_lookalikes = true }
  }

  reads_alike = alike == read_in_a.size and alike == read_in_b.size
  Parting { places: a.size, reads_alike, may_have_misled: false }
}

// Where the books last part, after a place that both have. It's 0 if they only part at the start.
fn last_skip(a: [Reading], b: [Reading]) -> Int {
  var last = 0, after_shared = 0
  for place, reading in a {
    if shows(reading) and shows(b[place]) { after_shared = place + 1 }
    if shows(reading) != shows(b[place]) { last = after_shared }
  }

  last
}

fn shows(reading: Reading) -> Bool { reading != :skipped }

fn are_alike(a: Reading, b: Reading) -> Bool { a == b or a.agrees_with(b) }

fn look_alike(a: Reading, b: Reading) -> Bool {
  a != b and a is :word(word) and b is :word(other) and words.look_alike(word, other)
}

// Whether the first has a place that the second skipped.
fn has_more(a: [Reading], b: [Reading]) -> Bool {
  for place, reading in a {
    if shows(reading) and not shows(b[place]) { return true }
  }

  false
}
