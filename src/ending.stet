// The final report, which is the only place where books are held up against the originals.
import unicode
import ./families { Act, Cell }
import ./library { BookId, Library }
import ./narration
import ./numbers { numbers_below }
import ./passages { Passage }
import ./reading
import ./shelfmarks { of_book, of_work }
import ./trees
import ./words

const column_width = 38

// Capitals and punctuation don't count, and a lucky guess is as good as the author's own word.
fn is_true(cell: Cell, original_word: Str) -> Bool {
  cell.reading() is :word(word) and words.are_same(word, original_word)
}

spec fn true_count(cells: [Cell], original: [Text]) -> Int {
  numbers_below(min(cells.size, original.size))
    .count(place => is_true(cells[place], original[place]))
}

fn true_words(cells: [Cell], original: [Text]) -> Int {
  require cells.size == original.size
  claim result == true_count(cells, original)

  var count = 0
  for place, cell in cells {
    if is_true(cell, original[place]) { count += 1 }
  }

  count
}

pub fn best_survivor(game: Library, work: Int, original: [Text]) -> BookId? {
  claim if result is some(best) {
    best.work == work and game.volumes[best].place is not :lost(_, _)
  }

  // No book that survives is passed over for a worse one, or for none.
  claim every number, book in game.families[work].books {
    game.volumes[BookId { work, number }].place is :lost(_, _)
      or (result is some(best)
        and true_count(book.cells, original) <= true_count(game.book(best).cells, original))
  }

  // Of equally good books, it's the oldest.
  claim if result is some(best) {
    every number, book in game.families[work].books[..best.number] {
      game.volumes[BookId { work, number }].place is :lost(_, _)
        or true_count(book.cells, original) < true_count(game.book(best).cells, original)
    }
  }

  game.survivors(work).min_by(id => -true_words(game.book(id).cells, original))
}

pub fn words_saved(game: Library, work: Int, original: [Text]) -> Int {
  best = best_survivor(game, work, original) else return 0
  true_words(game.book(best).cells, original)
}

pub fn report(game: Library, originals: [Passage]) -> List<Text> uses nothing {
  var lines: List<Text> = ["", "=== The year {game.year}: what has come down to us ==="]
  lines.push("A changed word is marked *so*, a hole ___, and a skipped passage [...].")
  for work, original in originals { lines.append(work_report(game, work, original)) }
  lines + summary(game, originals)
}

fn work_report(game: Library, work: Int, original: Passage) -> List<Text> {
  // The best book's words and the account of its changes are in the report.
  claim if best_survivor(game, work, original.words) is some(id) {
    every line in beside_original(game.book(id).cells, original.words) { result.has(line) }
  }

  claim if best_survivor(game, work, original.words) is some(id) {
    every line in trace_changes(work, game.book(id).cells, original.words) { result.has(line) }
  }

  var lines: List<Text> = ["", "--- {of_work(work)}  {original.title} ---"]
  best = best_survivor(game, work, original.words)
  if best is some(id) {
    cells = game.book(id).cells
    lines.append(side_by_side("THE ORIGINAL", "THE BEST SURVIVING BOOK, {of_book(id)}"))
    lines.append(beside_original(cells, original.words))
    traces = trace_changes(work, cells, original.words)
    if not traces.is_empty() { lines.append([""] + traces) }
  } else {
    lines.append(side_by_side("THE ORIGINAL", "NO BOOK SURVIVES"))
    lines.append(side_by_side(original.words.join(" "), ""))
  }

  lines + [""] + trees.draw(game, work, id => {
    if game.volumes[id].place is :lost(_, _) { return [] }
    count = true_words(game.book(id).cells, original.words)
    ["{count} of {original.words.size} words are true{if id == best { ": the best" } else { "" }}"]
  })
}

fn beside_original(cells: [Cell], original: [Text]) -> List<Text> {
  sentences(original).flat_map(((start, end)) => {
    written = original[start..end]
    side_by_side(written.join(" "), marked(cells[start..end], written))
  })
}

// Where each sentence starts and ends.
fn sentences(text: [Text]) -> List<(Int, Int)> {
  var found = List<(Int, Int)>(), start = 0
  for place, word in text {
    if words.ends_sentence(word) or place == text.size - 1 {
      found.push((start, place + 1))
      start = place + 1
    }
  }

  found
}

fn marked(cells: [Cell], original: [Text]) -> Text {
  var shown = List<Text>()
  for place, cell in cells {
    match cell.reading() {
      :word(word) if not is_true(cell, original[place]) => shown.push("*{word}*")
      :skipped => if place == 0 or cells[place - 1].reading() != :skipped { shown.push("[...]") }
      else => shown.push(reading.shown(cell.reading()))
    }
  }

  shown.join(" ")
}

fn side_by_side(left: Str, right: Str) -> List<Text> {
  left_lines = narration.wrap(left, column_width)
  right_lines = narration.wrap(right, column_width)
  List.filled_by(max(left_lines.size, right_lines.size), row => {
    padded = unicode.pad_end(left_lines.get(row) else "", column_width)
    "{"{padded} │ {right_lines.get(row) else ""}".trim_end()}"
  })
}

// Accounts for every place that doesn't have the author's word.
fn trace_changes(work: Int, cells: [Cell], original: [Text]) -> List<Text> {
  entries_for(work, cells, original).flat_map(entry => {
    was = original[entry.start..entry.end].join(" ")
    now = cells[entry.start..entry.end].filter_map(cell => written_word(cell)).join(" ")
    change = if now.is_empty() or now == was { "\"{was}\"" } else { "\"{was}\" → \"{now}\"" }
    narration.hanging("* ", "{change}: {entry.cause}.")
  })
}

// Neighbors that have the same cause share an entry.
data AccountEntry { start: Int, end: Int, cause: Text }

fn entries_for(work: Int, cells: [Cell], original: [Text]) -> List<AccountEntry> {
  require cells.size == original.size

  // Each changed word, skip and hole is in exactly one entry, which gives its own cause.
  claim every place, cell in cells {
    cell is :authentic(_) or any entry in result { entry.start <= place < entry.end }
  }

  claim every at in 1..result.size { result[at - 1].end <= result[at].start }
  claim every entry in result {
    0 <= entry.start < entry.end <= cells.size and every place in entry.start..entry.end {
      cause_of(work, cells[place], original[place]) == entry.cause
    }
  }

  causes = List.filled_by(cells.size, place => cause_of(work, cells[place], original[place]))
  var entries = List<AccountEntry>(), start = 0
  for place, cause in causes {
    invariant 0 <= start <= place and (start == place or place < causes.size)
    invariant every open in start..place { causes[open] == causes[place] }
    invariant every done in 0..start {
      causes[done] is none or any entry in entries { entry.start <= done < entry.end }
    }

    invariant every at in 1..entries.size { entries[at - 1].end <= entries[at].start }

    if place + 1 < causes.size and causes[place + 1] == cause { continue }
    if cause is some(text) {
      entries.push(AccountEntry { start, end: place + 1, cause: text })
    }

    start = place + 1
  }

  entries
}

fn written_word(cell: Cell) -> Text? {
  if cell.reading() is :word(word) { word } else { none }
}

fn cause_of(work: Int, cell: Cell, original_word: Str) -> Text? {
  claim (result is none) == (cell is :authentic(_))

  match cell {
    :authentic(_) => none
    :hole(mishap) => {
      "lost to {mishap.peril.name} in {of_book(BookId { work, number: mishap.book })}, {mishap.year}"
    }
    :changed(change, act, seen) => {
      deed = match change {
        :skip => "skipped"
        :guess(_) => if is_true(cell, original_word) { "guessed rightly" } else { "guessed" }
        :swap(_) if seen.agrees_with(:word(original_word)) => "misread"
        :swap(_) => "misread from \"{reading.shown(seen)}\""
      }

      "{deed} by {act.scribe} {occasion_of(work, act)}"
    }
  }
}

fn occasion_of(work: Int, act: Act) -> Text {
  job = match act.job {
    :copying => "writing"
    :repair => "mending"
  }

  "when {job} {of_book(BookId { work, number: act.book })}, {act.year}"
}

fn summary(game: Library, originals: [Passage]) -> List<Text> {
  var saved = 0, works_left = 0
  for work, original in originals {
    saved += words_saved(game, work, original.words)
    if not game.survivors(work).is_empty() { works_left += 1 }
  }

  total = originals.sum(original => original.words.size)
  percent = saved * 100 / total
  last_word = if not game.is_over() {
    "You lay down your keys before the work is done."
  } else if saved == 0 {
    "Not a word of them is remembered."
  } else {
    judgment(percent)
  }

  [
    "",
    "Works surviving: {works_left} of {originals.size}. True words: {saved} of {total} ({percent}%).",
    last_word,
  ]
}

table judgment(percent: Int) -> Str {
  0..=29  => "Scholars will quarrel forever over your fragments."
  30..=54 => "Much wisdom is handed down, and some of it is the authors'."
  55..=74 => "The authors would know their books, and wince."
  75..=89 => "Editors will bless your abbey in their footnotes."
  else    => "Five centuries, and the authors still speak in their own voices."
}
