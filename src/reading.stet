// Shows the player what books say. He sees no more than a scribe would.
import unicode
import ./library { BookId, Library }
import ./narration
import ./scribes { Reading }
import ./shelfmarks { of_book, of_work }
import ./tangles

const hole_mark = "___"

pub fn shown(reading: Reading) -> Text {
  match reading {
    :word(word) => word
    :hole => hole_mark
    :skipped => ""
  }
}

pub fn book(game: Library, id: BookId) -> List<Text> {
  place = game.volumes[id].place
  if not place.is_at_home() { return ["{of_book(id)} {narration.whereabouts(place)}."] }

  words = game.book(id).page().map(reading => shown(reading))
  narration.hanging("{of_book(id)}  ", words.join(" "))
}

// Sets out a work's books one above another, and marks the words on which they disagree.
pub fn work(game: Library, index: Int) -> List<Text> {
  ids = game.survivors(index).filter(id => game.volumes[id].place.is_at_home())
  if ids.is_empty() { return ["No book of {of_work(index)} is here to read."] }
  if ids is [only] { return book(game, only) }
  interlinear(ids.map(id => of_book(id)), ids.map(id => game.book(id).page()))
}

fn interlinear(names: [Text], pages: [List<Reading>]) -> List<Text> {
  margin = aligned(names + [""]).map(name => name + " ")
  var lines = List<Text>(), rows = copy margin
  lined_up = tangles.line_up(pages)
  for place in 0..pages[0].size {
    readings = lined_up.map(page => page[place])
    if readings.all(reading => reading == :skipped) { continue }

    column = aligned(readings.map(reading => shown(reading)) + [disagreement_mark(readings)])
    width = unicode.display_width(rows[0]) + 1 + unicode.display_width(column[0])
    if width > narration.page_width and rows != margin {
      lines.extend(rows)
      rows = margin
    }

    for row, cell in column { rows[row].add(" {cell}") }
  }

  (lines + rows).map(line => "{line.trim_end()}")
}

fn disagreement_mark(readings: [Reading]) -> Text {
  written = readings.filter(reading => reading is :word(_))
  if written.all(reading => reading.agrees_with(written[0])) { "" } else { "^" }
}

fn aligned(cells: [Text]) -> List<Text> {
  width = cells.map(cell => unicode.display_width(cell)).max() else 0
  cells.map(cell => unicode.pad_end(cell, width))
}
