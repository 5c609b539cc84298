// Tells the player what's on the shelves and what has happened. Nothing here lets on which words
// are wrong, since nobody in the library would know.
import printf
import unicode
import unicode/wrapping
import ./library { BookId, Event, Gift, Library, Place, Receipt, Refusal }
import ./perils { Peril }
import ./shelfmarks { of_book, of_work }
import ./tending { Alarm }

pub const page_width = 80

pub fn wrap(text: Str, width: Int = page_width) -> List<Text> {
  wrapping.at_spaces(text, F64(width), word => F64(unicode.display_width(word)))
}

pub fn leaves(count: Int) -> Text { count.with_noun("leaf", "leaves") }

pub fn shelf(game: Library) -> List<Text> {
  desks = game.desks.map(desk => {
    "{desk.scribe.name} ({desk.scribe.hand.name}{if desk.is_busy { ", busy" } else { "" }})"
  })

  var rows = List<List<Text>>()
  for work, family in game.families {
    title = "{of_work(work)}  {unicode.truncate(family.title, 24)}"
    cost = leaves(library.leaves_to_copy(family, :steady))
    books = game.survivors(work).map(id => condition(game, id))
    if books.is_empty() { rows.push([title, "lost"]) }
    for index, row in books.chunks(2).list() {
      margin: List<Text> = if index == 0 { [title, cost] } else { ["", ""] }
      rows.push(margin + row)
    }
  }

  ["", "=== The year {game.year}, with {leaves(game.parchment)} of parchment ==="]
    + unicode.format_table(rows, []).lines().map(line => "{line}")
    + ["Scribes: {desks.join(", ")}"]
}

fn condition(game: Library, id: BookId) -> Text {
  holes = game.book(id).hole_count()
  wear = game.condition(id)
  var text = "{of_book(id)} {if wear == :crumbling { "CRUMBLING" } else { wear.name }}"
  if holes > 0 { text.add(", {holes.with_noun("hole", "holes")}") }
  match game.volumes[id].place {
    :desk => text.add(" (in use)")
    :lent(house, due) => text.add(" ({house.title}, {due})")
    :shelf | :lost(_, _) => {}
  }

  text
}

pub fn tended(works: [Int]) -> List<Text> {
  if works.is_empty() { return ["No work is tended."] }
  wrap("Tended: {works.map(work => of_work(work)).join(", ")}.")
}

pub fn alarm(work: Int, reason: Alarm) -> Text {
  match reason {
    :lost => "{of_work(work)} is lost."
    :down_to_one_book => "{of_work(work)} is down to one book."
    :needs_copying => "{of_work(work)} needs copying."
  }
}

pub fn receipt(done: Receipt) -> Text {
  match done.outcome {
    :copied(parent, made, used) => {
      "{done.scribe} copies {of_book(parent)} onto {leaves(used)}. The new book is {of_book(made)}."
    }
    :corrected(id, 0) => "{done.scribe} finds nothing to correct in {of_book(id)}."
    :corrected(id, places) => {
      "{done.scribe} corrects {places.with_noun("word", "words")} in {of_book(id)}."
    }
    :lent(id, house, due) => {
      "{done.scribe} carries {of_book(id)} to {house.title}. It's due back in {due}."
    }
    :mended(id, 0) => "{done.scribe} can't guess what's missing from {of_book(id)}."
    :mended(id, guesses) => {
      "{done.scribe} guesses {guesses.with_noun("missing word", "missing words")} in {of_book(id)}."
    }
  }
}

// One paragraph for orders that the player didn't type, or nothing if there were none.
pub fn work_done(year: Int, receipts: [Receipt]) -> List<Text> {
  chronicle(year, receipts.map(done => receipt(done)))
}

pub fn refusal(reason: Refusal) -> Text {
  match reason {
    :no_book_on_shelf(work) => "No book of {of_work(work)} is on the shelf."
    :no_such_scribe(name) => "No scribe here is called {printf.replace_control_chars(name)}."
    :not_on_shelf(id, place) => "{of_book(id)} {whereabouts(place)}."
    :same_book_twice => "Name each book only once."
    :different_works => "Only books of the same work can be compared."
    :no_holes(id) => "{of_book(id)} has no holes to mend."
    :already_borrowing(house) => "{house.title} already has one of our books."
    :all_busy => "Every scribe has his work for this decade. Type next."
    :busy(scribe) => "{scribe} already has his work for this decade."
    :short_of_parchment(scribe, needed) => {
      "There's too little parchment. {scribe} would need {leaves(needed)}."
    }
  }
}

pub fn whereabouts(place: Place) -> Text {
  match place {
    :shelf => "is on the shelf"
    :desk => "is in use until the next decade"
    :lent(house, due) => "is at {house.title} until {due}"
    :lost(fate, year) => "{fate.name} in {year}"
  }
}

// One paragraph for the decade that has just passed, or nothing if it was quiet.
pub fn news(game: Library, events: [Event]) -> List<Text> {
  var sentences = List<Text>()
  if events.has(:fire_broke_out) { sentences.push("FIRE breaks out in the library!") }
  for peril in Peril.all {
    harm = events.filter_map(event => {
      :damaged(id, cause, words) = event else return none
      if cause == peril { "{words.with_noun("word", "words")} of {of_book(id)}" } else { none }
    })

    if not harm.is_empty() { sentences.push("{peril_strikes(peril)} {in_a_list(harm)}.") }
  }

  for event in events {
    match event {
      :fire_broke_out | :damaged(_, _, _) => {}
      :book_lost(id, :burned) => sentences.push("{of_book(id)} burns.")
      :book_lost(id, :crumbled) => sentences.push("{of_book(id)} falls to pieces.")
      :book_lost(id, :vanished) => sentences.push("{of_book(id)} vanishes on the way home.")
      :returned(id, house, gift) => {
        sentences.push("{of_book(id)} is back from {house.title}{with_gift(gift)}.")
      }
      :work_lost(work) => sentences.push("\"{game.families[work].title}\" is LOST FOREVER.")
      :succeeded(retired, successor) => {
        sentences.push("{successor.name} ({successor.hand.name}) takes over {retired}'s desk.")
      }
    }
  }

  chronicle(game.year, sentences)
}

fn chronicle(year: Int, sentences: [Text]) -> List<Text> {
  if sentences.is_empty() { return [] }
  hanging(unicode.pad_end("{year}", 6), sentences.join(" "))
}

fn with_gift(gift: Gift?) -> Text {
  match gift {
    none => ""
    some(:parchment(count)) => " with {leaves(count)} of parchment"
    some(:book(id)) => " with a new copy, {of_book(id)}"
  }
}

table peril_strikes(peril: Peril) -> Str {
  :damp => "Damp blots"
  :mice => "Mice eat"
  :fire => "Flames char"
}

fn in_a_list(items: [Text]) -> Text {
  last = items.size - 1
  if last == 0 { items[0] } else { "{items[..last].join(", ")} and {items[last]}" }
}

// Wraps the text to the right of a label.
pub fn hanging(label: Str, text: Str) -> List<Text> {
  indent = unicode.display_width(label)
  var lines = wrap(text, page_width - indent)
  for index in 0..lines.size {
    lines[index] = "{if index == 0 { label } else { " ".repeat(indent) }}{lines[index]}"
  }

  lines
}
