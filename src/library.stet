// The state of a game: where each book is, who can work on it, and how much parchment is left.
// Only orders and decades change it, and each of those has its own part.
part orders, order_rules, decades

import random { Rng }
import ./families { Act, Book, Family, Mishap }
import ./houses { House }
import ./numbers { numbers_below }
import ./passages { Passage }
import ./perils { Peril }
import ./scribes { Hand, Scribe }

pub const first_year = 800
pub const last_year = 1300

// A book falls apart when it's this worn.
pub const fatal_wear = 100

pub data BookId { work: Int, number: Int }

// A book is on a desk for the rest of the decade in which it's used or made.
pub type Place = shelf | desk | lent(House, due: Int) | lost(Fate, year: Int)
pub type Fate = crumbled | burned | vanished

pub fn Place.is_at_home(self) -> Bool { self is :shelf | :desk }

// A book as an object, apart from what it says. It's checked from when a comparison names it first
// until it next gains a hole.
pub data Volume { wear: Size = 0, place: Place, is_checked: Bool = false }

// All that the player can tell of a book's wear.
pub type Condition = fresh | sound | worn | frail | crumbling

table condition_at(wear: Size) -> Condition {
  0..=19  => :fresh
  20..=39 => :sound
  40..=59 => :worn
  60..=79 => :frail
  else    => :crumbling
}

pub data Desk { scribe: Scribe, retires: Int, is_busy: Bool = false }

pub type Library {
  pub readonly families: List<Family>,
  pub readonly volumes: Map<BookId, Volume>,
  pub readonly desks: List<Desk>,
  pub readonly parchment: Size,
  pub readonly year: Int = first_year,
  scribes_hired: Size,
  rng: Rng,
}
  // Every book has a place, so none can be overlooked, and a new one never takes a lost one's name.
  claim every id: BookId { @volumes.has(id) == has_book(@families, id) }

spec fn has_book(works: [Family], id: BookId) -> Bool {
  0 <= id.work < works.size and 0 <= id.number < works[id.work].books.size
}

// They're used in turn, so a name comes back only after centuries.
const scribe_names: List<Text> = [
  "Odo", "Bede", "Alcuin", "Anselm", "Dunstan", "Eadfrith", "Gerbert", "Hugo", "Ivo", "Lupus",
  "Notker", "Orderic", "Rabanus", "Sedulius", "Theodulf", "Ultan", "Walafrid", "Wulfstan",
  "Aldred", "Cuthbert", "Fulbert", "Guibert", "Jocelin", "Lanfranc", "Maurus", "Osbern",
]

pub fn Library.new(originals: [Passage], take rng: Rng) -> Library uses nothing {
  // The author's words, in every family's claims, are those of the passages that were given.
  claim result.families.size == originals.size
  claim every work, family in result.families { family.original == originals[work].words }

  // Any scribe can copy any one work as the first order, since `give` carries out a fair one.
  claim every work in 0..originals.size {
    every desk in result.desks { result.is_fair(:copying(BookId { work, number: 0 }), desk) }
  }

  families = originals.map(passage => Family(passage))
  volumes = Map.of(numbers_below(families.size), work => {
    (BookId { work, number: 0 }, Volume { wear: rng.between(10, 45), place: :shelf })
  })

  desks = List.filled_by(Hand.all.size, seat => {
    scribe = Scribe { name: scribe_names[seat], hand: Hand.all[seat] }
    Desk { scribe, retires: retirement(first_year, edit rng) }
  })

  // There's enough to copy about half of the works, and always enough for the longest.
  longest = families.map(family => leaves_to_copy(family, :steady)).max() else 0
  parchment = max(leaves_for_all(families).ceil_div(2), longest)
  prove every desk in desks { not desk.is_busy }
  prove every _, volume in volumes { volume.place == :shelf }
  prove every work in 0..families.size { volumes.has(BookId { work, number: 0 }) }
  prove every family in families {
    every hand: Hand {
      family.original.size.ceil_div(hand.words_per_leaf) <= longest
    }
  }

  Library { families, volumes, desks, parchment, scribes_hired: desks.size, rng }
}

fn retirement(start: Int, edit rng: Rng) -> Int { start + 10 * rng.between(3, 6) }

pub fn leaves_to_copy(family: Family, hand: Hand) -> Size {
  family.word_count().ceil_div(hand.words_per_leaf)
}

fn leaves_for_all(works: [Family]) -> Size { works.sum(family => leaves_to_copy(family, :steady)) }

pub fn Library.book(self, id: BookId) -> read Book { @families[id.work].books[id.number] }

pub fn Library.condition(self, id: BookId) -> Condition { condition_at(@volumes[id].wear) }

pub spec fn Library.is_on_shelf(self, id: BookId) -> Bool {
  @volumes.get(id) is some(Volume { place: :shelf, .. })
}

// Every book that a work has had, oldest first.
pub fn Library.all_books(self, work: Int) -> List<BookId> {
  List.filled_by(@families[work].books.size, number => BookId { work, number })
}

pub fn Library.survivors(self, work: Int) -> List<BookId> {
  @all_books(work).filter(id => @volumes[id].place is not :lost(_, _))
}

pub fn Library.is_lending_to(self, house: House) -> Bool {
  @volumes.any((_, volume) => volume.place is :lent(borrower, _) and borrower == house)
}

pub fn Library.is_over(self) -> Bool {
  @year >= last_year or @volumes.all((_, volume) => volume.place is :lost(_, _))
}
