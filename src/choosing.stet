// Which of a work's books to copy, for `copy A` and for the steward.
import ./families
import ./library { BookId, Library }

// The best book on the shelf, as far as anyone in the library can tell. Holes, skips and its own
// mender's guesses count against a book. Other wrong words can't, since only the original would
// show them.
pub fn best_to_copy(game: Library, work: Int) -> BookId? {
  claim if result is some(best) { best.work == work and game.is_on_shelf(best) }

  // No book on the shelf is passed over for none, for one with fewer words, or for a newer equal.
  claim every number in 0..game.families[work].books.size {
    family = game.families[work]
    if game.is_on_shelf(BookId { work, number }) {
      result is some(best)
        and family.words_kept(number) <= family.words_kept(best.number)
        and (best.number <= number or family.words_kept(number) < family.words_kept(best.number))
    }
  }

  on_shelf = game.all_books(work).filter(id => game.volumes[id].place == :shelf)
  on_shelf.max_by(id => game.families[work].words_kept(id.number))
}

// The same books of this work are on both shelves. They read alike, and were mended in the same
// places. The originals may differ, and so may the rest of the words' histories, the books' wear
// and checks, and all the books that are elsewhere.
spec fn shelves_read_alike(a: Library, b: Library, work: Int) -> Bool {
  0 <= work < min(a.families.size, b.families.size)
    and a.families[work].books.size == b.families[work].books.size
    and every number, book in a.families[work].books {
      id = BookId { work, number }
      other = b.families[work].books[number]
      a.is_on_shelf(id) == b.is_on_shelf(id)
        and if a.is_on_shelf(id) {
          families.read_alike(book, other) and every place, cell in book.cells {
            cell.was_mended_in(number) == other.cells[place].was_mended_in(number)
          }
        }
    }
}

pub proof fn choosing_is_blind(a: Library, b: Library, work: Int) {
  require shelves_read_alike(a, b, work)
  claim if best_to_copy(a, work) returns in_a and best_to_copy(b, work) returns in_b {
    in_a == in_b
  }

  prove every number in 0..a.families[work].books.size {
    if a.is_on_shelf(BookId { work, number }) {
      a.families[work].words_kept(number) == b.families[work].words_kept(number)
    }
  }
}
