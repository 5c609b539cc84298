// Proofs that a scribe can't tell which words are the author's. Each gives him the same job in two
// families, with the same luck. The books on his desk read alike, but the originals, the words'
// histories and all the other books may differ. What he writes is the same in both.
part of families

pub spec fn read_alike(a: Book, b: Book) -> Bool {
  a.cells.size == b.cells.size
    and every place in 0..a.cells.size { a.cells[place].reading() == b.cells[place].reading() }
}

pub fn copying_is_blind(
  edit a: Family,
  edit b: Family,
  parent: Int,
  scribe: Scribe,
  year: Int,
  rng: Rng,
) -> ProofOnly<Bool> {
  proved require 0 <= parent < min(a.books.size, b.books.size)
  proved require read_alike(a.books[parent], b.books[parent])
  claim result

  var luck = copy rng, same_luck = copy rng
  made_in_a = a.copy_book(parent, scribe, year, edit luck)
  made_in_b = b.copy_book(parent, scribe, year, edit same_luck)
  proof_only(read_alike(a.books[made_in_a], b.books[made_in_b]))
}

pub fn mending_is_blind(
  edit a: Family,
  edit b: Family,
  number: Int,
  scribe: Str,
  year: Int,
  rng: Rng,
) -> ProofOnly<Bool> {
  proved require 0 <= number < min(a.books.size, b.books.size)
  proved require read_alike(a.books[number], b.books[number])
  claim result

  prove a.books[number].page() == b.books[number].page()
  var luck = copy rng, same_luck = copy rng
  _ = a.mend(number, scribe, year, edit luck)
  _ = b.mend(number, scribe, year, edit same_luck)
  proof_only(read_alike(a.books[number], b.books[number]))
}

pub fn comparing_is_blind(
  edit a: Family,
  edit b: Family,
  compared: [Int],
  hand: Hand,
  rng: Rng,
) -> ProofOnly<Bool> {
  proved require compared.size > 0
  proved require every number in compared {
    0 <= number < min(a.books.size, b.books.size) and read_alike(a.books[number], b.books[number])
  }

  claim result

  prove every number in compared { a.books[number].page() == b.books[number].page() }
  (pages_of_a, pages_of_b) = (a.pages(compared), b.pages(compared))
  prove pages_of_a == pages_of_b

  var luck = copy rng, same_luck = copy rng
  _ = a.compare(compared, hand, edit luck)
  _ = b.compare(compared, hand, edit same_luck)
  proof_only(read_alike(a.books[compared[0]], b.books[compared[0]]))
}

// `collate` in a form that a claim can call.
fn pages_followed(hand: Hand, pages: [List<Reading>], rng: Rng) -> List<Int> {
  proved require pages.size > 0, every page in pages { page.size == pages[0].size }

  var luck = copy rng
  hand.collate(pages, edit luck)
}
