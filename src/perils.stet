// How damp, mice and fire harm a book.
import random { Rng }

// `wear` is how much nearer each brings a book to falling apart, out of 100.
pub table Peril | wear: Size {
  damp          | 3
  mice          | 5
  fire          | 15
}

// Chooses which of a book's places are destroyed. Damp blots scattered words, mice eat a few in a
// row, and fire chars the end of the book.
pub fn Peril.strike(self, size: Size, edit rng: Rng) -> List<Bool> {
  claim result.size == size

  var struck = List.filled(size, false)
  match self {
    :damp => for place in 0..size { struck[place] = rng.chance(0.05) }
    :mice => for start in 0..size {
      if rng.chance(0.025) {
        for place in start..min(start + rng.between(2, 5), size) { struck[place] = true }
      }
    }
    :fire => for place in rng.between(size - size / 4, size)..size { struck[place] = true }
  }

  struck
}
