// Helpers for tests that play games of random commands.
import random { Rng }
import ./library { Library }
import ./passages { Passage }
import ./sayings
import ./session { Session }
import ./shelfmarks { of_book }

pub fn start(seed: Int) -> (Session, List<Passage>) {
  var rng = random.new(seed)
  originals = sayings.generate(edit rng)
  (Session(Library(originals, rng)), originals)
}

// Mostly one of the work's last few books, which may be lost or away.
pub fn some_book(game: Library, work: Int, edit rng: Rng) -> Text {
  of_book(rng.choice(game.all_books(work).last_items(3)) else panic("a work has a book"))
}

pub fn some_command(game: Library, edit rng: Rng) -> Text {
  work = rng.below(game.families.size)
  book = some_book(game, work, edit rng)
  match rng.below(10) {
    0..=2 => "copy {book}"
    3 => "copy {book} by {game.desks[rng.below(3)].scribe.name}"
    4 => "compare {book} {some_book(game, work, edit rng)}"
    5 => "compare {book} {some_book(game, work, edit rng)} {some_book(game, work, edit rng)}"
    6 => "mend {book}"
    7 => "lend {book} {["fulda", "iona", "toledo"][rng.below(3)]}"
    else => "next"
  }
}
