// The command line, and the loop that reads and prints lines.
import cli
import io
import random { Rng }
import ./ending
import ./families { Family }
import ./library { Library }
import ./passages { Passage }
import ./sayings
import ./session { Session }

// Books change only by an order or a decade, so the claims on those two cover the whole game.
claim never uses Family.copy_book except [Library.give, Library.pass_decade]
claim never uses Family.compare except [Library.give]
claim never uses Family.mend except [Library.give]
claim never uses Family.damage except [Library.pass_decade]

// Keep a library alive for five centuries by copying its decaying books.
data Options {
  passages: cli.File?,  // your own texts, with a blank line between them
  seed: Int?,           // the same seed and orders give the same game
}

Options is cli.Cli { passages as "FILE", seed as "--seed N" }

fn load_passages(file: cli.File?, edit rng: Rng) -> List<Passage> {
  named = file else return sayings.generate(edit rng)
  passages.parse(io.read_text(named.path()))
}

fn print_all(lines: [Text]) {
  for line in lines { Console.print(line) }
}

// The end of the input is the same as quitting.
fn play(edit sitting: Session) {
  var input = io.stdin()
  while not sitting.is_over() {
    line = input.read_line() else return
    print_all(sitting.reply_to(line.utf8_lossy()))
  }
}

fn main() -> u8 {
  options = cli.read<Options>("copying-room") catch e { return cli.report(e) }
  seed = options.seed else Random.below(1_000_000)
  var rng = random.new(seed)
  originals = load_passages(options.passages, edit rng) catch e {
    return io.report(2, "copying-room: {e}")
  }

  if originals.is_empty() {
    return io.report(2, "copying-room: the file has no passages")
  }

  var sitting = Session(Library(originals, rng))
  print_all(sitting.opening(seed))
  play(edit sitting) catch e { return io.report(2, "copying-room: {e}") }
  print_all(ending.report(sitting.game, originals))
  0
}
