// The command line.
import cli
import io
import random { Rng }
import ./passages { Passage }
import ./sayings

// Keep a library alive for five centuries by copying its decaying books.
data Options {
  passages: cli.File?,  // your own texts, with a blank line between them
  seed: Int?,           // the same seed and orders give the same game
}

Options is cli.Cli { passages as "FILE", seed as "--seed N" }

fn load_passages(file: cli.File?, edit rng: Rng) -> List<Passage> {
  named = file else return sayings.generate(edit rng)
  passages.parse(io.read_text(named.path()))
}

fn main() -> u8 {
  options = cli.read<Options>("copying-room") catch e { return cli.report(e) }
  seed = options.seed else Random.below(1_000_000)
  var rng = random.new(seed)
  originals = load_passages(options.passages, edit rng) catch e {
    return io.report(2, "copying-room: {e}")
  }

  if originals.is_empty() {
    return io.report(2, "copying-room: the file has no passages")
  }

  for passage in originals { Console.print("{passage.title}: {passage.words.join(" ")}") }
  0
}
