// The command line.
import cli
import io
import ./passages

// Keep a library alive for five centuries by copying its decaying books.
data Options {
  passages: cli.File,  // your own texts, with a blank line between them
}

Options is cli.Cli { passages as "FILE" }

fn main() -> u8 {
  options = cli.read<Options>("copying-room") catch e { return cli.report(e) }
  text = io.read_text(options.passages.path()) catch e { return io.report(2, "copying-room: {e}") }
  originals = passages.parse(text)
  if originals.is_empty() {
    return io.report(2, "copying-room: the file has no passages")
  }

  for passage in originals { Console.print("{passage.title}: {passage.words.join(" ")}") }
  0
}
