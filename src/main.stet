// scores
//
// Reads boards and runs from standard input, and writes standings to standard output.
import cli
import io
import ./worker

// Reads scores as lines of JSON, and publishes each board's standings.
data Options {}

Options is cli.Cli

fn main() -> u8 {
  _ = cli.read<Options>("scores") catch e { return cli.report(e) }
  worker.run() catch e { return io.report(1, "scores: {e}") }

  0
}
