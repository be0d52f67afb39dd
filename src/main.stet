// scores --state FOLDER --checker PROGRAM [--helpers N] [--timeout DURATION]
//
// Reads boards and runs from standard input, has PROGRAM replay the runs that could win a prize,
// and writes standings to standard output.
import cli
import io
import ./checker { Checker }
import ./schedule { HelperCount }
import ./worker

// Reads scores as lines of JSON, checks those that could win a prize, and publishes the standings.
data Options {
  state: cli.File,           // where to keep the runs and verdicts
  checker: cli.Setting,      // the program that replays a run, and prints valid or invalid
  helpers: HelperCount = 2,  // how many runs to check at once
  timeout: Timeout = 10m,    // the time limit for each check
}

type Timeout = Duration where it > 0s, "has to be more than 0s"

Options is cli.Cli {
  state as "--state FOLDER"
  checker as "--checker PROGRAM", timeout as "--timeout DURATION"
}

fn main() -> u8 {
  // Exit code 0 means that no run in a prize position is left unchecked.
  claim every worker.run returned stuck {
    result == if stuck.is_empty() { 0 } else { 3 }
  }

  claim worker.run called or cli.read<Options> failed _
  claim if worker.run failed _ { result == 1 }

  options = cli.read<Options>("scores") catch e { return cli.report(e) }
  checker = Checker { program: options.checker, timeout: options.timeout }
  stuck = worker.run(options.state.path(), checker, options.helpers) catch e {
    return io.report(1, "scores: {e}")
  }

  for run in stuck { Log.line("scores: the checker keeps crashing on run {run}") }
  if stuck.is_empty() { 0 } else { 3 }
}
