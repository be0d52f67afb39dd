// Runs the operator's replay helper on one run.
import cli
import exec
import json { Json }
import system
import ./ranking { Run }
import ./verdicts { Verdict }

pub data Checker { program: cli.Setting, timeout: Duration }

// A crash says nothing about the run, so it isn't a kind of verdict. Nor is a check that the worker
// has stopped, by canceling it.
pub type Outcome = judged(Verdict) | crashed(reason: Text) | stopped

data Question is Json { run: Text, player: Text, score: Int, replay: Text }

// What came of checking the run with this id. Only `check` makes one, so no other code can make up
// a verdict, or move one to another run.
pub type Finding {
  pub readonly run: Text,
  pub readonly player: Text,
  pub readonly outcome: Outcome,
}

spec fn asks_about(input: [u8], run: Run) -> Bool {
  json.means(input, Question {
    run: run.id,
    player: run.player,
    score: run.score,
    replay: run.replay,
  })
}

// A verdict is one word, so this only stops a checker that has gone wrong from filling memory.
const max_output_bytes = 1 << 20

// How long the processes that a checker has started may go on after it exits.
const time_to_wind_down = 2s

pub fn Checker.check(self, run: Run) -> Finding {
  // The checker is asked about this run and no other, and its answer is filed under this run's id.
  claim before exec.run(_, _, _, _, given, _) { given is some(asked) and asks_about(asked, run) }
  claim result.run == run.id and result.player == run.player
  claim if result.outcome is :judged(verdict) {
    last exec.run returned ended and outcome_of(ended) == :judged(verdict)
  }

  // A verdict that the checker gave is never taken for a crash.
  claim every exec.run returned ended { result.outcome == outcome_of(ended) }

  // A check that's stopped isn't a crash, and a crash isn't passed off as one that was stopped.
  claim (result.outcome == :stopped) == any exec.run failed e { e.reason is :canceled }

  // What players send goes to the checker's input, and never to its command line.
  question = Question { run: run.id, player: run.player, score: run.score, replay: run.replay }
  options = exec.Start {
    error: :inherit,
    input_permit: exec.any_input(),
    group: :tree(time_to_wind_down),  // Stopping a checker also stops whatever it has started.
  }

  program = @program.setting()
  input = json.encode(question) + "\n"
  ended = exec.run("{program}", options, @timeout, max_output_bytes, input.bytes) catch e {
    outcome: Outcome = if e.reason is :canceled { :stopped } else { :crashed(reason_for(e)) }
    return Finding { run: run.id, player: run.player, outcome }
  }

  Finding { run: run.id, player: run.player, outcome: outcome_of(ended) }
}

// If a run fails although the checker ended by itself, something that it started had to be stopped.
fn reason_for(e: exec.RunError) -> Text {
  match e.result.status {
    :exited(0) => "it left a process running"
    :exited(_) | :killed(_) => "{e}, and left a process running"
    else => "{e}"
  }
}

// No exit code can stand for "invalid", since a program that crashes may exit with any of them.
fn outcome_of(ended: exec.RunResult) -> Outcome {
  spec is_clean = ended.status == :exited(0) and ended.complete
  claim (result == :judged(:valid)) == (is_clean and ended.unchecked_output.trim() == "valid")
  claim (result == :judged(:invalid)) == (is_clean and ended.unchecked_output.trim() == "invalid")

  output = ended.output_if_ok() else return :crashed("it ended with code {ended.code()}")
  match output.trim() {
    "valid" => :judged(:valid)
    "invalid" => :judged(:invalid)
    else => :crashed("it printed neither valid nor invalid")
  }
}
