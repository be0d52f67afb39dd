// Runs the operator's replay helper on one run.
import cli
import exec
import json { Json }
import system
import ./ranking { Run }
import ./verdicts { Verdict }

pub data Checker { program: cli.Setting, timeout: Duration }

// A crash says nothing about the run, so it isn't a kind of verdict.
pub type Outcome = judged(Verdict) | crashed(reason: Text)

data Question is Json { run: Text, player: Text, score: Int, replay: Text }

// A verdict is one word, so this only stops a checker that has gone wrong from filling memory.
const max_output_bytes = 1 << 20

pub fn Checker.check(self, run: Run) -> Outcome {
  claim if result is :judged(verdict) {
    last exec.run returned ended and outcome_of(ended) == :judged(verdict)
  }

  // What players send goes to the checker's input, and never to its command line.
  question = Question { run: run.id, player: run.player, score: run.score, replay: run.replay }
  options = exec.Start {
    error: :inherit,
    input_permit: exec.any_input(),
    group: :tree(0s),  // Stopping a checker also stops whatever it has started.
  }

  program = @program.setting()
  input = json.encode(question) + "\n"
  ended = exec.run("{program}", options, @timeout, max_output_bytes, input.bytes) catch e {
    return :crashed("{e}")
  }

  outcome_of(ended)
}

// No exit code can stand for "invalid", since a program that crashes may exit with any of them.
fn outcome_of(ended: exec.RunResult) -> Outcome {
  spec is_clean = ended.status == :exited(0) and ended.complete
  claim (result == :judged(:valid)) == (is_clean and ended.unchecked_output.trim() == "valid")
  claim (result == :judged(:invalid)) == (is_clean and ended.unchecked_output.trim() == "invalid")

  output = ended.output_if_ok() else return :crashed("it ended with code {ended.code()}")
  match output.trim() {
    "valid" => :judged(:valid)
    "invalid" => :judged(:invalid)
    else => :crashed("it printed neither valid nor invalid")
  }
}
