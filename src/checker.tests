import exec { FakeExec, FakeStreams, Script, ScriptStep, Scripts }
import net
import system { FakeEnv }

with Exec, Scripts = FakeExec.new(),
  Net = FakeStreams.new(),
  Env = FakeEnv { vars: Map(), arguments: ["replay"] }

data Arguments { program: cli.Setting }

Arguments is cli.Cli { program as "PROGRAM" }

fn check_with(script: Script) -> Outcome {
  Exec.register("replay", script)
  checker = Checker { program: cli.read<Arguments>("test").program, timeout: 1m }
  checker.check(Run { id: "a", player: "Đức", score: 9, replay: "--moves" }).outcome
}

fn printing(text: Str, code: Int = 0) -> Script {
  Script { steps: [:read_to_end, :stdout(text)], code }
}

test "the checker reads the run, and prints its verdict" {
  expect check_with(printing("valid\n")) == :judged(:valid)
  expect Exec.calls == [["replay"]]
  expect Exec.stdin_of(0) == `{"run":"a","player":"Đức","score":9,"replay":"--moves"}` + "\n"
  expect check_with(printing("invalid\r\n")) == :judged(:invalid)
}

test "a verdict doesn't count if the checker then fails or hangs" {
  word = each("valid", "invalid")
  expect check_with(printing(word, code: each(1, 139))) is :crashed(_)
  expect check_with(Script { steps: [:read_to_end, :stdout(word), :sleep(1h)] }) is :crashed(_)
}

test "any other output is a crash" {
  expect check_with(printing(each("", "inval", "invalid replay file", "valid\ninvalid")))
    is :crashed(_)
}

test "a checker that can't be started is a crash" {
  expect check_with(Script { runnable: false }) is :crashed(_)
}
