// What the worker does when the checker crashes or hangs.
import server/scenarios { becomes_true, run_command, start_command, wait }
import ../main { arguments, with_tool }
import ../testing/fake_checker { ReplayLog, Replays }
import ../testing/lines { close, open, standings_in, strike, stuck_in, submit, summarize }
import ../testing/watcher { Sightings, Watcher }

with Replays = ReplayLog.new(), Watcher = Sightings.new()

test "a run keeps its place through crashes and hangs" with scenarios {
  with_tool(() => {
    input = open("daily", 1)
      + submit("a", "Lan", 9, "daily", "crash hang crash genuine")
      + submit("b", "An", 5, "daily")
      + close("daily")
    result = run_command(arguments, input: input)
    expect standings_in(result.stdout) == ["daily closed: a?", "daily final: a"]
    expect result.exit_code == 0 and Replays.runs() == "a a a a"
    expect result.stderr.count("no verdict on run a") == 3
  })
}

test "a run that always crashes the checker holds up only its own board" with scenarios {
  with_tool(() => {
    input = open("daily", 1)
      + open("Huế", 1)
      + submit("a", "Lan", 9, "daily", "crash")
      + submit("b", "An", 5, "daily Huế")
      + close("daily")
      + close("Huế")
    result = run_command("{arguments} --helpers 1", input: input)
    expect standings_in(result.stdout) == ["daily closed: a?", "Huế closed: b?", "Huế final: b"]
    expect result.exit_code == 3 and Replays.runs() == "a b a a a a"
    expect summarize(result.stdout).last() == "stuck a by Lan"
    expect result.stderr.ends_with("scores: the checker keeps crashing on run a\n")
  })
}

fn crash_reports_in(log: Str) -> List<Text> {
  log.lines().filter_map(line => copy line.strip_prefix("scores: the checker keeps crashing on "))
}

test "at exit 3, each stuck run is logged on its own line" with scenarios {
  with_tool(() => {
    input = open("daily", 2)
      + submit("r2", "Lan", 5, "daily", "crash")
      + submit("r3", "An", 9, "daily", "crash")
    result = run_command(arguments, input: input)
    expect result.exit_code == 3 and crash_reports_in(result.stderr) == ["run r3", "run r2"]
  })
}

table OddId | id: Str  | logged: Str {
  plain     | "r2"     | "r2"
  other     | "r3"     | "r3"
  like_two  | "r3, r2" | `"r3, r2"`
  two_lines | `r3\nr2` | `"r3\x0ar2"`
}

test "the log names exactly the stuck runs, whatever their ids" (stuck: Set<OddId>) with scenarios {
  with_tool(() => {
    var input = open("daily", 5) + submit("sound", "Lan", 1, "daily")
    for run in stuck { input += submit(run.id, run.name, 5, "daily", "crash") }
    result = run_command(arguments, input: input)
    expect result.exit_code == if stuck.is_empty() { 0 } else { 3 }
    expect crash_reports_in(result.stderr) == stuck.map(run => "run {run.logged}")
  })
}

test "while the input is open, a stuck run is tried until the checker works" with scenarios {
  with_tool(() => {
    process = start_command(arguments)
    script = "crash ".repeat(8) + "genuine"
    process.type_text(open("daily", 1) + submit("a", "Lan", 9, "daily", script) + close("daily"))
    expect becomes_true(10m, () => standings_in(process.stdout()).has("daily final: a"))
  })
}

test "a run is announced as stuck once, on its fifth crash since the worker started"
    with scenarios {
  with_tool(() => {
    for _ in 0..2 {
      process = start_command(arguments)
      process.type_text(open("daily", 1) + submit("a", "Lan", 9, "daily", "crash"))

      // Five checks take 50 s, and the pauses between them 15 s.
      wait(64s)
      expect stuck_in(process.stdout()) == []
      wait(2s)
      expect stuck_in(process.stdout()) == ["stuck a by Lan"]

      wait(30m)
      process.close_input()
      expect process.wait_for_exit(1s) == 3
      expect stuck_in(process.stdout()) == ["stuck a by Lan"]
      expect standings_in(process.stdout()) == ["daily open: a?"]
    }
  })
}

test "striking a run that crashes the checker frees its board, and ends its retries"
    with scenarios {
  with_tool(() => {
    process = start_command(arguments)
    process.type_text(
      open("daily", 1)
        + submit("a", "Lan", 9, "daily", "crash")
        + submit("b", "Lan", 5, "daily")
        + close("daily")
    )
    wait(each(60s, 70s))  // This is during its fifth check, or after it.
    process.type_text(strike("c1", "a"))
    wait(30m)
    process.close_input()
    expect process.wait_for_exit(1s) == 0 and Replays.runs() == "a a a a a b"
    expect stuck_in(process.stdout()) == ["stuck a by Lan"]
    expect standings_in(process.stdout())
      == ["daily closed: a?", "daily closed: b?", "daily final: b"]
  })
}
