// These tests run the real main on a simulated machine, with a fake checker. Those in scenes/ do
// the same, with a file for each subject.
import server/scenarios { becomes_true, run_command, start_command, wait }
import ./testing/fake_checker { ReplayLog, Replays, replay }
import ./testing/lines { all_accepted, close, open, standings_in, submit, summarize }
import ./testing/watcher { Sightings, Watcher }

with Replays = ReplayLog.new(), Watcher = Sightings.new()

pub fn with_tool(scene: fn()) {
  scenarios.run(main, autostart: false, other_programs: _ => replay() catch _ { 1 }, scene)
}

pub const arguments = "--state state --checker replay --timeout 1m"

// Runs a worker with one helper, on lines that all arrive together.
pub fn output_for(requests: [Text]) -> List<Text> {
  result = run_command("{arguments} --helpers 1", input: requests.join(""))
  expect result.exit_code == 0
  summarize(result.stdout)
}

test "standings are published while input arrives and checks go on" with scenarios {
  with_tool(() => {
    process = start_command(arguments)
    line = submit("a", "Lan", 5, "daily")
    process.type_text(open("daily", 1) + line[..20])
    expect becomes_true(1s, () => summarize(process.stdout()) == ["accepted 1", "daily open:"])

    process.type_text(line[20..])
    wait(1s)
    process.type_text(submit("b", "An", 9, "daily", "false"))
    wait(1s)
    expect standings_in(process.stdout()) == ["daily open:", "daily open: a?", "daily open: b?"]

    // The verdict on a, which came after b had displaced it, is still good.
    wait(1m)
    process.type_text(close("daily"))
    wait(1s)
    expect standings_in(process.stdout())[3..] == ["daily open: a", "daily final: a"]
    expect Replays.runs() == "a b"

    process.close_input()
    expect process.wait_for_exit(1s) == 0
  })
}

test "only the runs that could win are checked, once for all their boards" with scenarios {
  with_tool(() => {
    input = open("daily", 1)
      + open("weekly", 2)
      + submit("a", "Lan", 9, "daily weekly", "false")
      + submit("b", "Lan", 7, "daily weekly")
      + submit("c", "Lan", 6, "daily weekly")
      + submit("d", "An", 7, "daily weekly")
      + submit("e", "Hoa", 5, "daily weekly")
      + close("daily")
      + close("weekly").trim()  // The last line needs no line ending.
    result = run_command(arguments, input: input)
    finals = standings_in(result.stdout).filter(line => line.contains("final"))
    expect result.exit_code == 0 and finals == ["daily final: b", "weekly final: b d"]
    expect Replays.runs() is "a d b" | "d a b"  // a and d start at the same moment.
  })
}

test "all the helpers work at once, and no more" with scenarios {
  with_tool(() => {
    var input = open("daily", 7)
    for n in 0..7 { input += submit("r{n}", "p{n}", n, "daily") }
    expect run_command("{arguments} --helpers 3", input: input).exit_code == 0
    expect Replays.most_at_once() == 3
  })
}

test "a wrong line is refused with its reason, and takes no run's id" with scenarios {
  requests = [
    open("daily", 1),
    submit("r1", "Lan", 24, "daily"),
    "\n",
    submit("r1", "Lan", 25, "daily"),
    submit("r2", "Minh", 99, "daily dialy"),
    submit("r2", "Minh", 99, ""),
    submit("r2", "Hoa", 24, "daily").replace(`{`, `{"region":"Huế",`),
    close("dialy"),
    close("daily"),
  ]

  with_tool(() => {
    result = run_command("{arguments} --helpers 1", input: requests.join(""))
    expect result.exit_code == 0
      and result.stdout.lines() == [
        `{"type":"accepted","line":1}`,
        `{"type":"accepted","line":2}`,
        `{"type":"refused","line":4,"reason":"a different submission has this run's id"}`,
        `{"type":"refused","line":5,"reason":"there's no board named dialy"}`,
        `{"type":"refused","line":6,"reason":"the run names no board that's still open"}`,
        `{"type":"accepted","line":7}`,
        `{"type":"refused","line":8,"reason":"there's no board named dialy"}`,
        `{"type":"accepted","line":9}`,
        `{"type":"standings","board":"daily","stage":"closed","places":[`
          + `{"player":"Lan","score":24,"run":"r1","verified":false}]}`,
        `{"type":"standings","board":"daily","stage":"final","places":[`
          + `{"player":"Lan","score":24,"run":"r1","verified":true}]}`,
      ]
  })
}

test "any score can win, and a board whose only run is false has no winner" with scenarios {
  with_tool(() => {
    expect output_for([
      open("daily", 4),
      open("weekly", 1),
      submit("r1", "Lan", Int.min_value(), "daily"),
      submit("r2", "Minh", Int.max_value(), "daily"),
      submit("r3", "Hoa", -1, "daily"),
      submit("r4", "An", 0, "daily"),
      submit("r5", "Bot", 7, "weekly", "false"),
      close("daily"),
      close("weekly"),
    ])
      == all_accepted(9) + [
        "daily closed: r2? r4? r3? r1?",
        "weekly closed: r5?",
        "daily closed: r2 r4? r3? r1?",
        "daily closed: r2 r4 r3? r1?",
        "daily closed: r2 r4 r3 r1?",
        "daily final: r2 r4 r3 r1",
        "weekly final:",
      ]
  })
}

test "a closed board's leader is checked before an open board's" with scenarios {
  with_tool(() => {
    expect output_for([
      open("weekly", 1),
      open("daily", 1),
      submit("r1", "Lan", 50, "weekly"),
      submit("r2", "Hoa", 10, "daily"),
      close("daily"),
    ])
      == all_accepted(5)
        + ["weekly open: r1?", "daily closed: r2?", "daily final: r2", "weekly open: r1"]
  })
}

test "a wrong command line exits with 2" with scenarios {
  with_tool(() => {
    expect run_command(
      each("", "{arguments} --helpers 0", "--state state --checker replay --timeout 0s")
    ).exit_code == 2
  })
}

test "a worker without helpers is refused by the option's name" with scenarios {
  with_tool(() => {
    result = run_command("{arguments} --helpers 0")
    expect result.exit_code == 2 and result.stdout == "" and result.stderr.contains("--helpers")
  })
}

test "the worker stops if nobody reads its output" with scenarios {
  with_tool(() => {
    process = start_command(arguments)
    process.close_output()
    process.type_text(open("daily", 1))
    expect process.wait_for_exit(1m) == 1
  })
}
