// These tests run the real main on a simulated machine, with a fake checker.
import server/scenarios {
  becomes_true, main_host, power_loss, run_command, set_disk_fault, start_command, wait,
}
import ./testing/fake_checker { ReplayLog, Replays, replay }
import ./testing/lines {
  all_accepted, ask, ban, close, lift, open, raise, standings_in, strike, stuck_in, submit,
  summarize, whole_lines,
}
import ./testing/watcher { Sightings, Watcher }
import ./testing/sender { Sender }
import ./testing/story { Story }
import ./testing/winners_model { WinnersModel }
import ./testing/world { BoardName, Few }

with Replays = ReplayLog.new(), Watcher = Sightings.new()

fn with_tool(scene: fn()) {
  scenarios.run(main, autostart: false, other_programs: _ => replay() catch _ { 1 }, scene)
}

const arguments = "--state state --checker replay --timeout 1m"

test "standings are published while input arrives and checks go on" with scenarios {
  with_tool(() => {
    process = start_command(arguments)
    line = submit("a", "Lan", 5, "daily")
    process.type_text(open("daily", 1) + line[..20])
    expect becomes_true(1s, () => summarize(process.stdout()) == ["accepted 1", "daily open:"])

    process.type_text(line[20..])
    wait(1s)
    process.type_text(submit("b", "An", 9, "daily", "false"))
    wait(1s)
    expect standings_in(process.stdout()) == ["daily open:", "daily open: a?", "daily open: b?"]

    // The verdict on a, which came after b had displaced it, is still good.
    wait(1m)
    process.type_text(close("daily"))
    wait(1s)
    expect standings_in(process.stdout())[3..] == ["daily open: a", "daily final: a"]
    expect Replays.runs() == "a b"

    process.close_input()
    expect process.wait_for_exit(1s) == 0
  })
}

test "only the runs that could win are checked, once for all their boards" with scenarios {
  with_tool(() => {
    input = open("daily", 1)
      + open("weekly", 2)
      + submit("a", "Lan", 9, "daily weekly", "false")
      + submit("b", "Lan", 7, "daily weekly")
      + submit("c", "Lan", 6, "daily weekly")
      + submit("d", "An", 7, "daily weekly")
      + submit("e", "Hoa", 5, "daily weekly")
      + close("daily")
      + close("weekly").trim()  // The last line needs no line ending.
    result = run_command(arguments, input: input)
    finals = standings_in(result.stdout).filter(line => line.contains("final"))
    expect result.exit_code == 0 and finals == ["daily final: b", "weekly final: b d"]
    expect Replays.runs() is "a d b" | "d a b"  // a and d start at the same moment.
  })
}

test "all the helpers work at once, and no more" with scenarios {
  with_tool(() => {
    var input = open("daily", 7)
    for n in 0..7 { input += submit("r{n}", "p{n}", n, "daily") }
    expect run_command("{arguments} --helpers 3", input: input).exit_code == 0
    expect Replays.most_at_once() == 3
  })
}

test "a run keeps its place through crashes and hangs" with scenarios {
  with_tool(() => {
    input = open("daily", 1)
      + submit("a", "Lan", 9, "daily", "crash hang crash genuine")
      + submit("b", "An", 5, "daily")
      + close("daily")
    result = run_command(arguments, input: input)
    expect standings_in(result.stdout) == ["daily closed: a?", "daily final: a"]
    expect result.exit_code == 0 and Replays.runs() == "a a a a"
  })
}

test "a run that always crashes the checker holds up only its own board" with scenarios {
  with_tool(() => {
    input = open("daily", 1)
      + open("Huế", 1)
      + submit("a", "Lan", 9, "daily", "crash")
      + submit("b", "An", 5, "daily Huế")
      + close("daily")
      + close("Huế")
    result = run_command("{arguments} --helpers 1", input: input)
    expect standings_in(result.stdout) == ["daily closed: a?", "Huế closed: b?", "Huế final: b"]
    expect result.exit_code == 3 and Replays.runs() == "a b a a a a"
    expect summarize(result.stdout).last() == "stuck a by Lan"
    expect result.stderr.ends_with("scores: the checker keeps crashing on run a\n")
  })
}

fn crash_reports_in(log: Str) -> List<Text> {
  log.lines().filter_map(line => copy line.strip_prefix("scores: the checker keeps crashing on "))
}

test "at exit 3, each stuck run is logged on its own line" with scenarios {
  with_tool(() => {
    input = open("daily", 2)
      + submit("r2", "Lan", 5, "daily", "crash")
      + submit("r3", "An", 9, "daily", "crash")
    result = run_command(arguments, input: input)
    expect result.exit_code == 3 and crash_reports_in(result.stderr) == ["run r3", "run r2"]
  })
}

table OddId | id: Str  | logged: Str {
  plain     | "r2"     | "r2"
  other     | "r3"     | "r3"
  like_two  | "r3, r2" | `"r3, r2"`
  two_lines | `r3\nr2` | `"r3\x0ar2"`
}

test "the log names exactly the stuck runs, whatever their ids" (stuck: Set<OddId>) with scenarios {
  with_tool(() => {
    var input = open("daily", 5) + submit("sound", "Lan", 1, "daily")
    for run in stuck { input += submit(run.id, run.name, 5, "daily", "crash") }
    result = run_command(arguments, input: input)
    expect result.exit_code == if stuck.is_empty() { 0 } else { 3 }
    expect crash_reports_in(result.stderr) == stuck.map(run => "run {run.logged}")
  })
}

test "while the input is open, a stuck run is tried until the checker works" with scenarios {
  with_tool(() => {
    process = start_command(arguments)
    script = "crash ".repeat(8) + "genuine"
    process.type_text(open("daily", 1) + submit("a", "Lan", 9, "daily", script) + close("daily"))
    expect becomes_true(10m, () => standings_in(process.stdout()).has("daily final: a"))
  })
}

test "a run is announced as stuck once, on its fifth crash since the worker started"
    with scenarios {
  with_tool(() => {
    for _ in 0..2 {
      process = start_command(arguments)
      process.type_text(open("daily", 1) + submit("a", "Lan", 9, "daily", "crash"))

      // Five checks take 50 s, and the pauses between them 15 s.
      wait(64s)
      expect stuck_in(process.stdout()) == []
      wait(2s)
      expect stuck_in(process.stdout()) == ["stuck a by Lan"]

      wait(30m)
      process.close_input()
      expect process.wait_for_exit(1s) == 3
      expect stuck_in(process.stdout()) == ["stuck a by Lan"]
      expect standings_in(process.stdout()) == ["daily open: a?"]
    }
  })
}

test "a running check outlasts a ban, and its verdict counts after the lift" with scenarios {
  with_tool(() => {
    process = start_command(arguments)
    process.type_text(open("daily", 1) + submit("a", "Lan", 9, "daily"))
    wait(1s)
    process.type_text(ban("c1", "Lan") + submit("b", "Lan", 5, "daily"))
    wait(1m)
    process.type_text(lift("c1"))
    wait(1s)
    expect standings_in(process.stdout()) == ["daily open: a?", "daily open:", "daily open: a"]
    expect Replays.runs() == "a"
  })
}

test "a banned bot's hanging checks don't keep another run waiting" with scenarios {
  with_tool(() => {
    process = start_command(arguments)
    process.type_text(open("daily", 1) + open("weekly", 1) + submit("a", "Bot", 8, "daily", "hang"))
    wait(1s)
    process.type_text(submit("b", "Bot", 9, "daily", "hang"))
    wait(1s)
    process.type_text(ban("c1", "Bot") + submit("c", "Lan", 5, "weekly") + close("weekly"))
    process.close_input()
    expect process.wait_for_exit(12s) == 0
    expect standings_in(process.stdout()).last() == "weekly final: c"
    expect Replays.runs() == "a b c" and not process.stderr().contains("no verdict")
  })
}

test "a run whose checks are stopped again and again is never stuck, and can still win"
    with scenarios {
  with_tool(() => {
    process = start_command("{arguments} --helpers 1")
    script = "hang ".repeat(6) + "genuine"
    process.type_text(open("daily", 1) + open("weekly", 1) + submit("a", "Lan", 9, "daily", script))
    for n in 0..6 {
      wait(15s)
      process.type_text(strike("c{n}", "a") + submit("b{n}", "An", n, "weekly"))
      wait(1s)
      process.type_text(lift("c{n}"))
    }

    process.type_text(close("daily"))
    process.close_input()
    expect process.wait_for_exit(30s) == 0
      and standings_in(process.stdout()).last() == "daily final: a"
    expect Replays.runs() == "a b0 a b1 a b2 a b3 a b4 a b5 a"
    expect stuck_in(process.stdout()) == [] and not process.stderr().contains("no verdict")
  })
}

// What happens to a run while it's being checked.
type Fate = leads | displaced | banned | struck | banned_and_lifted
type Fates = List<Fate> where 1 <= it.size <= 4
type Newcomers = Int where 0 <= it <= 3

// Run number `n` is alone on its own board, and is its player's only one.
fn lines_for(fate: Fate, n: Int) -> Text {
  match fate {
    :leads => ""
    :displaced => submit("higher{n}", "rival", 9, "b{n}")
    :banned => ban("c{n}", "p{n}")
    :struck => strike("c{n}", "r{n}")
    :banned_and_lifted => ban("c{n}", "p{n}") + lift("c{n}")
  }
}

test "a check is stopped just if its run is excluded and its helper is needed" (
  fates: Fates,
  newcomers: Newcomers,
  has_spare_helper: Bool,
) with scenarios {
  with_tool(() => {
    spare = if has_spare_helper { 1 } else { 0 }
    process = start_command("{arguments} --helpers {fates.size + spare}")
    process.type_text(open("daily", 3) + open("weekly", 3))
    for n, _ in fates {
      process.type_text(open("b{n}", 1) + submit("r{n}", "p{n}", 5, "b{n}"))
    }

    wait(1s)

    var lines = ""
    for n, fate in fates { lines += lines_for(fate, n) }
    for n in 0..newcomers { lines += submit("new{n}", "q{n}", 5, "daily weekly") }
    process.type_text(lines)
    wait(2s)

    // No check has had time to finish, so each one that has begun since took a stopped one's
    // helper, or the spare.
    ready = newcomers + fates.count(fate => fate is :displaced)
    stops = min(max(ready - spare, 0), fates.count(fate => fate is :banned | :struck))
    expect Replays.runs().words().count() == fates.size + min(ready, spare) + stops

    wait(5m)
    for n, _ in fates { process.type_text(ask("p{n}")) }
    wait(1s)
    answers = summarize(process.stdout()).filter(line => line.starts_with("player"))
    expect answers.count(answer => answer.contains("unchecked")) == stops
    for n, fate in fates {
      is_excluded = fate is :banned | :struck
      expect answers[n].contains(" valid") or (is_excluded and answers[n].contains("unchecked"))
      if is_excluded { process.type_text(lift("c{n}")) }
    }

    // Once the rulings are lifted, the stopped checks are made afresh, and no others.
    process.close_input()
    expect process.wait_for_exit(5m) == 0
    expect Replays.runs().words().count() == fates.size + ready + stops
    expect not process.stderr().contains("no verdict")
    printed = standings_in(process.stdout())
    for n, fate in fates {
      leader = if fate is :displaced { "higher{n}" } else { "r{n}" }
      expect printed.last_where(line => line.starts_with("b{n} ")) == "b{n} open: {leader}"
    }
  })
}

test "striking a run that crashes the checker frees its board, and ends its retries"
    with scenarios {
  with_tool(() => {
    process = start_command(arguments)
    process.type_text(
      open("daily", 1)
        + submit("a", "Lan", 9, "daily", "crash")
        + submit("b", "Lan", 5, "daily")
        + close("daily")
    )
    wait(each(60s, 70s))  // This is during its fifth check, or after it.
    process.type_text(strike("c1", "a"))
    wait(30m)
    process.close_input()
    expect process.wait_for_exit(1s) == 0 and Replays.runs() == "a a a a a b"
    expect stuck_in(process.stdout()) == ["stuck a by Lan"]
    expect standings_in(process.stdout())
      == ["daily closed: a?", "daily closed: b?", "daily final: b"]
  })
}

// Runs a worker with one helper, on lines that all arrive together.
fn output_for(requests: [Text]) -> List<Text> {
  result = run_command("{arguments} --helpers 1", input: requests.join(""))
  expect result.exit_code == 0
  summarize(result.stdout)
}

test "a ban spares a cheat's checks, and a lift doesn't reopen the board" with scenarios {
  with_tool(() => {
    expect output_for([
      open("daily", 2),
      submit("r1", "Lan", 24, "daily"),
      submit("r2", "Minh", 99, "daily", "false"),
      submit("r3", "Minh", 98, "daily", "false"),
      submit("r4", "Minh", 30, "daily"),
      submit("r5", "Hoa", 20, "daily"),
      close("daily"),
      ban("c1", "Minh"),
      ask("Minh"),
    ])
      == all_accepted(8) + [
        "player 9 Minh [c1], r2 99 unchecked [], r3 98 unchecked [], r4 30 unchecked []",
        "daily closed: r1? r5?",
        "daily closed: r1 r5?",
        "daily final: r1 r5",
      ]

    expect output_for([lift("c1"), ban("c1", "Minh"), lift("c1"), ask("Minh"), ask("Lan")]) == [
      "daily final: r1 r5",
      "accepted 1",
      "accepted 2",
      "accepted 3",
      "player 4 Minh [], r2 99 unchecked [], r3 98 unchecked [], r4 30 unchecked []",
      "player 5 Lan [], r1 24 valid []",
    ]
  })
}

test "a ban can come first, and a struck run's player keeps their other runs" with scenarios {
  with_tool(() => {
    expect output_for([
      open("daily", 1),
      ban("c1", "Bot"),
      submit("r1", "Minh", 99, "daily", "crash"),
      submit("r2", "Minh", 50, "daily", "false"),
      submit("r3", "Minh", 24, "daily"),
      submit("r4", "Lan", 24, "daily"),
      submit("r5", "Bot", 500, "daily"),
      close("daily"),
      strike("c2", "r1"),
    ])
      == all_accepted(9) + [
        "daily closed: r2?",
        "daily closed: r3?",
        "daily final: r3",
      ]
  })
}

test "rulings reach just the boards that aren't final, through restarts" with scenarios {
  with_tool(() => {
    expect output_for([
      open("daily", 1),
      open("weekly", 2),
      submit("r1", "Lan", 50, "daily weekly"),
      submit("r2", "Đức", 50, "daily weekly"),
      submit("r3", "Hoa", 30, "daily weekly"),
      submit("r4", "Đức", 45, "weekly", "false"),
      close("daily"),
    ])
      == all_accepted(7) + [
        "daily closed: r1?",
        "weekly open: r1? r2?",
        "daily final: r1",
        "weekly open: r1 r2?",
        "weekly open: r1 r2",
      ]

    expect output_for([
      ban("c1", "Lan"),
      submit("r5", "Lan", 60, "daily weekly"),
      ban("c2", "Lan"),
      strike("c3", "r5"),
      strike("c4", "r2"),
      lift("c2"),
      ask("Lan"),
    ])
      == [
        "daily final: r1",
        "weekly open: r1 r2",
        "accepted 1 late for daily",
        "accepted 2 late for daily",
        "accepted 3 late for daily",
        "accepted 4",
        "accepted 5",
        "accepted 6",
        "player 7 Lan [c1], r1 50 valid [], r5 60 unchecked [c3]",
        "weekly open: r4? r3?",
        "weekly open: r3?",
        "weekly open: r3",
      ]

    expect output_for([
      lift("c1"),
      ban("c1", "Lan"),
      close("weekly"),
      lift("c4"),
      ban("c5", "Lan"),
      ask("Đức"),
    ])
      == [
        "daily final: r1",
        "weekly open: r3",
        "accepted 1",
        "accepted 2 late for daily",
        "accepted 3",
        "accepted 4",
        "accepted 5 late for daily late for weekly",
        "player 6 Đức [], r2 50 valid [], r4 45 invalid []",
        "weekly final: r1 r3",
      ]

    expect output_for([lift("c3"), lift("c5"), strike("c6", "r3"), strike("c7", "r2")]) == [
      "daily final: r1",
      "weekly final: r1 r3",
      "accepted 1",
      "accepted 2",
      "accepted 3 late for weekly",
      "accepted 4",
    ]
  })
}

test "wrong rulings are refused, and a lifted one stays lifted" with scenarios {
  with_tool(() => {
    expect output_for([
      open("daily", 1),
      submit("r1", "Lan", 24, "daily"),
      strike("c1", "r9"),
      lift("c1"),
      ban("c1", "Lan"),
      ban("c1", "Minh"),
      strike("c1", "r1"),
      strike("c1", "r9"),
      lift("c1"),
      ban("c1", "Lan"),
      ask("Lan"),
      ask("Hoa"),
      close("daily"),
    ])
      == [
        "accepted 1",
        "accepted 2",
        "refused 3",
        "refused 4",
        "accepted 5",
        "refused 6",
        "refused 7",
        "refused 8",
        "accepted 9",
        "accepted 10",
        "player 11 Lan [], r1 24 unchecked []",
        "player 12 Hoa []",
        "accepted 13",
        "daily closed: r1?",
        "daily final: r1",
      ]
  })
}

test "an added prize goes to the next player, and a tie to the earlier run" with scenarios {
  with_tool(() => {
    expect output_for([
      open("weekly", 1),
      submit("r1", "Lan", 30, "weekly"),
      submit("r2", "Lan", 28, "weekly"),
      submit("r3", "Hoa", 20, "weekly"),
      submit("r4", "Đức", 20, "weekly"),
      raise("weekly", 2),
      close("weekly"),
    ])
      == all_accepted(7)
        + ["weekly closed: r1? r3?", "weekly closed: r1 r3?", "weekly final: r1 r3"]
  })
}

test "a closed board's added place is checked, and no new run gets in" with scenarios {
  with_tool(() => {
    expect output_for([
      open("weekly", 1),
      submit("r1", "Lan", 30, "weekly"),
      submit("r2", "Minh", 25, "weekly", "false"),
      submit("r3", "Hoa", 20, "weekly"),
      submit("r4", "An", 10, "weekly"),
      close("weekly"),
      raise("weekly", 2),
      submit("r5", "Đức", 99, "weekly"),
    ])
      == all_accepted(7) + [
        "refused 8",
        "weekly closed: r1? r2?",
        "weekly closed: r1 r2?",
        "weekly closed: r1 r3?",
        "weekly final: r1 r3",
      ]
  })
}

test "rulings count in added places, and those that nobody can fill stay empty" with scenarios {
  with_tool(() => {
    expect output_for([
      open("daily", 1),
      open("weekly", 1),
      submit("r1", "Lan", 30, "daily weekly"),
      submit("r2", "Minh", 25, "daily weekly"),
      submit("r3", "Hoa", 20, "daily weekly"),
      submit("r4", "Hoa", 15, "daily weekly"),
      ban("c1", "Minh"),
      strike("c2", "r3"),
      raise("weekly", 10),
      close("daily"),
      close("weekly"),
    ])
      == all_accepted(11) + [
        "daily closed: r1?",
        "weekly closed: r1? r4?",
        "daily final: r1",
        "weekly closed: r1 r4?",
        "weekly final: r1 r4",
      ]
  })
}

test "earlier totals are accepted again, and a refusal gives the present one" with scenarios {
  requests = [
    open("weekly", 2),
    raise("weekly", 3),
    raise("weekly", 5),
    open("weekly", 2),
    raise("weekly", 3),
    raise("weekly", 5),
    open("weekly", 5),
    raise("weekly", 2),
    raise("weekly", 4),
    raise("weekly", 1),
    open("weekly", 4),
    open("weekly", 6),
    raise("wekly", 9),
  ]

  with_tool(() => {
    result = run_command(arguments, input: requests.join(""))
    expect result.exit_code == 0 and summarize(result.stdout)[..8] == all_accepted(8)
    expect result.stdout.lines()[8..] == [
      `{"type":"refused","line":9,"reason":"the board already has 5 prizes"}`,
      `{"type":"refused","line":10,"reason":"the board already has 5 prizes"}`,
      `{"type":"refused","line":11,"reason":"the board already exists, with 5 prizes"}`,
      `{"type":"refused","line":12,"reason":"the board already exists, with 5 prizes"}`,
      `{"type":"refused","line":13,"reason":"there's no board named wekly"}`,
      `{"type":"standings","board":"weekly","stage":"open","places":[]}`,
    ]
  })
}

test "a board's totals last through a restart" with scenarios {
  with_tool(() => {
    expect output_for([
      open("weekly", 1),
      submit("r1", "Lan", 30, "weekly"),
      submit("r2", "Minh", 25, "weekly"),
      submit("r3", "Hoa", 20, "weekly"),
      submit("r4", "An", 10, "weekly"),
      raise("weekly", 2),
    ]) == all_accepted(6) + ["weekly open: r1? r2?", "weekly open: r1 r2?", "weekly open: r1 r2"]

    expect output_for([
      open("weekly", 1),
      raise("weekly", 2),
      raise("weekly", 3),
      raise("weekly", 2),
      close("weekly"),
    ])
      == ["weekly open: r1 r2"]
        + all_accepted(5)
        + ["weekly closed: r1 r2 r3?", "weekly final: r1 r2 r3"]

    // Now that the board is final, An can't be added to its winners.
    expect output_for([raise("weekly", 3), raise("weekly", 4)])
      == ["weekly final: r1 r2 r3", "accepted 1", "refused 2"]
  })
}

test "a wrong command line exits with 2" with scenarios {
  with_tool(() => {
    expect run_command(
      each("", "{arguments} --helpers 0", "--state state --checker replay --timeout 0s")
    ).exit_code == 2
  })
}

test "the worker stops if nobody reads its output" with scenarios {
  with_tool(() => {
    process = start_command(arguments)
    process.close_output()
    process.type_text(open("daily", 1))
    expect process.wait_for_exit(1m) == 1
  })
}

test "after a power cut, the worker goes on where it was" with scenarios {
  with_tool(() => {
    process = start_command(arguments)
    process.type_text(
      open("daily", 1)
        + submit("a", "Lan", 9, "daily", "false")
        + submit("b", "Lan", 7, "daily", "hang genuine")
        + close("daily")
    )
    wait(15s)
    expect standings_in(process.stdout()) == ["daily closed: a?", "daily closed: b?"]

    power_loss()
    expect standings_in(run_command(arguments).stdout) == ["daily closed: b?", "daily final: b"]
    expect standings_in(run_command(arguments).stdout) == ["daily final: b"]
    expect Replays.runs() == "a b b"
  })
}

// Sends the lines to a worker while things fail, and then cuts the power. Returns what the sender
// heard, and the lines that it has to send again.
fn send_through_faults(requests: [Text]) -> (List<Text>, List<Text>) {
  result = simulate(() => run_command(arguments, input: requests.join("")))
  power_loss()

  heard = summarize(whole_lines(result.stdout))
  accepted = heard.count(line => line.starts_with("accepted"))
  (heard, copy requests[accepted..])
}

test "whatever fails, no accepted run is lost and the winners are the same" with scenarios {
  requests = [
    open("daily", 2),
    submit("a", "Lan", 9, "daily", "false"),
    submit("b", "An", 7, "daily"),
    submit("c", "Lan", 7, "daily"),
    submit("d", "Hoa", 7, "daily"),
    close("daily"),
  ]

  with_tool(() => {
    (heard, unanswered) = send_through_faults(requests)
    second = run_command(arguments, input: unanswered.join(""))
    expect second.exit_code == 0 and standings_in(second.stdout).last() == "daily final: b c"
    expect heard.all(line => not line.contains("final") or line == "daily final: b c")

    // A board that was announced as final needs no more checks.
    if heard.has("daily final: b c") { expect summarize(second.stdout) == ["daily final: b c"] }
  })
}

test "whatever fails, no accepted ruling is lost and a final board keeps its winners"
    with scenarios {
  requests = [
    ban("c1", "Bot"),
    submit("b", "Bot", 9, "daily"),
    close("daily"),
    lift("c1"),
    strike("c2", "a"),
  ]

  with_tool(() => {
    _ = output_for([open("daily", 1), submit("a", "Lan", 5, "daily")])
    (_, unanswered) = send_through_faults(requests)
    _ = output_for(unanswered)
    expect output_for([ask("Bot"), ask("Lan")])
      == ["daily final: a", "player 1 Bot [], b 9 unchecked []", "player 2 Lan [], a 5 valid [c2]"]
    expect Replays.runs() == "a"
  })
}

test "whatever fails, no accepted raise is lost and the added prizes are checked" with scenarios {
  requests = [raise("daily", 2), close("daily"), raise("daily", 3)]

  with_tool(() => {
    _ = output_for([
      open("daily", 1),
      submit("a", "Lan", 9, "daily"),
      submit("b", "Minh", 8, "daily", "false"),
      submit("c", "Hoa", 7, "daily"),
      submit("d", "An", 6, "daily"),
      submit("e", "Đức", 5, "daily"),
    ])
    (heard, unanswered) = send_through_faults(requests)
    expect output_for(unanswered).last() == "daily final: a c d"
    expect heard.all(line => not line.contains("final") or line == "daily final: a c d")
    expect output_for([open("daily", 1), open("daily", 2), open("daily", 3)])
      == ["daily final: a c d"] + all_accepted(3)
  })
}

test "a run that can't be saved isn't accepted" with scenarios {
  with_tool(() => {
    process = start_command(arguments)
    process.type_text(open("daily", 1))
    wait(1s)
    set_disk_fault(:error)
    process.type_text(submit("a", "Lan", 9, "daily"))
    expect process.wait_for_exit(1m) == 1
    expect summarize(process.stdout()) == ["accepted 1", "daily open:"]
    set_disk_fault(:ok)
  })
}

test "a restart on a full disk accepts nothing that a power cut could take back" with scenarios {
  with_tool(() => {
    // The run is long enough to need new blocks of the disk, which a failed sync loses for good.
    line = submit("a", "Lan", 9, "daily", "genuine ".repeat(2000))
    first = start_command(arguments)
    first.type_text(open("daily", 1))
    wait(1s)

    // It's written, but its sync fails, and so does every attempt to remove it again.
    main_host().edit_disk((edit disk) => {
      disk.failing_syncs = 1
      disk.failing_changes = [2] + List.filled(20, 0)
    })

    first.type_text(line)
    expect first.wait_for_exit(1m) == 1
    main_host().edit_disk((edit disk) => disk.failing_changes = [])

    set_disk_fault(:full)
    retry = run_command(arguments, input: line)
    expect retry.exit_code == 1 and retry.stdout == ""

    power_loss()
    set_disk_fault(:ok)
    expect summarize(run_command(arguments, input: line).stdout)
      == ["daily open:", "accepted 1", "daily open: a?", "daily open: a"]
  })
}

test "a second worker can't use the same folder" with scenarios {
  with_tool(() => {
    _first = start_command(arguments)
    wait(1s)
    second = run_command(arguments, input: open("daily", 1))
    expect second.exit_code == 1 and second.stdout == ""
  })
}

test "a worker starts even if the last one lets go of the folder a moment late" with scenarios {
  with_tool(() => {
    first = start_command(arguments)
    first.type_text(open("daily", 1))
    wait(1s)

    second = start_command(arguments)
    wait(each(1ms, 20ms, 1s))
    first.signal(:kill)
    second.type_text(close("daily"))
    second.close_input()
    expect second.wait_for_exit(1m) == 0
    expect summarize(second.stdout()) == ["daily open:", "accepted 1", "daily final:"]
  })
}

test "the winners are the same as if every run had been checked" (
  prizes: [Few; 3],
  helpers: Few,
  story: Story,
) with scenarios {
  with_tool(() => {
    set_disk_fault(:slow(4ms))  // This gives a crash time to come in the middle of a save.
    var model = WinnersModel.new(), sender = Sender.new("{arguments} --helpers {helpers}")
    for at, name in BoardName.all { sender.send(model.open(name, prizes[at])) }
    for turn in story {
      for attempt in turn.attempts { sender.send(model.submit(attempt)) }
      match turn.extra {
        :nothing => {}
        :raise(name) => sender.send(model.raise(name))
        :close(name) => sender.send(model.close(name))
        :send_again(choice) => sender.send(model.earlier_line(choice))
      }

      match turn.ending {
        :go_on => {}
        :pause => wait(7s)
        :settle => {
          wait(20m)
          sender.expect_settled(model)
        }
        :kill(ms) => {
          wait(1ms * ms)
          sender.process.signal(:kill)
          expect sender.process.wait_for_exit(1s) == 137
          sender.restart()
        }
        :power_cut(ms) => {
          wait(1ms * ms)
          power_loss()
          sender.restart()
        }
      }
    }

    for name in BoardName.all { sender.send(model.close(name)) }
    sender.process.close_input()
    expect sender.process.wait_for_exit(1h) == 0
    sender.expect_settled(model)

    // No other winners were ever announced, and a closed board was only ever waiting for a check.
    published = sender.standings()
    expect Set.of(published.filter(line => line.contains("final")))
      == Set.of(BoardName.all.map(name => model.standings(name)))
    expect published.all(line => not line.contains("closed") or line.contains("?"))

    // Each run that was checked was unverified and in a prize position as its check began.
    expect Watcher.needed_checks() == Replays.runs()
  })
}
