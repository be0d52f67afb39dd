// When the worker stops a check, and what becomes of its run.
import server/scenarios { start_command, wait }
import ../main { arguments, with_tool }
import ../testing/fake_checker { ReplayLog, Replays }
import ../testing/lines {
  ask, ban, close, lift, open, standings_in, strike, stuck_in, submit, summarize,
}
import ../testing/watcher { Sightings, Watcher }

with Replays = ReplayLog.new(), Watcher = Sightings.new()

test "a running check outlasts a ban, and its verdict counts after the lift" with scenarios {
  with_tool(() => {
    process = start_command(arguments)
    process.type_text(open("daily", 1) + submit("a", "Lan", 9, "daily"))
    wait(1s)
    process.type_text(ban("c1", "Lan") + submit("b", "Lan", 5, "daily"))
    wait(1m)
    process.type_text(lift("c1"))
    wait(1s)
    expect standings_in(process.stdout()) == ["daily open: a?", "daily open:", "daily open: a"]
    expect Replays.runs() == "a"
  })
}

test "a banned bot's hanging checks don't keep another run waiting" with scenarios {
  with_tool(() => {
    process = start_command(arguments)
    process.type_text(open("daily", 1) + open("weekly", 1) + submit("a", "Bot", 8, "daily", "hang"))
    wait(1s)
    process.type_text(submit("b", "Bot", 9, "daily", "hang"))
    wait(1s)
    process.type_text(ban("c1", "Bot") + submit("c", "Lan", 5, "weekly") + close("weekly"))
    process.close_input()
    expect process.wait_for_exit(12s) == 0
    expect standings_in(process.stdout()).last() == "weekly final: c"
    expect Replays.runs() == "a b c" and not process.stderr().contains("no verdict")
  })
}

test "a run whose checks are stopped again and again is never stuck, and can still win"
    with scenarios {
  with_tool(() => {
    process = start_command("{arguments} --helpers 1")
    script = "hang ".repeat(6) + "genuine"
    process.type_text(open("daily", 1) + open("weekly", 1) + submit("a", "Lan", 9, "daily", script))
    for n in 0..6 {
      wait(15s)
      process.type_text(strike("c{n}", "a") + submit("b{n}", "An", n, "weekly"))
      wait(1s)
      process.type_text(lift("c{n}"))
    }

    process.type_text(close("daily"))
    process.close_input()
    expect process.wait_for_exit(30s) == 0
      and standings_in(process.stdout()).last() == "daily final: a"
    expect Replays.runs() == "a b0 a b1 a b2 a b3 a b4 a b5 a"
    expect stuck_in(process.stdout()) == [] and not process.stderr().contains("no verdict")
  })
}

// What happens to a run while it's being checked.
type Fate = leads | displaced | banned | struck | banned_and_lifted
type Fates = List<Fate> where 1 <= it.size <= 4
type Newcomers = Int where 0 <= it <= 3

// Run number `n` is alone on its own board, and is its player's only one.
fn lines_for(fate: Fate, n: Int) -> Text {
  match fate {
    :leads => ""
    :displaced => submit("higher{n}", "rival", 9, "b{n}")
    :banned => ban("c{n}", "p{n}")
    :struck => strike("c{n}", "r{n}")
    :banned_and_lifted => ban("c{n}", "p{n}") + lift("c{n}")
  }
}

test "a check is stopped just if its run is excluded and its helper is needed" (
  fates: Fates,
  newcomers: Newcomers,
  has_spare_helper: Bool,
) with scenarios {
  with_tool(() => {
    spare = if has_spare_helper { 1 } else { 0 }
    process = start_command("{arguments} --helpers {fates.size + spare}")
    process.type_text(open("daily", 3) + open("weekly", 3))
    for n, _ in fates {
      process.type_text(open("b{n}", 1) + submit("r{n}", "p{n}", 5, "b{n}"))
    }

    wait(1s)

    var lines = ""
    for n, fate in fates { lines += lines_for(fate, n) }
    for n in 0..newcomers { lines += submit("new{n}", "q{n}", 5, "daily weekly") }
    process.type_text(lines)
    wait(2s)

    // No check has had time to finish, so each one that has begun since took a stopped one's
    // helper, or the spare.
    ready = newcomers + fates.count(fate => fate is :displaced)
    stops = min(max(ready - spare, 0), fates.count(fate => fate is :banned | :struck))
    expect Replays.runs().words().count() == fates.size + min(ready, spare) + stops

    wait(5m)
    for n, _ in fates { process.type_text(ask("p{n}")) }
    wait(1s)
    answers = summarize(process.stdout()).filter(line => line.starts_with("player"))
    expect answers.count(answer => answer.contains("unchecked")) == stops
    for n, fate in fates {
      is_excluded = fate is :banned | :struck
      expect answers[n].contains(" valid") or (is_excluded and answers[n].contains("unchecked"))
      if is_excluded { process.type_text(lift("c{n}")) }
    }

    // Once the rulings are lifted, the stopped checks are made afresh, and no others.
    process.close_input()
    expect process.wait_for_exit(5m) == 0
    expect Replays.runs().words().count() == fates.size + ready + stops
    expect not process.stderr().contains("no verdict")
    printed = standings_in(process.stdout())
    for n, fate in fates {
      leader = if fate is :displaced { "higher{n}" } else { "r{n}" }
      expect printed.last_where(line => line.starts_with("b{n} ")) == "b{n} open: {leader}"
    }
  })
}
