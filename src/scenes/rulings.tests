// Bans, strikes and lifts, from the lines that are sent to those that are printed.
import server/scenarios
import ../main { output_for, with_tool }
import ../testing/fake_checker { ReplayLog, Replays }
import ../testing/lines { all_accepted, ask, ban, close, lift, open, strike, submit }
import ../testing/watcher { Sightings, Watcher }

with Replays = ReplayLog.new(), Watcher = Sightings.new()

test "a ban spares a cheat's checks, and a lift doesn't reopen the board" with scenarios {
  with_tool(() => {
    expect output_for([
      open("daily", 2),
      submit("r1", "Lan", 24, "daily"),
      submit("r2", "Minh", 99, "daily", "false"),
      submit("r3", "Minh", 98, "daily", "false"),
      submit("r4", "Minh", 30, "daily"),
      submit("r5", "Hoa", 20, "daily"),
      close("daily"),
      ban("c1", "Minh"),
      ask("Minh"),
    ])
      == all_accepted(8) + [
        "player 9 Minh [c1], r2 99 unchecked [], r3 98 unchecked [], r4 30 unchecked []",
        "daily closed: r1? r5?",
        "daily closed: r1 r5?",
        "daily final: r1 r5",
      ]

    expect output_for([lift("c1"), ban("c1", "Minh"), lift("c1"), ask("Minh"), ask("Lan")]) == [
      "daily final: r1 r5",
      "accepted 1",
      "accepted 2",
      "accepted 3",
      "player 4 Minh [], r2 99 unchecked [], r3 98 unchecked [], r4 30 unchecked []",
      "player 5 Lan [], r1 24 valid []",
    ]
  })
}

test "a ban can come first, and a struck run's player keeps their other runs" with scenarios {
  with_tool(() => {
    expect output_for([
      open("daily", 1),
      ban("c1", "Bot"),
      submit("r1", "Minh", 99, "daily", "crash"),
      submit("r2", "Minh", 50, "daily", "false"),
      submit("r3", "Minh", 24, "daily"),
      submit("r4", "Lan", 24, "daily"),
      submit("r5", "Bot", 500, "daily"),
      close("daily"),
      strike("c2", "r1"),
    ])
      == all_accepted(9) + [
        "daily closed: r2?",
        "daily closed: r3?",
        "daily final: r3",
      ]
  })
}

test "rulings reach just the boards that aren't final, through restarts" with scenarios {
  with_tool(() => {
    expect output_for([
      open("daily", 1),
      open("weekly", 2),
      submit("r1", "Lan", 50, "daily weekly"),
      submit("r2", "Đức", 50, "daily weekly"),
      submit("r3", "Hoa", 30, "daily weekly"),
      submit("r4", "Đức", 45, "weekly", "false"),
      close("daily"),
    ])
      == all_accepted(7) + [
        "daily closed: r1?",
        "weekly open: r1? r2?",
        "daily final: r1",
        "weekly open: r1 r2?",
        "weekly open: r1 r2",
      ]

    expect output_for([
      ban("c1", "Lan"),
      submit("r5", "Lan", 60, "daily weekly"),
      ban("c2", "Lan"),
      strike("c3", "r5"),
      strike("c4", "r2"),
      lift("c2"),
      ask("Lan"),
    ])
      == [
        "daily final: r1",
        "weekly open: r1 r2",
        "accepted 1 late for daily",
        "accepted 2 late for daily",
        "accepted 3 late for daily",
        "accepted 4",
        "accepted 5",
        "accepted 6",
        "player 7 Lan [c1], r1 50 valid [], r5 60 unchecked [c3]",
        "weekly open: r4? r3?",
        "weekly open: r3?",
        "weekly open: r3",
      ]

    expect output_for([
      lift("c1"),
      ban("c1", "Lan"),
      close("weekly"),
      lift("c4"),
      ban("c5", "Lan"),
      ask("Đức"),
    ])
      == [
        "daily final: r1",
        "weekly open: r3",
        "accepted 1",
        "accepted 2 late for daily",
        "accepted 3",
        "accepted 4",
        "accepted 5 late for daily late for weekly",
        "player 6 Đức [], r2 50 valid [], r4 45 invalid []",
        "weekly final: r1 r3",
      ]

    expect output_for([lift("c3"), lift("c5"), strike("c6", "r3"), strike("c7", "r2")]) == [
      "daily final: r1",
      "weekly final: r1 r3",
      "accepted 1",
      "accepted 2",
      "accepted 3 late for weekly",
      "accepted 4",
    ]
  })
}

test "wrong rulings are refused, and a lifted one stays lifted" with scenarios {
  with_tool(() => {
    expect output_for([
      open("daily", 1),
      submit("r1", "Lan", 24, "daily"),
      strike("c1", "r9"),
      lift("c1"),
      ban("c1", "Lan"),
      ban("c1", "Minh"),
      strike("c1", "r1"),
      strike("c1", "r9"),
      lift("c1"),
      ban("c1", "Lan"),
      ask("Lan"),
      ask("Hoa"),
      close("daily"),
    ])
      == [
        "accepted 1",
        "accepted 2",
        "refused 3",
        "refused 4",
        "accepted 5",
        "refused 6",
        "refused 7",
        "refused 8",
        "accepted 9",
        "accepted 10",
        "player 11 Lan [], r1 24 unchecked []",
        "player 12 Hoa []",
        "accepted 13",
        "daily closed: r1?",
        "daily final: r1",
      ]
  })
}

test "a ban that empties a closed board is for good there, even if the next line lifts it"
    with scenarios {
  with_tool(() => {
    expect output_for([
      open("daily", 1),
      open("weekly", 1),
      submit("r1", "Lan", 30, "daily weekly"),
      close("daily"),
      ban("c1", "Lan"),
      lift("c1"),
      close("weekly"),
    ]) == all_accepted(7) + ["daily final:", "weekly closed: r1?", "weekly final: r1"]
  })
}
