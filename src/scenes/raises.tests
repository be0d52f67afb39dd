// Added prizes, from the lines that are sent to those that are printed.
import server/scenarios { run_command }
import ../main { arguments, output_for, with_tool }
import ../testing/fake_checker { ReplayLog, Replays }
import ../testing/lines { all_accepted, ban, close, open, raise, strike, submit, summarize }
import ../testing/watcher { Sightings, Watcher }

with Replays = ReplayLog.new(), Watcher = Sightings.new()

test "an added prize goes to the next player, and a tie to the earlier run" with scenarios {
  with_tool(() => {
    expect output_for([
      open("weekly", 1),
      submit("r1", "Lan", 30, "weekly"),
      submit("r2", "Lan", 28, "weekly"),
      submit("r3", "Hoa", 20, "weekly"),
      submit("r4", "Đức", 20, "weekly"),
      raise("weekly", 2),
      close("weekly"),
    ])
      == all_accepted(7)
        + ["weekly closed: r1? r3?", "weekly closed: r1 r3?", "weekly final: r1 r3"]
  })
}

test "a closed board's added place is checked, and no new run gets in" with scenarios {
  with_tool(() => {
    expect output_for([
      open("weekly", 1),
      submit("r1", "Lan", 30, "weekly"),
      submit("r2", "Minh", 25, "weekly", "false"),
      submit("r3", "Hoa", 20, "weekly"),
      submit("r4", "An", 10, "weekly"),
      close("weekly"),
      raise("weekly", 2),
      submit("r5", "Đức", 99, "weekly"),
    ])
      == all_accepted(7) + [
        "refused 8",
        "weekly closed: r1? r2?",
        "weekly closed: r1 r2?",
        "weekly closed: r1 r3?",
        "weekly final: r1 r3",
      ]
  })
}

test "rulings count in added places, and those that nobody can fill stay empty" with scenarios {
  with_tool(() => {
    expect output_for([
      open("daily", 1),
      open("weekly", 1),
      submit("r1", "Lan", 30, "daily weekly"),
      submit("r2", "Minh", 25, "daily weekly"),
      submit("r3", "Hoa", 20, "daily weekly"),
      submit("r4", "Hoa", 15, "daily weekly"),
      ban("c1", "Minh"),
      strike("c2", "r3"),
      raise("weekly", 10),
      close("daily"),
      close("weekly"),
    ])
      == all_accepted(11) + [
        "daily closed: r1?",
        "weekly closed: r1? r4?",
        "daily final: r1",
        "weekly closed: r1 r4?",
        "weekly final: r1 r4",
      ]
  })
}

test "earlier totals are accepted again, and a refusal gives the present one" with scenarios {
  requests = [
    open("weekly", 2),
    raise("weekly", 3),
    raise("weekly", 5),
    open("weekly", 2),
    raise("weekly", 3),
    raise("weekly", 5),
    open("weekly", 5),
    raise("weekly", 2),
    raise("weekly", 4),
    raise("weekly", 1),
    open("weekly", 4),
    open("weekly", 6),
    raise("wekly", 9),
  ]

  with_tool(() => {
    result = run_command(arguments, input: requests.join(""))
    expect result.exit_code == 0 and summarize(result.stdout)[..8] == all_accepted(8)
    expect result.stdout.lines()[8..] == [
      `{"type":"refused","line":9,"reason":"the board already has 5 prizes"}`,
      `{"type":"refused","line":10,"reason":"the board already has 5 prizes"}`,
      `{"type":"refused","line":11,"reason":"the board already exists, with 5 prizes"}`,
      `{"type":"refused","line":12,"reason":"the board already exists, with 5 prizes"}`,
      `{"type":"refused","line":13,"reason":"there's no board named wekly"}`,
      `{"type":"standings","board":"weekly","stage":"open","places":[]}`,
    ]
  })
}

test "a board's totals last through a restart" with scenarios {
  with_tool(() => {
    expect output_for([
      open("weekly", 1),
      submit("r1", "Lan", 30, "weekly"),
      submit("r2", "Minh", 25, "weekly"),
      submit("r3", "Hoa", 20, "weekly"),
      submit("r4", "An", 10, "weekly"),
      raise("weekly", 2),
    ]) == all_accepted(6) + ["weekly open: r1? r2?", "weekly open: r1 r2?", "weekly open: r1 r2"]

    expect output_for([
      open("weekly", 1),
      raise("weekly", 2),
      raise("weekly", 3),
      raise("weekly", 2),
      close("weekly"),
    ])
      == ["weekly open: r1 r2"]
        + all_accepted(5)
        + ["weekly closed: r1 r2 r3?", "weekly final: r1 r2 r3"]

    // Now that the board is final, An can't be added to its winners.
    expect output_for([raise("weekly", 3), raise("weekly", 4)])
      == ["weekly final: r1 r2 r3", "accepted 1", "refused 2"]
  })
}

test "a final board only takes a higher total if its other runs are false" with scenarios {
  with_tool(() => {
    expect output_for([
      open("daily", 1),
      open("weekly", 1),
      open("Huế", 1),
      submit("r1", "Lan", 30, "daily weekly Huế"),
      submit("r2", "Hoa", 20, "daily"),
      submit("r3", "Minh", 99, "weekly", "false"),
      submit("r4", "Bot", 99, "Huế"),
      ban("c1", "Bot"),
      close("daily"),
      close("weekly"),
      close("Huế"),
    ])
      == all_accepted(11) + [
        "daily closed: r1?",
        "weekly closed: r3?",
        "Huế closed: r1?",
        "daily final: r1",
        "Huế final: r1",
        "weekly final: r1",
      ]

    requests = [
      raise("daily", 2),
      raise("weekly", 1200),
      raise("weekly", 3),
      raise("Huế", 2),
      raise("daily", 1),
    ]
    result = run_command(arguments, input: requests.join(""))
    expect result.exit_code == 0
    expect summarize(result.stdout)[..3] == ["daily final: r1", "weekly final: r1", "Huế final: r1"]
    expect result.stdout.lines()[3..] == [
      `{"type":"refused","line":1,"reason":"the board is final, so it can't have more winners"}`,
      `{"type":"accepted","line":2}`,
      `{"type":"refused","line":3,"reason":"the board already has 1,200 prizes"}`,
      `{"type":"refused","line":4,"reason":"the board is final, so it can't have more winners"}`,
      `{"type":"accepted","line":5}`,
    ]
  })
}
