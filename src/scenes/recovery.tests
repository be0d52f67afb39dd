// The state folder, through kills, power cuts, failing disks and a second worker.
import server/scenarios { main_host, power_loss, run_command, set_disk_fault, start_command, wait }
import ../main { arguments, output_for, with_tool }
import ../testing/fake_checker { ReplayLog, Replays }
import ../testing/lines {
  all_accepted, ask, ban, close, lift, open, raise, standings_in, strike, submit, summarize,
  whole_lines,
}
import ../testing/watcher { Sightings, Watcher }

with Replays = ReplayLog.new(), Watcher = Sightings.new()

test "after a power cut, the worker goes on where it was" with scenarios {
  with_tool(() => {
    process = start_command(arguments)
    process.type_text(
      open("daily", 1)
        + submit("a", "Lan", 9, "daily", "false")
        + submit("b", "Lan", 7, "daily", "hang genuine")
        + close("daily")
    )
    wait(15s)
    expect standings_in(process.stdout()) == ["daily closed: a?", "daily closed: b?"]

    power_loss()
    expect standings_in(run_command(arguments).stdout) == ["daily closed: b?", "daily final: b"]
    expect standings_in(run_command(arguments).stdout) == ["daily final: b"]
    expect Replays.runs() == "a b b"
  })
}

// Sends the lines to a worker while things fail, and then cuts the power. Returns what the sender
// heard, and the lines that it has to send again.
fn send_through_faults(requests: [Text]) -> (List<Text>, List<Text>) {
  result = simulate(() => run_command(arguments, input: requests.join("")))
  power_loss()

  heard = summarize(whole_lines(result.stdout))
  accepted = heard.count(line => line.starts_with("accepted"))
  (heard, copy requests[accepted..])
}

test "whatever fails, no accepted run is lost and the winners are the same" with scenarios {
  requests = [
    open("daily", 2),
    submit("a", "Lan", 9, "daily", "false"),
    submit("b", "An", 7, "daily"),
    submit("c", "Lan", 7, "daily"),
    submit("d", "Hoa", 7, "daily"),
    close("daily"),
  ]

  with_tool(() => {
    (heard, unanswered) = send_through_faults(requests)
    second = run_command(arguments, input: unanswered.join(""))
    expect second.exit_code == 0 and standings_in(second.stdout).last() == "daily final: b c"
    expect heard.all(line => not line.contains("final") or line == "daily final: b c")

    // A board that was announced as final needs no more checks.
    if heard.has("daily final: b c") { expect summarize(second.stdout) == ["daily final: b c"] }
  })
}

test "whatever fails, no accepted ruling is lost and a final board keeps its winners"
    with scenarios {
  requests = [
    ban("c1", "Bot"),
    submit("b", "Bot", 9, "daily"),
    close("daily"),
    lift("c1"),
    strike("c2", "a"),
  ]

  with_tool(() => {
    _ = output_for([open("daily", 1), submit("a", "Lan", 5, "daily")])
    (_, unanswered) = send_through_faults(requests)
    _ = output_for(unanswered)
    expect output_for([ask("Bot"), ask("Lan")])
      == ["daily final: a", "player 1 Bot [], b 9 unchecked []", "player 2 Lan [], a 5 valid [c2]"]
    expect Replays.runs() == "a"
  })
}

test "whatever fails, no accepted raise is lost and the added prizes are checked" with scenarios {
  requests = [raise("daily", 2), close("daily"), raise("daily", 3)]

  with_tool(() => {
    _ = output_for([
      open("daily", 1),
      submit("a", "Lan", 9, "daily"),
      submit("b", "Minh", 8, "daily", "false"),
      submit("c", "Hoa", 7, "daily"),
      submit("d", "An", 6, "daily"),
      submit("e", "Đức", 5, "daily"),
    ])
    (heard, unanswered) = send_through_faults(requests)
    expect output_for(unanswered).last() == "daily final: a c d"
    expect heard.all(line => not line.contains("final") or line == "daily final: a c d")
    expect output_for([open("daily", 1), open("daily", 2), open("daily", 3)])
      == ["daily final: a c d"] + all_accepted(3)
  })
}

test "a run that can't be saved isn't accepted" with scenarios {
  with_tool(() => {
    process = start_command(arguments)
    process.type_text(open("daily", 1))
    wait(1s)
    set_disk_fault(:error)
    process.type_text(submit("a", "Lan", 9, "daily"))
    expect process.wait_for_exit(1m) == 1
    expect summarize(process.stdout()) == ["accepted 1", "daily open:"]
    set_disk_fault(:ok)
  })
}

test "a restart on a full disk accepts nothing that a power cut could take back" with scenarios {
  with_tool(() => {
    // The run is long enough to need new blocks of the disk, which a failed sync loses for good.
    line = submit("a", "Lan", 9, "daily", "genuine ".repeat(2000))
    first = start_command(arguments)
    first.type_text(open("daily", 1))
    wait(1s)

    // It's written, but its sync fails, and so does every attempt to remove it again.
    main_host().edit_disk((edit disk) => {
      disk.failing_syncs = 1
      disk.failing_changes = [2] + List.filled(20, 0)
    })

    first.type_text(line)
    expect first.wait_for_exit(1m) == 1
    main_host().edit_disk((edit disk) => disk.failing_changes = [])

    set_disk_fault(:full)
    retry = run_command(arguments, input: line)
    expect retry.exit_code == 1 and retry.stdout == ""

    power_loss()
    set_disk_fault(:ok)
    expect summarize(run_command(arguments, input: line).stdout)
      == ["daily open:", "accepted 1", "daily open: a?", "daily open: a"]
  })
}

test "a second worker can't use the same folder" with scenarios {
  with_tool(() => {
    _first = start_command(arguments)
    wait(1s)
    second = run_command(arguments, input: open("daily", 1))
    expect second.exit_code == 1 and second.stdout == ""
  })
}

test "a worker starts even if the last one lets go of the folder a moment late" with scenarios {
  with_tool(() => {
    first = start_command(arguments)
    first.type_text(open("daily", 1))
    wait(1s)

    second = start_command(arguments)
    wait(each(1ms, 20ms, 1s))
    first.signal(:kill)
    second.type_text(close("daily"))
    second.close_input()
    expect second.wait_for_exit(1m) == 0
    expect summarize(second.stdout()) == ["daily open:", "accepted 1", "daily final:"]
  })
}
