// These tests run the real main on a simulated machine.
import server/scenarios { becomes_true, run_command, start_command }
import ./lines { open, submit, summarize }

fn with_tool(scene: fn()) { scenarios.run(main, autostart: false, scene) }

test "standings are published while the input stays open" with scenarios {
  with_tool(() => {
    process = start_command("")
    line = submit("a", "Lan", 5, "daily")
    process.type_text(open("daily", 1) + line[..20])
    expect becomes_true(1s, () => summarize(process.stdout()) == ["accepted 1", "daily open:"])

    process.type_text(line[20..])
    expect becomes_true(1s, () => summarize(process.stdout()).has("daily open: a?"))

    process.close_input()
    expect process.wait_for_exit(1s) == 0
  })
}

test "the last line needs no line ending" with scenarios {
  with_tool(() => {
    result = run_command("", input: open("daily", 1).trim())
    expect summarize(result.stdout) == ["accepted 1", "daily open:"]
  })
}
