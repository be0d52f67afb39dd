fn need(id: Str, is_board_closed: Bool = false) -> Need {
  Need { run: Frozen.of(Run { id, player: id, score: 1, replay: "" }), is_board_closed }
}

// Fills the free helpers, and returns the ids of the runs that they got.
fn Schedule.start_all(edit self, needs: [Need], now: MonotonicTime) -> Text {
  var started = List<Text>()
  while @start_next(needs, now) is some(run) { started.push(run.id) }
  started.join(" ")
}

test "each helper gets one run, and a run on two boards gets one helper" {
  var schedule = Schedule.new(2)
  now = Clock.monotonic()
  expect schedule.start_all([need("a"), need("a"), need("b"), need("c")], now) == "a b"

  schedule.finish("a")
  expect schedule.start_all([need("b"), need("c")], now) == "c"
}

test "a closed board goes first, and then the run that has waited longest" {
  var schedule = Schedule.new(1)
  now = Clock.monotonic()
  expect schedule.start_all([need("a"), need("older")], now) == "a"

  schedule.finish("a")
  expect schedule.start_all([need("newer"), need("older"), need("closed", true)], now + 1s)
    == "closed"

  schedule.finish("closed")
  expect schedule.start_all([need("newer"), need("older")], now + 2s) == "older"
}

test "the pause after a crash doubles, up to five minutes" {
  var schedule = Schedule.new(1), now = Clock.monotonic()
  needs = [need("a")]
  expect schedule.start_all(needs, now) == "a"
  for pause in [1s, 2s, 4s, 8s, 16s, 32s, 64s, 128s, 256s, 5m, 5m] {
    expect schedule.time_until_retry(needs, now) == forever
    _ = schedule.retry_later("a", now)
    expect schedule.time_until_retry(needs, now) == pause
    expect schedule.start_all(needs, now + pause - 1ms) == ""

    now += pause
    expect schedule.start_all(needs, now) == "a"
  }
}

test "runs that always hang the checker don't keep it from an open board for good" {
  var schedule = Schedule.new(1), now = Clock.monotonic(), turns = ""
  needs = [need("a", true), need("b", true), need("c")]
  for _ in 0..13 {
    started = schedule.start_all(needs, now)
    turns += started
    now += 10m
    _ = schedule.retry_later(started, now)
  }

  expect turns == "abababababcab"
}
