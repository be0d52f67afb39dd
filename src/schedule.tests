fn need(id: Str, is_board_closed: Bool = false) -> Need {
  Need { run: Frozen.of(Run { id, player: id, score: 1, replay: "" }), is_board_closed }
}

// Fills the free helpers, and returns the ids of the runs that they got.
fn Schedule.start_all(edit self, needs: [Need], now: MonotonicTime) -> Text {
  var started = List<Text>()
  while @start_next(needs, now) is some(run) { started.push(run.id) }
  started.join(" ")
}

test "each helper gets one run, and a run on two boards gets one helper" {
  var schedule = Schedule.new(2)
  now = Clock.monotonic()
  expect schedule.start_all([need("a"), need("a"), need("b"), need("c")], now) == "a b"

  schedule.free_helper_and_forget("a")
  expect schedule.start_all([need("b"), need("c")], now) == "c"
}

test "a closed board goes first, and then the run that has waited longest" {
  var schedule = Schedule.new(1)
  now = Clock.monotonic()
  expect schedule.start_all([need("a"), need("older")], now) == "a"

  schedule.free_helper_and_forget("a")
  expect schedule.start_all([need("newer"), need("older"), need("closed", true)], now + 1s)
    == "closed"

  schedule.free_helper_and_forget("closed")
  expect schedule.start_all([need("newer"), need("older")], now + 2s) == "older"
}

test "the pause after a crash doubles, up to five minutes" {
  var schedule = Schedule.new(1), now = Clock.monotonic()
  needs = [need("a")]
  expect schedule.start_all(needs, now) == "a"
  for pause in [1s, 2s, 4s, 8s, 16s, 32s, 64s, 128s, 256s, 5m, 5m] {
    expect schedule.time_until_retry(needs, now) == forever
    _ = schedule.retry_later("a", now)
    expect schedule.time_until_retry(needs, now) == pause
    expect schedule.start_all(needs, now + pause - 1ms) == ""

    now += pause
    expect schedule.start_all(needs, now) == "a"
  }
}

test "runs that always hang the checker don't keep it from an open board for good" {
  var schedule = Schedule.new(1), now = Clock.monotonic(), turns = ""
  needs = [need("a", true), need("b", true), need("c")]
  for _ in 0..13 {
    started = schedule.start_all(needs, now)
    turns += started
    now += 10m
    _ = schedule.retry_later(started, now)
  }

  expect turns == "abababababcab"
}

fn bans_of(players: [Str]) -> Rulings {
  var rulings = Rulings.new()
  for player in players { rulings.add(player, :player(player)) }
  rulings
}

test "a helper that's about to be free counts, so no other check is stopped for the same run" {
  var schedule = Schedule.new(2)
  now = Clock.monotonic()
  rulings = bans_of(["a", "b"])
  expect schedule.start_all([need("a"), need("b")], now) == "a b"
  expect schedule.make_room([], rulings, now) == []
  expect schedule.make_room([need("c"), need("c", true)], rulings, now) == ["a"]
  expect schedule.make_room([need("c")], rulings, now) == []
  expect schedule.start_all([need("c")], now) == ""

  schedule.free_helper("a")
  expect schedule.start_all([need("c"), need("d"), need("e")], now) == "c"
  expect schedule.make_room([need("c"), need("d"), need("e")], rulings, now) == ["b"]
}

test "no check is stopped for a run that's held back after a crash" {
  var schedule = Schedule.new(1)
  now = Clock.monotonic()
  expect schedule.start_all([need("a")], now) == "a"
  _ = schedule.retry_later("a", now)
  expect schedule.start_all([need("a"), need("b")], now) == "b"
  expect schedule.make_room([need("a")], bans_of(["b"]), now + 999ms) == []
  expect schedule.make_room([need("a")], bans_of(["b"]), now + 1s) == ["b"]
}
