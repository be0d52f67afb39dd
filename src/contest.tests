fn submission(id: Str, player: Str, score: Int, boards: [Text]) -> Change {
  :submit(Submission { run: Run { id, player, score, replay: "" }, boards })
}

fn daily_and_weekly() -> Contest {
  var contest = Contest.new()
  _ = contest.apply(:open("daily", 1))
  _ = contest.apply(:open("weekly", 2))
  contest
}

fn Contest.leaders_of(self, name: Str) -> Text {
  @standings(name).places.map(place => place.entry.run.id).join(" ")
}

test "one verdict counts on every board that has the run" {
  var contest = daily_and_weekly()
  _ = contest.apply(submission("a", "Lan", 9, ["daily", "weekly"]))
  _ = contest.apply(submission("b", "Lan", 7, ["daily", "weekly"]))
  _ = contest.apply(submission("c", "Minh", 8, ["weekly"]))
  expect contest.leaders_of("daily") == "a" and contest.leaders_of("weekly") == "a c"

  _ = contest.apply(:judge("a", :invalid))
  expect contest.leaders_of("daily") == "b" and contest.leaders_of("weekly") == "c b"
  expect contest.boards_affected_by(:judge("a", :invalid)) == ["daily", "weekly"]
}

test "a run that's late for one board still counts on the others" {
  var contest = daily_and_weekly()
  _ = contest.apply(submission("early", "Minh", 1, ["daily", "weekly"]))
  _ = contest.apply(:close("daily"))
  _ = contest.apply(submission("late", "Lan", 9, ["daily", "weekly"]))
  expect contest.leaders_of("daily") == "early" and contest.leaders_of("weekly") == "late early"
  expect contest.boards_missed_by("late") == ["daily"] and contest.boards_missed_by("early") == []
  expect contest.apply(submission("later", "An", 9, ["daily"])) fails :no_open_board
}

test "a change that's sent again is a repeat, and keeps its place in a tie" {
  var contest = daily_and_weekly()
  first = submission("a", "Lan", 5, ["daily"])
  changes: List<Change> = [
    first,
    submission("b", "Minh", 5, ["daily"]),
    :close("daily"),
    :judge("a", :valid),
  ]
  for change in changes { expect contest.apply(change) == :changed }
  for change in changes.reversed() { expect contest.apply(change) == :repeat }
  expect contest.apply(:open("daily", 1)) == :repeat
  expect contest.leaders_of("daily") == "a" and contest.standings("daily").stage == :final
}

test "a change that contradicts an earlier one, or names no board, is refused" {
  var contest = daily_and_weekly()
  _ = contest.apply(submission("a", "Lan", 5, ["daily"]))
  expect contest.apply(submission("a", "Lan", 6, ["daily"])) fails :id_taken
  expect contest.apply(submission("a", "Lan", 5, ["weekly"])) fails :id_taken
  expect contest.apply(submission("b", "An", 9, ["daily", "dialy"])) fails :unknown_board("dialy")
  expect contest.apply(submission("b", "An", 9, [])) fails :no_open_board
  expect contest.apply(:open("daily", 3)) fails :other_prizes(1)
  expect contest.apply(:close("yearly")) fails :unknown_board("yearly")
  expect contest.leaders_of("daily") == "a"
}

test "a board that's named twice has the run once" {
  var contest = daily_and_weekly()
  _ = contest.apply(submission("a", "Lan", 5, ["weekly", "weekly"]))
  expect contest.leaders_of("weekly") == "a"
}

test "a verdict that comes before its run is refused, and doesn't count later" {
  var contest = daily_and_weekly()
  expect contest.apply(:judge("a", :valid)) fails :unknown_run("a")
  _ = contest.apply(submission("a", "Lan", 5, ["daily"]))
  _ = contest.apply(:close("daily"))
  expect contest.standings("daily").stage == :closed
}

// Lan leads Minh on a tie, and both are verified. Lan also has a lesser run that's unchecked.
fn two_verified_players() -> Contest {
  var contest = daily_and_weekly()
  _ = contest.apply(submission("a", "Lan", 9, ["weekly", "daily"]))
  _ = contest.apply(submission("b", "Minh", 9, ["daily", "weekly"]))
  _ = contest.apply(submission("c", "Lan", 7, ["daily", "weekly"]))
  _ = contest.apply(:judge("a", :valid))
  _ = contest.apply(:judge("b", :valid))
  contest
}

test "a run comes back, to its old place in a tie, once no ruling excludes it" {
  var contest = two_verified_players()
  _ = contest.apply(:exclude("c1", :run("a")))
  expect contest.leaders_of("weekly") == "b c"
  _ = contest.apply(:exclude("c2", :player("Lan")))
  expect contest.leaders_of("weekly") == "b"
  _ = contest.apply(:lift("c1"))
  expect contest.leaders_of("weekly") == "b"
  _ = contest.apply(:lift("c2"))
  expect contest.leaders_of("weekly") == "a b"
}

test "a ban covers later runs, and once it's lifted it stays so" {
  var contest = daily_and_weekly()
  _ = contest.apply(:exclude("c1", :player("Bot")))
  expect contest.apply(submission("a", "Bot", 9, ["daily"])) == :changed
  expect contest.leaders_of("daily") == ""

  expect contest.apply(:lift("c1")) == :changed
  expect contest.apply(:exclude("c1", :player("Bot"))) == :repeat
  expect contest.apply(:lift("c1")) == :repeat
  expect contest.leaders_of("daily") == "a"
}

test "a taken id is refused ahead of an unknown run, and a refusal takes no id" {
  var contest = two_verified_players()
  expect contest.apply(:exclude("c1", :run("z"))) fails :unknown_run("z")
  expect contest.apply(:lift("c1")) fails :unknown_ruling("c1")
  expect contest.apply(:exclude("c1", :player("a"))) == :changed
  expect contest.apply(
    :exclude("c1", each(Target.player("An"), :run("a"), :run("z")))
  ) fails :ruling_id_taken
}

test "a ruling doesn't change a final board" {
  var contest = two_verified_players()
  _ = contest.apply(:close("daily"))
  _ = contest.apply(:exclude("c1", each(Target.player("Lan"), :run("a"))))
  expect contest.leaders_of("daily") == "a" and contest.standings("daily").stage == :final
}

test "a ruling can make a board final, and its lift is then too late" {
  var contest = two_verified_players()
  _ = contest.apply(submission("d", "Bot", 99, ["daily"]))
  _ = contest.apply(:close("daily"))
  _ = contest.apply(:exclude("c1", each(Target.player("Bot"), :run("d"))))
  _ = contest.apply(:lift("c1"))
  expect contest.leaders_of("daily") == "a" and contest.standings("daily").stage == :final
}

test "a lift can make a board final, and another ruling is then too late" {
  var contest = two_verified_players()
  _ = contest.apply(:exclude("c1", :run("a")))
  _ = contest.apply(:close("weekly"))
  expect contest.standings("weekly").stage == :closed

  _ = contest.apply(:lift("c1"))
  _ = contest.apply(:exclude("c2", :run("a")))
  expect contest.leaders_of("weekly") == "a b" and contest.standings("weekly").stage == :final
}

test "a closed board whose only run is excluded is final without winners" {
  var contest = daily_and_weekly()
  _ = contest.apply(submission("a", "Bot", 9, ["daily"]))
  _ = contest.apply(:close("daily"))
  _ = contest.apply(:exclude("c1", :player("Bot")))
  _ = contest.apply(:lift("c1"))
  expect contest.standings("daily") == Standings { stage: :final, places: [] }
}

test "a raise moves the next players up, on that board alone, even once it has closed" {
  var contest = two_verified_players()
  _ = contest.apply(submission("d", "Hoa", 99, ["daily", "weekly"]))
  if each(false, true) { _ = contest.apply(:close("daily")) }
  expect contest.leaders_of("daily") == "d"

  expect contest.apply(:raise("daily", each(3, Int.max_value()))) == :changed
  expect contest.leaders_of("daily") == "d a b" and contest.leaders_of("weekly") == "d a"
}

test "a total that a board has had is a repeat, and no other lower one is taken" {
  var contest = daily_and_weekly()
  for total in [3, 5] { expect contest.apply(:raise("weekly", total)) == :changed }
  for total in [2, 3, 5] {
    expect contest.apply(:raise("weekly", total)) == :repeat
    expect contest.apply(:open("weekly", total)) == :repeat
  }

  expect contest.apply(:raise("weekly", each(1, 4))) fails :has_more_prizes(5)
  expect contest.apply(:open("weekly", each(1, 4, 6))) fails :other_prizes(5)
  expect contest.apply(:raise("wekly", 9)) fails :unknown_board("wekly")
  expect contest.boards["weekly"].prizes == 5
}

test "a raise can't give a final board another winner, whatever has been ruled" {
  var contest = two_verified_players()
  close = Change.close("daily")
  ban = Change.exclude("c1", :player("Minh"))
  changes: List<Change> = each([close], [close, ban], [ban, close], [ban, close, :lift("c1")])
  for change in changes { _ = contest.apply(change) }

  expect contest.apply(:raise("daily", 2)) fails :final_board
  expect contest.apply(:open("daily", 2)) fails :other_prizes(1)
  expect contest.leaders_of("daily") == "a" and contest.standings("daily").stage == :final
}

test "a final board takes a raise that's sent again, or one whose places have to stay empty" {
  var contest = two_verified_players()
  _ = contest.apply(submission("d", "Hoa", 1, ["daily"]))
  _ = contest.apply(:raise("daily", 2))
  _ = contest.apply(:close("daily"))
  if each(false, true) { _ = contest.apply(:exclude("c1", :run("a"))) }
  expect contest.apply(:raise("daily", each(1, 2))) == :repeat
  expect contest.apply(:raise("daily", 4)) fails :final_board

  _ = contest.apply(:judge("d", :invalid))
  expect contest.apply(:raise("daily", 4)) == :changed
  expect contest.apply(:raise("daily", 3)) fails :has_more_prizes(4)
  expect contest.leaders_of("daily") == "a b" and contest.standings("daily").stage == :final
}
