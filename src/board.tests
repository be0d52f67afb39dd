import sim
import ./verdicts { Verdict }

// Each run is a player and a score. Its id is "r" and its position in the list.
fn board_of(prizes: Prizes, runs: [(Str, Int)]) -> Board {
  var board = Board.new(prizes)
  for number, (player, score) in runs {
    run = Run { id: "r{number}", player, score, replay: "" }
    board.enter(Entry { number, run: Frozen.of(run) }, Verdicts.new(), Rulings.new())
  }

  board
}

fn ids_of(entries: [Entry]) -> Text { entries.map(entry => entry.run.id).join(" ") }

fn Board.judge(edit self, edit verdicts: Verdicts, run: Text, verdict: Verdict) {
  entry = @leaders(Int.max_value(), verdicts, Rulings.new())
      .first_where(entry => entry.run.id == run)
    else panic("only a player's best run is judged")
  verdicts.record(run, verdict)
  @review(:run(entry), verdicts, Rulings.new())
}

fn leaders_without(take board: Board, refuted: [Text]) -> Text {
  var verdicts = Verdicts.new()
  for run in refuted { board.judge(edit verdicts, run, :invalid) }
  ids_of(board.leaders(board.prizes, verdicts, Rulings.new()))
}

test "the highest scores lead, and a tie goes to the earlier submission" {
  board = board_of(3, [("Lan", 5), ("Minh", 9), ("An", 5), ("Hoa", 5)])
  expect leaders_without(board, []) == "r1 r0 r2"
}

test "a player appears once, with the earliest of their best runs" {
  board = board_of(3, [("Lan", 7), ("Lan", 9), ("Lan", 9), ("Minh", 1)])
  expect leaders_without(board, []) == "r1 r3"
}

test "a false run gives way to its player's next one, or to another player" {
  board = board_of(2, [("Lan", 9), ("Lan", 7), ("Lan", 1), ("Minh", 8), ("An", 6)])
  expect leaders_without(board, ["r0"]) == "r3 r1"
  expect leaders_without(board, ["r0", "r1"]) == "r3 r4"
  expect leaders_without(board, ["r0", "r1", "r2", "r3", "r4"]) == ""
}

test "fallbacks are ranked among themselves, and against other players' best runs" {
  board = board_of(3, [("Lan", 2), ("Lan", 9), ("Minh", 8), ("Minh", 4), ("An", 4), ("Hoa", 2)])
  expect leaders_without(board, ["r1", "r2"]) == "r3 r4 r0"
}

test "scores at the ends of the range keep their order" {
  board = board_of(3, [("Lan", Int.min_value()), ("Minh", Int.max_value()), ("An", 0)])
  expect leaders_without(board, []) == "r1 r2 r0"
}

test "a board is final once it's closed and its leaders are verified" {
  var board = board_of(2, [("Lan", 9), ("Minh", 8), ("An", 7), ("Hoa", 6)])
  var verdicts = Verdicts.new()
  board.judge(edit verdicts, "r0", :valid)
  expect board.standings(verdicts, Rulings.new()).stage == :open

  board.close()
  board.judge(edit verdicts, "r1", :invalid)
  expect board.standings(verdicts, Rulings.new()).stage == :closed

  board.judge(edit verdicts, "r2", :valid)
  expect board.standings(verdicts, Rulings.new()).stage == :final  // Hoa's run was never checked.
}

test "an open board isn't final, and a closed one without runs is" {
  var board = board_of(1, [])
  expect board.standings(Verdicts.new(), Rulings.new()).stage == :open
  board.close()
  expect board.standings(Verdicts.new(), Rulings.new()) == Standings { stage: :final, places: [] }
}

// The range is narrow so that players repeat and scores tie.
type UpToFour = Int where 1 <= it <= 4
data Attempt { player: UpToFour, score: UpToFour, is_genuine: Bool }

// The spec's winners: check every run, and keep each player's first in order of score.
fn winners_if_all_were_checked(prizes: Int, attempts: [Attempt]) -> List<Int> {
  var winners = List<Int>()
  for score in reverse 1..5 {
    for number, attempt in attempts {
      has_won = winners.any(winner => attempts[winner].player == attempt.player)
      if attempt.score == score and attempt.is_genuine and not has_won { winners.push(number) }
    }
  }

  winners.truncate(prizes)
  winners
}

test "checking only the leaders, in any order, finds the true winners" (
  prizes: UpToFour,
  attempts: List<Attempt>,
) {
  names: [Str] = ["Lan", "Minh", "An", "Hoa"]
  var board =
    board_of(prizes, attempts.map(attempt => (names[attempt.player - 1], Int(attempt.score))))
  var verdicts = Verdicts.new()
  board.close()
  while board.standings(verdicts, Rulings.new()).stage is not :final {
    unchecked =
      board.standings(verdicts, Rulings.new()).places.filter(place => not place.is_verified)
    entry = unchecked[Sim.below(unchecked.size)].entry
    board.judge(
      edit verdicts,
      entry.run.id,
      if attempts[entry.number].is_genuine { :valid } else { :invalid },
    )
  }

  winners = board.standings(verdicts, Rulings.new()).places.map(place => place.entry.number)
  expect winners == winners_if_all_were_checked(prizes, attempts)
  expect verdicts.verified.size == winners.size  // No other genuine run took up a check.
}
