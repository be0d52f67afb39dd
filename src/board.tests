import sim
import ./verdicts { Verdict }

// Each run is a player and a score. Its id is "r" and its position in the list.
fn entries_of(runs: [(Str, Int)]) -> List<Entry> {
  List.filled_by(runs.size, number => {
    (player, score) = runs[number]
    Entry { number, run: Frozen.of(Run { id: "r{number}", player, score, replay: "" }) }
  })
}

// A board with no rulings, and the verdicts on its runs.
type Trial { board: Board, entries: List<Entry>, verdicts: Verdicts = Verdicts.new() }

fn Trial.new(prizes: Prizes, runs: [(Str, Int)]) -> Trial {
  var board = Board.new(prizes)
  entries = entries_of(runs)
  for entry in entries { board.enter(entry, Verdicts.new(), Rulings.new()) }
  Trial { board, entries }
}

fn Trial.judge(edit self, number: Int, verdict: Verdict) {
  entry = @entries[number]
  @verdicts.record(entry.run.id, verdict)
  @board.review_run(entry, verdict is :invalid)
}

fn Trial.standings(self) -> Standings { @board.standings(@verdicts, Rulings.new()) }

fn Trial.leaders_without(self, refuted: [Int]) -> Text {
  var trial = copy self
  for number in refuted { trial.judge(number, :invalid) }
  trial.standings().places.map(place => place.entry.run.id).join(" ")
}

test "the highest scores lead, and a tie goes to the earlier submission" {
  trial = Trial.new(3, [("Lan", 5), ("Minh", 9), ("An", 5), ("Hoa", 5)])
  expect trial.leaders_without([]) == "r1 r0 r2"
}

test "a player appears once, with the earliest of their best runs" {
  trial = Trial.new(3, [("Lan", 7), ("Lan", 9), ("Lan", 9), ("Minh", 1)])
  expect trial.leaders_without([]) == "r1 r3"
}

test "a false run gives way to its player's next one, or to another player" {
  trial = Trial.new(2, [("Lan", 9), ("Lan", 7), ("Lan", 1), ("Minh", 8), ("An", 6)])
  expect trial.leaders_without([0]) == "r3 r1"
  expect trial.leaders_without([0, 1]) == "r3 r4"
  expect trial.leaders_without([0, 1, 2, 3, 4]) == ""
}

test "fallbacks are ranked among themselves, and against other players' best runs" {
  trial = Trial.new(3, [("Lan", 2), ("Lan", 9), ("Minh", 8), ("Minh", 4), ("An", 4), ("Hoa", 2)])
  expect trial.leaders_without([1, 2]) == "r3 r4 r0"
}

test "scores at the ends of the range keep their order" {
  trial = Trial.new(3, [("Lan", Int.min_value()), ("Minh", Int.max_value()), ("An", 0)])
  expect trial.leaders_without([]) == "r1 r2 r0"
}

test "a board is final once it's closed and its leaders are verified" {
  var trial = Trial.new(2, [("Lan", 9), ("Minh", 8), ("An", 7), ("Hoa", 6)])
  trial.judge(0, :valid)
  expect trial.standings().stage == :open

  trial.board.close()
  trial.judge(1, :invalid)
  expect trial.standings().stage == :closed

  trial.judge(2, :valid)
  expect trial.standings().stage == :final  // Hoa's run was never checked.
}

test "an open board isn't final, and a closed one without runs is" {
  var trial = Trial.new(1, [])
  expect trial.standings().stage == :open
  trial.board.close()
  expect trial.standings() == Standings { stage: :final, places: [] }
}

// The range is narrow so that players repeat and scores tie.
type UpToFour = Int where 1 <= it <= 4
data Attempt { player: UpToFour, score: UpToFour, is_genuine: Bool }

// The spec's winners: check every run, and keep each player's first in order of score.
fn winners_if_all_were_checked(prizes: Int, attempts: [Attempt]) -> List<Int> {
  var winners = List<Int>()
  for score in reverse 1..5 {
    for number, attempt in attempts {
      has_won = winners.any(winner => attempts[winner].player == attempt.player)
      if attempt.score == score and attempt.is_genuine and not has_won { winners.push(number) }
    }
  }

  winners.truncate(prizes)
  winners
}

test "checking only the leaders, in any order, finds the true winners" (
  prizes: UpToFour,
  attempts: List<Attempt>,
) {
  names: [Str] = ["Lan", "Minh", "An", "Hoa"]
  runs = attempts.map(attempt => (names[attempt.player - 1], Int(attempt.score)))
  var trial = Trial.new(prizes, runs)
  trial.board.close()
  while trial.standings().stage is not :final {
    unchecked = trial.standings().places.filter(place => not place.is_verified)
    number = unchecked[Sim.below(unchecked.size)].entry.number
    trial.judge(number, if attempts[number].is_genuine { :valid } else { :invalid })
  }

  winners = trial.standings().places.map(place => place.entry.number)
  expect winners == winners_if_all_were_checked(prizes, attempts)
  expect trial.verdicts.verified.size == winners.size  // No other genuine run took up a check.
}
