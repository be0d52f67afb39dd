import ./ranking { Run }

// Each run is a player and a score. Its id is "r" and its position in the list.
fn board_of(prizes: Prizes, runs: [(Str, Int)]) -> Board {
  var board = Board.new(prizes)
  for number, (player, score) in runs {
    run = Run { id: "r{number}", player, score, replay: "" }
    board.enter(Entry { number, run: Frozen.of(run) })
  }

  board
}

fn ids_of(entries: [Entry]) -> Text { entries.map(entry => entry.run.id).join(" ") }

fn leaders_without(board: Board, refuted: [Text]) -> Text { ids_of(board.leaders(Set.of(refuted))) }

test "the highest scores lead, and a tie goes to the earlier submission" {
  board = board_of(3, [("Lan", 5), ("Minh", 9), ("An", 5), ("Hoa", 5)])
  expect leaders_without(board, []) == "r1 r0 r2"
}

test "a player appears once, with the earliest of their best runs" {
  board = board_of(3, [("Lan", 7), ("Lan", 9), ("Lan", 9), ("Minh", 1)])
  expect leaders_without(board, []) == "r1 r3"
}

test "a false run gives way to its player's next one, or to another player" {
  board = board_of(2, [("Lan", 9), ("Lan", 7), ("Lan", 1), ("Minh", 8), ("An", 6)])
  expect leaders_without(board, ["r0"]) == "r3 r1"
  expect leaders_without(board, ["r0", "r1"]) == "r3 r4"
  expect leaders_without(board, ["r0", "r1", "r2", "r3", "r4"]) == ""
}

test "scores at the ends of the range keep their order" {
  board = board_of(3, [("Lan", Int.min_value()), ("Minh", Int.max_value()), ("An", 0)])
  expect leaders_without(board, []) == "r1 r2 r0"
}
