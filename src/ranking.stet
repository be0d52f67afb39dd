// What it means to hold a prize position. Everything that's proved about a board is stated in these
// terms.

// A player's claim to a score. `replay` is whatever the checker needs to find the recorded moves.
pub data Run { id: Text, player: Text, score: Int, replay: Text }

// A run and its number in the order of submission. All the boards that it counts on share the run.
pub data Entry { number: Int, run: Frozen<Run> }

pub spec fn beats(entry: Entry, other: Entry) -> Bool {
  entry.run.score > other.run.score
    or (entry.run.score == other.run.score and entry.number < other.number)
}

// The places are in order, and no player has two of them.
pub spec fn is_in_order(places: [Entry]) -> Bool {
  every later in 0..places.size {
    every earlier in 0..later {
      beats(places[earlier], places[later])
        and places[earlier].run.player != places[later].run.player
    }
  }
}

// The entry has a place, or its player has one with a better run.
pub spec fn is_represented(entry: Entry, places: [Entry]) -> Bool {
  any place in places {
    place == entry or (place.run.player == entry.run.player and beats(place, entry))
  }
}

// All the prizes have gone to better runs.
pub spec fn is_outranked(entry: Entry, prizes: Int, places: [Entry]) -> Bool {
  places.size == prizes and every place in places { beats(place, entry) }
}

// `places` are the prize positions among those `entries` that aren't `false_runs`.
pub spec fn is_ranking(
  places: [Entry],
  prizes: Int,
  entries: [Entry],
  false_runs: Set<Text>,
) -> Bool {
  places.size <= prizes
    and is_in_order(places)
    and (every place in places { entries.has(place) and not false_runs.has(place.run.id) })
    and every entry in entries {
      false_runs.has(entry.run.id)
        or is_represented(entry, places)
        or is_outranked(entry, prizes, places)
    }
}

// The rules leave no choice of winners, or of their order.
pub proof fn ranking_is_unique(
  first: [Entry],
  second: [Entry],
  prizes: Int,
  entries: [Entry],
  false_runs: Set<Text>,
) {
  require is_ranking(first, prizes, entries, false_runs),
    is_ranking(second, prizes, entries, false_runs)
  claim first == second

  rankings_agree_up_to(min(first.size, second.size), first, second, prizes, entries, false_runs)
}

proof fn rankings_agree_up_to(
  count: Int,
  first: [Entry],
  second: [Entry],
  prizes: Int,
  entries: [Entry],
  false_runs: Set<Text>,
) {
  require is_ranking(first, prizes, entries, false_runs),
    is_ranking(second, prizes, entries, false_runs)
  require 0 <= count <= min(first.size, second.size)
  claim every at in 0..count { first[at] == second[at] }

  if count > 0 {
    rankings_agree_up_to(count - 1, first, second, prizes, entries, false_runs)
  }
}

// With fewer prizes, the same runs lead.
pub proof fn fewer_prizes_cut_the_ranking(
  short: [Entry],
  count: Int,
  full: [Entry],
  prizes: Int,
  entries: [Entry],
  false_runs: Set<Text>,
) {
  require is_ranking(short, count, entries, false_runs),
    is_ranking(full, prizes, entries, false_runs)
  require count <= prizes
  claim short == full[..min(count, full.size)]

  cut = full[..min(count, full.size)]
  ranking_is_unique(short, cut, count, entries, false_runs)
}

// A run in a prize position wins if it's genuine, whichever other runs prove false. So a closed
// board can't be final without checking it, and that check is never wasted.
pub proof fn genuine_leader_wins(
  at: Int,
  leaders: [Entry],
  winners: [Entry],
  prizes: Int,
  entries: [Entry],
  refuted: Set<Text>,
  false_runs: Set<Text>,
) {
  require is_ranking(leaders, prizes, entries, refuted),
    is_ranking(winners, prizes, entries, false_runs)
  require every run in refuted { false_runs.has(run) }
  require 0 <= at < leaders.size, not false_runs.has(leaders[at].run.id)
  claim winners.has(leaders[at])

  leader = leaders[at]
  prove every winner in winners {
    is_represented(winner, leaders) or is_outranked(winner, prizes, leaders)
  }

  if is_outranked(leader, prizes, winners) {
    // Each winner's player would lead above this one, and there are too few places for that.
    prove every winner in winners { 0 <= place_of(winner.run.player, leaders) < at }
    pigeonhole_in_range(winners, winner => place_of(winner.run.player, leaders), 0, at)
  }
}

spec fn place_of(player: Text, places: [Entry]) -> Int {
  places.find_where(place => place.run.player == player) else -1
}
