// What it means to hold a prize position. Everything that's proved about a board is stated in these
// terms.

// A player's claim to a score. `replay` is whatever the checker needs to find the recorded moves.
pub data Run { id: Text, player: Text, score: Int, replay: Text }

// A run and its number in the order of submission. All the boards that it counts on share the run.
pub data Entry { number: Int, run: Frozen<Run> }

pub spec fn beats(entry: Entry, other: Entry) -> Bool {
  entry.run.score > other.run.score
    or (entry.run.score == other.run.score and entry.number < other.number)
}

// The places are in order, and no player has two of them.
pub spec fn is_in_order(places: [Entry]) -> Bool {
  every later in 0..places.size {
    every earlier in 0..later {
      beats(places[earlier], places[later])
        and places[earlier].run.player != places[later].run.player
    }
  }
}

// The entry has a place, or its player has one with a better run.
pub spec fn is_represented(entry: Entry, places: [Entry]) -> Bool {
  any place in places {
    place == entry or (place.run.player == entry.run.player and beats(place, entry))
  }
}

// All the prizes have gone to better runs.
pub spec fn is_outranked(entry: Entry, prizes: Int, places: [Entry]) -> Bool {
  places.size == prizes and every place in places { beats(place, entry) }
}

// `places` are the prize positions among those `entries` whose runs aren't `excluded`.
pub spec fn is_ranking(
  places: [Entry],
  prizes: Int,
  entries: [Entry],
  excluded: Set<Text>,
) -> Bool {
  places.size <= prizes
    and is_in_order(places)
    and (every place in places { entries.has(place) and not excluded.has(place.run.id) })
    and every entry in entries {
      excluded.has(entry.run.id)
        or is_represented(entry, places)
        or is_outranked(entry, prizes, places)
    }
}
