// One leaderboard. It keeps every run that was entered, so a player's lesser runs are still there
// when a better one proves false.
import sorted
import ./ranking { Entry }

pub type Prizes = Int where it >= 1

// Ascending keys put the best entry first.
type SortKey = (Int, Int)

fn sort_key(entry: Entry) -> SortKey {
  (-1 - entry.run.score, entry.number)  // Unlike plain negation, this can't overflow.
}

pub type Board { pub readonly prizes: Prizes, by_rank: sorted.SortedMap<SortKey, Entry> }
  claim @by_rank.is_valid()
  claim every row in @by_rank.entries() { row.key == sort_key(row.value) }

pub fn Board.new(prizes: Prizes) -> Board {
  claim result.prizes == prizes and result.entries().is_empty()

  Board { prizes, by_rank: sorted.SortedMap.new() }
}

pub spec fn Board.entries(self) -> [Entry] { @by_rank.entries().map(row => row.value) }

pub fn Board.enter(edit self, entry: Entry) {
  proved require every other in @entries() { other.number != entry.number }
  claim @prizes == old @prizes
  claim @entries().has(entry)
  claim every other in (old self).entries() { @entries().has(other) }
  claim every other in @entries() { other == entry or (old self).entries().has(other) }

  _ = @by_rank.put(sort_key(entry), entry)
}

// Returns the entries that win if every run is genuine, apart from the `refuted` ones.
pub fn Board.leaders(self, refuted: Set<Text>) -> List<Entry> {
  claim ranking.is_ranking(result, @prizes, @entries(), refuted)

  spec entries = @entries()
  proof @entries_are_best_first()
  var places = List<Entry>(), placed_players = Set<Text>()
  for at, row in @by_rank.iter() {
    invariant at <= entries.size and _rest.entries() == @by_rank.entries()[at..]
    invariant places.size <= @prizes and ranking.is_in_order(places)
    invariant every place in places { entries.has(place) and not refuted.has(place.run.id) }
    invariant every place in places {
      every later in at..entries.size { ranking.beats(place, entries[later]) }
    }

    invariant every place in places { placed_players.has(place.run.player) }
    invariant every player in placed_players {
      any place in places { place.run.player == player }
    }

    invariant every earlier in 0..at {
      refuted.has(entries[earlier].run.id) or ranking.is_represented(entries[earlier], places)
    }

    if places.size == @prizes { break }

    entry = row.value
    prove entry == entries[at]
    if placed_players.has(entry.run.player) or refuted.has(entry.run.id) { continue }
    placed_players.add(entry.run.player)
    places.push(entry)
  }

  places
}

proof fn Board.entries_are_best_first(self) {
  claim every later in 0..@entries().size {
    every earlier in 0..later { ranking.beats(@entries()[earlier], @entries()[later]) }
  }

  @by_rank.is_ascending_when_valid()
}
