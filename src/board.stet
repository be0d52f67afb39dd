// One leaderboard. It keeps every run that was entered, so a player's lesser runs are still there
// when a better one proves false.
import sorted
import ./ranking { Entry, Run }
import ./verdicts { Verdicts }

pub type Prizes = Int where it >= 1

// Ascending keys put the best entry first.
type SortKey = (Int, Int)

fn sort_key(entry: Entry) -> SortKey {
  (-1 - entry.run.score, entry.number)  // Unlike plain negation, this can't overflow.
}

pub type Board {
  pub readonly prizes: Prizes,
  pub readonly is_closed: Bool = false,
  by_rank: sorted.SortedMap<SortKey, Entry>,
}
  claim @by_rank.is_valid()
  claim every row in @by_rank.entries() { row.key == sort_key(row.value) }

pub fn Board.new(prizes: Prizes) -> Board {
  claim result.prizes == prizes and not result.is_closed and result.entries().is_empty()

  Board { prizes, by_rank: sorted.SortedMap.new() }
}

pub spec fn Board.entries(self) -> [Entry] { @by_rank.entries().map(row => row.value) }

pub fn Board.has(self, entry: Entry) -> Bool { @by_rank.has(sort_key(entry)) }

pub fn Board.enter(edit self, entry: Entry) {
  proved require not @is_closed
  proved require every other in @entries() { other.number != entry.number }
  claim @prizes == old @prizes and not @is_closed
  claim @entries().has(entry)
  claim every other in (old self).entries() { @entries().has(other) }
  claim every other in @entries() { other == entry or (old self).entries().has(other) }

  _ = @by_rank.put(sort_key(entry), entry)
}

pub fn Board.close(edit self) {
  claim @is_closed and @prizes == old @prizes and @entries() == (old self).entries()

  @is_closed = true
}

// A closed board takes no more runs. It's final once its winners are known.
pub type Stage = open | closed | final

pub data Place { entry: Entry, is_verified: Bool }
pub data Standings { stage: Stage, places: List<Place> }

pub spec fn Standings.entries(self) -> [Entry] { @places.map(place => place.entry) }

pub spec fn Standings.has_unverified(self, run: Run) -> Bool {
  any place in @places { place.entry.run.value == run and not place.is_verified }
}

// `shown` has the board's prize positions, says which are verified, and gives the right stage.
pub spec fn Board.has_standings(self, verdicts: Verdicts, shown: Standings) -> Bool {
  ranking.is_ranking(shown.entries(), @prizes, @entries(), verdicts.refuted)
    and (every place in shown.places {
      place.is_verified == verdicts.verified.has(place.entry.run.id)
    })
    and (shown.stage == :open) == not @is_closed
    and (shown.stage == :final)
      == (@is_closed and every place in shown.places { place.is_verified })
}

// So standings that were worked out earlier, and still fit, are the ones that we'd work out now.
pub proof fn Board.standings_are_unique(
  self,
  verdicts: Verdicts,
  first: Standings,
  second: Standings,
) {
  require @has_standings(verdicts, first), @has_standings(verdicts, second)
  claim first == second

  ranking.ranking_is_unique(
    first.entries(),
    second.entries(),
    @prizes,
    @entries(),
    verdicts.refuted,
  )
}

pub fn Board.standings(self, verdicts: Verdicts) -> Standings {
  claim @has_standings(verdicts, result)

  // Whatever checking every other run would find, the winners would be these.
  claim every false_runs: Set<Text> {
    if result.stage == :final and verdicts.allow(false_runs) {
      ranking.is_ranking(result.entries(), @prizes, @entries(), false_runs)
    }
  }

  leaders = @leaders(verdicts.refuted)
  places = leaders.map(entry => Place { entry, is_verified: verdicts.verified.has(entry.run.id) })
  stage: Stage = if not @is_closed {
    :open
  } else if places.all(place => place.is_verified) {
    :final
  } else {
    :closed
  }

  Standings { stage, places }
}

// Returns the entries that win if every run is genuine, apart from the `refuted` ones.
fn Board.leaders(self, refuted: Set<Text>) -> List<Entry> {
  claim ranking.is_ranking(result, @prizes, @entries(), refuted)

  spec entries = @entries()
  proof @entries_are_best_first()
  var places = List<Entry>(), placed_players = Set<Text>()
  for at, row in @by_rank.iter() {
    invariant at <= entries.size and _rest.entries() == @by_rank.entries()[at..]
    invariant places.size <= @prizes and ranking.is_in_order(places)
    invariant every place in places {
      every later in at..entries.size { ranking.beats(place, entries[later]) }
    }

    invariant every place in places { placed_players.has(place.run.player) }
    invariant every player in placed_players {
      any place in places { place.run.player == player }
    }

    invariant every earlier in 0..at {
      refuted.has(entries[earlier].run.id) or ranking.is_represented(entries[earlier], places)
    }

    if places.size == @prizes { break }

    entry = row.value
    prove entry == entries[at]
    if placed_players.has(entry.run.player) or refuted.has(entry.run.id) { continue }
    placed_players.add(entry.run.player)
    places.push(entry)
  }

  places
}

proof fn Board.entries_are_best_first(self) {
  claim every later in 0..@entries().size {
    every earlier in 0..later { ranking.beats(@entries()[earlier], @entries()[later]) }
  }

  @by_rank.is_ascending_when_valid()
}
