// One leaderboard. It keeps every run that was entered, so a player's lesser runs are still there
// when a better one proves false or is struck.
import ./ladder { Ladder, sort_key }
import ./ranking { Entry, Run }
import ./rulings { Rulings }
import ./verdicts { Verdicts }

pub type Prizes = Int where it >= 1

pub type Board {
  pub readonly prizes: Prizes,
  pub readonly is_closed: Bool = false,
  // Only each player's best run is ranked against the others, so a flood of lesser runs doesn't
  // slow down the standings.
  by_player: Map<Text, Ladder> = Map(),
  bests: Ladder = Ladder.new(),
  // A final board's winners are kept here before a ruling or a lift could change them. Until then
  // they're worked out like any other standings, since nothing else can.
  pub readonly sealed_winners: List<Entry>? = none,
}

pub fn Board.new(prizes: Prizes) -> Board {
  claim result.prizes == prizes and not result.is_closed and result.entries().is_empty()

  Board { prizes }
}

pub spec fn Board.entries(self) -> [Entry] {
  @by_player.entry_list().flat_map(own => own.value.entries())
}

pub fn Board.has(self, entry: Entry) -> Bool {
  @by_player.get(entry.run.player) is some(own) and own.has(entry)
}

pub fn Board.has_player(self, player: Str) -> Bool { @by_player.has(player) }

pub fn Board.enter(edit self, entry: Entry) {
  proved require not @is_closed
  proved require every other in @entries() { other.number != entry.number }
  claim @prizes == old @prizes and not @is_closed
  claim @entries().has(entry)
  claim every other in (old self).entries() { @entries().has(other) }
  claim every other in @entries() { other == entry or (old self).entries().has(other) }

  edit own = @by_player.get_or_insert_by(entry.run.player, Ladder.new)
  best = own.best()
  own.add(entry)
  if best is some(previous) {
    if sort_key(previous) < sort_key(entry) { return }
    @bests.remove(previous)
  }

  @bests.add(entry)
}

pub fn Board.close(edit self) {
  claim @is_closed and @prizes == old @prizes and @entries() == (old self).entries()

  @is_closed = true
}

// A closed board takes no more runs. It's final once its winners are known.
pub type Stage = open | closed | final

pub data Place { entry: Entry, is_verified: Bool }
pub data Standings { stage: Stage, places: List<Place> }

pub spec fn Standings.entries(self) -> [Entry] { @places.map(place => place.entry) }

pub spec fn Standings.has_unverified(self, run: Run) -> Bool {
  any place in @places { place.entry.run.value == run and not place.is_verified }
}

// The entries that no ruling excludes.
pub spec fn Board.eligible(self, rulings: Rulings) -> [Entry] {
  @entries().filter(entry => not rulings.exclude(entry.run.value))
}

// `shown` has the board's prize positions, says which are verified, and gives the right stage.
pub spec fn Board.has_standings(
  self,
  verdicts: Verdicts,
  rulings: Rulings,
  shown: Standings,
) -> Bool {
  has_places = if @sealed_winners is some(winners) {
    shown.entries() == winners
  } else {
    ranking.is_ranking(shown.entries(), @prizes, @eligible(rulings), verdicts.refuted)
  }

  has_places
    and (every place in shown.places {
      place.is_verified == verdicts.verified.has(place.entry.run.id)
    })
    and (shown.stage == :open) == not @is_closed
    and (shown.stage == :final)
      == (@is_closed and every place in shown.places { place.is_verified })
}

// So standings that were worked out earlier, and still fit, are the ones that we'd work out now.
pub proof fn Board.standings_are_unique(
  self,
  verdicts: Verdicts,
  rulings: Rulings,
  first: Standings,
  second: Standings,
) {
  require @has_standings(verdicts, rulings, first), @has_standings(verdicts, rulings, second)
  claim first == second

  if @sealed_winners is none {
    ranking.ranking_is_unique(
      first.entries(),
      second.entries(),
      @prizes,
      @eligible(rulings),
      verdicts.refuted,
    )
  }
}

pub fn Board.standings(self, verdicts: Verdicts, rulings: Rulings) -> Standings {
  claim @has_standings(verdicts, rulings, result)

  // Whatever checking every other run would find, the winners would be these. A board isn't sealed
  // yet as it becomes final, so the rulings that count are those of that moment.
  claim every false_runs: Set<Text> {
    if result.stage == :final and @sealed_winners is none and verdicts.allow(false_runs) {
      ranking.is_ranking(result.entries(), @prizes, @eligible(rulings), false_runs)
    }
  }

  leaders = @sealed_winners else @leaders(@prizes, verdicts.refuted, rulings)
  places = leaders.map(entry => Place { entry, is_verified: verdicts.verified.has(entry.run.id) })
  stage: Stage = if not @is_closed {
    :open
  } else if places.all(place => place.is_verified) {
    :final
  } else {
    :closed
  }

  Standings { stage, places }
}

// Returns none unless the board is final.
pub fn Board.winners(self, verdicts: Verdicts, rulings: Rulings) -> List<Entry>? {
  if @sealed_winners is some(winners) { return winners }
  if not @is_closed { return none }

  // More places than there are verified runs can't all be verified, so there's no need to list the
  // rest.
  count = min(@prizes, verdicts.verified.size + 1)
  leaders = @leaders(count, verdicts.refuted, rulings)
  if leaders.all(entry => verdicts.verified.has(entry.run.id)) { leaders } else { none }
}

// If the board is final, this puts its winners beyond the reach of later rulings.
pub fn Board.seal_if_final(edit self, verdicts: Verdicts, rulings: Rulings) {
  if @sealed_winners is none { @sealed_winners = @winners(verdicts, rulings) }
}

// Returns the entries that would win `count` prizes if every run is genuine, apart from the
// `refuted` ones.
fn Board.leaders(self, count: Prizes, refuted: Set<Text>, rulings: Rulings) -> List<Entry> {
  claim ranking.is_ranking(result, count, @eligible(rulings), refuted)

  var places = List<Entry>()
  for row in @bests.rows() {
    top = row.value
    if places.size == count and sort_key(places[count - 1]) < sort_key(top) { break }
    if @contender(top, refuted, rulings) is some(entry) { admit(edit places, entry, count) }
  }

  places
}

// Returns the best run that counts, of the player whose best of all is `top`.
fn Board.contender(self, top: Entry, refuted: Set<Text>, rulings: Rulings) -> Entry? {
  if rulings.is_banned(top.run.player) { return none }
  if stands(top, refuted, rulings) { return top }
  for row in @by_player[top.run.player].rows() {
    if stands(row.value, refuted, rulings) { return row.value }
  }

  none
}

fn stands(entry: Entry, refuted: Set<Text>, rulings: Rulings) -> Bool {
  not refuted.has(entry.run.id) and not rulings.is_struck(entry.run.id)
}

fn admit(edit places: List<Entry>, entry: Entry, prizes: Prizes) {
  places.insert(places.partition_point(place => sort_key(place) < sort_key(entry)), entry)
  places.truncate(prizes)
}
