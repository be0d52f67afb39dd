// One leaderboard. It keeps every run that was entered, so a player's lesser runs are still there
// when a better one proves false or is struck.
import ./contenders { Contenders }
import ./ranking { Entry, Run }
import ./roster { Roster }
import ./rulings { Rulings, Target }
import ./verdicts { Verdicts }

pub type Prizes = Int where it >= 1

pub type Board {
  pub readonly prizes: Prizes,
  // The totals that it had before, so that a line that's sent again can be told from a new one.
  earlier_prizes: Set<Int> = Set(),
  pub readonly is_closed: Bool = false,
  entered: ProofOnly<List<Entry>> = proof_only([]),
  contenders: Contenders = Contenders.new(),
  // The runs that are false or struck wait here, so that no ranking has to pass over them.
  set_aside: Roster = Roster.new(),
  // A final board's winners are kept here before a ruling or a lift could change them. Until then
  // they're worked out like any other standings, since nothing else can.
  pub readonly sealed_winners: List<Entry>? = none,
}
  // Each run that was entered is kept, in one place or the other.
  claim every entry: Entry {
    @entered.has(entry) == (@contenders.runs.holds(entry) or @set_aside.holds(entry))
      and not (@contenders.runs.holds(entry) and @set_aside.holds(entry))
  }
  // Each run starts as a contender, and a roster never forgets a player. So that one knows them
  // all.
  claim every player: Text {
    @contenders.runs.knows(player) == any entry in @entered { entry.run.player == player }
  }
  claim every entry: Entry, other: Entry {
    if @entered.has(entry) and @entered.has(other) { entry == other or are_distinct(entry, other) }
  }
  claim if @sealed_winners is not none { @is_closed }
  claim every total in @earlier_prizes { total < @prizes }

pub spec fn are_distinct(entry: Entry, other: Entry) -> Bool {
  entry.number != other.number and entry.run.id != other.run.id
}

pub fn Board.new(prizes: Prizes) -> Board {
  claim result.facts() == Facts { prizes }

  Board { prizes }
}

pub fn Board.has_had(self, prizes: Int) -> Bool {
  // Other claims call this, so a slip here would otherwise change them too.
  claim result == (@facts().earlier_prizes + [@prizes]).has(prizes)

  prizes == @prizes or @earlier_prizes.has(prizes)
}

pub spec fn Board.entries(self) -> [Entry] { @entered }

// All that a board's standings depend on, besides the verdicts and rulings. It leaves out how the
// runs are arranged for speed. A claim says what a change does to a board by giving its new facts.
pub spec data Facts {
  prizes: Int,
  earlier_prizes: [Int] = [],
  is_closed: Bool = false,
  entries: [Entry] = [],
  sealed_winners: List<Entry>? = none,
}

pub spec fn Board.facts(self) -> Facts {
  Facts {
    prizes: @prizes,
    earlier_prizes: @earlier_prizes.keys(),
    is_closed: @is_closed,
    entries: @entered,
    sealed_winners: @sealed_winners,
  }
}

pub spec fn Facts.with_entry(self, entry: Entry) -> Facts {
  Facts { ..self, entries: @entries + [entry] }
}

pub spec fn Facts.with_prizes(self, prizes: Int) -> Facts {
  Facts { ..self, prizes, earlier_prizes: @earlier_prizes + [@prizes] }
}

pub fn Board.has(self, entry: Entry) -> Bool {
  @contenders.runs.has(entry) or @set_aside.has(entry)
}

// The player has a run here, even if it's false or struck.
pub fn Board.has_player(self, player: Str) -> Bool {
  claim result == any entry in @entries() { entry.run.player == player }

  @contenders.runs.knows(player)
}

// The contenders are just as these verdicts and rulings have them.
pub spec fn Board.is_in_step(self, verdicts: Verdicts, rulings: Rulings) -> Bool {
  opaque
  @is_in_step_but_for(none, verdicts, rulings)
}

pub spec fn Board.is_in_step_but_for(
  self,
  unreviewed: Target?,
  verdicts: Verdicts,
  rulings: Rulings,
) -> Bool {
  every entry in @entries() {
    player = entry.run.player
    (unreviewed == Target.run(entry.run.id)
        or @set_aside.holds(entry)
          == (verdicts.refuted.has(entry.run.id) or rulings.is_struck(entry.run.id)))
      and (unreviewed == Target.player(player)
        or @contenders.banned.has(player) == rulings.is_banned(player))
  }
}

// A change to the rulings against a target leaves the board in step on all else.
pub proof fn Board.falls_behind_only_on(
  self,
  target: Target,
  verdicts: Verdicts,
  earlier: Rulings,
  later: Rulings,
) {
  require @is_in_step(verdicts, earlier), later.differ_only_on(target, earlier)
  claim @is_in_step_but_for(target, verdicts, later)
  claim @is_in_step(verdicts, later) or any entry in @entries() { target.covers(entry.run.value) }
}

// Catches up with a ban on the player, or with its lift.
pub fn Board.review_player(edit self, player: Text, is_banned: Bool) {
  claim @facts() == (old self).facts()
  claim every verdicts: Verdicts, rulings: Rulings {
    if (old self).is_in_step_but_for(Target.player(player), verdicts, rulings)
        and is_banned == rulings.is_banned(player) {
      @is_in_step(verdicts, rulings)
    }
  }

  @contenders.set_banned(player, is_banned)
}

// Catches up with a verdict on the entry's run, a strike of it or a lift. It needn't be on this
// board.
pub fn Board.review_run(edit self, entry: Entry, is_false_or_struck: Bool) {
  proved require every other in @entries() { other == entry or other.run.id != entry.run.id }
  claim @facts() == (old self).facts()
  claim every verdicts: Verdicts, rulings: Rulings {
    id = entry.run.id
    if (old self).is_in_step_but_for(Target.run(id), verdicts, rulings)
        and is_false_or_struck == (verdicts.refuted.has(id) or rulings.is_struck(id)) {
      @is_in_step(verdicts, rulings)
    }
  }

  if is_false_or_struck {
    if not @contenders.runs.has(entry) { return }
    @contenders.remove(entry)
    @set_aside.add(entry)
  } else if @set_aside.has(entry) {
    @set_aside.remove(entry)
    @contenders.add(entry)
  }
}

pub fn Board.enter(edit self, entry: Entry, verdicts: Verdicts, rulings: Rulings) {
  proved require not @is_closed and @is_in_step(verdicts, rulings)
  proved require every other in @entries() { are_distinct(entry, other) }

  // A new run can't be false or struck yet, though its player may be banned.
  proved require not verdicts.refuted.has(entry.run.id) and not rulings.is_struck(entry.run.id)
  claim @is_in_step(verdicts, rulings) and @facts() == (old self).facts().with_entry(entry)

  @contenders.set_banned(entry.run.player, rulings.is_banned(entry.run.player))
  @contenders.add(entry)
  @entered = proof_only(@entered + [entry])
}

pub fn Board.close(edit self) {
  claim @facts() == Facts { ..(old self).facts(), is_closed: true }

  @is_closed = true
}

pub fn Board.raise(edit self, prizes: Prizes) {
  proved require prizes > @prizes
  claim @facts() == (old self).facts().with_prizes(prizes)

  @earlier_prizes.add(@prizes)
  @prizes = prizes
}

// A closed board takes no more runs. It's final once its winners are known.
pub type Stage = open | closed | final

pub data Place { entry: Entry, is_verified: Bool }
pub data Standings { stage: Stage, places: List<Place> }

pub spec fn Standings.entries(self) -> [Entry] { @places.map(place => place.entry) }

pub spec fn Standings.has_unverified(self, run: Run) -> Bool {
  any place in @places { place.entry.run.value == run and not place.is_verified }
}

// Each of the `earlier` places is held as it was, and any others come after them.
pub spec fn Standings.extends(self, earlier: Standings) -> Bool {
  earlier.places.size <= @places.size and every at, place in earlier.places { @places[at] == place }
}

// The entries that no ruling excludes.
pub spec fn Board.eligible(self, rulings: Rulings) -> [Entry] {
  @entries().filter(entry => not rulings.excludes(entry.run.value))
}

spec fn Board.has_places(self, verdicts: Verdicts, rulings: Rulings, places: [Entry]) -> Bool {
  if @sealed_winners is some(winners) {
    places == winners
  } else {
    ranking.is_ranking(places, @prizes, @eligible(rulings), verdicts.refuted)
  }
}

// `shown` has the board's prize positions, says which are verified, and gives the right stage.
pub spec fn Board.has_standings(
  self,
  verdicts: Verdicts,
  rulings: Rulings,
  shown: Standings,
) -> Bool {
  @has_places(verdicts, rulings, shown.entries())
    and (every place in shown.places {
      place.is_verified == verdicts.verified.has(place.entry.run.id)
    })
    and (shown.stage == :open) == not @is_closed
    and (shown.stage == :final)
      == (@is_closed and every place in shown.places { place.is_verified })
}

// So standings that were worked out earlier, and still fit, are the ones that we'd work out now.
pub proof fn Board.standings_are_unique(
  self,
  verdicts: Verdicts,
  rulings: Rulings,
  first: Standings,
  second: Standings,
) {
  require @has_standings(verdicts, rulings, first), @has_standings(verdicts, rulings, second)
  claim first == second

  if @sealed_winners is none {
    ranking.ranking_is_unique(
      first.entries(),
      second.entries(),
      @prizes,
      @eligible(rulings),
      verdicts.refuted,
    )
  }
}

pub fn Board.standings(self, verdicts: Verdicts, rulings: Rulings) -> Standings {
  proved require @is_in_step(verdicts, rulings)
  claim @has_standings(verdicts, rulings, result)

  // Whatever checking every other run would find, the winners would be these. A board isn't sealed
  // yet as it becomes final, so the rulings that count are those of that moment.
  claim every false_runs: Set<Text> {
    if result.stage == :final and @sealed_winners is none and verdicts.allow(false_runs) {
      ranking.is_ranking(result.entries(), @prizes, @eligible(rulings), false_runs)
    }
  }

  leaders = @sealed_winners else @leaders(@prizes, verdicts, rulings)
  places = leaders.map(entry => Place { entry, is_verified: verdicts.verified.has(entry.run.id) })
  stage: Stage = if not @is_closed {
    :open
  } else if places.all(place => place.is_verified) {
    :final
  } else {
    :closed
  }

  Standings { stage, places }
}

// The board is final, and these are its winners.
pub spec fn Board.is_won_by(self, verdicts: Verdicts, rulings: Rulings, winners: [Entry]) -> Bool {
  @is_closed
    and @has_places(verdicts, rulings, winners)
    and every winner in winners { verdicts.verified.has(winner.run.id) }
}

pub spec fn Board.is_provisional(self, verdicts: Verdicts, rulings: Rulings) -> Bool {
  every shown: Standings {
    if @has_standings(verdicts, rulings, shown) { shown.stage != :final }
  }
}

// Any sealed winners are verified runs from this board, in order, and by different players.
pub spec fn Board.has_sound_seal(self, verdicts: Verdicts) -> Bool {
  if @sealed_winners is some(winners) {
    ranking.is_in_order(winners) and every winner in winners {
      @entries().has(winner) and verdicts.verified.has(winner.run.id)
    }
  }
}

// Returns none unless the board is final.
pub fn Board.winners(self, verdicts: Verdicts, rulings: Rulings) -> List<Entry>? {
  proved require @has_sound_seal(verdicts) and @is_in_step(verdicts, rulings)
  claim if result is some(winners) {
    @is_won_by(verdicts, rulings, winners)
  } else {
    @sealed_winners is none and @is_provisional(verdicts, rulings)
  }

  if @sealed_winners is some(winners) { return winners }
  if not @is_closed { return none }

  // More places than there are verified runs can't all be verified, so there's no need to list the
  // rest.
  count = min(@prizes, verdicts.verified.size + 1)
  leaders = @leaders(count, verdicts, rulings)
  if not leaders.all(entry => verdicts.verified.has(entry.run.id)) {
    prove every shown: Standings {
      if @has_standings(verdicts, rulings, shown) { shown.stage != :final }
    } by {
      ranking.fewer_prizes_cut_the_ranking(
        leaders,
        count,
        shown.entries(),
        @prizes,
        @eligible(rulings),
        verdicts.refuted,
      )
    }

    return none
  }

  proof pigeonhole(leaders, entry => entry.run.id, verdicts.verified.keys())
  leaders
}

// Some player has a run that hasn't proved false, and isn't among the `winners`. Rulings don't come
// into it, since one may be lifted, or may have been too late for this board.
spec fn Board.has_runner_up(self, winners: [Entry], verdicts: Verdicts) -> Bool {
  any entry in @entries() {
    not verdicts.refuted.has(entry.run.id)
      and every winner in winners { winner.run.player != entry.run.player }
  }
}

// A final board never changes, so it only takes more places if they have to stay empty.
pub spec fn Board.is_raisable(self, verdicts: Verdicts, rulings: Rulings) -> Bool {
  opaque
  every shown: Standings {
    if @has_standings(verdicts, rulings, shown) and shown.stage == :final {
      not @has_runner_up(shown.entries(), verdicts)
    }
  }
}

pub fn Board.can_raise(self, verdicts: Verdicts, rulings: Rulings) -> Bool {
  proved require @has_sound_seal(verdicts) and @is_in_step(verdicts, rulings)
  claim result == @is_raisable(verdicts, rulings)

  winners = @winners(verdicts, rulings) else return true
  spec announced = Standings {
    stage: :final,
    places: winners.map(entry => Place { entry, is_verified: true }),
  }

  prove announced.entries() == winners and @has_standings(verdicts, rulings, announced)
  prove every shown: Standings {
    if @has_standings(verdicts, rulings, shown) { shown == announced }
  } by {
    @standings_are_unique(verdicts, rulings, shown, announced)
  }

  not @leaves_someone_out(winners, verdicts)
}

fn Board.leaves_someone_out(self, winners: [Entry], verdicts: Verdicts) -> Bool {
  claim result == @has_runner_up(winners, verdicts)

  players = Set.of(winners.map(winner => winner.run.player))
  @contenders.runs.has_other_than(players, verdicts.refuted)
    or @set_aside.has_other_than(players, verdicts.refuted)
}

pub proof fn Board.raise_keeps_places(
  self,
  was: Board,
  verdicts: Verdicts,
  rulings: Rulings,
  earlier: Standings,
  later: Standings,
) {
  require @prizes > was.prizes, @facts() == was.facts().with_prizes(@prizes)
  require was.has_standings(verdicts, rulings, earlier), @has_standings(verdicts, rulings, later)
  claim later.extends(earlier)

  if @sealed_winners is none {
    ranking.fewer_prizes_cut_the_ranking(
      earlier.entries(),
      was.prizes,
      later.entries(),
      @prizes,
      @eligible(rulings),
      verdicts.refuted,
    )
  }
}

pub proof fn Board.raise_keeps_final_standings(
  self,
  was: Board,
  verdicts: Verdicts,
  rulings: Rulings,
  shown: Standings,
) {
  require @prizes > was.prizes, @facts() == was.facts().with_prizes(@prizes)
  require was.is_raisable(verdicts, rulings)
  require was.has_standings(verdicts, rulings, shown), shown.stage == :final
  claim @has_standings(verdicts, rulings, shown)
}

// This is the board that `was`, with its winners sealed if it was final, and otherwise unchanged.
pub spec fn Board.is_sealed_from(self, was: Board, verdicts: Verdicts, rulings: Rulings) -> Bool {
  @facts() == Facts { ..was.facts(), sealed_winners: @sealed_winners }
    and if @sealed_winners is some(winners) {
      was.is_won_by(verdicts, rulings, winners)
    } else {
      was.sealed_winners is none and was.is_provisional(verdicts, rulings)
    }
}

// If the board is final, this puts its winners beyond the reach of later rulings.
pub fn Board.seal_if_final(edit self, verdicts: Verdicts, rulings: Rulings) {
  proved require @has_sound_seal(verdicts) and @is_in_step(verdicts, rulings)
  claim @is_sealed_from(old self, verdicts, rulings) and @is_in_step(verdicts, rulings)

  if @sealed_winners is none { @sealed_winners = @winners(verdicts, rulings) }
}

pub proof fn Board.sealed_standings_stay(
  self,
  was: Board,
  verdicts: Verdicts,
  earlier: Rulings,
  later: Rulings,
  shown: Standings,
) {
  require @is_sealed_from(was, verdicts, earlier)
  require was.has_standings(verdicts, earlier, shown), shown.stage == :final
  claim @has_standings(verdicts, later, shown)

  if was.sealed_winners is none and @sealed_winners is some(winners) {
    ranking.ranking_is_unique(
      winners,
      shown.entries(),
      @prizes,
      was.eligible(earlier),
      verdicts.refuted,
    )
  }
}

pub proof fn Board.standings_ignore_other_rulings(
  self,
  verdicts: Verdicts,
  earlier: Rulings,
  later: Rulings,
  shown: Standings,
) {
  require @has_standings(verdicts, earlier, shown)
  require every entry in @entries() {
    later.excludes(entry.run.value) == earlier.excludes(entry.run.value)
  }

  claim @has_standings(verdicts, later, shown)
}

// Returns the entries that would win `count` prizes if every unchecked run is genuine.
fn Board.leaders(self, count: Prizes, verdicts: Verdicts, rulings: Rulings) -> List<Entry> {
  proved require @is_in_step(verdicts, rulings)
  claim ranking.is_ranking(result, count, @eligible(rulings), verdicts.refuted)

  @contenders.leaders(count)
}
