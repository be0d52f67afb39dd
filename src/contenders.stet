// The runs on one board that are neither false nor struck. The ones that lead are kept ready, so
// listing them costs the same however many runs and players have been put out of the way.
import ./ladder { Ladder, sort_key }
import ./ranking { Entry }
import ./roster { Roster }

pub type Contenders {
  pub readonly runs: Roster = Roster.new(),
  // These players' runs stay in `runs`, so a ban or a lift needn't move each of them.
  pub readonly banned: Set<Text> = Set(),
  // Only each player's best run is ranked against the others, so a flood of lesser runs doesn't
  // slow down the standings.
  bests: Ladder = Ladder.new(),
}
  // `bests` has the best run of each player who isn't banned, and no other.
  claim every top in @bests.entries() { @runs.is_best(top) and not @banned.has(top.run.player) }
  claim every entry: Entry {
    if @counts(entry) {
      any top in @bests.entries() { top.run.player == entry.run.player }
    }
  }
  claim every entry: Entry, other: Entry {
    if @runs.holds(entry) and @runs.holds(other) { entry == other or entry.number != other.number }
  }

pub fn Contenders.new() -> Contenders {
  claim every entry: Entry { not result.runs.holds(entry) }
  claim every player: Text { not result.runs.knows(player) }

  Contenders {}
}

pub spec fn Contenders.counts(self, entry: Entry) -> Bool {
  @runs.holds(entry) and not @banned.has(entry.run.player)
}

pub fn Contenders.add(edit self, entry: Entry) {
  proved require every other: Entry {
    if @runs.holds(other) { other.number != entry.number }
  }

  claim every other: Entry {
    @runs.holds(other) == ((old @runs).holds(other) or other == entry)
  }

  claim every player: Text {
    @runs.knows(player) == ((old @runs).knows(player) or player == entry.run.player)
  }

  claim identical(@banned, old @banned)

  best = @runs.best_of(entry.run.player)
  @runs.add(entry)
  if @banned.has(entry.run.player) { return }
  if best is some(previous) {
    if sort_key(previous) < sort_key(entry) { return }
    @bests.remove(previous)
  }

  @bests.add(entry)
}

pub fn Contenders.remove(edit self, entry: Entry) {
  proved require @runs.holds(entry)
  claim every other: Entry {
    @runs.holds(other) == ((old @runs).holds(other) and other != entry)
  }

  claim every player: Text { @runs.knows(player) == (old @runs).knows(player) }
  claim identical(@banned, old @banned)

  @runs.remove(entry)
  if not @bests.has(entry) { return }
  @bests.remove(entry)
  if @runs.best_of(entry.run.player) is some(next) { @bests.add(next) }
}

pub fn Contenders.set_banned(edit self, player: Text, is_banned: Bool) {
  claim identical(@runs, old @runs)
  claim every other: Text {
    @banned.has(other) == if other == player { is_banned } else { (old @banned).has(other) }
  }

  if @banned.has(player) == is_banned { return }
  best = @runs.best_of(player)
  if is_banned {
    @banned.add(player)
    if best is some(top) { @bests.remove(top) }
  } else {
    @banned.swap_remove(player)
    if best is some(top) { @bests.add(top) }
  }
}

// Returns the best runs of the first `count` players.
pub fn Contenders.leaders(self, count: Int) -> List<Entry> {
  proved require count >= 0
  claim result.size <= count and ranking.is_in_order(result)
  claim every place in result { @counts(place) }
  claim every entry: Entry {
    if @counts(entry) {
      ranking.is_represented(entry, result) or ranking.is_outranked(entry, count, result)
    }
  }

  proof @bests.entries_are_best_first()
  @bests.first(count)
}
