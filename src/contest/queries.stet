// What the desk asks of a contest, to write its replies and to find the standings that have
// changed.
part of contest

pub fn Contest.standings(self, name: Str) -> Standings {
  claim @has_standings(name, result)

  @boards[name].standings(@verdicts, @rulings)
}

// `apply` proves that a change leaves the standings of every other board as they were.
pub spec fn Contest.may_affect(self, change: Change, name: Text) -> Bool {
  match change {
    :open(named, _) | :raise(named, _) | :close(named) => named == name
    :submit(sent) => sent.boards.has(name)
    :judge(run, _) => @runs.get(run) is some(accepted) and accepted.boards.has(name)
    :exclude(_, target) => @has_player_of(target, name)
    :lift(id) => @rulings.targets.get(id) is some(target) and @has_player_of(target, name)
  }
}

// Returns the boards whose standings may be different after this change has been applied.
pub fn Contest.boards_affected_by(self, change: Change) -> List<Text> {
  claim every name: Text { result.has(name) == @may_affect(change, name) }

  match change {
    :open(name, _) | :raise(name, _) | :close(name) => [name]
    :submit(submission) => submission.boards
    :judge(run, _) => @runs[run].boards
    :exclude(_, target) => @boards_with_player_of(target)
    :lift(id) => @boards_with_player_of(@rulings.targets[id])
  }
}

spec fn Contest.has_player_of(self, target: Target, name: Text) -> Bool {
  @boards.get(name) is some(named) and match target {
    :player(player) => named.has_player(player)
    :run(run) => @runs.get(run) is some(accepted) and named.has_player(accepted.entry.run.player)
  }
}

// Returns the boards where the target's player has a run, in order of opening. So for a strike, the
// struck run needn't be on each of them. Leaving those out would change the order in which a
// report prints its boards.
fn Contest.boards_with_player_of(self, target: Target) -> List<Text> {
  claim every name: Text { result.has(name) == @has_player_of(target, name) }

  player = match target {
    :player(banned) => banned
    :run(run) => @runs[run].entry.run.player
  }

  @boards.filter_map((name, each) => if each.has_player(player) { name } else { none })
}

// Returns the boards that an accepted run named and doesn't count on, since they had closed. Each
// is listed once, where it was first named.
pub fn Contest.boards_missed_by(self, run: Str) -> List<Text> {
  accepted = @runs[run]
  Set.of(accepted.boards.filter(name => not @boards[name].has(accepted.entry))).keys()
}

// Returns the final boards where the player or run holds a prize, in order of opening.
pub fn Contest.boards_won_by(self, target: Target) -> List<Text> {
  @boards_with_player_of(target).filter(name => {
    @boards[name].winners(@verdicts, @rulings) is some(winners)
      and winners.any(winner => target.covers(winner.run.value))
  })
}

// What's known of a player. `bans` and `strikes` are the ids of the rulings in force, oldest first.
pub data History { player: Text, bans: List<Text>, runs: List<PastRun> }
pub data PastRun { entry: Entry, verdict: Verdict?, strikes: List<Text> }

pub fn Contest.history_of(self, player: Text) -> History {
  entries = @entries_by_player.get(player) else []
  runs = entries.map(entry => PastRun {
    entry,
    verdict: @verdicts.get(entry.run.id),
    strikes: @rulings.ids_against(:run(entry.run.id)),
  })

  History { player, bans: @rulings.ids_against(:player(player)), runs }
}
