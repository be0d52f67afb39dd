// The steps of the proofs about a contest. None of this is built.
part of contest

// A raise leaves final boards and all other boards alone, and only adds places to its own.
proof fn Contest.standings_survive_raise(self, earlier: Contest, raised: Text) {
  require identical(@verdicts, earlier.verdicts), identical(@rulings, earlier.rulings)
  require every name, was in earlier.boards {
    @boards.get(name) is some(now)
      and if name == raised {
        now.prizes > was.prizes
          and now.facts() == was.facts().with_prizes(now.prizes)
          and was.is_raisable(@verdicts, @rulings)
      } else {
        identical(now, was)
      }
  }

  claim every name: Text, shown: Standings {
    if earlier.has_standings(name, shown) and (shown.stage == :final or name != raised) {
      @has_standings(name, shown)
    }
  } by {
    if name == raised {
      @boards[name].raise_keeps_final_standings(earlier.boards[name], @verdicts, @rulings, shown)
    }
  }

  claim every had: Standings, shown: Standings {
    if earlier.has_standings(raised, had) and @has_standings(raised, shown) { shown.extends(had) }
  } by {
    @boards[raised].raise_keeps_places(earlier.boards[raised], @verdicts, @rulings, had, shown)
  }
}

// A verdict leaves final boards alone, and those that its run didn't name.
proof fn Contest.standings_survive_verdict(self, earlier: Contest, run: Text, verdict: Verdict) {
  require have_same_facts(@boards, earlier.boards), identical(@rulings, earlier.rulings)
  require @verdicts.are_after(earlier.verdicts, run, verdict)
  claim every name: Text, shown: Standings {
    if earlier.has_standings(name, shown)
        and (shown.stage == :final or not earlier.may_affect(:judge(run, verdict), name)) {
      @has_standings(name, shown)
    }
  } by {
    prove every place in shown.places { @boards[name].entries().has(place.entry) }
  }
}

// The boards are the `earlier` ones, sealed where they were final and the target's player has a
// run.
spec fn Contest.is_sealed_from(self, earlier: Contest, target: Target) -> Bool {
  (every name, _ in @boards { earlier.boards.has(name) }) and every name, was in earlier.boards {
    @boards.get(name) is some(now)
      and if earlier.has_player_of(target, name) {
        now.is_sealed_from(was, earlier.verdicts, earlier.rulings)
      } else {
        now.facts() == was.facts()
      }
  }
}

// A change to the rulings against a target leaves final boards alone, and those without its player.
spec fn Contest.follows_ruling(self, earlier: Contest, target: Target) -> Bool {
  @is_sealed_from(earlier, target) and every name: Text, shown: Standings {
    if earlier.has_standings(name, shown)
        and (shown.stage == :final or not earlier.has_player_of(target, name)) {
      @has_standings(name, shown)
    }
  }
}

proof fn Contest.standings_survive_ruling(self, earlier: Contest, target: Target) {
  require @is_sealed_from(earlier, target), identical(@verdicts, earlier.verdicts)
  require @rulings.differ_only_on(target, earlier.rulings)
  claim @follows_ruling(earlier, target)

  prove every name: Text, shown: Standings {
    if earlier.has_standings(name, shown)
        and (shown.stage == :final or not earlier.has_player_of(target, name)) {
      @has_standings(name, shown)
    }
  } by {
    was = earlier.boards[name]
    if earlier.has_player_of(target, name) {
      @boards[name].sealed_standings_stay(was, @verdicts, earlier.rulings, @rulings, shown)
    } else {
      was.standings_ignore_other_rulings(@verdicts, earlier.rulings, @rulings, shown)
    }
  }
}

pub proof fn Contest.standings_tell_what_needs_a_check(self, name: Text, shown: Standings) {
  require @has_standings(name, shown)
  claim every run: Run { @needs_check(run, name) == shown.has_unverified(run) }

  prove every other: Standings {
    if @has_standings(name, other) { other == shown }
  } by {
    @boards[name].standings_are_unique(@verdicts, @rulings, other, shown)
  }
}

pub proof fn Contest.accepts_each_prefix(self, changes: [Change]) {
  require @after_all(changes) is not none
  claim every count in 0..=changes.size { @after_all(changes[..count]) is not none }

  if changes.size > 0 { @accepts_each_prefix(changes[..changes.size - 1]) }
}
