// How each kind of change is made. Only `Contest.apply` calls these.
part of contest

fn Contest.open(edit self, name: Text, prizes: Prizes) -> Effect {
  claim @reflects_all_of(old self)
  claim every key, was in old @boards { @boards.get(key) is some(now) and identical(now, was) }
  claim every key, now in @boards {
    (old @boards).has(key) or (key == name and now.facts() == Facts { prizes })
  }

  if @boards.get(name) is some(existing) {
    if not existing.has_had(prizes) { fail Refusal.other_prizes(existing.prizes) }
    return :repeat
  }

  @boards[name] = Board.new(prizes)
  :changed
}

fn Contest.raise(edit self, name: Text, prizes: Prizes) -> Effect {
  spec is_new = (old self).is_ready_for(:raise(name, prizes))
  claim @reflects_all_of(old self)
  claim succeeds == (old self).accepts(:raise(name, prizes))
  claim if succeeds { (result == :changed) == is_new }
  claim if not is_new { identical(self, old self) }
  claim identical(self, Contest { ..old self, boards: @boards })
  claim every key, _ in @boards { (old @boards).has(key) }
  claim every key, was in old @boards {
    @boards.get(key) is some(now)
      and if is_new and key == name {
        now.facts() == was.facts().with_prizes(prizes)
      } else {
        identical(now, was)
      }
  }

  claim every key: Text, shown: Standings {
    if (old self).has_standings(key, shown) and (shown.stage == :final or key != name) {
      @has_standings(key, shown)
    }
  }

  // Adding prizes never costs anyone their place, or changes the order of those who have one.
  claim every had: Standings, shown: Standings {
    if is_new and (old self).has_standings(name, had) and @has_standings(name, shown) {
      shown.extends(had)
    }
  }

  edit named = @boards.get(name) else fail Refusal.unknown_board(name)
  if named.has_had(prizes) { return :repeat }
  if prizes < named.prizes { fail Refusal.has_more_prizes(named.prizes) }
  if not named.can_raise(@verdicts, @rulings) { fail Refusal.final_board }
  named.raise(prizes)
  proof @standings_survive_raise(old self, name)
  :changed
}

fn Contest.close(edit self, name: Text) -> Effect {
  claim @reflects_all_of(old self)
  claim every key, _ in @boards { (old @boards).has(key) }
  claim every key, was in old @boards {
    @boards.get(key) is some(now)
      and if key == name {
        now.facts() == Facts { ..was.facts(), is_closed: true }
      } else {
        identical(now, was)
      }
  }

  edit named = @boards.get(name) else fail Refusal.unknown_board(name)
  if named.is_closed { return :repeat }
  named.close()
  :changed
}

fn Contest.submit(edit self, submission: Submission) -> Effect {
  spec is_new = (old self).is_ready_for(:submit(submission))
  claim @reflects_all_of(old self)
  claim succeeds == (old self).accepts(:submit(submission))
  claim if succeeds {
    (result == :changed) == is_new and @reflects(:submit(submission))
  }

  claim if not is_new { identical(self, old self) }
  claim every id, accepted in old @runs { @runs.get(id) == accepted }

  // The run counts on those of its boards that are still open, and on no others.
  claim if succeeds and result == :changed {
    entry = Entry { number: (old @runs).size, run: Frozen.of(submission.run) }
    every name, was in old @boards {
      @boards.get(name) is some(now)
        and if submission.boards.has(name) and not was.is_closed {
          now.facts() == was.facts().with_entry(entry)
        } else {
          identical(now, was)
        }
    }
  }

  claim every name, now in @boards {
    (old @boards).get(name) is some(was) and every entry in now.entries() {
      was.entries().has(entry)
        or (submission.run == entry.run.value and submission.boards.has(name))
    }
  }

  Submission { run, boards: names } = submission
  if @runs.get(run.id) is some(earlier) {
    if earlier.entry.run.value != run or earlier.boards != names { fail Refusal.id_taken }
    return :repeat
  }

  for name in names {
    if not @boards.has(name) { fail Refusal.unknown_board(name) }
  }

  if names.all(name => @boards[name].is_closed) { fail Refusal.no_open_board }

  entry = Entry { number: @runs.size, run: Frozen.of(run) }
  enter_on_open_boards(edit @boards, names, entry, @verdicts, @rulings)
  @runs[run.id] = Accepted { entry, boards: names }

  // The run's id is new, so the entries that were there before still have their own runs.
  prove every name, now in @boards {
    (old @boards).get(name) is some(was) and every other in now.entries() {
      (other == entry and names.has(name)) or (was.entries().has(other) and other.run.id != run.id)
    }
  }

  @entries_by_player.get_or_insert(run.player, []).push(entry)
  :changed
}

fn enter_on_open_boards(
  edit boards: Map<Text, Board>,
  names: [Text],
  entry: Entry,
  verdicts: Verdicts,
  rulings: Rulings,
) {
  proved require every _, each in boards { each.is_in_step(verdicts, rulings) }
  proved require not verdicts.has(entry.run.id) and not rulings.is_struck(entry.run.id)
  proved require every _, each in boards {
    every other in each.entries() { other.number < entry.number and other.run.id != entry.run.id }
  }

  claim every name, now in boards { (old boards).has(name) and now.is_in_step(verdicts, rulings) }
  claim every name, was in old boards {
    boards.get(name) is some(now)
      and if names.has(name) and not was.is_closed {
        now.facts() == was.facts().with_entry(entry)
      } else {
        identical(now, was)
      }
  }

  for at, name in names {
    invariant every key, now in boards {
      (old boards).has(key) and now.is_in_step(verdicts, rulings)
    }

    invariant every key, was in old boards {
      boards.get(key) is some(now)
        and if names[..at].has(key) and not was.is_closed {
          now.facts() == was.facts().with_entry(entry)
        } else {
          identical(now, was)
        }
    }

    if names[..at].has(name) { continue }
    edit named = boards[name]
    if not named.is_closed { named.enter(entry, verdicts, rulings) }
  }
}

fn Contest.judge(edit self, run: Text, verdict: Verdict) -> Effect {
  claim @reflects_all_of(old self)
  claim have_same_facts(@boards, old @boards)
  claim every name: Text, shown: Standings {
    if (old self).has_standings(name, shown)
        and (shown.stage == :final or not (old self).may_affect(:judge(run, verdict), name)) {
      @has_standings(name, shown)
    }
  }

  accepted = @runs.get(run) else fail Refusal.unknown_run(run)
  if @verdicts.has(run) { return :repeat }
  @verdicts.record(run, verdict)
  review(edit @boards, accepted.boards, :run(run), @runs, @verdicts, @rulings)
  proof @standings_survive_verdict(old self, run, verdict)
  :changed
}

fn Contest.make_ruling(edit self, id: Text, target: Target) -> Effect {
  claim @reflects_all_of(old self)
  claim if succeeds and result == :changed {
    @follows_ruling(old self, target)
  } else {
    identical(self, old self)
  }

  if @rulings.targets.get(id) is some(earlier) {
    if earlier != target { fail Refusal.ruling_id_taken }
    return :repeat
  }

  if target is :run(run) and not @runs.has(run) { fail Refusal.unknown_run(run) }
  @change_ruling(:make, id, target)
  :changed
}

fn Contest.lift(edit self, id: Text) -> Effect {
  claim @reflects_all_of(old self)
  claim if succeeds and result == :changed {
    @rulings.targets.get(id) is some(target) and @follows_ruling(old self, target)
  } else {
    identical(self, old self)
  }

  target = @rulings.targets.get(id) else fail Refusal.unknown_ruling(id)
  if not @rulings.can_lift(id) { return :repeat }
  @change_ruling(:lift, id, target)
  :changed
}

type RulingAction = make | lift

// The order matters. Final boards are sealed while they still show their winners, and the boards
// can only catch up once the rulings have changed.
fn Contest.change_ruling(edit self, action: RulingAction, id: Text, target: Target) {
  proved require match action {
    :make => @is_ready_for(:exclude(id, target))
    :lift => @is_ready_for(:lift(id)) and @rulings.targets.get(id) == target
  }

  claim identical(self, Contest { ..old self, boards: @boards, rulings: @rulings })
  claim @follows_ruling(old self, target)

  names = @seal_final_boards(target)
  match action {
    :make => @rulings.add(id, target)
    :lift => @rulings.lift(id)
  }

  prove @rulings.differ_only_on(target, old @rulings)
  prove every name, each in @boards {
    each.is_in_step_but_for(target, @verdicts, @rulings)
      and (names.has(name) or each.is_in_step(@verdicts, @rulings))
  } by {
    each.falls_behind_only_on(target, @verdicts, old @rulings, @rulings)
  }

  review(edit @boards, names, target, @runs, @verdicts, @rulings)
  proof @standings_survive_ruling(old self, target)
}

// Returns the boards where the target's player has a run, having sealed those that are final.
fn Contest.seal_final_boards(edit self, target: Target) -> List<Text> {
  claim every name: Text { result.has(name) == (old self).has_player_of(target, name) }
  claim identical(self, Contest { ..old self, boards: @boards })
  claim @is_sealed_from(old self, target)

  names = @boards_with_player_of(target)
  for at, name in names {
    invariant every key, now in @boards {
      (old @boards).has(key) and now.is_in_step(@verdicts, @rulings)
    }

    invariant every key, was in old @boards {
      @boards.get(key) is some(now)
        and if names[..at].has(key) {
          now.is_sealed_from(was, @verdicts, @rulings)
        } else {
          identical(now, was)
        }
    }

    @boards[name].seal_if_final(@verdicts, @rulings)
  }

  names
}

// Has the named boards catch up with a change to the target's verdict or rulings.
fn review(
  edit boards: Map<Text, Board>,
  names: [Text],
  target: Target,
  runs: Map<Text, Accepted>,
  verdicts: Verdicts,
  rulings: Rulings,
) {
  proved require every name, each in boards {
    each.is_in_step_but_for(target, verdicts, rulings)
      and (names.has(name) or each.is_in_step(verdicts, rulings))
  }

  proved require every id, accepted in runs { accepted.entry.run.id == id }
  proved require every _, each in boards {
    every entry in each.entries() { runs.get(entry.run.id)?.entry == entry }
  }

  claim have_same_facts(boards, old boards)
  claim every _, now in boards { now.is_in_step(verdicts, rulings) }

  is_ruled_out = rulings.has_any_against(target)
  for at, name in names {
    invariant have_same_facts(boards, old boards)
    invariant every key, now in boards {
      now.is_in_step_but_for(target, verdicts, rulings)
        and (names[at..].has(key) or now.is_in_step(verdicts, rulings))
    }

    match target {
      :player(player) => boards[name].review_player(player, is_ruled_out)
      :run(id) => boards[name].review_run(runs[id].entry, is_ruled_out or verdicts.refuted.has(id))
    }

    prove boards[name].is_in_step(verdicts, rulings)
    prove boards[name].is_in_step_but_for(target, verdicts, rulings)
  }
}
