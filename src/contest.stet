// All the boards, runs, verdicts and rulings. They only change through `apply`, so the same changes
// in the same order always rebuild the same contest.
part contest/changes, contest/queries, contest/lemmas

import ./board { Board, Facts, Prizes, Standings }
import ./ranking { Entry, Run }
import ./rulings { Rulings, Target }
import ./verdicts { Verdict, Verdicts }

pub data Submission { run: Run, boards: List<Text> }

pub type Change =
  | open(board: Text, prizes: Prizes)
  | submit(Submission)
  | close(board: Text)
  | judge(run: Text, verdict: Verdict)
  | exclude(ruling: Text, target: Target)
  | lift(ruling: Text)
  | raise(board: Text, prizes: Prizes)

// A change that was made before is a repeat. It's harmless, so a sender can retry after a crash.
pub type Effect = changed | repeat

pub type Refusal =
  | unknown_board(Text)
  | other_prizes(Prizes)
  | has_more_prizes(Prizes)
  | final_board
  | id_taken
  | no_open_board
  | unknown_run(Text)
  | ruling_id_taken
  | unknown_ruling(Text)

Refusal is Shown {
  fn text(self) -> Text {
    match self {
      :unknown_board(name) => "there's no board named {name}"
      :other_prizes(prizes) =>
        "the board already exists, with {prizes.with_noun("prize", "prizes")}"
      :has_more_prizes(prizes) => "the board already has {prizes.with_noun("prize", "prizes")}"
      :final_board => "the board is final, so it can't have more winners"
      :id_taken => "a different submission has this run's id"
      :no_open_board => "the run names no board that's still open"
      :unknown_run(id) => "there's no run with the id {id}"
      :ruling_id_taken => "a different ruling has this id"
      :unknown_ruling(id) => "there's no ruling with the id {id}"
    }
  }
}

// `boards` are the ones that the submission named, including any that had already closed.
data Accepted { entry: Entry, boards: List<Text> }

pub type Contest {
  pub readonly boards: Map<Text, Board> = Map(),
  pub readonly verdicts: Verdicts = Verdicts.new(),
  pub readonly rulings: Rulings = Rulings.new(),
  runs: Map<Text, Accepted> = Map(),
  entries_by_player: Map<Text, List<Entry>> = Map(),
}
  // The next run's number is later than all the others, so it loses any tie.
  claim every _, each in @boards {
    every entry in each.entries() { entry.number < @runs.size }
  }
  // Verdicts go by id, so an id has to mean the same run on every board.
  claim every name, each in @boards {
    every entry in each.entries() {
      @runs.get(entry.run.id) is some(accepted)
        and accepted.entry == entry
        and accepted.boards.has(name)
    }
  }
  claim every id, accepted in @runs { accepted.entry.run.id == id }
  // No verdict or strike lies in wait for a run that has yet to be submitted.
  claim every id: Text {
    if @verdicts.has(id) or @rulings.is_struck(id) { @runs.has(id) }
  }
  claim every _, accepted in @runs {
    every name in accepted.boards { @boards.has(name) }
  }
  claim every _, each in @boards { each.has_sound_seal(@verdicts) }
  claim every _, each in @boards { each.is_in_step(@verdicts, @rulings) }

pub fn Contest.new() -> Contest {
  claim result.boards.is_empty() and result.rulings.targets.is_empty()

  Contest {}
}

// The change has been made, so making it again is a repeat.
pub spec fn Contest.reflects(self, change: Change) -> Bool {
  match change {
    :open(name, prizes) | :raise(name, prizes) =>
      @boards.get(name) is some(named) and named.has_had(prizes)
    :submit(sent) => @runs.get(sent.run.id) is some(accepted)
      and accepted.entry.run.value == sent.run
      and accepted.boards == sent.boards
    :close(name) => @boards.get(name) is some(named) and named.is_closed
    :judge(run, _) => @verdicts.has(run)
    :exclude(id, target) => @rulings.targets.get(id) == target
    :lift(id) => @rulings.targets.has(id) and not @rulings.is_in_force(id)
  }
}

spec fn Contest.reflects_all_of(self, earlier: Contest) -> Bool {
  opaque
  every change: Change {
    if earlier.reflects(change) { @reflects(change) }
  }
}

// The change is new, and there's no reason to refuse it.
pub spec fn Contest.is_ready_for(self, change: Change) -> Bool {
  match change {
    :open(name, _) => not @boards.has(name)
    :submit(sent) => not @runs.has(sent.run.id)
      and (every name in sent.boards { @boards.has(name) })
      and any name in sent.boards { @is_open(name) }
    :close(name) => @is_open(name)
    :judge(run, _) => @runs.has(run) and not @verdicts.has(run)
    :exclude(id, target) => not @rulings.targets.has(id)
      and if target is :run(run) { @runs.has(run) }
    :lift(id) => @rulings.is_in_force(id)
    :raise(name, prizes) => @boards.get(name) is some(named)
      and prizes > named.prizes
      and named.is_raisable(@verdicts, @rulings)
  }
}

pub spec fn Contest.accepts(self, change: Change) -> Bool {
  @is_ready_for(change) or @reflects(change)
}

pub spec fn Contest.is_open(self, name: Text) -> Bool {
  @boards.get(name) is some(named) and not named.is_closed
}

pub spec fn Contest.has_standings(self, name: Text, shown: Standings) -> Bool {
  opaque
  @boards.get(name) is some(named) and named.has_standings(@verdicts, @rulings, shown)
}

// The run is in a prize position on that board, and has no verdict.
pub spec fn Contest.needs_check(self, run: Run, name: Text) -> Bool {
  opaque
  any shown: Standings {
    @has_standings(name, shown)
      and not @verdicts.has(run.id)
      and any place in shown.places { place.entry.run.value == run }
  }
}

pub spec fn Contest.is_worth_checking(self, run: Run) -> Bool {
  any name, _ in @boards { @needs_check(run, name) }
}

pub spec fn have_same_facts(boards: Map<Text, Board>, earlier: Map<Text, Board>) -> Bool {
  (every name, _ in boards { earlier.has(name) })
    and every name, was in earlier { boards.get(name) is some(now) and now.facts() == was.facts() }
}

pub fn Contest.apply(edit self, change: Change) -> Effect {
  spec is_new = (old self).is_ready_for(change)
  claim succeeds == (old self).accepts(change)
  claim if succeeds { (result == :changed) == is_new and @reflects(change) }
  claim if fails { identical(self, old self) }
  claim if succeeds and result == :repeat { identical(self, old self) }
  claim every run in @verdicts.verified {
    (old @verdicts).verified.has(run) or change == :judge(run, :valid)
  }

  claim every run in @verdicts.refuted {
    (old @verdicts).refuted.has(run) or change == :judge(run, :invalid)
  }

  claim if is_new and change is :judge(run, verdict) {
    if verdict == :valid { @verdicts.verified.has(run) } else { @verdicts.refuted.has(run) }
  }

  // Nothing is ever undone, so a line that was accepted can be sent again at any time.
  claim @reflects_all_of(old self)
  claim @verdicts.include(old @verdicts)

  // A board loses no prize and no run, and once it's closed it stays so, and gains no run.
  claim every name, was in old @boards {
    @boards.get(name) is some(now)
      and now.prizes >= was.prizes
      and (every entry in was.entries() { now.entries().has(entry) })
      and if was.is_closed { now.is_closed and now.entries() == was.entries() }
  }

  // A board only appears by being opened, and only closes by being closed.
  claim every name, now in @boards {
    ((old @boards).has(name) or change == :open(name, now.prizes))
      and if now.is_closed { (old self).reflects(:close(name)) or change == :close(name) }
  }

  // A board's only totals are the one that it opened with, and those that it was raised to.
  claim every name, now in @boards {
    if (old @boards).get(name) is some(was) {
      if is_new and change is :raise(raised, total) and raised == name {
        total > was.prizes and now.facts() == was.facts().with_prizes(total)
      } else {
        now.prizes == was.prizes and now.facts().earlier_prizes == was.facts().earlier_prizes
      }
    } else {
      now.facts() == Facts { prizes: now.prizes }
    }
  }

  // Adding prizes never costs anyone their place, or changes the order of those who have one.
  claim every had: Standings, shown: Standings {
    if is_new
        and change is :raise(name, _)
        and (old self).has_standings(name, had)
        and @has_standings(name, shown) {
      shown.extends(had)
    }
  }

  // A new run counts on each open board that it names, and comes after all the runs there.
  claim if is_new and change is :submit(sent) {
    entry = Entry { number: (old @runs).size, run: Frozen.of(sent.run) }
    every name, was in old @boards {
      if sent.boards.has(name) and not was.is_closed {
        @boards.get(name) is some(now)
          and now.facts() == was.facts().with_entry(entry)
          and every other in was.entries() { other.number < entry.number }
      }
    }
  }

  // A run only gets onto a board by being submitted to it.
  claim every name, now in @boards {
    every entry in now.entries() {
      ((old @boards).get(name) is some(was) and was.entries().has(entry))
        or (change is :submit(sent) and sent.run == entry.run.value and sent.boards.has(name))
    }
  }

  claim every name: Text, shown: Standings {
    if (old self).has_standings(name, shown) and not @may_affect(change, name) {
      @has_standings(name, shown)
    }
  }

  // A final board never changes.
  claim every name: Text, shown: Standings {
    if (old self).has_standings(name, shown) and shown.stage == :final {
      @has_standings(name, shown)
    }
  }

  // Winners are only sealed on a board that was final already, so no other board escapes a ruling.
  claim every name, now in @boards {
    if now.sealed_winners is some(winners) {
      (old @boards).get(name) is some(was) and was.is_won_by(old @verdicts, old @rulings, winners)
    }
  }

  // A ruling comes into force just by being made, and ends just by being lifted.
  claim every target: Target {
    had = (old @rulings).against(target)
    @rulings.against(target)
      == if is_new and change is :exclude(id, named) and named == target {
        had + [id]
      } else if is_new and change is :lift(id) {
        had.filter(other => other != id)
      } else {
        had
      }
  }

  match change {
    :open(name, prizes) => @open(name, prizes)
    :submit(submission) => @submit(submission)
    :close(name) => @close(name)
    :judge(run, verdict) => @judge(run, verdict)
    :exclude(id, target) => @make_ruling(id, target)
    :lift(id) => @lift(id)
    :raise(name, prizes) => @raise(name, prizes)
  }
}

// The contest that `apply` would leave, or none if it would refuse. Claims use this, since they
// can't edit a value.
pub fn Contest.after(self, change: Change) -> Contest? {
  var next = copy self
  _ = next.apply(change) catch _ { return none }
  next
}

pub spec fn Contest.after_all(self, changes: [Change]) -> Contest? {
  last = changes.last() else return self
  earlier = try @after_all(changes[..changes.size - 1])
  earlier.after(last)
}

// Making the `changes` to `start`, in order, gives exactly this contest, down to each run's number.
pub spec fn Contest.follows_from(self, start: Contest, changes: [Change]) -> Bool {
  start.after_all(changes) is some(rebuilt) and identical(rebuilt, self)
}
