// All the boards, runs, verdicts and rulings. They only change through `apply`, so the same changes
// in the same order always rebuild the same contest.
import ./board { Board, Facts, Prizes, Standings }
import ./ranking { Entry, Run }
import ./rulings { Rulings, Target }
import ./verdicts { Verdict, Verdicts }

pub data Submission { run: Run, boards: List<Text> }

pub type Change =
  | open(board: Text, prizes: Prizes)
  | submit(Submission)
  | close(board: Text)
  | judge(run: Text, verdict: Verdict)
  | exclude(ruling: Text, target: Target)
  | lift(ruling: Text)
  | raise(board: Text, prizes: Prizes)

// A change that was made before is a repeat. It's harmless, so a sender can retry after a crash.
pub type Effect = changed | repeat

pub type Refusal =
  | unknown_board(Text)
  | other_prizes(Prizes)
  | has_more_prizes(Prizes)
  | final_board
  | id_taken
  | no_open_board
  | unknown_run(Text)
  | ruling_id_taken
  | unknown_ruling(Text)

Refusal is Shown {
  fn text(self) -> Text {
    match self {
      :unknown_board(name) => "there's no board named {name}"
      :other_prizes(prizes) =>
        "the board already exists, with {prizes.with_noun("prize", "prizes")}"
      :has_more_prizes(prizes) => "the board already has {prizes.with_noun("prize", "prizes")}"
      :final_board => "the board is final, so it can't have more winners"
      :id_taken => "a different submission has this run's id"
      :no_open_board => "the run names no board that's still open"
      :unknown_run(id) => "there's no run with the id {id}"
      :ruling_id_taken => "a different ruling has this id"
      :unknown_ruling(id) => "there's no ruling with the id {id}"
    }
  }
}

// `boards` are the ones that the submission named, including any that had already closed.
data Accepted { entry: Entry, boards: List<Text> }

pub type Contest {
  pub readonly boards: Map<Text, Board> = Map(),
  pub readonly verdicts: Verdicts = Verdicts.new(),
  pub readonly rulings: Rulings = Rulings.new(),
  runs: Map<Text, Accepted> = Map(),
  entries_by_player: Map<Text, List<Entry>> = Map(),
}
  // The next run's number is later than all the others, so it loses any tie.
  claim every _, each in @boards {
    every entry in each.entries() { entry.number < @runs.size }
  }
  // Verdicts go by id, so an id has to mean the same run on every board.
  claim every name, each in @boards {
    every entry in each.entries() {
      @runs.get(entry.run.id) is some(accepted)
        and accepted.entry == entry
        and accepted.boards.has(name)
    }
  }
  claim every id, accepted in @runs { accepted.entry.run.id == id }
  // No verdict or strike lies in wait for a run that has yet to be submitted.
  claim every id: Text {
    if @verdicts.has(id) or @rulings.is_struck(id) { @runs.has(id) }
  }
  claim every _, accepted in @runs {
    every name in accepted.boards { @boards.has(name) }
  }
  claim every _, each in @boards { each.has_sound_seal(@verdicts) }
  claim every _, each in @boards { each.is_in_step(@verdicts, @rulings) }

pub fn Contest.new() -> Contest {
  claim result.boards.is_empty() and result.rulings.targets.is_empty()

  Contest {}
}

// The change has been made, so making it again is a repeat.
pub spec fn Contest.reflects(self, change: Change) -> Bool {
  match change {
    :open(name, prizes) | :raise(name, prizes) =>
      @boards.get(name) is some(named) and named.has_had(prizes)
    :submit(sent) => @runs.get(sent.run.id) is some(accepted)
      and accepted.entry.run.value == sent.run
      and accepted.boards == sent.boards
    :close(name) => @boards.get(name) is some(named) and named.is_closed
    :judge(run, _) => @verdicts.has(run)
    :exclude(id, target) => @rulings.targets.get(id) == target
    :lift(id) => @rulings.targets.has(id) and not @rulings.is_in_force(id)
  }
}

spec fn Contest.reflects_all_of(self, earlier: Contest) -> Bool {
  opaque
  every change: Change {
    if earlier.reflects(change) { @reflects(change) }
  }
}

// The change is new, and there's no reason to refuse it.
pub spec fn Contest.is_ready_for(self, change: Change) -> Bool {
  match change {
    :open(name, _) => not @boards.has(name)
    :submit(sent) => not @runs.has(sent.run.id)
      and (every name in sent.boards { @boards.has(name) })
      and any name in sent.boards { @is_open(name) }
    :close(name) => @is_open(name)
    :judge(run, _) => @runs.has(run) and not @verdicts.has(run)
    :exclude(id, target) => not @rulings.targets.has(id)
      and if target is :run(run) { @runs.has(run) }
    :lift(id) => @rulings.is_in_force(id)
    :raise(name, prizes) => @boards.get(name) is some(named)
      and prizes > named.prizes
      and named.is_raisable(@verdicts, @rulings)
  }
}

pub spec fn Contest.accepts(self, change: Change) -> Bool {
  @is_ready_for(change) or @reflects(change)
}

pub spec fn Contest.is_open(self, name: Text) -> Bool {
  @boards.get(name) is some(named) and not named.is_closed
}

pub fn Contest.apply(edit self, change: Change) -> Effect {
  spec is_new = (old self).is_ready_for(change)
  claim succeeds == (old self).accepts(change)
  claim if succeeds { (result == :changed) == is_new and @reflects(change) }
  claim if fails { identical(self, old self) }
  claim if succeeds and result == :repeat { identical(self, old self) }
  claim every run in @verdicts.verified {
    (old @verdicts).verified.has(run) or change == :judge(run, :valid)
  }

  claim every run in @verdicts.refuted {
    (old @verdicts).refuted.has(run) or change == :judge(run, :invalid)
  }

  claim if is_new and change is :judge(run, verdict) {
    if verdict == :valid { @verdicts.verified.has(run) } else { @verdicts.refuted.has(run) }
  }

  // Nothing is ever undone, so a line that was accepted can be sent again at any time.
  claim @reflects_all_of(old self)
  claim @verdicts.include(old @verdicts)

  // A board loses no prize and no run, and once it's closed it stays so, and gains no run.
  claim every name, was in old @boards {
    @boards.get(name) is some(now)
      and now.prizes >= was.prizes
      and (every entry in was.entries() { now.entries().has(entry) })
      and if was.is_closed { now.is_closed and now.entries() == was.entries() }
  }

  // A board only appears by being opened, and only closes by being closed.
  claim every name, now in @boards {
    ((old @boards).has(name) or change == :open(name, now.prizes))
      and if now.is_closed { (old self).reflects(:close(name)) or change == :close(name) }
  }

  // A board's only totals are the one that it opened with, and those that it was raised to.
  claim every name, now in @boards {
    if (old @boards).get(name) is some(was) {
      if is_new and change is :raise(raised, total) and raised == name {
        total > was.prizes and now.facts() == was.facts().with_prizes(total)
      } else {
        now.prizes == was.prizes and now.facts().earlier_prizes == was.facts().earlier_prizes
      }
    } else {
      now.facts() == Facts { prizes: now.prizes }
    }
  }

  // Adding prizes never costs anyone their place, or changes the order of those who have one.
  claim every had: Standings, shown: Standings {
    if is_new
        and change is :raise(name, _)
        and (old self).has_standings(name, had)
        and @has_standings(name, shown) {
      shown.extends(had)
    }
  }

  // A new run counts on each open board that it names, and comes after all the runs there.
  claim if is_new and change is :submit(sent) {
    entry = Entry { number: (old @runs).size, run: Frozen.of(sent.run) }
    every name, was in old @boards {
      if sent.boards.has(name) and not was.is_closed {
        @boards.get(name) is some(now)
          and now.facts() == was.facts().with_entry(entry)
          and every other in was.entries() { other.number < entry.number }
      }
    }
  }

  // A run only gets onto a board by being submitted to it.
  claim every name, now in @boards {
    every entry in now.entries() {
      ((old @boards).get(name) is some(was) and was.entries().has(entry))
        or (change is :submit(sent) and sent.run == entry.run.value and sent.boards.has(name))
    }
  }

  claim every name: Text, shown: Standings {
    if (old self).has_standings(name, shown) and not @may_affect(change, name) {
      @has_standings(name, shown)
    }
  }

  // A final board never changes.
  claim every name: Text, shown: Standings {
    if (old self).has_standings(name, shown) and shown.stage == :final {
      @has_standings(name, shown)
    }
  }

  // Winners are only sealed on a board that was final already, so no other board escapes a ruling.
  claim every name, now in @boards {
    if now.sealed_winners is some(winners) {
      (old @boards).get(name) is some(was) and was.is_won_by(old @verdicts, old @rulings, winners)
    }
  }

  // A ruling comes into force just by being made, and ends just by being lifted.
  claim every target: Target {
    had = (old @rulings).against(target)
    @rulings.against(target)
      == if is_new and change is :exclude(id, named) and named == target {
        had + [id]
      } else if is_new and change is :lift(id) {
        had.filter(other => other != id)
      } else {
        had
      }
  }

  match change {
    :open(name, prizes) => @open(name, prizes)
    :submit(submission) => @submit(submission)
    :close(name) => @close(name)
    :judge(run, verdict) => @judge(run, verdict)
    :exclude(id, target) => @make_ruling(id, target)
    :lift(id) => @lift(id)
    :raise(name, prizes) => @raise(name, prizes)
  }
}

// The contest that `apply` would leave, or none if it would refuse. Claims use this, since they
// can't edit a value.
pub fn Contest.after(self, change: Change) -> Contest? {
  var next = copy self
  _ = next.apply(change) catch _ { return none }
  next
}

pub spec fn Contest.after_all(self, changes: [Change]) -> Contest? {
  last = changes.last() else return self
  earlier = try @after_all(changes[..changes.size - 1])
  earlier.after(last)
}

pub proof fn Contest.accepts_each_prefix(self, changes: [Change]) {
  require @after_all(changes) is not none
  claim every count in 0..=changes.size { @after_all(changes[..count]) is not none }

  if changes.size > 0 { @accepts_each_prefix(changes[..changes.size - 1]) }
}

// Making the `changes` to `start`, in order, gives exactly this contest, down to each run's number.
pub spec fn Contest.follows_from(self, start: Contest, changes: [Change]) -> Bool {
  start.after_all(changes) is some(rebuilt) and identical(rebuilt, self)
}

fn Contest.open(edit self, name: Text, prizes: Prizes) -> Effect {
  claim @reflects_all_of(old self)
  claim every key, was in old @boards { @boards.get(key) is some(now) and identical(now, was) }
  claim every key, now in @boards {
    (old @boards).has(key) or (key == name and now.facts() == Facts { prizes })
  }

  if @boards.get(name) is some(existing) {
    if not existing.has_had(prizes) { fail Refusal.other_prizes(existing.prizes) }
    return :repeat
  }

  @boards[name] = Board.new(prizes)
  :changed
}

fn Contest.raise(edit self, name: Text, prizes: Prizes) -> Effect {
  spec is_new = (old self).is_ready_for(:raise(name, prizes))
  claim @reflects_all_of(old self)
  claim succeeds == (old self).accepts(:raise(name, prizes))
  claim if succeeds { (result == :changed) == is_new }
  claim if not is_new { identical(self, old self) }
  claim identical(self, Contest { ..old self, boards: @boards })
  claim every key, _ in @boards { (old @boards).has(key) }
  claim every key, was in old @boards {
    @boards.get(key) is some(now)
      and if is_new and key == name {
        now.facts() == was.facts().with_prizes(prizes)
      } else {
        identical(now, was)
      }
  }

  claim every key: Text, shown: Standings {
    if (old self).has_standings(key, shown) and (shown.stage == :final or key != name) {
      @has_standings(key, shown)
    }
  }

  // Adding prizes never costs anyone their place, or changes the order of those who have one.
  claim every had: Standings, shown: Standings {
    if is_new and (old self).has_standings(name, had) and @has_standings(name, shown) {
      shown.extends(had)
    }
  }

  edit named = @boards.get(name) else fail Refusal.unknown_board(name)
  if named.has_had(prizes) { return :repeat }
  if prizes < named.prizes { fail Refusal.has_more_prizes(named.prizes) }
  if not named.can_raise(@verdicts, @rulings) { fail Refusal.final_board }
  named.raise(prizes)
  proof @standings_survive_raise(old self, name)
  :changed
}

// A raise leaves final boards and all other boards alone, and only adds places to its own.
proof fn Contest.standings_survive_raise(self, earlier: Contest, raised: Text) {
  require identical(@verdicts, earlier.verdicts), identical(@rulings, earlier.rulings)
  require every name, was in earlier.boards {
    @boards.get(name) is some(now)
      and if name == raised {
        now.prizes > was.prizes
          and now.facts() == was.facts().with_prizes(now.prizes)
          and was.is_raisable(@verdicts, @rulings)
      } else {
        identical(now, was)
      }
  }

  claim every name: Text, shown: Standings {
    if earlier.has_standings(name, shown) and (shown.stage == :final or name != raised) {
      @has_standings(name, shown)
    }
  } by {
    if name == raised {
      @boards[name].raise_keeps_final_standings(earlier.boards[name], @verdicts, @rulings, shown)
    }
  }

  claim every had: Standings, shown: Standings {
    if earlier.has_standings(raised, had) and @has_standings(raised, shown) { shown.extends(had) }
  } by {
    @boards[raised].raise_keeps_places(earlier.boards[raised], @verdicts, @rulings, had, shown)
  }
}

fn Contest.submit(edit self, submission: Submission) -> Effect {
  spec is_new = (old self).is_ready_for(:submit(submission))
  claim @reflects_all_of(old self)
  claim succeeds == (old self).accepts(:submit(submission))
  claim if succeeds {
    (result == :changed) == is_new and @reflects(:submit(submission))
  }

  claim if not is_new { identical(self, old self) }
  claim every id, accepted in old @runs { @runs.get(id) == accepted }

  // The run counts on those of its boards that are still open, and on no others.
  claim if succeeds and result == :changed {
    entry = Entry { number: (old @runs).size, run: Frozen.of(submission.run) }
    every name, was in old @boards {
      @boards.get(name) is some(now)
        and if submission.boards.has(name) and not was.is_closed {
          now.facts() == was.facts().with_entry(entry)
        } else {
          identical(now, was)
        }
    }
  }

  claim every name, now in @boards {
    (old @boards).get(name) is some(was) and every entry in now.entries() {
      was.entries().has(entry)
        or (submission.run == entry.run.value and submission.boards.has(name))
    }
  }

  Submission { run, boards: names } = submission
  if @runs.get(run.id) is some(earlier) {
    if earlier.entry.run.value != run or earlier.boards != names { fail Refusal.id_taken }
    return :repeat
  }

  for name in names {
    if not @boards.has(name) { fail Refusal.unknown_board(name) }
  }

  if names.all(name => @boards[name].is_closed) { fail Refusal.no_open_board }

  entry = Entry { number: @runs.size, run: Frozen.of(run) }
  enter_on_open_boards(edit @boards, names, entry, @verdicts, @rulings)
  @runs[run.id] = Accepted { entry, boards: names }

  // The run's id is new, so the entries that were there before still have their own runs.
  prove every name, now in @boards {
    (old @boards).get(name) is some(was) and every other in now.entries() {
      (other == entry and names.has(name)) or (was.entries().has(other) and other.run.id != run.id)
    }
  }

  @entries_by_player.get_or_insert(run.player, []).push(entry)
  :changed
}

fn enter_on_open_boards(
  edit boards: Map<Text, Board>,
  names: [Text],
  entry: Entry,
  verdicts: Verdicts,
  rulings: Rulings,
) {
  proved require every _, each in boards { each.is_in_step(verdicts, rulings) }
  proved require not verdicts.has(entry.run.id) and not rulings.is_struck(entry.run.id)
  proved require every _, each in boards {
    every other in each.entries() { other.number < entry.number and other.run.id != entry.run.id }
  }

  claim every name, now in boards { (old boards).has(name) and now.is_in_step(verdicts, rulings) }
  claim every name, was in old boards {
    boards.get(name) is some(now)
      and if names.has(name) and not was.is_closed {
        now.facts() == was.facts().with_entry(entry)
      } else {
        identical(now, was)
      }
  }

  for at, name in names {
    invariant every key, now in boards {
      (old boards).has(key) and now.is_in_step(verdicts, rulings)
    }

    invariant every key, was in old boards {
      boards.get(key) is some(now)
        and if names[..at].has(key) and not was.is_closed {
          now.facts() == was.facts().with_entry(entry)
        } else {
          identical(now, was)
        }
    }

    if names[..at].has(name) { continue }
    edit named = boards[name]
    if not named.is_closed { named.enter(entry, verdicts, rulings) }
  }
}

fn Contest.close(edit self, name: Text) -> Effect {
  claim @reflects_all_of(old self)
  claim every key, _ in @boards { (old @boards).has(key) }
  claim every key, was in old @boards {
    @boards.get(key) is some(now)
      and if key == name {
        now.facts() == Facts { ..was.facts(), is_closed: true }
      } else {
        identical(now, was)
      }
  }

  edit named = @boards.get(name) else fail Refusal.unknown_board(name)
  if named.is_closed { return :repeat }
  named.close()
  :changed
}

fn Contest.judge(edit self, run: Text, verdict: Verdict) -> Effect {
  claim @reflects_all_of(old self)
  claim have_same_facts(@boards, old @boards)
  claim every name: Text, shown: Standings {
    if (old self).has_standings(name, shown)
        and (shown.stage == :final or not (old self).may_affect(:judge(run, verdict), name)) {
      @has_standings(name, shown)
    }
  }

  accepted = @runs.get(run) else fail Refusal.unknown_run(run)
  if @verdicts.has(run) { return :repeat }
  @verdicts.record(run, verdict)
  review(edit @boards, accepted.boards, :run(run), @runs, @verdicts, @rulings)
  proof @standings_survive_verdict(old self, run, verdict)
  :changed
}

// Has the named boards catch up with a change to the target's verdict or rulings.
fn review(
  edit boards: Map<Text, Board>,
  names: [Text],
  target: Target,
  runs: Map<Text, Accepted>,
  verdicts: Verdicts,
  rulings: Rulings,
) {
  proved require every name, each in boards {
    each.is_in_step_but_for(target, verdicts, rulings)
      and (names.has(name) or each.is_in_step(verdicts, rulings))
  }

  proved require every id, accepted in runs { accepted.entry.run.id == id }
  proved require every _, each in boards {
    every entry in each.entries() { runs.get(entry.run.id)?.entry == entry }
  }

  claim have_same_facts(boards, old boards)
  claim every _, now in boards { now.is_in_step(verdicts, rulings) }

  for at, name in names {
    invariant have_same_facts(boards, old boards)
    invariant every key, now in boards {
      now.is_in_step_but_for(target, verdicts, rulings)
        and (names[at..].has(key) or now.is_in_step(verdicts, rulings))
    }

    match target {
      :player(player) => boards[name].review_player(player, verdicts, rulings)
      :run(id) => boards[name].review_run(runs[id].entry, verdicts, rulings)
    }
  }
}

pub spec fn have_same_facts(boards: Map<Text, Board>, earlier: Map<Text, Board>) -> Bool {
  (every name, _ in boards { earlier.has(name) })
    and every name, was in earlier { boards.get(name) is some(now) and now.facts() == was.facts() }
}

// A verdict leaves final boards alone, and those that its run didn't name.
proof fn Contest.standings_survive_verdict(self, earlier: Contest, run: Text, verdict: Verdict) {
  require have_same_facts(@boards, earlier.boards), identical(@rulings, earlier.rulings)
  require @verdicts.are_after(earlier.verdicts, run, verdict)
  claim every name: Text, shown: Standings {
    if earlier.has_standings(name, shown)
        and (shown.stage == :final or not earlier.may_affect(:judge(run, verdict), name)) {
      @has_standings(name, shown)
    }
  } by {
    prove every place in shown.places { @boards[name].entries().has(place.entry) }
  }
}

fn Contest.make_ruling(edit self, id: Text, target: Target) -> Effect {
  claim @reflects_all_of(old self)
  claim if succeeds and result == :changed {
    @follows_ruling(old self, target)
  } else {
    identical(self, old self)
  }

  if @rulings.targets.get(id) is some(earlier) {
    if earlier != target { fail Refusal.ruling_id_taken }
    return :repeat
  }

  if target is :run(run) and not @runs.has(run) { fail Refusal.unknown_run(run) }
  @change_ruling(:make, id, target)
  :changed
}

fn Contest.lift(edit self, id: Text) -> Effect {
  claim @reflects_all_of(old self)
  claim if succeeds and result == :changed {
    @rulings.targets.get(id) is some(target) and @follows_ruling(old self, target)
  } else {
    identical(self, old self)
  }

  target = @rulings.targets.get(id) else fail Refusal.unknown_ruling(id)
  if not @rulings.can_lift(id) { return :repeat }
  @change_ruling(:lift, id, target)
  :changed
}

type RulingAction = make | lift

// The order matters. Final boards are sealed while they still show their winners, and the boards
// can only catch up once the rulings have changed.
fn Contest.change_ruling(edit self, action: RulingAction, id: Text, target: Target) {
  proved require match action {
    :make => @is_ready_for(:exclude(id, target))
    :lift => @is_ready_for(:lift(id)) and @rulings.targets.get(id) == target
  }

  claim identical(self, Contest { ..old self, boards: @boards, rulings: @rulings })
  claim @follows_ruling(old self, target)

  names = @seal_final_boards(target)
  match action {
    :make => @rulings.add(id, target)
    :lift => @rulings.lift(id)
  }

  prove @rulings.differ_only_on(target, old @rulings)
  prove every name, each in @boards {
    each.is_in_step_but_for(target, @verdicts, @rulings)
      and (names.has(name) or each.is_in_step(@verdicts, @rulings))
  } by {
    each.falls_behind_only_on(target, @verdicts, old @rulings, @rulings)
  }

  review(edit @boards, names, target, @runs, @verdicts, @rulings)
  proof @standings_survive_ruling(old self, target)
}

// Returns the boards where the target's player has a run, having sealed those that are final.
fn Contest.seal_final_boards(edit self, target: Target) -> List<Text> {
  claim every name: Text { result.has(name) == (old self).has_player_of(target, name) }
  claim identical(self, Contest { ..old self, boards: @boards })
  claim @is_sealed_from(old self, target)

  names = @boards_with_player_of(target)
  for at, name in names {
    invariant every key, now in @boards {
      (old @boards).has(key) and now.is_in_step(@verdicts, @rulings)
    }

    invariant every key, was in old @boards {
      @boards.get(key) is some(now)
        and if names[..at].has(key) {
          now.is_sealed_from(was, @verdicts, @rulings)
        } else {
          identical(now, was)
        }
    }

    @boards[name].seal_if_final(@verdicts, @rulings)
  }

  names
}

// The boards are the `earlier` ones, sealed where they were final and the target's player has a
// run.
spec fn Contest.is_sealed_from(self, earlier: Contest, target: Target) -> Bool {
  (every name, _ in @boards { earlier.boards.has(name) }) and every name, was in earlier.boards {
    @boards.get(name) is some(now)
      and if earlier.has_player_of(target, name) {
        now.is_sealed_from(was, earlier.verdicts, earlier.rulings)
      } else {
        now.facts() == was.facts()
      }
  }
}

// A change to the rulings against a target leaves final boards alone, and those without its player.
spec fn Contest.follows_ruling(self, earlier: Contest, target: Target) -> Bool {
  @is_sealed_from(earlier, target) and every name: Text, shown: Standings {
    if earlier.has_standings(name, shown)
        and (shown.stage == :final or not earlier.has_player_of(target, name)) {
      @has_standings(name, shown)
    }
  }
}

proof fn Contest.standings_survive_ruling(self, earlier: Contest, target: Target) {
  require @is_sealed_from(earlier, target), identical(@verdicts, earlier.verdicts)
  require @rulings.differ_only_on(target, earlier.rulings)
  claim @follows_ruling(earlier, target)

  prove every name: Text, shown: Standings {
    if earlier.has_standings(name, shown)
        and (shown.stage == :final or not earlier.has_player_of(target, name)) {
      @has_standings(name, shown)
    }
  } by {
    was = earlier.boards[name]
    if earlier.has_player_of(target, name) {
      @boards[name].sealed_standings_stay(was, @verdicts, earlier.rulings, @rulings, shown)
    } else {
      was.standings_ignore_other_rulings(@verdicts, earlier.rulings, @rulings, shown)
    }
  }
}

// Returns the boards where the target's player has a run, in order of opening. So for a strike, the
// struck run needn't be on each of them.
fn Contest.boards_with_player_of(self, target: Target) -> List<Text> {
  claim every name: Text { result.has(name) == @has_player_of(target, name) }

  player = match target {
    :player(banned) => banned
    :run(run) => @runs[run].entry.run.player
  }

  @boards.filter_map((name, each) => if each.has_player(player) { name } else { none })
}

spec fn Contest.has_player_of(self, target: Target, name: Text) -> Bool {
  @boards.get(name) is some(named) and match target {
    :player(player) => named.has_player(player)
    :run(run) => @runs.get(run) is some(accepted) and named.has_player(accepted.entry.run.player)
  }
}

pub spec fn Contest.has_standings(self, name: Text, shown: Standings) -> Bool {
  opaque
  @boards.get(name) is some(named) and named.has_standings(@verdicts, @rulings, shown)
}

// The run is in a prize position on that board, and has no verdict.
pub spec fn Contest.needs_check(self, run: Run, name: Text) -> Bool {
  opaque
  any shown: Standings {
    @has_standings(name, shown)
      and not @verdicts.has(run.id)
      and any place in shown.places { place.entry.run.value == run }
  }
}

pub spec fn Contest.is_worth_checking(self, run: Run) -> Bool {
  any name, _ in @boards { @needs_check(run, name) }
}

pub proof fn Contest.standings_tell_what_needs_a_check(self, name: Text, shown: Standings) {
  require @has_standings(name, shown)
  claim every run: Run { @needs_check(run, name) == shown.has_unverified(run) }

  prove every other: Standings {
    if @has_standings(name, other) { other == shown }
  } by {
    @boards[name].standings_are_unique(@verdicts, @rulings, other, shown)
  }
}

pub fn Contest.standings(self, name: Str) -> Standings {
  claim @has_standings(name, result)

  @boards[name].standings(@verdicts, @rulings)
}

// Returns the boards that an accepted run named and doesn't count on, since they had closed. Each
// is listed once, where it was first named.
pub fn Contest.boards_missed_by(self, run: Str) -> List<Text> {
  accepted = @runs[run]
  Set.of(accepted.boards.filter(name => not @boards[name].has(accepted.entry))).keys()
}

// Returns the final boards where the player or run holds a prize, in order of opening.
pub fn Contest.boards_won_by(self, target: Target) -> List<Text> {
  @boards_with_player_of(target).filter(name => {
    @boards[name].winners(@verdicts, @rulings) is some(winners)
      and winners.any(winner => target.covers(winner.run.value))
  })
}

// What's known of a player. `bans` and `strikes` are the ids of the rulings in force, oldest first.
pub data History { player: Text, bans: List<Text>, runs: List<PastRun> }
pub data PastRun { entry: Entry, verdict: Verdict?, strikes: List<Text> }

pub fn Contest.history_of(self, player: Text) -> History {
  entries = @entries_by_player.get(player) else []
  runs = entries.map(entry => PastRun {
    entry,
    verdict: @verdicts.get(entry.run.id),
    strikes: @rulings.ids_against(:run(entry.run.id)),
  })

  History { player, bans: @rulings.ids_against(:player(player)), runs }
}

// `apply` proves that a change leaves the standings of every other board as they were.
pub spec fn Contest.may_affect(self, change: Change, name: Text) -> Bool {
  match change {
    :open(named, _) | :raise(named, _) | :close(named) => named == name
    :submit(sent) => sent.boards.has(name)
    :judge(run, _) => @runs.get(run) is some(accepted) and accepted.boards.has(name)
    :exclude(_, target) => @has_player_of(target, name)
    :lift(id) => @rulings.targets.get(id) is some(target) and @has_player_of(target, name)
  }
}

// Returns the boards whose standings may be different after this change has been applied.
pub fn Contest.boards_affected_by(self, change: Change) -> List<Text> {
  claim every name: Text { result.has(name) == @may_affect(change, name) }

  match change {
    :open(name, _) | :raise(name, _) | :close(name) => [name]
    :submit(submission) => submission.boards
    :judge(run, _) => @runs[run].boards
    :exclude(_, target) => @boards_with_player_of(target)
    :lift(id) => @boards_with_player_of(@rulings.targets[id])
  }
}
