// The organizers' bans and strikes, by ruling id.
import ./ranking { Run }

// A ruling against a player is a ban, and one against a run is a strike.
pub type Target = player(Text) | run(Text)

pub fn Target.covers(self, run: Run) -> Bool {
  claim result == (self == :player(run.player) or self == :run(run.id))

  match self {
    :player(player) => run.player == player
    :run(id) => run.id == id
  }
}

// The ids of all the rulings against one target, oldest first. A lift only has to find its id in
// the set, however many there are.
type Docket { ids: List<Text> = [], in_force: Set<Text> = Set() }
  claim every id in @in_force { @ids.has(id) }

fn Docket.ids_in_force(self) -> List<Text> { @ids.filter(id => @in_force.has(id)) }

fn Docket.add(edit self, id: Text) {
  proved require not @ids.has(id)
  claim @ids == old @ids + [id] and @ids_in_force() == (old self).ids_in_force() + [id]

  @ids.push(id)
  @in_force.add(id)
  proof filter_join(old @ids, [id], other => @in_force.has(other))
}

fn Docket.lift(edit self, id: Text) {
  claim @ids == old @ids
    and @ids_in_force() == (old self).ids_in_force().filter(other => other != id)

  @in_force.swap_remove(id)
  proof filter_twice(@ids, old @in_force, @in_force, id)
}

proof fn filter_twice(ids: [Text], had: Set<Text>, left: Set<Text>, gone: Text) {
  require every id: Text { left.has(id) == (had.has(id) and id != gone) }
  claim ids.filter(id => left.has(id)) == ids.filter(id => had.has(id)).filter(id => id != gone)

  if ids.size > 0 { filter_twice(ids[..ids.size - 1], had, left, gone) }
}

pub type Rulings {
  // Lifted rulings stay here, so that sending one again can't bring it back.
  pub readonly targets: Map<Text, Target> = Map(),
  dockets: Map<Target, Docket> = Map(),
}
  claim every target, docket in @dockets {
    every id in docket.ids { @targets.get(id) == target }
  }

pub fn Rulings.new() -> Rulings {
  claim result.targets.is_empty()

  Rulings {}
}

// The ids of the rulings in force against the target, oldest first.
pub spec fn Rulings.against(self, target: Target) -> [Text] {
  @dockets.get(target)?.ids_in_force() else []
}

pub spec fn Rulings.is_in_force(self, id: Text) -> Bool {
  @targets.get(id) is some(target) and @against(target).has(id)
}

pub spec fn Rulings.excludes(self, run: Run) -> Bool {
  not @against(:player(run.player)).is_empty() or not @against(:run(run.id)).is_empty()
}

pub spec fn Rulings.differ_only_on(self, target: Target, earlier: Rulings) -> Bool {
  every other: Target { other == target or @against(other) == earlier.against(other) }
}

// A run is excluded just while some ruling that's in force names it or its player.
pub proof fn Rulings.only_those_in_force_exclude(self, run: Run) {
  claim @excludes(run) == any id, target in @targets { @is_in_force(id) and target.covers(run) }
}

pub fn Rulings.ids_against(self, target: Target) -> List<Text> {
  claim result == @against(target)

  @dockets.get(target)?.ids_in_force() else []
}

pub fn Rulings.can_lift(self, id: Text) -> Bool {
  claim result == @is_in_force(id)

  target = @targets.get(id) else return false
  @dockets.get(target) is some(docket) and docket.in_force.has(id)
}

pub fn Rulings.has_any_against(self, target: Target) -> Bool {
  claim result == not @against(target).is_empty()

  @dockets.get(target) is some(docket) and not docket.in_force.is_empty()
}

pub fn Rulings.is_banned(self, player: Str) -> Bool {
  claim result == not @against(:player(player)).is_empty()

  @has_any_against(:player(player))
}

pub fn Rulings.is_struck(self, run: Str) -> Bool {
  claim result == not @against(:run(run)).is_empty()

  @has_any_against(:run(run))
}

pub fn Rulings.is_excluded(self, run: Run) -> Bool {
  claim result == @excludes(run)

  @is_banned(run.player) or @is_struck(run.id)
}

pub fn Rulings.add(edit self, id: Text, target: Target) {
  proved require not @targets.has(id)
  claim every other: Text {
    @targets.get(other) == if other == id { some(target) } else { (old @targets).get(other) }
  }

  claim @against(target) == (old self).against(target) + [id]
  claim @differ_only_on(target, old self)

  @targets[id] = target
  @dockets.get_or_insert(target, Docket {}).add(id)
}

pub fn Rulings.lift(edit self, id: Text) {
  proved require @is_in_force(id)
  claim identical(@targets, old @targets)
  claim every target: Target {
    @against(target) == (old self).against(target).filter(other => other != id)
  }

  claim @differ_only_on(@targets[id], old self)

  @dockets[@targets[id]].lift(id)
}

test "a player stays banned until each of their bans is lifted" {
  var rulings = Rulings.new()
  rulings.add("c1", :player("Minh"))
  rulings.add("c2", :player("Minh"))
  rulings.lift("c1")
  expect rulings.is_banned("Minh") and rulings.ids_against(:player("Minh")) == ["c2"]

  rulings.lift("c2")
  expect not rulings.is_banned("Minh")
}

test "a player and a run that share an id are ruled on apart" {
  var rulings = Rulings.new()
  rulings.add("c1", :run("x"))
  expect rulings.is_struck("x") and not rulings.is_banned("x")

  rulings.add("c2", :player("x"))
  rulings.lift("c1")
  expect rulings.is_banned("x") and not rulings.is_struck("x")
}
