// What the checkers have found so far, by run id. A verdict holds for every board that has the run.

pub type Verdict = valid | invalid

pub type Verdicts {
  pub readonly verified: Set<Text> = Set(),
  pub readonly refuted: Set<Text> = Set(),
}
  claim every run in @verified { not @refuted.has(run) }

pub fn Verdicts.new() -> Verdicts {
  claim result.verified.is_empty() and result.refuted.is_empty()

  Verdicts {}
}

pub fn Verdicts.has(self, run: Str) -> Bool {
  // Other claims call this, so a slip here would otherwise change them too.
  claim result == (@verified.has(run) or @refuted.has(run))

  @verified.has(run) or @refuted.has(run)
}

pub fn Verdicts.get(self, run: Str) -> Verdict? {
  claim (result == Verdict.valid) == @verified.has(run)
  claim (result == Verdict.invalid) == @refuted.has(run)

  if @verified.has(run) { :valid } else if @refuted.has(run) { :invalid } else { none }
}

// These are the `earlier` verdicts, with this one added if it's the first on its run.
pub spec fn Verdicts.are_after(self, earlier: Verdicts, run: Text, verdict: Verdict) -> Bool {
  is_first = not earlier.verified.has(run) and not earlier.refuted.has(run)
  every id: Text {
    is_added = is_first and id == run
    @verified.has(id) == (earlier.verified.has(id) or (is_added and verdict == :valid))
      and @refuted.has(id) == (earlier.refuted.has(id) or (is_added and verdict == :invalid))
  }
}

// The first verdict on a run stands for good, since a prize may rest on it.
pub fn Verdicts.record(edit self, run: Text, verdict: Verdict) {
  claim @are_after(old self, run, verdict)

  if @has(run) { return }
  match verdict {
    :valid => @verified.add(run)
    :invalid => @refuted.add(run)
  }
}

pub spec fn Verdicts.include(self, earlier: Verdicts) -> Bool {
  (every run in earlier.verified { @verified.has(run) })
    and every run in earlier.refuted { @refuted.has(run) }
}

// Checking all the other runs could still show that `false_runs` are exactly the false ones.
pub spec fn Verdicts.allow(self, false_runs: Set<Text>) -> Bool {
  (every run in @refuted { false_runs.has(run) })
    and every run in @verified { not false_runs.has(run) }
}

test "a second verdict on a run changes nothing" {
  var verdicts = Verdicts.new()
  verdicts.record("a", :valid)
  verdicts.record("b", :invalid)
  verdicts.record("a", :invalid)
  verdicts.record("b", :valid)
  expect verdicts.verified.keys() == ["a"] and verdicts.refuted.keys() == ["b"]
}
