// Takes in lines and verdicts, and works out what to publish and what to check. It uses no ports.
import ./board { Standings }
import ./contest { Change, Contest }
import ./protocol
import ./ranking { Run }
import ./schedule { Need }
import ./verdicts { Verdict }

pub type Desk {
  pub readonly contest: Contest,
  lines_read: Int = 0,
  // Each board's standings, as of the last report.
  pub readonly published: Map<Text, Standings> = Map(),
  // The contest, as of the last report.
  pub readonly reported: ProofOnly<Contest>,
  // The rest is what has happened since then.
  affected_boards: Set<Text>,
  changes: List<Change> = [],
  replies: Text = "",
}
  // The changes that are waiting to be saved account for all that has happened to the contest.
  claim @contest.follows_from(@reported, @changes)
  claim every method except [take_report] {
    identical(@reported, old @reported) and identical(@published, old @published)
  }
  // A verdict has one way in, and the worker only uses that for what a checker said.
  claim every method except [receive_verdict, apply] {
    identical(@contest.verdicts, old @contest.verdicts)
  }
  // No change goes unnoticed: if a board's standings are out of date, the next report looks at it.
  claim every name, _ in @contest.boards { @affected_boards.has(name) or @is_published(name) }
  claim every name, _ in @published { @contest.boards.has(name) }

// The replies and standings tell the world about `changes`, so those have to be saved first.
pub data Report { changes: List<Change>, replies: Text, standings: Map<Text, Standings> }

pub fn Report.text(self) -> Text {
  claim result
    == @replies
      + @standings.entry_list().flat_map(each => protocol.standings(each.key, each.value).bytes)

  var text = @replies
  for name, shown in @standings { text += protocol.standings(name, shown) }
  text
}

spec fn Desk.is_published(self, name: Text) -> Bool {
  @published.get(name) is some(shown) and @contest.has_standings(name, shown)
}

// The standings last published for each board are its present ones.
pub spec fn Desk.is_up_to_date(self) -> Bool {
  every name, _ in @contest.boards { @is_published(name) }
}

// The first report has every board, since the last run may have been killed before it could tell.
pub fn Desk.new(take restored: Contest) -> Desk {
  claim identical(result.contest, old restored) and identical(result.reported, old restored)

  affected_boards = Set.of(restored.boards.keys())
  Desk { reported: proof_only(restored), contest: restored, affected_boards }
}

pub fn Desk.receive_line(edit self, line: [u8]) {
  spec is_blank = line.trim().is_empty()
  claim @lines_read == old @lines_read + 1
  claim if is_blank {
    identical(@contest, old @contest) and @replies == old @replies
  }

  // Any other line gets one reply, which answers it, or says whether its change has been made.
  claim if not is_blank {
    if protocol.read_command(line) returns :ask(player) {
      identical(@contest, old @contest)
        and @replies == old @replies + protocol.history(@lines_read, @contest.history_of(player))
    } else if protocol.read_command(line) returns :change(change)
        and (old @contest).accepts(change) {
      @contest.follows_from(old @contest, [change]) and any late_for: List<Text> {
        @replies == old @replies + protocol.accepted(@lines_read, late_for)
      }
    } else {
      identical(@contest, old @contest) and any reason: Text {
        @replies == old @replies + protocol.refused(@lines_read, reason)
      }
    }
  }

  @lines_read += 1
  if line.trim().is_empty() { return }

  command = protocol.read_command(line) catch e { return @refuse("{e}") }
  match command {
    :change(change) => @receive_change(change)
    :ask(player) => @replies += protocol.history(@lines_read, @contest.history_of(player))
  }
}

fn Desk.receive_change(edit self, change: Change) {
  proved require change is not :judge(_, _)

  @apply(change) catch e { return @refuse("{e}") }

  // A run is late for the boards that had closed, and a ruling for those that its target has won.
  late_for: List<Text> = match change {
    :submit(submission) => @contest.boards_missed_by(submission.run.id)
    :exclude(_, target) => @contest.boards_won_by(target)
    :open(_, _) | :raise(_, _) | :close(_) | :judge(_, _) | :lift(_) => []
  }

  @replies += protocol.accepted(@lines_read, late_for)
}

pub fn Desk.receive_verdict(edit self, run: Str, verdict: Verdict) {
  claim @contest.verdicts.are_after(old @contest.verdicts, run, verdict)
  claim contest.have_same_facts(@contest.boards, old @contest.boards)
  claim @replies == old @replies and @lines_read == old @lines_read

  @apply(:judge(run, verdict)) catch _ { panic("only accepted runs are checked") }
}

pub fn Desk.announce_stuck(edit self, run: Str, player: Str) {
  claim identical(@contest, old @contest)
  claim @replies == old @replies + protocol.stuck(run, player)

  @replies += protocol.stuck(run, player)
}

fn Desk.refuse(edit self, reason: Str) { @replies += protocol.refused(@lines_read, reason) }

fn Desk.apply(edit self, change: Change) {
  if @contest.apply(change) is :repeat { return }
  @affected_boards.extend(@contest.boards_affected_by(change))
  @changes.push(change)
}

// Returns what has happened since the last report.
pub fn Desk.take_report(edit self) -> Report {
  claim @is_up_to_date() and identical(@contest, old @contest)
  claim @contest.follows_from(old @reported, result.changes) and identical(@reported, @contest)
  claim result.replies == old @replies and @replies.is_empty()

  // Standings only count as published by being in a report, and only those that have changed are.
  claim every name: Text {
    if result.standings.get(name) is some(shown) {
      @published.get(name) == shown and (old @published).get(name) != shown
    } else {
      @published.get(name) == (old @published).get(name)
    }
  }

  changed = @changed_standings()
  for name, current in changed {
    invariant every other: Text {
      @published.get(other)
        == if changed.has(other) and not _rest.has(other) {
          changed.get(other)
        } else {
          (old @published).get(other)
        }
    }

    @published[name] = current
  }

  @affected_boards = Set()
  @reported = proof_only(@contest)
  Report {
    changes: replace(edit @changes, []),
    replies: replace(edit @replies, ""),
    standings: changed,
  }
}

fn Desk.changed_standings(self) -> Map<Text, Standings> {
  claim every name, _ in @contest.boards { result.has(name) or @is_published(name) }
  claim every name, shown in result {
    @contest.has_standings(name, shown) and @published.get(name) != shown
  }

  var changed = Map<Text, Standings>()
  for name in @affected_boards {
    invariant every other in @affected_boards {
      _rest.has(other) or changed.has(other) or @is_published(other)
    }

    current = @contest.standings(name)
    if @published.get(name) != current { changed[name] = current }
  }

  changed
}

// Returns the unchecked runs in the last report's prize positions. No other run is worth a check,
// since it can only win if one of these proves false.
pub fn Desk.needs(self) -> List<Need> {
  proved require @is_up_to_date()
  claim every need in result {
    any name, each in @contest.boards {
      @contest.needs_check(need.run.value, name) and need.is_board_closed == each.is_closed
    }
  }

  claim every name, each in @contest.boards {
    every run: Run {
      if @contest.needs_check(run, name) {
        any need in result {
          need.run.value == run and need.is_board_closed == each.is_closed
        }
      }
    }
  }

  prove every name, shown in @published {
    @contest.has_standings(name, shown)
      and (shown.stage == :open) == not @contest.boards[name].is_closed
      and (shown.stage != :final or every place in shown.places { place.is_verified })
  }

  prove every name, shown in @published {
    every run: Run { @contest.needs_check(run, name) == shown.has_unverified(run) }
  } by {
    @contest.standings_tell_what_needs_a_check(name, shown)
  }

  unverified_places(@published)
}

fn unverified_places(published: Map<Text, Standings>) -> List<Need> {
  claim every need in result {
    any _, shown in published {
      shown.has_unverified(need.run.value) and need.is_board_closed == (shown.stage == :closed)
    }
  }

  claim every _, shown in published {
    every place in shown.places {
      place.is_verified
        or shown.stage == :final
        or result.has(Need { run: place.entry.run, is_board_closed: shown.stage == :closed })
    }
  }

  var needs = List<Need>()
  for _, standings in published {
    if standings.stage is :final { continue }
    for place in standings.places {
      if place.is_verified { continue }
      needs.push(Need { run: place.entry.run, is_board_closed: standings.stage is :closed })
    }
  }

  needs
}
