// Takes in lines and verdicts, and works out what to publish and what to check. It uses no ports.
import ./board { Standings }
import ./contest { Change, Contest }
import ./protocol
import ./schedule { Need }
import ./verdicts { Verdict }

pub type Desk {
  contest: Contest,
  lines_read: Int = 0,
  // Each board's standings, as of the last report.
  published: Map<Text, Standings> = Map(),
  // The rest is what has happened since then.
  affected_boards: Set<Text>,
  changes: List<Change> = [],
  replies: Text = "",
}

// `text` tells the world about `changes`, so they have to be saved before it's written.
pub data Report { changes: List<Change>, text: Text }

// The first report has every board, since the last run may have been killed before it could tell.
pub fn Desk.new(take restored: Contest) -> Desk {
  affected_boards = Set.of(restored.boards.keys())
  Desk { contest: restored, affected_boards }
}

pub fn Desk.receive_line(edit self, line: [u8]) {
  @lines_read += 1
  if line.trim().is_empty() { return }

  change = protocol.read_change(line) catch e { return @refuse("{e}") }
  @apply(change) catch e { return @refuse("{e}") }

  missed: List<Text> = if change is :submit(submission) {
    @contest.boards_missed_by(submission.run.id)
  } else {
    []
  }

  @replies += protocol.accepted(@lines_read, missed)
}

pub fn Desk.receive_verdict(edit self, run: Str, verdict: Verdict) {
  @apply(:judge(run, verdict)) catch _ { panic("only accepted runs are checked") }
}

fn Desk.refuse(edit self, reason: Str) { @replies += protocol.refused(@lines_read, reason) }

fn Desk.apply(edit self, change: Change) {
  if @contest.apply(change) is :repeat { return }
  @affected_boards.extend(@contest.boards_affected_by(change))
  @changes.push(change)
}

// The text has the replies since the last report, and then the standings that have changed.
pub fn Desk.take_report(edit self) -> Report {
  var text = replace(edit @replies, "")
  for name in replace(edit @affected_boards, Set()) {
    current = @contest.standings(name)
    if @published.get(name) == current { continue }
    text += protocol.standings(name, current)
    @published[name] = current
  }

  Report { changes: replace(edit @changes, []), text }
}

// Returns the unchecked runs in the last report's prize positions. No other run is worth a check,
// since it can only win if one of these proves false.
pub fn Desk.needs(self) -> List<Need> {
  var needs = List<Need>()
  for _, standings in @published {
    if standings.stage is :final { continue }
    for place in standings.places {
      if place.is_verified { continue }
      needs.push(Need { run: place.entry.run, is_board_closed: standings.stage is :closed })
    }
  }

  needs
}
