// Takes in lines and verdicts, and works out what to publish and what to check. It uses no ports.
import ./board { Standings }
import ./contest { Change, Contest }
import ./protocol
import ./schedule { Need }
import ./verdicts { Verdict }

pub type Desk {
  contest: Contest,
  lines_read: Int = 0,
  // Each board's standings, as of the last report.
  published: Map<Text, Standings> = Map(),
  // The rest is what has happened since then.
  affected_boards: Set<Text>,
  replies: Text = "",
}

pub fn Desk.new() -> Desk { Desk { contest: Contest.new(), affected_boards: Set() } }

pub fn Desk.receive_line(edit self, line: [u8]) {
  @lines_read += 1
  if line.trim().is_empty() { return }

  change = protocol.read_change(line) catch e { return @refuse("{e}") }
  @apply(change) catch e { return @refuse("{e}") }

  missed: List<Text> = if change is :submit(submission) {
    @contest.boards_missed_by(submission.run.id)
  } else {
    []
  }

  @replies += protocol.accepted(@lines_read, missed)
}

pub fn Desk.receive_verdict(edit self, run: Str, verdict: Verdict) {
  @apply(:judge(run, verdict)) catch _ { panic("a verdict is never refused") }
}

fn Desk.refuse(edit self, reason: Str) { @replies += protocol.refused(@lines_read, reason) }

fn Desk.apply(edit self, change: Change) {
  if @contest.apply(change) is :repeat { return }
  @affected_boards.extend(@contest.boards_affected_by(change))
}

// Returns the replies since the last report, and then the standings that have changed.
pub fn Desk.take_report(edit self) -> Text {
  var report = replace(edit @replies, "")
  for name in replace(edit @affected_boards, Set()) {
    current = @contest.standings(name)
    if @published.get(name) == current { continue }
    report += protocol.standings(name, current)
    @published[name] = current
  }

  report
}

// Returns the unchecked runs in the last report's prize positions. No other run is worth a check,
// since it can only win if one of these proves false.
pub fn Desk.needs(self) -> List<Need> {
  var needs = List<Need>()
  for _, standings in @published {
    if standings.stage is :final { continue }
    for place in standings.places {
      if place.is_verified { continue }
      needs.push(Need { run: place.entry.run, is_board_closed: standings.stage is :closed })
    }
  }

  needs
}
