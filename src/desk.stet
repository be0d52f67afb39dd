// Takes in lines and works out what to publish. It uses no ports, and leaves those to the worker.
import ./board { Standings }
import ./contest { Change, Contest }
import ./protocol

pub type Desk {
  contest: Contest,
  lines_read: Int = 0,
  // Each board's standings, as of the last report.
  published: Map<Text, Standings> = Map(),
  // The rest is what has happened since then.
  affected_boards: Set<Text>,
  replies: Text = "",
}

pub fn Desk.new() -> Desk { Desk { contest: Contest.new(), affected_boards: Set() } }

pub fn Desk.receive_line(edit self, line: [u8]) {
  @lines_read += 1
  if line.trim().is_empty() { return }

  change = protocol.read_change(line) catch e { return @refuse("{e}") }
  @apply(change) catch e { return @refuse("{e}") }

  missed: List<Text> = if change is :submit(submission) {
    @contest.boards_missed_by(submission.run.id)
  } else {
    []
  }

  @replies += protocol.accepted(@lines_read, missed)
}

fn Desk.refuse(edit self, reason: Str) { @replies += protocol.refused(@lines_read, reason) }

fn Desk.apply(edit self, change: Change) {
  if @contest.apply(change) is :repeat { return }
  @affected_boards.extend(@contest.boards_affected_by(change))
}

// Returns the replies since the last report, and then the standings that have changed.
pub fn Desk.take_report(edit self) -> Text {
  var report = replace(edit @replies, "")
  for name in replace(edit @affected_boards, Set()) {
    current = @contest.standings(name)
    if @published.get(name) == current { continue }
    report += protocol.standings(name, current)
    @published[name] = current
  }

  report
}
