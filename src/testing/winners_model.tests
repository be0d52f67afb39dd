// A plain model of the winners that a story should end with. It checks every run, so it knows
// nothing of the order of checks, and it has no rulings. It shares no code with the worker.
import ./lines { Exchange }
import ./story { Attempt }
import ./world { BoardName }

data Entrant { id: Text, attempt: Attempt }
data ModelBoard { prizes: Int, is_open: Bool = true, runs: List<Entrant> = [] }

pub type WinnersModel { boards: Map<BoardName, ModelBoard> = Map(), sent: List<Exchange> = [] }

pub fn WinnersModel.new() -> WinnersModel { WinnersModel {} }

fn WinnersModel.remember(edit self, line: Text, reply: Text) -> Exchange {
  @sent.push(Exchange { line, reply })
  Exchange { line, reply }
}

pub fn WinnersModel.open(edit self, name: BoardName, prizes: Int) -> Exchange {
  @boards[name] = ModelBoard { prizes }
  @remember(lines.open(name.name, prizes), "accepted")
}

// Whether a closed board takes a new total depends on how far its checks have got, so it's only
// sent the one that it has.
pub fn WinnersModel.raise(edit self, name: BoardName) -> Exchange {
  if @boards[name].is_open { @boards[name].prizes += 1 }
  @remember(lines.raise(name.name, @boards[name].prizes), "accepted")
}

pub fn WinnersModel.close(edit self, name: BoardName) -> Exchange {
  @boards[name].is_open = false
  @remember(lines.close(name.name), "accepted")
}

pub fn WinnersModel.submit(edit self, attempt: Attempt) -> Exchange {
  id = "r{@sent.size}"
  named = BoardName.all.filter(name => not attempt.skips.has(name))
  var reply = "accepted", counts = false
  for name in named {
    if @boards[name].is_open {
      @boards[name].runs.push(Entrant { id, attempt })
      counts = true
    } else {
      reply += " late for {name.name}"
    }
  }

  verdict = if attempt.is_genuine { "genuine" } else { "false" }
  script = if attempt.crashes_first { "crash {verdict}" } else { "{verdict}" }
  boards = named.map(name => name.name).join(" ")
  line = lines.submit(id, "p{attempt.player}", attempt.score, boards, script)
  @remember(line, if counts { reply } else { "refused" })
}

// A line that's sent again gets the reply that it first got, and changes nothing.
pub fn WinnersModel.earlier_line(self, choice: Int) -> Exchange { @sent[choice % @sent.size] }

// The spec's winners: check every run, and keep each player's first in order of score.
pub fn WinnersModel.standings(self, name: BoardName) -> Text {
  board = @boards[name]
  var summary = "{name.name} {if board.is_open { "open" } else { "final" }}:", winners = Set<Int>()
  for score in reverse 1..4 {
    for run in board.runs {
      if run.attempt.score == score
          and run.attempt.is_genuine
          and winners.size < board.prizes
          and winners.add(run.attempt.player) {
        summary += " {run.id}"
      }
    }
  }

  summary
}
