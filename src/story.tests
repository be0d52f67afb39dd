// Generated stories, and a plain model of what the worker should make of them. The model checks
// every run, and shares no code with the worker.
import ./lines

pub type BoardName = daily | regional | weekly

// The ranges are narrow so that players repeat and scores tie.
pub type Few = Int where 1 <= it <= 3

// A run names all three boards, apart from those that it `skips`.
pub data Attempt { player: Few, score: Few, skips: Skips, is_genuine: Bool, crashes_first: Bool }
type Skips = List<BoardName> where it.size <= 2

// A crash can come so soon that the turn's lines are unread, or written and not yet synced.
pub type Soon = Int where 0 <= it <= 12

pub type Extra = nothing | raise(BoardName) | close(BoardName) | send_again(u8)
pub type Ending = go_on | pause | settle | kill(ms: Soon) | power_cut(ms: Soon)
pub data Turn { attempts: Attempts, extra: Extra, ending: Ending }
type Attempts = List<Attempt> where it.size <= 3
pub type Story = List<Turn> where it.size <= 12

// A line, and the reply that it should get, without the line number.
pub data Exchange { line: Text, reply: Text }

data Entrant { id: Text, attempt: Attempt }
data ModelBoard { prizes: Int, is_open: Bool = true, runs: List<Entrant> = [] }

pub type Model { boards: Map<BoardName, ModelBoard> = Map(), sent: List<Exchange> = [] }

pub fn Model.new() -> Model { Model {} }

fn Model.remember(edit self, line: Text, reply: Text) -> Exchange {
  @sent.push(Exchange { line, reply })
  Exchange { line, reply }
}

pub fn Model.open(edit self, name: BoardName, prizes: Int) -> Exchange {
  @boards[name] = ModelBoard { prizes }
  @remember(lines.open(name.name, prizes), "accepted")
}

// Whether a closed board takes a new total depends on how far its checks have got, so it's only
// sent the one that it has.
pub fn Model.raise(edit self, name: BoardName) -> Exchange {
  if @boards[name].is_open { @boards[name].prizes += 1 }
  @remember(lines.raise(name.name, @boards[name].prizes), "accepted")
}

pub fn Model.close(edit self, name: BoardName) -> Exchange {
  @boards[name].is_open = false
  @remember(lines.close(name.name), "accepted")
}

pub fn Model.submit(edit self, attempt: Attempt) -> Exchange {
  id = "r{@sent.size}"
  named = BoardName.all.filter(name => not attempt.skips.has(name))
  var reply = "accepted", counts = false
  for name in named {
    if @boards[name].is_open {
      @boards[name].runs.push(Entrant { id, attempt })
      counts = true
    } else {
      reply += " late for {name.name}"
    }
  }

  verdict = if attempt.is_genuine { "genuine" } else { "false" }
  script = if attempt.crashes_first { "crash {verdict}" } else { "{verdict}" }
  boards = named.map(name => name.name).join(" ")
  line = lines.submit(id, "p{attempt.player}", attempt.score, boards, script)
  @remember(line, if counts { reply } else { "refused" })
}

// A line that's sent again gets the reply that it first got, and changes nothing.
pub fn Model.earlier_line(self, choice: Int) -> Exchange { @sent[choice % @sent.size] }

// The spec's winners: check every run, and keep each player's first in order of score.
pub fn Model.standings(self, name: BoardName) -> Text {
  board = @boards[name]
  var summary = "{name.name} {if board.is_open { "open" } else { "final" }}:", winners = Set<Int>()
  for score in reverse 1..4 {
    for run in board.runs {
      if run.attempt.score == score
          and run.attempt.is_genuine
          and winners.size < board.prizes
          and winners.add(run.attempt.player) {
        summary += " {run.id}"
      }
    }
  }

  summary
}
