// A plain model of rulings and raises, which shares no code with the worker. After every step, it
// ranks each board from scratch, and notes the winners of any that has become final.
import ./lines { Exchange }
import ./world { BoardName, Few }

// Ids are few, so that rulings repeat, clash and get lifted.
pub type RulingId = Int where 1 <= it <= 4

// Its id is "r" and its position among the runs.
pub data Offer { player: Few, score: Few, skips: BoardName, is_genuine: Bool }

data Ruling { line: Text, name: Text, is_in_force: Bool = true }

data Table {
  totals: List<Int>,  // each number of prizes that it has had
  is_closed: Bool = false,
  runs: List<Int> = [],
  winners: List<Int>? = none,
}

fn Table.prizes(self) -> Int { @totals[@totals.size - 1] }

pub type RulingsModel {
  boards: Map<BoardName, Table> = Map(),
  pub readonly runs: List<Offer> = [],
  checked: Set<Int> = Set(),
  rulings: Map<Text, Ruling> = Map(),
}

pub fn RulingsModel.new() -> RulingsModel { RulingsModel {} }

// `name` is a player's or a run's, which are never alike here.
fn RulingsModel.in_force(self, name: Str) -> Text {
  ids = @rulings.keys().filter(id => @rulings[id].is_in_force and @rulings[id].name == name)
  ids.join(" ")
}

fn RulingsModel.rank(self, board: Table, counts: fn(Int) -> Bool) -> List<Int> {
  var places = List<Int>(), players = Set<Int>()
  for score in reverse 1..4 {
    for run in board.runs {
      offer = @runs[run]
      is_excluded = @in_force("r{run}") != "" or @in_force("p{offer.player}") != ""
      if offer.score == score and counts(run) and not is_excluded and players.add(offer.player) {
        places.push(run)
      }
    }
  }

  places.truncate(board.prizes())
  places
}

fn RulingsModel.leaders(self, board: Table) -> List<Int> {
  board.winners else @rank(board, run => @runs[run].is_genuine or not @checked.has(run))
}

// The winners are those that checking every run would give.
pub fn RulingsModel.note_final_boards(edit self) {
  for name in @boards.keys() {
    board = @boards[name]
    if board.winners is none and board.is_closed and @leaders(board).all(run => @checked.has(run)) {
      @boards[name].winners = @rank(board, run => @runs[run].is_genuine)
    }
  }
}

pub fn RulingsModel.standings(self, name: BoardName) -> Text {
  board = @boards[name]
  stage = if board.winners is not none {
    "final"
  } else if board.is_closed {
    "closed"
  } else {
    "open"
  }

  places = @leaders(board).map(run => " r{run}{if @checked.has(run) { "" } else { "?" }}")
  "{name.name} {stage}:{places.join("")}"
}

pub fn RulingsModel.open(edit self, name: BoardName, prizes: Int) -> Exchange {
  totals = @boards.get_or_insert(name, Table { totals: [prizes] }).totals
  reply = if totals.has(prizes) { "accepted" } else { "refused" }
  Exchange { line: lines.open(name.name, prizes), reply }
}

pub fn RulingsModel.raise(edit self, name: BoardName, prizes: Int) -> Exchange {
  line = lines.raise(name.name, prizes)
  board = @boards[name]
  if board.totals.has(prizes) { return Exchange { line, reply: "accepted" } }
  if prizes < board.prizes() or @could_gain_a_winner(board) {
    return Exchange { line, reply: "refused" }
  }

  @boards[name].totals.push(prizes)
  Exchange { line, reply: "accepted" }
}

// The board is final, and has more players whose runs may be genuine than it has winners.
fn RulingsModel.could_gain_a_winner(self, board: Table) -> Bool {
  winners = board.winners else return false
  standing = board.runs.filter(run => @runs[run].is_genuine or not @checked.has(run))
  Set.of(standing.map(run => @runs[run].player)).size > winners.size
}

pub fn RulingsModel.close(edit self, name: BoardName) -> Exchange {
  @boards[name].is_closed = true
  Exchange { line: lines.close(name.name), reply: "accepted" }
}

pub fn RulingsModel.submit(edit self, offer: Offer) -> Exchange {
  named = BoardName.all.filter(name => name != offer.skips)
  line = lines.submit(
    "r{@runs.size}",
    "p{offer.player}",
    offer.score,
    named.map(name => name.name).join(" "),
  )
  missed = named.filter(name => @boards[name].is_closed)
  if missed == named { return Exchange { line, reply: "refused" } }

  for name in named {
    if not missed.has(name) { @boards[name].runs.push(@runs.size) }
  }

  @runs.push(offer)
  Exchange { line, reply: accepted_late_for(missed) }
}

fn accepted_late_for(boards: [BoardName]) -> Text {
  "accepted" + boards.map(name => " late for {name.name}").join("")
}

pub fn RulingsModel.check(edit self, run: Int) { @checked.add(run) }

pub fn RulingsModel.ban(edit self, id: RulingId, player: Few) -> Exchange {
  @rule("c{id}", Ruling { line: lines.ban("c{id}", "p{player}"), name: "p{player}" }, true)
}

pub fn RulingsModel.strike(edit self, id: RulingId, run: Int) -> Exchange {
  @rule("c{id}", Ruling { line: lines.strike("c{id}", "r{run}"), name: "r{run}" }, run < @runs.size)
}

fn RulingsModel.rule(edit self, id: Text, ruling: Ruling, has_target: Bool) -> Exchange {
  if not has_target or @rulings.get_or_insert(id, ruling).name != ruling.name {
    return Exchange { line: ruling.line, reply: "refused" }
  }

  won = @boards.keys().filter(name => {
    winners = @boards[name].winners else []
    winners.any(run => ruling.name == "r{run}" or ruling.name == "p{@runs[run].player}")
  })

  Exchange { line: ruling.line, reply: accepted_late_for(won) }
}

pub fn RulingsModel.lift(edit self, id: RulingId) -> Exchange {
  line = lines.lift("c{id}")
  edit ruling = @rulings.get("c{id}") else return Exchange { line, reply: "refused" }
  ruling.is_in_force = false
  Exchange { line, reply: "accepted" }
}

pub fn RulingsModel.ask(self, player: Few) -> Exchange {
  var reply = "player p{player} [{@in_force("p{player}")}]"
  for run, offer in @runs {
    if offer.player != player { continue }
    verdict = if not @checked.has(run) {
      "unchecked"
    } else if offer.is_genuine {
      "valid"
    } else {
      "invalid"
    }

    reply += ", r{run} {offer.score} {verdict} [{@in_force("r{run}")}]"
  }

  Exchange { line: lines.ask("p{player}"), reply }
}
