// The lines of JSON that the game's server sends and receives. README.md describes them.
import json { Json }
import ./board { Prizes, Stage, Standings }
import ./contest { Change, History, Submission }
import ./ranking { Run }
import ./verdicts { Verdict }

type Name = Text where not it.is_empty(), "can't be empty"

type Request =
  | open(OpenRequest)
  | raise(RaiseRequest)
  | submit(SubmitRequest)
  | close(CloseRequest)
  | ban(BanRequest)
  | strike(StrikeRequest)
  | lift(LiftRequest)
  | ask(AskRequest)

data OpenRequest { board: Name, prizes: Prizes }
data RaiseRequest { board: Name, prizes: Prizes }
data SubmitRequest { run: Name, player: Name, score: Int, boards: List<Name>, replay: Text }
data CloseRequest { board: Name }
data BanRequest { ruling: Name, player: Name }
data StrikeRequest { ruling: Name, run: Name }
data LiftRequest { ruling: Name }
data AskRequest { player: Name }

Request is Json { tag = :member("type") }

pub type Command = change(Change) | ask(player: Text)

spec fn spells_out(line: [u8], request: Request) -> Bool {
  text = json.unmarked(line)  // A line may begin with a byte-order mark.
  is_utf8(text) and json.means(text, request)
}

spec fn Request.asks_for(self, command: Command) -> Bool {
  match self {
    :open(request) =>
      command is :change(:open(name, prizes)) and name == request.board and prizes == request.prizes
    :raise(request) => command is :change(:raise(name, prizes))
      and name == request.board
      and prizes == request.prizes
    :submit(request) => command is :change(:submit(sent))
      and sent.run.id == request.run
      and sent.run.player == request.player
      and sent.run.score == request.score
      and sent.run.replay == request.replay
      and sent.boards == request.boards
    :close(request) => command is :change(:close(name)) and name == request.board
    :ban(request) => command is :change(:exclude(id, :player(player)))
      and id == request.ruling
      and player == request.player
    :strike(request) =>
      command is :change(:exclude(id, :run(run))) and id == request.ruling and run == request.run
    :lift(request) => command is :change(:lift(id)) and id == request.ruling
    :ask(request) => command is :ask(player) and player == request.player
  }
}

pub fn read_command(line: [u8]) -> Command {
  claim if succeeds {
    any request: Request { spells_out(line, request) }
  }

  claim every request: Request {
    if spells_out(line, request) {
      if succeeds { request.asks_for(result) } else { json.has_lone_surrogate(line) }
    }
  }

  // Only a checker gives verdicts, and never the sender of the scores.
  claim if succeeds { result is not :change(:judge(_, _)) }

  refuse_half_surrogate_pairs(line)
  json.decode<Request>(line).into_command()
}

// How the strict reader words this fault. Its error has no other way to tell it from the rest.
const half_pair_reason = "has half of a surrogate pair"

// `json.decode` reads half a surrogate pair as U+FFFD, which would make two ids alike, or alter a
// replay. One in an unknown field does no harm, and it takes the strict reader to tell which it is.
// That reader isn't used for every line, since it has no claims when it skips unknown fields.
fn refuse_half_surrogate_pairs(line: [u8]) {
  claim if fails { json.has_lone_surrogate(line) }

  if not json.has_lone_surrogate(line) { return }
  _ = json.decode_strict<Request>(line, ignores_unknown_names: true) catch e {
    if "{e.reason}" != half_pair_reason { fail e }

    // The reader can't say which field it's in.
    fail json.Error { path: "", reason: "the line has half of a surrogate pair" }
  }
}

fn Request.into_command(take self) -> Command {
  claim (old self).asks_for(result)

  change: Change = match take self {
    :ask(request) => return :ask(request.player)
    :open(request) => :open(request.board, request.prizes)
    :raise(request) => :raise(request.board, request.prizes)
    :submit(request) => {
      run = Run {
        id: request.run,
        player: request.player,
        score: request.score,
        replay: request.replay,
      }

      :submit(Submission { run, boards: request.boards })
    }
    :close(request) => :close(request.board)
    :ban(request) => :exclude(request.ruling, :player(request.player))
    :strike(request) => :exclude(request.ruling, :run(request.run))
    :lift(request) => :lift(request.ruling)
  }

  :change(change)
}

type Message =
  | accepted(Accepted)
  | refused(Refused)
  | standings(BoardStandings)
  | stuck(Stuck)
  | player(Player)

data Accepted { line: Int, late_for: List<Text>? }
data Refused { line: Int, reason: Text }
data BoardStandings { board: Text, stage: Stage, places: List<Row> }
data Row { player: Text, score: Int, run: Text, verified: Bool }
data Stuck { run: Text, player: Text }
data Player { line: Int, player: Text, bans: List<Text>, runs: List<PlayerRun> }
data PlayerRun { run: Text, score: Int, verdict: VerdictWord, strikes: List<Text> }
type VerdictWord = valid | invalid | unchecked

Message is Json { tag = :member("type") }

fn Message.line(self) -> Text { json.encode(self) + "\n" }

pub fn accepted(line: Int, late_for: [Text]) -> Text {
  claim any written: Accepted {
    json.means(result, Message.accepted(written))
      and written.line == line
      and (written.late_for else []) == late_for
  }

  boards: List<Text>? = if late_for.is_empty() { none } else { copy late_for }
  Message.accepted(Accepted { line, late_for: boards }).line()
}

pub fn refused(line: Int, reason: Str) -> Text {
  claim json.means(result, Message.refused(Refused { line, reason }))

  Message.refused(Refused { line, reason }).line()
}

pub fn stuck(run: Str, player: Str) -> Text {
  claim json.means(result, Message.stuck(Stuck { run, player }))

  Message.stuck(Stuck { run, player }).line()
}

spec fn BoardStandings.shows(self, board_name: Str, current: Standings) -> Bool {
  @board == board_name
    and @stage == current.stage
    and @places.size == current.places.size
    and every at, place in current.places {
      row = @places[at]
      run = place.entry.run
      row.player == run.player
        and row.score == run.score
        and row.run == run.id
        and row.verified == place.is_verified
    }
}

pub fn standings(board_name: Str, current: Standings) -> Text {
  claim any written: BoardStandings {
    json.means(result, Message.standings(written)) and written.shows(board_name, current)
  }

  places = current.places.map(place => {
    run = place.entry.run
    Row { player: run.player, score: run.score, run: run.id, verified: place.is_verified }
  })

  Message.standings(BoardStandings { board: board_name, stage: current.stage, places }).line()
}

table word_for(verdict: Verdict?) -> VerdictWord {
  some(:valid)   => :valid
  some(:invalid) => :invalid
  none           => :unchecked
}

spec fn Player.shows(self, known: History) -> Bool {
  @player == known.player
    and @bans == known.bans
    and @runs.size == known.runs.size
    and every at, past in known.runs {
      row = @runs[at]
      row.run == past.entry.run.id
        and row.score == past.entry.run.score
        and row.verdict == word_for(past.verdict)
        and row.strikes == past.strikes
    }
}

pub fn history(line: Int, known: History) -> Text {
  claim any written: Player {
    json.means(result, Message.player(written)) and written.line == line and written.shows(known)
  }

  runs = known.runs.map(past => {
    run = past.entry.run
    PlayerRun {
      run: run.id,
      score: run.score,
      verdict: word_for(past.verdict),
      strikes: past.strikes,
    }
  })

  Message.player(Player { line, player: known.player, bans: known.bans, runs }).line()
}
