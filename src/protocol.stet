// The lines of JSON that the game's server sends and receives. README.md describes them.
import json { Json }
import ./board { Prizes, Stage, Standings }
import ./contest { Change, Submission }
import ./ranking { Run }

type Name = Text where not it.is_empty(), "can't be empty"

type Request =
  | open(OpenRequest)
  | submit(SubmitRequest)
  | close(CloseRequest)
  | ban(BanRequest)
  | strike(StrikeRequest)
  | lift(LiftRequest)

data OpenRequest { board: Name, prizes: Prizes }
data SubmitRequest { run: Name, player: Name, score: Int, boards: List<Name>, replay: Text }
data CloseRequest { board: Name }
data BanRequest { ruling: Name, player: Name }
data StrikeRequest { ruling: Name, run: Name }
data LiftRequest { ruling: Name }

Request is Json { tag = :member("type") }

spec fn spells_out(line: [u8], request: Request) -> Bool {
  text = json.unmarked(line)  // A line may begin with a byte-order mark.
  is_utf8(text) and json.means(text, request)
}

spec fn Request.asks_for(self, change: Change) -> Bool {
  match self {
    :open(request) =>
      change is :open(name, prizes) and name == request.board and prizes == request.prizes
    :submit(request) => change is :submit(sent)
      and sent.run.id == request.run
      and sent.run.player == request.player
      and sent.run.score == request.score
      and sent.run.replay == request.replay
      and sent.boards == request.boards
    :close(request) => change is :close(name) and name == request.board
    :ban(request) =>
      change is :exclude(id, :player(player)) and id == request.ruling and player == request.player
    :strike(request) =>
      change is :exclude(id, :run(run)) and id == request.ruling and run == request.run
    :lift(request) => change is :lift(id) and id == request.ruling
  }
}

pub fn read_change(line: [u8]) -> Change {
  claim if succeeds {
    any request: Request { spells_out(line, request) }
  }

  claim every request: Request {
    if spells_out(line, request) {
      if succeeds { request.asks_for(result) } else { json.has_lone_surrogate(line) }
    }
  }

  // Only a checker gives verdicts, and never the sender of the scores.
  claim if succeeds { result is not :judge(_, _) }

  // `decode` reads half a surrogate pair as U+FFFD, which would make two ids alike, or alter a
  // replay. The strict reader refuses that, but has no claims when it skips unknown fields.
  if json.has_lone_surrogate(line) {
    _ = json.decode_strict<Request>(line, ignores_unknown_names: true)
  }

  match json.decode<Request>(line) {
    :open(request) => :open(request.board, request.prizes)
    :submit(request) => {
      run = Run {
        id: request.run,
        player: request.player,
        score: request.score,
        replay: request.replay,
      }

      :submit(Submission { run, boards: request.boards.map(name => name) })
    }
    :close(request) => :close(request.board)
    :ban(request) => :exclude(request.ruling, :player(request.player))
    :strike(request) => :exclude(request.ruling, :run(request.run))
    :lift(request) => :lift(request.ruling)
  }
}

type Message = accepted(Accepted) | refused(Refused) | standings(BoardStandings) | stuck(Stuck)
data Accepted { line: Int, late_for: List<Text>? }
data Refused { line: Int, reason: Text }
data BoardStandings { board: Text, stage: Stage, places: List<Row> }
data Row { player: Text, score: Int, run: Text, verified: Bool }
data Stuck { run: Text, player: Text }

Message is Json { tag = :member("type") }

fn Message.line(self) -> Text { json.encode(self) + "\n" }

pub fn accepted(line: Int, missed_boards: [Text]) -> Text {
  claim any written: Accepted {
    json.means(result, Message.accepted(written))
      and written.line == line
      and (written.late_for else []) == missed_boards
  }

  late_for: List<Text>? = if missed_boards.is_empty() { none } else { copy missed_boards }
  Message.accepted(Accepted { line, late_for }).line()
}

pub fn refused(line: Int, reason: Str) -> Text {
  claim json.means(result, Message.refused(Refused { line, reason }))

  Message.refused(Refused { line, reason }).line()
}

pub fn stuck(run: Str, player: Str) -> Text {
  claim json.means(result, Message.stuck(Stuck { run, player }))

  Message.stuck(Stuck { run, player }).line()
}

spec fn BoardStandings.shows(self, board_name: Str, current: Standings) -> Bool {
  @board == board_name
    and @stage == current.stage
    and @places.size == current.places.size
    and every at, place in current.places {
      row = @places[at]
      run = place.entry.run
      row.player == run.player
        and row.score == run.score
        and row.run == run.id
        and row.verified == place.is_verified
    }
}

pub fn standings(board_name: Str, current: Standings) -> Text {
  claim any written: BoardStandings {
    json.means(result, Message.standings(written)) and written.shows(board_name, current)
  }

  places = current.places.map(place => {
    run = place.entry.run
    Row { player: run.player, score: run.score, run: run.id, verified: place.is_verified }
  })

  Message.standings(BoardStandings { board: board_name, stage: current.stage, places }).line()
}
