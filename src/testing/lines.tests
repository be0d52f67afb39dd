// Builds the lines that tests send, and shortens those that they get back.
import json { Json }

// A line, and the reply that it should get, without the line number.
pub data Exchange { line: Text, reply: Text }

pub fn open(board: Str, prizes: Int) -> Text {
  "\{\"type\":\"open\",\"board\":\"{board}\",\"prizes\":{prizes}}\n"
}

pub fn raise(board: Str, prizes: Int) -> Text {
  "\{\"type\":\"raise\",\"board\":\"{board}\",\"prizes\":{prizes}}\n"
}

pub fn close(board: Str) -> Text { "\{\"type\":\"close\",\"board\":\"{board}\"}\n" }

// `boards` is a list of names with spaces between them.
pub fn submit(run: Str, player: Str, score: Int, boards: Str, replay: Str = "genuine") -> Text {
  names = boards.words().map(name => json.quote(name)).join(",")
  "\{\"type\":\"submit\",\"run\":\"{run}\",\"player\":\"{player}\",\"score\":{score},"
    + "\"boards\":[{names}],\"replay\":\"{replay}\"}\n"
}

pub fn ban(ruling: Str, player: Str) -> Text {
  "\{\"type\":\"ban\",\"ruling\":\"{ruling}\",\"player\":\"{player}\"}\n"
}

pub fn strike(ruling: Str, run: Str) -> Text {
  "\{\"type\":\"strike\",\"ruling\":\"{ruling}\",\"run\":\"{run}\"}\n"
}

pub fn lift(ruling: Str) -> Text { "\{\"type\":\"lift\",\"ruling\":\"{ruling}\"}\n" }

pub fn ask(player: Str) -> Text { "\{\"type\":\"ask\",\"player\":\"{player}\"}\n" }

// A kill may cut the last line of output short.
pub fn whole_lines(output: Str) -> Str { output[..(output.find_last('\n') else 0)] }

// Shortens each line of output, as in "accepted 3" or "daily closed: a b?", where b is unchecked.
pub fn summarize(output: Str) -> List<Text> {
  output.lines().map(line => summarize_line(line) catch e { panic("can't read {line}: {e}") })
}

pub fn standings_in(output: Str) -> List<Text> {
  output.lines().filter(is_standings).flat_map(summarize)
}

// This has any `stuck` lines too, so a test that doesn't expect one will notice it.
pub fn replies_in(output: Str) -> List<Text> {
  output.lines().filter(line => not is_standings(line)).flat_map(summarize)
}

fn is_standings(line: Str) -> Bool { line.starts_with(`{"type":"standings",`) }

pub fn stuck_in(output: Str) -> List<Text> {
  summarize(output).filter(line => line.starts_with("stuck"))
}

pub fn all_accepted(count: Size) -> List<Text> { List.filled_by(count, at => "accepted {at + 1}") }

data Reply is Json { line: Int, late_for: List<Text> = [] }

data PlayerReply is Json { line: Int, player: Text, bans: List<Text>, runs: List<PlayerRun> }
data PlayerRun { run: Text, score: Int, verdict: Text, strikes: List<Text> }

// As in "player 9 Minh [c1], r7 99 unchecked [c2 c3]".
fn PlayerReply.summary(self) -> Text {
  runs = @runs.map(row => ", {row.run} {row.score} {row.verdict} [{row.strikes.join(" ")}]")
  "player {@line} {@player} [{@bans.join(" ")}]{runs.join("")}"
}

fn summarize_line(line: Str) -> Text {
  message = json.parse(line)
  kind = message.at("type").text()
  if kind == "player" { return json.decode<PlayerReply>(line).summary() }
  if kind == "stuck" {
    return "stuck {message.at("run").text()} by {message.at("player").text()}"
  }

  if kind != "standings" {
    reply = json.decode<Reply>(line)
    return "{kind} {reply.line}{reply.late_for.map(board => " late for {board}").join("")}"
  }

  var summary = "{message.at("board").text()} {message.at("stage").text()}:"
  for place in message.at("places").items() {
    summary += " {place.at("run").text()}{if place.at("verified").bool() { "" } else { "?" }}"
  }

  summary
}
