import ./board { Place }
import ./ranking { Entry }

const submit_line =
  `{"type":"submit","run":"a","player":"Đức","score":9,"boards":["Huế"],"replay":"x"}`

test "each kind of line is read" {
  run = Run { id: "a", player: "Đức", score: 9, replay: "x" }
  expect read_command(submit_line) == :change(:submit(Submission { run, boards: ["Huế"] }))
  expect read_command(`{"type":"open","board":"Huế","prizes":3}`) == :change(:open("Huế", 3))
  expect read_command(`{"type":"raise","board":"Huế","prizes":5}`) == :change(:raise("Huế", 5))
  expect read_command(`{"board":"Huế","type":"close"}`) == :change(:close("Huế"))
  expect read_command(`{"type":"ask","player":"Đức"}`) == :ask("Đức")
}

test "a malformed line is refused" {
  line = each(
    `{"type":"open","board":"daily","prizes":0}`,
    `{"type":"open","board":"","prizes":1}`,
    `{"type":"raise","board":"daily","prizes":0}`,
    `{"type":"raise","board":"daily","prizes":2.5}`,
    `{"type":"raise","board":"daily"}`,
    `{"type":"raise","board":"","prizes":2}`,
    `{"type":"judge","run":"a","verdict":"valid"}`,
    `{"type":"close"}`,
    `{"type":"ask","player":""}`,
    `{"type":"ask","player":"\ud800"}`,
    `{"type":"ban","ruling":"","player":"Minh"}`,
    `{"type":"ban","ruling":"c1","player":""}`,
    `{"type":"strike","ruling":"c1","player":"Minh"}`,
    `{"type":"lift","ruling":""}`,
    `{"type":"close","board":"daily"`,
  )
  expect read_command(line) fails json.Error { .. }
}

test "a score has to be a whole number of 64 bits" {
  expect read_command(
    submit_line.replace("9", each("9.5", `"9"`, "9223372036854775808"))
  ) fails json.Error { .. }
}

test "each kind of line is written" {
  entry = Entry { number: 0, run: Frozen.of(Run { id: "a", player: "Đức", score: 9, replay: "x" }) }
  expect standings("Huế", Standings { stage: :final, places: [Place { entry, is_verified: true }] })
    == `{"type":"standings","board":"Huế","stage":"final","places":[`
      + `{"player":"Đức","score":9,"run":"a","verified":true}]}`
      + "\n"
  expect accepted(1, []) == `{"type":"accepted","line":1}` + "\n"
  expect accepted(2, ["daily"]) == `{"type":"accepted","line":2,"late_for":["daily"]}` + "\n"
  expect refused(3, "no") == `{"type":"refused","line":3,"reason":"no"}` + "\n"
  expect stuck("r7", "Minh") == `{"type":"stuck","run":"r7","player":"Minh"}` + "\n"
}

test "an id with half a surrogate pair is refused, so that two ids never read alike" {
  id = each(`"a"`, `"Đức"`, `"Huế"`)
  expect read_command(submit_line.replace(id, each(`"\ud800"`, `"\ud801"`))) fails json.Error { .. }
  expect read_command(submit_line.replace(id, `"\ud83d\ude00"`)) is :change(:submit(_))
}

test "a replay with half a surrogate pair is refused, so that no altered moves are judged" {
  expect read_command(submit_line.replace(`"x"`, `"x\ud800y"`)) fails json.Error { .. }
}

// A JSON string is a row of 16-bit units, and it's only text if its surrogates come in pairs.
table Unit    | code: Int {
  letter      | 0x1ebf
  quote       | 0x22
  high        | 0xd83d
  low         | 0xde00
  replacement | 0xfffd
}

type Units = List<Unit> where 1 <= it.size <= 4

fn text_of(units: [Unit]) -> Text? {
  match units {
    [] => ""
    [:letter, ..] => "ế" + (try text_of(units[1..]))
    [:quote, ..] => "\"" + (try text_of(units[1..]))
    [:replacement, ..] => "\u{fffd}" + (try text_of(units[1..]))
    [:high, :low, ..] => "😀" + (try text_of(units[2..]))
    else => none
  }
}

// A line of each kind, and the change that it asks for. `text_for` gives the text for each `$name`.
fn samples(text_for: fn(Str) -> Text) -> List<(Text, Change)> {
  board = text_for("$board")
  ruling = text_for("$ruling")
  run = Run {
    id: text_for("$run"),
    player: text_for("$player"),
    score: 1,
    replay: text_for("$replay"),
  }

  [
    (`{"type":"open","board":"$board","prizes":1,"note":"$ignored"}`, :open(board, 1)),
    (`{"type":"raise","board":"$board","prizes":2,"note":"$ignored"}`, :raise(board, 2)),
    (`{"type":"close","board":"$board","note":"$ignored"}`, :close(board)),
    (
      `{"type":"ban","ruling":"$ruling","player":"$player","run":"$ignored"}`,
      :exclude(ruling, :player(run.player)),
    ),
    (
      `{"type":"strike","ruling":"$ruling","run":"$run","note":"$ignored"}`,
      :exclude(ruling, :run(run.id)),
    ),
    (`{"type":"lift","ruling":"$ruling","note":"$ignored"}`, :lift(ruling)),
    (
      `{"type":"submit","run":"$run","player":"$player","score":1,"boards":["$board"],`
        + `"replay":"$replay","note":"$ignored"}`,
      :submit(Submission { run, boards: [board] }),
    ),
  ]
}

test "each string that's used is read exactly as it was sent, or else the line is refused" (
  units: Units,
) {
  field = each("$run", "$player", "$board", "$replay", "$ruling", "$ignored")
  escaped = units.map(unit => `\u` + unit.code.hex(4)).join("")
  sent = text_of(units)
  for (template, change) in samples(name => if name == field { sent else "" } else { name }) {
    line = template.replace(field, escaped)
    if sent is none and template.contains(field) and field != "$ignored" {
      expect refusal_of(line) == "the line has half of a surrogate pair"
    } else {
      expect read_command(line) == :change(change)
    }
  }
}

fn refusal_of(line: [u8]) -> Text? {
  _ = read_command(line) catch e { return "{e}" }
  none
}

test "half a surrogate pair in an unknown field isn't blamed for another fault" {
  fields = each(`"ruling":"c1"`, `"ruling":"","player":"Lan"`, `"ruling":"c1","player":7`)
  reason = refusal_of(`{"type":"ban","note":"\ud800",` + fields + "}")
  expect reason is not none and reason == refusal_of(`{"type":"ban",` + fields + "}")
}
