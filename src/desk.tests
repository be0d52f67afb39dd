import ./testing/lines {
  Exchange, ask, ban, close, lift, open, raise, replies_in, standings_in, strike, submit, summarize,
}
import ./testing/rulings_model { Offer, RulingId, RulingsModel }
import ./testing/world { BoardName, Few }

fn Desk.report_after(edit self, input: Str) -> List<Text> {
  for line in input.lines() { @receive_line(line) }
  summarize(@take_report().text())
}

test "standings are published once for a batch, and only if they've changed" {
  var desk = Desk.new(Contest.new())
  expect desk.report_after(open("daily", 1)) == ["accepted 1", "daily open:"]
  expect desk.report_after(submit("a", "Lan", 5, "daily") + submit("b", "An", 7, "daily"))
    == ["accepted 2", "accepted 3", "daily open: b?"]
  expect desk.report_after(submit("c", "Hoa", 7, "daily")) == ["accepted 4"]
  expect desk.report_after(close("daily")) == ["accepted 5", "daily closed: b?"]
}

test "a bad line is refused, a blank one is skipped, and the next one still counts" {
  var desk = Desk.new(Contest.new())
  expect desk.report_after("nonsense\n \n" + close("daily") + open("daily", 1))
    == ["refused 1", "refused 3", "accepted 4", "daily open:"]
}

test "a reply says why a line was refused, or which boards a run was late for" {
  var desk = Desk.new(Contest.new())
  _ = desk.report_after(open("daily", 1) + open("weekly", 0) + open("weekly", 1) + close("daily"))
  desk.receive_line(submit("a", "Lan", 5, "daily Huế"))
  desk.receive_line(submit("a", "Lan", 5, "daily weekly"))
  expect desk.take_report().text().lines()[..2] == [
    `{"type":"refused","line":5,"reason":"there's no board named Huế"}`,
    `{"type":"accepted","line":6,"late_for":["daily"]}`,
  ]
}

test "a run that names a closed board twice is late for it once" {
  var desk = Desk.new(Contest.new())
  _ = desk.report_after(open("daily", 1) + open("x", 1) + open("y", 1) + close("x") + close("y"))
  expect desk.report_after(submit("r1", "Lan", 30, "y x daily x y").repeat(2))
    == ["accepted 6 late for y late for x", "accepted 7 late for y late for x", "daily open: r1?"]
}

test "late_for has each board that a run missed once, where it's first named" (
  named: List<BoardName>,
  closed: Set<BoardName>,
) {
  var desk = Desk.new(Contest.new())
  _ = desk.report_after(open("season", 1))
  for name in BoardName.all {
    _ = desk.report_after(open(name.name, 1) + if closed.has(name) { close(name.name) } else { "" })
  }

  missed = BoardName.all.filter(name => closed.has(name) and named.has(name))
  late = missed.sorted_by(name => named.find(name) else panic("it's named"))
  boards = named.map(name => name.name).join(" ") + " season"
  expect desk.report_after(submit("a", "Lan", 5, boards))[0]
    == "accepted {desk.lines_read}" + late.map(name => " late for {name.name}").join("")
}

test "a reply says that a line has half of a surrogate pair" {
  var desk = Desk.new(Contest.new())
  desk.receive_line(each(submit("r2", "Hoa", 40, "daily", `genuine\ud83d`), ban(`\udc00`, "Lan")))
  expect desk.take_report().text().lines()
    == [`{"type":"refused","line":1,"reason":"the line has half of a surrogate pair"}`]
}

test "a damaged line gets exactly one reply" (position: u8, new_byte: u8) {
  var desk = Desk.new(Contest.new()), line = submit("a", "Lan", 5, "daily").into_bytes()
  _ = desk.report_after(open("daily", 1))
  line[Int(position) % line.size] = new_byte
  desk.receive_line(line)
  expect summarize(desk.take_report().text()).count(reply => reply.ends_with("ed 2")) == 1
}

test "a saved board whose name has U+FFFD can be closed, by the name that's published" {
  var saved = Contest.new()
  _ = saved.apply(:open("Hu\u{fffd}", 1))
  var desk = Desk.new(saved)
  expect desk.report_after(close("Hu\u{fffd}")) == ["accepted 1", "Hu\u{fffd} final:"]
}

test "a ruling is late for the final boards where it names a winner, in order of opening" {
  var desk = Desk.new(Contest.new())
  _ = desk.report_after(
    open("weekly", 1)
      + open("daily", 1)
      + submit("a", "Lan", 5, "daily weekly")
      + submit("b", "Lan", 1, "daily")
  )
  desk.receive_verdict("a", :valid)
  input = ban("c1", "Lan")
    + lift("c1")
    + close("daily")
    + ban("c1", "Lan")
    + close("weekly")
    + strike("c2", "a")
    + strike("c3", "b")
    + lift("c2")
  expect desk.report_after(input) == [
    "accepted 5",
    "accepted 6",
    "accepted 7",
    "accepted 8 late for daily",
    "accepted 9",
    "accepted 10 late for weekly late for daily",
    "accepted 11",
    "accepted 12",
    "daily final: a",
    "weekly final: a",
  ]
}

test "a board is final from its last verdict, even if a ban comes before that's printed" {
  var desk = Desk.new(Contest.new())
  _ = desk.report_after(open("daily", 1) + submit("a", "Lan", 5, "daily") + close("daily"))
  desk.receive_verdict("a", :valid)
  expect desk.report_after(ban("c1", "Lan")) == ["accepted 4 late for daily", "daily final: a"]
}

test "asking shows a player as of that line, and changes nothing" {
  var desk = Desk.new(Contest.new())
  _ = desk.report_after(
    open("daily", 1)
      + submit("b", "Lan", 5, "daily")
      + submit("a", "Lan", 9, "daily")
      + ban("c9", "Lan")
      + strike("c8", "a")
      + ban("c7", "Lan")
      + ban("c6", "Lan")
      + strike("c5", "a")
  )
  desk.receive_verdict("b", :invalid)
  for line in [ask("Lan"), lift("c9"), ask("Lan"), ask("An")] { desk.receive_line(line) }

  report = desk.take_report()
  runs = `"runs":[{"run":"b","score":5,"verdict":"invalid","strikes":[]},`
    + `{"run":"a","score":9,"verdict":"unchecked","strikes":["c8","c5"]}]}`
  expect report.changes == [:judge("b", :invalid), :lift("c9")]
  expect report.text().lines() == [
    `{"type":"player","line":9,"player":"Lan","bans":["c9","c7","c6"],` + runs,
    `{"type":"accepted","line":10}`,
    `{"type":"player","line":11,"player":"Lan","bans":["c7","c6"],` + runs,
    `{"type":"player","line":12,"player":"An","bans":[],"runs":[]}`,
  ]
}

test "a reply says why a ruling or a lift was refused" {
  var desk = Desk.new(Contest.new())
  for line in [strike("c1", "r9"), lift("c1"), ban("c1", "Lan"), strike("c1", "r9")] {
    desk.receive_line(line)
  }

  expect desk.take_report().text().lines() == [
    `{"type":"refused","line":1,"reason":"there's no run with the id r9"}`,
    `{"type":"refused","line":2,"reason":"there's no ruling with the id c1"}`,
    `{"type":"accepted","line":3}`,
    `{"type":"refused","line":4,"reason":"a different ruling has this id"}`,
  ]
}

test "a raise prints the standings only if they change" {
  var desk = Desk.new(Contest.new())
  _ = desk.report_after(
    open("daily", 1) + submit("a", "Lan", 9, "daily") + submit("b", "An", 7, "daily")
  )
  expect desk.report_after(raise("daily", 2)) == ["accepted 4", "daily open: a? b?"]
  expect desk.report_after(raise("daily", 3)) == ["accepted 5"]
}

test "a board is final from its last verdict, even if a raise comes before that's printed" {
  var desk = Desk.new(Contest.new())
  _ = desk.report_after(
    open("daily", 1)
      + submit("a", "Lan", 9, "daily")
      + submit("b", "An", 7, "daily")
      + close("daily")
  )
  desk.receive_verdict("a", :valid)
  desk.receive_line(raise("daily", 2))

  output = desk.take_report().text()
  expect summarize(output) == ["refused 5", "daily final: a"]
  expect output.contains(`"reason":"the board is final, so it can't have more winners"`)
}

type Step =
  | submit(Offer)
  | check(choice: u8)
  | close(BoardName)
  | raise(BoardName, Total)
  | open_again(BoardName, Total)
  | ban(RulingId, player: Few)
  | strike(RulingId, choice: u8)
  | lift(RulingId)
  | ask(player: Few)
  | report
  | restart

type Total = Int where 1 <= it <= 5
type Steps = List<Step> where it.size <= 60

// A desk and the model, side by side.
type Trial {
  desk: Desk = Desk.new(Contest.new()),
  model: RulingsModel = RulingsModel.new(),
  replies: List<Text> = [],  // what the next report should have
  saved: List<Change> = [],
  printed: List<Text> = [],
}

fn Trial.send(edit self, exchange: Exchange) {
  @desk.receive_line(exchange.line)
  kind = exchange.reply.cut(' ').0
  @replies.push("{kind} {@desk.lines_read}{exchange.reply[kind.size..]}")
}

fn Trial.compare_report(edit self) {
  report = @desk.take_report()
  output = report.text()
  expect replies_in(output) == @replies
  @replies = []
  @saved += report.changes
  @printed += standings_in(output)
  for name in BoardName.all {
    expect @printed.last_where(line => line.starts_with(name.name)) == @model.standings(name)
  }
}

fn Trial.play(edit self, step: Step) {
  match step {
    :submit(offer) => @send(@model.submit(offer))
    :close(name) => @send(@model.close(name))
    :raise(name, total) => @send(@model.raise(name, total))
    :open_again(name, total) => @send(@model.open(name, total))
    :ban(id, player) => @send(@model.ban(id, player))
    :strike(id, choice) => @send(@model.strike(id, Int(choice) % (@model.runs.size + 1)))
    :lift(id) => @send(@model.lift(id))
    :ask(player) => @send(@model.ask(player))
    :check(choice) => {
      run = Int(choice) % @model.runs.size
      @desk.receive_verdict("r{run}", if @model.runs[run].is_genuine { :valid } else { :invalid })
      @model.check(run)
    }
    :report => @compare_report()
    :restart => {
      @compare_report()
      var restored = Contest.new()
      for change in @saved { expect restored.apply(change) == :changed }
      @desk = Desk.new(restored)
      @printed = []
    }
  }

  @model.note_final_boards()
}

test "replies and standings match the model, however rulings, raises and verdicts are mixed" (
  prizes: [Few; 3],
  first_runs: [(Offer, Bool); 5],
  steps: Steps,
) {
  var trial = Trial {}
  for at, name in reverse BoardName.all { trial.send(trial.model.open(name, prizes[at])) }
  for run, (offer, is_checked) in first_runs {
    trial.play(:submit(offer))
    if is_checked { trial.play(:check(u8(run))) }
  }

  for step in steps { trial.play(step) }
  trial.compare_report()
}
