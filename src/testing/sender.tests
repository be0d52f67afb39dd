// The game's server. After a crash it does as README.md says, and sends again what got no reply.
import server/scenarios { HostProcess, start_command }
import ./lines { Exchange, replies_in, standings_in, whole_lines }
import ./watcher { Watcher }
import ./winners_model { WinnersModel }
import ./world { BoardName }

pub type Sender {
  command: Text,
  pub readonly process: HostProcess,
  sent: List<Exchange> = [],           // what this process has been sent
  earlier_standings: List<Text> = [],  // what the processes before it printed
}

pub fn Sender.new(command: Text) -> Sender {
  process = start_command(command)
  Watcher.follow(process)
  Sender { command, process }
}

pub fn Sender.send(edit self, exchange: Exchange) {
  watcher.look()
  @process.type_text(exchange.line)
  @sent.push(exchange)
}

pub fn Sender.standings(self) -> List<Text> {
  @earlier_standings + standings_in(whole_lines(@process.stdout()))
}

// Checks the replies so far, and returns the lines that have yet to get one.
fn Sender.unanswered(self) -> List<Exchange> {
  replies = replies_in(whole_lines(@process.stdout()))
  for at, reply in replies { expect reply.replace(" {at + 1}", "") == @sent[at].reply }
  copy @sent[replies.size..]
}

pub fn Sender.restart(edit self) {
  unanswered = @unanswered()
  self = Sender { ..Sender.new(@command), earlier_standings: @standings() }
  for exchange in unanswered { @send(exchange) }
}

// Once the checks are done, each line has its reply and each board shows its true leaders.
pub fn Sender.expect_settled(self, model: WinnersModel) {
  expect @unanswered().is_empty()
  printed = standings_in(@process.stdout())
  for name in BoardName.all {
    expect printed.last_where(line => line.starts_with(name.name)) == model.standings(name)
  }
}
