// Generated stories, whose replies and winners are compared with a plain model's.
import server/scenarios { power_loss, set_disk_fault, wait }
import ../main { arguments, with_tool }
import ../testing/fake_checker { ReplayLog, Replays }
import ../testing/sender { Sender }
import ../testing/story { Story }
import ../testing/watcher { Sightings, Watcher }
import ../testing/winners_model { WinnersModel }
import ../testing/world { BoardName, Few }

with Replays = ReplayLog.new(), Watcher = Sightings.new()

test "the winners are the same as if every run had been checked" (
  prizes: [Few; 3],
  helpers: Few,
  story: Story,
) with scenarios {
  with_tool(() => {
    set_disk_fault(:slow(4ms))  // This gives a crash time to come in the middle of a save.
    var model = WinnersModel.new(), sender = Sender.new("{arguments} --helpers {helpers}")
    for at, name in BoardName.all { sender.send(model.open(name, prizes[at])) }
    for turn in story {
      for attempt in turn.attempts { sender.send(model.submit(attempt)) }
      match turn.extra {
        :nothing => {}
        :raise(name) => sender.send(model.raise(name))
        :close(name) => sender.send(model.close(name))
        :send_again(choice) => sender.send(model.earlier_line(choice))
      }

      match turn.ending {
        :go_on => {}
        :pause => wait(7s)
        :settle => {
          wait(20m)
          sender.expect_settled(model)
        }
        :kill(ms) => {
          wait(1ms * ms)
          sender.process.signal(:kill)
          expect sender.process.wait_for_exit(1s) == 137
          sender.restart()
        }
        :power_cut(ms) => {
          wait(1ms * ms)
          power_loss()
          sender.restart()
        }
      }
    }

    for name in BoardName.all { sender.send(model.close(name)) }
    sender.process.close_input()
    expect sender.process.wait_for_exit(1h) == 0
    sender.expect_settled(model)

    // No other winners were ever announced, and a closed board was only ever waiting for a check.
    published = sender.standings()
    expect Set.of(published.filter(line => line.contains("final")))
      == Set.of(BoardName.all.map(name => model.standings(name)))
    expect published.all(line => not line.contains("closed") or line.contains("?"))

    // Each run that was checked was unverified and in a prize position as its check began.
    expect Watcher.needed_checks() == Replays.runs()
  })
}
