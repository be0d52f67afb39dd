// The running worker. One task reads the input, one for each helper runs the checker, and they all
// send their news to the coordinator, which alone has the contest and the schedule. It directs the
// helpers through two things that it shares with them: the queue of jobs, and the requests to stop.
import io
import queue
import streams
import system
import tasks
import ./checker { Checker, Finding }
import ./desk { Desk }
import ./journal { Journal }
import ./ranking { Run }
import ./schedule { HelperCount, Need, Schedule }

type News = lines(List<List<u8>>) | end_of_input | input_failed(io.Error) | checked(Finding)

// This bounds how far the reader gets ahead, and how much one round of the coordinator takes on.
const inbox_size = 16

shared port Inbox = queue.Queue<News> { handle }
shared port Jobs = queue.Queue<Frozen<Run>> { handle }

shared port Stops = StopRequests { add, remove, has }

// The helpers can't see the schedule, so this is their copy of `Schedule.stopping`. A run enters
// both in `stop_checks`, and leaves both in `end_check`. A request stays that long because its
// helper may not have begun yet, and no longer because the run may be checked again.
type StopRequests { runs: Set<Text> = Set() }

const stop_requested = tasks.Notify.new()

fn StopRequests.add(edit self, run: Text) {
  @runs.add(run)
  stop_requested.wake_all()
}

fn StopRequests.remove(edit self, run: Text) { @runs.swap_remove(run) }
fn StopRequests.has(self, run: Text) -> Bool { @runs.has(run) }

fn inbox(take request: queue.Request<News>) -> queue.Response<News> { Inbox.handle(request) }

fn jobs(take request: queue.Request<Frozen<Run>>) -> queue.Response<Frozen<Run>> {
  Jobs.handle(request)
}

// Works until the input has ended, and all that's left to check is stuck. Returns those runs' ids.
pub fn run(state_folder: Path, checker: Checker, helpers: HelperCount) -> Set<Text> {
  claim never uses Desk.receive_verdict except [Coordinator.receive]
  claim never uses Desk.take_report except [Coordinator.publish]
  claim never uses Journal.save except [Coordinator.publish]
  claim never uses Stdout except [Coordinator.publish]
  claim never uses programs except [run_checks]
  claim never uses jobs except [Coordinator.hand_out, run_checks]
  claim never uses Stops.add except [Coordinator.request_stop]
  claim never uses Stops.remove except [Coordinator.end_check]
  claim never uses Schedule.make_room except [Coordinator.stop_checks]
  claim if succeeds {
    any Coordinator.run returned stuck { identical(stuck, result) }
  }

  // The work starts once, from the contest that the journal gave back.
  claim Coordinator.run.calls.size <= 1
  claim before Coordinator.run(starting) {
    any journal.open returned found {
      identical(starting.desk.contest, found.1) and identical(starting.desk.reported, found.1)
    }
  }

  (opened, restored) = journal.open(state_folder)
  var coordinator = Coordinator {
    journal: opened,
    desk: Desk.new(restored),
    schedule: Schedule.new(helpers),
  }

  with Inbox = queue.Queue<News>.new(inbox_size),
      Jobs = queue.Queue<Frozen<Run>>.new(helpers),
      Stops = StopRequests {} {
    tasks.cancel_when(
      () => coordinator.run(),
      () => {
        _ = tasks.all(forward_input, () => tasks.each_index(helpers, _ => run_checks(checker)))
      },
    )
  }
}

type Coordinator { journal: Journal, desk: Desk, schedule: Schedule, has_input_ended: Bool = false }

fn Coordinator.run(edit self) -> Set<Text> {
  // The schedule is offered every run that needs a check.
  claim before Coordinator.direct_helpers_and_wait(_, offered) {
    last Desk.needs returned listed and offered == listed
  }

  // Changes that couldn't be saved or printed aren't in the next report, so the worker has to stop.
  // So does a failed read.
  claim before Coordinator.publish(_) {
    Coordinator.publish never failed and Coordinator.receive never failed
  }

  claim before Coordinator.direct_helpers_and_wait(_, _) {
    Coordinator.publish never failed and Coordinator.receive never failed
  }

  claim if succeeds {
    Coordinator.publish never failed and Coordinator.receive never failed
  }

  // It only ends after the input has, and then names all the runs that still need a check.
  claim if succeeds { @has_input_ended and @desk.is_up_to_date() }
  claim every run: Run {
    if succeeds and @desk.contest.is_worth_checking(run) { result.has(run.id) }
  }

  claim if succeeds {
    every id in result {
      any run: Run { run.id == id and @desk.contest.is_worth_checking(run) }
    }
  }

  loop {
    @publish()

    needs = @desk.needs()
    if @has_input_ended and needs.all(need => @schedule.is_stuck(need)) {
      return Set.of(needs.map(need => need.run.id))
    }

    for news in take @direct_helpers_and_wait(needs) { @receive(news) }
  }
}

fn Coordinator.publish(edit self) {
  // Nothing is announced that a crash could take back.
  claim before io.write_stdout(_) { Journal.save returned _ }
  claim before Journal.save(_, changes) {
    (old @desk).contest.follows_from(old @desk.reported, changes)
  }

  claim if succeeds { Journal.save returned _ }
  claim Journal.save.calls.size <= 1
  claim @desk.is_up_to_date()
  claim if succeeds {
    last Desk.take_report returned report and io.printed() == report.text()
  }

  claim Desk.take_report.calls.size <= 1

  report = @desk.take_report()
  text = report.text()
  @journal.save(take report.changes)
  if not text.is_empty() { io.write_stdout(text) }
}

// Starts the checks that it can, stops those that are in the way, and waits for news. Returns no
// news if it's time to try a run again.
fn Coordinator.direct_helpers_and_wait(edit self, needs: [Need]) -> List<News> {
  // The worker never waits with standings that it has yet to publish.
  proved require @desk.is_up_to_date()
  proved require every need in needs { @desk.contest.is_worth_checking(need.run.value) }

  // Nor does it wait until the schedule has seen every need, and its runs are handed out.
  claim before Schedule.start_next(_, offered, _) { offered == needs }
  claim before queue.pop_many<News>(_, _) { last Schedule.start_next returned none }
  claim after Schedule.start_next returned some(next) { Coordinator.hand_out(_, next) called }

  now = Clock.monotonic()
  while @schedule.start_next(needs, now) is some(next) { @hand_out(next) }
  @stop_checks(needs, now)

  pause = @schedule.time_until_retry(needs, now)
  match take tasks.limit_waits(pause, () => queue.pop_many(inbox, inbox_size)) {
    :ok(batch) => batch
    :not_yet => []
    :done => panic("the inbox is never closed")
  }
}

fn Coordinator.hand_out(self, next: Frozen<Run>) {
  // No check is spent on a run that has a verdict, or isn't in a prize position at this moment.
  proved require @desk.contest.is_worth_checking(next.value)

  if not queue.try_put(jobs, next) { panic("the queue has room for each helper's run") }
}

// Stops the checks of excluded runs, if other runs need their helpers.
fn Coordinator.stop_checks(edit self, needs: [Need], now: MonotonicTime) {
  // The helpers are told of each check that the schedule begins to count as stopping.
  claim every id in @schedule.stopping { (old @schedule).stopping.has(id) or Stops.add(id) called }

  for run in @schedule.make_room(needs, @desk.contest.rulings, now) { @request_stop(run) }
}

fn Coordinator.request_stop(self, id: Text) {
  // Only a run that's excluded at this moment has its check stopped.
  proved require @schedule.running.get(id) is some(run)
    and @desk.contest.rulings.excludes(run.value)

  Stops.add(id)
}

fn Coordinator.receive(edit self, take news: News) {
  // A crash is never taken for a verdict.
  claim before Desk.receive_verdict(_, run, verdict) {
    old news is :checked(finding) and finding.run == run and finding.outcome == :judged(verdict)
  }

  claim if old news is :checked(finding) and finding.outcome is :judged(verdict) {
    Desk.receive_verdict(_, finding.run, verdict) called
  }

  // A check that was stopped counts for nothing, not even as a crash.
  claim if old news is :checked(finding) and finding.outcome is :stopped {
    identical(@desk, old @desk)
      and every id: Text { @schedule.crashes_of(id) == (old @schedule).crashes_of(id) }
  }

  // A run is announced as stuck on its fifth crash, and on no other news.
  claim Desk.announce_stuck.calls.size
    == if old news is :checked(finding)
        and finding.outcome is :crashed(_)
        and @schedule.crashes_of(finding.run) == 5 {
          1
        } else {
          0
        }

  claim before Desk.announce_stuck(_, run, player) {
    old news is :checked(finding) and finding.run == run and finding.player == player
  }

  // Lines are taken in the order that they came, which is what decides a tie.
  claim before Desk.receive_line(_, line) {
    old news is :lines(lines) and lines.get(Desk.receive_line.calls.size) == line
  }

  claim if old news is :lines(lines) { Desk.receive_line.calls.size == lines.size }

  // A failed read is never taken for the end of the input.
  claim fails == (old news is :input_failed(_))
  claim @has_input_ended == (old @has_input_ended or old news is :end_of_input)

  // A helper only counts as free once its own check has ended.
  claim every id: Text {
    @schedule.running.has(id)
      == ((old @schedule).running.has(id)
        and not (old news is :checked(finding) and finding.run == id))
  }

  match news {
    :lines(lines) => for line in lines { @desk.receive_line(line) }
    :end_of_input => @has_input_ended = true
    :input_failed(e) => fail e
    :checked(finding) => @end_check(finding)
  }
}

fn Coordinator.end_check(edit self, finding: Finding) {
  // However the check ended, neither the schedule nor the helpers still have it as one to stop.
  claim not @schedule.stopping.has(finding.run) and Stops.remove(finding.run) called

  Stops.remove(finding.run)
  match finding.outcome {
    :judged(verdict) => {
      @desk.receive_verdict(finding.run, verdict)
      @schedule.free_helper_and_forget(finding.run)
    }
    :crashed(reason) => {
      Log.line("scores: no verdict on run {finding.run}: {system.unquoted_line(reason)}")
      is_newly_stuck = @schedule.retry_later(finding.run, Clock.monotonic())
      if is_newly_stuck { @desk.announce_stuck(finding.run, finding.player) }
    }
    :stopped => @schedule.free_helper(finding.run)
  }
}

// Sending only fails once the coordinator has ended, when the news no longer matters.
fn send(take news: News) { _ = queue.put(inbox, news) }

fn run_checks(checker: Checker) {
  claim before Checker.check(_, run) {
    last queue.pop<Frozen<Run>> returned job and job is :ok(handed) and handed.value == run
  }

  while queue.pop(jobs) is :ok(next) {
    finding = tasks.cancel_when(() => checker.check(next.value), () => wait_for_stop(next.id))
    send(:checked(finding))
  }
}

fn wait_for_stop(run: Text) { _ = stop_requested.wait_until(forever, () => Stops.has(run)) }

fn forward_input() {
  read_input(lines => send(:lines(lines))) catch e { return send(:input_failed(e)) }
  send(:end_of_input)
}

// Passes on all the whole lines that have arrived, without waiting for more.
fn read_input(handle: fn(take List<List<u8>>)) {
  var reader = streams.LineReader.new(system.no_limit), has_ended = false
  while not has_ended {
    chunk = io.read_stdin_chunk()
    has_ended = chunk is none

    var unread: List<u8> = chunk else [], lines = List<List<u8>>()
    while (reader.next_from_buffer(edit unread, has_ended) catch _ {
      panic("lines have no limit")
    }) {
      lines.push(reader.line())
    }

    handle(lines)
  }
}
