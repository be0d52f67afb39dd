// Decides which of the runs that need a check gets the next free helper, and which checks have to
// make way for them.
import backoff
import ./ranking { Run }
import ./rulings { Rulings }

// Each helper is a process, so the upper limit only catches a slip on the command line.
pub type HelperCount = Int where 1 <= it <= 10_000

// An unchecked run in a prize position. A run may be listed once for each of its boards.
pub data Need { run: Frozen<Run>, is_board_closed: Bool }

const first_pause = 1s
const longest_pause = 5m

// A run that has crashed the checker this often is stuck. It's still tried again, but it no longer
// goes ahead of other runs, or a few like it could keep all the helpers to themselves.
const crashes_until_stuck = 5

data Ticket { ready_at: MonotonicTime, crashes: Int = 0 }

pub type Schedule {
  pub readonly helpers: HelperCount,
  pub readonly running: Map<Text, Frozen<Run>> = Map(),
  // The running checks that have been told to stop. Each keeps its helper until it has ended. The
  // worker passes these on to the helpers, as its `StopRequests`.
  pub readonly stopping: Set<Text> = Set(),
  tickets: Map<Text, Ticket> = Map(),
}
  claim @running.size <= @helpers
  claim every id, run in @running { run.id == id }
  claim every id in @stopping { @running.has(id) }

pub fn Schedule.new(helpers: HelperCount) -> Schedule { Schedule { helpers } }

// The run isn't being checked, and isn't held back after a crash.
spec fn Schedule.is_waiting(self, need: Need, now: MonotonicTime) -> Bool {
  not @running.has(need.run.id)
    and if @tickets.get(need.run.id) is some(ticket) { ticket.ready_at <= now }
}

// Returns a run to check now, if a helper is free. Closed boards go first, since their prizes are
// waiting, and otherwise the run that has been ready for longest.
pub fn Schedule.start_next(edit self, needs: [Need], now: MonotonicTime) -> Frozen<Run>? {
  claim if result is some(run) {
    needs.any(need => need.run == run) and not (old @running).has(run.id)
  }

  claim every id: Text {
    @running.has(id) == ((old @running).has(id) or (result is some(run) and run.id == id))
  }

  // No helper is left idle while a run is waiting for one.
  claim (result is none)
    == (old @running.size == @helpers
      or every need in needs { not (old self).is_waiting(need, now) })

  for need in needs {
    invariant every other in needs { @is_waiting(other, now) == (old self).is_waiting(other, now) }

    _ = @tickets.get_or_insert(need.run.id, Ticket { ready_at: now })
  }

  if @running.size >= @helpers { return none }

  ready = @ready(needs, now)
  next = try ready.min_by(need => (not @is_urgent(need), @tickets[need.run.id].ready_at))
  prove needs.has(next) and @is_waiting(next, now)
  @running[next.run.id] = next.run
  next.run
}

// Returns the runs whose checks have to stop, so that each run that's ready can have a helper.
pub fn Schedule.make_room(
  edit self,
  needs: [Need],
  rulings: Rulings,
  now: MonotonicTime,
) -> List<Text> {
  claim identical(self, Schedule { ..old self, stopping: @stopping })
  claim every id: Text {
    @stopping.has(id) == ((old @stopping).has(id) or result.has(id))
  }

  // Only an excluded run loses its check, and only while another run is waiting.
  claim every id in result {
    @running.get(id) is some(run) and rulings.excludes(run.value)
  }

  claim if not result.is_empty() {
    any need in needs { @is_waiting(need, now) }
  }

  excluded = @running.keys().filter(id => {
    not @stopping.has(id) and rulings.is_excluded(@running[id].value)
  })

  // A run that's on several boards only needs one helper.
  waiting = Set.of(@ready(needs, now).map(need => need.run.id))
  free_soon = @helpers - @running.size + @stopping.size
  chosen = copy excluded.first_items(max(waiting.size - free_soon, 0))
  @stopping.extend(chosen)
  chosen
}

fn Schedule.ready(self, needs: [Need], now: MonotonicTime) -> List<Need> {
  needs.filter(need => {
    not @running.has(need.run.id) and (@tickets.get(need.run.id)?.ready_at else now) <= now
  })
}

fn Schedule.is_urgent(self, need: Need) -> Bool { need.is_board_closed and not @is_stuck(need) }

pub fn Schedule.is_stuck(self, need: Need) -> Bool {
  @tickets.get(need.run.id) is some(ticket) and ticket.crashes >= crashes_until_stuck
}

// The run keeps its turn and its count of crashes, since it has no verdict and may be needed again.
pub fn Schedule.free_helper(edit self, run: Str) {
  claim every id: Text { @running.has(id) == ((old @running).has(id) and id != run) }
  claim identical(@tickets, old @tickets)

  _ = @running.swap_remove(run)
  @stopping.swap_remove(run)
}

// This is for a run that has its verdict, and so is never checked again.
pub fn Schedule.free_helper_and_forget(edit self, run: Str) {
  claim every id: Text { @running.has(id) == ((old @running).has(id) and id != run) }

  @free_helper(run)
  @tickets.swap_remove(run)
}

pub spec fn Schedule.crashes_of(self, run: Text) -> Int { @tickets.get(run)?.crashes else 0 }

// Frees the helper, and holds the run back for longer after each crash. Returns true if this is the
// crash that makes it stuck.
pub fn Schedule.retry_later(edit self, run: Str, now: MonotonicTime) -> Bool {
  claim result == (@crashes_of(run) == 5)
  claim every id: Text {
    @crashes_of(id) == (old self).crashes_of(id) + if id == run { 1 } else { 0 }
  }

  claim every id: Text { @running.has(id) == ((old @running).has(id) and id != run) }

  @free_helper(run)
  edit ticket = @tickets[run]
  ticket.crashes += 1
  ticket.ready_at = now + backoff.delay_after(ticket.crashes, first_pause, longest_pause)
  ticket.crashes == crashes_until_stuck
}

// Returns how long it is until one of these runs is no longer held back.
pub fn Schedule.time_until_retry(self, needs: [Need], now: MonotonicTime) -> Duration {
  ready_times = needs.filter_map(need => @tickets.get(need.run.id)?.ready_at)
  soonest = ready_times.filter(time => time > now).min() else return forever
  soonest - now
}
