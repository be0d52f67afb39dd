// Watches a worker's output, to tell whether each check was needed at the moment that it began.
import server/scenarios { HostProcess }
import ./lines { summarize, whole_lines }

// A checker takes a moment to start, and its run may be displaced meanwhile.
const time_to_start = 100ms

pub shared port Watcher = Sightings { follow, worker, add, judge, needed_checks }

data Sighting { at: Moment, output: Text }

pub type Sightings {
  process: HostProcess? = none,
  recent: List<Sighting> = [],
  needed: List<Text> = [],
}

pub fn Sightings.new() -> Sightings { Sightings {} }

pub fn Sightings.follow(edit self, process: HostProcess) {
  @process = process
  @recent = []
}

pub fn Sightings.worker(self) -> HostProcess? { @process }
pub fn Sightings.needed_checks(self) -> Text { @needed.join(" ") }

pub fn Sightings.add(edit self, at: Moment, output: Text) {
  @recent.retain(sighting => at - sighting.at <= time_to_start)
  @recent.push(Sighting { at, output })
}

pub fn Sightings.judge(edit self, run: Text) {
  before = summarize(whole_lines(@recent[0].output))
  since = summarize(whole_lines(@recent[@recent.size - 1].output))[before.size..]

  // Each board's last line from before, and all that have come since.
  latest = Map.of(before, line => (copy line.cut(' ').0, line))
  if (latest.values() + since).any(line => line.contains(" {run}?")) { @needed.push(run) }
}

// Call this before anything that may displace a run, which is a new line or the end of a check.
pub fn look() {
  if Watcher.worker() is some(process) { Watcher.add(Clock.now(), process.stdout()) }
}

pub fn note_check(run: Text) {
  if Watcher.worker() is none { return }
  look()
  Watcher.judge(run)
}
