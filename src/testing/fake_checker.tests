// The checker that the worker runs on a simulated machine, and a log of the checks that it began.
import io
import json
import tasks
import ./watcher

pub shared port Replays = ReplayLog { begin, end, runs, most_at_once }

pub type ReplayLog { started: List<Text> = [], running: Int = 0, peak: Int = 0 }

pub fn ReplayLog.new() -> ReplayLog { ReplayLog {} }

// Returns how many times the run was tried before.
pub fn ReplayLog.begin(edit self, run: Text) -> Int {
  @started.push(run)
  @running += 1
  @peak = max(@peak, @running)
  @started.count(other => other == run) - 1
}

pub fn ReplayLog.end(edit self) { @running -= 1 }
pub fn ReplayLog.runs(self) -> Text { @started.join(" ") }
pub fn ReplayLog.most_at_once(self) -> Int { @peak }

// A run's replay has a word for what the checker does on each try, and the last word repeats.
pub fn replay() -> u8 {
  question = json.parse(io.read_stdin())
  run = question.at("run").text()
  tries = Replays.begin(run)
  watcher.note_check(run)
  script = question.at("replay").text()
  action = script.words().get(tries) else script.words().last() else panic("a replay has a word")
  _ = tasks.sleep(if action == "hang" { 24h } else { 10s })
  Replays.end()
  watcher.look()

  // It says "invalid" as it crashes, which is the worst that it could do.
  io.write_stdout(if action == "genuine" { "valid\n" } else { "invalid\n" })
  if action == "genuine" or action == "false" { 0 } else { 1 }
}
