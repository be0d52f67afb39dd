// Keeps every change on disk, so that a restart loses no run and repeats no finished check.
import backoff
import bytes { Bytes }
import error
import server/wal
import ./contest { Change, Contest }

// Changes that were made together share a record, and so a sync.
data Batch { changes: List<Change> }

Batch is Bytes { is_saved = true }

pub type Journal { log: wal.BlockingLog }

// Also returns the contest as the last run left it. Fails if another worker has the folder.
pub fn open(folder: Path) -> (Journal, Contest) {
  claim if succeeds { wal.BlockingLog.is_ok returned true }

  // A checker that was being started as the last worker was killed keeps its lock for a moment.
  (log, restored) = backoff.retry(
    () => open_and_replay(folder),
    should_retry: e => e.cause is :busy,
    max_attempts: 10,
    first_delay: 10ms,
  )

  // A record whose sync failed in the last run may still read back. The log secures it by making a
  // copy, and without room for that, we'd announce changes that a power cut could take back.
  if not log.is_ok() {
    fail error.other("the journal can't be recovered until the disk has room")
  }

  (Journal { log }, restored)
}

fn open_and_replay(folder: Path) -> (wal.BlockingLog, Contest) {
  var restored = Contest.new()
  log = wal.open_blocking(folder, "journal", record => replay(edit restored, record))
  (log, restored)
}

fn replay(edit restored: Contest, record: [u8]) -> Bool {
  // A record takes the contest from where it was to where it was when the record was saved.
  claim every batch: Batch {
    if bytes.spells(record, batch) and (old restored).after_all(batch.changes) is some(saved) {
      result and identical(restored, saved)
    }
  }

  batch = bytes.try_decode<Batch>(record) else return false
  spec is_sound = restored.after_all(batch.changes) is not none
  prove if is_sound {
    every count in 0..=batch.changes.size { restored.after_all(batch.changes[..count]) is not none }
  } by {
    restored.accepts_each_prefix(batch.changes)
  }

  for at, change in batch.changes {
    invariant if is_sound { restored.follows_from(old restored, batch.changes[..at]) }

    prove if is_sound {
      (old restored).after_all(batch.changes[..at + 1]) is some(next)
        and restored.after(change) is some(same)
        and identical(next, same)
    }

    _ = restored.apply(change) catch _ { return false }
  }

  true
}

// The changes survive a power cut once this returns.
pub fn Journal.save(edit self, take changes: List<Change>) {
  claim before wal.BlockingLog.append(_, record) {
    bytes.spells(record, Batch { changes: old changes })
  }

  claim if succeeds {
    wal.BlockingLog.append.calls.size == if (old changes).is_empty() { 0 } else { 1 }
      and wal.BlockingLog.append never failed
  }

  if not changes.is_empty() { @log.append(bytes.encode(Batch { changes })) }
}
