// Keeps every change on disk, so that a restart loses no run and repeats no finished check.
import bytes { Bytes }
import server/wal
import ./contest { Change, Contest }

// Changes that were made together share a record, and so a sync.
data Batch { changes: List<Change> }

Batch is Bytes { is_saved = true }

pub type Journal { log: wal.BlockingLog }

// Also returns the contest as the last run left it. Fails if another worker has the folder.
pub fn open(folder: Path) -> (Journal, Contest) {
  var restored = Contest.new()
  log = wal.open_blocking(folder, "journal", record => replay(edit restored, record))
  (Journal { log }, restored)
}

fn replay(edit restored: Contest, record: [u8]) -> Bool {
  batch = bytes.try_decode<Batch>(record) else return false
  for change in batch.changes {
    _ = restored.apply(change) catch _ { return false }
  }

  true
}

// The changes survive a power cut once this returns.
pub fn Journal.save(edit self, take changes: List<Change>) {
  if not changes.is_empty() { @log.append(bytes.encode(Batch { changes })) }
}
