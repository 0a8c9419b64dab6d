// How many entries the journal had at the latest one that mustn't be lost. A journal that has lost
// its end looks just like one whose last write was torn by a power cut, so this is kept in files of
// its own.
import error
import server/wal

pub unique type Tally { log: wal.BlockingLog }

// Fails if the journal once had more entries than the `replayed` that it has now.
pub fn Tally.open(folder: Path, replayed: Int) -> Tally {
  var noted = 0
  log = wal.open_blocking(folder, "tally", record => {
    noted = record.to_int() else return false
    true
  })

  if replayed < noted {
    lost: LogLine = "a withdrawal or a copy, or an added speaker, recording or job"
    fail error.other("the ledger has only {replayed} of its {noted} entries, and has lost {lost}")
  }

  Tally { log }
}

pub fn Tally.note(edit self, entries: Int) {
  claim if succeeds {
    any wal.BlockingLog.append(_, record) returned _ { record == "{entries}".bytes }
  }

  _ = @log.repair()  // If this doesn't work, the append says why.
  @log.append("{entries}")
}
