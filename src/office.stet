// The ledger that all of the daemon's tasks share, and the journal that it's rebuilt from. No other
// task runs during one of its methods, so a change is checked, saved and applied in one step.
import bytes { Bytes }
import error
import server/wal
import ./changes { Change, Refusal }
import ./ledger { Ledger }
import ./reports

// `user` is the Unix user who asked for the change.
data Entry { at: Moment, user: Int?, change: Change }

Entry is Bytes { is_saved = true }

pub shared port Office = Books { check, commit, catch_up, report }

pub type Books { ledger: Ledger, journal: wal.BlockingLog, unsaved: Deque<List<u8>> = Deque() }

// Fails if another daemon has the folder.
pub fn Books.open(folder: Path) -> Books {
  var ledger = Ledger.new()
  journal = wal.open_blocking(folder, "ledger", record => {
    entry = bytes.try_decode<Entry>(record) else return false
    changes.check(ledger, entry.change) catch _ { return false }
    changes.apply(edit ledger, entry.change)
    true
  })

  Books { ledger, journal }
}

pub fn Books.check(self, change: Change) fails Refusal { changes.check(@ledger, change) }

// If the disk fails, a change that only restricts is applied anyway, and this still fails. No other
// change is accepted until that one has been saved.
pub fn Books.commit(edit self, change: Change, user: Int?) fails Refusal | error.Error {
  changes.check(@ledger, change)
  record = bytes.encode(Entry { at: Clock.now(), user, change })
  if change.only_restricts() {
    changes.apply(edit @ledger, change)
    @unsaved.push_back(record)
    @catch_up()
  } else {
    @catch_up()
    @journal.append(record)
    changes.apply(edit @ledger, change)
  }
}

// Saves the changes that the disk refused earlier.
pub fn Books.catch_up(edit self) fails error.Error {
  _ = @journal.repair()  // If this doesn't work, an append says why.
  while @unsaved.first() is some(record) {
    @journal.append(record)
    _ = @unsaved.pop_front()
  }
}

pub fn Books.report(self, topic: reports.Topic) -> Text fails Refusal {
  reports.write(@ledger, topic)
}
