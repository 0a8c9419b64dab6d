// The ledger that all of the daemon's tasks share, and the journal that it's rebuilt from. No other
// task runs during one of its methods, so a change is checked, saved and applied in one step.
import bytes { Bytes }
import error
import server/wal
import ./changes { Change, Refusal }
import ./ledger { Ledger }
import ./reports

// `user` is the Unix user who asked for the change.
data Entry { at: Moment, user: Int?, change: Change }

Entry is Bytes { is_saved = true }

pub shared port Office = Books { check, commit, list }

pub type Books { ledger: Ledger, journal: wal.BlockingLog }

// Fails if another daemon has the folder.
pub fn Books.open(folder: Path) -> Books {
  var ledger = Ledger.new()
  journal = wal.open_blocking(folder, "ledger", record => {
    entry = bytes.try_decode<Entry>(record) else return false
    changes.check(ledger, entry.change) catch _ { return false }
    changes.apply(edit ledger, entry.change)
    true
  })

  Books { ledger, journal }
}

pub fn Books.check(self, change: Change) fails Refusal { changes.check(@ledger, change) }

pub fn Books.commit(edit self, change: Change, user: Int?) fails Refusal | error.Error {
  changes.check(@ledger, change)
  @journal.append(bytes.encode(Entry { at: Clock.now(), user, change }))
  changes.apply(edit @ledger, change)
}

pub fn Books.list(self) -> Text { reports.list(@ledger) }
