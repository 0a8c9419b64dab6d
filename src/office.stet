// The ledger that all of the daemon's tasks share, and the journal that it's rebuilt from. No other
// task runs during one of its methods, so a change is checked, saved and applied in one step.
import bytes { Bytes }
import error
import io
import tasks
import server/wal
import ./changes { Change, Refusal }
import ./consents { Stamp, mentions }
import ./ledger { Content, CopyId, FileId, Handout, JobId, Ledger }
import ./reports
import ./tally { Tally }
import ./work { Work }

// `user` is the Unix user who asked for the change.
data Entry { at: Moment, user: Int?, change: Change }

Entry is Bytes { is_saved = true }

fn Entry.stamp(self) -> Stamp { Stamp { at: @at, user: @user } }

// This is woken by each change to the ledger.
pub const changed = tasks.Notify.new()

// Only the first three change anything. The others ask about the ledger as it stands.
pub shared port Office = Books {
  commit,
  hand_out,
  catch_up,
  check_for_commit,
  check_for_add_speaker,
  check_made,
  find_made,
  find_errors,
  find_job,
  job_count,
  assignment,
  is_withdrawn,
  allows,
  report,
}

pub type Books {
  ledger: Ledger,
  journal: wal.BlockingLog,
  entry_count: Int,
  tally: Tally,
  // Entries that are in force, but that the disk hasn't accepted yet.
  unsaved: Deque<List<u8>> = Deque(),
}

// Whether a daemon has started in the folder. If both of the journal's files are missing or empty,
// `Books.open` would make a new one.
pub fn has_ledger(folder: Path) -> Bool {
  [0, 1].any(half => io.stat("{folder}/ledger.{half}") is some(stat) and stat.size > 0)
}

// Fails if another daemon has the folder, or the journal has lost an entry that was tallied.
pub fn Books.open(folder: Path) -> Books {
  // The tally is checked against the entries that were replayed, and later ones count on from them.
  claim if succeeds {
    result.entry_count == changes.apply.calls.size
      and Tally.open(replayed: result.entry_count) returned _
  }

  var ledger = Ledger.new(), entry_count = 0
  journal = wal.open_blocking(folder, "ledger", record => {
    entry = bytes.try_decode<Entry>(record) else return false
    changes.check_for_replay(ledger, entry.change) catch _ { return false }
    changes.apply(edit ledger, entry.change, entry.stamp())
    entry_count += 1
    true
  })

  Books { ledger, journal, entry_count, tally: Tally.open(folder, entry_count) }
}

pub fn Books.check_for_commit(self, change: Change) fails Refusal {
  changes.check_for_commit(@ledger, change)
}

pub fn Books.check_for_add_speaker(self, recording: Str, named: [Text]) fails Refusal {
  claim succeeds == (changes.check_for_add_speaker(recording: recording, named: named) returned _)

  changes.check_for_add_speaker(@ledger, recording, named)
}

// If the disk fails, a change that only restricts is applied anyway, and this still fails. No other
// change is accepted until that one has been saved.
pub fn Books.commit(edit self, change: Change, user: Int?) fails Refusal | error.Error {
  // Just this change is applied, once it has been checked and, unless it only restricts, saved.
  claim before changes.apply(_, applied, _) {
    applied == change
      and changes.check_for_commit(change: change) returned _
      and (change is :add_speakers(_, _) | :withdraw(_) | :end_job(_, :failed(_, _))
        or is_saved(change))
  }

  // It's applied with the time and user that are saved with it, so a replay has the same.
  claim before changes.apply(_, _, stamp) {
    stamp.user == user
      and last bytes.encode<Entry>(entry) returned _
      and entry.at == stamp.at
      and entry.user == user
  }

  claim if succeeds {
    changes.apply called and is_saved(change) and @unsaved.is_empty()
  }

  // Nobody's yes is recorded unless this change gives it and is saved, and none that it takes back
  // is left.
  claim every grant in @ledger.consents.grants {
    ((old @ledger).consents.grants.has(grant) or (succeeds and changes.gives(change, grant)))
      and (not changes.takes_back(change, grant) or changes.check_for_commit failed _)
  }

  // No yes that a withdrawal covered is given again, unless staff say that they mean to.
  claim every grant in @ledger.consents.grants {
    (old @ledger).consents.grants.has(grant)
      or (change is :permit(permission) and permission.is_again)
      or every wish in (old @ledger).consents.wishes {
        wish.kind is :gave or not mentions(wish, grant)
      }
  }

  // A settlement that's refused or can't be saved changes nothing.
  claim if fails and change is :settle(_, _) { identical(@ledger, old @ledger) }

  // A withdrawal or a new speaker that isn't refused takes effect, whatever the disk does.
  claim if change is :add_speakers(_, _) | :withdraw(_) {
    changes.apply called or changes.check_for_commit failed _
  }

  // Every change is tallied once it's saved, but for those whose loss releases nothing and costs no
  // work. A job whose end is lost runs again.
  claim if succeeds and change is not :permit(_) | :settle(_, _) | :end_job(_, _) {
    Tally.note(entries: @entry_count) returned _
  }

  claim before Tally.note(_, _) { is_saved(change) }
  claim if succeeds { @entry_count == old @entry_count + (old @unsaved).size + 1 }

  changes.check_for_commit(@ledger, change)
  entry = Entry { at: Clock.now(), user, change }
  record = bytes.encode(entry)
  if change.only_restricts() {
    @apply(entry)
    @unsaved.push_back(record)
    @catch_up()
  } else {
    @catch_up()
    @save(record)
    @apply(entry)
  }

  if change.is_tallied() { @tally.note(@entry_count) }
}

// Whether the journal has accepted an entry for the change.
spec fn is_saved(change: Change) -> Bool {
  any bytes.encode<Entry>(entry) returned record {
    entry.change == change and wal.BlockingLog.append(record: record) returned _
  }
}

fn Books.save(edit self, record: [u8]) {
  claim @entry_count == old @entry_count + if succeeds { 1 } else { 0 }

  @journal.append(record)
  @entry_count += 1
}

fn Books.apply(edit self, entry: Entry) {
  proved require if entry.change is :hand_out(handout) {
    @ledger.permits(handout.file, handout.use)
  }

  changes.apply(edit @ledger, entry.change, entry.stamp())
  changed.wake_all()
}

// Saves the changes that the disk refused earlier.
pub fn Books.catch_up(edit self) fails error.Error {
  claim if succeeds { @unsaved.is_empty() }
  claim @entry_count + @unsaved.size == old @entry_count + (old @unsaved).size
  claim every record in old @unsaved {
    wal.BlockingLog.append(record: record) returned _ or any left in @unsaved { left == record }
  }

  _ = @journal.repair()  // If this doesn't work, an append says why.
  while @unsaved.first() is some(record) {
    @save(record)
    _ = @unsaved.pop_front()
  }
}

pub fn Books.report(self, topic: reports.Topic) -> Text fails Refusal {
  reports.write(@ledger, topic)
}

pub data Stored { file: FileId, content: Content }

spec fn is_stored_as(ledger: Ledger, name: Str, stored: Stored) -> Bool {
  ledger.name_of(stored.file) == name and ledger.content_of(stored.file) == stored.content
}

pub fn Books.find_made(self, name: Str) -> Stored fails Refusal {
  claim if succeeds { is_stored_as(@ledger, name, result) }

  @stored(changes.find_made(@ledger, name))
}

pub fn Books.find_errors(self, name: Str) -> Stored fails Refusal {
  claim if succeeds { is_stored_as(@ledger, name, result) }

  @stored(changes.find_errors(@ledger, name))
}

pub fn Books.find_job(self, name: Str) -> JobId fails Refusal { changes.find_job(@ledger, name) }
pub fn Books.check_made(self, id: JobId) fails Refusal { changes.check_made(@ledger.jobs[id]) }

fn Books.stored(self, file: FileId) -> Stored {
  claim result.file == file and @ledger.content_of(file) == result.content

  Stored { file, content: @ledger.content_of(file) else panic("it was found to have content") }
}

pub fn Books.hand_out(edit self, handout: Handout) -> CopyId fails Refusal | error.Error {
  claim before Books.commit(_, change, _) { change == :hand_out(handout) }
  claim if succeeds { Books.commit returned _ }
  claim if succeeds {
    result == (old @ledger).copies.size and @ledger.copies[result].handout == handout
  }

  id = @ledger.copies.size
  @commit(:hand_out(handout), handout.user)
  id
}

// `inputs` has each file under the name that the command knows it by.
pub data Assignment { id: JobId, command: List<Text>, inputs: Map<Text, Stored> }

pub fn Books.assignment(self, id: JobId) -> Assignment? {
  // Only a pending job is run, and it's given no file but its sources.
  claim if result is some(assigned) {
    @ledger.is_pending(assigned.id)
      and every _, input in assigned.inputs { @ledger.jobs[assigned.id].sources.has(input.file) }
  }

  // The vault finds a recording by its content, so the wrong content would open another recording.
  claim if result is some(assigned) {
    every _, input in assigned.inputs { @ledger.content_of(input.file) == input.content }
  }

  if not @ledger.is_pending(id) { return none }
  job = @ledger.jobs[id]
  inputs = Map.of(job.sources, source => (@ledger.name_of(source), @stored(source)))
  Assignment { id, command: job.order.command, inputs }
}

pub fn Books.job_count(self) -> Size { @ledger.jobs.size }

pub fn Books.is_withdrawn(self, id: JobId) -> Bool {
  @ledger.jobs.get(id) is some(job) and job.is_withdrawn
}

pub fn Books.allows(self, work: Work) -> Bool {
  // No work goes on for a use that isn't permitted now.
  claim if result and work is :running(id) {
    @ledger.permits(:output(id), @ledger.jobs[id].order.use)
  }

  claim if result and work is :sending(id) {
    @ledger.permits(@ledger.copies[id].handout.file, @ledger.copies[id].handout.use)
  }

  match work {
    :running(id) => @ledger.is_pending(id)
    :sending(id) => not @ledger.copies[id].is_recalled
  }
}
