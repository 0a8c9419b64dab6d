// Everything that can happen to the ledger, and the reasons for refusing it.
import ./consents {
  Grant, Permission, Stamp, Withdrawal, records_permission, records_withdrawal, undoes,
}
import ./ledger {
  Content, FileId, HandedOut, Handout, Job, JobId, Ledger, Order, Outcome, Settlement,
}
import ./names { likeness }

pub type Change =
  | add_recording(name: Text, speakers: List<Text>, content: Content)
  | add_speakers(recording: Text, speakers: List<Text>)
  | permit(Permission)
  | withdraw(Withdrawal)
  | submit(Order)
  | end_job(JobId, Outcome)
  | hand_out(Handout)
  | settle(copy_numbers: List<Int>, note: Text)

// Whether the change only takes something away, so that it's safer to apply than to refuse.
pub fn Change.only_restricts(self) -> Bool {
  self is :add_speakers(_, _) | :withdraw(_) | :end_job(_, :failed(_, _))
}

// Whether the daemon has to refuse to start if the journal loses this change.
pub fn Change.is_tallied(self) -> Bool {
  match self {
    :add_recording(_, _, _) | :add_speakers(_, _) | :withdraw(_) | :submit(_) | :hand_out(_) => true
    // Losing one of these releases nothing, and a job whose end is lost just runs again.
    :permit(_) | :settle(_, _) | :end_job(_, _) => false
  }
}

pub type Refusal =
  | name_taken(Text)
  | no_such_file(Text)
  | not_a_job(Text)
  | not_a_recording(Text)
  | alike_speakers(List<Alike>)
  | no_inputs
  | not_made(Text)
  | job_failed(name: Text, reason: Text)
  | no_errors(Text)
  | withdrawn(Text)
  | not_pending
  | unknown_speaker(Text)
  | unknown_use(Text)
  | not_a_speaker(speaker: Text, recording: Text)
  | not_permitted(name: Text, use: Text)
  | undoes_withdrawal(speaker: Text, wish_number: Int)
  | no_such_copy(number: Int)
  | not_recalled(number: Int)

// A name that's new to a recording, and that of a speaker who's already in it.
pub data Alike { name: Text, speaker: Text }

pub fn Refusal.message(self) -> Text {
  match self {
    :name_taken(name) => "the name {name} is taken"
    :no_such_file(name) => "nothing is named {name}"
    :not_a_job(name) => "{name} is a recording, and not a job"
    :not_a_recording(name) => "{name} is a job, and not a recording"
    :alike_speakers(pairs) => {
      found = pairs.map(pair => "{pair.name} is like the speaker {pair.speaker}").join(", and ")
      "{found}, so check the spelling, and add --someone-else only for another person"
    }
    :no_inputs => "a job needs at least one input"
    :not_made(name) => "{name} hasn't been made"
    :job_failed(name, reason) => "{name} failed: {reason}"
    :no_errors(name) => "{name} isn't a job whose command failed"
    :withdrawn(name) => "permission for {name} was withdrawn"
    :not_pending => "that job has already ended"
    :unknown_speaker(speaker) => "no recording has a speaker named {speaker}"
    :unknown_use(use) => "nobody has ever permitted a use named {use}"
    :not_a_speaker(speaker, recording) =>
      "{speaker} isn't a speaker in a recording named {recording}"
    :not_permitted(name, use) => "{name} isn't permitted for {use}"
    :undoes_withdrawal(speaker, number) =>
      "wish {number} withdrew some of that, so add --again only if {speaker} has since agreed to it"
    :no_such_copy(number) => "there's no copy {number}"
    :not_recalled(number) => "copy {number} was never recalled"
  }
}

// Every new change has to pass this, which fails with a Refusal unless it may be made now.
pub fn check_for_commit(ledger: Ledger, change: Change) {
  // Beyond a replay's check, it refuses just a permission that would undo a withdrawal unawares.
  claim succeeds == (check_for_replay returned _ and not undoes_unawares(ledger, change))
  claim before check_for_replay(checked_in, checked) {
    identical(checked_in, ledger) and checked == change
  }

  check_for_replay(ledger, change)
  if change is :permit(permission)
      and not permission.is_again
      and ledger.consents.undone_by(permission) is some(id) {
    fail Refusal.undoes_withdrawal(permission.speaker, id + 1)
  }
}

spec fn undoes_unawares(ledger: Ledger, change: Change) -> Bool {
  change is :permit(permission)
    and not permission.is_again
    and any wish in ledger.consents.wishes { undoes(ledger.consents, permission, wish) }
}

// A speaker can't be removed, so `add-speaker` looks for a slip in a name before it commits. That
// can't be part of `check_for_commit`, since --someone-else waives it, and a Change doesn't say
// whether that was given. Nor can a replay ask it, since a journal may have added alike speakers.
pub fn check_for_add_speaker(ledger: Ledger, recording: Str, named: [Text]) {
  claim fails
    == (ledger.consents.speakers.get(recording) is some(present) and any name in named {
      not present.has(name) and any speaker in present { likeness(speaker) == likeness(name) }
    })

  speakers = ledger.consents.speakers.get(recording) else return
  known = Set.of(speakers)
  by_likeness = Map.of(speakers, speaker => (likeness(speaker), speaker))
  pairs = named
    .filter(name => not known.has(name) and by_likeness.has(likeness(name)))
    .map(name => Alike { name, speaker: by_likeness[likeness(name)] })
  if not pairs.is_empty() { fail Refusal.alike_speakers(pairs) }
}

// Fails with a Refusal unless the change can be applied. That's all that a replay asks, since a
// permission that was saved before there was an --again took effect without it.
pub fn check_for_replay(ledger: Ledger, change: Change) {
  // A copy is handed out just when its use is permitted, and a withdrawn job can't finish.
  claim if change is :hand_out(handout) { succeeds == ledger.permits(handout.file, handout.use) }
  claim if succeeds and change is :end_job(id, _) { not ledger.jobs[id].is_withdrawn }

  // Speakers can be added to any recording, and to nothing else.
  claim if change is :add_speakers(name, _) { succeeds == ledger.originals.has(name) }

  // A speaker's wishes are refused only if they name something that isn't theirs or isn't known.
  claim if change is :permit(Permission { speaker, recordings, .. }) {
    succeeds == every name in recordings { ledger.consents.speaks_in(speaker, name) }
  }

  claim if change is :withdraw(Withdrawal { speaker, recordings, uses, .. }) {
    succeeds
      == ((any _, speakers in ledger.consents.speakers { speakers.has(speaker) })
        and (every name in recordings { ledger.consents.speaks_in(speaker, name) })
        and every use in uses { ledger.consents.known_uses.has(use) })
  }

  // A job is accepted only if each of its inputs permits its use.
  claim if succeeds and change is :submit(order) {
    every input in order.inputs {
      ledger.find(input) is some(file) and ledger.permits(file, order.use)
    }
  }

  claim if change is :settle(numbers, _) {
    succeeds == every number in numbers {
      1 <= number <= ledger.copies.size and ledger.copies[number - 1].is_recalled
    }
  }

  match change {
    :add_recording(name, _, _) => check_name_is_free(ledger, name)
    :add_speakers(name, _) => if find(ledger, name) is :output(_) {
      fail Refusal.not_a_recording(name)
    }
    :permit(permission) => check_speaks_in(ledger, permission.speaker, permission.recordings)
    :withdraw(withdrawal) => check_withdrawal(ledger, withdrawal)
    :submit(order) => {
      check_name_is_free(ledger, order.name)
      if order.inputs.is_empty() { fail Refusal.no_inputs }
      for input in order.inputs { check_permits(ledger, find_made(ledger, input), order.use) }
    }
    :end_job(id, _) => if not ledger.is_pending(id) { fail Refusal.not_pending }
    :hand_out(handout) => check_permits(ledger, handout.file, handout.use)
    :settle(numbers, _) => for number in numbers { check_recalled(ledger, number) }
  }
}

// Applies a change that `check_for_replay` has passed.
pub fn apply(edit ledger: Ledger, change: Change, stamp: Stamp) {
  proved require if change is :hand_out(handout) { ledger.permits(handout.file, handout.use) }

  // A permission adds just what it names, a withdrawal takes just what it names, and no other
  // change touches anyone's wishes.
  claim every grant: Grant {
    ledger.consents.grants.has(grant)
      == (gives(change, grant)
        or ((old ledger).consents.grants.has(grant) and not takes_back(change, grant)))
  }

  // Each of those two is kept as the next wish, even if it's a repeat, and nothing else is.
  spec next = (old ledger).consents.wishes.size
  claim ledger.consents.wishes.size
    == next + if change is :permit(_) | :withdraw(_) { 1 } else { 0 }
  claim if change is :permit(permission) {
    records_permission(ledger.consents.wishes[next], permission, stamp)
  }

  claim if change is :withdraw(withdrawal) {
    records_withdrawal(ledger.consents.wishes[next], withdrawal, stamp, (old ledger).consents)
  }

  // Adding speakers adds just those people, to just that recording.
  claim if change is :add_speakers(recording, speakers) {
    every name: Text, speaker: Text {
      ledger.consents.speaks_in(speaker, name)
        == ((old ledger).consents.speaks_in(speaker, name)
          or (name == recording and speakers.has(speaker)))
    }
  }

  // The other changes are recorded as they're given.
  claim if change is :add_recording(name, speakers, content) {
    ledger.originals.get(name) == content and ledger.consents.speakers.get(name) == speakers
  }

  claim if change is :submit(order) {
    ledger.jobs.get((old ledger).jobs.size) is some(job)
      and job.is_pending()
      and job.order == order
      and job.sources.size == order.inputs.size
      and every at, input in order.inputs { (old ledger).find(input) == job.sources[at] }
  }

  claim if change is :end_job(id, outcome) { ledger.jobs[id].outcome == outcome }
  claim if change is :hand_out(handout) {
    ledger.copies == (old ledger).copies + [HandedOut { handout }]
  }

  // A recalled copy stays open until that very copy is settled, and keeps its first settlement.
  claim every id, each in (old ledger).copies {
    if each.settlement is none and change is :settle(numbers, note) and numbers.has(id + 1) {
      ledger.copies[id].settlement == Settlement { stamp, note }
    } else {
      ledger.copies[id].settlement == each.settlement
    }
  }

  // Settling permits nothing, and every copy stays listed as it was.
  claim if change is :settle(_, _) {
    identical(ledger.consents, (old ledger).consents)
      and identical(ledger.jobs, (old ledger).jobs)
      and every id, each in (old ledger).copies {
        ledger.copies[id].is_recalled == each.is_recalled
      }
  }

  match change {
    :add_recording(name, speakers, content) => ledger.add_recording(name, speakers, content)
    :add_speakers(recording, speakers) => ledger.add_speakers(recording, speakers)
    :permit(permission) => ledger.permit(permission, stamp)
    :withdraw(withdrawal) => ledger.withdraw(withdrawal, stamp)
    :submit(order) => {
      sources = order.inputs.map(input => ledger.find(input) else panic("the check found it"))

      // allow(slow-guard): a job's inputs are checked once more, which costs little beside the job
      ledger.submit(order, sources)
    }
    :end_job(id, outcome) => ledger.end_job(id, outcome)
    :hand_out(handout) => ledger.hand_out(handout)
    :settle(numbers, note) => for number in numbers {
      ledger.settle(number - 1, Settlement { stamp, note })
    }
  }
}

pub spec fn gives(change: Change, grant: Grant) -> Bool {
  change is :permit(Permission { speaker, recordings, uses, .. })
    and grant.speaker == speaker
    and recordings.has(grant.recording)
    and uses.has(grant.use)
}

pub spec fn takes_back(change: Change, grant: Grant) -> Bool {
  change is :withdraw(Withdrawal { speaker, recordings, uses, .. })
    and grant.speaker == speaker
    and (recordings.size == 0 or recordings.has(grant.recording))
    and (uses.size == 0 or uses.has(grant.use))
}

pub fn find(ledger: Ledger, name: Str) -> FileId {
  ledger.find(name) else fail Refusal.no_such_file(name)
}

// Finds a recording, or the output of a job that succeeded.
pub fn find_made(ledger: Ledger, name: Str) -> FileId {
  file = find(ledger, name)
  if file is :output(id) { check_made(ledger.jobs[id]) }
  file
}

pub fn check_made(job: Job) {
  if job.is_withdrawn { fail Refusal.withdrawn(job.order.name) }
  outcome = job.outcome else fail Refusal.not_made(job.order.name)
  if outcome is :failed(reason, _) { fail Refusal.job_failed(job.order.name, reason) }
}

// Finds the errors that a failed command printed.
pub fn find_errors(ledger: Ledger, name: Str) -> FileId {
  file = find(ledger, name)
  if file is :output(id) and ledger.jobs[id].outcome is some(:failed(_, some(_))) { return file }
  fail Refusal.no_errors(name)
}

pub fn find_job(ledger: Ledger, name: Str) -> JobId {
  :output(id) = find(ledger, name) else fail Refusal.not_a_job(name)
  id
}

// A job that failed or was stopped gives its name up, so that staff can try again.
fn check_name_is_free(ledger: Ledger, name: Str) {
  is_taken = match ledger.find(name) else return {
    :recording(_) => true
    :output(id) => ledger.is_pending(id) or ledger.jobs[id].has_succeeded()
  }

  if is_taken { fail Refusal.name_taken(name) }
}

fn check_permits(ledger: Ledger, file: FileId, use: Str) {
  if ledger.permits(file, use) { return }
  if ledger.is_withdrawn(file) { fail Refusal.withdrawn(ledger.name_of(file)) }
  fail Refusal.not_permitted(ledger.name_of(file), use)
}

fn check_recalled(ledger: Ledger, number: Int) {
  if number < 1 or number > ledger.copies.size { fail Refusal.no_such_copy(number) }
  if not ledger.copies[number - 1].is_recalled { fail Refusal.not_recalled(number) }
}

fn check_speaks_in(ledger: Ledger, speaker: Str, recordings: [Text]) {
  for recording in recordings {
    if not ledger.consents.speaks_in(speaker, recording) {
      fail Refusal.not_a_speaker(speaker, recording)
    }
  }
}

pub fn check_speaker_is_known(ledger: Ledger, speaker: Str) {
  if not ledger.consents.speakers.any((_, all) => all.has(speaker)) {
    fail Refusal.unknown_speaker(speaker)
  }
}

// A misspelled withdrawal would take nothing back, so it mustn't be acknowledged.
fn check_withdrawal(ledger: Ledger, withdrawal: Withdrawal) {
  Withdrawal { speaker, recordings, uses, .. } = withdrawal
  check_speaker_is_known(ledger, speaker)
  check_speaks_in(ledger, speaker, recordings)
  for use in uses {
    if not ledger.consents.known_uses.has(use) { fail Refusal.unknown_use(use) }
  }
}
