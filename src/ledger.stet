// The recordings, the jobs that were run on them, and what each file may be used for.
import ./consents { Consents, Grant, Permission, Stamp, Withdrawal, says_yes_to }

pub data Content { size: Size, sha256: Text }

// A job's place in the ledger's list.
pub type JobId = Size
pub type FileId = recording(Text) | output(JobId)

// What staff asked for. `name` is the name of the file that it makes.
pub data Order { name: Text, use: Text, inputs: List<Text>, command: List<Text> }

// The errors that a failed command printed may quote its inputs. So they take the place of its
// output, under the same restrictions.
pub type Outcome = made(Content) | failed(reason: Text, errors: Content?)

pub data Job {
  order: Order,
  sources: List<FileId>,
  // Every recording that it comes from, however indirectly.
  recordings: Set<Text>,
  outcome: Outcome? = none,
  // It was stopped if it has no outcome, and otherwise its file is set aside.
  is_withdrawn: Bool = false,
}

pub fn Job.is_pending(self) -> Bool { @outcome is none and not @is_withdrawn }
pub fn Job.has_succeeded(self) -> Bool { @outcome is some(:made(_)) }

// A copy that has left the daemon, in whole or in part. `user` is the Unix user who fetched it.
pub data Handout { file: FileId, use: Text, recipient: Text, user: Int, at: Moment }

// Staff's word that a recalled copy was returned or destroyed.
pub data Settlement { stamp: Stamp, note: Text }

// A recalled copy is one that staff have to ask for back. It's still a recalled one once it's
// settled.
pub data HandedOut { handout: Handout, is_recalled: Bool = false, settlement: Settlement? = none }

// A copy's place in the ledger's list. Staff know it by its number, which is one more.
pub type CopyId = Size

pub type Ledger {
  pub readonly consents: Consents = Consents.new(),
  pub readonly originals: Map<Text, Content> = Map(),
  pub readonly jobs: List<Job> = [],
  // The latest job of each name.
  pub readonly job_ids: Map<Text, JobId> = Map(),
  pub readonly copies: List<HandedOut> = [],
}
  claim every name, _ in @consents.speakers { @originals.has(name) }
  claim every name, id in @job_ids { id < @jobs.size and @jobs[id].order.name == name }
  // Each job carries the restrictions of each of its sources.
  claim every id, job in @jobs {
    every source in job.sources { inherits(@jobs, id, source) }
  }
  // It has at least one source, and no restriction that none of them has.
  claim every job in @jobs {
    job.sources.size > 0 and every name in job.recordings {
      any source in job.sources { carries(@jobs, source, name) }
    }
  }
  claim every job in @jobs {
    every source in job.sources {
      if source is :output(id) and @jobs[id].is_withdrawn { job.is_withdrawn }
    }
  }
  // A job that isn't withdrawn has permission for the use that it was ordered for.
  claim every job in @jobs {
    job.is_withdrawn or all_permit(@consents, job, job.order.use)
  }
  // A copy whose use isn't permitted is listed for recall.
  claim every each in @copies {
    each.is_recalled or file_permits(@consents, @jobs, each.handout.file, each.handout.use)
  }
  // Only a recalled copy is settled, and only `settle` touches a settlement.
  claim every each in @copies { each.is_recalled or each.settlement is none }
  claim every method except [settle] {
    every id, each in old @copies {
      id < @copies.size and @copies[id].settlement == each.settlement
    }
  }
  // Only `permit` adds a yes, and only `withdraw` takes one away.
  claim every method except [permit] {
    every grant in @consents.grants { (old @consents).grants.has(grant) }
  }
  claim every method except [withdraw] {
    every grant in (old @consents).grants { @consents.grants.has(grant) }
  }
  // No wish is changed, dropped or given another number.
  claim every method {
    every id, wish in (old @consents).wishes {
      id < @consents.wishes.size and identical(@consents.wishes[id], wish)
    }
  }
  // No recording is replaced, and no speaker is dropped from one. Only `add_speakers` adds any.
  claim every method {
    every name, content in old @originals { @originals.get(name) == content }
  }
  claim every method {
    every name, earlier in (old @consents).speakers {
      @consents.speakers.get(name) is some(now)
        and earlier.size <= now.size
        and now[..earlier.size] == earlier
    }
  }
  claim every method except [add_speakers] {
    every name, _ in old @originals {
      @consents.speakers.get(name) == (old @consents).speakers.get(name)
    }
  }
  // A job keeps the order, sources and recordings that it was submitted with, and only one that's
  // pending can be given an outcome.
  claim every method {
    every id, job in old @jobs {
      id < @jobs.size
        and @jobs[id].order == job.order
        and @jobs[id].sources == job.sources
        and identical(@jobs[id].recordings, job.recordings)
        and (@jobs[id].outcome == job.outcome or (job.outcome is none and not job.is_withdrawn))
    }
  }
  // What's withdrawn stays withdrawn, and no copy is forgotten.
  claim every method {
    every id, job in old @jobs {
      id < @jobs.size and (@jobs[id].is_withdrawn or not job.is_withdrawn)
    }
  }
  claim every method {
    every id, each in old @copies {
      id < @copies.size
        and @copies[id].handout == each.handout
        and (@copies[id].is_recalled or not each.is_recalled)
    }
  }

spec fn inherits(jobs: [Job], id: Int, source: FileId) -> Bool {
  match source {
    :recording(name) => jobs[id].recordings.has(name)
    :output(earlier) => earlier < id
      and every name in jobs[earlier].recordings { jobs[id].recordings.has(name) }
  }
}

// Whether the file is that recording, or was made from it.
pub spec fn carries(jobs: [Job], file: FileId, recording: Text) -> Bool {
  match file {
    :recording(name) => name == recording
    :output(id) => id < jobs.size and jobs[id].recordings.has(recording)
  }
}

pub fn Ledger.new() -> Ledger {
  claim result.consents.grants.is_empty()

  Ledger {}
}

pub fn Ledger.find(self, name: Str) -> FileId? {
  claim if result is some(:recording(found)) { found == name }
  claim if result is some(:output(id)) { @jobs[id].order.name == name }

  if @originals.has(name) { :recording(name) } else { :output(try @job_ids.get(name)) }
}

pub fn Ledger.name_of(self, file: FileId) -> Text {
  match file {
    :recording(name) => name
    :output(id) => @jobs[id].order.name
  }
}

// What's stored for the file. A job has nothing until it ends.
pub fn Ledger.content_of(self, file: FileId) -> Content? {
  claim if file is :recording(name) { result == @originals.get(name) }

  match file {
    :recording(name) => @originals[name]
    :output(id) => match try @jobs[id].outcome {
      :made(content) => content
      :failed(_, errors) => errors
    }
  }
}

pub fn Ledger.is_pending(self, id: JobId) -> Bool {
  @jobs.get(id) is some(job) and job.is_pending()
}

pub fn Ledger.is_withdrawn(self, file: FileId) -> Bool {
  file is :output(id) and @jobs[id].is_withdrawn
}

pub fn Ledger.permits(self, file: FileId, use: Str) -> Bool {
  file_permits(@consents, @jobs, file, use)
}

fn file_permits(consents: Consents, jobs: [Job], file: FileId, use: Str) -> Bool {
  match file {
    :recording(name) => consents.permits(name, use)
    :output(id) =>
      jobs.get(id) is some(job) and not job.is_withdrawn and all_permit(consents, job, use)
  }
}

fn all_permit(consents: Consents, job: Job, use: Str) -> Bool {
  job.recordings.all(recording => consents.permits(recording, use))
}

pub fn Ledger.add_recording(edit self, name: Str, speakers: [Text], content: Content) {
  require not @originals.has(name)
  claim @originals.get(name) == content and @consents.speakers.get(name) == speakers
  claim every use: Text { not @permits(:recording(name), use) }

  @consents.add_recording(name, speakers)
  @originals[name] = content
}

// A new speaker hasn't said yes to anything, so this withdraws the jobs that come from the
// recording, and recalls their copies and its own.
pub fn Ledger.add_speakers(edit self, recording: Str, speakers: [Text]) {
  require @originals.has(recording)

  // If anyone is new, the recording permits nothing.
  claim every speaker in speakers {
    (old @consents).speaks_in(speaker, recording)
      or every use: Text { not @permits(:recording(recording), use) }
  }

  // Nothing is withdrawn or recalled without cause.
  claim every id, job in old @jobs {
    @jobs[id].is_withdrawn == (job.is_withdrawn or is_affected(@consents, @jobs, job))
  }

  claim every id, each in old @copies {
    @copies[id].is_recalled
      == (each.is_recalled or not @permits(each.handout.file, each.handout.use))
  }

  // Naming only those who already speak in it costs no job and no copy.
  claim if every speaker in speakers { (old @consents).speaks_in(speaker, recording) } {
    (every id, job in old @jobs { @jobs[id].is_withdrawn == job.is_withdrawn })
      and every id, each in old @copies { @copies[id].is_recalled == each.is_recalled }
  }

  if @consents.add_speakers(recording, speakers) { enforce(@consents, edit @jobs, edit @copies) }
}

pub fn Ledger.permit(edit self, permission: Permission, stamp: Stamp) {
  claim every grant: Grant {
    @consents.grants.has(grant)
      == (says_yes_to(permission, grant) or (old @consents).grants.has(grant))
  }

  @consents.permit(permission, stamp)
}

pub fn Ledger.submit(edit self, order: Order, sources: [FileId]) {
  require not sources.is_empty()
  require sources.all(source => @permits(source, order.use))
  claim @jobs.size == old @jobs.size + 1
  claim @jobs.last() is some(job)
    and job.is_pending()
    and job.order == order
    and job.sources == sources

  var recordings = Set<Text>()
  for at, source in sources {
    invariant every name: Text {
      recordings.has(name) == any done in sources[..at] { carries(@jobs, done, name) }
    }

    match source {
      :recording(name) => recordings.add(name)
      :output(id) => recordings.add_all(@jobs[id].recordings)
    }
  }

  prove every source in sources {
    match source {
      :recording(name) => recordings.has(name)
      :output(id) => every name in @jobs[id].recordings { recordings.has(name) }
    }
  }

  @job_ids[order.name] = @jobs.size
  @jobs.push(Job { order, sources, recordings })
}

pub fn Ledger.end_job(edit self, id: JobId, outcome: Outcome) {
  require @is_pending(id)

  @jobs[id].outcome = outcome
}

pub fn Ledger.hand_out(edit self, handout: Handout) {
  proved require @permits(handout.file, handout.use)
  claim @copies == old @copies + [HandedOut { handout }]

  @copies.push(HandedOut { handout })
}

pub fn Ledger.settle(edit self, id: CopyId, settlement: Settlement) {
  require @copies[id].is_recalled
  claim @copies.size == old @copies.size
  claim every at, each in old @copies {
    @copies[at].is_recalled == each.is_recalled
      and @copies[at].settlement
        == if at == id and each.settlement is none { settlement } else { each.settlement }
  }

  if @copies[id].settlement is none { @copies[id].settlement = settlement }
}

// Takes back permission, withdraws the jobs that depended on it, and recalls their copies.
pub fn Ledger.withdraw(edit self, withdrawal: Withdrawal, stamp: Stamp) {
  claim every grant: Grant {
    @consents.grants.has(grant)
      == ((old @consents).grants.has(grant) and not withdrawal.covers(grant))
  }

  // The speaker's recordings no longer permit what was taken back, and other speakers' wishes
  // stand.
  claim every lost: Grant {
    if lost.speaker == withdrawal.speaker
        and @consents.speaks_in(lost.speaker, lost.recording)
        and is_named(withdrawal.recordings, lost.recording)
        and is_named(withdrawal.uses, lost.use) {
      not @permits(:recording(lost.recording), lost.use)
    }
  }

  claim every grant in (old @consents).grants {
    grant.speaker == withdrawal.speaker or @consents.grants.has(grant)
  }

  // Nothing is withdrawn or recalled without cause.
  claim every id, job in old @jobs {
    @jobs[id].is_withdrawn == (job.is_withdrawn or is_affected(@consents, @jobs, job))
  }

  claim every id, each in old @copies {
    @copies[id].is_recalled
      == (each.is_recalled or not @permits(each.handout.file, each.handout.use))
  }

  // All that it withdraws or recalls comes from a recording that it's about, so its list has them.
  claim every id, job in old @jobs {
    if @jobs[id].is_withdrawn and not job.is_withdrawn {
      reaches(withdrawal, @consents, @jobs, :output(id))
    }
  }

  claim every id, each in old @copies {
    if @copies[id].is_recalled and not each.is_recalled {
      reaches(withdrawal, @consents, @jobs, each.handout.file)
    }
  }

  @consents.withdraw(withdrawal, stamp)
  enforce(@consents, edit @jobs, edit @copies)
}

// Withdraws the jobs and recalls the copies that the consents no longer permit.
fn enforce(consents: Consents, edit jobs: List<Job>, edit copies: List<HandedOut>) {
  // A job comes after its sources, so one pass reaches all that was made from a withdrawn file.
  proved require every id, job in jobs {
    every source in job.sources { inherits(jobs, id, source) }
  }

  for id in 0..jobs.size {
    invariant every at, job in old jobs {
      jobs[at].is_withdrawn == (job.is_withdrawn or (at < id and is_affected(consents, jobs, job)))
    }

    if has_lost_permission(consents, jobs, jobs[id]) { jobs[id].is_withdrawn = true }
  }

  for edit each in copies {
    if not file_permits(consents, jobs, each.handout.file, each.handout.use) {
      each.is_recalled = true
    }
  }
}

fn has_lost_permission(consents: Consents, jobs: [Job], job: Job) -> Bool {
  not all_permit(consents, job, job.order.use)
    or job.sources.any(source => source is :output(id) and jobs[id].is_withdrawn)
}

spec fn is_named(names: [Text], name: Text) -> Bool { names.size == 0 or names.has(name) }

pub spec fn is_about(withdrawal: Withdrawal, consents: Consents, recording: Text) -> Bool {
  consents.speaks_in(withdrawal.speaker, recording) and is_named(withdrawal.recordings, recording)
}

// Whether the file is a recording that the withdrawal is about, or was made from one.
spec fn reaches(withdrawal: Withdrawal, consents: Consents, jobs: [Job], file: FileId) -> Bool {
  match file {
    :recording(name) => is_about(withdrawal, consents, name)
    :output(id) => id < jobs.size
      and any name in jobs[id].recordings { is_about(withdrawal, consents, name) }
  }
}

spec fn is_affected(consents: Consents, jobs: [Job], job: Job) -> Bool {
  (any recording in job.recordings { not consents.permits(recording, job.order.use) })
    or any source in job.sources {
      source is :output(id) and id < jobs.size and jobs[id].is_withdrawn
    }
}

// An output permits only the uses that all its sources permit.
pub proof fn sources_permit_it_too(ledger: Ledger, id: JobId, use: Text) {
  require ledger.permits(:output(id), use)
  claim every source in ledger.jobs[id].sources { ledger.permits(source, use) }
}

// An output that isn't set aside does permit every use that all its sources permit.
pub proof fn sources_are_enough(ledger: Ledger, id: JobId, use: Text) {
  require id < ledger.jobs.size and not ledger.jobs[id].is_withdrawn
  require every source in ledger.jobs[id].sources { ledger.permits(source, use) }
  claim ledger.permits(:output(id), use)
}

// Whether each file in `chain` was read by the job that made the one before it.
spec fn is_lineage(jobs: [Job], chain: [FileId]) -> Bool {
  every at in 1..chain.size {
    chain[at - 1] is :output(id) and id < jobs.size and jobs[id].sources.has(chain[at])
  }
}

// Nobody's voice is used for something that they haven't agreed to, however many jobs it has been
// through.
pub proof fn every_voice_agreed(ledger: Ledger, chain: [FileId], grant: Grant) {
  require chain.last() == :recording(grant.recording) and is_lineage(ledger.jobs, chain)
  require ledger.consents.speaks_in(grant.speaker, grant.recording)
  require ledger.permits(chain[0], grant.use)
  claim ledger.consents.grants.has(grant)

  if chain.size > 1 and chain[0] is :output(id) {
    sources_permit_it_too(ledger, id, grant.use)
    every_voice_agreed(ledger, chain[1..], grant)
  }
}
