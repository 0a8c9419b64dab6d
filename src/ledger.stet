// The recordings, the jobs that were run on them, and what each file may be used for.
import ./consents { Consents, Grant, Withdrawal }

pub data Content { size: Size, sha256: Text }

// A job's place in the ledger's list.
pub type JobId = Size
pub type FileId = recording(Text) | output(JobId)

// What staff asked for. `name` is the name of the file that it makes.
pub data Order { name: Text, use: Text, inputs: List<Text>, command: List<Text> }

// The errors that a failed command printed may quote its inputs. So they take the place of its
// output, under the same restrictions.
pub type Outcome = made(Content) | failed(reason: Text, errors: Content?)

pub data Job {
  order: Order,
  sources: List<FileId>,
  // Every recording that it comes from, however indirectly.
  recordings: Set<Text>,
  outcome: Outcome? = none,
  // It was stopped if it has no outcome, and otherwise its file is set aside.
  is_withdrawn: Bool = false,
}

pub fn Job.is_pending(self) -> Bool { @outcome is none and not @is_withdrawn }

// A copy that has left the daemon, in whole or in part. `user` is the Unix user who fetched it.
pub data Handout { file: FileId, use: Text, recipient: Text, user: Int, at: Moment }

// A recalled copy is one that staff have to ask for back.
pub data HandedOut { handout: Handout, is_recalled: Bool = false }
pub type CopyId = Size

pub type Ledger {
  pub readonly consents: Consents = Consents.new(),
  pub readonly originals: Map<Text, Content> = Map(),
  pub readonly jobs: List<Job> = [],
  // The latest job of each name.
  pub readonly job_ids: Map<Text, JobId> = Map(),
  pub readonly copies: List<HandedOut> = [],
}

pub fn Ledger.new() -> Ledger { Ledger {} }

pub fn Ledger.find(self, name: Str) -> FileId? {
  if @originals.has(name) { :recording(name) } else { :output(try @job_ids.get(name)) }
}

pub fn Ledger.permits(self, file: FileId, use: Str) -> Bool {
  match file {
    :recording(name) => @consents.permits(name, use)
    :output(id) =>
      @jobs.get(id) is some(job) and not job.is_withdrawn and all_permit(@consents, job, use)
  }
}

fn all_permit(consents: Consents, job: Job, use: Str) -> Bool {
  job.recordings.all(recording => consents.permits(recording, use))
}

pub fn Ledger.add_recording(edit self, name: Str, speakers: [Text], content: Content) {
  require not @originals.has(name)

  @consents.add_recording(name, speakers)
  @originals[name] = content
}

pub fn Ledger.grant(edit self, grant: Grant) { @consents.grant(grant) }

pub fn Ledger.submit(edit self, order: Order, sources: [FileId]) {
  require not sources.is_empty()
  require sources.all(source => @permits(source, order.use))

  var recordings = Set<Text>()
  for source in sources {
    match source {
      :recording(name) => recordings.add(name)
      :output(id) => recordings.add_all(@jobs[id].recordings)
    }
  }

  @job_ids[order.name] = @jobs.size
  @jobs.push(Job { order, sources, recordings })
}

pub fn Ledger.end_job(edit self, id: JobId, outcome: Outcome) {
  require @jobs.get(id) is some(job) and job.is_pending()

  @jobs[id].outcome = outcome
}

pub fn Ledger.hand_out(edit self, handout: Handout) {
  require @permits(handout.file, handout.use)

  @copies.push(HandedOut { handout })
}

// Takes back permission, and withdraws each job that was ordered for a use that it no longer
// permits, or that read the output of such a job. Then recalls the copies that aren't permitted.
pub fn Ledger.withdraw(edit self, withdrawal: Withdrawal) {
  @consents.withdraw(withdrawal)

  // A job comes after its sources, so one pass reaches all that was made from a withdrawn file.
  for id in 0..@jobs.size {
    if has_lost_permission(@consents, @jobs, @jobs[id]) { @jobs[id].is_withdrawn = true }
  }

  for id in 0..@copies.size {
    handout = @copies[id].handout
    if not @permits(handout.file, handout.use) { @copies[id].is_recalled = true }
  }
}

fn has_lost_permission(consents: Consents, jobs: [Job], job: Job) -> Bool {
  not all_permit(consents, job, job.order.use)
    or job.sources.any(source => source is :output(id) and jobs[id].is_withdrawn)
}
