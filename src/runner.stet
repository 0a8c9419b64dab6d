// Runs the pending jobs, in the order that they were submitted.
import io
import tasks
import ./changes { Refusal }
import ./ledger { JobId, Outcome }
import ./office { Assignment, Office }
import ./sandbox { Confinement }
import ./vault { Draft, Vault }
import ./work

shared port Queue = Cursor { advance }

// Each job before `next` has been given to a worker, or didn't need to be.
type Cursor { next: JobId = 0 }

// Returns the job that it passed, or none if it's at the end.
fn Cursor.advance(edit self, job_count: Size) -> JobId? {
  if @next >= job_count { return none }
  @next += 1
  @next - 1
}

// A job that's running when the task is canceled stays pending, so the next start runs it again.
pub fn run_jobs(store: Vault, confinement: Confinement, max_running: Size) {
  with Queue = Cursor {} {
    tasks.workers(
      max_tasks: max_running,
      () => office.changed.wait_for_item(next_job),
      job => work.while_allowed(:running(job.id), () => run_job(store, confinement, job)),
    )
  }
}

fn next_job() -> Assignment? {
  claim if result is some(job) {
    last Office.assignment returned some(assigned) and identical(job, assigned)
  }

  while Queue.advance(Office.job_count()) is some(id) {
    if Office.assignment(id) is some(job) { return job }
  }

  none
}

fn run_job(store: Vault, confinement: Confinement, job: Assignment) {
  // It opens no stored file but the job's inputs, and what it makes is kept as that job's, under
  // that job's restrictions.
  claim before Vault.open_checked(_, file, content) {
    any _, input in job.inputs { input.file == file and input.content == content }
  }

  claim before Vault.keep_output(_, id, _) { id == job.id }
  claim before Office.commit(change, _) { change is :end_job(id, _) and id == job.id }

  store.with_scratch(scratch => {
    outcome = make_output(store, confinement, job, scratch)

    // The office refuses this if a withdrawal came first, however narrowly.
    Office.commit(:end_job(job.id, outcome), none)
  }) catch e {
    if tasks.is_canceled() or e is Refusal(_) { return }
    Office.commit(:end_job(job.id, :failed("{e}", none)), none) catch unsaved {
      Log.line("job {job.id} failed: {e}, and then: {unsaved}")
    }
  }
}

fn make_output(store: Vault, confinement: Confinement, job: Assignment, scratch: Path) -> Outcome {
  folder: Path = "{scratch}/inputs"
  io.make_private_folders(folder, durable: false)
  for name, input in job.inputs {
    file = store.open_checked(input.file, input.content)
    io.save_with("{folder}/{name}", durable: false, add => vault.read_in_turns(file, add))
  }

  output = Draft.write(
    scratch,
    add => confinement.run(job.command, folder, add),
  ) catch sandbox.Failed(e) {
    if tasks.is_canceled() { fail e }
    errors = Draft.write(scratch, add => add(e.errors))
    store.keep_output(job.id, errors)
    return :failed(e.reason, errors.content)
  }

  store.keep_output(job.id, output)
  :made(output.content)
}
