// The work that's underway. A withdrawal, an added speaker or a cancellation has to interrupt what
// it affects before it's acknowledged.
import error
import tasks
import ./ledger { CopyId, JobId }
import ./office { Office }

// Something that takes a while, and needs permission for all of that time.
pub type Work = running(JobId) | sending(CopyId)

pub shared port Underway = Roster { begin, finish, has, list }

pub type Roster { works: Set<Work> = Set() }

const finished = tasks.Notify.new()

pub fn Roster.new() -> Roster { Roster {} }

fn Roster.begin(edit self, work: Work) { @works.add(work) }

fn Roster.finish(edit self, work: Work) {
  @works.swap_remove(work)
  finished.wake_all()
}

fn Roster.has(self, work: Work) -> Bool { @works.has(work) }

fn Roster.list(self) -> List<Work> {
  claim every work: Work { result.has(work) == @works.has(work) }

  @works.keys()
}

unique type Begun { work: Work } cleanup Underway.finish(work)

// Runs `steps`, and cancels them as soon as the ledger no longer allows the work.
pub fn while_allowed<R: Owned, E>(work: Work, steps: fn() -> R fails E) -> R {
  Underway.begin(work)
  _begun = Begun { work }
  tasks.cancel_when(steps, () => {
    _ = office.changed.wait_until(forever, () => not Office.allows(work))
  })
}

// Waits until all the work that's no longer allowed has ended.
pub fn wait_for_stopped() {
  claim if succeeds {
    last no_longer_allowed returned stopping
      and every work in stopping { Underway.has(work) returned false }
  }

  stopping = no_longer_allowed()
  if not finished.wait_until(forever, () => not stopping.any(work => Underway.has(work))) {
    fail error.other("the daemon is shutting down")
  }
}

fn no_longer_allowed() -> List<Work> {
  claim last Underway.list returned underway and every work in underway {
    if result.has(work) {
      Office.allows(work) returned false
    } else {
      Office.allows(work) returned true
    }
  }

  Underway.list().filter(work => not Office.allows(work))
}
