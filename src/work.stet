// Work that a withdrawal has to interrupt before it's acknowledged.
import error
import tasks
import ./office { Office, Work }

unique type Underway { work: Work } cleanup Office.finish(work)

// Runs `steps`, and cancels them as soon as the ledger no longer allows the work.
pub fn while_allowed<R: Owned, E>(work: Work, steps: fn() -> R fails E) -> R {
  Office.begin(work)
  _underway = Underway { work }
  tasks.cancel_when(steps, () => {
    _ = office.changed.wait_until(forever, () => not Office.allows(work))
  })
}

// Waits until all the work that's no longer allowed has ended.
pub fn wait_for_stopped() {
  claim if succeeds {
    last Office.stopping returned stopping
      and every work in stopping { Office.is_underway(work) returned false }
  }

  stopping = Office.stopping()
  if not office.changed.wait_until(
    forever,
    () => not stopping.any(work => Office.is_underway(work)),
  ) {
    fail error.other("the daemon is shutting down")
  }
}
