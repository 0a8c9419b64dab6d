// When files are set aside: after a withdrawal or an added speaker, again if the disk interrupted
// that, and at each start. The vault does the moving.
import error
import semaphore { Semaphore }
import tasks
import ./changes { Change }
import ./office { Office }
import ./vault { Vault }
import ./work

pub shared port SettingAside = Mover { handle_turn, postpone, take_postponed }

pub type Mover {
  // Tasks move files one at a time, so that a crowd can't use up the open files. They don't share
  // the transfers' turns, which may last for a long time.
  turn: Semaphore,
  // The disk kept some files from being moved.
  is_postponed: Bool = false,
}

pub fn Mover.new() -> Mover { Mover { turn: Semaphore.new(1) } }

fn Mover.handle_turn(edit self, request: semaphore.Request) -> semaphore.Response uses tasks {
  @turn.handle(request)
}

fn Mover.postpone(edit self) { @is_postponed = true }
fn Mover.take_postponed(edit self) -> Bool { replace(edit @is_postponed, false) }

// Moves the outputs of jobs that the journal has lost, and any that a crash kept from moving.
pub fn at_start(vault: Vault) {
  vault.set_aside_unknown(id => id < Office.job_count())
  vault.set_aside(id => Office.is_withdrawn(id))
}

// Commits a withdrawal or an added speaker, and sets aside the files that have lost permission.
// `noun` is what a failure calls the change.
pub fn restrict(vault: Vault, change: Change, user: Int, noun: LogLine) {
  // It succeeds only once it's saved, the affected work has ended and the files have moved.
  claim if succeeds { Office.commit returned _ and Vault.set_aside returned _ }
  claim before Vault.set_aside(_, _) { work.wait_for_stopped returned _ }
  claim before work.wait_for_stopped() { Office.commit returned _ }

  Office.commit(change, user) catch error.Error(e) {
    SettingAside.postpone()
    fail error.other("the {noun} is in force, but isn't saved yet, so repeat it: {e}")
  }

  move_withdrawn(vault) catch e {
    fail error.other(
      "the {noun} is in force, but its files aren't set aside yet, so repeat it: {e}"
    )
  }
}

// Finishes any `restrict` that the disk interrupted, in case nobody repeats it.
pub fn keep_retrying(vault: Vault) {
  while tasks.sleep(5s) is :woke {
    Office.catch_up() catch e {
      Log.line("still not saved: {e}")
      continue
    }

    if SettingAside.take_postponed() {
      move_withdrawn(vault) catch e { Log.line("still not set aside: {e}") }
    }
  }
}

// A job that's being stopped may still leave a file, so this waits for those first.
fn move_withdrawn(vault: Vault) {
  work.wait_for_stopped()
  semaphore.with_permit_from(
    request => SettingAside.handle_turn(request),
    () => vault.set_aside(id => Office.is_withdrawn(id)),
  ) catch e {
    SettingAside.postpone()
    fail e
  }
}
