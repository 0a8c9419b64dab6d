// Starts the daemon: opens the data folder, listens on the socket and runs its tasks.
import error
import file_details
import io
import net
import semaphore { Semaphore }
import serving
import tasks
import unix
import ./capacity
import ./office { Books, Office }
import ./requests { Transfers }
import ./runner
import ./sandbox { Confinement }
import ./set_aside { Mover, SettingAside }
import ./vault { Vault, check_is_unused }
import ./waiting { Room, Waiting }
import ./work { Roster, Underway }

// Only this user may connect, and the members of `staff_group`.
pub data Options { staff_group: Int?, max_running: Size, confinement: Confinement }

// Serves until the task is canceled.
pub fn serve(data: Path, socket: Path, options: Options) {
  // Before anyone can connect, a withdrawal or an added speaker that a crash cut short is finished,
  // and the outputs of lost jobs are set aside.
  claim before listen(_, _) {
    Vault.set_aside returned _ and Vault.set_aside_unknown returned _
  }

  // Nothing is changed in a folder until it's found to have a ledger, or no file in the way.
  claim before io.make_private_folders(_, _) { may_be_used(data) }
  claim before Books.open(opened) { opened == data and may_be_used(data) }
  claim before Vault.open(opened) { opened == data and may_be_used(data) }

  if not office.has_ledger(data) { check_is_unused(data) }
  io.make_private_folders(data)
  if options.confinement.exposing(io.real_path(data)) is some(folder) {
    fail error.other("jobs can read {folder}, so the data folder has to be apart from it")
  }

  at_once = capacity.of_this_process(options.max_running)
  if at_once.jobs < options.max_running {
    Log.line("there are only enough open files to run {at_once.jobs} jobs at once")
  }

  with Office = Books.open(data),
      Underway = Roster.new(),
      Waiting = Room.new(at_once.waits),
      Transfers = Semaphore.new(at_once.transfers),
      SettingAside = Mover.new() {
    vault = Vault.open(data)
    set_aside.at_start(vault)
    _serving = serving.begin()  // A log line that isn't read in time is dropped from here on.
    listener = listen(socket, options.staff_group)
    Log.line("listening on {socket.display()}")
    _ = tasks.all(
      () => tasks.workers(
        max_tasks: at_once.clients,
        () => listener.next_client(),
        client => requests.answer(vault, client),
      ),
      () => runner.run_jobs(vault, options.confinement, at_once.jobs),
      () => set_aside.keep_retrying(vault),
    )
  }
}

spec fn may_be_used(data: Path) -> Bool {
  office.has_ledger(data) returned true or check_is_unused(data) returned _
}

fn listen(socket: Path, staff_group: Int?) -> net.Conn {
  // A socket's mode comes from the umask, and a chmod afterward would be too late to narrow it.
  _ = unix.ProcessControl.umask(0o077)
  listener = net.listen_at(socket)
  if staff_group is not none {
    file_details.chown(socket, none, staff_group)
    file_details.chmod(socket, 0o660)
  }

  listener
}
