// Listens on the socket, and answers each request in a task of its own.
import error
import file_details
import io
import net
import semaphore { Semaphore, with_permit }
import serving
import tasks
import unix
import ./capacity
import ./changes { Change, Refusal }
import ./consents { Permission, Withdrawal }
import ./ledger { Content, Order }
import ./names { Label, Name }
import ./office { Books, Office }
import ./protocol { Add, AddSpeaker, Get, Permit, Reply, Request, Run, Settle, Wire, Withdraw }
import ./release
import ./runner
import ./sandbox { Confinement }
import ./set_aside { Mover, SettingAside }
import ./vault { Draft, Vault, check_is_unused }
import ./waiting { Room, Waiting }
import ./work

// Only this user may connect, and the members of `staff_group`.
pub data Options { staff_group: Int?, max_running: Size, confinement: Confinement }

// An `add`, a `get` or an `errors` waits for a turn, so that a crowd can't use up the open files.
shared port Transfers = Semaphore

// Serves until the task is canceled.
pub fn serve(data: Path, socket: Path, options: Options) {
  // Before anyone can connect, a withdrawal or an added speaker that a crash cut short is finished,
  // and the outputs of lost jobs are set aside.
  claim before listen(_, _) {
    Vault.set_aside returned _ and Vault.set_aside_unknown returned _
  }

  // Nothing is changed in a folder until it's found to have a ledger, or no file in the way.
  claim before io.make_private_folders(_, _) { may_be_used(data) }
  claim before Books.open(opened) { opened == data and may_be_used(data) }
  claim before Vault.open(opened) { opened == data and may_be_used(data) }

  if not office.has_ledger(data) { check_is_unused(data) }
  io.make_private_folders(data)
  if options.confinement.exposing(io.real_path(data)) is some(folder) {
    fail error.other("jobs can read {folder}, so the data folder has to be apart from it")
  }

  at_once = capacity.of_this_process(options.max_running)
  if at_once.jobs < options.max_running {
    Log.line("there are only enough open files to run {at_once.jobs} jobs at once")
  }

  with Office = Books.open(data),
      Waiting = Room.new(at_once.waits),
      Transfers = Semaphore.new(at_once.transfers),
      SettingAside = Mover.new() {
    vault = Vault.open(data)
    set_aside.at_start(vault)
    _serving = serving.begin()  // A log line that isn't read in time is dropped from here on.
    listener = listen(socket, options.staff_group)
    Log.line("listening on {socket.display()}")
    _ = tasks.all(
      () => tasks.workers(
        max_tasks: at_once.clients,
        () => listener.next_client(),
        client => answer(vault, client),
      ),
      () => runner.run_jobs(vault, options.confinement, at_once.jobs),
      () => set_aside.keep_retrying(vault),
    )
  }
}

spec fn may_be_used(data: Path) -> Bool {
  office.has_ledger(data) returned true or check_is_unused(data) returned _
}

fn listen(socket: Path, staff_group: Int?) -> net.Conn {
  // A socket's mode comes from the umask, and a chmod afterward would be too late to narrow it.
  _ = unix.ProcessControl.umask(0o077)
  listener = net.listen_at(socket)
  if staff_group is not none {
    file_details.chown(socket, none, staff_group)
    file_details.chmod(socket, 0o660)
  }

  listener
}

fn answer(vault: Vault, take client: net.Conn) {
  :known(peer) = Sockets.peer_credentials(client) else return
  var wire = Wire.to_client(client)
  handle(vault, edit wire, peer.user) catch e {
    reply: Reply = match e {
      Refusal(refusal) => :refused(refusal.message())
      else => {
        Log.line("a request failed: {e}")
        :failed("{e}")
      }
    }

    wire.send(reply) catch lost { Log.line("a reply was lost: {lost}") }
  }
}

// Whether `keys` are those of the labels that were typed, with none added or left out.
spec fn are_keys_of(keys: [Text], labels: [Label]) -> Bool {
  (every label in labels { keys.has(names.key(label)) }) and every key in keys {
    any label in labels { key == names.key(label) }
  }
}

spec fn are_same(texts: [Text], typed: [Name]) -> Bool {
  texts.size == typed.size and every at, name in typed { texts[at] == name }
}

// Whether this is the change that the request asks for.
pub spec fn asks_for(request: Request, change: Change) -> Bool {
  match request {
    :add(asked) => change is :add_recording(name, speakers, _)
      and name == asked.name
      and are_keys_of(speakers, asked.speakers)
    :add_speaker(asked) => change is :add_speakers(recording, speakers)
      and recording == asked.recording
      and are_keys_of(speakers, asked.speakers)
    :permit(asked) => change is :permit(given)
      and given.speaker == names.key(asked.speaker)
      and are_same(given.recordings, asked.recordings)
      and are_keys_of(given.uses, asked.uses)
      and given.note == asked.note
      and given.is_again == asked.again
    :withdraw(asked) => change is :withdraw(taken)
      and taken.speaker == names.key(asked.speaker)
      and are_same(taken.recordings, asked.recordings)
      and are_keys_of(taken.uses, asked.uses)
      and taken.note == asked.note
    :run(asked) => change is :submit(order)
      and order.name == asked.name
      and order.use == names.key(asked.use)
      and are_same(order.inputs, asked.inputs)
      and order.command == asked.command
    :settle(asked) =>
      change is :settle(numbers, note) and numbers == asked.copies and note == asked.note
    :cancel(_) => change is :end_job(_, :failed(_, none))
    else => false
  }
}

fn handle(vault: Vault, edit wire: Wire, user: Int) {
  // A request commits only what it asks for, in the name of the user who sent it. A copy's
  // record is covered by the claims of `release.hand_out` and `Books.hand_out`.
  claim before Office.commit(change, asker) {
    asker == user and last Wire.receive<Request> returned request and asks_for(request, change)
  } except [Office.hand_out]

  // And it isn't told that its change is done unless the commit succeeded.
  claim before Wire.send<Reply>(_, reply) {
    if reply is :done(_) {
      last Wire.receive<Request> returned request and match request {
        :add_speaker(_) | :withdraw(_) => set_aside.restrict returned _
        :add(_) | :permit(_) | :run(_) | :cancel(_) | :settle(_) => Office.commit returned _
        else => true
      }
    }
  } except [Office.hand_out]

  // It moves files only through `restrict`, which has the claims on the order of those steps.
  claim never uses Vault.set_aside except [set_aside.restrict]

  text = match wire.receive<Request>() {
    :add(request) => with_permit(Transfers, () => add(vault, edit wire, request, user))
    :add_speaker(request) => add_speaker(vault, request, user)
    :permit(request) => permit(request, user)
    :withdraw(request) => withdraw(vault, request, user)
    :account(request) => Office.report(:account(names.key(request.speaker)))
    :run(request) => submit(request, user)
    :wait(job) => wait_for(wire, job.name)
    :cancel(job) => cancel(job.name, user)
    :get(get) => return with_permit(Transfers, () => {
      release.hand_out(vault, edit wire, Office.find_made(get.name), get, user)
    })
    :errors(get) => return with_permit(Transfers, () => {
      release.hand_out(vault, edit wire, Office.find_errors(get.name), get, user)
    })
    :copies => Office.report(:copies)
    :open_copies => Office.report(:open_copies)
    :settle(request) => settle(request, user)
    :list => Office.report(:everything)
    :show(file) => Office.report(:file(file.name))
  }

  wire.send(Reply.done(text))
}

fn add(vault: Vault, edit wire: Wire, request: Add, user: Int) -> Text {
  Add { name, size, .. } = request
  speakers = names.keys(request.speakers)

  // This spares the client a long upload. The commit checks again.
  Office.check(:add_recording(name, speakers, Content { size, sha256: "" }))
  wire.send(Reply.ready)
  vault.with_scratch(folder => {
    draft = Draft.write(folder, write => wire.receive_bytes(size, write))
    wire.receive_confirmation()
    vault.keep_original(draft)
    Office.commit(:add_recording(name, speakers, draft.content), user)
  })

  "added {name}, with no uses permitted yet\n"
}

fn add_speaker(vault: Vault, request: AddSpeaker, user: Int) -> Text {
  // Nothing is added until the names have been checked, unless staff say that they mean them.
  claim before Office.commit(change, _) {
    change is :add_speakers(recording, named)
      and (request.someone_else or Office.check_none_alike(recording, named) returned _)
  }

  // Don't wait between this check and the commit, or another task could add an alike name.
  speakers = names.keys(request.speakers)
  if not request.someone_else { Office.check_none_alike(request.recording, speakers) }

  // This is committed even if nobody is new, since it may repeat one that was never finished.
  set_aside.restrict(vault, :add_speakers(request.recording, speakers), user, "addition")
  Office.report(:speakers(request.recording, speakers))
}

fn permit(request: Permit, user: Int) -> Text {
  speaker = names.key(request.speaker)
  recordings = request.recordings.map(name => Text(name))
  permission = Permission {
    speaker,
    recordings,
    uses: names.keys(request.uses),
    note: request.note,
    is_again: request.again,
  }

  Office.commit(:permit(permission), user)
  Office.report(:permits(speaker, recordings))
}

fn withdraw(vault: Vault, request: Withdraw, user: Int) -> Text {
  // What's committed, and then reported on, is the withdrawal that was asked for.
  claim before Office.commit(change, _) { asks_for(:withdraw(request), change) }
  claim before Office.report(topic) {
    topic is :withdrawal(reported) and Office.commit(:withdraw(reported)) returned _
  }

  withdrawal = Withdrawal {
    speaker: names.key(request.speaker),
    recordings: request.recordings.map(name => Text(name)),
    uses: names.keys(request.uses),
    note: request.note,
  }

  set_aside.restrict(vault, :withdraw(withdrawal), user, "withdrawal")
  Office.report(:withdrawal(withdrawal))
}

fn settle(request: Settle, user: Int) -> Text {
  Office.commit(:settle(request.copies, request.note), user)
  Office.report(:numbered_copies(request.copies))
}

fn submit(request: Run, user: Int) -> Text {
  Run { name, command, .. } = request
  inputs = request.inputs.map(input => Text(input))
  Office.commit(:submit(Order { name, use: names.key(request.use), inputs, command }), user)
  "queued {name}\n"
}

fn wait_for(wire: Wire, name: Str) -> Text {
  // It needs no room if its job has ended.
  claim before waiting.take_place() {
    last Office.find_job returned id and last Office.allows(:running(id)) returned true
  }

  id = Office.find_job(name)
  if Office.allows(:running(id)) {
    _place = waiting.take_place()
    Net.cancel_on_close(wire.connection, true)
    if not office.changed.wait_until(forever, () => not Office.allows(:running(id))) {
      fail error.other("the wait for a job was interrupted")
    }
  }

  Office.check_made(id)
  "{name} is ready\n"
}

fn cancel(name: Str, user: Int) -> Text {
  Office.commit(:end_job(Office.find_job(name), :failed("it was canceled", none)), user)
  work.wait_for_stopped()
  "canceled {name}\n"
}
