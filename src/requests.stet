// Carries out one client's request, and replies to it.
import error
import net
import semaphore { Semaphore, with_permit }
import ./changes { Refusal }
import ./consents { Permission, Withdrawal }
import ./ledger { Content, Order }
import ./names
import ./office { Office }
import ./protocol { Add, AddSpeaker, Permit, Reply, Request, Run, Settle, Wire, Withdraw }
import ./release
import ./request_spec { asks_for }
import ./set_aside
import ./vault { Draft, Vault }
import ./waiting
import ./work

// An `add`, a `get` or an `errors` waits for a turn, so that a crowd can't use up the open files.
pub shared port Transfers = Semaphore

pub fn answer(vault: Vault, take client: net.Conn) {
  :known(peer) = Sockets.peer_credentials(client) else return
  var wire = Wire.to_client(client)
  handle(vault, edit wire, peer.user) catch e {
    reply: Reply = match e {
      Refusal(refusal) => :refused(refusal.message())
      else => {
        Log.line("a request failed: {e}")
        :failed("{e}")
      }
    }

    wire.send(reply) catch lost { Log.line("a reply was lost: {lost}") }
  }
}

fn handle(vault: Vault, edit wire: Wire, user: Int) {
  // A request commits only what it asks for, in the name of the user who sent it. A copy's
  // record is covered by the claims of `release.hand_out` and `Books.hand_out`.
  claim before Office.commit(change, asker) {
    asker == user and last Wire.receive<Request> returned request and asks_for(request, change)
  } except [Office.hand_out]

  // And it isn't told that its change is done unless the commit succeeded.
  claim before Wire.send<Reply>(_, reply) {
    if reply is :done(_) {
      last Wire.receive<Request> returned request and match request {
        :add_speaker(_) | :withdraw(_) => set_aside.restrict returned _
        :add(_) | :permit(_) | :run(_) | :cancel(_) | :settle(_) => Office.commit returned _
        else => true
      }
    }
  } except [Office.hand_out]

  // It moves files only through `restrict`, which has the claims on the order of those steps.
  claim never uses Vault.set_aside except [set_aside.restrict]

  text = match wire.receive<Request>() {
    :add(request) => with_permit(Transfers, () => add(vault, edit wire, request, user))
    :add_speaker(request) => add_speaker(vault, request, user)
    :permit(request) => permit(request, user)
    :withdraw(request) => withdraw(vault, request, user)
    :account(request) => Office.report(:account(names.key(request.speaker)))
    :run(request) => submit(request, user)
    :wait(job) => wait_for(wire, job.name)
    :cancel(job) => cancel(job.name, user)
    :get(get) => return with_permit(Transfers, () => {
      release.hand_out(vault, edit wire, Office.find_made(get.name), get, user)
    })
    :errors(get) => return with_permit(Transfers, () => {
      release.hand_out(vault, edit wire, Office.find_errors(get.name), get, user)
    })
    :copies => Office.report(:copies)
    :open_copies => Office.report(:open_copies)
    :settle(request) => settle(request, user)
    :list => Office.report(:everything)
    :show(file) => Office.report(:file(file.name))
  }

  wire.send(Reply.done(text))
}

fn add(vault: Vault, edit wire: Wire, request: Add, user: Int) -> Text {
  Add { name, size, .. } = request
  speakers = names.keys(request.speakers)

  // This spares the client a long upload. The commit checks again.
  Office.check_for_commit(:add_recording(name, speakers, Content { size, sha256: "" }))
  wire.send(Reply.ready)
  vault.with_scratch(folder => {
    draft = Draft.write(folder, write => wire.receive_bytes(size, write))
    wire.receive_confirmation()
    vault.keep_original(draft)
    Office.commit(:add_recording(name, speakers, draft.content), user)
  })

  "added {name}, with no uses permitted yet\n"
}

fn add_speaker(vault: Vault, request: AddSpeaker, user: Int) -> Text {
  // Nothing is added until the names have been checked, unless staff say that they mean them.
  claim before Office.commit(change, _) {
    change is :add_speakers(recording, named)
      and (request.someone_else or Office.check_for_add_speaker(recording, named) returned _)
  }

  // Don't wait between this check and the commit, or another task could add an alike name.
  speakers = names.keys(request.speakers)
  if not request.someone_else { Office.check_for_add_speaker(request.recording, speakers) }

  // This is committed even if nobody is new, since it may repeat one that was never finished.
  set_aside.restrict(vault, :add_speakers(request.recording, speakers), user, "addition")
  Office.report(:add_speaker(request.recording, speakers))
}

fn permit(request: Permit, user: Int) -> Text {
  speaker = names.key(request.speaker)
  recordings = request.recordings.map(name => Text(name))
  permission = Permission {
    speaker,
    recordings,
    uses: names.keys(request.uses),
    note: request.note,
    is_again: request.again,
  }

  Office.commit(:permit(permission), user)
  Office.report(:permits(speaker, recordings))
}

fn withdraw(vault: Vault, request: Withdraw, user: Int) -> Text {
  // What's committed, and then reported on, is the withdrawal that was asked for.
  claim before Office.commit(change, _) { asks_for(:withdraw(request), change) }
  claim before Office.report(topic) {
    topic is :withdrawal(reported) and Office.commit(:withdraw(reported)) returned _
  }

  withdrawal = Withdrawal {
    speaker: names.key(request.speaker),
    recordings: request.recordings.map(name => Text(name)),
    uses: names.keys(request.uses),
    note: request.note,
  }

  set_aside.restrict(vault, :withdraw(withdrawal), user, "withdrawal")
  Office.report(:withdrawal(withdrawal))
}

fn settle(request: Settle, user: Int) -> Text {
  Office.commit(:settle(request.copies, request.note), user)
  Office.report(:numbered_copies(request.copies))
}

fn submit(request: Run, user: Int) -> Text {
  Run { name, command, .. } = request
  inputs = request.inputs.map(input => Text(input))
  Office.commit(:submit(Order { name, use: names.key(request.use), inputs, command }), user)
  "queued {name}\n"
}

fn wait_for(wire: Wire, name: Str) -> Text {
  // It needs no room if its job has ended.
  claim before waiting.take_place() {
    last Office.find_job returned id and last Office.allows(:running(id)) returned true
  }

  id = Office.find_job(name)
  if Office.allows(:running(id)) {
    _place = waiting.take_place()
    Net.cancel_on_close(wire.connection, true)
    if not office.changed.wait_until(forever, () => not Office.allows(:running(id))) {
      fail error.other("the wait for a job was interrupted")
    }
  }

  Office.check_made(id)
  "{name} is ready\n"
}

fn cancel(name: Str, user: Int) -> Text {
  Office.commit(:end_job(Office.find_job(name), :failed("it was canceled", none)), user)
  work.wait_for_stopped()
  "canceled {name}\n"
}
