// The one way for a file's bytes to leave the daemon.
import io
import tasks
import ./changes { Refusal }
import ./ledger { CopyId, Handout }
import ./names
import ./office { Office, Stored }
import ./protocol { Get, Reply, Wire }
import ./vault { Vault }
import ./work

// How long a client has to put a copy in place once it's told to keep it. Withdrawals wait for
// that, so a client that's suspended mustn't hold them up for long.
const time_to_keep = 20s

// The copy is recorded before its first byte is sent, so a withdrawal lists it however the transfer
// ends. The client keeps it only after the last reply, and then closes the connection.
pub fn hand_out(store: Vault, edit wire: Wire, stored: Stored, request: Get, user: Int) {
  // No byte is sent until the copy is on record.
  claim before Wire.send_bytes(_, _) { Office.hand_out returned _ }

  // The record is of the file that's opened, for the use and the recipient that were asked for.
  claim before Vault.open_checked(_, file, content) {
    file == stored.file and content == stored.content
  }

  claim before Office.hand_out(handout) {
    handout.file == stored.file
      and handout.use == names.key(request.use)
      and handout.recipient == request.recipient
      and handout.user == user
  }

  // It's this copy's own recall that cuts the transfer off, and that stops the client keeping it.
  claim before work.while_allowed(watched, _) {
    last Office.hand_out returned id and watched == :sending(id)
  }

  claim before send_copy(_, sent, _, _) { last Office.hand_out returned id and sent == id }
  claim never uses Wire.send_bytes except [send_copy]

  use = names.key(request.use)
  handout = Handout { file: stored.file, use, recipient: request.recipient, user, at: Clock.now() }
  Office.check_for_commit(:hand_out(handout))
  file = store.open_checked(stored.file, stored.content)
  id = Office.hand_out(handout)

  work.while_allowed(
    :sending(id),
    () => send_copy(edit wire, id, file, stored.content.size),
  ) catch e {
    // A reply can't follow part of a file, so the client just sees the connection close.
    Log.line("copy {id + 1} was cut off: {e}")
  }
}

fn send_copy(edit wire: Wire, id: CopyId, file: io.File, size: Size) {
  // The client is told to keep the copy only if, once it has all arrived, it's found not to be
  // recalled.
  claim before Wire.send<Reply>(_, reply) {
    if reply is :done(_) { last Office.allows(:sending(id)) returned true }
  }

  claim before Office.allows(_) { Wire.receive_confirmation returned _ }

  wire.send(Reply.sending(size))
  vault.read_in_turns(file, piece => wire.send_bytes(piece))
  wire.receive_confirmation()
  if not Office.allows(:sending(id)) { return }

  // It's now too late to cut the copy off, so a withdrawal has to wait until it's in place.
  wire.send(Reply.done("handed out as copy {id + 1}\n"))
  tasks.uncanceled(time_to_keep, () => wire.wait_for_close()) catch e {
    Log.line("copy {id + 1} was released, but its client didn't finish: {e}")
  }
}
