// The one way for a file's bytes to leave the daemon.
import io
import ./changes { Refusal }
import ./ledger { CopyId, Handout }
import ./names
import ./office { Office, Stored }
import ./protocol { Get, Reply, Wire }
import ./vault { Vault }
import ./work

// The copy is recorded before its first byte is sent, so a withdrawal lists it however the transfer
// ends. The client keeps it only after the last reply, which is when it counts as released.
pub fn hand_out(store: Vault, edit wire: Wire, stored: Stored, request: Get, user: Int) {
  // No byte is sent until the copy is on record.
  claim before Wire.send_bytes(_, _) { Office.hand_out returned _ }

  use = names.key(request.use)
  handout = Handout { file: stored.file, use, recipient: request.recipient, user, at: Clock.now() }
  Office.check(:hand_out(handout))
  file = store.open_checked(stored.file, stored.content)
  id = Office.hand_out(handout)

  work.while_allowed(
    :sending(id),
    () => send_copy(edit wire, id, file, stored.content.size),
  ) catch e {
    // A reply can't follow part of a file, so the client just sees the connection close.
    Log.line("copy {id + 1} was cut off: {e}")
  }
}

fn send_copy(edit wire: Wire, id: CopyId, file: io.File, size: Size) {
  // The client is told to keep the copy only if it has just been found not to be recalled.
  claim before Wire.send<Reply>(_, reply) {
    if reply is :done(_) { last Office.allows returned true }
  }

  wire.send(Reply.sending(size))
  vault.read_in_turns(file, piece => wire.send_bytes(piece))
  wire.receive_confirmation()
  if Office.allows(:sending(id)) { wire.send(Reply.done("handed out as copy {id + 1}\n")) }
}
