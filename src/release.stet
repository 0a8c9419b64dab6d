// The one way for a file's bytes to leave the daemon.
import ./changes { Refusal }
import ./ledger { Handout }
import ./names
import ./office { Office, Stored }
import ./protocol { Get, Reply, Wire }
import ./vault { Vault }
import ./work

// The copy is recorded before its first byte is sent, so a withdrawal lists it however the transfer
// ends. The client keeps it only after the last reply, which is when it counts as released.
pub fn hand_out(store: Vault, edit wire: Wire, stored: Stored, request: Get, user: Int) {
  use = names.key(request.use)
  handout = Handout { file: stored.file, use, recipient: request.recipient, user, at: Clock.now() }
  Office.check(:hand_out(handout))
  file = store.open_checked(stored.file, stored.content)
  id = Office.hand_out(handout)

  work.while_allowed(:sending(id), () => {
    wire.send(Reply.sending(stored.content.size))
    vault.read_in_turns(file, piece => wire.send_bytes(piece))
    wire.receive_confirmation()
    if Office.allows(:sending(id)) { wire.send(Reply.done("handed out as copy {id + 1}\n")) }
  }) catch e {
    // A reply can't follow part of a file, so the client just sees the connection close.
    Log.line("copy {id + 1} was cut off: {e}")
  }
}
