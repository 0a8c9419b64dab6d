// What a client and the daemon say to each other. A connection carries one request. Each message
// is a line of JSON, and a file's bytes follow the message that gives their size.
import error
import json { Json }
import net
import streams
import tasks
import ./names { Label, Name }

const max_request_bytes = 16 << 20

// How long the daemon waits for a client that has gone quiet.
const client_patience = 10m

pub type Names = List<Name> where it.size > 0, "is needed at least once"

// Speakers or uses as they enter the ledger. One with an invisible character would look like
// another, whose withdrawal would miss it. An older ledger may have some, so a withdrawal takes any
// Label.
pub type Labels = List<Label>
  where it.size > 0, "is needed at least once",
    it.all(label => names.is_visible(label)), "has an invisible character, so type it again"

pub type Words = List<Text> where it.size > 0, "is needed"
pub type Numbers = List<Int> where it.size > 0, "is needed"

pub data Add { name: Name, speakers: Labels, size: Size }
pub data AddSpeaker { recording: Name, speakers: Labels, someone_else: Bool = false }

pub data Permit {
  speaker: Label,
  recordings: Names,
  uses: Labels,
  note: Label? = none,
  again: Bool = false,
}

pub data Withdraw {
  speaker: Label,
  recordings: List<Name> = [],
  uses: List<Label> = [],
  note: Label? = none,
}

pub data Account { speaker: Label }
pub data Get { name: Name, use: Label, recipient: Label }
pub data Settle { copies: Numbers, note: Label }
pub data Run { name: Name, use: Label, inputs: Names, command: Words }
pub data Named { name: Name }

pub type Request =
  | add(Add)
  | add_speaker(AddSpeaker)
  | permit(Permit)
  | withdraw(Withdraw)
  | account(Account)
  | run(Run)
  | wait(Named)
  | cancel(Named)
  | get(Get)
  | errors(Get)
  | copies
  | open_copies
  | settle(Settle)
  | list
  | show(Named)

pub Request is Json { tag = :member("request") }

// `ready` asks for a file's bytes, and `sending` comes before them. Either way, the client then
// confirms that they were whole. The other replies end the conversation.
pub type Reply = ready | sending(Size) | done(Text) | refused(Text) | failed(Text)

pub Reply is Json

// A client's word that a file's bytes were whole.
const confirmation = `"whole"`

pub type Wire {
  pub readonly connection: net.Conn,
  buffer: streams.Buffer,
  patience: Duration,
  max_line_bytes: Size,
}

pub fn Wire.to_client(take connection: net.Conn) -> Wire {
  Wire {
    connection,
    buffer: streams.Buffer.new(),
    patience: client_patience,
    max_line_bytes: max_request_bytes,
  }
}

pub fn Wire.to_daemon(take connection: net.Conn) -> Wire {
  Wire {
    connection,
    buffer: streams.Buffer.new(),
    patience: forever,
    max_line_bytes: Size.largest(),
  }
}

pub fn Wire.send<T: Json>(self, message: T) { @send_bytes("{json.encode(message)}\n") }

pub fn Wire.send_bytes(self, bytes: [u8]) {
  tasks.limit_waits(@patience, () => @connection.add(bytes))
}

pub fn Wire.confirm(self) { @send_bytes("{confirmation}\n") }

// A misspelled field is refused, since a request without it might mean something else.
pub fn Wire.receive<T: Json + Owned>(edit self) -> T {
  json.decode_strict<T>(@receive_line()) catch json.Error(e) {
    fail error.other("bad message: {e}")
  }
}

pub fn Wire.receive_confirmation(edit self) {
  if @receive_line() != confirmation.bytes { fail error.other("the transfer wasn't confirmed") }
}

pub fn Wire.wait_for_close(self) {
  if @connection.next() is not none { fail error.other("the client spoke out of turn") }
}

pub fn Wire.receive_bytes<E>(edit self, size: Size, add: fn([u8]) fails E) {
  var left = size
  while left > 0 {
    if @buffer.is_empty() { @read_more() }
    count = min(left, @buffer.size())
    add(@buffer.read(count))
    left -= count
  }
}

fn Wire.receive_line(edit self) -> List<u8> {
  var line = List<u8>()
  loop {
    (part, rest) = @buffer.buffered().cut('\n')
    is_whole = rest is not none
    line.extend(part)
    if line.size > @max_line_bytes { fail error.other("the message is too long") }
    @buffer.skip(if is_whole { part.size + 1 } else { part.size })
    if is_whole { return line }
    @read_more()
  }
}

fn Wire.read_more(edit self) {
  piece = tasks.limit_waits(@patience, () => @connection.next())
  @buffer.push(piece else fail error.other("the connection closed early"))
}
