// The staff's end of the socket. Each function returns the text to print.
import error
import file_details
import io
import net
import printf
import system
import ./names { Name }
import ./protocol { Add, Get, Labels, Reply, Request, Wire }

pub data Refused { reason: Text }

pub fn ask(socket: Path, request: Request) -> Text {
  var wire = open(socket, request)
  conclude(wire.receive<Reply>())
}

pub fn add(socket: Path, name: Name, speakers: Labels, path: Path) -> Text {
  file = file_details.open_regular_file(path)
  size = file.size()
  var wire = open(socket, :add(Add { name, speakers, size }))
  reply = wire.receive<Reply>()
  if reply is not :ready { return conclude(reply) }

  file.fail_if_changed(() => {
    if file.size() != size { fail file.error(:changed) }
    file.read_with(max_bytes: size, piece => wire.send_bytes(piece))
  })

  wire.confirm()
  conclude(wire.receive<Reply>())
}

// The copy gets its name only once the daemon has released it.
pub fn get(socket: Path, request: Get, out: Path) -> Text {
  if io.stat_no_follow(out) is not none { fail io.error(out, :exists) }
  var receipt = ""
  io.save_with(out, write => { receipt = download(socket, :get(request), write) })
  receipt
}

// Errors may quote a recording, so the daemon hands them out as it does any other copy.
pub fn errors(socket: Path, request: Get) -> Text {
  var printed = List<u8>()
  _ = download(socket, :errors(request), piece => printed.extend(piece))
  printed.utf8_lossy().lines().map(line => "{printf.replace_control_chars(line)}\n").join("")
}

fn download(socket: Path, request: Request, write: fn([u8]) fails io.Error) -> Text {
  claim if succeeds { last Wire.receive<Reply> returned :done(_) }

  var wire = open(socket, request)
  reply = wire.receive<Reply>()
  :sending(size) = reply else return conclude(reply)
  last = {
    wire.receive_bytes(size, write)
    wire.confirm()
    wire.receive<Reply>()
  } catch error.Error(e) {
    fail error.other("the copy was cut off, perhaps by a withdrawal, and wasn't kept: {e}")
  }

  conclude(last)
}

fn open(socket: Path, request: Request) -> Wire {
  wire = Wire.to_daemon(net.connect_at(socket))
  wire.send(request)
  wire
}

fn conclude(reply: Reply) -> Text {
  match reply {
    :done(text) => text
    :refused(reason) => fail Refused { reason }
    :failed(reason) => fail error.other(system.unquoted_line(reason))
    :ready | :sending(_) => fail error.other("the daemon answered out of turn")
  }
}
