// The staff's end of the socket. Each function returns the text to print.
import error
import file_details
import net
import system
import ./names { Name }
import ./protocol { Add, Labels, Reply, Request, Wire }

pub data Refused { reason: Text }

pub fn ask(socket: Path, request: Request) -> Text {
  var wire = open(socket, request)
  conclude(wire.receive<Reply>())
}

pub fn add(socket: Path, name: Name, speakers: Labels, path: Path) -> Text {
  file = file_details.open_regular_file(path)
  size = file.size()
  var wire = open(socket, :add(Add { name, speakers, size }))
  reply = wire.receive<Reply>()
  if reply is not :ready { return conclude(reply) }

  file.fail_if_changed(() => {
    if file.size() != size { fail file.error(:changed) }
    file.read_with(max_bytes: size, piece => wire.send_bytes(piece))
  })

  wire.confirm()
  conclude(wire.receive<Reply>())
}

fn open(socket: Path, request: Request) -> Wire {
  wire = Wire.to_daemon(net.connect_at(socket))
  wire.send(request)
  wire
}

fn conclude(reply: Reply) -> Text {
  match reply {
    :done(text) => text
    :refused(reason) => fail Refused { reason }
    :failed(reason) => fail error.other(system.unquoted_line(reason))
    :ready => fail error.other("the daemon answered out of turn")
  }
}
