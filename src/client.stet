// The staff's end of the socket. A function's result is the text to print.
import error
import file_details
import io
import net
import printf
import system
import ./names { Name }
import ./new_file { NewFile }
import ./protocol { Add, Get, Labels, Reply, Request, Wire }

pub data Refused { reason: Text }

pub fn ask(socket: Path, request: Request) -> Text {
  var wire = open(socket, request)
  conclude(wire.receive<Reply>())
}

pub fn add(socket: Path, name: Name, speakers: Labels, path: Path) -> Text {
  file = file_details.open_regular_file(path)
  size = file.size()
  var wire = open(socket, :add(Add { name, speakers, size }))
  reply = wire.receive<Reply>()
  if reply is not :ready { return conclude(reply) }

  file.fail_if_changed(() => {
    if file.size() != size { fail file.error(:changed) }
    file.read_with(max_bytes: size, piece => wire.send_bytes(piece))
  })

  wire.confirm()
  conclude(wire.receive<Reply>())
}

// The copy gets its name only once the daemon has released it, and only if that name is still free.
pub fn get(socket: Path, request: Get, out: Path) -> Text {
  claim before system.Disk.publish(_, _, _) { ask_to_keep returned _ and NewFile.sync returned _ }

  // This keeps a copy that can't be saved from being listed as handed out.
  if io.stat_no_follow(out) is not none { fail io.error(out, :exists) }

  new_file.with_draft(out, file => {
    var wire = download(socket, :get(request), piece => file.add(piece))

    // The sync may be long, and a withdrawal can't cut the copy off once it has been released.
    file.sync()
    receipt = ask_to_keep(edit wire)
    file.give_name()
    receipt
  })
}

// Errors may quote a recording, so the daemon hands them out as it does any other copy.
pub fn print_errors(socket: Path, request: Get) {
  claim before io.write_stdout(_) { ask_to_keep returned _ }

  var printed = List<u8>()
  var wire = download(socket, :errors(request), piece => printed.extend(piece))
  _ = ask_to_keep(edit wire)
  lines = printed.utf8_lossy().lines().map(line => "{printf.replace_control_chars(line)}\n")
  io.write_stdout(lines.join(""))
}

fn download(socket: Path, request: Request, write: fn([u8]) fails io.Error) -> Wire {
  var wire = open(socket, request)
  reply = wire.receive<Reply>()
  :sending(size) = reply else {
    _ = conclude(reply)
    fail error.other("the daemon answered out of turn")
  }

  wire.receive_bytes(size, write) catch error.Error(e) { fail cut_off(e) }
  wire
}

// Hold the wire until the copy is in place, since a withdrawal waits for it to close.
fn ask_to_keep(edit wire: Wire) -> Text {
  claim if succeeds { last Wire.receive<Reply> returned :done(_) }

  reply = {
    wire.confirm()
    wire.receive<Reply>()
  } catch e {
    fail cut_off(e)
  }

  conclude(reply)
}

fn cut_off(cause: error.Error) -> error.Error {
  error.other("the copy was cut off, perhaps by a withdrawal, and wasn't kept: {cause}")
}

fn open(socket: Path, request: Request) -> Wire {
  wire = Wire.to_daemon(connect(socket))
  wire.send(request)
  wire
}

// While the kernel's queue for a busy daemon is full, each attempt gives up after ten seconds.
fn connect(socket: Path) -> net.Conn {
  loop {
    return net.connect_at(socket) catch error.Error { cause: :timed_out, .. } { continue }
  }
}

fn conclude(reply: Reply) -> Text {
  match reply {
    :done(text) => text
    :refused(reason) => fail Refused { reason }
    :failed(reason) => fail error.other(system.unquoted_line(reason))
    :ready | :sending(_) => fail error.other("the daemon answered out of turn")
  }
}
