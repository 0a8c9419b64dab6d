// A private file that gets its name only when it's complete, and never replaces another. The saves
// in `file_changes` that can do that take a whole folder, which check can't trace to an argument.
import io
import system { Disk, OpenFile }
import unix

// The folder has to stay open for as long as the draft is.
pub type NewFile {
  path: Path,
  folder: OpenFile,
  draft: OpenFile,
  size: Size = 0,
  is_named: Bool = false,
}

// Leaves nothing behind unless `work` calls `give_name`.
pub fn with_draft<R: Owned, E>(path: Path, work: fn(edit NewFile) -> R fails E | io.Error) -> R {
  var file = open(path)
  result = work(edit file) catch e {
    file.discard_if_unnamed()
    fail e
  }

  file.discard_if_unnamed()
  result
}

fn open(path: Path) -> NewFile {
  if path.display().ends_with("/") { fail io.error(path, :invalid) }  // `name` would ignore it.
  name = path.name() else fail io.error(path, :invalid)
  folder = match unix.FileInfo.open_parent(path, :manage) {
    :ok(opened) => opened
    :failed(reason) => fail io.error(path, reason)
  }

  match Disk.draft(folder, name.bytes, overwrite: :nothing, mode: 0o600) {
    :ok(draft) => NewFile { path, folder, draft }
    :failed(reason) => fail io.error(path, reason)
  }
}

pub fn NewFile.add(edit self, piece: [u8]) {
  @draft.write_at(@size, piece) catch reason { fail io.error(@path, reason) }
  @size += piece.size
}

pub fn NewFile.sync(self) {
  @draft.sync() catch reason { fail io.error(@path, reason) }
}

// Call `sync` first. This fails if anything has the name.
pub fn NewFile.give_name(edit self) {
  match Disk.publish(@draft, even_if_canceled: false, stays_open: false) {
    :done => @is_named = true
    :failed(reason) => fail io.error(@path, reason)
    :canceled => fail io.error(@path, :canceled)
    :timed_out | :malformed => fail io.error(@path, :busy)
  }

  io.sync_parent(@path)
}

fn NewFile.discard_if_unnamed(self) {
  if not @is_named { _ = Disk.unlink(@draft) }
}
