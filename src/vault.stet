// The files in the data folder:
//
//     originals/SHA256   a recording, which is written once and then only read
//     derived/JOB        what a job made
//     set-aside/JOB      the same, once its permission has been withdrawn, or JOB.2 if that's taken
//     scratch/           work in progress, which doesn't outlast the daemon
import codec
import error
import file_details
import io
import sha256 { Sha256 }
import system
import tasks
import ./ledger { Content, FileId, JobId }

pub type Vault { top: Path }

const places: List<Text> = ["derived", "originals", "scratch", "set-aside"]

// For a folder with no ledger, where any file in those places is someone else's.
pub fn check_is_unused(top: Path) {
  taken = places.filter(place => has_a_file("{top}/{place}"))
  if taken.is_empty() { return }
  named = system.unquoted_line(taken.map(place => "{top.display()}/{place}").join(" and "))
  fail error.other("there's no ledger, but there are files where the daemon keeps its own: {named}")
}

// Anything but a folder counts as a file, even a link.
fn has_a_file(path: Path) -> Bool {
  stat = io.stat_no_follow(path) else return false
  stat.kind is not :folder or io.walk(path, _ => true).any(entry => entry.stat.kind is not :folder)
}

// Call this only while holding the ledger's lock, since it clears away an earlier run's work.
pub fn Vault.open(top: Path) -> Vault {
  remove_scratch("{top}/scratch")
  io.make_private_folders("{top}/scratch")
  io.make_private_folders("{top}/originals")
  io.make_private_folders("{top}/derived")
  io.make_private_folders("{top}/set-aside")
  Vault { top }
}

// Gives `work` an empty private folder, and removes it afterward.
pub fn Vault.with_scratch<R: Owned, E>(self, work: fn(Path) -> R fails E | io.Error) -> R {
  folder: Path = "{@top}/scratch/{codec.hex(Random.bytes(16))}"
  io.make_private_folders(folder, durable: false)
  result = work(folder) catch e {
    discard(folder)
    fail e
  }

  discard(folder)
  result
}

fn discard(folder: Path) {
  tasks.uncanceled(forever, () => remove_scratch(folder)) catch e {
    Log.line("left for the next start to remove: {e}")
  }
}

// A fenced job may leave folders that can't be emptied until their modes are changed.
fn remove_scratch(folder: Path) {
  io.remove_tree(folder, durable: false) catch io.Error { reason: :denied, .. } {
    make_folders_writable(folder)
    io.remove_tree(folder, durable: false)
  }
}

fn make_folders_writable(top: Path) {
  file_details.chmod(top, 0o700)
  for entry in io.list(top) {
    // allow(may-not-terminate): no link is followed, and the system limits a path's length
    if entry.stat.kind is :folder { make_folders_writable("{top}/{entry.name}") }
  }
}

// A complete file in a scratch folder.
pub type Draft { path: Path, pub readonly content: Content }

pub fn Draft.write<E>(folder: Path, fill: fn(fn([u8]) fails io.Error) fails E | io.Error) -> Draft {
  path: Path = "{folder}/draft"
  var hash = Sha256.new()
  io.save_with(path, add => fill(piece => {
    hash.add(piece)
    add(piece)
  }))

  Draft { path, content: content_of(hash) }
}

fn content_of(hash: Sha256) -> Content {
  Content { size: hash.size(), sha256: codec.hex(hash.digest()) }
}

// If the same bytes were added before, the two recordings share the file that's already there.
pub fn Vault.keep_original(self, draft: Draft) {
  original = @original(draft.content)
  file_details.chmod(draft.path, 0o400)
  io.rename_new(draft.path, original) catch io.Error { reason: :exists, .. } {
    check_content(io.open(original), draft.content)
    io.sync_parent(original)
  }
}

pub fn Vault.keep_output(self, id: JobId, draft: Draft) { io.rename(draft.path, @derived(id)) }

// Moves every withdrawn job's file out of derived/, so it also finishes an interrupted call's work.
pub fn Vault.set_aside(self, is_withdrawn: fn(JobId) -> Bool) {
  // It can't replace or remove a file.
  claim never uses files except [files.read, io.rename_new, io.sync]

  for id in @outputs() {
    if not is_withdrawn(id) { continue }

    // The failure would name the file, even if it's the folder that's missing.
    _ = @move_aside(id) catch io.Error { reason: :missing, .. } {
      if io.exists(@derived(id)) { fail io.error("{@top}/set-aside", :missing) }
    }
  }

  @sync_moves()
}

// No withdrawal could find the output of a job that the journal has lost, and a new job with that
// number would replace it.
pub fn Vault.set_aside_unknown(self, is_known: fn(JobId) -> Bool) {
  claim never uses files except [files.read, io.rename_new, io.sync]

  for id in @outputs() {
    if is_known(id) { continue }
    name = @move_aside(id)
    Log.line("set aside derived/{id} as set-aside/{name}, since the ledger has no such job")
  }

  @sync_moves()
}

// The jobs that have a file in derived/.
fn Vault.outputs(self) -> List<JobId> {
  io.list_names("{@top}/derived").filter_map(name => {
    id = try Size.of(try name.to_int())
    if name == "{id}" { id } else { none }
  })
}

fn Vault.sync_moves(self) {
  io.sync("{@top}/set-aside")
  io.sync("{@top}/derived")
}

// Returns the file's new name. Its job's number may be taken, if the journal once lost its end.
fn Vault.move_aside(self, id: JobId) -> Text {
  var attempt = 1
  loop {
    name = if attempt == 1 { "{id}" } else { "{id}.{attempt}" }
    attempt += 1
    io.rename_new(
      @derived(id),
      "{@top}/set-aside/{name}",
      durable: false,
    ) catch io.Error { reason: :exists, .. } {
      continue
    }

    return name
  }
}

fn Vault.derived(self, id: JobId) -> Path { "{@top}/derived/{id}" }
fn Vault.original(self, content: Content) -> Path { "{@top}/originals/{content.sha256}" }

// Opens a stored file for reading, and fails unless it has the bytes that it was stored with.
pub fn Vault.open_checked(self, file: FileId, content: Content) -> io.File {
  opened = io.open(match file {
    :recording(_) => @original(content)
    :output(id) => @derived(id)
  })

  check_content(opened, content)
  opened
}

fn check_content(file: io.File, expected: Content) {
  var hash = Sha256.new()
  read_in_turns(file, piece => hash.add(piece))
  if content_of(hash) != expected { fail error.other("{file.name} is damaged") }
}

// Lets other tasks run between pieces, so that a long recording doesn't hold up a withdrawal.
pub fn read_in_turns<E>(file: io.File, add: fn([u8]) fails E | io.Error) {
  file.read_with(piece => {
    if not tasks.yield_now() { fail file.error(:canceled) }
    add(piece)
  })
}
