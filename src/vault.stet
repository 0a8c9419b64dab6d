// The files in the data folder:
//
//     originals/SHA256   a recording, which is written once and then only read
//     scratch/           work in progress, which doesn't outlast the daemon
import codec
import file_details
import io
import sha256 { Sha256 }
import system
import tasks
import ./ledger { Content }

pub type Vault { top: Path }

// Call this only while holding the ledger's lock, since it clears away an earlier run's work.
pub fn Vault.open(top: Path) -> Vault {
  io.remove_tree("{top}/scratch")
  io.make_private_folders("{top}/scratch")
  io.make_private_folders("{top}/originals")
  Vault { top }
}

// Gives `work` an empty private folder, and removes it afterward.
pub fn Vault.with_scratch<R: Owned, E>(self, work: fn(Path) -> R fails E) -> R {
  folder: Path = "{@top}/scratch/{codec.hex(Random.bytes(16))}"
  io.make_private_folders(folder, durable: false)
  result = work(folder) catch e {
    discard(folder)
    fail e
  }

  discard(folder)
  result
}

fn discard(folder: Path) {
  tasks.uncanceled(forever, () => io.remove_tree(folder, durable: false)) catch e {
    Log.line("left for the next start to remove: {e}")
  }
}

// A complete file in a scratch folder.
pub type Draft { path: Path, pub readonly content: Content }

pub fn Draft.write<E>(folder: Path, fill: fn(fn([u8]) fails io.Error) fails E | io.Error) -> Draft {
  path: Path = "{folder}/draft"
  var hash = Sha256.new()
  io.save_with(path, add => fill(piece => {
    hash.add(piece)
    add(piece)
  }))

  Draft { path, content: content_of(hash) }
}

fn content_of(hash: Sha256) -> Content {
  Content { size: hash.size(), sha256: codec.hex(hash.digest()) }
}

// If the same bytes were added before, the two recordings share the file that's already there.
pub fn Vault.keep_original(self, draft: Draft) {
  original: Path = "{@top}/originals/{draft.content.sha256}"
  file_details.chmod(draft.path, 0o400)
  io.rename_new(draft.path, original) catch io.Error { reason: :exists, .. } {
    io.sync_parent(original)
  }
}
