// Helpers for the tests that damage the journal, or put an earlier one in its place.
import random
import server/scenarios { read_file_bytes, remove_file, write_file }
import ./scene { ok, start_daemon }

pub const journal_files: List<Text> = ["data/ledger.0", "data/ledger.1"]
pub const tally_files: List<Text> = ["data/tally.0", "data/tally.1"]

pub type Damage = flipped_bit | zeroed_end | cut_short | removed

// Damages either of the journal's files, or both, or neither.
pub fn damage_journal(edit rng: random.Rng, damage: Damage) {
  for path in journal_files {
    if rng.below(3) > 0 { damage_file(edit rng, path, damage) }
  }
}

fn damage_file(edit rng: random.Rng, path: Str, damage: Damage) {
  var contents = read_file_bytes(path) else panic("the daemon made it")

  // The file ends in zeros, which are room for later entries.
  last = contents.find_last_where(byte => byte != 0) else return
  at = rng.below(last + 1)
  match damage {
    :flipped_bit => contents[at] ^= 1
    :zeroed_end => for later in at..=last { contents[later] = 0 }
    :cut_short => contents.truncate(at)
    :removed => return remove_file(path)
  }

  write_file(path, contents)
}

// The journal's files at some moment, and what staff could see then.
pub data Earlier { files: List<List<u8>>, reports: Text }

pub fn right_now() -> Earlier {
  files = journal_files.map(path => read_file_bytes(path) else panic("the daemon made it"))
  Earlier { files, reports: ok("list") + ok("copies") }
}

// The journal loses all that came after that moment.
pub fn Earlier.put_back(self) {
  for i, path in journal_files { write_file(path, @files[i]) }
}

// Returns what the daemon logged.
pub fn start_without_tally() -> Text {
  for path in tally_files { remove_file(path) }
  start_daemon().stderr()
}
