import system { FakeDisk }

with Fs, Disk, FileInfo, FileControl = FakeDisk.new()

test "a read-only folder that a fenced job leaves is removed" {
  Vault.open("data").with_scratch(folder => {
    io.make_folders("{folder}/cache")
    io.save("{folder}/cache/clip", "he kōrero")
    file_details.chmod("{folder}/cache", 0o500)
  })

  expect io.list_names("data/scratch").is_empty()
}

// Nested folders with these modes, each of which has a file, and a link to the folder "models".
fn leave_folders(folder: Path, modes: [u8]) {
  mode = modes.first() else return
  io.make_folders("{folder}/inner")
  io.save("{folder}/clip", "he kōrero")
  file_details.make_symlink("/here/models", "{folder}/link")
  leave_folders("{folder}/inner", modes[1..])
  file_details.chmod(folder, Int(mode % 8) << 6)
}

test "whatever modes a job leaves, its end or the next start removes its folder and nothing else" (
  modes: [u8; 4],
  has_crashed: Bool,
) {
  io.make_folders("models")
  io.save("models/speech", "weights")
  file_details.chmod("models", 0o500)

  vault = Vault.open("data")
  if has_crashed {
    leave_folders("data/scratch/interrupted", modes)
    _ = Vault.open("data")
  } else {
    vault.with_scratch(folder => leave_folders(folder, modes))
  }

  expect io.list_names("data/scratch").is_empty()
  expect io.read_text("models/speech") == "weights"
  expect io.remove("models/speech") fails io.Error { reason: :denied, .. }
}
