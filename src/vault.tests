import system { FakeDisk }

with Fs, Disk, FileInfo, FileControl = FakeDisk.new()

test "a read-only folder that a fenced job leaves is removed" {
  Vault.open("data").with_scratch(folder => {
    io.make_folders("{folder}/cache")
    io.save("{folder}/cache/clip", "he kōrero")
    file_details.chmod("{folder}/cache", 0o500)
  })

  expect io.list_names("data/scratch").is_empty()
}
