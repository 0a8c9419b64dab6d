// The first start in a folder that already has files.
import io
import server/scenarios { main_host, read_file, run_command, write_file }
import ./main
import ./scene { start_daemon, with_machine }

// The name of everything in the data folder, and what's in each file.
fn contents() -> List<(Text, Text?)> {
  entries = main_host().run_function(() => io.walk("data", _ => true) catch e { panic("{e}") })
  entries.map(entry => (entry.name, read_file("data/{entry.name}")))
}

fn make_folder(name: Str) {
  top: Path = "data"
  path = top.inside(name) else panic("it's below the data folder")
  main_host().run_function(() => io.make_folders(path) catch e { panic("{e}") })
}

fn expect_refusal(place: Str) {
  before = contents()
  for _ in 0..2 {
    daemon = scenarios.start_command("serve --data data")
    expect daemon.wait_for_exit(1m) == 3 and daemon.stderr().contains("data/{place}")
    expect contents() == before
  }
}

test "a folder with no ledger is refused if it has a file in one of the daemon's places"
    with scenarios {
  with_machine(main.main, () => {
    name = each("scratch/interview.wav", "derived/0", "set-aside/0", "originals/a.wav", "scratch")
    write_file("data/{name}", "he kōrero\n")
    expect_refusal(name.cut('/').0)
  })
}

test "other files and empty folders are fine" with scenarios {
  with_machine(main.main, () => {
    write_file("data/notes.txt", "ours")
    make_folder("scratch")
    _ = start_daemon()
    expect read_file("data/notes.txt") == "ours"
  })
}
