// The first start in a folder that already has files.
import file_details
import io
import random
import server/scenarios { read_file, write_file }
import ./main
import ./scene { make, ok, on_machine, refused_start, restart, share_a, start_daemon, with_machine }

// The name of everything in the data folder, and what's in each file.
fn contents() -> List<(Text, Text?)> {
  entries = on_machine(() => io.walk("data", _ => true))
  entries.map(entry => (entry.name, read_file("data/{entry.name}")))
}

fn path_of(name: Str) -> Path {
  top: Path = "data"
  top.inside(name) else panic("it's below the data folder")
}

fn make_folder(name: Str) { on_machine(() => io.make_folders(path_of(name))) }

fn expect_refusal(place: Str) {
  before = contents()
  for _ in 0..2 {
    expect refused_start().contains("data/{place}")
    expect contents() == before
  }
}

test "a folder with no ledger is refused if it has a file in one of the daemon's places"
    with scenarios {
  with_machine(main.main, () => {
    name = each("scratch/interview.wav", "derived/0", "set-aside/0", "originals/a.wav", "scratch")
    write_file("data/{name}", "he kōrero\n")
    expect_refusal(name.cut('/').0)
  })
}

test "other files and empty folders are fine" with scenarios {
  with_machine(main.main, () => {
    write_file("data/notes.txt", "ours")
    make_folder("scratch")
    _ = start_daemon()
    expect read_file("data/notes.txt") == "ours"
  })
}

const places: List<Text> = ["derived", "originals", "scratch", "set-aside"]

type Thing = nothing | empty_folder | file | empty_file | link

fn plant(thing: Thing, name: Str) {
  match thing {
    :nothing => {}
    :empty_folder => make_folder(name)
    :file => write_file("data/{name}", "ours")
    :empty_file => write_file("data/{name}", "")
    :link => {
      if name.has('/') { make_folder(name.cut_last('/').0) }
      on_machine(() => {
        file_details.make_symlink("nowhere", path_of(name))
        io.sync_parent(path_of(name))
      })
    }
  }
}

test "whatever a folder holds, it's refused just for a file in the way, and no file is lost" (
  seed: u16,
) with scenarios {
  set_time_limit(120s)
  with_machine(main.main, () => {
    var rng = random.new(seed), ours = List<Text>()
    write_file("data/notes.txt", "ours")

    // Empty files aren't a ledger.
    for name in ["ledger.0", "ledger.1"] {
      if rng.below(4) == 0 { write_file("data/{name}", "") }
    }

    for top in places + ["Scratch", "scratch.old", "tapes"] {
      thing = Thing.all[rng.below(if rng.below(2) == 0 { 2 } else { Thing.all.size })]
      name = top + ["", "/0", "/.hidden", "/1/scratch/ledger.0"][rng.below(4)]
      plant(thing, name)
      if thing is :file | :empty_file | :link { ours.push(name) }
    }

    if places.first_where(place => ours.any(name => name.cut('/').0 == place)) is some(place) {
      return expect_refusal(place)
    }

    before = contents().filter(((name, _)) => ours.has(name) or name == "notes.txt")
    _ = start_daemon()
    share_a()
    make("clip", ["a"])
    _ = ok("withdraw Mere")

    restart()
    expect before.all(entry => contents().has(entry))
  })
}
