import random
import server/scenarios {
  becomes_true, main_host, power_loss, read_file_bytes, remove_file, start_command, write_file,
}
import ./consents { Withdrawal }
import ./main
import ./scene { ok, share_recordings, with_daemon }

// Skipping the entry would be unsafe, since it might be a withdrawal.
test "the daemon won't start from a journal with an entry that it can't replay" with scenarios {
  with_daemon(main.main, () => {
    share_recordings()
    power_loss()

    refused = Entry { at: Clock.now(), user: 0, change: :withdraw(Withdrawal { speaker: "tama" }) }
    record = each(bytes.encode(refused), copy "not an entry".bytes)
    main_host().run_function(() => append_to_journal(record) catch e { panic("{e}") })
    daemon = start_command("serve --data data")
    expect daemon.wait_for_exit(1m) == 3
    expect daemon.stderr().contains("can't replay its record 5")
  })
}

fn append_to_journal(record: [u8]) {
  var journal = wal.open_blocking("data", "ledger", _ => true)
  journal.append(record)
}

const journal_files: List<Text> = ["data/ledger.0", "data/ledger.1"]

test "the daemon won't start from a journal whose last withdrawal is damaged" with scenarios {
  with_daemon(main.main, () => {
    share_recordings()
    _ = ok("withdraw Mere")
    power_loss()

    for path in journal_files {
      var contents = read_file_bytes(path) else panic("the daemon made it")
      at = contents.find_last('m') else continue
      contents[at] = 'n'
      write_file(path, contents)
    }

    // The first start cuts the damage off, so the second finds a journal that's only short.
    for _ in 0..2 {
      expect start_command("serve --data data").wait_for_exit(1m) == 3
    }
  })
}

test "a data folder with no tally still opens" with scenarios {
  with_daemon(main.main, () => {
    share_recordings()
    _ = ok("withdraw Mere")
    before = ok("list")
    power_loss()

    for path in ["data/tally.0", "data/tally.1"] { remove_file(path) }
    _ = scene.start_daemon()
    expect ok("list") == before
  })
}

type Damage = flipped_bit | zeroed_end | cut_short | removed

fn damage_file(edit rng: random.Rng, path: Str, damage: Damage) {
  var contents = read_file_bytes(path) else panic("the daemon made it")

  // The file ends in zeros, which are room for later entries.
  last = contents.find_last_where(byte => byte != 0) else return
  at = rng.below(last + 1)
  match damage {
    :flipped_bit => contents[at] ^= 1
    :zeroed_end => for later in at..=last { contents[later] = 0 }
    :cut_short => contents.truncate(at)
    :removed => return remove_file(path)
  }

  write_file(path, contents)
}

test "however the journal is damaged, a daemon that starts has every withdrawal and copy" (
  seed: u16,
  damage: Damage,
  ends_with_copy: Bool,
) with scenarios {
  set_time_limit(120s)
  with_daemon(main.main, () => {
    share_recordings()
    _ = ok("get story --use teaching --to Kura --out a")
    _ = ok("withdraw Mere --use teaching")
    if ends_with_copy { _ = ok("get song --use radio --to Kura --out b") }
    before = ok("list") + ok("copies")
    power_loss()

    var rng = random.new(seed)
    for path in journal_files {
      if rng.below(3) > 0 { damage_file(edit rng, path, damage) }
    }

    daemon = start_command("serve --data data")
    if becomes_true(1m, () => daemon.stderr().contains("listening")) {
      expect ok("list") + ok("copies") == before
    } else {
      expect daemon.exit_code() == 3
    }
  })
}
