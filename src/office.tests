import codec
import random
import server/scenarios {
  becomes_true, power_loss, read_file, read_file_bytes, remove_file, run_command, set_disk_fault,
  start_command, wait, write_file,
}
import ./consents { Withdrawal }
import ./main
import ./scene {
  Stop, files_in, make, ok, on_machine, refused_for_wish, refused_start, restart, rows, share_a,
  share_recordings, start_daemon, stop, with_daemon,
}

// Skipping the entry would be unsafe, since it might be a withdrawal.
test "the daemon won't start from a journal with an entry that it can't replay" with scenarios {
  with_daemon(main.main, () => {
    share_recordings()
    power_loss()

    refused = Entry { at: Clock.now(), user: 0, change: :withdraw(Withdrawal { speaker: "tama" }) }
    record = each(bytes.encode(refused), copy "not an entry".bytes)
    append_to_journal(record)
    expect refused_start().contains("can't replay its record 5")
  })
}

fn append_to_journal(record: [u8]) {
  on_machine(() => {
    var journal = wal.open_blocking("data", "ledger", _ => true)
    journal.append(record)
  })
}

// The entries of a release that kept no wishes. Mere is added to `a`, permits teaching and radio,
// withdraws every use, and permits teaching again.
const older_entries: List<Text> = [
  "838a3ead422073001e47e526a5836406c3f11f416161446d657265822ea9fcfa584039386561366534663231"
    + "3666326662346236396666663962336134343834326333383638366361363835663366353564633438633564"
    + "3366623131303762653403",
  "838a3ead422073001ecefd26a5836406c1cecd83fd0146250bce62487465616368696e6745726164696f6141"
    + "61446d657265",
  "838a3ead422073001ee66636a5836406c1399c83fd0146250bce6060446d657265",
  "838a3ead422073001e3ac745a5836406c1cecd83fd0146250bce61487465616368696e67614161446d657265",
]

test "an older journal's wishes are numbered, and have the times and users that were saved"
    with scenarios {
  with_daemon(main.main, () => {
    power_loss()
    for entry in older_entries {
      record = codec.from_hex(entry) else panic("it's hex")
      append_to_journal(record)
    }

    _ = start_daemon()
    expect run_command("permit Mere --recording a --use radio") == refused_for_wish(2, "mere")
    expect ok("account Mere") == """
      permits\tmere\ta\tteaching
      gave\twish 1\ta\tradio, teaching\t2027-01-08T00:00:34.553294Z\tuser 0\t(no note)
      withdrew\twish 2\ta\t(all uses)\t2027-01-08T00:00:35.563238Z\tuser 0\t(no note)
      gave\twish 3\ta\tteaching\t2027-01-08T00:00:36.570938Z\tuser 0\t(no note)

      """
  })
}

// From a release that had no --someone-else, this adds Mēre to `a`.
const older_alike_speaker = "838a3ead422073001e00a10da9836406c22305416161456dc4937265"

test "an older journal that added an alike speaker still opens" with scenarios {
  with_daemon(main.main, () => {
    power_loss()
    for entry in [older_entries[0], older_alike_speaker] {
      record = codec.from_hex(entry) else panic("it's hex")
      append_to_journal(record)
    }

    _ = start_daemon()
    expect rows("show a")[2..] == ["speaker | mere | (no uses)", "speaker | mēre | (no uses)"]
  })
}

test "a wish has the user that was saved with it, and not the daemon's" with scenarios {
  with_daemon(main.main, () => {
    _ = ok("add a story.wav --speaker Mere")
    power_loss()

    entry = Entry { at: Clock.now(), user: 1234, change: :withdraw(Withdrawal { speaker: "mere" }) }
    append_to_journal(bytes.encode(entry))
    _ = start_daemon()
    expect ok("account Mere").ends_with("\t{entry.at}\tuser 1234\t(no note)\n")
  })
}

const journal_files: List<Text> = ["data/ledger.0", "data/ledger.1"]
const tally_files: List<Text> = ["data/tally.0", "data/tally.1"]

test "the daemon won't start from a journal whose last withdrawal is damaged" with scenarios {
  with_daemon(main.main, () => {
    share_recordings()
    _ = ok("withdraw Mere")
    power_loss()

    for path in journal_files {
      var contents = read_file_bytes(path) else panic("the daemon made it")
      at = contents.find_last('m') else continue
      contents[at] = 'n'
      write_file(path, contents)
    }

    // The first start cuts the damage off, so the second finds a journal that's only short.
    for _ in 0..2 { _ = refused_start() }
  })
}

test "a data folder with no tally still opens" with scenarios {
  with_daemon(main.main, () => {
    share_recordings()
    _ = ok("withdraw Mere")
    before = ok("list")
    power_loss()

    for path in tally_files { remove_file(path) }
    _ = start_daemon()
    expect ok("list") == before
  })
}

type Damage = flipped_bit | zeroed_end | cut_short | removed

fn damage_file(edit rng: random.Rng, path: Str, damage: Damage) {
  var contents = read_file_bytes(path) else panic("the daemon made it")

  // The file ends in zeros, which are room for later entries.
  last = contents.find_last_where(byte => byte != 0) else return
  at = rng.below(last + 1)
  match damage {
    :flipped_bit => contents[at] ^= 1
    :zeroed_end => for later in at..=last { contents[later] = 0 }
    :cut_short => contents.truncate(at)
    :removed => return remove_file(path)
  }

  write_file(path, contents)
}

test "however the journal is damaged, a daemon that starts has every withdrawal and copy" (
  seed: u16,
  damage: Damage,
  ends_with_copy: Bool,
) with scenarios {
  set_time_limit(120s)
  with_daemon(main.main, () => {
    share_recordings()
    _ = ok("get story --use teaching --to Kura --out a")
    _ = ok("withdraw Mere --use teaching")
    if ends_with_copy { _ = ok("get song --use radio --to Kura --out b") }
    before = ok("list") + ok("copies")
    power_loss()

    var rng = random.new(seed)
    for path in journal_files {
      if rng.below(3) > 0 { damage_file(edit rng, path, damage) }
    }

    daemon = start_command("serve --data data")
    if becomes_true(1m, () => daemon.stderr().contains("listening")) {
      expect ok("list") + ok("copies") == before
    } else {
      expect daemon.exit_code() == 3
    }
  })
}

test "the daemon won't start without a withdrawal that was made after a restart" with scenarios {
  with_daemon(main.main, () => {
    _ = ok("add a story.wav --speaker Mere")
    _ = ok("permit Mere --recording a --use teaching")
    restart(:asked)
    _ = ok("withdraw Mere")
    stop(:killed)

    for path in journal_files {
      contents = read_file_bytes(path) else panic("the daemon made it")
      at = contents.find_last('m') else continue
      write_file(path, contents[..at])
    }

    for _ in 0..2 {
      expect refused_start().contains("has only 2 of its 3 entries")
    }
  })
}

test "the daemon won't start without an added speaker, even one that was saved late"
    with scenarios {
  with_daemon(main.main, () => {
    share_recordings()
    earlier = right_now()
    if each(false, true) { fail_to_save("add-speaker story --speaker Ana") }
    _ = ok("add-speaker story --speaker Ana")
    stop(:killed)

    earlier.put_back()
    expect refused_start().contains("or an added speaker")
  })
}

test "the daemon won't start without its latest recording or job" with scenarios {
  with_daemon(main.main, () => {
    share_a()
    earlier = right_now()
    _ = ok(each("add b song.wav --speaker Tama", "run clip --use teaching --input a -- slow"))
    stop(each(Stop.all))

    earlier.put_back()
    expect refused_start().contains("has only 2 of its 3 entries")
  })
}

// The journal's files at some moment, and what staff could see then.
data Earlier { files: List<List<u8>>, reports: Text }

fn right_now() -> Earlier {
  files = journal_files.map(path => read_file_bytes(path) else panic("the daemon made it"))
  Earlier { files, reports: ok("list") + ok("copies") }
}

// The journal loses all that came after that moment.
fn Earlier.put_back(self) {
  for i, path in journal_files { write_file(path, @files[i]) }
}

type Step =
  | share
  | run_job
  | add_speaker
  | withdraw
  | hand_out
  | unsaved_withdrawal
  | unsaved_yes
  | restart(Stop)

fn take_step(step: Step, name: Str) {
  match step {
    :share => {
      _ = ok("add {name} story.wav --speaker Mere")
      _ = ok("permit Mere --recording {name} --use teaching")
    }
    :run_job => { make(name, ["song"], use: "radio") }
    :add_speaker => _ = ok("add-speaker story --speaker {name}")
    :withdraw => _ = ok("withdraw Mere")
    :hand_out => _ = ok("get song --use radio --to Kura --out {name}")
    :unsaved_withdrawal => fail_to_save("withdraw Mere")
    :unsaved_yes => fail_to_save("permit Mere --recording story --use radio --again")
    :restart(how) => restart(how)
  }
}

fn fail_to_save(command: Str) {
  set_disk_fault(:error)
  expect run_command(command).exit_code == 3
  set_disk_fault(:ok)
  wait(10s)
}

test "after any restarts, an earlier journal opens just if it has every entry that's tallied" (
  steps: [Step; 8],
  last_stop: Stop,
) with scenarios {
  set_time_limit(120s)
  with_daemon(main.main, () => {
    share_recordings()
    var history: List<Earlier> = [right_now()], first_safe = 0
    for at, step in steps {
      take_step(step, "file-{at}")
      if step is :share | :run_job | :add_speaker | :withdraw | :hand_out {
        first_safe = history.size
      }

      history.push(right_now())
    }

    stop(last_stop)
    for at, earlier in history {
      earlier.put_back()
      if at < first_safe {
        expect refused_start().contains("has lost a withdrawal or a copy")
      } else {
        _ = start_daemon()
        expect ok("list") + ok("copies") == earlier.reports
        stop(last_stop)
      }
    }
  })
}

// From "… has only 7 of its 9 entries, …".
fn lost_entries(message: Str) -> Size {
  counts = (message.cut_text("has only ").1 else "").words().filter_map(word => word.to_int())
  [left, noted] = counts else panic("README.md has no steps for this: {message}")
  Size(noted - left)
}

const needs_a_backup: List<Text> = [
  "the journal is damaged, in ledger.0 or ledger.1",
  "there's no ledger, but there are files",
]

test "however the journal is damaged, the steps in README.md bring back every withdrawal" (
  seed: u16,
  damage: Damage,
  last_stop: Stop,
) with scenarios {
  set_time_limit(120s)
  with_daemon(main.main, () => {
    share_recordings()
    stop(:asked)
    backup = Map.of(journal_files + tally_files, path => (path, read_file_bytes(path) else []))
    _ = start_daemon()

    var rng = random.new(seed)
    var wishes: List<(Text, Text, Text)> = [
      ("Mere", "story", "research"),
      ("Mere", "story", "teaching"),
      ("Hēmi", "song", "radio"),
    ]
    rng.shuffle(edit wishes)
    withdrawals = wishes.map(((speaker, _, use)) => "withdraw {speaker} --use {use}")
    for at, withdrawal in withdrawals {
      _ = ok(withdrawal)
      if rng.below(3) == 0 { _ = ok("get song --use teaching --to Kura --out {at}") }
    }

    stop(last_stop)
    for path in journal_files {
      if rng.below(3) > 0 { damage_file(edit rng, path, damage) }
    }

    daemon = start_command("serve --data data")
    if not becomes_true(1m, () => daemon.stderr().contains("listening")) {
      to_repeat = if needs_a_backup.any(message => daemon.stderr().contains(message)) {
        for path, contents in backup { write_file(path, contents) }
        withdrawals.size
      } else {
        for path in tally_files { remove_file(path) }
        lost_entries(daemon.stderr())
      }

      _ = start_daemon()

      // It's refused if the speaker or the use was lost as well.
      for withdrawal in withdrawals.last_items(to_repeat) {
        expect run_command(withdrawal).exit_code is 0 | 1
      }
    }

    for (_, recording, use) in wishes {
      expect run_command("get {recording} --use {use} --to Kura --out copy").exit_code == 1
    }
  })
}

// Returns what the daemon logged.
fn start_without_tally() -> Text {
  for path in tally_files { remove_file(path) }
  start_daemon().stderr()
}

// What each of the folder's files holds, by name.
fn texts_in(folder: Str) -> Map<Text, Text> {
  var texts = Map<Text, Text>()
  for name in files_in(folder).words() {
    texts[name] = read_file("data/{folder}/{name}") else panic("it was listed")
  }

  texts
}

test "a journal that lost a job and a recording is refused, and then the output is set aside"
    with scenarios {
  with_daemon(main.main, () => {
    share_a()
    earlier = right_now()
    make("clip", ["a"])
    _ = ok("add b song.wav --speaker Tama")
    stop(:asked)

    earlier.put_back()
    expect refused_start().contains("has only 2 of its 5 entries")
    log = start_without_tally()
    expect log.cut_text("listening").0.contains("set aside derived/0 as set-aside/0")
    expect files_in("derived") == "" and texts_in("set-aside").values() == ["he kōrero\n"]
    expect rows("list") == ["a | original | teaching"]
  })
}

test "a job that reuses a lost one's number doesn't replace its file in set-aside/" with scenarios {
  with_daemon(main.main, () => {
    share_a()
    earlier = right_now()
    make("clip", ["a"])
    _ = ok("withdraw Mere")
    stop(:asked)

    earlier.put_back()
    _ = start_without_tally()
    _ = ok("withdraw Mere")
    _ = ok("add b song.wav --speaker Tama")
    _ = ok("permit Tama --recording b --use teaching")
    make("two", ["b"])
    _ = ok("withdraw Tama")

    expected = Map<Text, Text>.of_pairs([("0", "he kōrero\n"), ("0.2", "he waiata\n")])
    expect texts_in("set-aside") == expected
    restart(each(Stop.all))
    expect texts_in("set-aside") == expected
  })
}

test "nor does a job that runs again replace its own earlier output there" with scenarios {
  with_daemon(main.main, () => {
    share_a()
    _ = ok("run clip --use teaching --input a -- date")
    earlier = right_now()
    _ = ok("wait clip")
    _ = ok("withdraw Mere")
    first = read_file("data/set-aside/0")
    stop(:asked)

    earlier.put_back()
    _ = start_without_tally()
    _ = ok("wait clip")
    second = read_file("data/derived/0")
    _ = ok("withdraw Mere")
    expect files_in("derived") == "" and files_in("set-aside") == "0 0.2" and first != second
    expect read_file("data/set-aside/0") == first and read_file("data/set-aside/0.2") == second
  })
}

test "however often the journal loses its end, no output is lost or escapes a withdrawal" (
  seed: u16,
) with scenarios {
  set_time_limit(120s)
  with_daemon(main.main, () => {
    share_a()
    var rng = random.new(seed), history: List<Earlier> = [right_now()]
    var made = List<Text>(), set_aside = Map<Text, Text>(), last_withdrawal = 0
    for step in 0..12 {
      match rng.below(4) {
        0 | 1 => {
          _ = ok("permit Mere --recording a --use teaching --again")
          made.push("clip-{step}\n")
          make("clip-{step}", ["a"], "echo clip-{step}")
        }
        2 => {
          _ = ok("withdraw Mere")
          last_withdrawal = history.size
        }
        else => {
          stop(Stop.all[rng.below(Stop.all.size)])
          history.truncate(rng.below(history.size) + 1)
          history[history.size - 1].put_back()
          _ = start_without_tally()

          // README.md says to repeat a withdrawal that was lost.
          if last_withdrawal >= history.size {
            _ = ok("withdraw Mere")
            last_withdrawal = history.size
          }
        }
      }

      history.push(right_now())
      (derived, now) = (texts_in("derived").values(), texts_in("set-aside"))
      ready = rows("list").filter_map(row => row.strip_suffix(" | ready | teaching"))
      expect derived.sorted() == ready.map(name => "{name}\n").sorted()
      expect (derived + now.values()).sorted() == made.sorted()
      expect set_aside.all((name, text) => now.get(name) == text)
      set_aside = now
    }
  })
}

test "whatever fails during a start, a lost job's output is set aside, and nothing else is"
    with scenarios {
  with_daemon(main.main, () => {
    share_a()
    make("kept", ["a"], "echo kept")
    stop(:asked)
    write_file("data/derived/1", "lost")
    write_file("data/derived/01", "not an output")
    write_file("data/set-aside/1", "earlier")

    simulate(() => {
      _ = start_command("serve --data data")
      wait(1s)
    })

    restart()
    expect files_in("derived") == "0 01"

    // A power cut during the move can leave the file under both names, and then it moves again.
    moved = texts_in("set-aside").values()
    expect moved == ["earlier", "lost"] or moved == ["earlier", "lost", "lost"]
  })
}
