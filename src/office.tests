// Replaying a journal, including one that an earlier release wrote.
import codec
import server/scenarios { power_loss, run_command }
import ./consents { Withdrawal }
import ./main
import ./scene {
  ok, on_machine, refused_for_wish, refused_start, rows, share_recordings, start_daemon,
  with_daemon,
}

// The entries of a release that kept no wishes. Mere is added to `a`, permits teaching and radio,
// withdraws every use, and permits teaching again.
const older_entries: List<Text> = [
  "838a3ead422073001e47e526a5836406c3f11f416161446d657265822ea9fcfa584039386561366534663231"
    + "3666326662346236396666663962336134343834326333383638366361363835663366353564633438633564"
    + "3366623131303762653403",
  "838a3ead422073001ecefd26a5836406c1cecd83fd0146250bce62487465616368696e6745726164696f6141"
    + "61446d657265",
  "838a3ead422073001ee66636a5836406c1399c83fd0146250bce6060446d657265",
  "838a3ead422073001e3ac745a5836406c1cecd83fd0146250bce61487465616368696e67614161446d657265",
]

// From a release that had no --someone-else, this adds Mēre to `a`.
const older_alike_speaker = "838a3ead422073001e00a10da9836406c22305416161456dc4937265"

fn append_to_journal(record: [u8]) {
  on_machine(() => {
    var journal = wal.open_blocking("data", "ledger", _ => true)
    journal.append(record)
  })
}

fn append_hex_to_journal(entries: [Text]) {
  for entry in entries {
    append_to_journal(codec.from_hex(entry) else panic("it's hex"))
  }
}

// Skipping the entry would be unsafe, since it might be a withdrawal.
test "the daemon won't start from a journal with an entry that it can't replay" with scenarios {
  with_daemon(main.main, () => {
    share_recordings()
    power_loss()

    refused = Entry { at: Clock.now(), user: 0, change: :withdraw(Withdrawal { speaker: "tama" }) }
    record = each(bytes.encode(refused), copy "not an entry".bytes)
    append_to_journal(record)
    expect refused_start().contains("can't replay its record 5")
  })
}

test "an older journal's wishes are numbered, and have the times and users that were saved"
    with scenarios {
  with_daemon(main.main, () => {
    power_loss()
    append_hex_to_journal(older_entries)

    _ = start_daemon()
    expect run_command("permit Mere --recording a --use radio") == refused_for_wish(2, "mere")
    expect ok("account Mere") == """
      permits\tmere\ta\tteaching
      gave\twish 1\ta\tradio, teaching\t2027-01-08T00:00:34.553294Z\tuser 0\t(no note)
      withdrew\twish 2\ta\t(all uses)\t2027-01-08T00:00:35.563238Z\tuser 0\t(no note)
      gave\twish 3\ta\tteaching\t2027-01-08T00:00:36.570938Z\tuser 0\t(no note)

      """
  })
}

test "an older journal that added an alike speaker still opens" with scenarios {
  with_daemon(main.main, () => {
    power_loss()
    append_hex_to_journal([older_entries[0], older_alike_speaker])

    _ = start_daemon()
    expect rows("show a")[2..] == ["speaker | mere | (no uses)", "speaker | mēre | (no uses)"]
  })
}

test "a wish has the user that was saved with it, and not the daemon's" with scenarios {
  with_daemon(main.main, () => {
    _ = ok("add a story.wav --speaker Mere")
    power_loss()

    entry = Entry { at: Clock.now(), user: 1234, change: :withdraw(Withdrawal { speaker: "mere" }) }
    append_to_journal(bytes.encode(entry))
    _ = start_daemon()
    expect ok("account Mere").ends_with("\t{entry.at}\tuser 1234\t(no note)\n")
  })
}
