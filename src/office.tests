import server/scenarios { main_host, power_loss, read_file_bytes, start_command, write_file }
import ./consents { Withdrawal }
import ./main
import ./scene { ok, share_recordings, with_daemon }

// Skipping the entry would be unsafe, since it might be a withdrawal.
test "the daemon won't start from a journal with an entry that it can't replay" with scenarios {
  with_daemon(main.main, () => {
    share_recordings()
    power_loss()

    refused = Entry { at: Clock.now(), user: 0, change: :withdraw(Withdrawal { speaker: "tama" }) }
    record = each(bytes.encode(refused), copy "not an entry".bytes)
    main_host().run_function(() => append_to_journal(record) catch e { panic("{e}") })
    daemon = start_command("serve --data data")
    expect daemon.wait_for_exit(1m) == 3
    expect daemon.stderr().contains("can't replay its record 5")
  })
}

fn append_to_journal(record: [u8]) {
  var journal = wal.open_blocking("data", "ledger", _ => true)
  journal.append(record)
}

const journal_files: List<Text> = ["data/ledger.0", "data/ledger.1"]

test "the daemon won't start from a journal whose last withdrawal is damaged" with scenarios {
  with_daemon(main.main, () => {
    share_recordings()
    _ = ok("withdraw Mere")
    power_loss()

    for path in journal_files {
      var contents = read_file_bytes(path) else panic("the daemon made it")
      at = contents.find_last('m') else continue
      contents[at] = 'n'
      write_file(path, contents)
    }

    // The first start cuts the damage off, so the second finds a journal that's only short.
    for _ in 0..2 {
      expect start_command("serve --data data").wait_for_exit(1m) == 3
    }
  })
}
