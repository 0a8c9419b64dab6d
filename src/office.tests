import server/scenarios { main_host, power_loss, start_command }
import ./consents { Withdrawal }
import ./main
import ./scene { share_recordings, with_daemon }

// Skipping the entry would be unsafe, since it might be a withdrawal.
test "the daemon won't start from a journal with an entry that it can't replay" with scenarios {
  with_daemon(main.main, () => {
    share_recordings()
    power_loss()

    refused = Entry { at: Clock.now(), user: 0, change: :withdraw(Withdrawal { speaker: "tama" }) }
    record = each(bytes.encode(refused), copy "not an entry".bytes)
    main_host().run_function(() => append_to_journal(record) catch e { panic("{e}") })
    daemon = start_command("serve --data data")
    expect daemon.wait_for_exit(1m) == 3
    expect daemon.stderr().contains("can't replay its record 5")
  })
}

fn append_to_journal(record: [u8]) {
  var journal = wal.open_blocking("data", "ledger", _ => true)
  journal.append(record)
}
