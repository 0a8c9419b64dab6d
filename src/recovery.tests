// README.md's steps for a daemon that won't start.
import random
import server/scenarios { read_file_bytes, remove_file, run_command, start_command, write_file }
import ./damage { Damage, damage_journal, journal_files, tally_files }
import ./main
import ./scene { Stop, ok, share_recordings, start_daemon, starts_listening, stop, with_daemon }

// From "… has only 7 of its 9 entries, …".
fn lost_entries(message: Str) -> Size {
  counts = (message.cut_text("has only ").1 else "").words().filter_map(word => word.to_int())
  [left, noted] = counts else panic("README.md has no steps for this: {message}")
  Size(noted - left)
}

const needs_a_backup: List<Text> = [
  "the journal is damaged, in ledger.0 or ledger.1",
  "there's no ledger, but there are files",
]

test "however the journal is damaged, the steps in README.md bring back every withdrawal" (
  seed: u16,
  damage: Damage,
  last_stop: Stop,
) with scenarios {
  set_time_limit(120s)
  with_daemon(main.main, () => {
    share_recordings()
    stop(:asked)
    backup = Map.of(journal_files + tally_files, path => (path, read_file_bytes(path) else []))
    _ = start_daemon()

    var rng = random.new(seed)
    var wishes: List<(Text, Text, Text)> = [
      ("Mere", "story", "research"),
      ("Mere", "story", "teaching"),
      ("Hēmi", "song", "radio"),
    ]
    rng.shuffle(edit wishes)
    withdrawals = wishes.map(((speaker, _, use)) => "withdraw {speaker} --use {use}")
    for at, withdrawal in withdrawals {
      _ = ok(withdrawal)
      if rng.below(3) == 0 { _ = ok("get song --use teaching --to Kura --out {at}") }
    }

    stop(last_stop)
    damage_journal(edit rng, damage)

    daemon = start_command("serve --data data")
    if not starts_listening(daemon) {
      to_repeat = if needs_a_backup.any(message => daemon.stderr().contains(message)) {
        for path, contents in backup { write_file(path, contents) }
        withdrawals.size
      } else {
        for path in tally_files { remove_file(path) }
        lost_entries(daemon.stderr())
      }

      _ = start_daemon()

      // It's refused if the speaker or the use was lost as well.
      for withdrawal in withdrawals.last_items(to_repeat) {
        expect run_command(withdrawal).exit_code is 0 | 1
      }
    }

    for (_, recording, use) in wishes {
      expect run_command("get {recording} --use {use} --to Kura --out copy").exit_code == 1
    }
  })
}
