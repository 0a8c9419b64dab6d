// The daemon won't start from a journal that has lost an entry that was tallied.
import random
import server/scenarios {
  power_loss, read_file_bytes, run_command, set_disk_fault, start_command, wait, write_file,
}
import ./damage { Damage, Earlier, damage_journal, journal_files, right_now, start_without_tally }
import ./main
import ./scene {
  Stop, make, ok, refused_start, restart, share_a, share_recordings, start_daemon, starts_listening,
  stop, with_daemon,
}

fn fail_to_save(command: Str) {
  set_disk_fault(:error)
  expect run_command(command).exit_code == 3
  set_disk_fault(:ok)
  wait(10s)
}

type Step =
  | share
  | run_job
  | add_speaker
  | withdraw
  | hand_out
  | unsaved_withdrawal
  | unsaved_yes
  | restart(Stop)

fn take_step(step: Step, name: Str) {
  match step {
    :share => {
      _ = ok("add {name} story.wav --speaker Mere")
      _ = ok("permit Mere --recording {name} --use teaching")
    }
    :run_job => { make(name, ["song"], use: "radio") }
    :add_speaker => _ = ok("add-speaker story --speaker {name}")
    :withdraw => _ = ok("withdraw Mere")
    :hand_out => _ = ok("get song --use radio --to Kura --out {name}")
    :unsaved_withdrawal => fail_to_save("withdraw Mere")
    :unsaved_yes => fail_to_save("permit Mere --recording story --use radio --again")
    :restart(how) => restart(how)
  }
}

test "the daemon won't start from a journal whose last withdrawal is damaged" with scenarios {
  with_daemon(main.main, () => {
    share_recordings()
    _ = ok("withdraw Mere")
    power_loss()

    for path in journal_files {
      var contents = read_file_bytes(path) else panic("the daemon made it")
      at = contents.find_last('m') else continue
      contents[at] = 'n'
      write_file(path, contents)
    }

    // The first start cuts the damage off, so the second finds a journal that's only short.
    for _ in 0..2 { _ = refused_start() }
  })
}

test "a data folder with no tally still opens" with scenarios {
  with_daemon(main.main, () => {
    share_recordings()
    _ = ok("withdraw Mere")
    before = ok("list")
    power_loss()

    _ = start_without_tally()
    expect ok("list") == before
  })
}

test "however the journal is damaged, a daemon that starts has every withdrawal and copy" (
  seed: u16,
  damage: Damage,
  ends_with_copy: Bool,
) with scenarios {
  set_time_limit(120s)
  with_daemon(main.main, () => {
    share_recordings()
    _ = ok("get story --use teaching --to Kura --out a")
    _ = ok("withdraw Mere --use teaching")
    if ends_with_copy { _ = ok("get song --use radio --to Kura --out b") }
    before = ok("list") + ok("copies")
    power_loss()

    var rng = random.new(seed)
    damage_journal(edit rng, damage)

    daemon = start_command("serve --data data")
    if starts_listening(daemon) {
      expect ok("list") + ok("copies") == before
    } else {
      expect daemon.exit_code() == 3
    }
  })
}

test "the daemon won't start without a withdrawal that was made after a restart" with scenarios {
  with_daemon(main.main, () => {
    _ = ok("add a story.wav --speaker Mere")
    _ = ok("permit Mere --recording a --use teaching")
    restart(:asked)
    _ = ok("withdraw Mere")
    stop(:killed)

    for path in journal_files {
      contents = read_file_bytes(path) else panic("the daemon made it")
      at = contents.find_last('m') else continue
      write_file(path, contents[..at])
    }

    for _ in 0..2 {
      expect refused_start().contains("has only 2 of its 3 entries")
    }
  })
}

test "the daemon won't start without an added speaker, even one that was saved late"
    with scenarios {
  with_daemon(main.main, () => {
    share_recordings()
    earlier = right_now()
    if each(false, true) { fail_to_save("add-speaker story --speaker Ana") }
    _ = ok("add-speaker story --speaker Ana")
    stop(:killed)

    earlier.put_back()
    expect refused_start().contains("or an added speaker")
  })
}

test "the daemon won't start without its latest recording or job" with scenarios {
  with_daemon(main.main, () => {
    share_a()
    earlier = right_now()
    _ = ok(each("add b song.wav --speaker Tama", "run clip --use teaching --input a -- slow"))
    stop(each(Stop.all))

    earlier.put_back()
    expect refused_start().contains("has only 2 of its 3 entries")
  })
}

test "after any restarts, an earlier journal opens just if it has every entry that's tallied" (
  steps: [Step; 8],
  last_stop: Stop,
) with scenarios {
  set_time_limit(120s)
  with_daemon(main.main, () => {
    share_recordings()
    var history: List<Earlier> = [right_now()], first_safe = 0
    for at, step in steps {
      take_step(step, "file-{at}")
      if step is :share | :run_job | :add_speaker | :withdraw | :hand_out {
        first_safe = history.size
      }

      history.push(right_now())
    }

    stop(last_stop)
    for at, earlier in history {
      earlier.put_back()
      if at < first_safe {
        expect refused_start().contains("has lost a withdrawal or a copy")
      } else {
        _ = start_daemon()
        expect ok("list") + ok("copies") == earlier.reports
        stop(last_stop)
      }
    }
  })
}
