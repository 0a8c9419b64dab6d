// Which files move to set-aside/, and the names that they get there.
import io
import random
import server/scenarios { read_file, run_command, start_command, wait, write_file }
import ./damage { Earlier, right_now, start_without_tally }
import ./main
import ./scene {
  Stop, files_in, make, ok, on_machine, refused_start, restart, rows, share, share_a,
  share_b_then_a, stop, with_daemon,
}

// What each of the folder's files holds, by name.
fn texts_in(folder: Str) -> Map<Text, Text> {
  var texts = Map<Text, Text>()
  for name in files_in(folder).words() {
    texts[name] = read_file("data/{folder}/{name}") else panic("it was listed")
  }

  texts
}

test "an empty output is handed out and set aside like any other" with scenarios {
  with_daemon(main.main, () => {
    share("e", "", "Mere", ["teaching"])
    make("clip", ["e"])
    expect ok("get clip --use teaching --to Kura --out o") == "handed out as copy 1\n"
    expect read_file("o") == ""
    expect rows("withdraw Mere") == [
      "permits | mere | e | (no uses)",
      "set aside | job 0 | clip",
      "recall | copy 1 | clip | teaching | Kura | T | U",
    ]
    expect read_file("data/set-aside/0") == ""
  })
}

test "while set-aside/ is missing, neither an added speaker nor a withdrawal is acknowledged"
    with scenarios {
  with_daemon(main.main, () => {
    share_b_then_a()
    make("clip", ["a"])
    on_machine(() => io.remove("data/set-aside"))
    addition: Str = "add-speaker a --speaker Ana"
    for (command, noun) in [(addition, "addition"), ("withdraw Mere", "withdrawal")] {
      result = run_command(command)
      expect result.exit_code == 3
      expect result.stderr.contains("the {noun} is in force, but its files aren't set aside yet")
    }

    on_machine(() => io.make_folders("data/set-aside"))
    expect rows(addition) == ["permits | ana | a | (no uses)", "set aside | job 0 | clip"]
    expect read_file("data/set-aside/0") == "he korero"
  })
}

test "a journal that lost a job and a recording is refused, and then the output is set aside"
    with scenarios {
  with_daemon(main.main, () => {
    share_a()
    earlier = right_now()
    make("clip", ["a"])
    _ = ok("add b song.wav --speaker Tama")
    stop(:asked)

    earlier.put_back()
    expect refused_start().contains("has only 2 of its 5 entries")
    log = start_without_tally()
    expect log.cut_text("listening").0.contains("set aside derived/0 as set-aside/0")
    expect files_in("derived") == "" and texts_in("set-aside").values() == ["he kōrero\n"]
    expect rows("list") == ["a | original | teaching"]
  })
}

test "a job that reuses a lost one's number doesn't replace its file in set-aside/" with scenarios {
  with_daemon(main.main, () => {
    share_a()
    earlier = right_now()
    make("clip", ["a"])
    _ = ok("withdraw Mere")
    stop(:asked)

    earlier.put_back()
    _ = start_without_tally()
    _ = ok("withdraw Mere")
    _ = ok("add b song.wav --speaker Tama")
    _ = ok("permit Tama --recording b --use teaching")
    make("two", ["b"])
    _ = ok("withdraw Tama")

    expected = Map<Text, Text>.of_pairs([("0", "he kōrero\n"), ("0.2", "he waiata\n")])
    expect texts_in("set-aside") == expected
    restart(each(Stop.all))
    expect texts_in("set-aside") == expected
  })
}

test "nor does a job that runs again replace its own earlier output there" with scenarios {
  with_daemon(main.main, () => {
    share_a()
    _ = ok("run clip --use teaching --input a -- date")
    earlier = right_now()
    _ = ok("wait clip")
    _ = ok("withdraw Mere")
    first = read_file("data/set-aside/0")
    stop(:asked)

    earlier.put_back()
    _ = start_without_tally()
    _ = ok("wait clip")
    second = read_file("data/derived/0")
    _ = ok("withdraw Mere")
    expect files_in("derived") == "" and files_in("set-aside") == "0 0.2" and first != second
    expect read_file("data/set-aside/0") == first and read_file("data/set-aside/0.2") == second
  })
}

test "however often the journal loses its end, no output is lost or escapes a withdrawal" (
  seed: u16,
) with scenarios {
  set_time_limit(120s)
  with_daemon(main.main, () => {
    share_a()
    var rng = random.new(seed), history: List<Earlier> = [right_now()]
    var made = List<Text>(), set_aside = Map<Text, Text>(), last_withdrawal = 0
    for step in 0..12 {
      match rng.below(4) {
        0 | 1 => {
          _ = ok("permit Mere --recording a --use teaching --again")
          made.push("clip-{step}\n")
          make("clip-{step}", ["a"], "echo clip-{step}")
        }
        2 => {
          _ = ok("withdraw Mere")
          last_withdrawal = history.size
        }
        else => {
          stop(Stop.all[rng.below(Stop.all.size)])
          history.truncate(rng.below(history.size) + 1)
          history[history.size - 1].put_back()
          _ = start_without_tally()

          // README.md says to repeat a withdrawal that was lost.
          if last_withdrawal >= history.size {
            _ = ok("withdraw Mere")
            last_withdrawal = history.size
          }
        }
      }

      history.push(right_now())
      (derived, now) = (texts_in("derived").values(), texts_in("set-aside"))
      ready = rows("list").filter_map(row => row.strip_suffix(" | ready | teaching"))
      expect derived.sorted() == ready.map(name => "{name}\n").sorted()
      expect (derived + now.values()).sorted() == made.sorted()
      expect set_aside.all((name, text) => now.get(name) == text)
      set_aside = now
    }
  })
}

test "whatever fails during a start, a lost job's output is set aside, and nothing else is"
    with scenarios {
  with_daemon(main.main, () => {
    share_a()
    make("kept", ["a"], "echo kept")
    stop(:asked)
    write_file("data/derived/1", "lost")
    write_file("data/derived/01", "not an output")
    write_file("data/set-aside/1", "earlier")

    simulate(() => {
      _ = start_command("serve --data data")
      wait(1s)
    })

    restart()
    expect files_in("derived") == "0 01"

    // A power cut during the move can leave the file under both names, and then it moves again.
    moved = texts_in("set-aside").values()
    expect moved == ["earlier", "lost"] or moved == ["earlier", "lost", "lost"]
  })
}
