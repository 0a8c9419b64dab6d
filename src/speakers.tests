// Adding a speaker who was left out.
import random
import sim
import tasks
import server/scenarios { read_file, run_command, set_disk_fault, wait }
import ./draws { pick }
import ./main
import ./scene { make, ok, refused, refused_as_alike, restart, rows, share_a, with_daemon }

// Mere, Hēmi, Tama and Ana all permit teaching for `a`, and Te Kura has a clip of it.
fn hand_out_clip() {
  _ = ok("add a story.wav --speaker Mere --speaker Hēmi")
  _ = ok("permit Mere --recording a --use teaching")
  _ = ok("add-speaker a --speaker Tama --speaker Ana --speaker TAMA")
  for speaker in ["Hēmi", "Tama", "Ana"] { _ = ok("permit {speaker} --recording a --use teaching") }
  make("clip", ["a"])
  _ = ok("get clip --use teaching --to 'Te Kura' --out 1")
}

fn everything() -> Text { ok("show a") + ok("list") + ok("copies") }

test "new speakers are printed in byte order, and shown in the order that they were typed"
    with scenarios {
  with_daemon(main.main, () => {
    _ = ok("add a story.wav --speaker Mere --speaker Hēmi")
    _ = ok("permit Mere --recording a --use teaching")
    expect rows("add-speaker a --speaker Tama --speaker Ana --speaker TAMA")
      == ["permits | ana | a | (no uses)", "permits | tama | a | (no uses)"]
    expect rows("account Tama") == ["permits | tama | a | (no uses)"]
    expect rows("show a") == [
      "name | a",
      "permits | (no uses)",
      "speaker | mere | teaching",
      "speaker | hēmi | (no uses)",
      "speaker | tama | (no uses)",
      "speaker | ana | (no uses)",
    ]
  })
}

test "adding a speaker isn't a wish, and naming one again changes nothing" with scenarios {
  with_daemon(main.main, () => {
    hand_out_clip()
    expect rows("account Tama")[1] == "gave | wish 3 | a | teaching | T | U | (no note)"
    before = everything()
    expect rows("add-speaker a --speaker MERE") == ["permits | mere | a | teaching"]
    expect everything() == before and read_file("data/derived/0") == "he kōrero\n"
  })
}

test "it's refused whole unless it names a recording, and speakers that `add` would take"
    with scenarios {
  with_daemon(main.main, () => {
    hand_out_clip()
    before = everything()
    expect run_command("add-speaker clip --speaker Rangi")
      == refused("clip is a job, and not a recording")
    expect run_command("add-speaker absent --speaker Rangi") == refused("nothing is named absent")
    expect run_command("add-speaker a").exit_code == 2
    for name in ["Ma\u{ad}ia", "", " ", "a\tb"] {
      expect run_command("add-speaker a --speaker Rangi --speaker '{name}'").exit_code == 2
    }

    expect run_command("account Rangi").exit_code == 1 and everything() == before
  })
}

test "a speaker who was added can withdraw like any other" with scenarios {
  with_daemon(main.main, () => {
    hand_out_clip()
    expect rows("withdraw Ana") == [
      "permits | ana | a | (no uses)",
      "set aside | job 0 | clip",
      "recall | copy 1 | clip | teaching | Te Kura | T | U",
    ]
  })
}

test "an earlier withdrawal doesn't cover the recording, even after a restart" with scenarios {
  with_daemon(main.main, () => {
    _ = ok("add b story.wav --speaker Rangi")
    _ = ok("add c song.wav --speaker Mere")
    _ = ok("withdraw Rangi")
    _ = ok("add-speaker c --speaker Rangi")
    _ = ok("permit Rangi --recording c --use radio")
    expect rows("account Rangi") == [
      "permits | rangi | b | (no uses)",
      "permits | rangi | c | radio",
      "withdrew | wish 1 | b | (all uses) | T | U | (no note)",
      "gave | wish 2 | c | radio | T | U | (no note)",
    ]

    before = ok("account Rangi") + ok("show c")
    restart(each(:killed, :power_cut))
    expect ok("account Rangi") + ok("show c") == before
  })
}

test "a new speaker stops jobs, sets files aside and recalls copies, and leaves the rest"
    with scenarios {
  with_daemon(main.main, () => {
    hand_out_clip()
    _ = ok("add song song.wav --speaker Mere")
    _ = ok("permit Mere --recording song --use teaching")
    _ = ok("get a --use teaching --to Aro --out 2")
    _ = ok("get song --use teaching --to Aro --out 3")
    _ = ok("run lesson --use teaching --input clip --input song -- slow")
    _ = ok("run jingle --use teaching --input song -- cat song")

    recalls: List<Text> = [
      "recall | copy 2 | a | teaching | Aro | T | U",
      "recall | copy 1 | clip | teaching | Te Kura | T | U",
    ]
    affected: List<Text> = [
      "set aside | job 0 | clip",
      "stopped | job 1 | lesson",
      recalls[1],
      recalls[0],
    ]
    expect rows("add-speaker a --speaker Rangi --speaker Mere")
      == ["permits | mere | a | teaching", "permits | rangi | a | (no uses)"] + affected
    expect read_file("data/set-aside/0") == "he kōrero\n" and read_file("data/derived/0") is none
    expect rows("account Rangi") == ["permits | rangi | a | (no uses)"] + affected
    expect run_command("get a --use teaching --to Aro --out 4")
      == refused("a isn't permitted for teaching")
    _ = ok("wait jingle")

    // The others' yeses stand, so his is enough for new work. It brings nothing back.
    _ = ok("permit Rangi --recording a --use teaching")
    _ = ok("run lesson --use teaching --input a -- cat a")
    expect run_command("get clip --use teaching --to Aro --out 4")
      == refused("permission for clip was withdrawn")
    expect rows("copies --open") == recalls
  })
}

test "while the disk can't save, a new speaker holds at once, but isn't acknowledged"
    with scenarios {
  with_daemon(main.main, () => {
    hand_out_clip()
    set_disk_fault(each(:full, :error))

    // By the repeat he's a speaker already, but that still isn't saved.
    for _ in 0..2 {
      result = run_command("add-speaker a --speaker Rangi")
      expect result.exit_code == 3 and result.stderr.contains("the addition is in force")
    }

    expect rows("list") == ["a | original | (no uses)", "clip | set aside | (no uses)"]
    before = everything()

    set_disk_fault(:ok)
    wait(1m)
    expect read_file("data/set-aside/0") == "he kōrero\n"
    restart()
    expect everything() == before
  })
}

test "whatever fails, speakers are added all or none, and for good once that's acknowledged"
    with scenarios {
  with_daemon(main.main, () => {
    hand_out_clip()
    before = everything()
    earlier = rows("show a")[2..]
    result = simulate(() => run_command("add-speaker a --speaker Rangi --speaker Kiri"))
    restart()
    if result.exit_code != 0 and everything() == before { return }

    expect rows("show a")[2..]
      == earlier + ["speaker | rangi | (no uses)", "speaker | kiri | (no uses)"]
    expect rows("copies") == ["recall | copy 1 | clip | teaching | Te Kura | T | U"]
    expect read_file("data/set-aside/0") == "he kōrero\n" and read_file("data/derived/0") is none
  })
}

test "a job that finishes as two staff add speakers releases nothing that isn't recalled"
    with scenarios {
  set_time_limit(120s)
  with_daemon(main.main, () => {
    share_a()
    _ = ok("run clip --use teaching --input a -- cat a")

    // The additions run from before the job ends until after its output has been fetched.
    delay = 980ms + 10ms * each(0..10)
    (first, second, fetched) = simulate(
      only: [],
      () => tasks.all(
        () => add_after(delay, "Ana"),
        () => add_after(delay, "Tama"),
        () => {
          _ = run_command("wait clip")
          run_command("get clip --use teaching --to Kura --out 1")
        },
      ),
    )

    wait(5s)
    was_kept = read_file("1") is not none
    expect first == was_kept and second == was_kept and (fetched.exit_code == 0) == was_kept
    if was_kept {
      expect rows("copies") == ["recall | copy 1 | clip | teaching | Kura | T | U"]
    }

    expect read_file("data/derived/0") is none
    expect rows("show a")[2..].sorted()
      == ["speaker | ana | (no uses)", "speaker | mere | teaching", "speaker | tama | (no uses)"]
  })
}

// Returns whether the copy was there when the command exited.
fn add_after(delay: Duration, speaker: Str) -> Bool {
  wait(delay)
  _ = ok("add-speaker a --speaker {speaker}")
  expect read_file("data/derived/0") is none
  read_file("1") is not none
}

// Hēmi speaks in `a`, which has a clip that was handed out and a running job. Hemi speaks in `b`.
fn share_with_hemi() {
  _ = ok("add a story.wav --speaker Hēmi")
  _ = ok("permit Hēmi --recording a --use teaching")
  _ = ok("add b song.wav --speaker Hemi")
  make("clip", ["a"])
  _ = ok("get clip --use teaching --to 'Te Kura' --out 1")
  _ = ok("run slow --use teaching --input a -- slow")
}

test "a name like that of someone in the recording is refused, with the rest of the command"
    with scenarios {
  with_daemon(main.main, () => {
    share_with_hemi()
    before = everything()
    expect run_command("add-speaker a --speaker Ana --speaker Hemi")
      == refused_as_alike("hemi is like the speaker hēmi")
    expect everything() == before
  })
}

test "--someone-else lets it through, and only a name that's new to the recording needs that"
    with scenarios {
  with_daemon(main.main, () => {
    share_with_hemi()
    lines: List<Text> = [
      "permits | ana | a | (no uses)",
      "permits | hemi | a | (no uses)",
      "set aside | job 0 | clip",
      "stopped | job 1 | slow",
      "recall | copy 1 | clip | teaching | Te Kura | T | U",
    ]
    expect rows("add-speaker a --speaker Ana --speaker Hemi --someone-else") == lines

    restart(:killed)
    expect rows("add-speaker a --speaker Hemi") == lines[1..]
    expect rows("add-speaker b --speaker Āna --speaker Rangi --speaker Rāngi") == [
      "permits | rangi | b | (no uses)",
      "permits | rāngi | b | (no uses)",
      "permits | āna | b | (no uses)",
    ]
  })
}

test "the refusal names each new speaker who's like another" with scenarios {
  with_daemon(main.main, () => {
    _ = ok("add a story.wav --speaker Hēmi --speaker 'Mere Ana' --speaker Tama")
    expect run_command("add-speaker a --speaker Mere-Ana --speaker TAMA --speaker Hémi")
      == refused_as_alike(
        "mere-ana is like the speaker mere ana, and hémi is like the speaker hēmi"
      )
    expect rows("add-speaker a --speaker Heemi") == ["permits | heemi | a | (no uses)"]
  })
}

test "whichever names several staff add at once, just one of each likeness gets in" (seed: u16)
    with scenarios {
  with_daemon(main.main, () => {
    var rng = random.new(seed)
    spellings: List<List<Text>> = [
      ["hēmi", "hemi", "hêmi", "he-mi"],
      ["te aō", "teao", "te ʻao"],
      ["heemi"],
      ["søren", "soren"],
    ]
    drawn = List.filled_by(6, _ => {
      person = rng.below(spellings.size)
      (person, pick(edit rng, spellings[person]))
    })

    _ = ok("add a story.wav --speaker '{drawn[0].1}'")
    codes =
      tasks.map(drawn, ((_, name)) => run_command("add-speaker a --speaker '{name}'").exit_code)
    speakers =
      rows("show a")[2..].map(row => Text(row.split_text(" | ").get(1) else panic("it has a name")))
    for at, (person, name) in drawn {
      expect codes[at] == if speakers.has(name) { 0 } else { 1 }
      expect speakers.count(speaker => spellings[person].has(speaker)) == 1
    }
  })
}
