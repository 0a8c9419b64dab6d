// The reports' lines and their order, and what a withdrawal says that it may have missed.
import random
import server/scenarios { run_command }
import ./consents { Permission, Stamp }
import ./draws { pick_some }
import ./ledger { Content }
import ./main
import ./scene { add, make, ok, refused, rows, share, share_b_then_a, with_daemon }

test "an output is shown with its job, inputs and recordings, even once it's set aside"
    with scenarios {
  with_daemon(main.main, () => {
    share_b_then_a()
    make("clip", ["b"])
    make("lesson", ["clip", "a"])
    shown = rows("show lesson")
    expect shown == [
      "name | lesson",
      "permits | radio, teaching",
      "job | 1 | ready",
      "made for | teaching",
      `command | ["cat","clip","a"]`,
      "input | clip",
      "input | a",
      "recording | b",
      "recording | a",
    ]

    _ = ok("withdraw Mere --recording b --use teaching")
    expect rows("show lesson")
      == ["name | lesson", "permits | (no uses)", "job | 1 | set aside"] + shown[3..]
  })
}

// The recordings that the command's `permits` lines are for.
fn recordings_in(command: Str) -> Text {
  rows(command)
    .filter_map(row => Text((try row.strip_prefix("permits | mere | ")).cut(' ').0))
    .join(" ")
}

test "a wish's recordings are in the order typed or else added, and an account's are sorted"
    with scenarios {
  with_daemon(main.main, () => {
    share_b_then_a()
    expect recordings_in("permit Mere --recording b --recording a --recording b --use radio")
      == "b a b"
    expect recordings_in("withdraw Mere --use radio") == "b a"
    expect recordings_in("withdraw Mere --recording a --recording b --recording a --use radio")
      == "a b"
    expect recordings_in("account Mere") == "a b"
  })
}

test "a name that was reused is listed once, and a withdrawal lists each job that had it"
    with scenarios {
  with_daemon(main.main, () => {
    share_b_then_a()
    for name in ["x", "y"] {
      _ = ok("run {name} --use teaching --input a -- cat absent")
      expect run_command("wait {name}").exit_code == 1
    }

    for name in ["z", "x"] { make(name, ["a"]) }
    add("y", ["Tama"])
    expect rows("list") == [
      "b | original | radio, teaching",
      "a | original | radio, teaching",
      "y | original | (no uses)",
      "x | ready | radio, teaching",
      "z | ready | radio, teaching",
    ]
    expect rows("withdraw Mere --recording a") == [
      "permits | mere | a | (no uses)",
      "set aside | job 0 | x",
      "set aside | job 1 | y",
      "set aside | job 2 | z",
      "set aside | job 3 | x",
    ]
  })
}

fn share_near_spellings() {
  share("a", "a", "Hēmi", ["teaching", "research"])
  share("b", "b", "Hemi", ["teaching", "research"])
  share("c", "c", "Heemi", ["teaching", "research"])
}

test "a withdrawal warns of a speaker who lacks a macron, and leaves that yes" with scenarios {
  with_daemon(main.main, () => {
    share_near_spellings()
    for _ in 0..2 {
      expect rows("withdraw Hēmi --use teaching")
        == ["permits | hēmi | a | research", "check | hemi | b | teaching"]
    }

    _ = ok("get b --use teaching --to Kura --out copy")
  })
}

test "a withdrawal warns only of what still stands, in the recordings that it's about"
    with scenarios {
  with_daemon(main.main, () => {
    share_near_spellings()
    _ = ok("withdraw Hēmi --use teaching")
    expect rows("withdraw Hemi --use teaching") == ["permits | hemi | b | research"]
    expect rows("withdraw Hēmi --recording a") == ["permits | hēmi | a | (no uses)"]
    expect rows("withdraw Hēmi")
      == ["permits | hēmi | a | (no uses)", "check | hemi | b | research"]
    expect run_command("withdraw Hémi") == refused("no recording has a speaker named hémi")
  })
}

test "a withdrawal warns of speakers who differ in punctuation or spaces" with scenarios {
  with_daemon(main.main, () => {
    share("d", "d", "O'Regan", ["teaching", "radio"])
    share("e", "e", "O’Regan", ["teaching", "radio"])
    share("f", "f", "O Regan", ["teaching", "radio"])
    expect rows("withdraw \"O'Regan\"") == [
      "permits | o'regan | d | (no uses)",
      "check | o regan | f | radio, teaching",
      "check | o’regan | e | radio, teaching",
    ]
  })
}

test "a withdrawal warns of a use that's alike" with scenarios {
  with_daemon(main.main, () => {
    share("g", "g", "Mere", ["wānanga", "radio"])
    share("h", "h", "Tama", ["wananga"])
    expect rows("withdraw Mere --use wananga")
      == ["permits | mere | g | radio, wānanga", "check | mere | g | wānanga"]
  })
}

test "a withdrawal warns of the same bytes under another name, after its recalls" with scenarios {
  with_daemon(main.main, () => {
    share("i", "same", "Mere", ["teaching"])
    share("j", "same", "Mere", ["teaching"])
    share("k", "same", "Tama", ["teaching"])
    _ = ok("get i --use teaching --to Kura --out copy")

    expect rows("withdraw Mere --recording i") == [
      "permits | mere | i | (no uses)",
      "recall | copy 1 | i | teaching | Kura | T | U",
      "check | mere | j | teaching",
    ]
  })
}

// Names are alike just when they have the same number. For a recording, that stands for its bytes.
type Kinds = Map<Text, Int>

const speaker_kinds: Kinds = Map.of_pairs([
  ("hēmi", 0),
  ("hemi", 0),
  ("hé-mi", 0),
  ("he\u{ad}mi", 0),
  ("heemi", 1),
  ("hemi 2", 2),
  ("o'regan", 3),
  ("o regan", 3),
  ("oʼregan", 3),
  ("王", 4),
  ("李", 5),
])

const use_kinds: Kinds =
  Map.of_pairs([("wānanga", 0), ("wananga", 0), ("radio 1", 1), ("radio1", 1), ("radio 2", 2)])

const recording_kinds: Kinds = Map.of_pairs([("b", 0), ("a", 0), ("B", 0), ("ā", 1), ("c", 2)])

const stamp = Stamp { at: Moment.epoch(), user: 0 }

fn drawn_ledger(edit rng: random.Rng) -> Ledger {
  var drawn = Ledger.new()
  for recording, kind in recording_kinds {
    speakers = pick_some(edit rng, speaker_kinds.keys(), 60)
    drawn.add_recording(recording, speakers, Content { size: 1, sha256: "{kind}" })
    for speaker in speakers {
      uses = pick_some(edit rng, use_kinds.keys(), 60)
      drawn.permit(Permission { speaker, recordings: [recording], uses }, stamp)
    }
  }

  drawn
}

fn names_one_alike(kinds: Kinds, named: [Text], name: Str) -> Bool {
  named.is_empty() or named.any(other => kinds[other] == kinds[name])
}

test "any withdrawal's list ends with just the alike yeses that it left, in order" (seed: u16) {
  var rng = random.new(seed)
  var drawn = drawn_ledger(edit rng)
  for speaker in speaker_kinds.keys() {
    theirs = recording_kinds.keys().filter(name => drawn.consents.speaks_in(speaker, name))
    recordings = pick_some(edit rng, theirs, 30)
    uses = pick_some(edit rng, use_kinds.keys(), 30)
    withdrawal = Withdrawal { speaker, recordings, uses }
    drawn.withdraw(withdrawal, stamp)

    var expected = List<Text>()
    for other in speaker_kinds.keys().sorted() {
      for recording in recording_kinds.keys().sorted() {
        left = use_kinds.keys().sorted().filter(use => {
          drawn.consents.grants.has(Grant { recording, speaker: other, use })
            and speaker_kinds[other] == speaker_kinds[speaker]
            and names_one_alike(recording_kinds, recordings, recording)
            and names_one_alike(use_kinds, uses, use)
        })

        if not left.is_empty() {
          expected.push("check\t{other}\t{recording}\t{left.join(", ")}")
        }
      }
    }

    report = write(drawn, :withdrawal(withdrawal))
    after_permits = report.lines().filter(line => not line.starts_with("permits\t"))
    expect after_permits.join("\n") == expected.join("\n")
    expect report.trim_suffix("\n").ends_with(expected.join("\n"))
  }
}
