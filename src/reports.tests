// What a withdrawal says that it may have missed.
import server/scenarios { run_command, write_file }
import ./main
import ./scene { ok, refused, with_daemon }

// Adds a recording whose one speaker permits these uses.
fn share(name: Str, contents: Str, speaker: Str, uses: [Str]) {
  write_file("upload", contents)
  _ = ok("add {name} upload --speaker \"{speaker}\"")
  for use in uses {
    _ = ok("permit \"{speaker}\" --recording {name} --use {use}")
  }
}

fn withdraw(arguments: Str) -> List<Text> {
  ok("withdraw {arguments}").lines().map(line => line.replace("\t", " | "))
}

fn share_near_spellings() {
  share("a", "a", "Hēmi", ["teaching", "research"])
  share("b", "b", "Hemi", ["teaching", "research"])
  share("c", "c", "Heemi", ["teaching", "research"])
}

test "a withdrawal warns of a speaker who lacks a macron, and leaves that yes" with scenarios {
  with_daemon(main.main, () => {
    share_near_spellings()
    for _ in 0..2 {
      expect withdraw("Hēmi --use teaching")
        == ["permits | hēmi | a | research", "check | hemi | b | teaching"]
    }

    _ = ok("get b --use teaching --to Kura --out copy")
  })
}

test "a withdrawal warns only of what still stands, in the recordings that it's about"
    with scenarios {
  with_daemon(main.main, () => {
    share_near_spellings()
    _ = withdraw("Hēmi --use teaching")
    expect withdraw("Hemi --use teaching") == ["permits | hemi | b | research"]
    expect withdraw("Hēmi --recording a") == ["permits | hēmi | a | (no uses)"]
    expect withdraw("Hēmi") == ["permits | hēmi | a | (no uses)", "check | hemi | b | research"]
    expect run_command("withdraw Hémi") == refused("no recording has a speaker named hémi")
  })
}

test "a withdrawal warns of speakers who differ in punctuation or spaces" with scenarios {
  with_daemon(main.main, () => {
    share("d", "d", "O'Regan", ["teaching", "radio"])
    share("e", "e", "O’Regan", ["teaching", "radio"])
    share("f", "f", "O Regan", ["teaching", "radio"])
    expect withdraw("\"O'Regan\"") == [
      "permits | o'regan | d | (no uses)",
      "check | o regan | f | radio, teaching",
      "check | o’regan | e | radio, teaching",
    ]
  })
}

test "a withdrawal warns of a use that's alike" with scenarios {
  with_daemon(main.main, () => {
    share("g", "g", "Mere", ["wānanga", "radio"])
    share("h", "h", "Tama", ["wananga"])
    expect withdraw("Mere --use wananga")
      == ["permits | mere | g | radio, wānanga", "check | mere | g | wānanga"]
  })
}

test "a withdrawal warns of the same bytes under another name, after its recalls" with scenarios {
  with_daemon(main.main, () => {
    share("i", "same", "Mere", ["teaching"])
    share("j", "same", "Mere", ["teaching"])
    share("k", "same", "Tama", ["teaching"])
    _ = ok("get i --use teaching --to Kura --out copy")

    lines = withdraw("Mere --recording i")
    expect lines.size == 3 and lines[0] == "permits | mere | i | (no uses)"
    expect lines[1].starts_with("recall | copy 1 | i | teaching | Kura | ")
    expect lines[2] == "check | mere | j | teaching"
  })
}
