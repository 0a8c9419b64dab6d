const stamp = Stamp { at: Moment.epoch(), user: 0 }

fn agreed_to_everything() -> Consents {
  var consents = Consents.new()
  for recording in ["song", "story"] {
    consents.add_recording(recording, ["hēmi", "mere"])
    for speaker in ["hēmi", "mere"] {
      consents.permit(
        Permission { speaker, recordings: [recording], uses: ["research", "teaching"] },
        stamp,
      )
    }
  }

  consents
}

fn left_after(withdrawal: Withdrawal) -> Text {
  var consents = agreed_to_everything(), left = List<Text>()
  consents.withdraw(withdrawal, stamp)
  for recording in ["song", "story"] {
    for use in ["research", "teaching"] {
      if consents.permits(recording, use) { left.push("{recording}:{use}") }
    }
  }

  left.join(" ")
}

test "a use takes a yes from every speaker" {
  var consents = Consents.new()
  consents.add_recording("story", ["hēmi", "mere"])
  consents.permit(Permission { speaker: "hēmi", recordings: ["story"], uses: ["teaching"] }, stamp)
  expect not consents.permits("story", "teaching")

  consents.permit(Permission { speaker: "mere", recordings: ["story"], uses: ["teaching"] }, stamp)
  expect consents.permits("story", "teaching")
  expect not consents.permits("story", "research")
}

test "missing permission is refusal" {
  var consents = agreed_to_everything()
  consents.add_recording("later", ["mere"])
  consents.add_recording("nobody's", [])
  expect not consents.permits(each("later", "nobody's", "unknown"), "teaching")
}

test "a withdrawal takes just what it names, or everything if it names nothing" {
  mere = Withdrawal { speaker: "mere" }
  expect left_after(mere) == ""
  expect left_after(Withdrawal { ..mere, uses: ["research"] }) == "song:teaching story:teaching"
  expect left_after(Withdrawal { ..mere, recordings: ["song"] }) == "story:research story:teaching"
  expect left_after(Withdrawal { ..mere, recordings: ["song"], uses: ["teaching"] })
    == "song:research story:research story:teaching"
  expect left_after(Withdrawal { speaker: "tama" })
    == "song:research song:teaching story:research story:teaching"
}

test "each wish is kept, even a repeat, with the recordings that it covered at the time" {
  var consents = Consents.new()
  consents.add_recording("story", ["mere"])
  consents.add_recording("song", ["hēmi"])
  consents.permit(
    Permission { speaker: "hēmi", recordings: ["song", "song"], uses: ["radio"] },
    stamp,
  )
  consents.withdraw(Withdrawal { speaker: "mere" }, stamp)
  consents.add_recording("later", ["mere"])
  consents.withdraw(Withdrawal { speaker: "mere" }, stamp)

  expect consents.wishes.map(
    wish => "{wish.speaker} {wish.kind.name} {wish.recordings.keys().join(" ")}"
  ) == ["hēmi gave song", "mere withdrew story", "mere withdrew story later"]
}

test "new speakers go after the others, once each, and haven't said yes to anything" {
  var consents = agreed_to_everything()
  expect not consents.add_speakers("story", ["mere"])
  expect consents.add_speakers("story", ["tama", "mere", "ana", "tama"])
  expect consents.speakers["story"] == ["hēmi", "mere", "tama", "ana"]
  expect consents.speakers["song"] == ["hēmi", "mere"]
  expect not consents.permits("story", "teaching") and consents.permits("song", "teaching")
}
