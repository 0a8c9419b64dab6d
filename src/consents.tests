fn agreed_to_everything() -> Consents {
  var consents = Consents.new()
  for recording in ["song", "story"] {
    consents.add_recording(recording, ["hēmi", "mere"])
    for speaker in ["hēmi", "mere"] {
      for use in ["research", "teaching"] { consents.grant(Grant { recording, speaker, use }) }
    }
  }

  consents
}

fn left_after(withdrawal: Withdrawal) -> Text {
  var consents = agreed_to_everything(), left = List<Text>()
  consents.withdraw(withdrawal)
  for recording in ["song", "story"] {
    for use in ["research", "teaching"] {
      if consents.permits(recording, use) { left.push("{recording}:{use}") }
    }
  }

  left.join(" ")
}

test "a use takes a yes from every speaker" {
  var consents = Consents.new()
  consents.add_recording("story", ["hēmi", "mere"])
  consents.grant(Grant { recording: "story", speaker: "hēmi", use: "teaching" })
  expect not consents.permits("story", "teaching")

  consents.grant(Grant { recording: "story", speaker: "mere", use: "teaching" })
  expect consents.permits("story", "teaching")
  expect not consents.permits("story", "research")
}

test "missing permission is refusal" {
  var consents = agreed_to_everything()
  consents.add_recording("later", ["mere"])
  consents.add_recording("nobody's", [])
  expect not consents.permits(each("later", "nobody's", "unknown"), "teaching")
}

test "a withdrawal takes just what it names, or everything if it names nothing" {
  mere = Withdrawal { speaker: "mere" }
  expect left_after(mere) == ""
  expect left_after(Withdrawal { ..mere, uses: ["research"] }) == "song:teaching story:teaching"
  expect left_after(Withdrawal { ..mere, recordings: ["song"] }) == "story:research story:teaching"
  expect left_after(Withdrawal { ..mere, recordings: ["song"], uses: ["teaching"] })
    == "song:research story:research story:teaching"
  expect left_after(Withdrawal { speaker: "tama" })
    == "song:research song:teaching story:research story:teaching"
}
