const content = Content { size: 0, sha256: "" }

fn Ledger.share(edit self, recording: Str, speaker: Str, uses: [Str]) {
  @add_recording(recording, [speaker], content)
  for use in uses { @grant(Grant { recording, speaker, use }) }
}

fn Ledger.file(self, name: Str) -> FileId { @find(name) else panic("the test added that file") }

fn Ledger.start(edit self, name: Str, use: Str, inputs: [Text]) {
  sources = inputs.map(input => @file(input))
  @submit(Order { name, use, inputs, command: ["cat"] }, sources)
}

fn Ledger.make(edit self, name: Str, use: Str, inputs: [Text]) {
  @start(name, use, inputs)
  @end_job(@jobs.size - 1, :made(content))
}

fn Ledger.uses(self, name: Str) -> Text {
  ["radio", "research", "teaching"].filter(use => @permits(@file(name), use)).join(" ")
}

fn Ledger.withdrawn(self) -> Text {
  @jobs.filter(job => job.is_withdrawn).map(job => copy job.order.name).join(" ")
}

fn sample() -> Ledger {
  var ledger = Ledger.new()
  ledger.share("story", "mere", ["research", "teaching"])
  ledger.share("song", "hēmi", ["radio", "teaching"])
  ledger.make("transcript", "research", ["story"])
  ledger.make("lesson", "teaching", ["transcript", "song"])
  ledger.make("clip", "teaching", ["story"])
  ledger.make("jingle", "radio", ["song"])
  ledger
}

test "an output permits what all of its sources permit" {
  ledger = sample()
  expect ledger.uses("transcript") == "research teaching"
  expect ledger.uses("lesson") == "teaching"
}

test "permission that's given later reaches what was already made" {
  var ledger = sample()
  ledger.grant(Grant { recording: "story", speaker: "mere", use: "radio" })
  expect ledger.uses("lesson") == "radio teaching"
}

test "a withdrawal takes what was made for that use, and all that was made from it" {
  var ledger = sample()
  ledger.withdraw(Withdrawal { speaker: "mere", uses: ["research"] })
  expect ledger.withdrawn() == "transcript lesson"
  expect ledger.uses("lesson") == "" and ledger.uses("clip") == "teaching"
  expect ledger.uses("jingle") == "radio teaching"
}

test "a withdrawal stops a job that hasn't ended" {
  var ledger = sample()
  ledger.start("quiz", "teaching", ["lesson"])
  expect ledger.jobs[4].is_pending()

  ledger.withdraw(Withdrawal { speaker: "hēmi" })
  expect not ledger.jobs[4].is_pending()
}

test "permission that's given again brings nothing back" {
  var ledger = sample()
  ledger.withdraw(Withdrawal { speaker: "mere" })
  ledger.grant(Grant { recording: "story", speaker: "mere", use: "teaching" })
  expect ledger.uses("story") == "teaching" and ledger.uses("clip") == ""
}

test "a withdrawal recalls the copies for that use, and every copy of what's set aside" {
  var ledger = sample()
  for name in ["story", "transcript", "clip"] {
    for use in ["research", "teaching"] {
      file = ledger.file(name)
      ledger.hand_out(Handout { file, use, recipient: "{name}:{use}", user: 0, at: Moment.epoch() })
    }
  }

  ledger.withdraw(Withdrawal { speaker: "mere", uses: ["research"] })
  recalled = ledger.copies.filter(each => each.is_recalled).map(each => copy each.handout.recipient)
  expect recalled.join(" ")
    == "story:research transcript:research transcript:teaching clip:research"
}
