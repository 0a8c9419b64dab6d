const content = Content { size: 0, sha256: "" }
const stamp = Stamp { at: Moment.epoch(), user: 0 }

fn Ledger.share(edit self, recording: Str, speaker: Str, uses: [Text]) {
  @add_recording(recording, [speaker], content)
  @permit(Permission { speaker, recordings: [recording], uses }, stamp)
}

fn Ledger.file(self, name: Str) -> FileId { @find(name) else panic("the test added that file") }

fn Ledger.start(edit self, name: Str, use: Str, inputs: [Text]) {
  sources = inputs.map(input => @file(input))
  @submit(Order { name, use, inputs, command: ["cat"] }, sources)
}

fn Ledger.make(edit self, name: Str, use: Str, inputs: [Text]) {
  @start(name, use, inputs)
  @end_job(@jobs.size - 1, :made(content))
}

fn Ledger.uses(self, name: Str) -> Text {
  ["radio", "research", "teaching"].filter(use => @permits(@file(name), use)).join(" ")
}

fn Ledger.withdrawn(self) -> Text {
  @jobs.filter(job => job.is_withdrawn).map(job => copy job.order.name).join(" ")
}

fn sample() -> Ledger {
  var ledger = Ledger.new()
  ledger.share("story", "mere", ["research", "teaching"])
  ledger.share("song", "hēmi", ["radio", "teaching"])
  ledger.make("transcript", "research", ["story"])
  ledger.make("lesson", "teaching", ["transcript", "song"])
  ledger.make("clip", "teaching", ["story"])
  ledger.make("jingle", "radio", ["song"])
  ledger
}

test "an output permits what all of its sources permit" {
  ledger = sample()
  expect ledger.uses("transcript") == "research teaching"
  expect ledger.uses("lesson") == "teaching"
}

test "permission that's given later reaches what was already made" {
  var ledger = sample()
  ledger.permit(Permission { speaker: "mere", recordings: ["story"], uses: ["radio"] }, stamp)
  expect ledger.uses("lesson") == "radio teaching"
}

test "a withdrawal takes what was made for that use, and all that was made from it" {
  var ledger = sample()
  ledger.withdraw(Withdrawal { speaker: "mere", uses: ["research"] }, stamp)
  expect ledger.withdrawn() == "transcript lesson"
  expect ledger.uses("lesson") == "" and ledger.uses("clip") == "teaching"
  expect ledger.uses("jingle") == "radio teaching"
}

test "a withdrawal stops a job that hasn't ended" {
  var ledger = sample()
  ledger.start("quiz", "teaching", ["lesson"])
  expect ledger.jobs[4].is_pending()

  ledger.withdraw(Withdrawal { speaker: "hēmi" }, stamp)
  expect not ledger.jobs[4].is_pending()
}

test "permission that's given again brings nothing back" {
  var ledger = sample()
  ledger.withdraw(Withdrawal { speaker: "mere" }, stamp)
  ledger.permit(Permission { speaker: "mere", recordings: ["story"], uses: ["teaching"] }, stamp)
  expect ledger.uses("story") == "teaching" and ledger.uses("clip") == ""
}

test "a withdrawal recalls the copies for that use, and every copy of what's set aside" {
  var ledger = sample()
  for name in ["story", "transcript", "clip"] {
    for use in ["research", "teaching"] {
      file = ledger.file(name)
      ledger.hand_out(Handout { file, use, recipient: "{name}:{use}", user: 0, at: Moment.epoch() })
    }
  }

  ledger.withdraw(Withdrawal { speaker: "mere", uses: ["research"] }, stamp)
  recalled = ledger.copies.filter(each => each.is_recalled).map(each => copy each.handout.recipient)
  expect recalled.join(" ")
    == "story:research transcript:research transcript:teaching clip:research"
}

test "a new speaker withdraws all that comes from the recording, and her yes brings none back" {
  var ledger = sample()
  for name in ["song", "lesson", "clip"] {
    file = ledger.file(name)
    ledger.hand_out(Handout { file, use: "teaching", recipient: name, user: 0, at: Moment.epoch() })
  }

  ledger.add_speakers("song", ["hēmi"])
  expect ledger.withdrawn() == ""

  ledger.add_speakers("song", ["ana"])
  ledger.permit(Permission { speaker: "ana", recordings: ["song"], uses: ["teaching"] }, stamp)
  expect ledger.withdrawn() == "lesson jingle" and ledger.uses("song") == "teaching"
  expect ledger.copies.map(each => each.is_recalled) == [true, true, false]
}
