import random
import ./draws { pick }

const content = Content { size: 0, sha256: "" }
const stamp = Stamp { at: Moment.epoch(), user: 0 }

fn make(edit ledger: Ledger, change: Change) {
  check_for_commit(ledger, change)
  apply(edit ledger, change, stamp)
}

fn refusal(ledger: Ledger, change: Change) -> Refusal? {
  check_for_commit(ledger, change) catch reason { return reason }
  none
}

fn order(name: Str, use: Str, inputs: [Text]) -> Change {
  :submit(Order { name, use, inputs, command: ["cat"] })
}

// Mere's story may be used for teaching, and a clip of it is being made.
fn sample() -> Ledger {
  var ledger = Ledger.new()
  make(edit ledger, :add_recording("story", ["mere"], content))
  make(edit ledger, :permit(Permission {
    speaker: "mere",
    recordings: ["story"],
    uses: ["teaching"],
  }))

  make(edit ledger, order("clip", "teaching", ["story"]))
  ledger
}

test "a job needs inputs that exist, are finished and permit its use" {
  ledger = sample()
  expect refusal(ledger, order("a", "teaching", [])) == :no_inputs
  expect refusal(ledger, order("a", "teaching", ["story", "song"])) == :no_such_file("song")
  expect refusal(ledger, order("a", "teaching", ["clip"])) == :not_made("clip")
  expect refusal(ledger, order("a", "radio", ["story"])) == :not_permitted("story", "radio")
}

test "only a job that made nothing gives its name up" {
  var ledger = sample()
  expect refusal(ledger, order(each("story", "clip"), "teaching", ["story"]))
    is some(:name_taken(_))
  expect refusal(ledger, :add_recording("story", ["tama"], content)) == :name_taken("story")

  make(edit ledger, :end_job(0, :failed("it broke", none)))
  make(edit ledger, order("clip", "teaching", ["story"]))
  make(edit ledger, :end_job(1, :made(content)))
  expect refusal(ledger, order("clip", "teaching", ["story"])) == :name_taken("clip")

  // A list of copies to recall names the file, so that name mustn't come to mean another.
  make(edit ledger, :withdraw(Withdrawal { speaker: "mere" }))
  expect refusal(ledger, :add_recording("clip", ["tama"], content)) == :name_taken("clip")
}

test "a job that finishes just after a withdrawal makes nothing" {
  var ledger = sample()
  make(edit ledger, :withdraw(Withdrawal { speaker: "mere" }))
  expect refusal(ledger, :end_job(0, :made(content))) == :not_pending
}

test "a misspelled withdrawal is refused, and a repeated one isn't" {
  var ledger = sample()
  mere = Withdrawal { speaker: "mere", uses: ["teaching"] }
  expect refusal(ledger, :withdraw(Withdrawal { ..mere, speaker: "mer" }))
    == :unknown_speaker("mer")
  expect refusal(ledger, :withdraw(Withdrawal { ..mere, uses: ["teach"] })) == :unknown_use("teach")
  expect refusal(ledger, :withdraw(Withdrawal { ..mere, recordings: ["clip"] }))
    == :not_a_speaker("mere", "clip")
  for _ in 0..2 { make(edit ledger, :withdraw(mere)) }
}

test "speakers are added only to a recording, even one that took a failed job's name" {
  var ledger = sample()
  expect refusal(ledger, :add_speakers("song", ["ana"])) == :no_such_file("song")
  expect refusal(ledger, :add_speakers("clip", ["ana"])) == :not_a_recording("clip")

  make(edit ledger, :end_job(0, :failed("it broke", none)))
  expect refusal(ledger, :add_speakers("clip", ["ana"])) == :not_a_recording("clip")
  make(edit ledger, :add_recording("clip", ["tama"], content))
  make(edit ledger, :add_speakers("clip", ["ana"]))
  expect ledger.consents.speakers["clip"] == ["tama", "ana"]
}

test "a job that finishes just after a speaker is added makes nothing" {
  var ledger = sample()
  make(edit ledger, :add_speakers("story", ["ana"]))
  expect refusal(ledger, :end_job(0, :made(content))) == :not_pending
}

// A slow model, written from the spec's words. It walks back through each file's inputs.
type Model {
  speakers: Map<Text, List<Text>> = Map(),
  agreed: Set<(Text, Text, Text)> = Set(),
  made_from: Map<Text, (Text, List<Text>)> = Map(),
  set_aside: Set<Text> = Set(),
}

fn Model.permits(self, name: Str, use: Str) -> Bool {
  if @speakers.get(name) is some(speakers) {
    return speakers.all(speaker => @agreed.has((speaker, name, use)))
  }

  (_, inputs) = @made_from[name]
  not @set_aside.has(name) and inputs.all(input => @permits(input, use))
}

fn Model.withdraw(edit self, speaker: Str, recording: Str, use: Str) {
  @agreed.swap_remove((speaker, recording, use))
  for name in @made_from.keys() {
    if not @permits(name, @made_from[name].0) { @set_aside.add(name) }
  }
}

test "any history permits, sets aside and recalls what the model does" (seed: u16) {
  uses: List<Text> = ["research", "teaching"]
  var rng = random.new(seed), ledger = Ledger.new(), model = Model {}
  var names: List<Text> = ["a", "b", "c"], copies = List<(Text, Text, Bool)>()
  model.speakers = Map.of_pairs([("a", ["mere"]), ("b", ["hēmi"]), ("c", ["mere", "hēmi"])])
  for name, speakers in model.speakers {
    make(edit ledger, :add_recording(name, speakers, content))
  }

  for step in 0..60 {
    use = pick(edit rng, uses)
    recording = pick(edit rng, names[..3])
    speaker = pick(edit rng, model.speakers[recording])
    inputs: List<Text> = [pick(edit rng, names), pick(edit rng, names)]
    match rng.below(10) {
      0..=3 => {
        permission = Permission { speaker, recordings: [recording], uses: [use], is_again: true }
        make(edit ledger, :permit(permission))
        model.agreed.add((speaker, recording, use))
      }
      4 => {
        withdrawal = Withdrawal { speaker, recordings: [recording], uses: [use] }
        make(edit ledger, :withdraw(withdrawal)) catch :unknown_use(_) {}
        model.withdraw(speaker, recording, use)
        for edit each in copies { each.2 = each.2 or not model.permits(each.0, each.1) }
      }
      5 => {
        file = find(ledger, inputs[0])
        handout = Handout { file, use, recipient: "kura", user: 0, at: Moment.epoch() }
        make(edit ledger, :hand_out(handout)) catch _ {}
        if model.permits(inputs[0], use) { copies.push((inputs[0], use, false)) }
      }
      else => {
        make(edit ledger, order("{step}", use, inputs)) catch _ {}
        if inputs.all(input => model.permits(input, use)) {
          make(edit ledger, :end_job(ledger.jobs.size - 1, :made(content)))
          model.made_from["{step}"] = (use, inputs)
          names.push("{step}")
        }
      }
    }

    expect ledger.jobs.size == model.made_from.size
    expect ledger.copies.map(each => each.is_recalled) == copies.map(each => each.2)
    for name in names {
      file = find(ledger, name)
      expect ledger.is_withdrawn(file) == model.set_aside.has(name)
      expect uses.all(asked => ledger.permits(file, asked) == model.permits(name, asked))
    }
  }
}
