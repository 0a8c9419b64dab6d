// Whole histories of commands, through the real client and daemon, beside a slow model of the rules
// in README.md and NOTES.md. The model shares no code with the program.
import random
import server/scenarios { read_file, run_command }
import ./draws { pick, pick_some }
import ./main
import ./scene { first_columns, ok, refused_as_alike, refused_for_wish, restart, rows, with_daemon }

const all_uses: List<Text> = ["research", "teaching"]
const all_speakers: List<Text> = ["hēmi", "mere"]

type Origin = recorded(speakers: List<Text>) | made(use: Text, inputs: List<Text>)
data ModelFile { origin: Origin, text: Text, is_set_aside: Bool = false }

data ModelCopy {
  name: Text,
  use: Text,
  recipient: Text,
  is_recalled: Bool = false,
  settled_with: Text? = none,
}

fn ModelCopy.state(self) -> Str {
  if @settled_with is not none { "settled" } else if @is_recalled { "recall" } else { "permitted" }
}

// It has no `uses` if it withdrew them all.
data ModelWish {
  is_withdrawal: Bool,
  speaker: Text,
  recordings: List<Text>,
  uses: List<Text>,
  note: Text?,
}

type Model {
  files: Map<Text, ModelFile> = Map(),
  agreed: Set<(Text, Text, Text)> = Set(),
  copies: List<ModelCopy> = [],
  wishes: List<ModelWish> = [],
}

fn Model.permits(self, name: Str, use: Str) -> Bool {
  match @files[name].origin {
    :recorded(speakers) => speakers.all(speaker => @agreed.has((speaker, name, use)))
    :made(_, inputs) => not @files[name].is_set_aside and inputs.all(input => @permits(input, use))
  }
}

fn Model.comes_from(self, name: Str, recordings: [Text]) -> Bool {
  match @files[name].origin {
    :recorded(_) => recordings.has(name)
    :made(_, inputs) => inputs.any(input => @comes_from(input, recordings))
  }
}

fn Model.recordings_of(self, speaker: Str) -> List<Text> {
  @files.keys().filter(name => @files[name].origin is :recorded(speakers) and speakers.has(speaker))
}

fn Model.outputs(self) -> List<Text> {
  @files.keys().filter(name => @files[name].origin is :made(_, _))
}

// One of the ways in which staff might type a speaker or a use.
fn typed(edit rng: random.Rng, label: Str) -> Text {
  pick(edit rng, [label, label.upper_ascii(), "' {label.replace("ē", "e\u{304}")} '"])
}

// Each of these methods runs a command, takes the same step in the model, and compares the two.
fn Model.add(edit self, edit rng: random.Rng, name: Str, speakers: [Text], text: Str) {
  scenarios.write_file("upload", text)
  var command = "add {name} upload"
  for speaker in speakers { command.add(" --speaker {typed(edit rng, speaker)}") }
  _ = ok(command)
  @files[name] = ModelFile { origin: :recorded(speakers), text }
}

fn wishes(edit rng: random.Rng, speaker: Str, recordings: [Text], uses: [Text]) -> Text {
  var words = typed(edit rng, speaker)
  for name in recordings { words.add(" --recording {name}") }
  for use in uses { words.add(" --use {typed(edit rng, use)}") }
  words
}

fn Model.next_note(self, edit rng: random.Rng) -> Text? {
  if rng.below(2) == 0 { none } else { "Form-{@wishes.size}" }
}

fn note_option(note: Text?) -> Text {
  if note is some(text) { " --note {text}" } else { "" }
}

fn Model.permit(edit self, edit rng: random.Rng, speaker: Str, recordings: [Text], uses: [Text]) {
  note = @next_note(edit rng)
  var command = "permit {wishes(edit rng, speaker, recordings, uses)}{note_option(note)}"
  if @latest_undone(speaker, recordings, uses) is some(number) {
    expect run_command(command) == refused_for_wish(number, speaker)
    if rng.below(4) == 0 { return }
    command.add(" --again")
  } else if rng.below(4) == 0 {
    command.add(" --again")
  }

  _ = ok(command)
  @wishes.push(ModelWish { is_withdrawal: false, speaker, recordings, uses, note })
  for name in recordings {
    for use in uses { @agreed.add((speaker, name, use)) }
  }
}

fn Model.latest_undone(self, speaker: Str, recordings: [Text], uses: [Text]) -> Int? {
  var numbers = List<Int>()
  for name in recordings {
    for use in uses {
      if @agreed.has((speaker, name, use)) { continue }
      for at, wish in @wishes {
        if wish.is_withdrawal
            and wish.speaker == speaker
            and wish.recordings.has(name)
            and (wish.uses.is_empty() or wish.uses.has(use)) {
          numbers.push(at + 1)
        }
      }
    }
  }

  numbers.max()
}

fn Model.run(edit self, edit rng: random.Rng, name: Str, use: Str, inputs: [Text]) {
  options = inputs.map(input => "--input {input}").join(" ")
  result =
    run_command("run {name} --use {typed(edit rng, use)} {options} -- cat {inputs.join(" ")}")
  is_permitted = inputs.all(input => @permits(input, use))
  expect result.exit_code == if is_permitted { 0 } else { 1 }
  if not is_permitted { return }

  _ = ok("wait {name}")
  text = inputs.map(input => copy @files[input].text).join("")
  @files[name] = ModelFile { origin: :made(use, inputs), text }
}

fn Model.get(edit self, edit rng: random.Rng, name: Str, use: Str, recipient: Str) {
  result = run_command("get {name} --use {typed(edit rng, use)} --to {recipient} --out {recipient}")
  if @permits(name, use) {
    expect result.exit_code == 0 and read_file(recipient) == @files[name].text
    @copies.push(ModelCopy { name, use, recipient })
  } else {
    expect result.exit_code == 1 and read_file(recipient) is none
  }
}

fn Model.withdraw(edit self, edit rng: random.Rng, speaker: Str, recordings: [Text], uses: [Text]) {
  note = @next_note(edit rng)
  report = ok("withdraw {wishes(edit rng, speaker, recordings, uses)}{note_option(note)}")

  covered = if recordings.is_empty() { @recordings_of(speaker) } else { copy recordings }
  @wishes.push(ModelWish { is_withdrawal: true, speaker, recordings: covered, uses, note })
  for name in covered {
    for use in all_uses {
      if uses.is_empty() or uses.has(use) { @agreed.swap_remove((speaker, name, use)) }
    }
  }

  @take_back_what_lacks_permission()
  var expected = covered.map(name => "permits {speaker} {name}")
  for job, name in @outputs() {
    if @files[name].is_set_aside and @comes_from(name, covered) {
      expected.push("set aside job {job} {name}")
    }
  }

  for id, each in @copies {
    if each.is_recalled and @comes_from(each.name, covered) {
      expected.push("{each.state()} copy {id + 1} {each.name}")
    }
  }

  expect first_columns(report, 3) == expected + @near_misses(speaker, recordings, uses)
}

fn Model.add_speakers(edit self, edit rng: random.Rng, name: Str, named: [Text]) {
  var command = "add-speaker {name}"
  for speaker in named { command.add(" --speaker {typed(edit rng, speaker)}") }
  :recorded(earlier) = @files[name].origin else {
    expect run_command(command).exit_code == 1
    return
  }

  slips =
    named.filter(speaker => not earlier.has(speaker) and earlier.has(speaker.replace("ē", "e")))
  if not slips.is_empty() {
    expect run_command(command) == refused_as_alike("hēmi is like the speaker hemi")
    if rng.below(4) == 0 { return }
    command.add(" --someone-else")
  } else if rng.below(4) == 0 {
    command.add(" --someone-else")
  }

  var speakers = copy earlier
  for speaker in named { speakers.push_unique(speaker) }
  @files[name].origin = :recorded(speakers)
  report = rows(command)
  @take_back_what_lacks_permission()
  var expected = all_speakers
    .filter(speaker => named.has(speaker))
    .map(speaker => "permits | {speaker} | {name} | {@agreed_uses(speaker, name)}")
  for job, output in @outputs() {
    if @files[output].is_set_aside and @comes_from(output, [name]) {
      expected.push("set aside | job {job} | {output}")
    }
  }

  for id, each in @copies {
    if each.is_recalled and @comes_from(each.name, [name]) { expected.push(@copy_row(id)) }
  }

  expect report == expected
  expect rows("show {name}")[2..]
    == speakers.map(speaker => "speaker | {speaker} | {@agreed_uses(speaker, name)}")
}

// This also checks that each output is now in the right folder.
fn Model.take_back_what_lacks_permission(edit self) {
  for job, name in @outputs() {
    if @files[name].origin is :made(use, _) and not @permits(name, use) {
      @files[name].is_set_aside = true
    }

    file = @files[name]
    (here, not_here) = if file.is_set_aside {
      ("set-aside", "derived")
    } else {
      ("derived", "set-aside")
    }

    expect read_file("data/{here}/{job}") == file.text
      and read_file("data/{not_here}/{job}") is none
  }

  for id in 0..@copies.size {
    ModelCopy { name, use, .. } = @copies[id]
    if not @permits(name, use) { @copies[id].is_recalled = true }
  }
}

fn Model.settle(edit self, edit rng: random.Rng, note: Str) {
  // Most of the numbers are those of recalled copies.
  var numbers = List<Int>()
  for id, each in @copies {
    if rng.below(if each.is_recalled { 2 } else { 10 }) == 0 { numbers.push(id + 1) }
  }

  if numbers.is_empty() or rng.below(4) == 0 { numbers.push(rng.below(@copies.size + 2)) }
  rng.shuffle(edit numbers)
  command = "settle {numbers.map(number => "{number}").join(" ")} --note {note}"
  if not numbers.all(number => @copies.get(number - 1) is some(each) and each.is_recalled) {
    expect run_command(command).exit_code == 1
    return
  }

  var expected = List<Text>()
  for id in 0..@copies.size {
    if not numbers.has(id + 1) { continue }
    if @copies[id].settled_with is none { @copies[id].settled_with = note }
    expected.push(@copy_row(id))
  }

  expect rows(command) == expected
}

fn Model.copy_row(self, id: Int) -> Text {
  each = @copies[id]
  row = "{each.state()} | copy {id + 1} | {each.name} | {each.use} | {each.recipient} | T | U"
  if each.settled_with is some(note) { "{row} | T | U | {note}" } else { row }
}

fn Model.agreed_uses(self, speaker: Str, name: Str) -> Text {
  uses = all_uses.filter(use => @agreed.has((speaker, name, use)))
  if uses.is_empty() { "(no uses)" } else { uses.join(", ") }
}

fn Model.compare_account(self, speaker: Str) {
  theirs = @recordings_of(speaker).sorted()
  var expected = theirs.map(name => "permits | {speaker} | {name} | {@agreed_uses(speaker, name)}")
  for at, wish in @wishes {
    if wish.speaker != speaker { continue }
    verb = if wish.is_withdrawal { "withdrew" } else { "gave" }
    uses = if wish.uses.is_empty() { "(all uses)" } else { wish.uses.sorted().join(", ") }
    note = wish.note else "(no note)"
    for name in theirs.filter(name => wish.recordings.has(name)) {
      expected.push("{verb} | wish {at + 1} | {name} | {uses} | T | U | {note}")
    }
  }

  for job, name in @outputs() {
    state = if @files[name].is_set_aside { "set aside" } else { "ready" }
    if @comes_from(name, theirs) { expected.push("{state} | job {job} | {name}") }
  }

  for id, each in @copies {
    if @comes_from(each.name, theirs) { expected.push(@copy_row(id)) }
  }

  if speaker == "hēmi" { expected.push("check | hemi | encore | research, teaching") }
  expect rows("account {speaker}") == expected
}

// No two of the model's uses are alike. src/reports.tests draws those.
fn Model.near_misses(self, speaker: Str, recordings: [Text], uses: [Text]) -> List<Text> {
  var lines = Set<Text>()
  for (other, name, use) in @agreed {
    if other.replace("ē", "e") == speaker.replace("ē", "e")
        and (recordings.is_empty()
          or recordings.any(each => @files[each].text == @files[name].text))
        and (uses.is_empty() or uses.has(use)) {
      lines.add("check {other} {name}")
    }
  }

  lines.keys().sorted()
}

fn Model.compare_lists(self) {
  originals_first = @files.keys().sorted_by(name => @files[name].origin is :made(_, _))
  expect first_columns(ok("list"), 3) == originals_first.map(name => {
    file = @files[name]
    state = if file.origin is :recorded(_) {
      "original"
    } else if file.is_set_aside {
      "set aside"
    } else {
      "ready"
    }

    uses = all_uses.filter(use => @permits(name, use))
    if uses.is_empty() { "{name} {state} (no uses)" } else { "{name} {state} {uses.join(", ")}" }
  })

  var copies = List<Text>(), open = List<(Text, Int)>()
  for id, each in @copies {
    copies.push(@copy_row(id))
    if each.state() == "recall" { open.push((each.recipient, id)) }
  }

  expect rows("copies") == copies
  expect rows("copies --open") == open.sorted().map(((_, id)) => @copy_row(id))
}

test "any history of commands and power cuts hands out, sets aside and lists what the model does" (
  seed: u16,
) with scenarios {
  set_time_limit(120s)
  with_daemon(main.main, () => {
    var rng = random.new(seed), model = Model {}
    model.add(edit rng, "story", ["mere"], "story\n")
    model.add(edit rng, "song", ["hēmi"], "song\n")
    model.add(edit rng, "duet", all_speakers, "duet\n")
    model.add(edit rng, "encore", ["hemi"], "song\n")
    model.permit(edit rng, "hemi", ["encore"], all_uses)
    model.permit(edit rng, "mere", ["story", "duet"], all_uses)

    for step in 0..54 {
      speaker = pick(edit rng, all_speakers)
      theirs = model.recordings_of(speaker)
      use = pick(edit rng, all_uses)
      names: List<Text> = [pick(edit rng, model.files.keys()), pick(edit rng, model.files.keys())]
      match rng.below(21) {
        0..=4 => {
          recordings = theirs[rng.below(2)..]
          model.permit(edit rng, speaker, recordings, [use])
        }
        5..=9 => model.run(edit rng, "made-{step}", use, names)
        10..=12 => model.get(edit rng, names[0], use, "Kura-{step}")
        13 | 14 => {
          (recordings, uses) = (pick_some(edit rng, theirs), pick_some(edit rng, all_uses))
          model.withdraw(edit rng, speaker, recordings, uses)
        }
        15 | 16 => model.settle(edit rng, "gone-{step}")
        17 => model.add(edit rng, "later-{step}", [speaker], "later {step}\n")
        18 | 19 => model.add_speakers(edit rng, names[0], [speaker, pick(edit rng, all_speakers)])
        else => restart()
      }

      model.compare_lists()
      model.compare_account(speaker)
    }
  })
}
