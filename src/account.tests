// What a family is told about their recordings, and how their recalls are closed.
import server/scenarios { run_command, write_file }
import ./main
import ./scene { ok, refused, refused_for_wish, rows, with_daemon }

fn add(name: Str, speakers: [Str]) {
  write_file("upload", name)
  _ = ok("add {name} upload {speakers.map(speaker => "--speaker {speaker}").join(" ")}")
}

fn make(name: Str, inputs: [Str]) {
  options = inputs.map(input => "--input {input}").join(" ")
  _ = ok("run {name} --use teaching {options} -- cat {inputs.join(" ")}")
  _ = ok("wait {name}")
}

// Mere speaks in a and b, and Tama in b and c.
fn hand_out_four_copies() {
  add("a", ["Mere"])
  add("b", ["Mere", "Tama"])
  add("c", ["Tama"])
  _ = ok("permit Mere --recording b --recording a --use teaching --use radio --note 'form 12'")
  _ = ok("permit Tama --recording b --recording c --use teaching")
  make("clip", ["b"])
  make("lesson", ["clip", "c"])
  make("solo", ["c"])
  _ = ok("get lesson --use teaching --to 'Te Kura' --out 1")
  _ = ok("get a --use radio --to Irirangi --out 2")
  _ = ok("get solo --use teaching --to 'Te Kura' --out 3")
  _ = ok("get a --use teaching --to 'Aro School' --out 4")
}

test "an account has a speaker's recordings, wishes, jobs and copies, and nobody else's"
    with scenarios {
  with_daemon(main.main, () => {
    hand_out_four_copies()
    expect run_command("account Nobody") == refused("no recording has a speaker named nobody")
    expect rows("account MERE") == [
      "permits | mere | a | radio, teaching",
      "permits | mere | b | radio, teaching",
      "gave | wish 1 | a | radio, teaching | T | U | form 12",
      "gave | wish 1 | b | radio, teaching | T | U | form 12",
      "ready | job 0 | clip",
      "ready | job 1 | lesson",
      "permitted | copy 1 | lesson | teaching | Te Kura | T | U",
      "permitted | copy 2 | a | radio | Irirangi | T | U",
      "permitted | copy 4 | a | teaching | Aro School | T | U",
    ]
  })
}

test "an account shows a withdrawal with its note, and what that set aside" with scenarios {
  with_daemon(main.main, () => {
    hand_out_four_copies()
    expect rows("withdraw Mere --use teaching --note 'her son rang'") == [
      "permits | mere | a | radio",
      "permits | mere | b | radio",
      "set aside | job 0 | clip",
      "set aside | job 1 | lesson",
      "recall | copy 1 | lesson | teaching | Te Kura | T | U",
      "recall | copy 4 | a | teaching | Aro School | T | U",
    ]
    expect rows("account Mere") == [
      "permits | mere | a | radio",
      "permits | mere | b | radio",
      "gave | wish 1 | a | radio, teaching | T | U | form 12",
      "gave | wish 1 | b | radio, teaching | T | U | form 12",
      "withdrew | wish 3 | a | teaching | T | U | her son rang",
      "withdrew | wish 3 | b | teaching | T | U | her son rang",
      "set aside | job 0 | clip",
      "set aside | job 1 | lesson",
      "recall | copy 1 | lesson | teaching | Te Kura | T | U",
      "permitted | copy 2 | a | radio | Irirangi | T | U",
      "recall | copy 4 | a | teaching | Aro School | T | U",
    ]
  })
}

test "a note is kept as it's typed, unless it's blank or has a control character" with scenarios {
  with_daemon(main.main, () => {
    add("a", ["Mere"])
    wish = each("permit Mere --recording a --use radio", "withdraw Mere")
    for note in ["", " ", "\u{a0}", "a\tb", "a\nb", "\u{1b}[2J"] {
      expect run_command("{wish} --note '{note}'").exit_code == 2
    }

    _ = ok("{wish} --note ' He\u{304}mi  RANG '")
    lines = rows("account Mere")
    expect lines.size == 2 and lines[1].ends_with(" | T | U |  He\u{304}mi  RANG ")
  })
}

test "an account has every job whatever its state, even one that gave its name up" with scenarios {
  with_daemon(main.main, () => {
    add("a", ["Mere"])
    _ = ok("permit Mere --recording a --use teaching --use radio")
    _ = ok("run clip --use teaching --input a -- slow")
    _ = ok("cancel clip")
    _ = ok("run clip --use teaching --input a -- broken a")
    expect run_command("wait clip").exit_code == 1
    _ = ok("errors clip --use teaching --to Ana")
    _ = ok("run jingle --use radio --input a -- slow")
    _ = ok("run clip --use teaching --input a -- slow")
    _ = ok("withdraw Mere --use radio")
    expect rows("account Mere")[3..] == [
      "failed | job 0 | clip",
      "failed | job 1 | clip",
      "stopped | job 2 | jingle",
      "pending | job 3 | clip",
      "permitted | copy 1 | clip | teaching | Ana | T | U",
    ]
  })
}

test "a withdrawal of everything covers just the recordings that there were" with scenarios {
  with_daemon(main.main, () => {
    add("d", ["Hēmi"])
    add("e", ["Hemi"])
    _ = ok("permit Hemi --recording e --use teaching")
    _ = ok("withdraw Hēmi")
    add("f", ["Hēmi"])
    expect run_command("permit Hēmi --recording d --use radio") == refused_for_wish(2, "hēmi")
    _ = ok("permit Hēmi --recording f --use radio")
    expect rows("account Hēmi") == [
      "permits | hēmi | d | (no uses)",
      "permits | hēmi | f | radio",
      "withdrew | wish 2 | d | (all uses) | T | U | (no note)",
      "gave | wish 3 | f | radio | T | U | (no note)",
      "check | hemi | e | teaching",
    ]
  })
}

test "an account's recordings are in byte order" with scenarios {
  with_daemon(main.main, () => {
    for name in ["ā", "b", "a2", "a10", "Z"] { add(name, ["Mere"]) }
    _ = ok("withdraw Mere")
    expect ok("account Mere").lines().filter_map(line => line.split('\t').get(2)).join(" ")
      == "Z a10 a2 b ā Z a10 a2 b ā"
  })
}

test "a yes that was withdrawn is given again only with --again" with scenarios {
  with_daemon(main.main, () => {
    hand_out_four_copies()
    for _ in 0..2 { _ = ok("withdraw Mere --use teaching") }
    before = ok("account Mere")
    expect run_command("permit Mere --recording a --use teaching --use research")
      == refused_for_wish(4, "mere")
    expect ok("account Mere") == before

    _ = ok("permit Mere --recording a --use research")
    _ = ok("permit Mere --recording a --use teaching --again")
    _ = ok("permit Mere --recording a --use teaching")
    expect run_command("permit Mere --recording b --use teaching") == refused_for_wish(4, "mere")
    expect rows("account Mere")[8..] == [
      "gave | wish 5 | a | research | T | U | (no note)",
      "gave | wish 6 | a | teaching | T | U | (no note)",
      "gave | wish 7 | a | teaching | T | U | (no note)",
      "set aside | job 0 | clip",
      "set aside | job 1 | lesson",
      "recall | copy 1 | lesson | teaching | Te Kura | T | U",
      "permitted | copy 2 | a | radio | Irirangi | T | U",
      "recall | copy 4 | a | teaching | Aro School | T | U",
    ]
  })
}

test "the refusal names the latest withdrawal of a yes that would be added" with scenarios {
  with_daemon(main.main, () => {
    for name in ["a", "b", "c"] { add(name, ["Mere", "Tama"]) }
    for name in ["a", "b", "c"] { _ = ok("withdraw Mere --recording {name}") }
    _ = ok("withdraw Tama")
    _ = ok("permit Mere --recording c --use radio --again")
    expect run_command("permit Mere --recording a --recording b --recording c --use radio")
      == refused_for_wish(2, "mere")
  })
}
