// What a family is told about their recordings, and how their recalls are closed.
import sim
import tasks
import time
import server/scenarios { run_command, set_disk_fault, wait }
import ./main
import ./scene {
  add, make, ok, refused, refused_for_wish, restart, rows, start_daemon, stop, with_daemon,
}

// Mere speaks in a and b, and Tama in b and c.
fn hand_out_four_copies() {
  add("a", ["Mere"])
  add("b", ["Mere", "Tama"])
  add("c", ["Tama"])
  _ = ok("permit Mere --recording b --recording a --use teaching --use radio --note 'form 12'")
  _ = ok("permit Tama --recording b --recording c --use teaching")
  make("clip", ["b"])
  make("lesson", ["clip", "c"])
  make("solo", ["c"])
  _ = ok("get lesson --use teaching --to 'Te Kura' --out 1")
  _ = ok("get a --use radio --to Irirangi --out 2")
  _ = ok("get solo --use teaching --to 'Te Kura' --out 3")
  _ = ok("get a --use teaching --to 'Aro School' --out 4")
}

test "an account has a speaker's recordings, wishes, jobs and copies, and nobody else's"
    with scenarios {
  with_daemon(main.main, () => {
    hand_out_four_copies()
    expect run_command("account Nobody") == refused("no recording has a speaker named nobody")
    expect rows("account MERE") == [
      "permits | mere | a | radio, teaching",
      "permits | mere | b | radio, teaching",
      "gave | wish 1 | a | radio, teaching | T | U | form 12",
      "gave | wish 1 | b | radio, teaching | T | U | form 12",
      "ready | job 0 | clip",
      "ready | job 1 | lesson",
      "permitted | copy 1 | lesson | teaching | Te Kura | T | U",
      "permitted | copy 2 | a | radio | Irirangi | T | U",
      "permitted | copy 4 | a | teaching | Aro School | T | U",
    ]
  })
}

test "an account shows a withdrawal with its note, and what that set aside" with scenarios {
  with_daemon(main.main, () => {
    hand_out_four_copies()
    expect rows("withdraw Mere --use teaching --note 'her son rang'") == [
      "permits | mere | a | radio",
      "permits | mere | b | radio",
      "set aside | job 0 | clip",
      "set aside | job 1 | lesson",
      "recall | copy 1 | lesson | teaching | Te Kura | T | U",
      "recall | copy 4 | a | teaching | Aro School | T | U",
    ]
    expect rows("account Mere") == [
      "permits | mere | a | radio",
      "permits | mere | b | radio",
      "gave | wish 1 | a | radio, teaching | T | U | form 12",
      "gave | wish 1 | b | radio, teaching | T | U | form 12",
      "withdrew | wish 3 | a | teaching | T | U | her son rang",
      "withdrew | wish 3 | b | teaching | T | U | her son rang",
      "set aside | job 0 | clip",
      "set aside | job 1 | lesson",
      "recall | copy 1 | lesson | teaching | Te Kura | T | U",
      "permitted | copy 2 | a | radio | Irirangi | T | U",
      "recall | copy 4 | a | teaching | Aro School | T | U",
    ]
  })
}

test "a note is kept as it's typed, unless it's blank or has a control character" with scenarios {
  with_daemon(main.main, () => {
    add("a", ["Mere"])
    wish = each("permit Mere --recording a --use radio", "withdraw Mere")
    for note in ["", " ", "\u{a0}", "a\tb", "a\nb", "\u{1b}[2J"] {
      expect run_command("{wish} --note '{note}'").exit_code == 2
    }

    _ = ok("{wish} --note ' He\u{304}mi  RANG '")
    lines = rows("account Mere")
    expect lines.size == 2 and lines[1].ends_with(" | T | U |  He\u{304}mi  RANG ")
  })
}

test "an account has every job whatever its state, even one that gave its name up" with scenarios {
  with_daemon(main.main, () => {
    add("a", ["Mere"])
    _ = ok("permit Mere --recording a --use teaching --use radio")
    _ = ok("run clip --use teaching --input a -- slow")
    _ = ok("cancel clip")
    _ = ok("run clip --use teaching --input a -- broken a")
    expect run_command("wait clip").exit_code == 1
    _ = ok("errors clip --use teaching --to Ana")
    _ = ok("run jingle --use radio --input a -- slow")
    _ = ok("run clip --use teaching --input a -- slow")
    _ = ok("withdraw Mere --use radio")
    expect rows("account Mere")[3..] == [
      "failed | job 0 | clip",
      "failed | job 1 | clip",
      "stopped | job 2 | jingle",
      "pending | job 3 | clip",
      "permitted | copy 1 | clip | teaching | Ana | T | U",
    ]
  })
}

test "a withdrawal of everything covers just the recordings that there were" with scenarios {
  with_daemon(main.main, () => {
    add("d", ["Hēmi"])
    add("e", ["Hemi"])
    _ = ok("permit Hemi --recording e --use teaching")
    _ = ok("withdraw Hēmi")
    add("f", ["Hēmi"])
    expect run_command("permit Hēmi --recording d --use radio") == refused_for_wish(2, "hēmi")
    _ = ok("permit Hēmi --recording f --use radio")
    expect rows("account Hēmi") == [
      "permits | hēmi | d | (no uses)",
      "permits | hēmi | f | radio",
      "withdrew | wish 2 | d | (all uses) | T | U | (no note)",
      "gave | wish 3 | f | radio | T | U | (no note)",
      "check | hemi | e | teaching",
    ]
  })
}

test "an account's recordings are in byte order" with scenarios {
  with_daemon(main.main, () => {
    for name in ["ā", "b", "a2", "a10", "Z"] { add(name, ["Mere"]) }
    _ = ok("withdraw Mere")
    expect ok("account Mere").lines().filter_map(line => line.split('\t').get(2)).join(" ")
      == "Z a10 a2 b ā Z a10 a2 b ā"
  })
}

test "a yes that was withdrawn is given again only with --again" with scenarios {
  with_daemon(main.main, () => {
    hand_out_four_copies()
    for _ in 0..2 { _ = ok("withdraw Mere --use teaching") }
    before = ok("account Mere")
    expect run_command("permit Mere --recording a --use teaching --use research")
      == refused_for_wish(4, "mere")
    expect ok("account Mere") == before

    _ = ok("permit Mere --recording a --use research")
    _ = ok("permit Mere --recording a --use teaching --again")
    _ = ok("permit Mere --recording a --use teaching")
    expect run_command("permit Mere --recording b --use teaching") == refused_for_wish(4, "mere")
    expect rows("account Mere")[8..] == [
      "gave | wish 5 | a | research | T | U | (no note)",
      "gave | wish 6 | a | teaching | T | U | (no note)",
      "gave | wish 7 | a | teaching | T | U | (no note)",
      "set aside | job 0 | clip",
      "set aside | job 1 | lesson",
      "recall | copy 1 | lesson | teaching | Te Kura | T | U",
      "permitted | copy 2 | a | radio | Irirangi | T | U",
      "recall | copy 4 | a | teaching | Aro School | T | U",
    ]
  })
}

test "the refusal names the latest withdrawal of a yes that would be added" with scenarios {
  with_daemon(main.main, () => {
    for name in ["a", "b", "c"] { add(name, ["Mere", "Tama"]) }
    for name in ["a", "b", "c"] { _ = ok("withdraw Mere --recording {name}") }
    _ = ok("withdraw Tama")
    _ = ok("permit Mere --recording c --use radio --again")
    expect run_command("permit Mere --recording a --recording b --recording c --use radio")
      == refused_for_wish(2, "mere")
  })
}

test "a settlement is refused whole unless it has a note, and every copy was recalled"
    with scenarios {
  with_daemon(main.main, () => {
    hand_out_four_copies()
    _ = ok("withdraw Mere --use teaching")
    before = ok("copies")
    expect run_command("settle 1 2 --note x") == refused("copy 2 was never recalled")
    for number in [9, 5, 0, -1, Int.min_value(), Int.max_value()] {
      expect run_command("settle 1 {number} --note x") == refused("there's no copy {number}")
    }

    for mistyped in ["1", "1 --note ' '", "1 --note 'a\tb'", "--note x", "1 four --note x"] {
      expect run_command("settle {mistyped}").exit_code == 2
    }

    expect ok("copies") == before
  })
}

test "a settled copy keeps its first settlement, stays in every list and permits nothing"
    with scenarios {
  with_daemon(main.main, () => {
    hand_out_four_copies()
    _ = ok("withdraw Mere --use teaching")
    settled = "settled | copy 1 | lesson | teaching | Te Kura | T | U | T | U | deleted"
    expect rows("settle 1 --note deleted") == [settled]
    first = ok("copies").lines()[0] + "\n"
    wait(1m)
    expect ok("settle 1 1 --note other") == first

    expect rows("withdraw Mere --use teaching")[4..]
      == [settled, "recall | copy 4 | a | teaching | Aro School | T | U"]
    expect run_command("get lesson --use teaching --to Kura --out 5").exit_code == 1
    expect rows("account Tama") == [
      "permits | tama | b | teaching",
      "permits | tama | c | teaching",
      "gave | wish 2 | b | teaching | T | U | (no note)",
      "gave | wish 2 | c | teaching | T | U | (no note)",
      "set aside | job 0 | clip",
      "set aside | job 1 | lesson",
      "ready | job 2 | solo",
      settled,
      "permitted | copy 3 | solo | teaching | Te Kura | T | U",
    ]
    expect rows("settle 4 1 4 --note returned")
      == [settled, "settled | copy 4 | a | teaching | Aro School | T | U | T | U | returned"]
  })
}

test "a recalled copy is open until it's settled, even if permission is given again"
    with scenarios {
  with_daemon(main.main, () => {
    hand_out_four_copies()
    expect ok("copies --open") == ""

    _ = ok("withdraw Mere --use teaching")
    aro = "recall | copy 4 | a | teaching | Aro School | T | U"
    expect rows("copies --open") == [aro, "recall | copy 1 | lesson | teaching | Te Kura | T | U"]

    _ = ok("settle 1 --note deleted")
    _ = ok("permit Mere --recording a --use teaching --again")
    expect rows("copies --open") == [aro]
  })
}

test "open copies are listed by recipient in byte order, and then by number" with scenarios {
  with_daemon(main.main, () => {
    add("a", ["Mere"])
    _ = ok("permit Mere --recording a --use radio")
    for at in 0..12 {
      _ = ok("get a --use radio --to '{["Ōtaki", "aro", "Te Kura", "Te"][at % 4]}' --out {at}")
    }

    _ = ok("withdraw Mere")
    expect ok("copies --open").lines().filter_map(line => line.words().get(2)).join(" ")
      == "4 8 12 3 7 11 2 6 10 1 5 9"
  })
}

test "accounts, settlements and refusals are the same after a restart" with scenarios {
  with_daemon(main.main, () => {
    hand_out_four_copies()
    _ = ok("withdraw Mere --use teaching --note 'her son rang'")
    _ = ok("settle 1 --note deleted")
    _ = ok("withdraw Mere --use teaching")
    _ = ok("permit Mere --recording a --use teaching --again")
    commands = ["account Mere", "account Tama", "copies", "copies --open"]
    before = commands.map(command => ok(command))

    stop(each(:killed, :power_cut))
    wait(1m)
    _ = start_daemon()
    expect commands.map(command => ok(command)) == before
    expect run_command("permit Mere --recording b --use teaching") == refused_for_wish(4, "mere")
  })
}

test "while the disk can't save, a settlement changes nothing, and a withdrawal is a wish once"
    with scenarios {
  with_daemon(main.main, () => {
    add("a", ["Mere"])
    _ = ok("permit Mere --recording a --use teaching --use radio")
    _ = ok("get a --use radio --to Irirangi --out 1")
    _ = ok("withdraw Mere --use radio")
    open: List<Text> = ["recall | copy 1 | a | radio | Irirangi | T | U"]

    set_disk_fault(each(:full, :error))
    expect run_command("settle 1 --note gone").exit_code == 3
    expect rows("copies --open") == open
    expect run_command("withdraw Mere --note rang").exit_code == 3
    expect rows("account Mere")[3..]
      == ["withdrew | wish 3 | a | (all uses) | T | U | rang", open[0]]
    expect run_command("permit Mere --recording a --use teaching") == refused_for_wish(3, "mere")
    before = ok("account Mere")
    wait(1m)

    set_disk_fault(:ok)
    wait(1m)
    restart()
    expect ok("account Mere") == before and rows("copies --open") == open
  })
}

// The time in this column of the report's last line, and the user after it.
fn stamp_in(report: Str, column: Size) -> (Moment, Text) {
  columns = (report.lines().last() else "").split('\t').list()
  (time.parse(columns[column]) else panic("there's no time in {report}"), columns[column + 1])
}

test "each wish and settlement has the time and user of its own command" with scenarios {
  with_daemon(main.main, () => {
    add("a", ["Mere"])
    _ = ok("permit Mere --recording a --use radio")
    gave = stamp_in(ok("account Mere"), 4)
    wait(1h)
    _ = ok("get a --use radio --to Irirangi --out 1")
    wait(1h)
    _ = ok("withdraw Mere")
    wait(1h)
    settled = ok("settle 1 --note gone")
    (copied_at, user) = stamp_in(settled, 5)

    withdrew = stamp_in(ok("account Mere").lines()[2], 4)
    for (hours, (at, by)) in [(-1, gave), (1, withdrew), (2, stamp_in(settled, 7))] {
      expect by == user and ((at - copied_at) - 1h * hours).ms().abs() < 1000
    }
  })
}

test "whatever fails, an acknowledged wish or settlement is kept, and none is kept twice"
    with scenarios {
  with_daemon(main.main, () => {
    add("a", ["Mere"])
    _ = ok("permit Mere --recording a --use teaching --use radio")
    _ = ok("get a --use radio --to Irirangi --out 1")
    _ = ok("withdraw Mere --use radio")
    (command, row) = each(
      ("permit Mere --recording a --use radio --again", "gave | wish 3 | a | radio | T | U | x"),
      ("withdraw Mere", "withdrew | wish 3 | a | (all uses) | T | U | x"),
      ("settle 1", "settled | copy 1 | a | radio | Irirangi | T | U | T | U | x"),
    )

    result = simulate(() => run_command("{command} --note x"))
    wait(10s)
    restart()
    kept = rows("account Mere").filter(line => line.ends_with(" | x"))
    expect kept == [row] or (kept.is_empty() and result.exit_code != 0)
  })
}

test "staff who act at once can't undo a withdrawal, or settle a copy in two ways" with scenarios {
  with_daemon(main.main, () => {
    add("a", ["Mere"])
    _ = ok("permit Mere --recording a --use teaching --use radio")
    _ = ok("get a --use radio --to Irirangi --out 1")
    _ = ok("withdraw Mere --use radio")

    (permitted, _, first, second) = simulate(
      only: [],
      () => tasks.all(
        () => run_command("permit Mere --recording a --use teaching"),
        () => ok("withdraw Mere --use teaching"),
        () => ok("settle 1 --note returned"),
        () => ok("settle 1 --note destroyed"),
      ),
    )

    expect first == second and ok("copies") == first
    lines = rows("account Mere")
    expect lines[0] == "permits | mere | a | (no uses)"
    if permitted.exit_code == 0 {
      expect lines[3].starts_with("gave | wish 3 ") and lines[4].starts_with("withdrew | wish 4 ")
    } else {
      expect permitted == refused_for_wish(3, "mere")
      expect lines[3].starts_with("withdrew | wish 3 ") and lines.size == 5
    }
  })
}
