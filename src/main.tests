import server/scenarios {
  CommandResult, read_file, run_command, set_disk_fault, start_command, wait,
}
import ./scene {
  limit_open_files, ok, refused, restart, share_a, share_recordings, starts_listening, with_daemon,
  with_machine,
}

test "a recording permits nothing at first, and outlasts a power cut" with scenarios {
  with_daemon(main, () => {
    expect ok("add story story.wav --speaker Mere") == "added story, with no uses permitted yet\n"
    restart()
    expect ok("list") == "story\toriginal\t(no uses)\n"
  })
}

test "a recording needs a speaker, a file and a name of its own" with scenarios {
  with_daemon(main, () => {
    _ = ok("add story story.wav --speaker Mere")
    expect run_command("add story song.wav --speaker Mere") == refused("the name story is taken")
    expect run_command("add song song.wav").exit_code == 2
    expect run_command("add ../song song.wav --speaker Mere").exit_code == 2
    expect run_command("add song missing.wav --speaker Mere").exit_code == 3
    expect ok("list") == "story\toriginal\t(no uses)\n"
  })
}

test "a staff group has to be one that Linux can have" with scenarios {
  with_daemon(main, () => {
    expect run_command("serve --data other --staff-group 4294967295").exit_code == 2
  })
}

fn main_with_1024_files() -> u8 {
  limit_open_files(1024)
  main()
}

test "a --jobs that's too large for the limit on open files is cut, and that's logged"
    with scenarios {
  with_machine(main_with_1024_files, () => {
    started = start_command("serve --data data --jobs 1000")
    expect starts_listening(started)
    (earlier, _) = started.stderr().cut_text("listening")
    expect earlier.contains("there are only enough open files to run 80 jobs at once")
  })
}

test "--tools can't be given with --fence" with scenarios {
  with_machine(main, () => {
    result = run_command("serve --data x --tools models --fence wrapper")
    expect result.exit_code == 2
    expect result.stderr.contains("--tools is for the sandbox, which --fence replaces")
  })
}

test "a command needs to be told where the socket is" with scenarios {
  scenarios.run(main, autostart: false, () => {
    expect run_command("list") == CommandResult {
      exit_code: 3,
      stderr: "consent: set CONSENT_SOCKET to the socket's path\n",
    }
  })
}

test "a second daemon leaves the first alone" with scenarios {
  with_daemon(main, () => {
    expect run_command("serve --data data").exit_code == 3
    expect run_command("serve --data other").exit_code == 3
    expect ok("list") == ""
  })
}

test "a recording permits what all of its speakers do, however their names are typed"
    with scenarios {
  with_daemon(main, () => {
    _ = ok("add story story.wav --speaker Mere --speaker Hēmi")
    expect ok("permit mere --recording story --use Teaching --use radio")
      == "permits\tmere\tstory\tradio, teaching\n"
    _ = ok("permit HE\u{304}MI --recording story --use teaching")
    expect ok("show story") == """
      name\tstory
      permits\tteaching
      speaker\tmere\tradio, teaching
      speaker\thēmi\tteaching

      """
    expect run_command("permit Tama --recording story --use radio")
      == refused("tama isn't a speaker in a recording named story")
  })
}

test "a withdrawal takes back what it names, however that's typed" with scenarios {
  with_daemon(main, () => {
    share_recordings()
    expect ok("withdraw Mere --use Teaching") == "permits\tmere\tstory\tresearch\n"

    _ = ok("permit Hēmi --recording song --use 'kura pō'")
    expect ok("withdraw ' HE\u{304}MI' --recording song --use RADIO --use 'Kura  Po\u{304}'")
      == "permits\thēmi\tsong\tteaching\n"
  })
}

test "a withdrawal with a misspelling is refused whole" with scenarios {
  with_daemon(main, () => {
    share_recordings()
    before = ok("list")
    expect run_command("withdraw Hemi") == refused("no recording has a speaker named hemi")
    expect run_command("withdraw Mere --use research --use teach")
      == refused("nobody has ever permitted a use named teach")
    expect run_command("withdraw Mere --recording story --recording Story")
      == refused("mere isn't a speaker in a recording named Story")
    expect ok("list") == before
  })
}

test "a withdrawal says what the speaker still permits, and outlasts a power cut" with scenarios {
  with_daemon(main, () => {
    share_recordings()
    expect ok("withdraw Mere --use teaching") == "permits\tmere\tstory\tresearch\n"
    restart()
    expect ok("list") == "story\toriginal\tresearch\nsong\toriginal\tradio, teaching\n"
  })
}

test "on a full disk, a withdrawal holds at once, and is saved when there's room" with scenarios {
  with_daemon(main, () => {
    share_recordings()
    expected = "story\toriginal\t(no uses)\nsong\toriginal\tradio, teaching\n"
    set_disk_fault(each(:full, :error))
    expect run_command("withdraw Mere").exit_code == 3
    expect run_command("permit Hēmi --recording song --use research").exit_code == 3
    expect ok("list") == expected

    set_disk_fault(:ok)
    wait(1m)
    restart()
    expect ok("list") == expected
  })
}

// Text that's pasted from a document or a spreadsheet often has one.
test "an invisible character can't hide a speaker or a use from a withdrawal" with scenarios {
  with_daemon(main, () => {
    (speaker, use) = each(("Mere\u{200b}", "teaching"), ("Mere", "teach\u{ad}ing"))
    share_recordings()
    _ = run_command("add retold story.wav --speaker {speaker}")
    _ = run_command("permit {speaker} --recording retold --use {use}")

    _ = ok("withdraw Mere --use teaching")
    expect run_command("get retold --use {use} --to Kura --out a").exit_code == 1
  })
}

// Each is the option that's repeated, and the command.
const repeats: [(Str, Str)] = [
  ("--use", "get a --use radio --use teaching --to Kura --out o"),
  ("--use", "get a --use=teaching --use teaching --to Kura --out o"),
  ("--to", "get a --use teaching --to Station --to Kura --out o"),
  ("--out", "get a --use teaching --to Kura --out o --out p"),
  ("--use", "errors j --use radio --use teaching --to Kura"),
  ("--to", "errors j --use teaching --to Station --to Kura"),
  ("--use", "run j --use radio --use teaching --input a -- cat a"),
  ("--note", "permit Mere --recording a --use radio --note one --note two"),
  ("--note", "withdraw Mere --note one --note two"),
  ("--note", "settle 1 --note one --note two"),
  ("--data", "serve --data x --data y"),
  ("--jobs", "serve --data x --jobs 1 --jobs 1"),
  ("--staff-group", "serve --data x --staff-group 1 --staff-group 2"),
  ("--fence", "serve --data x --fence story.wav --fence song.wav"),
]

test "repeating an option that takes one value is mistyped, and does nothing" with scenarios {
  with_daemon(main, () => {
    share_a()
    before = ok("list") + ok("copies") + ok("account Mere")
    for (option, command) in repeats {
      result = run_command(command)
      expect result.exit_code == 2 and result.stderr.contains("{option} was given twice")
    }

    expect ok("list") + ok("copies") + ok("account Mere") == before
    expect ["o", "p", "x/ledger.0", "y/ledger.0"].all(path => read_file(path) is none)
  })
}

test "lists, switches and a job's own words can be repeated" with scenarios {
  with_daemon(main, () => {
    share_a()
    expect ok("permit Mere --recording a --use radio --use film --use radio --again --again")
      == "permits\tmere\ta\tfilm, radio, teaching\n"
    expect ok("copies --open --open") == ""

    _ = ok("run k --use teaching --input a --input a -- echo --use x --use y")
    _ = ok("wait k")
    _ = ok("get k --use teaching --to Kura --out o")
    expect read_file("o") == "--use x --use y\n"
  })
}
