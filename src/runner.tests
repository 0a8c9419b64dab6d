import server/scenarios { read_file, run_command, wait }
import ./main
import ./scene { make, ok, refused, restart, share_b_then_a, share_recordings, with_daemon }

test "a job's output permits only what all of its inputs do" with scenarios {
  with_daemon(main.main, () => {
    share_recordings()
    expect run_command("run lesson --use radio --input story --input song -- cat story song")
      == refused("story isn't permitted for radio")
    _ = ok("run lesson --use teaching --input story --input song -- cat story song")
    expect run_command("get lesson --use teaching --to Kura --out a")
      == refused("lesson hasn't been made")

    wait(2s)
    expect ok("list").lines().last() == "lesson\tready\tteaching"
    expect run_command("get lesson --use radio --to Kura --out a").exit_code == 1
    _ = ok("get lesson --use teaching --to Kura --out a")
    expect read_file("a") == "he kōrero\nhe waiata\n"
  })
}

test "a job's folder has only the inputs that it named" with scenarios {
  with_daemon(main.main, () => {
    share_recordings()
    _ = ok("run clip --use radio --input song -- cat song story")
    wait(2s)
    expect ok("list").contains("clip\tfailed")
  })
}

test "two jobs run at once, and those that a power cut interrupts run again" with scenarios {
  with_daemon(main.main, () => {
    share_recordings()
    for name in ["a", "b", "c"] { _ = ok("run {name} --use radio --input song -- cat song") }
    wait(1.5s)
    expect ok("list").count("ready") == 2

    restart()
    wait(1.5s)
    expect ok("list").count("ready") == 3
  })
}

test "a wait says how the job ended" with scenarios {
  with_daemon(main.main, () => {
    share_recordings()
    _ = ok("run clip --use radio --input song -- cat song")
    expect ok("wait clip") == "clip is ready\n"

    _ = ok("run jingle --use radio --input clip -- cat clip")
    waiting = scenarios.start_command("wait jingle")
    _ = ok("withdraw Hēmi")
    expect waiting.wait_for_exit(1s) == 1
    expect waiting.stderr() == "consent: permission for jingle was withdrawn\n"
  })
}

test "a canceled job makes nothing, and can be tried again" with scenarios {
  with_daemon(main.main, () => {
    share_recordings()
    _ = ok("run clip --use radio --input song -- cat song")
    _ = ok("cancel clip")
    wait(2s)
    expect run_command("wait clip") == refused("clip failed: it was canceled")

    make("clip", ["song"], use: "radio")
    expect run_command("cancel clip") == refused("that job has already ended")
    expect ok("withdraw Hēmi") == "permits\thēmi\tsong\t(no uses)\nset aside\tjob 1\tclip\n"
  })
}

test "a failed command's errors have its inputs' restrictions" with scenarios {
  with_daemon(main.main, () => {
    share_recordings()
    _ = ok("run clip --use radio --input song -- broken song")
    expect run_command("wait clip") == refused("clip failed: exit code 7")
    expect run_command("get clip --use radio --to Kura --out a").exit_code == 1
    expect run_command("errors clip --use research --to Ana").exit_code == 1
    expect ok("errors clip --use radio --to Ana").contains("he waiata")

    expect ok("withdraw Hēmi").contains("set aside\tjob 0\tclip\nrecall\tcopy 1\tclip\tradio\tAna")
    expect run_command("errors clip --use radio --to Ana").exit_code == 1
  })
}

test "just the last 64 KiB of a failed command's errors are kept" with scenarios {
  with_daemon(main.main, () => {
    share_b_then_a()
    _ = ok("run bad --use teaching --input a -- noisy")
    expect run_command("wait bad") == refused("bad failed: exit code 7")
    expect ok("errors bad --use teaching --to Ana") == "x".repeat(65_532) + "END\n"
  })
}

test "a command that names the wrong kind of thing says so, and hands nothing out" with scenarios {
  with_daemon(main.main, () => {
    share_b_then_a()
    make("clip", ["a"])
    expect ok("run slow --use teaching --input a -- slow") == "queued slow\n"
    expect ok("cancel slow") == "canceled slow\n"

    for command in ["wait", "cancel"] {
      expect run_command("{command} a") == refused("a is a recording, and not a job")
    }

    for name in ["a", "clip", "slow"] {
      expect run_command("errors {name} --use teaching --to Ana")
        == refused("{name} isn't a job whose command failed")
    }

    expect run_command("show absent") == refused("nothing is named absent")
    expect ok("copies") == ""
  })
}
