import server/scenarios { read_file, run_command, wait }
import ./main
import ./scene { ok, refused, share_recordings, start_daemon, with_daemon }

test "a job's output permits only what all of its inputs do" with scenarios {
  with_daemon(main.main, () => {
    share_recordings()
    expect run_command("run lesson --use radio --input story --input song -- cat story song")
      == refused("story isn't permitted for radio")
    _ = ok("run lesson --use teaching --input story --input song -- cat story song")
    expect run_command("get lesson --use teaching --to Kura --out a")
      == refused("lesson hasn't been made")

    wait(2s)
    expect ok("list").lines().last() == "lesson\tready\tteaching"
    expect run_command("get lesson --use radio --to Kura --out a").exit_code == 1
    _ = ok("get lesson --use teaching --to Kura --out a")
    expect read_file("a") == "he kōrero\nhe waiata\n"
  })
}

test "a job's folder has only the inputs that it named" with scenarios {
  with_daemon(main.main, () => {
    share_recordings()
    _ = ok("run clip --use radio --input song -- cat song story")
    wait(2s)
    expect ok("list").contains("clip\tfailed")
  })
}

test "two jobs run at once, and those that a power cut interrupts run again" with scenarios {
  with_daemon(main.main, () => {
    share_recordings()
    for name in ["a", "b", "c"] { _ = ok("run {name} --use radio --input song -- cat song") }
    wait(1.5s)
    expect ok("list").count("ready") == 2

    scenarios.power_loss()
    _ = start_daemon()
    wait(1.5s)
    expect ok("list").count("ready") == 3
  })
}
