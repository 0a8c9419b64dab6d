// What a withdrawal does, whatever else is going on.
import io
import sim
import tasks
import server/scenarios {
  count_files_containing, main_host, power_loss, read_file, run_command, wait,
}
import ./main
import ./scene { ok, refused, share_recordings, start_daemon, with_daemon }

fn files_in(folder: Str) -> Text {
  main_host().run_function(() => io.list_names("data/{folder}").join(" ") catch e { panic("{e}") })
}

test "a withdrawal stops jobs, sets files aside and lists copies, and leaves the rest"
    with scenarios {
  with_daemon(main.main, () => {
    share_recordings()
    _ = ok("run transcript --use research --input story -- cat story")
    _ = ok("run jingle --use radio --input song -- cat song")
    wait(2s)
    _ = ok("get transcript --use teaching --to Kura --out a")
    _ = ok("run lesson --use teaching --input transcript --input song -- cat transcript song")
    _ = ok("run clip --use teaching --input story -- cat story")
    _ = ok("run queued --use research --input story -- cat story")

    report = ok("withdraw Mere --use research")
      .lines()
      .map(line => line.split('\t').list().first_items(3).join(" "))
    expect report == [
      "permits mere story",
      "set aside job 0 transcript",
      "stopped job 2 lesson",
      "stopped job 4 queued",
      "recall copy 1 transcript",
    ]
    expect files_in("set-aside") == "0" and files_in("derived") == "1"
    expect run_command("get transcript --use teaching --to Kura --out b")
      == refused("permission for transcript was withdrawn")

    wait(5s)
    expect files_in("derived") == "1 3" and files_in("scratch") == ""
    expect ok("list").contains("clip\tready\tteaching\n")
  })
}

test "a job that finishes as permission is withdrawn releases nothing" with scenarios {
  with_daemon(main.main, () => {
    share_recordings()
    _ = ok("run clip --use teaching --input story -- cat story")

    // The withdrawals run from before the job ends until after its output has been fetched.
    delay = 980ms + 4ms * each(0..25)
    simulate(only: [], () => {
      (report, fetched) = tasks.all(
        () => {
          wait(delay)
          acknowledged = ok("withdraw Mere")
          expect files_in("derived") == "" and files_in("scratch") == ""
          acknowledged
        },
        () => {
          _ = run_command("wait clip")
          run_command("get clip --use teaching --to Kura --out a")
        },
      )

      expect (fetched.exit_code == 0) == (read_file("a") is not none)
      if fetched.exit_code == 0 { expect report.contains("recall\tcopy 1\tclip") }
    })

    wait(5s)
    expect files_in("derived") == ""
    expect run_command("get clip --use teaching --to Kura --out b").exit_code == 1
  })
}
