// What a withdrawal does, whatever else is going on.
import codec
import file_details
import sha256
import sim
import tasks
import server/scenarios {
  power_loss, read_file, remove_file, run_command, set_disk_fault, wait, write_file,
}
import ./main
import ./scene {
  files_in, first_columns, make, ok, on_machine, refused, restart, share_recordings, start_daemon,
  with_daemon,
}

test "a withdrawal stops jobs, sets files aside and lists copies, and leaves the rest"
    with scenarios {
  with_daemon(main.main, () => {
    share_recordings()
    _ = ok("run transcript --use research --input story -- cat story")
    _ = ok("run jingle --use radio --input song -- cat song")
    wait(2s)
    _ = ok("get transcript --use teaching --to Kura --out a")
    _ = ok("run lesson --use teaching --input transcript --input song -- cat transcript song")
    _ = ok("run clip --use teaching --input story -- cat story")
    _ = ok("run queued --use research --input story -- cat story")

    expect first_columns(ok("withdraw Mere --use research"), 3) == [
      "permits mere story",
      "set aside job 0 transcript",
      "stopped job 2 lesson",
      "stopped job 4 queued",
      "recall copy 1 transcript",
    ]
    expect files_in("set-aside") == "0" and files_in("derived") == "1"
    expect run_command("get transcript --use teaching --to Kura --out b")
      == refused("permission for transcript was withdrawn")

    wait(5s)
    expect files_in("derived") == "1 3" and files_in("scratch") == ""
    expect ok("list").contains("clip\tready\tteaching\n")
  })
}

test "a job that finishes as permission is withdrawn releases nothing" with scenarios {
  set_time_limit(120s)
  with_daemon(main.main, () => {
    share_recordings()
    _ = ok("run clip --use teaching --input story -- cat story")

    // The withdrawals run from before the job ends until after its output has been fetched.
    delay = 980ms + 4ms * each(0..25)
    simulate(only: [], () => {
      (report, fetched) = tasks.all(
        () => {
          wait(delay)
          acknowledged = ok("withdraw Mere")
          expect files_in("derived") == "" and files_in("scratch") == ""
          acknowledged
        },
        () => {
          _ = run_command("wait clip")
          run_command("get clip --use teaching --to Kura --out a")
        },
      )

      expect (fetched.exit_code == 0) == (read_file("a") is not none)
      if fetched.exit_code == 0 { expect report.contains("recall\tcopy 1\tclip") }
    })

    wait(5s)
    expect files_in("derived") == ""
    expect run_command("get clip --use teaching --to Kura --out b").exit_code == 1
  })
}

// Job 0 makes a clip of Mere's story.
fn make_clip() {
  share_recordings()
  make("clip", ["story"])
}

test "a start finishes a withdrawal that a crash cut short" with scenarios {
  with_daemon(main.main, () => {
    make_clip()
    make("jingle", ["song"], use: "radio")
    _ = ok("withdraw Mere")
    power_loss()

    // This is what a crash leaves between saving the withdrawal and moving its file.
    remove_file("data/set-aside/0")
    write_file("data/derived/0", "he kōrero\n")
    write_file("data/scratch/interrupted/inputs/story", "he kōrero\n")

    _ = start_daemon()
    expect files_in("set-aside") == "0" and files_in("derived") == "1" and files_in("scratch") == ""
  })
}

test "a withdrawal that the disk interrupted is finished once it recovers, though nobody repeats it"
    with scenarios {
  with_daemon(main.main, () => {
    make_clip()
    set_disk_fault(each(:full, :error, :error_after(1)))
    expect run_command("withdraw Mere").exit_code == 3
    wait(12s)

    set_disk_fault(:ok)
    wait(1m)
    expect files_in("set-aside") == "0" and files_in("derived") == ""
  })
}

fn set_mode(path: Path, mode: Int) { on_machine(() => file_details.chmod(path, mode)) }

test "a withdrawal whose files can't be moved isn't acknowledged, and they move when they can"
    with scenarios {
  with_daemon(main.main, () => {
    make_clip()
    set_mode("data/set-aside", 0o500)
    result = run_command("withdraw Mere")
    expect result.exit_code == 3 and result.stderr.contains("its files aren't set aside yet")
    expect run_command("get clip --use teaching --to Kura --out a")
      == refused("permission for clip was withdrawn")
    wait(12s)

    set_mode("data/set-aside", 0o700)
    wait(1m)
    expect read_file("data/set-aside/0") == "he kōrero\n" and files_in("derived") == ""
  })
}

test "a file whose name is taken in set-aside/ gets the first that's free" with scenarios {
  with_daemon(main.main, () => {
    make_clip()
    write_file("data/set-aside/0/in the way", "")
    write_file("data/set-aside/0.2", "earlier")
    _ = simulate(only: [], () => tasks.all(() => ok("withdraw Mere"), () => ok("withdraw Mere")))
    expect files_in("set-aside") == "0 0.2 0.3" and files_in("derived") == ""
    expect read_file("data/set-aside/0.2") == "earlier"
    expect read_file("data/set-aside/0.3") == "he kōrero\n"
  })
}

test "whatever fails, an acknowledged withdrawal holds, and any other can be repeated"
    with scenarios {
  with_daemon(main.main, () => {
    make_clip()
    _ = ok("get clip --use teaching --to Kura --out a")
    _ = ok("run lesson --use teaching --input clip -- cat clip")

    result = simulate(() => run_command("withdraw Mere"))
    restart()

    // If the withdrawal was saved, the start has finished it, before anyone repeats it.
    is_saved = ok("list").contains("clip\tset aside")
    expect (read_file("data/set-aside/0") is not none) == is_saved
    expect (read_file("data/derived/0") is none) == is_saved

    report = if result.exit_code == 0 { result.stdout } else { ok("withdraw Mere") }
    expect report.contains("set aside\tjob 0\tclip") and report.contains("recall\tcopy 1\tclip")

    wait(5s)
    expect files_in("derived") == "" and read_file("data/set-aside/0") == "he kōrero\n"
    name = each("story", "clip", "lesson")
    expect run_command("get {name} --use teaching --to Kura --out b").exit_code == 1
  })
}

test "whatever fails, a copy that was kept is whole and is listed" with scenarios {
  with_daemon(main.main, () => {
    share_recordings()
    result = simulate(() => run_command("get story --use teaching --to Kura --out a"))
    restart()
    if result.exit_code == 0 or read_file("a") is not none {
      expect read_file("a") == "he kōrero\n"
      expect ok("withdraw Mere").contains("recall\tcopy 1\tstory")
    }
  })
}

test "whatever fails, a recording is stored whole or not at all, and others are untouched"
    with scenarios {
  with_daemon(main.main, () => {
    _ = ok("add song song.wav --speaker Hēmi")
    result = simulate(() => run_command("add story story.wav --speaker Mere"))
    restart()
    if not ok("list").contains("story") {
      expect result.exit_code != 0
      _ = ok("add story story.wav --speaker Mere")
    }

    for text in ["he kōrero\n", "he waiata\n"] {
      expect read_file("data/originals/{codec.hex(sha256.sha256(text))}") == text
    }
  })
}

test "whatever fails, a job that's ready has all of its output" with scenarios {
  with_daemon(main.main, () => {
    share_recordings()
    _ = ok("run lesson --use teaching --input story --input song -- cat story song")
    _ = ok("run clip --use teaching --input story -- cat story")
    _ = ok("run last --use teaching --input story --input song -- cat story song")
    simulate(() => wait(3s))
    restart()

    // A job fails if its command is killed or its disk fails, and staff then run it again.
    ending = run_command("wait last")
    if ending.exit_code != 0 {
      expect ending.stderr.starts_with("consent: last failed: ")
      make("last", ["story", "song"])
    }

    _ = ok("get last --use teaching --to Kura --out a")
    expect read_file("a") == "he kōrero\nhe waiata\n"
  })
}
