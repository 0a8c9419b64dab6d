import codec
import io
import net
import sha256
import tasks
import server/scenarios { read_file, run_command, set_disk_fault, start_command, wait, write_file }
import ./main
import ./protocol
import ./scene { limit_open_files, ok, on_machine, refused, share, share_recordings, with_daemon }

test "a copy is handed out only for a permitted use, and a withdrawal lists it" with scenarios {
  with_daemon(main.main, () => {
    share_recordings()
    expect run_command("get story --use radio --to Kura --out a")
      == refused("story isn't permitted for radio")
    expect read_file("a") is none and ok("copies") == ""

    expect ok("get story --use teaching --to Kura --out a") == "handed out as copy 1\n"
    expect read_file("a") == "he kōrero\n"
    _ = ok("get story --use research --to Wānanga --out b")
    _ = ok("get song --use teaching --to Kura --out c")

    report = ok("withdraw Mere --use teaching")
    expect report.lines().size == 2
    expect report.lines()[1].starts_with("recall\tcopy 1\tstory\tteaching\tKura\t2027-03-01T")
    expect ok("withdraw Mere --use teaching") == report
    expect ok("copies").lines().map(line => line.cut('\t').0).join(" ")
      == "recall permitted permitted"
    expect run_command("get story --use teaching --to Kura --out d").exit_code == 1
  })
}

test "a copy never replaces a file" with scenarios {
  with_daemon(main.main, () => {
    share_recordings()
    expect run_command("get story --use teaching --to Kura --out song.wav").exit_code == 3
    expect read_file("song.wav") == "he waiata\n" and ok("copies") == ""
  })
}

test "nor does a copy replace a file that appears while it's on its way" with scenarios {
  with_daemon(main.main, () => {
    share_recordings()
    set_disk_fault(:slow(1s))
    client = start_command("get story --use teaching --to Kura --out a")
    wait(500ms)
    expect read_file("a") is none
    write_file("a", "notes")

    expect client.wait_for_exit(1m) == 3
    expect read_file("a") == "notes"
  })
}

test "a copy isn't saved under a name that can only be a folder's" with scenarios {
  with_daemon(main.main, () => {
    share_recordings()
    expect run_command("get story --use teaching --to Kura --out {each("a/", "a/.")}").exit_code
      == 3
    expect read_file("a") is none and ok("copies") == ""
  })
}

type Mishap = refusal | name_taken | withdrawal | interrupt

test "a copy that isn't kept leaves no part of itself behind" with scenarios {
  with_daemon(main.main, () => {
    share_recordings()
    write_file("out/notes", "")
    set_disk_fault(:slow(1s), optional: true)
    mishap = each(Mishap.all)
    use = if mishap is :refusal { "radio" } else { "teaching" }
    client = start_command("get story --use {use} --to Kura --out out/a")
    wait(500ms)
    match mishap {
      :refusal => {}
      :name_taken => write_file("out/a", "")
      :withdrawal => _ = ok("withdraw Mere")
      :interrupt => client.signal(:int)
    }

    expect client.wait_for_exit(1m) is some(code) and code != 0
    names = on_machine(() => io.list_names("out").join(" "))
    expect names == if mishap is :name_taken { "a notes" } else { "notes" }
  })
}

test "a damaged recording isn't handed out" with scenarios {
  with_daemon(main.main, () => {
    share_recordings()
    write_file("data/originals/{codec.hex(sha256.sha256("he waiata\n"))}", "he waiatA\n")
    expect run_command("get song --use radio --to Kura --out a").stderr.contains("is damaged")
    expect read_file("a") is none and ok("copies") == ""
  })
}

test "a damaged recording isn't given to a job, or shared with a new one, or overwritten"
    with scenarios {
  with_daemon(main.main, () => {
    share_recordings()
    original = "data/originals/{codec.hex(sha256.sha256("he waiata\n"))}"
    write_file(original, "he waiatA\n")
    _ = ok("run clip --use radio --input song -- cat song")
    expect run_command("wait clip").stderr.contains("is damaged")
    expect run_command("add encore song.wav --speaker Hēmi").stderr.contains("is damaged")
    expect not ok("list").contains("encore") and read_file(original) == "he waiatA\n"
  })
}

// A client that has been told a file's size, and hasn't read any of it yet.
data Download { wire: Wire, size: Size }

fn Download.start(name: names.Name, use: names.Label) -> Download {
  var wire = Wire.to_daemon(net.connect_at("socket"))
  wire.send(protocol.Request.get(Get { name, use, recipient: "Kura" }))
  :sending(size) = wire.receive<Reply>() else panic("it's permitted")
  Download { wire, size }
}

fn Download.finish(edit self) -> Reply {
  @wire.receive_bytes(@size, _ => {})
  @wire.confirm()
  @wire.receive<Reply>()
}

test "a new speaker cuts off a download" with scenarios {
  with_daemon(main.main, () => {
    share_recordings()
    on_machine(() => {
      var download = Download.start("story", "teaching")
      _ = ok("add-speaker story --speaker Ana")
      expect download.finish() fails _
    })

    expect ok("copies").starts_with("recall\tcopy 1\tstory")
  })
}

test "a withdrawal cuts off a slow client, however much it has been sent" with scenarios {
  with_daemon(main.main, () => {
    share("long", "a".repeat(each(10, 1 << 20)), "Mere", ["teaching"])
    on_machine(() => {
      var download = Download.start("long", "teaching")
      expect ok("withdraw Mere").contains("recall\tcopy 1\tlong")
      expect download.finish() fails _
    })
  })
}

test "among several downloads, a withdrawal cuts off just the one that it recalls" with scenarios {
  with_daemon(main.main, () => {
    share_recordings()
    withdrawals = ["Mere --use teaching", "Mere --use research", "Hēmi"]
    recalled = each(0..3)
    on_machine(() => {
      var downloads = [
        Download.start("story", "teaching"),
        Download.start("story", "research"),
        Download.start("song", "teaching"),
      ]

      expect ok("withdraw {withdrawals[recalled]}").contains("recall\tcopy {recalled + 1}\t")
      for id in 0..3 {
        if id == recalled {
          expect downloads[id].finish() fails _
        } else {
          expect downloads[id].finish() == :done("handed out as copy {id + 1}\n")
        }
      }
    })
  })
}

test "a withdrawal doesn't wait for a turn, and a download that's queued for one is then refused"
    with scenarios {
  with_daemon(main_with_one_turn, () => {
    share_recordings()
    on_machine(() => {
      var download = Download.start("song", "teaching")
      queued = start_command("get story --use teaching --to Kura --out a")
      expect queued.wait_for_exit(1m) is none
      expect ok("withdraw Mere") == "permits\tmere\tstory\t(no uses)\n"

      expect download.finish() == :done("handed out as copy 1\n")
      expect queued.wait_for_exit(1m) == 1 and read_file("a") is none
    })
  })
}

fn main_with_one_turn() -> u8 {
  limit_open_files(64)
  main.main()
}

test "no copy appears after a withdrawal is acknowledged, though its client is slow"
    with scenarios {
  with_daemon(main.main, () => {
    share_recordings()
    set_disk_fault(:slow(100ms))
    client = start_command("get story --use teaching --to Kura --out a")

    // It's held up at each point from before its request until after it has saved the copy.
    wait(25ms * each(0..28))
    client.signal(:stop)

    (was_there, _) = tasks.all(
      () => {
        _ = ok("withdraw Mere")
        read_file("a") is not none
      },
      () => {
        wait(5s)
        client.signal(:cont)
      },
    )

    expect (client.wait_for_exit(1m) == 0) == was_there
    expect (read_file("a") is not none) == was_there
  })
}

test "a client that never finishes keeping its copy only delays a withdrawal" with scenarios {
  with_daemon(main.main, () => {
    share_recordings()
    on_machine(() => {
      var download = Download.start("story", "teaching")
      expect download.finish() == :done("handed out as copy 1\n")

      withdrawal = start_command("withdraw Mere")
      wait(19s)
      expect withdrawal.exit_code() is none
      expect run_command("get story --use teaching --to Kura --out a").exit_code == 1
      expect withdrawal.wait_for_exit(2s) == 0
      expect withdrawal.stdout().contains("recall\tcopy 1\tstory")
    })
  })
}
