import random
import server/scenarios { HostProcess, start_command, wait }
import ./main
import ./scene { limit_open_files, make, ok, share_recordings, with_daemon }

// This leaves the daemon room for four waits, and for one other client.
fn main_with_few_files() -> u8 {
  limit_open_files(16)
  main.main()
}

const room = 4

fn exit_code(command: Str) -> Int? { start_command(command).wait_for_exit(1s) }

test "however waits come and go, just those with room wait, and other commands are answered" (
  seed: u16,
) with scenarios {
  set_time_limit(120s)
  with_daemon(main_with_few_files, () => {
    share_recordings()
    make("done", ["song"], use: "radio")
    _ = ok("run long --use teaching --input story -- slow")

    var rng = random.new(seed), waiting = List<HostProcess>()
    for _ in 0..10 {
      arrivals = List.filled_by(rng.below(10), _ => start_command("wait long"))
      wait(1s)
      expect exit_code("list") == 0 and exit_code("wait done") == 0

      expected = min(waiting.size + arrivals.size, room)
      for client in arrivals {
        if client.exit_code() is none {
          waiting.push(client)
        } else {
          expect client.exit_code() == 3 and client.stderr().contains("too many are waiting")
        }
      }

      expect waiting.size == expected and waiting.all(client => client.exit_code() is none)
      expect ok("list").contains("long\tpending")

      match rng.below(4) {
        0 => if waiting.pop() is some(client) { client.signal(:kill) }
        1 => if waiting.pop() is some(client) { client.signal(:int) }
        else => {
          expect exit_code(if rng.below(2) == 0 { "withdraw Mere" } else { "cancel long" }) == 0
          expect waiting.all(client => client.wait_for_exit(1s) == 1)
          expect exit_code("wait long") == 1
          waiting.clear()
          _ = ok("permit Mere --recording story --use teaching --again")
          _ = ok("run long --use teaching --input story -- slow")
        }
      }

      wait(1s)
    }
  })
}
