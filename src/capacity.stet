// How much the daemon takes on at once, so that it never runs out of open files or memory.
import error
import runtime
import unix

// The daemon's own files are its journals, its listener and the runtime's, and those that it takes
// to start one job or set one file aside. A client has its socket, and a transfer has more.
const own_files = 32
const files_per_job = 8
const files_per_transfer = 4

const bytes_per_client = 64 << 10
const bytes_per_transfer = 1 << 20

// A transfer is an `add`, a `get` or an `errors`. Those and the waits are among the clients.
pub data Capacity { clients: Size, waits: Size, transfers: Size, jobs: Size }

pub fn of_this_process(wanted_jobs: Size) -> Capacity {
  :ok(open_files, _) = unix.Process.resource_limit(:files)
    else fail error.other("the limit on open files can't be read")

  share_out(open_files, runtime.read(:memory_limit) else Int.max_value(), wanted_jobs)
}

fn share_out(open_files: Int, memory: Int, wanted_jobs: Size) -> Capacity {
  // With every place taken, there's still enough of both.
  claim if open_files >= 64 {
    own_files + result.clients + result.transfers * files_per_transfer + result.jobs * files_per_job
      <= open_files
  }

  claim if memory >= 4 << 20 {
    result.clients * bytes_per_client + result.transfers * bytes_per_transfer <= memory * 3 / 4
  }

  // Waits have the room that README.md gives, and can't keep a withdrawal from being heard.
  claim result.waits == min(open_files / 4, memory / (256 << 10)) and result.clients > result.waits

  // Every job and transfer gets a turn, and --jobs is cut only if it's large for the limit.
  claim result.transfers >= 1 and 1 <= result.jobs <= max(wanted_jobs, 1)
  claim if 1 <= wanted_jobs <= (open_files - 48) / 13 { result.jobs == wanted_jobs }

  waits = min(open_files / 4, memory / 4 / bytes_per_client)
  spare = open_files - own_files - waits

  // However many jobs are wanted, they leave some of that for clients.
  for_jobs = spare - max(spare / 8, 2 * files_per_transfer)
  jobs = max(min(wanted_jobs, for_jobs / files_per_job), 1)
  for_clients = spare - jobs * files_per_job
  others = max(min(waits, for_clients / 2), 1)
  transfers = min((for_clients - others) / files_per_transfer, memory / 4 / bytes_per_transfer)
  Capacity { clients: waits + others, waits, transfers: max(transfers, 1), jobs }
}

// README.md gives these figures.
expect share_out(1024, 16 << 30, 2)
  == Capacity { clients: 512, waits: 256, transfers: 116, jobs: 2 }

expect share_out(20_000, 16 << 30, 2)
  == Capacity { clients: 10_000, waits: 5000, transfers: 2488, jobs: 2 }

expect share_out(1024, 16 << 30, 1000)
  == Capacity { clients: 304, waits: 256, transfers: 12, jobs: 80 }
