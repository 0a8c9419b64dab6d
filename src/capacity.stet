// How much the daemon takes on at once, so that it never runs out of open files or memory.
import error
import runtime
import unix

// The daemon's own files are its journals, its listener and the runtime's, and those that it takes
// to start one job or set one file aside. A client has its socket, and a transfer has more.
const own_files = 32
const files_per_job = 8
const files_per_transfer = 4

const bytes_per_client = 64 << 10
const bytes_per_transfer = 1 << 20

// Waits may have a quarter of the open files. That leaves as many again for other clients' sockets,
// and half for the files that transfers, jobs and the daemon itself open.
const file_shares = 4

// Memory is shared equally among waits, other clients, transfers and the ledger.
const memory_shares = 4

// However many jobs are wanted, they leave an eighth of the spare files for clients. So a large
// --jobs gets most of them, and transfers still go on.
const spare_file_shares = 8

// What the jobs leave is split evenly between clients' sockets and their transfers' files.
const client_file_shares = 2

// A transfer is an `add`, a `get` or an `errors`. Those and the waits are among the clients.
pub data Capacity { clients: Size, waits: Size, transfers: Size, jobs: Size }

pub fn of_this_process(wanted_jobs: Size) -> Capacity {
  :ok(open_files, _) = unix.Process.resource_limit(:files)
    else fail error.other("the limit on open files can't be read")

  share_out(open_files, runtime.read(:memory_limit) else Int.max_value(), wanted_jobs)
}

fn share_out(open_files: Int, memory: Int, wanted_jobs: Size) -> Capacity {
  // With every place taken, there are enough open files under any limit that README.md allows.
  claim if open_files >= 64 {
    own_files + result.clients + result.transfers * files_per_transfer + result.jobs * files_per_job
      <= open_files
  }

  // A quarter of memory is left for the ledger, once a quarter is enough for one transfer.
  claim if memory >= 4 << 20 {
    result.clients * bytes_per_client + result.transfers * bytes_per_transfer <= memory * 3 / 4
  }

  // Waits have the room that README.md gives, and can't keep a withdrawal from being heard. They
  // have only one share of memory, so its 256 KB is `memory_shares` times `bytes_per_client`.
  claim result.waits == min(open_files / 4, memory / (256 << 10)) and result.clients > result.waits

  // Every job and transfer gets a turn.
  claim result.transfers >= 1 and 1 <= result.jobs <= max(wanted_jobs, 1)

  // --jobs is cut only if it's large for the limit. Jobs may have 7/8 of the 3/4 that waits leave,
  // so a job's 8 files take 12.2 of the limit, which rounds up to 13. Two jobs first fit under a
  // limit of 74, which is 48 more than their own 26.
  claim if 1 <= wanted_jobs <= (open_files - 48) / 13 { result.jobs == wanted_jobs }

  memory_share = memory / memory_shares
  waits = min(open_files / file_shares, memory_share / bytes_per_client)
  spare = open_files - own_files - waits

  // Under a small limit, clients keep enough that their transfers' share can hold one.
  kept_for_clients = max(spare / spare_file_shares, client_file_shares * files_per_transfer)
  jobs = max(min(wanted_jobs, (spare - kept_for_clients) / files_per_job), 1)
  for_clients = spare - jobs * files_per_job

  // With no more of these than of waits, they fit in their share of memory.
  others = max(min(waits, for_clients / client_file_shares), 1)
  transfers = min((for_clients - others) / files_per_transfer, memory_share / bytes_per_transfer)
  Capacity { clients: waits + others, waits, transfers: max(transfers, 1), jobs }
}

// README.md gives these figures.
expect share_out(1024, 16 << 30, 2)
  == Capacity { clients: 512, waits: 256, transfers: 116, jobs: 2 }

expect share_out(20_000, 16 << 30, 2)
  == Capacity { clients: 10_000, waits: 5000, transfers: 2488, jobs: 2 }

expect share_out(1024, 16 << 30, 1000)
  == Capacity { clients: 304, waits: 256, transfers: 12, jobs: 80 }

expect share_out(73, 16 << 30, 2).jobs == 1 and share_out(74, 16 << 30, 2).jobs == 2
