// consent COMMAND
//
// `consent serve` is the daemon, and the other commands talk to it through its socket.
import cli
import error
import io
import settings
import sockets
import system
import ./changes
import ./client
import ./daemon
import ./ledger
import ./names { Label, Name }
import ./office
import ./protocol { Labels, Named, Names, Numbers, Words }
import ./request_spec
import ./requests
import ./runner
import ./sandbox
import ./vault

// Nothing in the program adds a speaker, gives or takes permission, or settles a copy, except a
// request that asks for just that.
claim before office.Books.commit(_, change, _) {
  if change is :add_speakers(_, _) | :permit(_) | :withdraw(_) | :settle(_, _) {
    any protocol.Wire.receive<protocol.Request> returned request {
      request_spec.asks_for(request, change)
    }
  }
}

// That could be any earlier request, so this keeps other code from repeating a permission that has
// since been withdrawn. Each of these two has a claim about what it commits.
claim never uses office.Books.commit except [requests.handle, runner.run_job]

// The ledger changes only by a commit, or by replaying the journal of earlier ones.
claim never uses changes.apply except [office.Books.commit, office.Books.open]
claim never uses ledger.Ledger.add_recording except [changes.apply]
claim never uses ledger.Ledger.add_speakers except [changes.apply]
claim never uses ledger.Ledger.permit except [changes.apply]
claim never uses ledger.Ledger.withdraw except [changes.apply]
claim never uses ledger.Ledger.submit except [changes.apply]
claim never uses ledger.Ledger.end_job except [changes.apply]
claim never uses ledger.Ledger.hand_out except [changes.apply]
claim never uses ledger.Ledger.settle except [changes.apply]

// Only a job's own output is moved over another file, and only work in progress is removed.
claim never uses io.rename except [vault.Vault.keep_output]
claim never uses io.remove
claim never uses io.remove_tree except [vault.Vault.open, vault.Vault.with_scratch]

// Processes recordings for the uses that their speakers permit.
type Command =
  | serve(Serve)                          // run the daemon
  | add(name: Name, file: cli.File, Add)  // store an original recording
  // add a speaker, and set aside what was made without them
  | add_speaker(recording: Name, AddSpeaker)
  | permit(speaker: Label, Permit)      // record a speaker's permission
  | withdraw(speaker: Label, Withdraw)  // take permission back, and list what that affects
  | account(speaker: Label)             // list a speaker's recordings, wishes, jobs and copies
  // queue the command that follows --, and keep what it prints as NAME
  | run(name: Name, command: Words, Run)
  | wait(name: Name)                  // wait for a job, and say how it ended
  | cancel(name: Name)                // stop a job
  | errors(name: Name, Errors)        // print a failed job's errors, which counts as a copy
  | get(name: Name, Get)              // hand out a copy
  | copies(Copies)                    // list the copies that were handed out
  | settle(copies: Numbers, Settle)   // record that recalled copies were returned or destroyed
  | show(name: Name)                  // describe a recording or an output
  | list                              // list the recordings and outputs
  | confine(command: Words, Confine)  // for the daemon's own use: run a command in the sandbox

data Serve {
  data: cli.File,         // the folder for the recordings and the ledger
  staff_group: GroupId?,  // let this group use the socket too
  jobs: JobCount = 2,     // how many jobs to run at once
  tools: List<cli.File>,  // a folder of programs or models that jobs may read
  fence: cli.File?,       // run each job's command through this program, in place of the sandbox
} where fence is none or tools.is_empty(), "--tools is for the sandbox, which --fence replaces"

type GroupId = u32 where it < 0xffff_ffff, "isn't a group's number"
type JobCount = Int where 1 <= it <= Size.largest()

data Add {
  speakers: Labels,  // someone whose permission it needs
}

data AddSpeaker {
  speakers: Labels,    // someone whose permission it needs
  someone_else: Bool,  // add them even if the name is like another speaker's
}

data Permit {
  recordings: Names,  // a recording that they speak in
  uses: Labels,       // a use that they permit
  note: Label?,       // what to keep with this wish, such as which form it's from
  again: Bool,        // give it even if they've withdrawn it
}

data Withdraw {
  recordings: List<Name>,  // just from this recording, and not from all of theirs
  uses: List<Label>,       // just this use, and not every use
  note: Label?,            // what to keep with this wish, such as who asked for it
}

data Run {
  use: Label,     // what the output is for
  inputs: Names,  // a recording or an output that the command reads
}

data Errors {
  use: Label,  // what they're read for, which is usually the job's use
  to: Label,   // who reads them
}

data Get {
  use: Label,     // what the copy is for
  to: Label,      // who gets it
  out: cli.File,  // where to save it, which mustn't exist yet
}

data Copies {
  open: Bool,  // just the recalls that aren't settled, by recipient
}

data Settle {
  note: Label,  // what became of them
}

data Confine { tools: List<Text> }

Command is cli.Cli

Serve is cli.Cli {
  data as "--data FOLDER",
  staff_group as "--staff-group GID",
  tools as "--tools FOLDER",
  fence as "--fence PROGRAM"
}

Add is cli.Cli { speakers as "--speaker NAME" }
AddSpeaker is cli.Cli { speakers as "--speaker NAME" }

Permit is cli.Cli {
  recordings as "--recording NAME", uses as "--use USE", note as "--note TEXT"
}

Withdraw is cli.Cli {
  recordings as "--recording NAME", uses as "--use USE", note as "--note TEXT"
}

Run is cli.Cli { use as "--use USE", inputs as "--input NAME" }

Errors is cli.Cli { use as "--use USE", to as "--to RECIPIENT" }

Get is cli.Cli {
  use as "--use USE", to as "--to RECIPIENT", out as "--out FILE"
}

Copies is cli.Cli
Settle is cli.Cli { note as "--note TEXT" }

fn socket() -> Path {
  settings.path("CONSENT_SOCKET") else fail error.other("set CONSENT_SOCKET to the socket's path")
}

fn serve(options: Serve) -> Text {
  confinement: sandbox.Confinement = if options.fence is some(program) {
    :fence(io.real_path(program.path()))
  } else {
    :sandbox(options.tools.map(folder => io.real_path(folder.path())))
  }

  staff_group = options.staff_group.map(id => Int(id))
  daemon.serve(options.data.path(), socket(), daemon.Options {
    staff_group,
    max_running: options.jobs,
    confinement,
  })

  ""
}

// Returns the text to print.
fn run(command: Command) -> Text {
  match command {
    :serve(options) => serve(options)
    :add(name, file, options) => client.add(socket(), name, options.speakers, file.path())
    :add_speaker(recording, AddSpeaker { speakers, someone_else }) =>
      client.ask(socket(), :add_speaker(protocol.AddSpeaker { recording, speakers, someone_else }))
    :permit(speaker, Permit { recordings, uses, note, again }) =>
      client.ask(socket(), :permit(protocol.Permit { speaker, recordings, uses, note, again }))
    :withdraw(speaker, Withdraw { recordings, uses, note }) =>
      client.ask(socket(), :withdraw(protocol.Withdraw { speaker, recordings, uses, note }))
    :account(speaker) => client.ask(socket(), :account(protocol.Account { speaker }))
    :run(name, words, Run { use, inputs }) =>
      client.ask(socket(), :run(protocol.Run { name, use, inputs, command: words }))
    :wait(name) => client.ask(socket(), :wait(Named { name }))
    :cancel(name) => client.ask(socket(), :cancel(Named { name }))
    :errors(name, Errors { use, to }) => {
      client.print_errors(socket(), protocol.Get { name, use, recipient: to })
      ""
    }
    :get(name, Get { use, to, out }) =>
      client.get(socket(), protocol.Get { name, use, recipient: to }, out.path())
    :copies(Copies { open }) => client.ask(socket(), if open { :open_copies } else { :copies })
    :settle(copies, Settle { note }) =>
      client.ask(socket(), :settle(protocol.Settle { copies, note }))
    :show(name) => client.ask(socket(), :show(Named { name }))
    :list => client.ask(socket(), :list)
    :confine(words, Confine { tools }) =>
      fail error.other("can't run {words[0]} in the sandbox: {sandbox.enter(words, tools)}")
  }
}

// A signal cancels the work, so that no job and no part of a file is left behind.
fn run_until_signal(command: Command) -> Text {
  // A program can't be replaced while another task runs, such as the one that waits for signals.
  if command is :confine(_, _) { return run(command) }
  sockets.until_signal([:int, :term, :hup], 30s, () => run(command)).0
}

fn main() -> u8 {
  system.private_file_modes()
  command = cli.read<Command>("consent", reject_repeats: true) catch e { return cli.report(e) }
  io.write_stdout(run_until_signal(command)) catch e {
    return match e {
      client.Refused(refused) => io.report(1, "consent: {system.unquoted_line(refused.reason)}")
      else => io.report(3, "consent: {e}")
    }
  }

  0
}
