// How a job's command is started. The daemon starts another copy of this program in the job's
// folder, which has the kernel confine it and then becomes the command.
import exec
import system

// How much of the end of a failed command's errors is kept.
const max_error_bytes = 64 << 10

pub data Failed { reason: Text, errors: List<u8> }

// Runs the command in `folder`, and passes on what it prints. If the task is canceled, the command
// is killed at once, since nothing that it could still produce is wanted.
pub fn run<E>(words: [Text], folder: Path, add: fn([u8]) fails E) {
  options = exec.Start {
    folder: folder.any_links(),
    group: :tree(0s),
    settings: [
      exec.unset("*"),
      exec.EnvVar { name: "PATH", value: "/usr/local/bin:/usr/bin:/bin" },
      exec.EnvVar { name: "LANG", value: "C.UTF-8" },
    ],
    inherits: false,
  }

  result = exec.run_streaming(
    exec.any_program("/proc/self/exe", ["confine", "--"] + words),
    options,
    stop: exec.StopOptions { grace: 0s, error_bytes: max_error_bytes },
    on_output: add,
  ) catch exec.RunError(e) {
    fail Failed { reason: "{e.reason}", errors: e.result.error }
  }

  if result.status is not :exited(0) {
    fail Failed { reason: "exit code {result.code()}", errors: result.error }
  }
}

// Becomes the command. It can read the working folder and the system's programs, and can't change
// a file, use the network or start a process. Returns only if that can't be done.
pub fn enter(words: [Text]) -> system.FsError {
  require not words.is_empty()

  sandbox = exec.Sandbox { readable: :only(["."]) }
  exec.replace_sandboxed(exec.any_program(words[0], words[1..]), exec.Start {}, sandbox)
}
