// How a job's command is started. The daemon starts another copy of this program in the job's
// folder, which has the kernel confine it and then becomes the command.
import exec
import system

// How much of the end of a failed command's errors is kept.
const max_error_bytes = 64 << 10

// The sandbox always lets a command read these.
const system_folders: List<Text> = ["/usr", "/bin", "/lib", "/lib64", "/nix/store"]

// `tools` are further folders that a command may read. A fence is the operator's own program, which
// is given the command as its arguments and takes the sandbox's place. The paths are absolute.
pub type Confinement = sandbox(tools: List<Text>) | fence(Text)

// Returns a folder through which any job could read the data folder's recordings.
pub fn Confinement.exposing(self, data: Str) -> Text? {
  :sandbox(tools) = self else return none
  (system_folders + tools).first_where(folder => is_within(data, folder) or is_within(folder, data))
}

fn is_within(path: Str, folder: Str) -> Bool { "{path}/".starts_with("{folder.trim_suffix("/")}/") }

expect Confinement.sandbox([]).exposing("/usr/local/var/consent") == "/usr"
expect Confinement.sandbox([each("/", "/srv/a", "/srv/a/derived")]).exposing("/srv/a") is not none
expect Confinement.sandbox(["/srv/a-tools"]).exposing("/srv/a") is none

fn Confinement.command(self, words: [Text]) -> Command {
  match self {
    :sandbox(tools) => {
      var arguments: List<Text> = ["confine"]
      for folder in tools { arguments.push("--tools={folder}") }
      exec.any_program("/proc/self/exe", arguments + ["--"] + words)
    }
    :fence(program) => exec.any_program(program, words)
  }
}

pub data Failed { reason: Text, errors: List<u8> }

// Runs the command in `folder`, and passes on what it prints. If the task is canceled, the command
// is killed at once, since nothing that it could still produce is wanted.
pub fn Confinement.run<E>(self, words: [Text], folder: Path, add: fn([u8]) fails E) {
  options = exec.Start {
    folder: folder.any_links(),
    group: :tree(0s),
    settings: [
      exec.unset("*"),
      exec.EnvVar { name: "PATH", value: "/usr/local/bin:/usr/bin:/bin" },
      exec.EnvVar { name: "LANG", value: "C.UTF-8" },
    ],
    inherits: false,
  }

  result = exec.run_streaming(
    @command(words),
    options,
    stop: exec.StopOptions { grace: 0s, error_bytes: max_error_bytes },
    on_output: add,
  ) catch exec.RunError(e) {
    fail Failed { reason: "{e.reason}", errors: e.result.error }
  }

  if result.status is not :exited(0) {
    fail Failed { reason: "exit code {result.code()}", errors: result.error }
  }
}

// Becomes the command. It can read the working folder, `tools` and the system's programs, and can't
// change a file, use the network or start a process. Returns only if that can't be done.
pub fn enter(words: [Text], tools: [Text]) -> system.FsError {
  require not words.is_empty()

  sandbox = exec.Sandbox { readable: :only(tools + ["."]) }
  exec.replace_sandboxed(exec.any_program(words[0], words[1..]), exec.Start {}, sandbox)
}
