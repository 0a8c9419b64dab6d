// Helpers for the tests that run the real daemon and client on a simulated machine.
import io
import tasks
import time
import unix
import server/scenarios {
  CommandResult, HostProcess, becomes_true, main_host, power_loss, run_command, start_command,
  write_file,
}

const recordings: [(Str, [u8])] = [("story.wav", "he kōrero\n"), ("song.wav", "he waiata\n")]

// Stands in for a confined command. `cat NAME...` takes a second to print its inputs, `slow` takes
// an hour, `broken NAME` prints its input as an error, `noisy` fails with 70 KB of errors, `echo`
// prints its words, and `date` the time.
fn fake_command() -> u8 {
  words = Env.args().map(word => "{word}")
  ["confine", "--", program, ..] = words.map(word => word[..]) else panic("it's run by confine")
  if program == "date" { Console.print("{Clock.now()}") }
  if program == "echo" {
    Console.print(words[3..].join(" "))
    return 0
  }

  if program == "noisy" {
    io.print_error("x".repeat(70_000) + "END")
    return 7
  }

  for name in words[3..] {
    text = io.read_text("./{name}") catch e { return io.report(1, "{e}") }
    if program == "broken" { return io.report(7, "can't parse {text.trim()}") }
    io.write_stdout(text) catch _ { return 1 }
  }

  if tasks.sleep(if program == "slow" { 1h } else { 1s }) is :woke { 0 } else { 1 }
}

pub fn with_machine(main: concurrent fn() -> u8, steps: fn()) {
  scenarios.run(
    main,
    autostart: false,
    settings: ["CONSENT_SOCKET=socket"],
    files: recordings,
    other_programs: _ => fake_command(),
    steps,
  )
}

pub fn with_daemon(main: concurrent fn() -> u8, steps: fn()) {
  with_machine(main, () => {
    _ = start_daemon()
    steps()
  })
}

// For a test's own `main`, to call before the real one.
pub fn limit_open_files(count: Size) {
  expect unix.ProcessControl.set_resource_limit(:files, count, count) is :done
}

pub fn start_daemon() -> HostProcess {
  daemon = start_command("serve --data data")
  expect starts_listening(daemon)
  daemon
}

pub fn starts_listening(daemon: HostProcess) -> Bool {
  becomes_true(1m, () => daemon.stderr().contains("listening"))
}

// Returns what the daemon said.
pub fn refused_start() -> Text {
  daemon = start_command("serve --data data")
  expect daemon.wait_for_exit(1m) == 3
  daemon.stderr()
}

pub type Stop = asked | killed | power_cut

pub fn stop(how: Stop) {
  match how {
    :asked => main_host().send_sigterm()
    :killed => main_host().kill()
    :power_cut => power_loss()
  }
}

// Whatever a fault did to the daemon, a power cut leaves only what had been synced.
pub fn restart(how: Stop = :power_cut) {
  stop(how)
  _ = start_daemon()
}

// Runs a command that has to succeed, and returns what it printed.
pub fn ok(arguments: Str) -> Text {
  result = run_command(arguments)
  expect result == CommandResult { stdout: result.stdout }
  result.stdout
}

// The lines that a command prints, with | between columns, T for a time and U for a user.
pub fn rows(arguments: Str) -> List<Text> {
  ok(arguments).lines().map(line => line.split('\t').map(column => masked(column)).join(" | "))
}

fn masked(column: Str) -> Text {
  if column.strip_prefix("user ") is some(id) and id.to_int() is not none { return "U" }
  if time.parse(column) is not none { "T" } else { column }
}

pub fn first_columns(report: Str, count: Size) -> List<Text> {
  report.lines().map(line => line.split('\t').list().first_items(count).join(" "))
}

// Runs steps that have to succeed, with the machine's disk and sockets.
pub fn on_machine<R: Owned, E: Shown>(steps: fn() -> R fails E) -> R {
  main_host().run_function(() => steps() catch e { panic("{e}") })
}

pub fn files_in(folder: Str) -> Text { on_machine(() => io.list_names("data/{folder}").join(" ")) }

pub fn refused(reason: Str) -> CommandResult {
  CommandResult { exit_code: 1, stderr: "consent: {reason}\n" }
}

pub fn refused_for_wish(number: Int, speaker: Str) -> CommandResult {
  refused(
    "wish {number} withdrew some of that, so add --again only if {speaker} has since agreed to it"
  )
}

pub fn refused_as_alike(pairs: Str) -> CommandResult {
  refused("{pairs}, so check the spelling, and add --someone-else only for another person")
}

// Adds a recording, which holds its own name unless it's given other contents.
pub fn add(name: Str, speakers: [Str], contents: Str? = none) {
  write_file("upload", contents else name)
  _ = ok("add {name} upload {speakers.map(speaker => "--speaker \"{speaker}\"").join(" ")}")
}

// Adds a recording whose one speaker permits these uses.
pub fn share(name: Str, contents: Str, speaker: Str, uses: [Str]) {
  add(name, [speaker], contents)
  for use in uses {
    _ = ok("permit \"{speaker}\" --recording {name} --use {use}")
  }
}

// Runs a job and waits for it. With no `command`, it joins its inputs.
pub fn make(name: Str, inputs: [Str], command: Str? = none, use: Str = "teaching") {
  options = inputs.map(input => "--input {input}").join(" ")
  joining = "cat {inputs.join(" ")}"
  _ = ok("run {name} --use {use} {options} -- {command else joining}")
  _ = ok("wait {name}")
}

// Mere's story permits research and teaching, and Hēmi's song permits radio and teaching.
pub fn share_recordings() {
  _ = ok("add story story.wav --speaker Mere")
  _ = ok("add song song.wav --speaker Hēmi")
  _ = ok("permit Mere --recording story --use research --use teaching")
  _ = ok("permit Hēmi --recording song --use radio --use teaching")
}

// Mere permits teaching for `a`, which holds the story.
pub fn share_a() {
  _ = ok("add a story.wav --speaker Mere")
  _ = ok("permit Mere --recording a --use teaching")
}

// Mere permits teaching and radio for `b` and `a`, which aren't added in byte order.
pub fn share_b_then_a() {
  add("b", ["Mere"], "he karakia")
  add("a", ["Mere"], "he korero")
  _ = ok("permit Mere --recording a --recording b --use teaching --use radio")
}
