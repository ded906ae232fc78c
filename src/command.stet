// Starting the user's command, as a child or in place of this process.
import exec
import sockets
import system
import tasks
import unix
import ./exits { ExitStatus, Failure, cannot_run, not_found }
import ./jobserver
import ./masks
import ./own_calls { OwnCall }
import ./tools

// A script with no #! line is the shell's to run, as it would be without the wrapper.
const by_shell: List<Text> = ["/bin/sh", "-c", `exec "$@"`, "turns"]

// The command is killed if this process is, so it never runs without its keeper.
pub fn start(words: [Text], options: exec.Start) -> exec.Child {
  require words.size > 0

  program = words[0]
  var outcome = exec.start(exec.any_program(program, words[1..]), options)
  if outcome is :not_runnable {
    outcome = exec.start(exec.any_program(by_shell[0], by_shell[1..] + words), options)
  }

  match take outcome {
    :started(child) => child
    :not_runnable => fail Failure { code: cannot_run, message: "{program}: it isn't a program" }
    :failed(cause) => fail cannot_start(program, cause)
  }
}

// Turns this process into the command, with the streams and descriptors that we were started with,
// and its signals as `start` leaves them. It only returns if that fails.
//
// env(1) resets the signals, but it has its own rules for starting a program. So it only starts
// this one again, which goes on in `finish_becoming`.
pub fn become(words: [Text]) -> Failure {
  require words.size > 0

  if own_program_by_env() is some(restart) {
    _ = replace_with(restart + OwnCall.become(words).arguments())
  }

  finish_becoming(words)
}

// Like `become`, but it leaves the signals as they are.
pub fn finish_becoming(words: [Text]) -> Failure {
  require words.size > 0

  var cause = replace_with(words)
  if cause is :invalid { cause = replace_with(by_shell + words) }
  cannot_start(words[0], cause)
}

// Returns none if env(1) is too old for the options, or this program's file has been removed.
fn own_program_by_env() -> List<Text>? {
  options = try masks.options_to_reset()
  :ok(path) = Process.program_path() else return none

  // env would take such a path for a variable. With these options, nice(1) only passes it on.
  program: List<Text> = if path.contains("=") { ["/usr/bin/nice", "-n0", path] } else { [path] }
  if not can_find(path) or not can_find(program[0]) or tools.ask("env", options) is none {
    return none
  }

  env: List<Text> = ["/usr/bin/env"]
  env + options + program
}

fn can_find(program: Str) -> Bool {
  exec.check_exists(exec.any_program(program)) catch _ { return false }
  true
}

fn replace_with(words: [Text]) -> system.FsError {
  options = exec.Start { settings: jobserver.settings(), passes_inherited_fds: true }

  // The runtime keeps a SIGQUIT until our next wait, so the exec would lose it.
  if sockets.until_signal([:quit], 1s, () => {}).1 is some(signal) {
    tasks.quit(ExitStatus.killed(u8(signal.number)).pass_on())
  }

  exec.replace(exec.any_program(words[0], words[1..]), options)
}

fn cannot_start(program: Str, cause: system.FsError) -> Failure {
  match cause {
    :missing => Failure { code: not_found, message: "{program}: command not found" }
    else => Failure { code: cannot_run, message: "{program}: {cause}" }
  }
}
