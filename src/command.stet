// Starting the user's command, and reporting how it exited.
import exec
import sockets
import system
import tasks
import unix
import ./jobserver
import ./masks

// The wrapper's own exit codes. Most are those of timeout(1), which few commands use themselves.
pub const cut_short: u8 = 123
pub const gave_up: u8 = 124
pub const wrapper_failed: u8 = 125
const cannot_run: u8 = 126
const not_found: u8 = 127

// A script with no #! line is the shell's to run, as it would be without the wrapper.
const by_shell: List<Text> = ["/bin/sh", "-c", `exec "$@"`, "turns"]

// It's followed by the command.
pub const become_flag = "--become"

// The wrapper has something to report in place of a command's exit status.
pub data Failure { code: u8 = wrapper_failed, message: LogLine }

pub type ExitStatus = exited(u8) | killed(u8)

pub fn ExitStatus.encode(self) -> [u8; 2] {
  claim ExitStatus.decode(result) == self

  match self {
    :exited(code) => ['e', code]
    :killed(signal) => ['k', signal]
  }
}

pub fn ExitStatus.decode(message: [u8]) -> ExitStatus? {
  match message {
    ['e', code] => :exited(code)
    ['k', signal] => :killed(signal)
    else => none
  }
}

// The command is killed if this process is, so it never runs without its keeper.
pub fn start(words: [Text], options: exec.Start) -> exec.Child {
  require words.size > 0

  program = words[0]
  var outcome = exec.start(exec.any_program(program, words[1..]), options)
  if outcome is :not_runnable {
    outcome = exec.start(exec.any_program(by_shell[0], by_shell[1..] + words), options)
  }

  match take outcome {
    :started(child) => child
    :not_runnable => fail Failure { code: cannot_run, message: "{program}: it isn't a program" }
    :failed(cause) => fail cannot_start(program, cause)
  }
}

// Turns this process into the command, with the streams and descriptors that we were started with,
// and its signals as `start` leaves them. It only returns if that fails.
//
// env(1) resets the signals, but it has its own rules for starting a program. So it only starts
// this one again, which goes on in `finish_becoming`.
pub fn become(words: [Text]) -> Failure {
  require words.size > 0

  if own_program_by_env() is some(restart) { _ = replace_with(restart + [become_flag] + words) }
  finish_becoming(words)
}

// Like `become`, but it leaves the signals as they are.
pub fn finish_becoming(words: [Text]) -> Failure {
  require words.size > 0

  var cause = replace_with(words)
  if cause is :invalid { cause = replace_with(by_shell + words) }
  cannot_start(words[0], cause)
}

// Returns none if env(1) is too old for the options, or this program's file has been removed.
fn own_program_by_env() -> List<Text>? {
  options = try masks.options_to_reset()
  :ok(path) = Process.program_path() else return none

  // env would take such a path for a variable. With these options, nice(1) only passes it on.
  program: List<Text> = if path.contains("=") { ["/usr/bin/nice", "-n0", path] } else { [path] }
  if not can_find(path) or not can_find(program[0]) or ask_tool("env", options) is none {
    return none
  }

  env: List<Text> = ["/usr/bin/env"]
  env + options + program
}

fn can_find(program: Str) -> Bool {
  exec.check_exists(exec.any_program(program)) catch _ { return false }
  true
}

fn replace_with(words: [Text]) -> system.FsError {
  options = exec.Start { settings: jobserver.settings(), passes_inherited_fds: true }

  // The runtime keeps a SIGQUIT until our next wait, so the exec would lose it.
  if sockets.until_signal([:quit], 1s, () => {}).1 is some(signal) {
    tasks.quit(ExitStatus.killed(u8(signal.number)).pass_on())
  }

  exec.replace(exec.any_program(words[0], words[1..]), options)
}

fn cannot_start(program: Str, cause: system.FsError) -> Failure {
  match cause {
    :missing => Failure { code: not_found, message: "{program}: command not found" }
    else => Failure { code: cannot_run, message: "{program}: {cause}" }
  }
}

// Starts another copy of this program, which runs on if this one is killed.
pub fn start_own_copy(arguments: [Text], options: exec.Start) -> exec.ChildId {
  match exec.start_detached(exec.any_program("/proc/self/exe", arguments), options) {
    :started(child) => child
    :not_runnable => fail Failure { message: "can't start a copy of this program" }
    :failed(cause) => fail Failure { message: "can't start a copy of this program: {cause}" }
  }
}

// A *tool* is one of the system's small programs. Neither the user's PATH nor any other variable of
// theirs has a say in what it does.
fn tool_options() -> exec.Start {
  exec.Start {
    settings: [exec.unset("*"), exec.EnvVar { name: "PATH", value: "/usr/bin:/bin" }],
    passes_inherited_fds: true,
  }
}

// Returns what the tool prints, or none if it fails.
pub fn ask_tool(tool: Literal, arguments: [Text]) -> Text? {
  result = exec.run(exec.any_program(tool, arguments), tool_options()) catch _ { return none }
  copy try (try result.output_if_ok()).utf8()
}

// Has setsid(1) start this program again in this same process, which keeps its children and its
// descriptors above 2. It only returns if that fails.
pub fn restart_in_own_session(
  own_copy: exec.Child,
  arguments: [Text],
  variable: exec.EnvVar,
) -> Failure {
  // The program is found through a running copy, since its file may have been replaced or removed.
  program: List<Text> = ["/proc/{Exec.pid(own_copy)}/exe"]
  var options = tool_options()
  options.settings.push(variable)
  cause = exec.replace(exec.any_program("setsid", program + arguments), options)
  Failure { message: "can't run setsid: {cause}" }
}

// Waits for the child to end. Returns none if the wait is canceled first.
pub fn wait_for_exit(child: exec.Child) -> ExitStatus? {
  claim if result is some(status) {
    any exec.wait_for_end(waited) returned outcome {
      identical(waited, child) and match status {
        :exited(code) => outcome == :exited(Int(code))
        :killed(signal) => outcome == :killed(Int(signal))
      }
    }
  }

  match exec.wait_for_end(child) {
    :exited(code) => :exited(u8(code))
    :killed(signal) => :killed(u8(signal))
    :timed_out => none
    :gone => panic("a child's exit status is only collected once")
  }
}

// Arranges for this process to end as the command did, and returns the code for main to return. A
// shell stops a script at Ctrl-C only if its child died of the signal, so 128 + N wouldn't do.
pub fn ExitStatus.pass_on(self) -> u8 {
  match self {
    :exited(code) => code
    :killed(number) => {
      if unix.SignalKind.of_number(number) is some(signal) {
        // Our core file would replace the command's.
        _ = ProcessControl.set_resource_limit(:core, 0, 0)
        Signals.exit_with_signal(signal)
      }

      128 + number
    }
  }
}
