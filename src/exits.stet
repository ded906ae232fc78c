// How a child exited, and how this program does.
import exec
import unix

// The wrapper's own exit codes. Most are those of timeout(1), which few commands use themselves.
pub const cut_short: u8 = 123
pub const gave_up: u8 = 124
pub const wrapper_failed: u8 = 125
pub const cannot_run: u8 = 126
pub const not_found: u8 = 127

// The wrapper has something to report in place of a command's exit status.
pub data Failure { code: u8 = wrapper_failed, message: LogLine }

pub type ExitStatus = exited(u8) | killed(u8)

// Waits for the child to end. Returns none if the wait is canceled first.
pub fn wait_for_exit(child: exec.Child) -> ExitStatus? {
  claim if result is some(status) {
    any exec.wait_for_end(waited) returned outcome {
      identical(waited, child) and match status {
        :exited(code) => outcome == :exited(Int(code))
        :killed(signal) => outcome == :killed(Int(signal))
      }
    }
  }

  match exec.wait_for_end(child) {
    :exited(code) => :exited(u8(code))
    :killed(signal) => :killed(u8(signal))
    :timed_out => none
    :gone => panic("a child's exit status is only collected once")
  }
}

// Arranges for this process to end as the command did, and returns the code for main to return. A
// shell stops a script at Ctrl-C only if its child died of the signal, so 128 + N wouldn't do.
pub fn ExitStatus.pass_on(self) -> u8 {
  match self {
    :exited(code) => code
    :killed(number) => {
      if unix.SignalKind.of_number(number) is some(signal) {
        // Our core file would replace the command's.
        _ = ProcessControl.set_resource_limit(:core, 0, 0)
        Signals.exit_with_signal(signal)
      }

      128 + number
    }
  }
}
