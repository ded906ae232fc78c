// A job's command starts with no signal blocked, and with SIGPIPE, SIGXFSZ and SIGCHLD at their
// defaults. The runtime only does that for a child, so a step has env(1) do it.
import codec
import io
import unix { SignalKind }

const never_ignored: List<Int> = [
  SignalKind.pipe.number,
  SignalKind.xfsz.number,
  SignalKind.chld.number,
]

// Returns env's options. They're always needed, since the runtime blocks signals for itself, which
// hides those that our caller had blocked.
pub fn options_to_reset() -> List<Text>? {
  status = io.read("/proc/{Process.pid()}/status") catch _ { return none }
  still_ignored = (try parse_ignored(status)).filter(number => not never_ignored.has(number))
  listed = still_ignored.map(number => "{number}").join(",")
  ["--default-signal", "--ignore-signal={listed}", "--"]
}

// Signals 32 and 33 are the C library's own, and env rejects them.
fn parse_ignored(status: [u8]) -> List<Int>? {
  (_, rest) = status.cut_bytes("\nSigIgn:")
  digits = try (try rest).words().first()
  mask = try (try codec.from_hex(digits)).be64(0)
  var numbers = List<Int>()
  for number in 1..=64 {
    if number is not 32 | 33 and (mask >> (number - 1)) & 1 == 1 { numbers.push(number) }
  }

  numbers
}

expect parse_ignored("Name:\tturns\nSigIgn:\t8000000180004001\n") == [1, 15, 64]
