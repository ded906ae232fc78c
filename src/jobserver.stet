// make's *jobserver* is a pipe, whose two descriptors are named in MAKEFLAGS. make closes them for
// an ordinary recipe, but leaves the variable. A make below it takes them for the pipe if both are
// open, and a job's command may have the ticket there.
import exec
import io
import unix
import ./descriptors { never_both_reopened }

// This is how make 4.4 itself says that the jobserver is closed.
const no_descriptors = "-2,-2"

const close_on_exec = 0o2000000

// Returns a new MAKEFLAGS if the caller's names a closed jobserver, which the ticket might reopen.
// A step gets it too, so that its variables are a job's.
pub fn settings() -> List<exec.EnvVar> {
  flags = Text("{Env.get("MAKEFLAGS") else return []}")
  marked = mark_if_closed(flags, number => is_inherited(number))
  if marked == flags { [] } else { [exec.any_env("MAKEFLAGS", marked)] }
}

fn mark_if_closed(flags: Str, is_open: fn(Int) -> Bool) -> Text {
  var words = flags.split(' ').map(word => Text(word))
  for edit word in words {
    if word == "--" { break }  // The rest are make's variables.

    (option, some(value)) = word.cut('=') else continue
    if option != "--jobserver-auth" and option != "--jobserver-fds" { continue }
    [some(reads), some(writes)] = value.split(',').map(part => part.parse_digits(10)) else continue
    closed = [reads, writes].filter(number => not is_open(number))
    if not closed.is_empty() and closed != never_both_reopened {
      word = "{option}={no_descriptors}"
    }
  }

  words.join(" ")
}

// The runtime's own descriptors may be at the numbers that the caller left closed.
fn is_inherited(number: Int) -> Bool {
  details = io.read("/proc/{Process.pid()}/fdinfo/{number}") catch _ { return false }
  (_, rest) = details.cut_bytes("\nflags:")
  rest?.words().first()?.parse_digits(8) is some(flags) and flags & close_on_exec == 0
}

test "only a closed jobserver that the ticket might reopen is marked" {
  option = each("--jobserver-auth", "--jobserver-fds")
  (given, expected) = each(
    ("3,4", "3,4"),
    ("4,5", "-2,-2"),
    ("3,6", "-2,-2"),
    ("6,7", "6,7"),
    ("-2,-2", "-2,-2"),
    ("fifo:/tmp/a,4,5", "fifo:/tmp/a,4,5"),
  )

  rest = "-- zoom=a\\ {option}=4,5"
  marked = mark_if_closed(" -j2 {option}={given} {rest}", number => number >= 6)
  expect marked == " -j2 {option}={expected} {rest}"
}
