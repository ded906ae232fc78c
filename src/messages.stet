// The *link* is a socket with the wrapper at one end, and its backstop and keeper at the other.
// Once the backstop says that it's ready, the wrapper sends the command down it, and then signals
// (see relay.stet). Each of the others sends back one report, and before that the keeper may ask
// the wrapper to catch up. Whichever of them ends the job sends a cut, and one that can't start it
// sends its failure.
import bytes
import exec
import net
import system
import tasks
import ./exits { ExitStatus, Failure }

pub const report_size = 3

// The keeper sends this in place of a report. The wrapper then passes on every signal that it has
// had so far, followed by `caught_up`, which is no signal's number.
pub const catch_up: [u8; 3] = ['?', 0, 0]
pub const caught_up: u8 = 0

// A wrapper that's waiting for what its command left behind sends this in place of SIGTERM's
// number.
pub const terminate_leftovers: u8 = 255

const ready: [u8; 3] = ['r', 0, 0]

// This is followed by a failure's code, its message and a NUL.
pub const failed: [u8; 3] = ['f', 0, 0]

claim Report.decode(catch_up) is none and Report.decode(failed) is none

// How the sender's child ended, and whether the sender stays on for processes that it left behind.
pub data Report { status: ExitStatus, is_staying: Bool }

pub fn Report.encode(self) -> [u8; 3] {
  claim Report.decode(result) == self

  is_staying: u8 = if @is_staying { 1 } else { 0 }
  match @status {
    :exited(code) => ['e', code, is_staying]
    :killed(signal) => ['k', signal, is_staying]
  }
}

pub fn Report.decode(message: [u8]) -> Report? {
  match message {
    ['e', code, is_staying] => Report { status: :exited(code), is_staying: is_staying == 1 }
    ['k', signal, is_staying] => Report { status: :killed(signal), is_staying: is_staying == 1 }
    else => none
  }
}

// The job is being ended. This is sent before any signal that could end the command, so a report
// that comes ahead of it is of a command that ended by itself.
pub table Cut  | code: u8        | words: LogLine {
  at_limit     | exits.cut_short | "reached its limit"
  stopped      | exits.cut_short | "was stopped"
  before_start | exits.gave_up   | "was stopped"
}

fn Cut.encode(self) -> [u8; 3] {
  claim Cut.decode(result) == self and Report.decode(result) is none

  ['c', u8(Int(self)), 0]
}

pub fn Cut.decode(message: [u8]) -> Cut? {
  ['c', position, 0] = message else return none
  Cut.all.get(position)
}

pub fn send_cut(link: net.ConnId, cut: Cut) {
  _ = Net.write(link, cut.encode())  // The wrapper may be gone.
}

// The backstop has left the wrapper's process group, and will adopt what the keeper leaves.
pub fn send_ready(link: net.ConnId) { _ = Net.write(link, ready) }  // The wrapper may be gone.

pub type Readiness = ready | failed | gone

// It's :gone if the backstop ends in silence. The link doesn't close then, since the keeper has it.
pub fn receive_ready(link: net.Conn, backstop: exec.ChildId) -> Readiness {
  var received = List<u8>()
  _ = tasks.race(
    () => Net.read(link, edit received, report_size),
    () => Exec.wait_without_reaping(backstop),
  )

  if received.is_empty() { _ = Net.read_some(link, edit received, report_size) }
  if received == ready { :ready } else if received == failed { :failed } else { :gone }
}

pub fn send_failure(link: net.ConnId, failure: Failure) {
  message = concat([failed, [failure.code], "{failure.message}", [0]])
  _ = Net.write(link, message)  // The wrapper may be gone.
}

// Reads what follows `failed`, and waits until both helpers have left.
pub fn receive_failure(link: net.Conn) -> Failure? {
  Net.shutdown(link)  // The keeper mustn't wait for the command.
  var received = List<u8>()
  while Net.read(link, edit received, 4096) is :ok(_) {}

  code = try received.first()
  (message, _) = received[1..].cut(0)
  Failure { code, message: system.unquoted_line(message.utf8_lossy()) }
}

// The command isn't among the arguments of the backstop and the keeper, or `pkill -f update.py`
// would kill them along with it, and leave nobody to hold the turn for its children.
pub fn send_command(link: net.Conn, words: List<Text>) {
  encoded = bytes.encode(words)
  var message = List<u8>()
  message.put_be32(u32(encoded.size))
  message.extend(encoded)

  // A write gives up after 30 s by default, and the job may be suspended for longer.
  outcome = tasks.idle_write_timeout(forever, () => Net.write(link, message))
  if outcome is not :sent { Net.shutdown(link) }  // The keeper mustn't wait for the rest.
}

// Returns none if the wrapper was killed before it had sent all of it.
pub fn receive_command(link: net.ConnId) -> List<Text>? {
  size = try (try read_exactly(link, 4)).be32(0)
  words = try bytes.try_decode<List<Text>>(try read_exactly(link, size))
  if words.is_empty() { none } else { words }
}

fn read_exactly(link: net.ConnId, size: Int) -> List<u8>? {
  var received = List<u8>()
  while received.size < size {
    missing = size - received.size
    if Net.read(link, edit received, missing) is not :ok(_) { return none }
  }

  received
}
