// The *link* is a socket with the wrapper at one end, and its backstop and keeper at the other.
// Once the backstop says that it's ready, the wrapper sends the command down it, and then signals
// (see relay.stet). Each helper sends back one report, unless it fails.
import bytes
import exec
import net
import system
import tasks
import unix { SignalKind }
import ./exits { ExitStatus, Failure }

pub type ToWrapper =
  | ready           // the backstop has left the wrapper's group, and adopts what the keeper leaves
  | catch_up        // the keeper wants every signal that the wrapper has had so far
  | cut(Cut)        // the sender is ending the job
  | report(Report)  // the sender's child has exited
  | failed          // the sender can't start the job, and its failure follows

// How the sender's child exited, and whether the sender stays on for processes that it left behind.
pub data Report { status: ExitStatus, is_staying: Bool }

// A cut is sent before any signal that could end the command, so a report that comes ahead of it is
// of a command that ended by itself.
pub table Cut  | code: u8        | words: LogLine {
  at_limit     | exits.cut_short | "reached its limit"
  stopped      | exits.cut_short | "was stopped"
  before_start | exits.gave_up   | "was stopped"
}

pub const to_wrapper_size = 3

fn ToWrapper.encode(self) -> [u8; to_wrapper_size] {
  claim ToWrapper.decode(result) == self

  match self {
    :ready => ['r', 0, 0]
    :catch_up => ['?', 0, 0]
    :cut(cut) => ['c', u8(Int(cut)), 0]
    :report(Report { status, is_staying }) => {
      staying: u8 = if is_staying { 1 } else { 0 }
      match status {
        :exited(code) => ['e', code, staying]
        :killed(signal) => ['k', signal, staying]
      }
    }
    :failed => ['f', 0, 0]
  }
}

// Returns none until all of it has come.
pub fn ToWrapper.decode(received: [u8]) -> ToWrapper? {
  match received {
    ['r', 0, 0] => :ready
    ['?', 0, 0] => :catch_up
    ['c', position, 0] => :cut(try Cut.all.get(position))
    ['e', code, staying] => :report(Report { status: :exited(code), is_staying: staying == 1 })
    ['k', signal, staying] => :report(Report { status: :killed(signal), is_staying: staying == 1 })
    ['f', 0, 0] => :failed
    else => none
  }
}

// The wrapper may be gone, so a failure is ignored.
fn send(link: net.ConnId, message: ToWrapper) { _ = Net.write(link, message.encode()) }

pub fn send_ready(link: net.ConnId) { send(link, :ready) }
pub fn send_catch_up(link: net.ConnId) { send(link, :catch_up) }
pub fn send_cut(link: net.ConnId, cut: Cut) { send(link, :cut(cut)) }
pub fn send_report(link: net.ConnId, report: Report) { send(link, :report(report)) }

// What the wrapper sends after the command, in one byte each.
pub type ToHelper =
  | signal(SignalKind)   // the wrapper has had this signal
  | caught_up            // it has answered a `catch_up`
  | terminate_leftovers  // it has had a SIGTERM while it waits for what its command left behind

fn ToHelper.encode(self) -> u8 {
  match self {
    :signal(signal) => u8(signal.number)
    :caught_up => 0
    :terminate_leftovers => 255
  }
}

pub fn ToHelper.decode(byte: u8) -> ToHelper? {
  match byte {
    0 => :caught_up
    255 => :terminate_leftovers
    else => :signal(try SignalKind.of_number(byte))
  }
}

test "a message to a helper reads back" (message: ToHelper) {
  expect ToHelper.decode(message.encode()) == message
}

// If this fails, the keeper and the backstop have ended, and the next read says so.
pub fn send_to_helper(link: net.Conn, message: ToHelper) { _ = Net.write(link, [message.encode()]) }

// Returns `ready` or `failed`, or none if the backstop ends in silence. The link doesn't close
// then, since the keeper has it.
pub fn receive_first(link: net.Conn, backstop: exec.ChildId) -> ToWrapper? {
  var received = List<u8>()
  _ = tasks.race(
    () => Net.read(link, edit received, to_wrapper_size),
    () => Exec.wait_without_reaping(backstop),
  )

  if received.is_empty() { _ = Net.read_some(link, edit received, to_wrapper_size) }
  ToWrapper.decode(received)
}

// It's written all at once, so that the other helper's message can't come in the middle.
pub fn send_failure(link: net.ConnId, failure: Failure) {
  message = concat([ToWrapper.failed.encode(), [failure.code], "{failure.message}", [0]])
  _ = Net.write(link, message)  // The wrapper may be gone.
}

// Reads what follows `failed`, and waits until both helpers have left.
pub fn receive_failure(link: net.Conn) -> Failure? {
  Net.shutdown(link)  // The keeper mustn't wait for the command.
  var received = List<u8>()
  while Net.read(link, edit received, 4096) is :ok(_) {}

  code = try received.first()
  (message, _) = received[1..].cut(0)
  Failure { code, message: system.unquoted_line(message.utf8_lossy()) }
}

// The command isn't among the arguments of the backstop and the keeper, or `pkill -f update.py`
// would kill them along with it, and leave nobody to hold the turn for its children.
pub fn send_command(link: net.Conn, words: List<Text>) {
  encoded = bytes.encode(words)
  var message = List<u8>()
  message.put_be32(u32(encoded.size))
  message.extend(encoded)

  // A write gives up after 30 s by default, and the job may be suspended for longer.
  outcome = tasks.idle_write_timeout(forever, () => Net.write(link, message))
  if outcome is not :sent { Net.shutdown(link) }  // The keeper mustn't wait for the rest.
}

// Returns none if the wrapper was killed before it had sent all of it.
pub fn receive_command(link: net.ConnId) -> List<Text>? {
  size = try (try read_exactly(link, 4)).be32(0)
  words = try bytes.try_decode<List<Text>>(try read_exactly(link, size))
  if words.is_empty() { none } else { words }
}

fn read_exactly(link: net.ConnId, size: Int) -> List<u8>? {
  var received = List<u8>()
  while received.size < size {
    missing = size - received.size
    if Net.read(link, edit received, missing) is not :ok(_) { return none }
  }

  received
}
