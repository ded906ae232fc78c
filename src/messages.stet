// The *link* is a socket with the wrapper at one end, and its backstop and keeper at the other.
// Once the backstop says that it's ready, the wrapper sends the command down it, and then signals
// (see relay.stet). Each of the others sends back one report, and before that the keeper may ask
// the wrapper to catch up. Whichever of them ends the job sends a cut.
import bytes
import exec
import net
import tasks
import ./command { Ending }

pub const report_size = 3

// The keeper sends this in place of a report. The wrapper then passes on every signal that it has
// had so far, followed by `caught_up`, which is no signal's number.
pub const catch_up: [u8; 3] = ['?', 0, 0]
pub const caught_up: u8 = 0

// A wrapper that's waiting for what its command left behind sends this in place of SIGTERM's
// number.
pub const terminate_leftovers: u8 = 255

claim Report.decode(catch_up) is none

// How the sender's child ended, and whether the sender stays on for processes that it left behind.
pub data Report { ending: Ending, is_staying: Bool }

pub fn Report.encode(self) -> [u8; 3] {
  claim Report.decode(result) == self

  [kind, number] = @ending.encode()
  [kind, number, if @is_staying { 1 } else { 0 }]
}

pub fn Report.decode(message: [u8]) -> Report? {
  if message.size != report_size { return none }
  Report { ending: try Ending.decode(message[..2]), is_staying: message[2] == 1 }
}

// The job is being ended. This is sent before any signal that could end the command, so a report
// that comes ahead of it is of a command that ended by itself.
pub table Cut  | code: u8          | words: LogLine {
  at_limit     | command.cut_short | "reached its limit"
  stopped      | command.cut_short | "was stopped"
  before_start | command.gave_up   | "was stopped"
}

fn Cut.encode(self) -> [u8; 3] {
  claim Cut.decode(result) == self and Report.decode(result) is none

  ['c', u8(Int(self)), 0]
}

pub fn Cut.decode(message: [u8]) -> Cut? {
  ['c', position, 0] = message else return none
  Cut.all.get(position)
}

pub fn send_cut(link: net.ConnId, cut: Cut) {
  _ = Net.write(link, cut.encode())  // The wrapper may be gone.
}

// The backstop has left the wrapper's process group, and will adopt what the keeper leaves.
pub fn send_ready(link: net.ConnId) { _ = Net.write(link, ['r']) }  // The wrapper may be gone.

// Returns false if the backstop ends first. The link doesn't close then, since the keeper has it.
pub fn receive_ready(link: net.Conn, backstop: exec.ChildId) -> Bool {
  var received = List<u8>()
  _ = tasks.race(() => Net.read(link, edit received, 1), () => Exec.wait_without_reaping(backstop))
  not received.is_empty()
}

// The command isn't among the arguments of the backstop and the keeper, or `pkill -f update.py`
// would kill them along with it, and leave nobody to hold the turn for its children.
pub fn send_command(link: net.Conn, words: List<Text>) {
  encoded = bytes.encode(words)
  var message = List<u8>()
  message.put_be32(u32(encoded.size))
  message.extend(encoded)

  // A write gives up after 30 s by default, and the job may be suspended for longer.
  outcome = tasks.idle_write_timeout(forever, () => Net.write(link, message))
  if outcome is not :sent { Net.shutdown(link) }  // The keeper mustn't wait for the rest.
}

// Returns none if the wrapper was killed before it had sent all of it.
pub fn receive_command(link: net.ConnId) -> List<Text>? {
  size = try (try read_exactly(link, 4)).be32(0)
  words = try bytes.try_decode<List<Text>>(try read_exactly(link, size))
  if words.is_empty() { none } else { words }
}

fn read_exactly(link: net.ConnId, size: Int) -> List<u8>? {
  var received = List<u8>()
  while received.size < size {
    missing = size - received.size
    if Net.read(link, edit received, missing) is not :ok(_) { return none }
  }

  received
}
