// The *link* is a socket with the wrapper at one end, and its backstop and keeper at the other.
// The wrapper sends signals down it (see relay.stet), and each of the others sends back one report.
import ./command { Ending }

pub const report_size = 3

// How the sender's child ended, and whether the sender stays on for processes that it left behind.
pub data Report { ending: Ending, is_staying: Bool }

pub fn Report.encode(self) -> [u8; 3] {
  claim Report.decode(result) == self

  [kind, number] = @ending.encode()
  [kind, number, if @is_staying { 1 } else { 0 }]
}

pub fn Report.decode(message: [u8]) -> Report? {
  if message.size != report_size { return none }
  Report { ending: try Ending.decode(message[..2]), is_staying: message[2] == 1 }
}
