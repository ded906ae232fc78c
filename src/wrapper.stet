// What the wrapper does once its turn has come: it has a keeper run the command, and waits.
import exec
import net
import sockets
import ./command { Ending, Failure }
import ./descriptors { Handover }
import ./keeper
import ./queue { Place }

pub fn run(place: Place, words: [Text]) -> Ending {
  (child, link) = start_keeper(place, words)

  // The link closes when the keeper ends.
  var message = List<u8>()
  while Net.read(link, edit message, 2) is :ok(_) {
    if Ending.decode(message) is some(ending) { return ending }
  }

  command.wait_for_ending(child) else panic("nothing cancels this wait")
}

// Returns the keeper, and our end of its link.
fn start_keeper(place: Place, words: [Text]) -> (exec.ChildId, net.Conn) {
  :ok(ours, theirs) = take Sockets.pair() else fail Failure { message: "can't open a socket" }
  ticket = match Exec.from_file(place.file.handle, place.file.size()) {
    :ok(copied) => copied
    :failed(cause) => fail cause
  }

  var handover = Handover.new()
  link_number = handover.add(theirs.id())
  ticket_number = handover.add(ticket.id())
  arguments: List<Text> = [keeper.flag, "{link_number}", "{ticket_number}"]
  (command.start_own_copy(arguments + words, handover.start_options()), ours)
}
