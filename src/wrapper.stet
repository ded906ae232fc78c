// What the wrapper does once its turn has come: it has a keeper run the command, and passes
// signals to it.
import exec
import io
import net
import sockets
import tasks
import ./command { Ending, Failure }
import ./descriptors { Handover }
import ./keeper
import ./queue { Place }
import ./relay

// Until this is called, a signal has its usual effect, so it takes a waiter out of the line.
pub fn run(place: Place, words: [Text]) -> Ending {
  sockets.receive_signals(relay.relayed, signals => {
    (child, link) = start_keeper(place, words)
    relay_signals(link, signals) else {
      command.wait_for_ending(child) else panic("nothing cancels this wait")
    }
  })
}

// Reports our signals to the keeper, until it sends the command's ending. Returns none if the link
// closes first, as it does when the keeper ends.
fn relay_signals(link: net.Conn, signals: sockets.SignalQueue) -> Ending? {
  var message = List<u8>()
  loop {
    (outcome, received) = tasks.race(() => Net.read(link, edit message, 2), () => signals.next())
    if Ending.decode(message) is some(ending) { return ending }
    if outcome is :closed | :malformed { return none }

    // If this fails, the keeper has ended, and the next read says so.
    if received is some(signal) { _ = Net.write(link, [u8(signal.number)]) }
  }
}

// Returns the keeper, and our end of its link.
fn start_keeper(place: Place, words: [Text]) -> (exec.ChildId, net.Conn) {
  :ok(ours, theirs) = take Sockets.pair() else fail Failure { message: "can't open a socket" }
  lent = copy_for_child(place.lent)
  kept = copy_for_child(place.kept)
  var handover = Handover.new(), arguments: List<Text> = [keeper.flag]
  for descriptor in [theirs.id(), lent.id(), kept.id()] {
    arguments.push("{handover.add(descriptor)}")
  }

  (command.start_own_copy(arguments + words, handover.start_options()), ours)
}

// The copy shares the file's lock, and writes at its end.
fn copy_for_child(file: io.File) -> net.Conn {
  match Exec.from_file(file.handle, file.size()) {
    :ok(copied) => copied
    :failed(cause) => fail cause
  }
}
