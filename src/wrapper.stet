// What the wrapper does once its turn has come: it has a keeper run the command, and passes
// signals to it.
import exec
import io
import net
import sockets
import tasks
import ./command { Ending, Failure }
import ./descriptors { Handover }
import ./keeper
import ./line { Ticket }
import ./messages { Cut, Report, report_size }
import ./queue { Place }
import ./relay
import ./terms { Terms }

// What the helpers have said. It only has a cut if that came before the command had ended.
data Heard { reports: List<Report> = [], cut: Cut? = none }

// Until this is called, a signal has its usual effect, so it takes a waiter out of the line.
pub fn run(place: Place, words: [Text], terms: Terms) -> Ending {
  // Apart from asking about descriptors, it starts one process, with both of this place's locks.
  claim never uses Exec.spawn except [command.start_own_copy, descriptors.is_null]
  claim command.start_own_copy.calls.size <= 1
  claim before command.start_own_copy(_, options) {
    hands_over(options, place.lent) and hands_over(options, place.kept)
  }

  // The command can't start while a signal to our group could still kill the backstop.
  claim before messages.send_command(_, _) { messages.receive_ready returned true }

  sockets.receive_signals(relay.relayed, signals => {
    (backstop, link) = start_backstop(place, terms)
    var heard = Heard {}
    if messages.receive_ready(link, backstop) {
      messages.send_command(link, words)
      heard = relay_signals(link, signals)
    }

    // The first report is the keeper's, unless that was killed before the command ended.
    Heard { reports, cut } = heard
    if cut is none and reports.any(report => report.is_staying) { return reports[0].ending }
    backstop_ending = command.wait_for_ending(backstop) else panic("nothing cancels this wait")
    if cut is some(cause) { fail cut_off(place.ticket, cause) }
    reports.first()?.ending else backstop_ending
  })
}

fn cut_off(ticket: Ticket, cut: Cut) -> Failure {
  Failure { code: cut.code, message: "ticket {ticket.number} {cut.words}" }
}

spec fn hands_over(options: exec.Start, file: io.File) -> Bool {
  any Exec.from_file(handle, _) returned :ok(copied) {
    identical(handle, file.handle)
      and any passed in options.extra_fds { identical(passed, copied.id()) }
  }
}

// Sends our signals to the keeper, and returns what comes back. It stops when the keeper and the
// backstop have both ended, or if there's no cut, when a report says that its sender is staying on.
fn relay_signals(link: net.Conn, signals: sockets.SignalQueue) -> Heard {
  var heard = Heard {}, message = List<u8>()
  loop {
    missing = report_size - message.size
    (outcome, received) =
      tasks.race(() => Net.read(link, edit message, missing), () => signals.next())
    if Report.decode(message) is some(report) {
      heard.reports.push(report)
      message.clear()
      if report.is_staying and heard.cut is none { return heard }
    }

    if Cut.decode(message) is some(cut) {
      message.clear()
      if heard == Heard {} { heard.cut = cut }
    }

    if outcome is :closed | :malformed { return heard }

    if received is some(signal) { send(link, u8(signal.number)) }
    if message == messages.catch_up {
      message.clear()
      while signals.next(0s) is some(signal) { send(link, u8(signal.number)) }
      send(link, messages.caught_up)
    }
  }
}

// If this fails, the keeper and the backstop have ended, and the next read says so.
fn send(link: net.Conn, byte: u8) { _ = Net.write(link, [byte]) }

// Returns the backstop, which starts the keeper, and our end of the link.
fn start_backstop(place: Place, terms: Terms) -> (exec.ChildId, net.Conn) {
  :ok(ours, theirs) = take Sockets.pair() else fail Failure { message: "can't open a socket" }
  lent = copy_for_child(place.lent)
  kept = copy_for_child(place.kept)
  (handover, layout) = Handover.for_helpers(theirs.id(), lent.id(), kept.id())
  flag: List<Text> = [keeper.backstop_flag, terms.argument()]
  (command.start_own_copy(flag + layout.arguments(), handover.helper_options(layout)), ours)
}

// The copy shares the file's lock, and writes at its end.
fn copy_for_child(file: io.File) -> net.Conn {
  match Exec.from_file(file.handle, file.size()) {
    :ok(copied) => copied
    :failed(cause) => fail cause
  }
}
