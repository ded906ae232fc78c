// What the wrapper does once its turn has come: it has a keeper run the command, and passes
// signals to it.
import exec
import io
import net
import sockets
import tasks
import ./descriptors { Handover }
import ./exits { ExitStatus, Failure }
import ./jobserver
import ./line { Ticket }
import ./messages { Cut, Report, ToWrapper, send_to_helper }
import ./own_calls { Orders, OwnCall }
import ./queue { Place }
import ./relay
import ./terms { Terms }

// What the helpers have said. It only has a cut if that came before the command had ended.
data Heard { reports: List<Report> = [], cut: Cut? = none, has_failed: Bool = false }

// The wrapper only waits for what its command has left behind if the command was cut short.
fn Heard.lets_wrapper_leave(self) -> Bool {
  @cut is none and @reports.any(report => report.is_staying)
}

// Until this is called, a signal has its usual effect, so it takes a waiter out of the line.
pub fn run(take place: Place, words: [Text], terms: Terms) -> ExitStatus {
  // Apart from asking about descriptors, it starts one process, with both of this place's locks.
  claim never uses Exec.spawn except [own_calls.start, descriptors.is_null]
  claim own_calls.start.calls.size <= 1
  claim before own_calls.start(_, options) {
    hands_over(options, place.lent) and hands_over(options, place.kept)
  }

  // The command can't start while a signal to our group could still kill the backstop.
  claim before messages.send_command(_, _) { messages.receive_ready returned :ready }

  ticket = place.ticket
  var held: List<Place> = [place]
  sockets.receive_signals(relay.relayed, signals => {
    (backstop, link, handover) = start_backstop(held[0], terms)
    readiness = messages.receive_ready(link, backstop)
    var heard = Heard { has_failed: readiness is :failed }
    if readiness is :ready {
      messages.send_command(link, with_warnings(handover.lost, words))
      while relay_until_report(link, signals, edit heard) and not heard.lets_wrapper_leave() {
        held.clear()  // The command has ended, and a backstop with a limit waits for us to let go.
      }
    }

    // The first report is the keeper's, unless that was killed before the command ended.
    if heard.lets_wrapper_leave() { return heard.reports[0].status }

    if heard.has_failed { held.clear() }
    failure = if heard.has_failed { messages.receive_failure(link) } else { none }
    backstop_status = exits.wait_for_exit(backstop) else panic("nothing cancels this wait")
    if heard.cut is some(cut) { fail cut_off(ticket, cut) }
    if failure is some(told) { fail told }

    // With very few descriptors allowed, a helper may not even get the link.
    if heard.reports.size < 2 and backstop_status == :exited(exits.wrapper_failed) {
      fail Failure { message: "can't start: a helper didn't get its descriptors" }
    }

    heard.reports.first()?.status else backstop_status
  })
}

pub fn cut_off(ticket: Ticket, cut: Cut) -> Failure {
  Failure { code: cut.code, message: "ticket {ticket.number} {cut.words}" }
}

spec fn hands_over(options: exec.Start, file: io.File) -> Bool {
  any Exec.from_file(handle, _) returned :ok(copied) {
    identical(handle, file.handle)
      and any passed in options.extra_fds { identical(passed, copied.id()) }
  }
}

// Sends our signals to the keeper until the next report comes. Returns false if none does, since
// a helper has failed, or the keeper and the backstop have both ended.
fn relay_until_report(link: net.Conn, signals: sockets.SignalQueue, edit heard: Heard) -> Bool {
  var received = List<u8>()
  loop {
    missing = messages.to_wrapper_size - received.size
    (outcome, caught) =
      tasks.race(() => Net.read(link, edit received, missing), () => signals.next())
    message = ToWrapper.decode(received)
    if message is not none { received.clear() }
    if message is some(:report(report)) {
      heard.reports.push(report)
      return true
    }

    if message is some(:cut(cut)) and heard == Heard {} { heard.cut = cut }

    heard.has_failed = message == :failed
    if heard.has_failed or outcome is :closed | :malformed { return false }

    if caught is some(signal) {
      is_for_leftovers = signal is :term and not heard.reports.is_empty()
      send_to_helper(link, if is_for_leftovers { :terminate_leftovers } else { :signal(signal) })
    }

    if message == :catch_up {
      while signals.next(0s) is some(signal) { send_to_helper(link, :signal(signal)) }
      send_to_helper(link, :caught_up)
    }
  }
}

// Returns the backstop, which starts the keeper, our end of the link, and what was handed over.
fn start_backstop(place: Place, terms: Terms) -> (exec.ChildId, net.Conn, Handover) {
  :ok(ours, theirs) = take Sockets.pair() else fail Failure { message: "can't open a socket" }
  lent = copy_for_child(place.lent)
  kept = copy_for_child(place.kept)
  (handover, layout) = Handover.for_helpers(theirs.id(), lent.id(), kept.id())
  options = exec.Start { ..handover.start_options(), settings: jobserver.settings() }
  (own_calls.start(:helper(:backstop, Orders { terms, layout }), options), ours, handover)
}

// Returns what the keeper is to start. If there's a warning to give, that's a copy of this program,
// which gives it and then becomes the command. So if it's stuck, it can be ended like the command.
fn with_warnings(lost: List<Int>, words: [Text]) -> List<Text> {
  if lost.is_empty() { return words }

  program: List<Text> = [own_calls.own_program]
  program + OwnCall.warn(lost, words).arguments()
}

// The copy shares the file's lock, and writes at its end.
fn copy_for_child(file: io.File) -> net.Conn {
  match Exec.from_file(file.handle, file.size()) {
    :ok(copied) => copied
    :failed(cause) => fail cause
  }
}
