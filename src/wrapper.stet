// What the wrapper does once its turn has come: it has a keeper run the command, and passes
// signals to it.
import exec
import io
import net
import sockets
import tasks
import ./descriptors { Handover }
import ./exits { ExitStatus, Failure }
import ./jobserver
import ./line { Ticket }
import ./messages { Cut, Report, ToWrapper, send_to_helper }
import ./own_calls { Orders, OwnCall }
import ./queue { Place }
import ./relay
import ./terms { Terms }

// What the helpers have said. It only has a cut if that came before the command had ended.
data Heard { reports: List<Report> = [], cut: Cut? = none, failure: Failure? = none }

// The wrapper only waits for what its command has left behind if the command was cut short.
fn Heard.lets_wrapper_leave(self) -> Bool {
  @cut is none and @reports.any(report => report.is_staying)
}

// Decides how the wrapper exits. The backstop's status is none if the wrapper didn't wait for it.
fn Heard.outcome(self, ticket: Ticket, backstop: ExitStatus?) -> ExitStatus {
  if @cut is some(cut) { fail cut_off(ticket, cut) }
  if @failure is some(failure) { fail failure }

  // With very few descriptors allowed, a helper may not even get the link.
  if @reports.size < 2 and backstop == :exited(exits.wrapper_failed) {
    fail Failure { message: "can't start: a helper didn't get its descriptors" }
  }

  // The first report is the keeper's, unless that was killed before the command ended.
  @reports.first()?.status else backstop else panic("the wrapper only leaves early after a report")
}

// Until this is called, a signal has its usual effect, so it takes a waiter out of the line.
pub fn run(take place: Place, words: [Text], terms: Terms) -> ExitStatus {
  // Apart from asking about descriptors, it starts one process, with both of this place's locks.
  claim never uses Exec.spawn except [own_calls.start, descriptors.is_null]
  claim own_calls.start.calls.size <= 1
  claim before own_calls.start(_, options) {
    hands_over(options, place.lent) and hands_over(options, place.kept)
  }

  // The command can't start while a signal to our group could still kill the backstop.
  claim before messages.send_command(_, _) { messages.receive_first returned some(:ready) }

  var unused: Place? = place  // A closure can't take what it captures.
  sockets.receive_signals(relay.relayed, signals => {
    run_with_signals(unused.take() else panic("this is only called once"), words, terms, signals)
  })
}

fn run_with_signals(
  take place: Place,
  words: [Text],
  terms: Terms,
  signals: sockets.SignalQueue,
) -> ExitStatus {
  ticket = place.ticket
  (backstop, link, handover) = start_backstop(place, terms)
  var heard = Heard {}, message = messages.receive_first(link, backstop)
  if message is some(:ready) {
    messages.send_command(link, with_warnings(handover.lost, words))
    message = relay_until_report(link, signals, edit heard)
  }

  // The command has ended or will never start, and a backstop with a limit waits for us to let go.
  _ = take place

  while message is some(:report(report)) {
    heard.reports.push(report)
    if heard.lets_wrapper_leave() { return heard.outcome(ticket, none) }
    message = relay_until_report(link, signals, edit heard)
  }

  if message is some(:failed) { heard.failure = messages.receive_failure(link) }
  heard.outcome(ticket, exits.wait_for_exit(backstop) else panic("nothing cancels this wait"))
}

pub fn cut_off(ticket: Ticket, cut: Cut) -> Failure {
  Failure { code: cut.code, message: "ticket {ticket.number} {cut.words}" }
}

spec fn hands_over(options: exec.Start, file: io.File) -> Bool {
  any Exec.from_file(handle, _) returned :ok(copied) {
    identical(handle, file.handle)
      and any passed in options.extra_fds { identical(passed, copied.id()) }
  }
}

// Sends our signals to the keeper until a helper reports or fails, and returns that message.
// Returns none once the keeper and the backstop have both ended.
fn relay_until_report(
  link: net.Conn,
  signals: sockets.SignalQueue,
  edit heard: Heard,
) -> ToWrapper? {
  var received = List<u8>()
  loop {
    missing = messages.to_wrapper_size - received.size
    (outcome, caught) =
      tasks.race(() => Net.read(link, edit received, missing), () => signals.next())
    message = ToWrapper.decode(received)
    if message is some(:report(_) | :failed) or outcome is :closed | :malformed { return message }

    if caught is some(signal) {
      is_for_leftovers = signal is :term and not heard.reports.is_empty()
      send_to_helper(link, if is_for_leftovers { :terminate_leftovers } else { :signal(signal) })
    }

    if message is some(:cut(cut)) and heard.cut is none and heard.reports.is_empty() {
      heard.cut = cut
    }

    if message is some(:catch_up) {
      while signals.next(0s) is some(signal) { send_to_helper(link, :signal(signal)) }
      send_to_helper(link, :caught_up)
    }

    if message is not none { received.clear() }
  }
}

// Returns the backstop, which starts the keeper, our end of the link, and what was handed over.
fn start_backstop(place: Place, terms: Terms) -> (exec.ChildId, net.Conn, Handover) {
  :ok(ours, theirs) = take Sockets.pair() else fail Failure { message: "can't open a socket" }
  lent = copy_for_child(place.lent)
  kept = copy_for_child(place.kept)
  (handover, layout) = Handover.for_helpers(theirs.id(), lent.id(), kept.id())
  options = exec.Start { ..handover.start_options(), settings: jobserver.settings() }
  (own_calls.start(:helper(:backstop, Orders { terms, layout }), options), ours, handover)
}

// Returns what the keeper is to start. If there's a warning to give, that's a copy of this program,
// which gives it and then becomes the command. So if it's stuck, it can be ended like the command.
fn with_warnings(lost: List<Int>, words: [Text]) -> List<Text> {
  if lost.is_empty() { return words }

  program: List<Text> = [own_calls.own_program]
  program + OwnCall.warn(lost, words).arguments()
}

// The copy shares the file's lock, and writes at its end.
fn copy_for_child(file: io.File) -> net.Conn {
  match Exec.from_file(file.handle, file.size()) {
    :ok(copied) => copied
    :failed(cause) => fail cause
  }
}
