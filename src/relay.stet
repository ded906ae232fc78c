// The keeper's half of passing signals along. The wrapper tells it of each one by the link.
//
// The wrapper, the keeper and the command share a process group, so Ctrl-C reaches all three. Many
// programs take a second one as "stop without cleaning up", so that one mustn't be passed on. The
// wrapper can't tell it from a `kill -INT` of its own process, but the keeper can: it got it too.
// If the wrapper turns out not to have had it, it wasn't sent to the group, and is forgotten.
import exec
import net
import sockets
import tasks
import unix { SignalKind }
import ./messages { ToHelper }

// Job control isn't passed along, since the shell stops and continues the whole group.
pub const relayed: List<SignalKind> =
  SignalKind.all.filter(signal => signal.can_be_received and signal is not :chld | :tstp | :cont)

pub type Relay {
  link: net.ConnId?,                       // none once the wrapper is gone
  sent_to_group: Set<SignalKind> = Set(),  // we've had these, and expect the wrapper to report them
  is_wrapper_catching_up: Bool = false,
  noted_meanwhile: Set<SignalKind> = Set(),  // those that came after it was asked to
}

// Call this just after the command has started. It wasn't there for any signal that came earlier,
// so those are forgotten here, and passed on when the wrapper reports them.
pub fn Relay.new(link: net.ConnId, signals: sockets.SignalQueue) -> Relay {
  while signals.next(0s) is not none {}
  Relay { link }
}

// Waits for a signal or for word from the wrapper, and acts on it.
pub fn Relay.handle_next(edit self, child: exec.Child, signals: sockets.SignalQueue) {
  link = @link else {
    if signals.next() is some(:term) { _ = Exec.signal(child, :term, false) }
    return
  }

  var bytes = List<u8>()
  (outcome, first) = tasks.race(() => Net.read(link, edit bytes, 64), () => signals.next())
  if outcome is :closed | :malformed { @link = none }

  // Our own copy of a signal has to be noted before the wrapper's report of it.
  var received = first else signals.next(0s)
  while received is some(signal) {
    // Only a terminal's signals are noted. A SIGTERM that we get too may come from a kill by name,
    // which misses the command.
    if signal is :int | :quit | :winch {
      @sent_to_group.add(signal)
      @noted_meanwhile.add(signal)
    }

    if signal is :term and @link is none { _ = Exec.signal(child, :term, false) }
    received = signals.next(0s)
  }

  for message in bytes.filter_map(ToHelper.decode) {
    match message {
      :signal(signal) => @pass_on(signal, child)
      :caught_up => {
        @sent_to_group = @sent_to_group.intersection(@noted_meanwhile)
        @is_wrapper_catching_up = false
      }
      :terminate_leftovers => {}  // It's only sent once the command has ended.
    }
  }

  // It's only asked once at a time, so a suspended wrapper can't make the link fill up.
  if not @sent_to_group.is_empty() and not @is_wrapper_catching_up {
    messages.send_catch_up(link)
    @is_wrapper_catching_up = true
    @noted_meanwhile.clear()
  }
}

// Sending fails if the command has just ended, or has become a user whom we may not signal. Either
// way there's nothing more to be done.
fn Relay.pass_on(edit self, signal: SignalKind, child: exec.Child) {
  if not @sent_to_group.swap_remove(signal) {
    _ = Exec.signal(child, signal, false)
    return
  }

  // A command such as timeout moves to a group of its own, and so has missed the signal. For any
  // other, there's no group with this number.
  pid = Exec.pid(child)
  if pid > 1 { _ = ProcessControl.signal_group(pid, signal) }
}

// Like `Relay.handle_next`, for the processes that the command has left behind.
pub fn handle_next_for_leftovers(link: net.ConnId, signals: sockets.SignalQueue) {
  var bytes = List<u8>()
  (outcome, first) = tasks.race(() => Net.read(link, edit bytes, 64), () => signals.next(1s))
  received = if outcome is :closed | :malformed { first else signals.next(1s) } else { first }
  is_asked = received == :term or bytes.filter_map(ToHelper.decode).has(:terminate_leftovers)
  if is_asked and Exec.adopted() is :ok(pids) {
    for pid in pids { _ = Exec.signal_adopted(pid, :term) }
  }
}
