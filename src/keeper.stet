// The keeper is a second copy of this program that stands between the wrapper and its command. It
// holds the ticket until the command and everything that it started have ended, whatever becomes of
// the wrapper.
//
// The command inherits one of the ticket's locks, in case the keeper is killed. That alone wouldn't
// do, since ssh closes the descriptors that it inherits, and Python doesn't pass them to its
// children.
//
// A socket, the *link*, joins the keeper to the wrapper. Usually the keeper just ends as the
// command did. If it has to stay for processes that the command left, it sends the ending over the
// link.
import exec
import net
import sockets
import ./command { Ending, Failure }
import ./descriptors { Handover }
import ./label { ProcessId }
import ./relay

// A keeper's arguments are this, the numbers of its link and of its ticket's lent and kept
// descriptors, and the command.
pub const flag = "--keeper"

pub fn run(arguments: [Text]) -> u8 {
  if arguments.size < 4 { fail not_for_users() }
  numbers = arguments[..3].filter_map(argument => argument.to_int())
  [link_number, lent_number, _] = numbers else fail not_for_users()
  link = descriptors.inherited(link_number)
  lent = descriptors.inherited(lent_number)
  if Net.write(lent, ProcessId.own().line()) is not :sent {
    fail Failure { message: "can't write to the ticket" }
  }

  // The command mustn't inherit the link or the kept lock, so the lent one takes their numbers.
  handover = Handover.replacing(numbers, lent)

  // From now on, a descendant that loses its parent becomes our child, so none gets out of sight.
  if Exec.adopt_orphans() is :failed(cause) { fail cause }
  sockets.receive_signals(relay.relayed + [:chld], signals => {
    child = command.start(arguments[3..], handover.start_options())
    ending = wait_for_command(child, link, signals)
    if has_leftovers() {
      close_streams()
      _ = Net.write(link, ending.encode())  // The wrapper may be gone.
      while has_leftovers() { relay.step_for_leftovers(signals) }
    }

    ending.pass_on()
  })
}

fn not_for_users() -> Failure { Failure { message: "--keeper is for the wrapper's own use" } }

fn wait_for_command(child: exec.Child, link: net.ConnId, signals: sockets.SignalQueue) -> Ending {
  var from_wrapper = relay.Relay.new(link, signals)
  loop {
    reap_orphans()
    if Exec.has_ended(child) { break }
    from_wrapper.step(child, signals)  // A child's exit is a signal too.
  }

  command.wait_for_ending(child) else panic("nothing cancels this wait")
}

fn reap_orphans() {
  while Exec.reap() is :exited(_, _) | :killed(_, _) {}
}

// Whether any process that the command started may still be running.
fn has_leftovers() -> Bool {
  loop {
    reap_orphans()
    :ok([]) = Exec.adopted() else return true

    // One that has only just exited may have left us a child that the listing missed.
    :ok(exited) = Exec.unreaped() else return true
    if exited.is_empty() { return false }
  }
}

// Whoever reads the wrapper's output shouldn't have to wait for the keeper.
fn close_streams() {
  for stream in exec.Stream.all {
    if Exec.standard_stream(stream) is :ok(copied) { Net.close(copied) }
  }
}
