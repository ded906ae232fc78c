// The keeper is another copy of this program that stands between the wrapper and its command. It
// holds the ticket until the command and everything that it started have ended, whatever becomes of
// the wrapper. Its parent is one more copy, the *backstop*, which adopts those processes and does
// the same if the keeper is killed.
//
// The keeper is in the wrapper's process group, where the command has to be. The backstop mustn't
// be, or one signal to that group could kill both. A process can only get into that group by being
// started from it, so the backstop starts the keeper there and then leaves. The wrapper holds the
// command back until it has.
//
// The command inherits one of the ticket's locks, in case both are killed. That alone wouldn't do,
// since ssh closes the descriptors that it inherits, and Python doesn't pass them to its children.
import exec
import io
import net
import sockets
import unix
import ./command
import ./descriptors { Handover, Layout }
import ./exits { ExitStatus, Failure }
import ./label { ProcessId }
import ./messages { Report }
import ./own_calls { Helper, Orders, OwnCall }
import ./processes
import ./relay
import ./stopping { Tree }
import ./tools
import ./waker
import ./watch { Watch }

data Inherited { link: net.ConnId, kept: net.ConnId, ticket: io.File }

// Starts the keeper, and then goes on as `run_backstop` in a session of its own.
pub fn begin_backstop(orders: Orders) -> u8 {
  _inherited = inherit(orders.layout)  // Nothing is started if any of them is missing.
  keeper = own_calls.start(:helper(:keeper(Process.pid()), orders), Handover.new().start_options())
  its_waker = waker.start()
  next = Helper.backstop_apart(Exec.pid(keeper), Exec.pid(its_waker))
  fail restart_in_own_session(:helper(next, orders), its_waker)
}

// Has setsid(1) start this program again in this same process, which keeps its children and its
// descriptors above 2. It only returns if that fails.
fn restart_in_own_session(call: OwnCall, own_copy: exec.Child) -> Failure {
  // The program is found through a running copy, since its file may have been replaced or removed.
  program: List<Text> = ["/proc/{Exec.pid(own_copy)}/exe"]
  cause = tools.become("setsid", program + call.arguments(), call.variables())
  Failure { message: "can't run setsid: {cause}" }
}

pub fn run_backstop(orders: Orders, keeper_pid: Int, waker_pid: Int) -> u8 {
  claim before messages.send_ready(_) { Exec.adopt_orphans returned :done }
  claim after messages.send_ready(_) returned _ { saw_everything_end() }

  Orders { terms, layout } = orders
  Inherited { link, kept, ticket } = take inherit(layout)
  take_charge(kept)
  keeper = take_child(keeper_pid)
  _ = exec.stop(take_child(waker_pid), :kill, 0s)
  tree = Tree { helper: identify(Process.pid()), keeper: identify(Exec.pid(keeper)) }
  watch = Watch { terms, ticket, link, kept, tree, backstop: Process.pid() }
  sockets.receive_signals(relay.relayed + [:chld], signals => {
    close_streams()
    messages.send_ready(link)
    status = watch.during(() => {
      finish(exits.wait_for_exit(keeper) else panic("nothing cancels this wait"), link, signals)
    })

    status.pass_on()
  })
}

pub fn run(orders: Orders, backstop: Int) -> u8 {
  claim before command.start(_, _) { Exec.adopt_orphans returned :done }
  claim after command.start(_, _) returned _ { saw_everything_end() }

  Orders { terms, layout } = orders
  Inherited { link, kept, ticket } = take inherit(layout)
  keeper = identify(Process.pid())
  watch = Watch { terms, ticket, link, kept, tree: Tree { helper: keeper, keeper }, backstop }
  words = messages.receive_command(link) else return exits.wrapper_failed
  take_charge(kept)
  handover = Handover.for_command(layout)
  sockets.receive_signals(relay.relayed + [:chld], signals => {
    if watch.is_asked_to_stop() {
      messages.send_cut(link, :before_start)
      return exits.gave_up
    }

    if terms.limit is some(limit) { watch.note(:due(label.uptime() + limit)) }
    child = command.start(words, handover.start_options())
    if processes.with_pid(Exec.pid(child)) is some(started) {
      watch.note(:command_process(started.id))
    }

    watch.during(() => finish(wait_for_command(child, link, signals), link, signals)).pass_on()
  })
}

// Neither process may return or fail, and so give up the ticket, until this is true.
spec fn saw_everything_end() -> Bool {
  exits.wait_for_exit returned some(_)
    and after exits.wait_for_exit(_) returned _ { has_leftovers returned false }
}

fn inherit(layout: Layout) -> Inherited {
  Inherited {
    link: descriptors.inherited(layout.link),
    kept: descriptors.inherited(layout.kept),
    ticket: own_calls.open_ticket()
      else fail Failure { message: "that option is for the wrapper's own use" },
  }
}

fn identify(pid: Int) -> ProcessId {
  processes.with_pid(pid)?.id else fail Failure { message: "can't find a helper in /proc" }
}

// Finds a child that this process started before it was restarted.
fn take_child(pid: Int) -> exec.ChildId {
  match take Exec.take_adopted(pid) {
    :ok(child) => child.into_id()
    :failed(cause) => fail cause
  }
}

// Signs the ticket's label, and becomes responsible for all of this process's descendants.
fn take_charge(kept: net.ConnId) {
  if Net.write(kept, ProcessId.own().line()) is not :sent {
    fail Failure { message: "can't write to the ticket" }
  }

  // From now on, a descendant that loses its parent becomes our child, so none gets out of sight.
  if Exec.adopt_orphans() is :failed(cause) { fail cause }
}

// Reports the child's exit status, waits for whatever it left behind, and returns that status.
fn finish(status: ExitStatus, link: net.ConnId, signals: sockets.SignalQueue) -> ExitStatus {
  is_staying = has_leftovers()
  if is_staying { close_streams() }
  messages.send_report(link, Report { status, is_staying })
  while is_staying and has_leftovers() { relay.handle_next_for_leftovers(link, signals) }
  status
}

fn wait_for_command(
  child: exec.Child,
  link: net.ConnId,
  signals: sockets.SignalQueue,
) -> ExitStatus {
  var from_wrapper = relay.Relay.new(link, signals)
  loop {
    reap_orphans()
    if Exec.has_ended(child) { break }
    from_wrapper.handle_next(child, signals)  // A child's exit is a signal too.
  }

  exits.wait_for_exit(child) else panic("nothing cancels this wait")
}

fn reap_orphans() {
  while Exec.reap() is :exited(_, _) | :killed(_, _) {}
}

// Whether any process that the command started may still be running.
fn has_leftovers() -> Bool {
  // The order matters, since a process may exit and leave a child between the two calls.
  claim if not result {
    last Exec.adopted returned :ok([])
      and last Exec.unreaped returned :ok([])
      and after Exec.adopted returned _ { Exec.unreaped called }
  }

  loop {
    reap_orphans()
    :ok([]) = Exec.adopted() else return true

    // One that has only just exited may have left us a child that the listing missed.
    :ok(exited) = Exec.unreaped() else return true
    if exited.is_empty() { return false }
  }
}

// Whoever reads the wrapper's output shouldn't have to wait for this process.
fn close_streams() {
  for stream in exec.Stream.all {
    if Exec.standard_stream(stream) is :ok(copied) { Net.close(copied) }
  }
}
