// Each helper keeps a *watch* beside its other work, which ends the job when its time comes.
//
// The backstop's does that, since no signal to the wrapper's group can suspend or kill it. The
// keeper's only takes over if the backstop has been killed. A watch never gives up the ticket: the
// helpers do that as they always do, once the job's last process has ended.
import io
import net
import sockets
import tasks
import unix
import ./label { Label, Note, ProcessId, Uptime }
import ./messages { Cut }
import ./processes
import ./queue
import ./stopping { Tree }
import ./terms { Terms }

const pause_until_started = 10ms
const pause_while_running = 1s
const pause_while_ending = 50ms

pub data Watch {
  terms: Terms,
  ticket: io.File,
  link: net.ConnId,
  kept: net.ConnId,
  tree: Tree,
  backstop: Int,
}

// Keeps watch for as long as `work` takes.
pub fn Watch.during<R: Owned>(self, work: fn() -> R) -> R {
  sockets.receive_signals([:cont], wakeups => {
    tasks.cancel_when(
      () => {
        result = work()
        @outlast_wrapper()
        result
      },
      () => @keep(wakeups),
    )
  })
}

fn Watch.keep(self, wakeups: sockets.SignalQueue) {
  // Nothing is signaled without a cause, or by a pid or a group alone.
  claim never uses programs except [processes.signal]
  claim before processes.signal(_, _) { Watch.wait_for_cause returned some(_) }

  // So SIGTERM and SIGKILL each have just one source.
  claim Watch.end_job.calls.size <= 1
  claim never uses processes.signal except [
    Tree.freeze,
    stopping.terminate,
    Tree.kill,
    processes.continue_if_suspended,
  ]

  if @wait_for_cause(wakeups) is some(cause) { @end_job(cause) }
}

// A suspended wrapper still holds the ticket, and ending the job has to cover that too.
fn Watch.outlast_wrapper(self) {
  may_be_ended = @terms.limit is not none or @is_asked_to_stop()
  if not may_be_ended or not @is_in_charge() { return }

  while (processes.keeps(@terms.wrapper, @ticket) catch _ { none }) == true {
    is_active = processes.state_of(@terms.wrapper) == :active
    wait = if is_active { 200us } else { pause_while_ending }

    // It may still be sending a long command to a keeper that has been killed.
    var unwanted = List<u8>()
    _ = tasks.within(wait, () => Net.read(@link, edit unwanted, 1 << 16))
  }
}

// Returns false once the watch is over.
fn pause(time: Duration) -> Bool { tasks.sleep(time) is :woke }

// `turns stop` sends a SIGCONT, so that its request is seen at once.
fn Watch.wait_for_cause(self, wakeups: sockets.SignalQueue) -> Cut? {
  claim match result {
    some(:at_limit) =>
      @terms.limit is some(limit) and Watch.has_started returned true and has_elapsed(limit)
    some(:stopped) => any queue.is_asked_to_stop(asked) returned true { identical(asked, @ticket) }
    some(:before_start) => false
    none => true
  }

  // So no time from before the command's start is counted.
  claim before label.uptime() { Watch.has_started returned true }

  var due: Uptime? = none
  loop {
    invariant if due is some(time) {
      @terms.limit is some(limit)
        and Watch.has_started returned true
        and any label.uptime returned start { time == start + limit }
    }

    var wait = pause_while_running
    if @terms.limit is some(limit) {
      if due is none and @has_started() { due = label.uptime() + limit }
      wait = if due is some(time) { min(wait, time - label.uptime()) } else { pause_until_started }
      if wait <= 0s { return :at_limit }
    }

    if @is_asked_to_stop() { return :stopped }
    _ = wakeups.next(wait)
    if tasks.is_canceled() { return none }
  }
}

spec fn has_elapsed(time: Duration) -> Bool {
  any label.uptime returned start {
    any label.uptime returned now { now >= start + time }
  }
}

// The keeper may be suspended or killed before it can say so, even by the command itself.
fn Watch.has_started(self) -> Bool {
  @label()?.command_process is not none or not @tree.members().is_empty()
}

// A job has to end whatever has happened to its ticket.
fn Watch.label(self) -> Label? {
  queue.read_label(@ticket) catch _ { none }
}

pub fn Watch.note(self, note: Note) { _ = Net.write(@kept, note.line()) }

pub fn Watch.is_asked_to_stop(self) -> Bool {
  queue.is_asked_to_stop(@ticket) catch _ { false }
}

fn Watch.is_in_charge(self) -> Bool { Process.identity().parent != @backstop }

fn Watch.end_job(self, cause: Cut) {
  claim stopping.terminate.calls.size <= 1

  // The grace is either the one that began here, or the one in the ticket.
  claim before Tree.kill(_) {
    any label.uptime returned now {
      (any Watch.begin_grace returned some(end) { now >= end })
        or any Watch.label returned some(noted) { noted.kill_at is some(end) and now >= end }
    }
  }

  while not @is_in_charge() {
    if not pause(pause_while_ending) { return }
  }

  // The backstop may have been killed during the grace.
  kill_at = (@label()?.kill_at else @begin_grace(cause)) else return
  loop {
    grace_left = kill_at - label.uptime()
    if grace_left <= 0s { @tree.kill() }
    @continue_holders()
    wait = if grace_left > 0s { min(grace_left, pause_while_ending) } else { pause_while_ending }
    if not pause(wait) { return }
  }
}

// Returns when the grace is over, or none if the job has ended without needing it.
fn Watch.begin_grace(self, cause: Cut) -> Uptime? {
  claim if result is some(end) {
    stopping.terminate returned _ and after stopping.terminate(_) returned _ {
      any label.uptime returned now { end == now + @terms.grace }
    }
  }

  // The wrapper hears of the cut ahead of any report that the SIGTERM leads to.
  claim before stopping.terminate(_) {
    messages.send_cut(cut: cause) returned _ or Watch.has_command_ended returned true
  }

  var frozen = @tree.freeze()
  while frozen.is_empty() {
    @continue_holders()
    if not pause(pause_until_started) { return none }
    frozen = @tree.freeze()
  }

  if not @has_command_ended() { messages.send_cut(@link, cause) }
  @note(:kill_at(label.uptime() + @terms.grace))
  stopping.terminate(frozen.keys())
  label.uptime() + @terms.grace
}

// The keeper's report says so too, but a suspended keeper hasn't sent it.
fn Watch.has_command_ended(self) -> Bool {
  @label()?.command_process is some(command) and processes.state_of(command) is none | some(:exited)
}

// Either would hold the ticket for as long as it was suspended.
fn Watch.continue_holders(self) {
  processes.continue_if_suspended(@tree.keeper)
  processes.continue_if_suspended(@terms.wrapper)
}
