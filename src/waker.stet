// A SIGSTOP to the wrapper's group can catch the backstop just as it leaves that group. Neither a
// SIGCONT nor a SIGKILL to the group would then reach it, and it would hold the ticket for good.
// So while it leaves, the *waker*, a copy of this program that has no lock, keeps continuing it.
import exec
import tasks
import unix
import ./own_calls

const pause = 100ms

// The backstop kills it once it has left, and so does the backstop's death.
pub fn start() -> exec.ChildId {
  own_calls.start(:waker, exec.Start { group: :new_session, parent_death_signal: :kill })
}

pub fn run() -> u8 {
  backstop = Process.identity().parent
  while backstop > 1 and tasks.sleep(pause) is :woke { _ = ProcessControl.signal(backstop, :cont) }
  0
}
