// The status view: a table of who is running, and who is waiting for whom.
import unicode
import ./label { Label, Pid, ProcessId, Uptime }
import ./line { Ticket }
import ./queue { Job }

const max_blockers_named = 5

pub fn render(jobs: [Job], now: Moment, uptime: Uptime, is_running: fn(ProcessId) -> Bool) -> Text {
  if jobs.is_empty() { return "Nobody is in line.\n" }

  held = jobs.map(job => job.ticket)
  var rows: List<List<Text>> = [["TICKET", "ROLE", "PID", "AGE", "STATE", "COMMAND"]]
  for job in jobs {
    var state = if job.is_stopping() {
      Text("stopping")
    } else {
      describe_state(job.ticket.blockers(held), job.label, uptime)
    }

    var pid = "?", age = "?", command = "?"
    if job.label is some(Label { arrival, keeper, .. }) {
      age = describe_time(now - arrival.time)
      command = arrival.command_text

      // The process that's shown is the one to signal. That's never the backstop, since someone
      // who kills each pid in turn would then end the turn under processes that are still running.
      if is_running(arrival.wrapper) {
        pid = "{arrival.wrapper.pid}"
      } else {
        state.add(", wrapper gone")
        if keeper is some(process) and is_running(process) { pid = "{process.pid}" }
      }
    }

    rows.push(["{job.ticket.number}", job.ticket.role.name, pid, age, state, command])
  }

  unicode.format_table(rows, [:right, :left, :right, :right])
}

// These have no row yet, but one that's suspended holds up every reader who comes.
pub fn render_notices(writers: [Pid]) -> Text {
  writers.map(pid => "The writer with PID {pid} is waiting for its ticket.\n").join("")
}

// A job whose turn has come may be suspended. It's only running once its keeper has signed the
// label.
fn describe_state(blockers: [Ticket], label: Label?, uptime: Uptime) -> Text {
  if not blockers.is_empty() { return describe_wait(blockers) }

  legible = label else return "has its turn"
  if legible.keeper is none { return "not started" }

  due = legible.due else return "running"
  "running, {describe_time(max(due - uptime, 0s))} left"
}

fn describe_wait(blockers: [Ticket]) -> Text {
  named = blockers.first_items(max_blockers_named).map(ticket => "{ticket.number}").join(", ")
  others = blockers.size - max_blockers_named
  if others > 0 { "waiting for {named} and {others} more" } else { "waiting for {named}" }
}

fn describe_time(time: Duration) -> Text {
  seconds = time.seconds()
  if seconds < 0 { return "?" }  // The clock has been set back.
  "{seconds / 3600}:{(seconds / 60 % 60).zero_pad(2)}:{(seconds % 60).zero_pad(2)}"
}
