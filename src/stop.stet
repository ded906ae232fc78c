// `turns stop` only asks. The job's own wrapper or helper carries out the ending, so that goes
// through if this process is killed, and happens once however many ask.
import io
import ./exits { Failure }
import ./label { Label, ProcessId }
import ./line { Number }
import ./polling { GaveUp, Polling }
import ./processes
import ./queue { Queue, ask_to_stop, read_label }

// A ticket's locks outlast the processes that it names by a moment.
const time_to_settle = 1s

// Returns once the ticket is no longer held.
pub fn run(queue: Queue, number: Number) {
  claim before ask_to_stop(asked) {
    any Queue.open_ticket(within, ticket) returned some(opened) {
      identical(within, queue) and ticket.number == number and identical(opened, asked)
    }
  }

  // Whatever a ticket says, this process sends no signal that ends another by default.
  claim never uses programs except [processes.signal]
  claim before processes.signal(_, kind) { kind is :urg | :cont }

  claim if succeeds {
    any Queue.open_held(_, wanted) returned some((held, _)) {
      wanted == number and any Queue.is_abandoned(_, tested) returned true { tested == held }
    }
  }

  (ticket, file) = queue.open_held(number) else fail not_in_line(number)
  label = read_label(file) else fail refusal(number, "its text is damaged")
  if not label.arrival.can_be_stopped { fail refusal(number, "an older turns started it") }
  if not processes.can_list_children() {
    fail refusal(number, "/proc doesn't list a process's children")
  }

  holders = find_holders(label, file)
  if holders.is_empty() {
    var settling = Polling.until(Clock.monotonic() + time_to_settle)
    while not queue.is_abandoned(ticket) {
      settling.pause() catch GaveUp(_) {
        fail refusal(number, "its processes can't be told, since none that it names holds it")
      }
    }

    fail not_in_line(number)
  }

  // This only tests our rights, since a holder drops SIGURG.
  if processes.signal(holders[0], :urg) is :refused {
    fail refusal(number, "you may not signal it")
  }

  ask_to_stop(file)
  for holder in holders { _ = processes.signal(holder, :cont) }

  var polling = Polling.until(Clock.monotonic() + forever)
  while not queue.is_abandoned(ticket) {
    for holder in find_holders(label, file) { processes.continue_if_suspended(holder) }
    polling.pause()
  }
}

fn not_in_line(number: Number) -> Failure {
  Failure { code: 1, message: "ticket {number} isn't in line" }
}

fn refusal(number: Number, reason: LogLine) -> Failure {
  Failure { message: "can't stop ticket {number}: {reason}" }
}

// Returns the job's wrapper and helpers. The label is only taken at its word for a process whose
// locks we may not look at.
fn find_holders(label: Label, ticket: io.File) -> List<ProcessId> {
  named: List<ProcessId?> = [label.backstop, label.keeper, label.arrival.wrapper]
  var holders = List<ProcessId>()
  for process in named.filter_map(process => process) {
    if processes.keeps(process, ticket) != false { holders.push(process) }
  }

  // Until the command starts, a helper may be suspended before it has signed the label.
  var next = 0
  while label.command_process is none and next < holders.size {
    for child in processes.children(holders[next]) {
      if processes.keeps(child.id, ticket) == true { holders.push_unique(child.id) }
    }

    next += 1
  }

  holders
}
