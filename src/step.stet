// A call from inside a job of the same queue is a *step* of that job. If it took a ticket, it could
// have to wait for that job, or for a writer who does, and the line would be stuck for good.
//
// A step's process becomes its command. So the job's helpers hold the turn for it and end it like
// any other, and no wrapper is left to pass on a SIGTERM that the command has already had.
import io
import unix
import ./command
import ./exits { Failure }
import ./helpers
import ./label { ProcessId }
import ./line { Role, Ticket }
import ./processes
import ./queue { Queue, read_label }

// The job that started this process, and whether its turn will last until this process has ended.
pub data OuterJob { ticket: Ticket, will_last: Bool }

// Returns none if no job of this queue started this process.
pub fn find_job(queue: Queue) -> OuterJob? {
  claim if succeeds and result is some(job) {
    any Queue.running(asked) returned held { identical(asked, queue) and held.has(job.ticket) }
  }

  running = queue.running()
  if running.is_empty() { return none }

  lineage = processes.lineage(Process.pid())
  for ticket in running {
    file = queue.open_ticket(ticket) else continue
    if as_outer_job(ticket, file, lineage) is some(job) { return job }
  }

  none
}

fn as_outer_job(ticket: Ticket, file: io.File, lineage: [ProcessId]) -> OuterJob? {
  claim if succeeds and result is some(job) { job.ticket == ticket }

  // A job's helpers adopt its orphans, so each is an ancestor of everything that it has started. A
  // label from another container may name one of our ancestors by chance, so the lock has to agree.
  named = read_label(file)?.helpers() else []
  if named.any(helper => lineage.has(helper) and processes.keeps(helper, file) != false) {
    return OuterJob { ticket, will_last: true }
  }

  if named.any(helper => not lineage.has(helper) and is_alive(helper)) { return none }

  // The label may be damaged, or both helpers killed, so go by who has the command's lock. A
  // wrapper doesn't count, since it may have children from when it was a shell. That's asked first:
  // a wrapper is told by its kept lock, and one that has let go of that has neither.
  holders = lineage.filter(
    process => not is_wrapper(process, file) and processes.has_lent_lock(process, file)
  )
  if holders.is_empty() { return none }

  will_last = holders.any(holder => holder.pid == Process.pid() or helpers.is_helper(holder))
  OuterJob { ticket, will_last }
}

fn is_alive(process: ProcessId) -> Bool {
  processes.state_of(process) is some(:active | :suspended)
}

fn is_wrapper(process: ProcessId, ticket: io.File) -> Bool {
  processes.keeps(process, ticket) == true and not helpers.is_helper(process)
}

// It only returns if the step can't be run.
pub fn run(job: OuterJob, role: Role, words: [Text], has_limit: Bool) -> Failure {
  require words.size > 0

  // Whoever mustn't overlap this step is kept apart from its job by the line.
  claim before command.become(_) {
    job.will_last and every other: Ticket {
      if other.number != job.ticket.number and (role is :writer or other.role is :writer) {
        job.ticket.waits_for(other) or other.waits_for(job.ticket)
      }
    }
  }

  claim never uses Exec.spawn except [command.become]

  // Nothing else is refused.
  claim if job.will_last and (role is :reader or job.ticket.role is :writer) {
    any command.become(started) returned _ { started == words }
  }

  number = job.ticket.number

  // It's refused even when no other reader is running, since one may start at any time.
  if role is :writer and job.ticket.role is :reader {
    return Failure { message: "can't write inside ticket {number}, which is a reader's" }
  }

  if not job.will_last {
    return Failure { message: "can't run inside ticket {number}, since it has lost both helpers" }
  }

  if has_limit { Log.line("turns: --limit is ignored inside ticket {number}") }

  command.become(words)
}
