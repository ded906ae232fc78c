// A call from inside a job of the same queue is a *step* of that job. If it took a ticket, it could
// have to wait for that job, or for a writer who does, and the line would be stuck for good.
//
// A step's process becomes its command. So the job's helpers hold the turn for it and end it like
// any other, and no wrapper is left to pass on a SIGTERM that the command has already had.
import unix
import ./command { Failure }
import ./line { Role, Ticket }
import ./processes
import ./queue { Queue, read_label }

// Returns the ticket of the job that started this process, or none if no job of this queue did.
pub fn find_job(queue: Queue) -> Ticket? {
  running = queue.running()
  if running.is_empty() { return none }

  // A job's helpers adopt its orphans, so they're ancestors of everything that it has started.
  lineage = processes.lineage(Process.pid())
  for ticket in running {
    file = queue.open_ticket(ticket) else continue
    named = read_label(file)?.helpers() else []

    // A label that was written in another container may name one of our ancestors by chance.
    for helper in named {
      if lineage.has(helper) and processes.keeps(helper, file) != false { return ticket }
    }
  }

  none
}

// It only returns if the step can't be run.
pub fn run(job: Ticket, role: Role, words: [Text], has_limit: Bool) -> Failure {
  require words.size > 0

  // It's refused even when no other reader is running, since one may start at any time.
  if role is :writer and job.role is :reader {
    return Failure { message: "can't write inside ticket {job.number}, which is a reader's" }
  }

  if has_limit {
    Log.line("turns: --limit is ignored inside ticket {job.number}")
  }

  command.become(words)
}
