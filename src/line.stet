// The rules of the line: who has to wait for whom. Nothing here touches the system.

pub type Role = reader | writer
pub type Number = Int where it >= 1

// A job's place in the line. A lower number arrived earlier.
pub data Ticket { number: Number, role: Role }

// Returns the ticket for a job that arrives now, or none if the numbers have run out.
pub fn next_ticket(issued: [Ticket], role: Role) -> Ticket? {
  // A newcomer goes behind everyone.
  claim if result is some(ticket) {
    ticket.role == role and every other in issued { other.number < ticket.number }
  }

  claim (result is none) == issued.any(other => other.number == Int.max_value())

  last = issued.max_by(other => other.number) else return Ticket { number: 1, role }
  Ticket { number: try last.number.checked_add(1), role }
}

pub fn Ticket.waits_for(self, other: Ticket) -> Bool {
  other.number < @number and (@role is :writer or other.role is :writer)
}

// Returns the tickets that have to be given up before this one's turn comes.
pub fn Ticket.blockers(self, others: [Ticket]) -> List<Ticket> {
  others.filter(other => @waits_for(other))
}

// In the claims below, `held` is the tickets of all the jobs that are waiting or running.
spec fn may_run(ticket: Ticket, held: [Ticket]) -> Bool { ticket.blockers(held).is_empty() }

pub proof fn a_writer_overlaps_nobody(held: [Ticket], writer: Ticket, other: Ticket) {
  require held.has(writer) and held.has(other) and writer.number != other.number
  claim if writer.role is :writer { not (may_run(writer, held) and may_run(other, held)) }
}

pub proof fn nobody_passes_a_writer(held: [Ticket], writer: Ticket, role: Role) {
  require held.has(writer) and writer.role is :writer
  claim if next_ticket(held, role) is some(newcomer) { not may_run(newcomer, held) }
}

pub proof fn neighboring_readers_run_together(held: [Ticket], reader: Ticket) {
  require reader.role is :reader
  require every other in held { other.role is :reader or other.number > reader.number }
  claim may_run(reader, held)
}

// So no stream of newcomers can keep a job waiting, and neither can a job that has left.
pub proof fn the_first_in_line_runs(held: [Ticket], first: Ticket) {
  require every other in held { other.number >= first.number }
  claim may_run(first, held)
}
