// The queue on disk: a folder with a file for each ticket, such as ticket-12-writer. A job holds
// its ticket by two exclusive locks on that file, and leaves the line by closing it or by dying.
//
// Everything here rests on two facts:
// - A ticket is locked before it gets its name, and its holder never locks it again. So a ticket
//   that's seen without either lock is abandoned for good.
// - Tickets are issued one at a time, each with a higher number than any before it. So a job knows
//   everyone who is ahead of it from the moment that it joins.
//
// Nothing is synced to disk, since a power cut ends every job and every lock.
import file_details
import io
import system
import unix
import ./label { Arrival, Label, Pid }
import ./line { Role, Ticket }
import ./notices
import ./polling { GaveUp, Polling }

// Even a job that won't wait for its turn waits for others who are taking tickets at that moment.
const least_wait_to_join = 5s

// Several times the longest label. A damaged ticket could be any size.
const max_label_bytes = 8192

// A job is asked to stop by giving its ticket this mode, which no everyday chmod does. Only the
// ticket's owner or root can do that, it takes no disk space, and it can't pass to another job.
const stop_mode = 0o1454

// The job was asked to stop while it waited for its turn.
pub data Stopped {}

// The file with this name has the highest number that there is.
pub data OutOfNumbers { name: Text }

pub type Queue { folder: io.Folder }

// A ticket that this process holds. Its file is open twice, with a lock on each, and it's given up
// when the last copies of both are closed.
//
// Whoever has a copy of a descriptor can unlock it for everyone, as `flock -u 5` does, so the
// command only inherits one of the two. The locks are of different kinds, which don't conflict.
//
// The files are closed in the order of their fields, and step.stet relies on `kept` being last.
pub type Place {
  pub readonly ticket: Ticket,
  pub readonly ahead: List<Ticket>,
  pub readonly lent: io.File,  // is read-only, has an flock, and goes to the command too
  pub readonly kept: io.File,  // has a lock on the first byte, and stays with this program
}
  claim every other in @ahead { other.number < @ticket.number }

// Someone who is waiting or running. The label is none if it can't be made out.
pub data Job { ticket: Ticket, label: Label?, is_asked_to_stop: Bool = false }

pub fn Job.is_stopping(self) -> Bool { @is_asked_to_stop or @label?.kill_at is not none }

fn file_name(ticket: Ticket) -> Text { "ticket-{ticket.number}-{ticket.role.name}" }

fn parse_file_name(name: Str) -> Ticket? {
  claim if result is some(ticket) { file_name(ticket) == name }

  (digits, role) = (try name.strip_prefix("ticket-")).cut('-')
  number = try line.Number.of(try digits.to_int())
  ticket = Ticket { number, role: try Role.from_name(try role) }
  if file_name(ticket) == name { ticket } else { none }
}

// The folder has to exist. If it were made here, a mistyped name would start a second line, whose
// jobs would overlap those of the first.
pub fn Queue.open(path: Path) -> Queue { Queue { folder: io.Folder.open_to_edit(path) } }

pub fn Queue.open_to_read(path: Path) -> Queue { Queue { folder: io.Folder.open_to_read(path) } }

// Returns the tickets in the folder, held or not, from the earliest on.
fn Queue.issued(self) -> List<Ticket> {
  claim if succeeds {
    any io.Folder.list_names(folder, path) returned names {
      identical(folder, @folder) and path == "" and every name in names {
        if parse_file_name(name) is some(ticket) { result.has(ticket) }
      }
    }
  }

  @folder.list_names().filter_map(name => parse_file_name(name)).sorted_by(ticket => ticket.number)
}

// Takes the next ticket. Someone who is suspended while they take theirs holds this up, so it needs
// a deadline too.
pub fn Queue.join(self, role: Role, arrival: Arrival, deadline: MonotonicTime) -> Place {
  // A writer asks for its ticket under a notice, and a reader only after the notices that it found.
  claim before Queue.take_ticket(_, _, _, _) {
    match role {
      :reader => any notices.let_writers_go_first(folder) returned _ { identical(folder, @folder) }
      :writer => notices.Posted.withdraw never called
        and any notices.post(folder) returned _ { identical(folder, @folder) }
    }
  }

  claim never uses files except [
    Queue.take_ticket,
    notices.let_writers_go_first,
    notices.post,
    notices.Posted.withdraw,
  ]

  claim if succeeds {
    result.ticket.role == role
      and any Queue.take_ticket(queue) returned place {
        identical(queue, self) and identical(place, result)
      }
  }

  give_up_at = max(deadline, Clock.monotonic() + least_wait_to_join)
  match role {
    :reader => {
      notices.let_writers_go_first(@folder, give_up_at)
      @take_ticket(role, arrival, give_up_at)
    }
    :writer => {
      notice = notices.post(@folder)
      place = @take_ticket(role, arrival, give_up_at)
      notice.withdraw(@folder)
      place
    }
  }
}

fn Queue.take_ticket(self, role: Role, arrival: Arrival, deadline: MonotonicTime) -> Place {
  // All that it does in the folder is done by `issue`, under an exclusive lock on that folder.
  claim never uses files except [io.Folder.lock, Queue.issue]
  claim before Queue.issue(queue, issuing, _, _) {
    identical(queue, self) and any io.Folder.lock(folder, _, is_shared) returned lock {
      identical(folder, @folder) and not is_shared and identical(lock, issuing)
    }
  }

  claim if succeeds {
    result.ticket.role == role and any Queue.issue returned place { identical(place, result) }
  }

  wait = max(deadline - Clock.monotonic(), 0s)
  issuing = @folder.lock(wait) catch io.Error { reason: :busy, .. } { fail GaveUp {} }
  @issue(issuing, role, arrival)
}

// The folder's lock is only borrowed, so it can't be dropped between the listing and the naming.
fn Queue.issue(self, _issuing: io.Lock, role: Role, arrival: Arrival) -> Place {
  // No lock is let go of or shared by hand, either.
  claim never uses FileControl.flock except [io.File.lock]
  claim before io.File.lock(_, _, is_shared) { not is_shared }
  claim before Disk.lock(_, _, _, mode) { mode is :exclusive }

  // A file only gets a ticket's name once it has both locks.
  claim before io.Folder.rename_new(_, draft, _, _, _) {
    (any io.Folder.open(path: name) returned lent {
      name == draft and any io.File.lock(file) returned _ { identical(file, lent) }
    })
      and any io.Folder.create_new(path: name) returned kept {
        name == draft and any lock_first_byte(file) returned _ { identical(file, kept) }
      }
  }

  // The place has those locks and that name, and nobody who was in the folder is overlooked.
  claim if succeeds {
    result.ticket.role == role
      and Queue.issued returned result.ahead
      and (every io.File.lock(file, _, _) returned _ { identical(file, result.lent) })
      and (every lock_first_byte(file, _) returned _ { identical(file, result.kept) })
      and any io.Folder.rename_new(_, _, name, _, _) returned _ { name == file_name(result.ticket) }
  }

  // The command can't write to the ticket by the descriptor that it inherits.
  claim if succeeds {
    any io.Folder.open returned opened { identical(opened, result.lent) }
  }

  ahead = @issued()
  ticket = line.next_ticket(ahead, role)
    else fail OutOfNumbers { name: file_name(ahead[ahead.size - 1]) }
  draft = @clear_draft()
  kept = @folder.create_new(draft, none, mode: 0o600)
  lock_first_byte(kept, :exclusive)
  kept.add(arrival.line())

  // Other users have to open it to test its lock, whatever this one's umask is. Nobody may open it
  // to write, as a command's `> /dev/fd/5` would.
  file_details.set_metadata(kept, mode: 0o444)
  lent = @folder.open(draft)
  lent.lock(0s)
  @folder.rename_new(draft, file_name(ticket), durable: false)
  Place { ticket, ahead, lent, kept }
}

// Fails with :busy at once if someone else's lock is in the way.
fn lock_first_byte(file: io.File, mode: system.Lock) {
  claim if succeeds {
    any Disk.lock(handle, at, _, taken) returned :done {
      identical(handle, file.handle) and at == 0 and taken == mode
    }
  }

  claim if fails io.Error { reason: :busy, .. } { Disk.lock returned :failed(:busy) }

  if Disk.lock(file.handle, 0, 1, mode) is :failed(cause) { fail file.error(cause) }
}

// Returns a free name to prepare a ticket under. A job that was killed meanwhile has left its
// draft. Each user has their own, since in a sticky folder they couldn't remove another's.
fn Queue.clear_draft(self) -> Text {
  var draft = "ticket-draft-{Process.user()}"
  while not @remove_if_possible(draft) and @folder.exists(draft) { draft.add("+") }
  draft
}

// Returns false for another user's file in a sticky folder, or a folder that has something in it.
fn Queue.remove_if_possible(self, name: Str) -> Bool {
  @folder.remove(name, durable: false) catch io.Error { reason: :denied | :not_empty, .. } {
    return false
  }

  true
}

// Returns none if the ticket has been swept up. A folder, a pipe or a link with its name is none
// too, since no job can have been issued that.
pub fn Queue.open_ticket(self, ticket: Ticket) -> io.File? {
  claim before io.Folder.open(folder, name) {
    identical(folder, @folder) and name == file_name(ticket)
  }

  claim if succeeds {
    if result is some(file) {
      any io.Folder.open returned opened { identical(opened, file) }
    } else {
      io.Folder.open failed io.Error { reason: :missing | :is_folder | :not_file | :link, .. }
    }
  }

  @folder.open(file_name(ticket)) catch e {
    if e.reason is :missing | :is_folder | :not_file | :link { return none }
    fail e
  }
}

spec fn got_both_locks(file: io.File) -> Bool {
  (any lock_first_byte(locked, mode) returned _ { identical(locked, file) and mode is :shared })
    and any io.File.lock(locked, _, is_shared) returned _ { identical(locked, file) and is_shared }
}

spec fn was_refused_a_lock(file: io.File) -> Bool {
  (any lock_first_byte(tried, _) failed e { identical(tried, file) and e.reason is :busy })
    or any io.File.lock(tried, _, _) failed e { identical(tried, file) and e.reason is :busy }
}

// Fails if it can't tell.
pub fn Queue.is_abandoned(self, ticket: Ticket) -> Bool {
  // Only the locks on this ticket's own file decide, and never its age or its pid.
  claim if succeeds {
    any Queue.open_ticket(queue, opened) returned found {
      identical(queue, self)
        and opened == ticket
        and if found is some(file) {
          if result { got_both_locks(file) } else { was_refused_a_lock(file) }
        } else {
          result
        }
    }
  }

  file = @open_ticket(ticket) else return true

  // The test is a shared lock, so that two who test at once don't take each other for the holder.
  // The kept lock is tested first, since a command may let go of the lent one and take it again.
  lock_first_byte(file, :shared) catch io.Error { reason: :busy, .. } { return false }
  file.lock(0s, shared: true) catch io.Error { reason: :busy, .. } { return false }
  true
}

spec fn saw_abandoned(queue: Queue, ticket: Ticket) -> Bool {
  any Queue.is_abandoned(asked, tested) returned true {
    identical(asked, queue) and tested == ticket
  }
}

// Returns none if the label is damaged.
pub fn read_label(file: io.File) -> Label? {
  contents = try file.read_exact(0, min(file.size(), max_label_bytes))
  Label.parse(contents.utf8_lossy())
}

// Returns none if nobody holds a ticket with this number.
pub fn Queue.open_held(self, number: line.Number) -> (Ticket, io.File)? {
  for role in Role.all {
    ticket = Ticket { number, role }
    if not @is_abandoned(ticket) { return (ticket, try @open_ticket(ticket)) }
  }

  none
}

pub fn ask_to_stop(ticket: io.File) { file_details.set_metadata(ticket, mode: stop_mode) }

pub fn is_asked_to_stop(ticket: io.File) -> Bool {
  file_details.metadata_of(ticket).mode == stop_mode
}

// Returns the jobs that are waiting or running, from the earliest on. It holds nobody up.
pub fn Queue.jobs(self) -> List<Job> {
  @issued().filter_map(ticket => {
    file = try @open_ticket(ticket)
    job = Job { ticket, label: read_label(file), is_asked_to_stop: is_asked_to_stop(file) }
    if @is_abandoned(ticket) { none } else { job }
  })
}

// Returns the held tickets whose turn has come. It holds nobody up, and waits for nobody.
pub fn Queue.running(self) -> List<Ticket> {
  var running = List<Ticket>()
  for ticket in @issued() {
    if @is_abandoned(ticket) { continue }
    if running.first() is some(first) and ticket.waits_for(first) { break }
    running.push(ticket)
  }

  running
}

pub fn Queue.writers_without_tickets(self) -> List<Pid> { notices.writers(@folder) }

// Removes the abandoned tickets that are ahead of `place`. The highest ticket is never ahead of
// anyone, so it stays, and no number is issued twice. That's why this needs no lock: a name that it
// has tested can't have become someone else's by the time it's removed.
pub fn Queue.sweep(self, place: Place) {
  claim before Queue.discard(queue, ticket) {
    identical(queue, self) and place.ahead.has(ticket) and saw_abandoned(self, ticket)
  }

  claim never uses files except [Queue.is_abandoned, Queue.discard]

  for ticket in place.ahead {
    if @is_abandoned(ticket) { @discard(ticket) }
  }
}

fn Queue.discard(self, ticket: Ticket) {
  claim before io.Folder.remove(_, name, _) { name == file_name(ticket) }
  claim never uses files except [io.Folder.remove]

  _ = @remove_if_possible(file_name(ticket))  // If it stays, it's in nobody's way.
}

pub fn Queue.wait_for_turn(self, place: Place, deadline: MonotonicTime) {
  // The turn only comes once everyone that this job waits for has been seen to leave.
  claim if succeeds {
    every other in place.ahead {
      if place.ticket.waits_for(other) { saw_abandoned(self, other) }
    }
  }

  // The nearest is usually the last to leave, so the others then take one test each.
  blockers = place.ticket.blockers(place.ahead)
  prove every other in place.ahead {
    if place.ticket.waits_for(other) { blockers.has(other) }
  }

  for blocker in reverse blockers {
    var polling = Polling.until(deadline)
    while not @is_abandoned(blocker) {
      if is_asked_to_stop(place.kept) { fail Stopped {} }
      polling.pause()
    }
  }
}
