import system { FakeDisk }
import tasks
import ./label { ProcessId }

with Fs, Disk, FileInfo, FileControl = FakeDisk.new(), Process = unix.FakeProcess.new()

fn new_queue() -> Queue {
  io.make_folders("queue")
  Queue.open("queue")
}

fn in_time(wait: Duration) -> MonotonicTime { Clock.monotonic() + wait }

const anyone = Arrival {
  wrapper: ProcessId { pid: 100, start_time: 1 },
  time: Moment.epoch(),
  command_text: "render",
}

fn Queue.arrive(self, role: Role) -> Place { @join(role, anyone, in_time(forever)) }

fn held_names(queue: Queue) -> Text { queue.jobs().map(job => file_name(job.ticket)).join(" ") }

test "a ticket is held for as long as its file is open, however long that is" {
  queue = new_queue()
  first = queue.arrive(:reader)
  _second = queue.arrive(:writer)
  _ = tasks.sleep(24h * 365)
  expect held_names(queue) == "ticket-1-reader ticket-2-writer"
  _ = take first
  expect held_names(queue) == "ticket-2-writer"
}

test "either lock alone holds a ticket" {
  queue = new_queue()
  Place { ticket, lent, kept, .. } = take queue.arrive(:writer)
  var files: List<io.File> = [lent, kept]
  _ = files.remove(each(0, 1))
  expect not queue.is_abandoned(ticket)
  files.clear()
  expect queue.is_abandoned(ticket)
}

test "tickets are in the order of their numbers, and not of their names" {
  queue = new_queue()
  io.save("queue/ticket-8-reader", "")
  _first = queue.arrive(:reader)
  _second = queue.arrive(:reader)
  expect held_names(queue) == "ticket-9-reader ticket-10-reader"
}

test "no other file is taken for a ticket" {
  name = each(
    "tiles.db",
    "ticket-",
    "ticket-1",
    "ticket-0-reader",
    "ticket-01-reader",
    "ticket-+1-reader",
    "ticket-1-reader~",
    "ticket-99999999999999999999-writer",
    "ticket-draft-1000",
    "ticket-wanted-1-2",
  )
  expect parse_file_name(name) is none
}

test "every ticket is found by its name" (ticket: Ticket) {
  expect parse_file_name(file_name(ticket)) == ticket
}

test "a draft that a killed job left is no obstacle" {
  queue = new_queue()
  io.save("queue/ticket-draft-{Process.user()}", "")
  expect queue.arrive(:writer).ticket.number == 1
}

test "a folder with one of the queue's names is no obstacle, and keeps what's in it" {
  role = each(Role.all)
  name = each("ticket-1-writer", "ticket-draft-0", "ticket-wanted-1-2")
  queue = new_queue()
  io.make_folders("queue/{name}")
  io.save("queue/{name}/tiles.db", "")
  place = queue.arrive(role)
  queue.sweep(place)
  queue.wait_for_turn(place, in_time(0s))
  expect held_names(queue) == file_name(place.ticket)
  expect io.exists("queue/{name}/tiles.db")
}

test "a job's label can be read, and one that's damaged still holds its place" {
  queue = new_queue()
  place = queue.arrive(:writer)
  backstop = ProcessId { pid: 101, start_time: 2 }
  keeper = ProcessId { pid: 102, start_time: 2 }
  place.kept.add(backstop.line() + keeper.line())
  signed = Label { arrival: anyone, backstop, keeper }
  expect queue.jobs() == [Job { ticket: place.ticket, label: signed }]
  place.kept.write_at(0, "scribble")
  expect queue.jobs() == [Job { ticket: place.ticket, label: none }]
}

test "a sweep removes the abandoned tickets ahead, and nothing else" {
  queue = new_queue()
  io.save("queue/tiles.db", "")
  _ = queue.arrive(:writer)
  _running = queue.arrive(:reader)
  sweeper = queue.arrive(:writer)
  _ = queue.arrive(:reader)
  queue.sweep(sweeper)
  expect held_names(queue) == "ticket-2-reader ticket-3-writer"
  expect io.list_names("queue").join(" ")
    == "ticket-2-reader ticket-3-writer ticket-4-reader tiles.db"
}

test "numbers go on rising after the line has emptied" {
  queue = new_queue()
  for _ in 0..12 { queue.sweep(queue.arrive(:reader)) }
  expect io.list_names("queue").join(" ") == "ticket-12-reader"
}

// Takes a turn that lasts for `length`, and returns how many whole minutes it waited for it.
fn minutes_waited(role: Role, arrives_after: Duration, length: Duration) -> Int {
  _ = tasks.sleep(arrives_after)
  queue = Queue.open("queue")
  place = queue.arrive(role)
  arrived = Clock.monotonic()
  queue.wait_for_turn(place, in_time(forever))
  waited = Clock.monotonic() - arrived
  _ = tasks.sleep(length)
  (waited + 1s).seconds() / 60
}

test "a writer waits for the readers ahead of it, and a later reader waits for the writer" {
  _ = new_queue()
  waits = tasks.all(
    () => minutes_waited(:reader, 0m, 5m),
    () => minutes_waited(:reader, 1m, 2m),
    () => minutes_waited(:writer, 2m, 2m),
    () => minutes_waited(:reader, 3m, 1m),
  )
  expect waits == (0, 0, 3, 4)
}

test "a waiter gives up at its deadline, and not before" {
  wait = each(0s, 1s, 90m)
  queue = new_queue()
  _running = queue.arrive(:reader)
  deadline = in_time(wait)
  place = queue.join(:writer, anyone, deadline)
  expect queue.wait_for_turn(place, deadline) fails GaveUp {}
  expect deadline <= Clock.monotonic() < deadline + 1s
}

test "a job that won't wait still gets a turn that's free" {
  queue = new_queue()
  _ = queue.arrive(:writer)
  _running = queue.arrive(:reader)
  queue.wait_for_turn(queue.join(:reader, anyone, in_time(0s)), in_time(0s))
}

test "the deadline covers the wait for a ticket" {
  queue = new_queue()
  _suspended = io.lock("queue/")
  expect queue.join(:reader, anyone, in_time(1m)) fails GaveUp {}
  expect held_names(queue) == ""
}

test "a reader waits for a writer's notice for as long as that's held, or until its deadline" {
  queue = new_queue()
  notice = notices.post(queue.folder)
  deadline = in_time(1m)
  expect queue.join(:reader, anyone, deadline) fails GaveUp {}
  expect deadline <= Clock.monotonic() < deadline + 1s
  _ = take notice  // as if its writer were killed
  _ = queue.join(:reader, anyone, in_time(0s))
  expect io.list_names("queue").join(" ") == "ticket-1-reader"
}

test "a writer doesn't wait for another's notice, and leaves none of its own" {
  queue = new_queue()
  notice = notices.post(queue.folder)
  _ = queue.join(:writer, anyone, in_time(0s))
  notice.withdraw(queue.folder)
  expect io.list_names("queue").join(" ") == "ticket-1-writer"
}

// An event's number picks one of the jobs that are in line.
type Event = arrive(Role) | die(u8) | unlock_lent(u8) | sweep(u8) | plant_folder
type Events = List<Event> where it.size <= 24

test "the queue on disk agrees with a plain list of the living, in order of arrival" (
  events: Events,
) {
  queue = new_queue()
  var living = List<(Role, Place)>(), issued = 0
  for event in events {
    match event {
      :arrive(role) => {
        place = queue.arrive(role)
        issued += 1
        expect place.ticket == Ticket { number: issued, role }
        living.push((role, place))
      }
      :plant_folder => {
        issued += 1
        io.make_folders("queue/ticket-{issued}-writer")
      }
      :die(_) | :unlock_lent(_) | :sweep(_) if living.is_empty() => {}
      :die(n) => _ = living.remove(Int(n) % living.size)
      :unlock_lent(n) => living[Int(n) % living.size].1.lent.unlock()
      :sweep(n) => queue.sweep(living[Int(n) % living.size].1)
    }

    expect queue.jobs().map(job => job.ticket) == living.map(job => job.1.ticket)
    var running = List<Ticket>()
    for position, job in living {
      if position == 0 or living[..position + 1].all(other => other.0 == :reader) {
        running.push(job.1.ticket)
        expect queue.wait_for_turn(job.1, in_time(0s)) succeeds
      } else {
        expect queue.wait_for_turn(job.1, in_time(0s)) fails GaveUp {}
      }
    }

    expect queue.running() == running
  }
}

test "a ticket whose lock can't be tested isn't taken for abandoned" {
  queue = new_queue()
  _running = queue.arrive(:writer)
  waiting = queue.arrive(:writer)
  Disk.lock.answer_next(:failed(each(:denied, :unsupported, :other)))
  expect queue.wait_for_turn(waiting, in_time(0s)) fails io.Error { .. }
}

test "a waiter leaves when its own ticket is asked to stop, and for no other mode or ticket" {
  queue = new_queue()
  running = queue.arrive(:writer)
  waiting = queue.arrive(:writer)
  ask_to_stop(running.kept)
  file_details.set_metadata(waiting.kept, mode: each(0o444, 0o644, 0o555, 0o777, 0o1444, 0o1777))
  expect queue.jobs().map(job => job.is_stopping()) == [true, false]
  expect queue.wait_for_turn(waiting, in_time(1s)) fails GaveUp {}
  ask_to_stop(waiting.kept)
  expect queue.wait_for_turn(waiting, in_time(each(0s, forever))) fails Stopped {}
}
