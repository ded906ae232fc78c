import system { FakeDisk }
import tasks

with Fs, Disk, FileInfo, FileControl = FakeDisk.new(), Process = unix.FakeProcess.new()

fn new_queue() -> Queue {
  io.make_folders("queue")
  Queue.open("queue")
}

fn held_names(queue: Queue) -> Text { queue.held().map(ticket => file_name(ticket)).join(" ") }

test "a ticket is held for as long as its file is open, however long that is" {
  queue = new_queue()
  first = queue.join(:reader)
  _second = queue.join(:writer)
  _ = tasks.sleep(24h * 365)
  expect held_names(queue) == "ticket-1-reader ticket-2-writer"
  _ = take first
  expect held_names(queue) == "ticket-2-writer"
}

test "tickets are in the order of their numbers, and not of their names" {
  queue = new_queue()
  io.save("queue/ticket-8-reader", "")
  _first = queue.join(:reader)
  _second = queue.join(:reader)
  expect held_names(queue) == "ticket-9-reader ticket-10-reader"
}

test "no other file is taken for a ticket" {
  name = each(
    "tiles.db",
    "ticket-",
    "ticket-1",
    "ticket-0-reader",
    "ticket-01-reader",
    "ticket-+1-reader",
    "ticket-1-reader~",
    "ticket-99999999999999999999-writer",
    "ticket-draft-1000",
  )
  expect parse_file_name(name) is none
}

test "every ticket is found by its name" (ticket: Ticket) {
  expect parse_file_name(file_name(ticket)) == ticket
}

test "a draft that a killed job left is no obstacle" {
  queue = new_queue()
  io.save("queue/ticket-draft-{Process.user()}", "")
  expect queue.join(:writer).ticket.number == 1
}

// Takes a turn that lasts for `length`, and returns how many whole minutes it waited for it.
fn minutes_waited(role: Role, arrives_after: Duration, length: Duration) -> Int {
  _ = tasks.sleep(arrives_after)
  queue = Queue.open("queue")
  place = queue.join(role)
  arrived = Clock.monotonic()
  queue.wait_for_turn(place)
  waited = Clock.monotonic() - arrived
  _ = tasks.sleep(length)
  (waited + 1s).seconds() / 60
}

test "a writer waits for the readers ahead of it, and a later reader waits for the writer" {
  _ = new_queue()
  waits = tasks.all(
    () => minutes_waited(:reader, 0m, 5m),
    () => minutes_waited(:reader, 1m, 2m),
    () => minutes_waited(:writer, 2m, 2m),
    () => minutes_waited(:reader, 3m, 1m),
  )
  expect waits == (0, 0, 3, 4)
}
