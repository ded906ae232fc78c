import system { FakeDisk }
import unix
import ./fake_proc
import ./label { Arrival }
import ./queue { Place }

with Fs, Disk, FileInfo, FileControl = FakeDisk.new(),
  Process, ProcessControl = unix.FakeProcess { live_pids: [10] }

// Ticket 1 is held by a wrapper whose pid is 10.
fn one_job() -> (Queue, Place) {
  io.make_folders("queue")
  queue = Queue.open("queue")
  wrapper = fake_proc.put(10, 1)
  arrival = Arrival { wrapper, time: Clock.now(), command_text: "update", can_be_stopped: true }
  place = queue.join(:writer, arrival, Clock.monotonic())
  fake_proc.give_lock(10, 5, :kept, place.kept)
  fake_proc.list_child(Process.pid(), Process.pid(), 0)
  (queue, place)
}

test "a job that we may not signal is refused, and isn't asked to stop" {
  (queue, _place) = one_job()
  ProcessControl.signal_exact.answer_next(:failed(:denied))
  expect run(queue, 1) fails Failure { code: 125, .. }
  expect Process.sent_signals.is_empty() and not queue.jobs()[0].is_stopping()
}

test "a stranger that has been given the wrapper's pid isn't signaled" {
  (queue, _place) = one_job()
  _ = fake_proc.put(10, 1, start: 2)
  expect run(queue, 1) fails Failure { code: 125, .. }
  expect ProcessControl.signal_exact never called
  expect not queue.jobs()[0].is_stopping()
}
