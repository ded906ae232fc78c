import exec { FakeExec, FakeStreams, Script, Scripts }
import system { FakeDisk }
import ./fake_proc { fork, give_lock, put }
import ./label { Arrival }
import ./queue { Place }

with Fs, Disk, FileInfo, FileControl = FakeDisk.new(),
  Process = unix.FakeProcess { own_pid: 99 },
  Exec, Scripts = FakeExec.new(),
  Net = FakeStreams.new()

// The wrapper is 10, the backstop 11, the keeper 12 and the command 13.
fn one_job() -> (Queue, Place) {
  io.make_folders("queue")
  queue = Queue.open("queue")
  arrival = Arrival { wrapper: put(10, 1), time: Clock.now(), command_text: "update" }
  place = queue.join(:writer, arrival, Clock.monotonic())
  place.kept.add(fork(10, 11).line() + fork(11, 12).line())
  _ = fork(12, 13)
  for pid in 10..=12 { give_lock(pid, 5, :kept, place.kept) }
  (queue, place)
}

test "only a descendant of a job's helpers is inside it" {
  (queue, place) = one_job()
  parent = each(1, 10, 11, 12, 13)
  _ = put(99, parent)
  job: OuterJob? = OuterJob { ticket: place.ticket, will_last: true }
  expect find_job(queue) == if parent >= 11 { job } else { none }
}

test "ancestors that only share the helpers' pids and start times don't count" {
  (queue, _place) = one_job()
  _ = put(99, 13)
  for pid in 10..=12 { io.remove("/proc/{pid}/fdinfo/5") }
  expect find_job(queue) is none
}

test "nobody is inside an abandoned ticket" {
  (queue, place) = one_job()
  _ = put(99, 13)
  _ = take place
  expect find_job(queue) is none
}

test "a lock on another disk's file with the same inode doesn't count" {
  (queue, place) = one_job()
  place.kept.write_at(0, "scribble")
  _ = put(99, 1)
  give_lock(99, 5, :lent, place.kept)
  stat = place.kept.stat()
  device = stat.device + each(0, 1)
  Exec.register("stat", Script { steps: [:stdout("{device} {stat.inode}\n")] })
  expect (find_job(queue) is not none) == (device == stat.device)
}
