import sim
import system { FakeDisk }
import unix { SignalKind }
import ./fake_proc
import ./label { Pid }

with Fs, Disk, FileInfo, FileControl = FakeDisk.new(), Process, ProcessControl = fake_machine()

fn fake_machine() -> unix.FakeProcess {
  unix.FakeProcess { live_pids: [9, 10, 11, 20, 30, 31, 32], start_times: Map.of_pairs([(32, 2)]) }
}

fn start(parent: Int, child: Pid, state: Str = "T") {
  _ = fake_proc.put(child, parent, state: state)
  fake_proc.list_child(parent, parent, child)
}

// The wrapper is 9, and 20 is another child of its. The command is 31, and its worker is 30.
fn job(worker_state: Str) -> Tree {
  _ = fake_proc.put(9, 1)
  start(9, 20)
  tree = Tree { helper: fake_proc.fork(9, 10), keeper: fake_proc.fork(10, 11) }
  start(11, 31)
  start(31, 30, worker_state)
  tree
}

fn sent(kind: SignalKind) -> List<Int> {
  Process.sent_signals.filter(signal => signal.what == kind).map(signal => signal.pid)
}

test "only the job is signaled, parents first, and it's continued children first" {
  tree = job("T")
  terminate(tree.freeze().keys())
  tree.kill()
  expect Process.sent_signals.map(signal => "{signal.what.name} {signal.pid}").join(", ")
    == "term 31, term 30, cont 30, cont 31, kill 31, kill 30"
}

test "an inner job's wrapper only gets a SIGTERM to pass on if its command hasn't started" {
  tree = job("T")
  fake_proc.make_copy(30, "--keeper 7 31,1,,0 4 3 5")
  has_started = each(false, true)
  if has_started { start(30, 20) }
  terminate(tree.freeze().keys())
  expected: List<Int> = if has_started { [20] } else { [31, 30] }
  expect sent(:term) == expected
  expect sent(:cont).has(30) and sent(:cont).has(31)
}

test "a process that won't stop delays the SIGTERM only briefly, and its late child gets one" {
  tree = job("D")
  began = Clock.monotonic()
  (frozen, _) = tasks.all(
    () => tree.freeze(),
    () => {
      _ = tasks.sleep(100ms)
      start(30, 20)
    },
  )
  terminate(frozen.keys())
  expect sent(:term) == [31, 30, 20]
  expect sent(:stop).has(30) and sent(:stop).all(pid => sent(:cont).has(pid))
  expect Clock.monotonic() - began < 1s
}

test "a stranger that's given a pid after the job was listed isn't signaled" {
  tree = job("T")
  start(30, 32, "S")
  terminate(tree.freeze().keys())
  tree.kill()
  expect Process.sent_signals.all(signal => signal.pid != 32)
}

test "a process that we may not signal holds up nobody's SIGTERM" {
  sim.set_max_delay(0ms)  // Only the freeze's own pauses are timed.
  tree = job("S")
  for _ in 0..2 { ProcessControl.signal_exact.answer_next(:failed(:denied)) }
  began = Clock.monotonic()
  terminate(tree.freeze().keys())
  expect sent(:term).has(31) and Clock.monotonic() - began < 10ms
}
