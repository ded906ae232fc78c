import system { FakeDisk }
import ./fake_proc { fork, list_child, put, put_lock_line, stat_line }

with Fs, Disk, FileInfo, FileControl = FakeDisk.new()

fn pids_below(root: ProcessId) -> List<Int> { descendants(root).map(found => Int(found.id.pid)) }

test "no name can disguise a process" (name: Text) {
  stat = stat_line(9, name + each("", ") Z 1 ", "\n("), "S", 4, 1, 77)
  id = ProcessId { pid: 9, start_time: 77 }
  expect parse_stat(9, stat) == Sighting { id, parent: 4, state: :active }
}

test "a process has only exited once all of its threads have" {
  expect parse_stat(9, stat_line(9, "sh", "Z", 4, 1, 77))?.state == :exited
  expect parse_stat(9, stat_line(9, "sh", "Z", 4, 2, 77))?.state == :active
  expect parse_stat(9, stat_line(9, "sh", "T", 4, 2, 77))?.state == :suspended
}

// Each number picks the parent of one more process.
type Forks = List<u8> where it.size <= 12

test "a process's descendants are found, parents first, and nobody else is" (forks: Forks) {
  _ = put(1, 0)
  root = fork(1, 2)
  var expected = List<Int>()
  for index, choice in forks {
    parent = 1 + Int(choice) % (index + 2)
    _ = fork(parent, index + 3)
    if parent == root.pid or expected.has(parent) { expected.push(index + 3) }
  }

  pids = pids_below(root)
  expect pids.sorted() == expected
  for index, found in descendants(root) {
    expect found.parent == root.pid or pids[..index].has(found.parent)
  }
}

test "a lineage goes up as far as it can be seen" {
  top = put(5, each(0, 4))
  middle = fork(5, 30)
  _ = fork(5, 31)
  bottom = fork(30, 20)
  expect lineage(20) == [bottom, middle, top]
}

test "any thread's children are found, and each of them once" {
  root = put(10, 1)
  _ = fork(10, 20)
  _ = put(21, 10)
  for child in [20, 21] { list_child(10, 11, child) }
  expect pids_below(root) == [20, 21]
}

test "a stranger that has been given a child's pid isn't found" {
  root = put(10, 1)
  _ = fork(10, 20)
  _ = put(20, 1, start: 2)
  expect pids_below(root).is_empty()
}

test "nor are the children of a stranger that has been given the parent's pid" {
  root = put(10, 1)
  _ = put(10, 1, start: 2)
  _ = fork(10, 20)
  expect pids_below(root).is_empty()
}

test "a process only keeps a ticket if it has the wrapper's own kind of lock on that file" {
  io.save("ticket", "")
  ticket = io.open("ticket")
  inode = ticket.stat().inode
  (lock, expected) = each(
    (Text("OFDLCK ADVISORY  WRITE -1 fe:00:{inode} 0 0"), true),
    (Text("OFDLCK ADVISORY  WRITE -1 fe:00:1{inode} 0 0"), false),
    (Text("OFDLCK ADVISORY  READ -1 fe:00:{inode} 0 0"), false),
    (Text("FLOCK  ADVISORY  WRITE 9 fe:00:{inode} 0 EOF"), false),
  )
  process = put(10, 1)
  put_lock_line(10, 5, lock)
  expect keeps(process, ticket) == expected
  _ = put(10, 1, start: 2)
  expect keeps(process, ticket) == false
}
