// A /proc on the fake disk.
import io
import ./label { Pid, ProcessId }

pub fn stat_line(pid: Int, name: Str, state: Str, parent: Int, threads: Int, start: Int) -> Text {
  "{pid} ({name}) {state} {parent} 7 7 0 -1 4194368 6 4 0 2 0 0 2 2 20 0 {threads} 0 {start} 47 4\n"
}

// Gives this pid to a process, in place of any that had it.
pub fn put(pid: Pid, parent: Int, start: Int = 1, state: Str = "S") -> ProcessId {
  io.make_folders("/proc/{pid}/task")
  io.save("/proc/{pid}/stat", stat_line(pid, "sh", state, parent, 1, start))
  ProcessId { pid, start_time: start }
}

pub fn list_child(parent: Int, thread: Int, child: Int) {
  io.make_folders("/proc/{parent}/task/{thread}")
  io.append_lines("/proc/{parent}/task/{thread}/children", "{child}\n")
}

pub fn fork(parent: Int, child: Pid) -> ProcessId {
  list_child(parent, parent, child)
  put(child, parent)
}

pub fn make_copy(pid: Int, arguments: Str) {
  io.save("/proc/{pid}/comm", "exe\n")
  io.save("/proc/{pid}/cmdline", "/proc/self/exe {arguments} ".replace(" ", "\0"))
}

// The two locks on a ticket, with the names that /proc gives their kinds.
pub table Lock | kind: Str {
  lent         | "FLOCK"
  kept         | "OFDLCK"
}

// Shows this as the lock on one of the process's descriptors.
pub fn put_lock_line(pid: Int, descriptor: Int, line: Str) {
  io.make_folders("/proc/{pid}/fdinfo")
  io.save("/proc/{pid}/fdinfo/{descriptor}", "pos:\t0\nlock:\t1: {line}\n")
}

pub fn give_lock(pid: Int, descriptor: Int, lock: Lock, ticket: io.File) {
  put_lock_line(pid, descriptor, "{lock.kind} ADVISORY WRITE -1 fe:00:{ticket.stat().inode} 0 0")
}
