// Finding a job's processes in /proc, and signaling them. A process is always named by its pid and
// its start time together, so one that's later given the same pid is never taken for it.
import io
import unix { SignalKind }
import ./label { Pid, ProcessId }
import ./tools

// One that has exited hasn't been reaped yet.
pub type State = active | suspended | exited

pub data Sighting { id: ProcessId, parent: Int, state: State }

fn parse_stat(pid: Pid, stat: [u8]) -> Sighting? {
  // The name comes first, in parentheses, and may have any bytes in it.
  (_, after_name) = stat.cut_last(')')
  fields = (try after_name).words().list()
  if fields.size < 20 { return none }

  // A process whose first thread has exited shows as a zombie, though its others run on.
  has_other_threads = (try fields[17].to_int()) > 1
  state: State = match fields[0] {
    ['T'] | ['t'] => :suspended
    ['Z'] | ['X'] if not has_other_threads => :exited
    else => :active
  }

  id = ProcessId { pid, start_time: try fields[19].to_int() }
  Sighting { id, parent: try fields[1].to_int(), state }
}

// Returns none if it's gone or can't be seen. A process that's missed is only spared a signal,
// since the end of a turn never depends on anything here.
pub fn with_pid(pid: Int) -> Sighting? {
  stat = io.read("/proc/{pid}/stat") catch _ { return none }
  parse_stat(try Pid.of(pid), stat)
}

pub fn state_of(process: ProcessId) -> State? {
  found = try with_pid(process.pid)
  if found.id == process { found.state } else { none }
}

// Returns the process, its parent, its parent's parent and so on, as far as they can be seen.
pub fn lineage(pid: Int) -> List<ProcessId> {
  // An ancestor that exits meanwhile breaks the chain, but by the next try its child has been
  // adopted. So the chain is whole once two tries agree, even on the parent that can't be seen.
  var previous = List<(ProcessId, Int)>()
  loop {
    var links = List<(ProcessId, Int)>(), next = pid
    while with_pid(next) is some(process) {
      links.push((process.id, process.parent))
      next = process.parent
    }

    if links == previous { return links.map(link => link.0) }
    previous = links
  }
}

// Returns the arguments of a process that was started from /proc/PID/exe, as a helper is. No
// other's are read, since that could hang on one that's stuck waiting for a disk.
pub fn arguments_of_copy(process: ProcessId) -> List<Text> {
  name = io.read_text("/proc/{process.pid}/comm") catch _ { return [] }
  if name != "exe\n" { return [] }

  line = io.read_text("/proc/{process.pid}/cmdline") catch _ { return [] }
  (_, some(arguments)) = line.cut('\0') else return []  // The program's path comes first.
  arguments.split('\0').map(argument => Text(argument))
}

// Linux can be built without these lists, and no job's processes could then be found.
pub fn can_list_children() -> Bool {
  io.exists("/proc/{Process.pid()}/task/{Process.pid()}/children")
}

// Each thread has its own children.
fn listed_children(pid: Pid) -> List<Int> {
  var pids = Set<Int>()
  threads = io.list_names("/proc/{pid}/task") catch _ { return [] }
  for thread in threads {
    listed = io.read("/proc/{pid}/task/{thread}/children") catch _ { continue }
    pids.extend(listed.words().filter_map(word => word.to_int()))
  }

  pids.keys()
}

pub fn children(parent: ProcessId) -> List<Sighting> {
  found = listed_children(parent.pid)
    .filter_map(pid => with_pid(pid))
    .filter(child => child.parent == parent.pid)

  // If the parent still has its pid now, it had it when each of those named that as its parent's.
  if state_of(parent) is none { [] } else { found }
}

// Parents come before their children. Any that start or lose their parents meanwhile may be missed.
pub fn descendants(root: ProcessId) -> List<Sighting> {
  var found = children(root), next = 0
  while next < found.size {
    found.append(children(found[next].id))
    next += 1
  }

  found
}

// Whether the process has the lock that a job's wrapper and helpers keep on this ticket. Returns
// none if we may not look.
pub fn keeps(process: ProcessId, ticket: io.File) -> Bool? {
  inode = ticket.stat().inode
  has_lock: Bool? = (not with_lock(process.pid, "OFDLCK", inode).is_empty()) catch e {
    if e.reason is :denied { none } else { false }
  }

  if state_of(process) is none | some(:exited) { false } else { has_lock }
}

// Whether the process is seen to have the lock on this ticket that a command inherits.
pub fn has_lent_lock(process: ProcessId, ticket: io.File) -> Bool {
  claim never uses Exec.spawn except [tools.ask]
  claim before tools.ask(tool, _) { tool == "stat" }

  stat = ticket.stat()
  descriptors = with_lock(process.pid, "FLOCK", stat.inode) catch _ { return false }

  // A file on another disk may have the same inode. The runtime won't follow these links.
  descriptors.any(descriptor => {
    found = tools.ask("stat", ["-L", "-c", "%d %i", "/proc/{process.pid}/fd/{descriptor}"])
    found == "{stat.device} {stat.inode}\n"
  })
}

// Returns the descriptors that have an exclusive lock of this kind. The device isn't compared,
// since on btrfs it isn't the one that stat gives.
fn with_lock(pid: Pid, kind: Str, inode: Int) -> List<Text> {
  io.list_names("/proc/{pid}/fdinfo").filter(descriptor => {
    path: Path = "/proc/{pid}/fdinfo/{descriptor}"
    details = io.read_text(path) catch io.Error { reason: :missing, .. } { return false }
    details.lines().any(line => is_lock(line, kind, inode))
  })
}

fn is_lock(line: Str, kind: Str, inode: Int) -> Bool {
  line.words().list() is ["lock:", _, found, _, "WRITE", _, file, ..]
    and found == kind
    and file.ends_with(":{inode}")
}

pub type Delivery = sent | gone | refused

pub fn signal(process: ProcessId, kind: SignalKind) -> Delivery {
  claim never uses ProcessControl except [ProcessControl.signal_exact]
  claim before ProcessControl.signal_exact(pid, start, sent) {
    pid == process.pid and process.start_time == start and sent == kind
  }

  start_time = process.start_time else return :refused
  if process.pid == 1 { return :refused }

  match ProcessControl.signal_exact(process.pid, start_time, kind) {
    :done => :sent
    :failed(:missing) => :gone
    :failed(_) => :refused
  }
}

pub fn continue_if_suspended(process: ProcessId) {
  claim before signal(_, kind) { kind is :cont }

  if state_of(process) == :suspended { _ = signal(process, :cont) }
}
