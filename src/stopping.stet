// The signals that end a job.
//
// A running job may start processes faster than they can be listed, and a process that was missed
// can't be told afterward from one that was started to clean up. So the whole job is *frozen* with
// SIGSTOP first, and none of it runs again until each process has its SIGTERM.
import tasks
import ./helpers
import ./label { ProcessId }
import ./processes { Sighting }

// A process that's waiting for a disk, or for a child of vfork, doesn't stop until that's over.
const longest_freeze = 500ms

// Listing a huge job once can take longer than that, and it takes more to find what it started
// meanwhile.
const fewest_listings = 4

// A job's processes, as one of its helpers sees them. That adopts every orphan, and has no other
// child but the keeper, so they're all of its descendants apart from that one.
pub data Tree { helper: ProcessId, keeper: ProcessId }

pub fn Tree.members(self) -> List<Sighting> {
  processes.descendants(@helper).filter(found => found.id != @keeper)
}

// Suspends the job's processes and returns them, with parents before their children.
pub fn Tree.freeze(self) -> Set<ProcessId> {
  claim before processes.signal(_, kind) { kind is :stop }

  deadline = Clock.monotonic() + longest_freeze
  var frozen = Set<ProcessId>(), previous = List<Sighting>(), listings = 0
  loop {
    members = @members()
    listings += 1
    var is_still = members == previous
    for member in members {
      if member.state is :exited { continue }
      frozen.add(member.id)
      if member.state is :active and processes.signal(member.id, :stop) is not :refused {
        is_still = false
      }
    }

    is_overdue = listings >= fewest_listings and Clock.monotonic() >= deadline
    if is_still or is_overdue or tasks.sleep(1ms) is not :woke { return frozen }
    previous = members
  }
}

pub fn terminate(frozen: [ProcessId]) {
  claim before processes.signal(_, kind) { kind is :term | :cont }

  // The job may have started one in another queue, whose command mustn't get a second SIGTERM.
  spared = Set.of(frozen.flat_map(process => helpers.relaying(process)))
  for process in frozen {
    if not spared.has(process) { _ = processes.signal(process, :term) }
  }

  // Children are continued first. A shell would take a suspended child for one that's done, and
  // Linux sends SIGHUP to a suspended group whose parent exits.
  for process in reverse frozen { _ = processes.signal(process, :cont) }
}

// Some may be missed, so repeat it until the job has ended.
pub fn Tree.kill(self) {
  claim before processes.signal(_, kind) { kind is :kill }

  for member in @members() { _ = processes.signal(member.id, :kill) }
}
