// The folder's lock, under which tickets are issued, goes to whoever tries it first and not to
// whoever has waited longest. So before a writer asks for it, it posts a *notice*: a locked file
// such as ticket-wanted-4107-583920, which takes no lock that another job could be holding. A
// reader lets the writers whose notices it finds get their tickets first.
//
// Notices only decide who gets the lower ticket. Keeping jobs apart never depends on them.
import file_details
import io
import unix
import ./label { Pid }
import ./polling { Polling }

// The tag is random, so that no name is used twice.
data Notice { pid: Pid, tag: Int }

// A notice that this process holds.
pub type Posted { notice: Notice, file: io.File }

fn file_name(notice: Notice) -> Text { "ticket-wanted-{notice.pid}-{notice.tag}" }

fn parse_file_name(name: Str) -> Notice? {
  (pid, tag) = (try name.strip_prefix("ticket-wanted-")).cut('-')
  notice = Notice { pid: try Pid.of(try pid.to_int()), tag: try (try tag).to_int() }
  if file_name(notice) == name { notice } else { none }
}

pub fn post(folder: io.Folder) -> Posted {
  // Until the file is locked, a reader may take it for a dead writer's, and remove it.
  loop {
    notice = Notice { pid: Process.pid(), tag: Random.below(Int.max_value()) }
    file = folder.create_new(file_name(notice), none, mode: 0o600)
    file.lock(0s) catch io.Error { reason: :busy, .. } { continue }
    file_details.set_metadata(file, mode: 0o644)
    if folder.exists(file_name(notice)) { return Posted { notice, file } }
  }
}

pub fn Posted.withdraw(take self, folder: io.Folder) { discard(folder, @notice) }

fn list(folder: io.Folder) -> List<Notice> {
  folder.list_names().filter_map(name => parse_file_name(name))
}

// Returns the pids of the writers that are waiting for their tickets.
pub fn writers(folder: io.Folder) -> List<Pid> {
  list(folder).filter(notice => inspect(folder, notice) is :held).map(notice => notice.pid)
}

// Waits until the writers that want a ticket now have theirs, or have left.
pub fn let_writers_go_first(folder: io.Folder, deadline: MonotonicTime) {
  for notice in list(folder) {
    var polling = Polling.until(deadline)
    loop {
      match inspect(folder, notice) {
        :held => polling.pause()
        :absent => break
        :unlocked(file) => {
          // Our lock lasts until it's removed, so a writer who is still posting it will find out.
          discard(folder, notice)
          file.unlock()
          break
        }
      }
    }
  }
}

// An unlocked notice comes with a shared lock of ours on it.
type State = held | absent | unlocked(io.File)

fn inspect(folder: io.Folder, notice: Notice) -> State {
  // One that we may not read is another user's, who hasn't finished posting it.
  file = folder.open(file_name(notice)) catch e {
    if e.reason is :missing | :is_folder | :not_file | :link | :denied { return :absent }
    fail e
  }

  file.lock(0s, shared: true) catch io.Error { reason: :busy, .. } { return :held }
  :unlocked(file)
}

fn discard(folder: io.Folder, notice: Notice) {
  claim before io.Folder.remove(_, name, _) { name == file_name(notice) }

  // Another user's stays in a sticky folder, where it's in nobody's way.
  folder.remove(file_name(notice), durable: false) catch io.Error { reason: :denied, .. } {}
}
