# Notes

## Open questions
- **How far does rule 1 have to go when every holder of the ticket is killed?** It holds while a
  job's keeper, its backstop or a process with the inherited lock is alive. If the keeper and the
  backstop both get SIGKILL, the command dies, but a descendant without that lock runs on beside the
  next job. So does one that has left the process group, if the whole group gets SIGKILL. No file
  lock can cover that. A control group could, but the spec says that only locks decide.
- **Does a process that a command leaves behind still have its turn?** Here it does, since it may
  still be working on the tiles. The price is that a command which starts a daemon holds up the line
  until that daemon ends.
- **Does rule 6 mean every signal?** The runtime can't catch some, so they aren't passed along.
  SIGPIPE, SIGXFSZ and SIGURG are dropped, and SIGTTIN and SIGTTOU are left to job control. SIGABRT
  and the faults, such as SIGSEGV, kill the wrapper as SIGKILL does, and the command keeps its turn.
- **Is the shared folder shared between machines?** Here it's shared between the users of one
  machine. On NFS or SMB, the lock under which tickets are issued may not reach other machines.

## Rules that must always hold
1. A writer never overlaps anyone, even when a wrapper is killed and its command keeps running.
2. A reader who arrives after a waiting writer never gets in first.
3. Neighboring readers run together.
4. A slow job keeps its place, however long it takes.
5. A dead job can't jam the line.
6. My command gets the signals that I send to its wrapper, and I get its exit status.

## Other rules
- A writer has arrived once it has posted its notice. That's one new file, which took up to 60 ms on
  an overloaded machine. Otherwise, jobs that are waiting for their tickets get them in any order.
- The queue's folder has to exist already, so that a mistyped name can't start a second line.
- A pipe, a link or a folder with a ticket's name counts as an abandoned ticket, and is swept up. A
  folder that has something in it is left where it is.
- A command that can't be started is only found out when its turn comes.
- A command finds the ticket open at the three lowest free descriptors, usually 3 to 5. If the caller
  has a folder or a device other than a terminal open at one of those, the ticket replaces it, with
  a warning.
- A command can't end or share its turn by unlocking those descriptors. If it asks for an fcntl lock
  on one, it waits for its own job.
- SIGINT, SIGQUIT and SIGWINCH reach the command once, even if they're sent to the whole process
  group. Any other signal that's sent to the group may reach it twice.
- SIGSTOP, SIGTSTP and SIGCONT aren't passed along. To suspend a job, signal its group, as Ctrl-Z does.
- A command starts with SIGPIPE, SIGXFSZ and SIGCHLD at their defaults, even after `trap '' PIPE`.
- `--wait` gives a job at least 5 s to get its ticket. That only matters while another is suspended
  in the middle of getting one, or while someone else has locked the folder.
- The status view shows a job as `not started` from when its turn comes until it starts its command.
  One that stays so is suspended, and is holding up the line. If its ticket's text is damaged, the
  view can't tell, and says `has its turn`.
- The status view names a writer that's waiting for its ticket below the table, but not a reader.
- Once a job's keeper has been killed, the status view shows no PID for what's left of it. `fuser` on
  its ticket finds the backstop, which passes on a SIGTERM.
- A ticket holds the first 200 bytes of its command, which anyone who can enter the folder may read.
- A job is refused, with 125, if another job of the same queue started it. It could wait forever.
