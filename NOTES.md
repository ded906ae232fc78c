# Notes

## Open questions
- **How far does rule 1 have to go when every holder of the ticket is killed?** It holds while a
  job's keeper, its backstop or a process with the inherited lock is alive. If the keeper and the
  backstop both get SIGKILL, the command dies, but a descendant without that lock runs on beside the
  next job. `kill -9 $(pidof /path/to/turns)` is enough for that, and so is a SIGKILL to the whole
  group if that descendant has left it. No file lock can cover that. A control group could, but the
  spec says that only locks decide.
- **Can everyone who may write to the queue's folder be trusted?** Here they are. Deleting a held
  ticket lets the next job overlap its holder. Planting one that others can't read, or that has the
  highest possible number, makes every job end with 125 and name the file, until it's removed.
- **Does a process that a command leaves behind still have its turn?** Here it does, since it may
  still be working on the tiles. The price is that a command which starts a daemon holds up the line
  until that daemon ends.
- **Does rule 6 mean every signal?** The runtime can't catch some, so they aren't passed along.
  SIGPIPE, SIGXFSZ and SIGURG are dropped, and SIGTTIN and SIGTTOU are left to job control. SIGABRT
  and the faults, such as SIGSEGV, kill the wrapper as SIGKILL does, and the command keeps its turn.
  Under nohup, SIGHUP is dropped. Repeats of a signal may merge, even of a real-time one.
- **Should SIGTSTP and SIGCONT be passed along?** Here they only act on the wrapper, so to suspend a
  job, signal its group, as Ctrl-Z does. Passing them on could stop a job again just after `fg`.
- **Is a doubled signal or a lost one worse?** The keeper can't tell one that's sent to the process
  group from one that's sent to the wrapper and to itself, as by `pidof /path/to/turns`. It takes
  SIGINT, SIGQUIT and SIGWINCH for the first, so they arrive once from Ctrl-C and can be lost in the
  second case. Any other signal is never lost that way, but may arrive twice from the group.
- **Should a job be refused if its descriptors can't all be kept?** The ticket takes the three lowest
  free ones, usually 3 to 5, and the runtime can only step over files, pipes, stream sockets and
  terminals. Here the ticket replaces anything else, with a warning. So after `3> /dev/null`, what
  the command writes to 3 goes into its ticket, which others can read. A pipe that's stepped over
  loses its non-blocking mode, for the caller too, and stepping over more than 61 ends with 125.
- **Should jobs run when the queue's disk is full?** Here they end with 125 if they can't write their
  ticket's text, even one that would free space. Running without it would blind the status view and
  the check for nested jobs.
- **Is the shared folder shared between machines?** Here it's shared between the users of one
  machine. On NFS or SMB, the lock under which tickets are issued may not reach other machines.

## Rules that must always hold
1. A writer never overlaps anyone, even when a wrapper is killed and its command keeps running.
2. A reader who arrives after a waiting writer never gets in first.
3. Neighboring readers run together.
4. A slow job keeps its place, however long it takes.
5. A dead job can't jam the line.
6. My command gets the signals that I send to its wrapper, and I get its exit status.

## Other rules
- A writer has arrived once it has posted its notice. That's one new file, which took up to 60 ms on
  an overloaded machine. Otherwise, jobs that are waiting for their tickets get them in any order.
- The queue's folder has to exist already, so that a mistyped name can't start a second line.
- A pipe, a link or a folder with a ticket's name counts as an abandoned ticket, and is swept up. A
  folder that has something in it is left where it is.
- A command that can't be started is only found out when its turn comes.
- A command can't end or share its turn by unlocking the ticket's descriptors. If it asks for an
  fcntl lock on one, it waits for its own job.
- The caller's descriptors above 2 stay open until the turn ends, even if the wrapper has returned.
- A script with no `#!` line is run by /bin/sh.
- If a command dies of signal 16, 32 or 33, the wrapper exits with 128 plus that number.
- A command starts with SIGPIPE, SIGXFSZ and SIGCHLD at their defaults, even after `trap '' PIPE`.
- `--wait` gives a job at least 5 s to get its ticket. That only matters while another is suspended
  on its way to getting one, or while someone else has locked the folder.
- The status view shows a job as `not started` from when its turn comes until it starts its command.
  One that stays so is suspended, and is holding up the line. If its ticket's text is damaged, the
  view can't tell, and says `has its turn`.
- The status view names a writer that's waiting for its ticket below the table, but not a reader.
- Once a job's keeper has been killed, the status view shows no PID for what's left of it. `fuser` on
  its ticket finds the backstop, which passes on a SIGTERM.
- A ticket holds the first 200 bytes of its command, which anyone who can enter the folder may read.
- A job is refused, with 125, if another job of the same queue started it. It could wait forever.
