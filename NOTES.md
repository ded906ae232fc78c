# Notes

## Rules that must always hold
1. A writer never overlaps anyone, nor anything that's left of a job that's being ended. That holds
   whatever signal is sent to a wrapper or to its process group, and even if its command keeps
   running. The exceptions are SIGKILL aimed at both of a job's helpers, by their pids or by the
   program's file, and steps that one job starts together.
2. A reader who arrives after a waiting writer never gets in first.
3. Neighboring readers run together.
4. Only locks decide whether a ticket is abandoned. So a slow job keeps its place, however long it
   takes, and a dead job can't jam the line.
5. A command gets the signals that are sent to its wrapper, apart from those that README.md lists,
   and the caller gets its exit status.
6. Nothing that a command writes to a descriptor it was started with ends up in a ticket, unless
   root opens that descriptor again by name.
7. A job is only ended by its own limit, never early, or by a `stop` that names its ticket.
8. Ending a job gives the command of each of its steps just one SIGTERM. It never signals a process
   outside the job, even one that shares its process group or has been given one of its old pids.
9. Output that nobody reads never keeps a limit or a `stop` from freeing the line.
10. A step never waits in line, so a job can't get stuck behind itself. A call that no job started
    never runs as a step, and is never refused as one.
11. A command starts, or fails to start, in the same way as a step and as a job, with the same
    variables and exit status. README.md's limits on descriptors and on env(1) are the exceptions.

## Other rules
### Joining the line
- A writer has arrived once it has posted its notice. That's one new file, which took up to 60 ms on
  an overloaded machine. Otherwise, jobs that are waiting for their tickets get them in any order.
- `--wait` gives a job at least 5 s to get its ticket, even if its own time is shorter.
- A pipe, a link or a folder with a ticket's name counts as an abandoned ticket, and is swept up. A
  folder that has something in it is left where it is.
- A ticket holds the first 200 bytes of its command, which anyone who can enter the folder may read.

### Running the command
- A command that can't be started is only found out when its turn comes. The job has left the line
  by the time that the wrapper says so, and nothing is said if the wrapper has been killed.
- A command starts with no signal blocked. It ignores those that its caller does, except SIGPIPE,
  SIGXFSZ and SIGCHLD. To have it ignore one of those, start it by `env --ignore-signal=PIPE`.
- A wrapped `make` works under `make -j` as it does unwrapped.
- A script with no `#!` line is run by /bin/sh.
- If a command dies of signal 16, 32 or 33, the wrapper exits with 128 plus that number.
- Without setsid(1), a job ends with 125 when its turn comes, and runs nothing. Without stat(1),
  /dev/null counts as any other device.

### Descriptors
- A job's command has the ticket open, only to read, usually as descriptor 5. If the caller has low
  descriptors open, it's at up to three of the numbers that are left. So `>&5` is accepted, and it's
  the write that fails. So does a write to a descriptor that was lost with a warning.
- A command can't end or share its turn by unlocking the ticket's descriptors. If it asks for an
  fcntl lock on one, that fails, or if it's a shared one, waits for its own job.
- A job that would have to step over more than 61 descriptors ends with 125.
- The warning about a descriptor counts as the command's first output. The command waits until it's
  written, and that time counts toward the limit.
- A low descriptor on /dev/null may reach the command open for both reading and writing, whichever
  way the caller opened it.
- The caller's descriptors above 2 stay open until the turn ends, even if the wrapper has returned.

### The status view
- A job shows as `not started` from when its turn comes until it starts its command. One that stays
  so is suspended, and is holding up the line. If its ticket's text is damaged, the view can't tell,
  and says `has its turn`.
- A writer that's waiting for its ticket is named below the table, but a reader isn't.
- After `wrapper gone`, a SIGTERM to the PID that's shown goes to the command, or once that has
  ended to the processes that have lost their parents. It takes another if those leave children.
- Once a job's keeper has been killed, as by `kill -9 %1`, no PID is shown for what's left of it.
  `fuser` on its ticket finds the backstop, which passes on a SIGTERM, and `turns stop` works too.

### Steps
- A call is a step at any depth below its job, by any path to the same folder, and even if others
  are waiting. It has no row in the status view, and its process becomes its command.
- Only the job's own role counts, so a writer's `read` step may have a `write` step inside it.
- A step that's started during its job's grace runs, until the grace is over.
- A step's options are checked. With a `--limit` it says `turns: --limit is ignored inside ticket 4`
  and runs, but one that's refused says nothing of that.

### Ending a job
- A limit counts the time that a job spends suspended. It covers what the command leaves behind,
  even after the wrapper or its group has been killed.
- Ending a job suspends all of it for a moment, or for half a second if a process won't stop, so
  each process also gets a SIGCONT. A parent has its SIGTERM before any child runs again, but their
  handlers may run in any order. The grace counts from then.
- A process that can't be suspended in that time, and starts another just then, may leave that one
  with no SIGTERM. It's still killed after the grace, and so is one that's started during the grace,
  which is left alone until then.
- A job that's suspended again during its grace stays so until it's killed.
- When a job is ended, a job that it has started in another queue gets SIGTERM in each of its own
  processes, but not in its wrapper or helpers, which would pass on a second. A waiter does get it.
- A wrapper whose command was cut short waits for the job's last process. If its command had already
  ended by itself, it keeps that status and says nothing of the ending.
- A SIGTERM to a wrapper that's waiting for its job's last process goes to the processes that have
  lost their parents.
- A waiter that has been asked to stop shows as `stopping` until it has left. If it's suspended, and
  `stop` was killed in the instant between asking and continuing it, it takes another `stop`.
- An ending goes on if its `stop` is killed. `stop` also prints `Stopped ticket 4.` for a job that
  was already being ended.
- `stop` refuses with 125 if the caller may not signal the job, if the ticket is damaged, if the job
  has lost both of its helpers, or if a `turns` without `stop` started it.
- If /proc doesn't list a process's children, `--limit` and `stop` are refused with 125.
