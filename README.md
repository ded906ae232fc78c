# turns

Wraps commands in a first-come queue built from file locks, so that a steady stream of readers can't
shut out a writer. Neighboring readers run together, and a writer runs alone. There's no daemon. It's
for Linux, and for a queue on a local disk. It uses /dev/null, /bin/sh and, from /usr/bin or /bin,
setsid(1), stat(1) and env(1). Ending a job needs the lists of children in /proc
(CONFIG_PROC_CHILDREN).

Build it with `stet build`, and copy tmp/main to your PATH as `turns`, where its users can both read
and run it. Then:

    $ mkdir queue
    $ turns read queue sleep 20 &
    $ turns write queue echo updated &
    $ turns read --wait 10m queue echo rendered &
    $ turns status queue
    TICKET  ROLE     PID      AGE  STATE          COMMAND
         1  reader  4101  0:00:03  running        sleep 20
         2  writer  4107  0:00:02  waiting for 1  echo updated
         3  reader  4109  0:00:01  waiting for 2  echo rendered

The queue's folder has to exist already, so that a mistyped name can't start a second line.
Everyone who takes turns needs to read and write the queue's folder, as with `chmod 1777 queue`.
Don't delete anything in it while jobs are in line.

- **Giving up.** A job waits for as long as it takes, or for `--wait TIME`. Killing a waiter also
  takes it out of the line.
- **Signals** that the wrapper can catch go on to its command, and Limits lists the others. The
  command ignores the signals that you ignore, except SIGPIPE, SIGXFSZ and SIGCHLD, and starts with
  none blocked. To have it ignore one of those, put `env --ignore-signal=PIPE` in front of it.
- **The command keeps** your terminal and streams, and your variables apart from those that begin
  with `STET_`. It keeps your other descriptors too, including those on /dev/null, but see Limits
  for folders and other devices. A write to one that you never opened fails. A wrapped `make` works
  under `make -j` as it does unwrapped.
- **The exit status** is the command's, even if it died of a signal. The wrapper's own codes are 123
  (the command was cut short), 124 (it gave up, or was stopped before its command started), 125 (it
  failed or was misused), 126 (the command can't be run) and 127 (not found).
- **A turn lasts** until the command and every process that it started have ended, even if the
  wrapper or its whole process group is killed, or the wrapper has returned. So don't start a daemon
  from a wrapped command. The status then says `wrapper gone`. A SIGTERM to the PID that it shows
  goes to the command, or once that has ended to the processes that have lost their parents. Repeat
  it if those leave children too. After a kill of the group it shows no PID, and `fuser` on the
  ticket finds the one to signal.
- **Don't kill by the program's file,** as `pidof /path/to/turns` does, since that finds a job's
  helpers too. Use `turns stop`, or signal the PID that the status shows.

## Ending a job that hangs
    $ turns read --limit 1h --grace 30s queue render north &
    $ turns status queue
    TICKET  ROLE     PID      AGE  STATE                  COMMAND
         4  reader  4115  0:00:01  running, 0:59:58 left  render north
    $ turns stop queue 4
    Stopped ticket 4.

The command and everything that it started get one SIGTERM, parents first, and are continued if they
were suspended. After the *grace*, which is 10 s or the job's `--grace TIME`, whatever remains gets
SIGKILL. A process that's started during the grace is left alone until then. Meanwhile the status
says `stopping`, and the line moves on once the last process has ended.

- **`--limit TIME`** does that so long after the command starts. Time spent suspended counts. It
  covers what the command leaves behind, even after the wrapper or its group has been killed.
- **`turns stop QUEUE TICKET`** does it now, or takes a job that hasn't started out of the line. It
  waits until the ticket is no longer held, though the ending goes on without it. It exits with 1 if
  nobody holds the ticket. It refuses with 125 if you may not signal the job, if the ticket is
  damaged, if the job has lost both of its helpers, or if a `turns` without `stop` started it.
- **The wrapper** exits with 123 if its command was running, so the tiles may be half written. It
  waits for the job's last process first. It exits with 124 if the command never started, and a
  command that had already ended keeps its own status.

## Calling a wrapped script from a job
    $ cat previews.sh
    turns read queue echo drawn
    $ turns write queue sh -c 'echo updated; sh previews.sh'
    updated
    drawn

A `turns read` or `turns write` that a job of the same queue has started, at any depth, runs its
command at once as a *step* of that job, even if others are waiting. Any path to the same folder is
the same queue. A call that names another queue takes a ticket there, and waits.

- **A step has no ticket** and no row in the status. The turn lasts until it has ended, and ending
  the job ends it, with one SIGTERM. Steps don't wait for each other, so if a job starts two at once,
  they run together even if they write.
- **A reader's job can't have a step that writes,** since other readers may be running. That call is
  refused with 125, so mark a job as `write` if any of its steps is.
- **The step's process becomes its command,** so that has your streams, descriptors, signals and
  variables, apart from those that begin with `STET_`. You get its exit status, or 126 or 127.
- **`--wait`, `--limit` and `--grace`** are checked, but only the job's own count. A step with a
  `--limit` says `turns: --limit is ignored inside ticket 4`, and runs.

## Limits
- **A queue is for one machine.** On NFS or SMB, its locks may not reach the others.
- **Everyone who may write to the queue's folder is trusted.** Deleting a held ticket lets the next
  job overlap its holder. Planting one that others can't read, or that has the highest possible
  number, makes every job end with 125 and name the file, until it's removed.
- **Put the queue on a disk that the tiles can't fill.** A job that can't write its ticket ends with
  125, even one that would have freed space.
- **SIGKILL aimed at both of a job's helpers,** by their pids or by the program's file, may allow an
  overlap. So may killing the backstop that way, and then the wrapper's group. The command dies, but
  a process that it started may run on beside the next job. Ending a job kills the helpers of any
  job that it has started in another queue, a moment before the rest of that one.
- **A step has to be able to see its job in /proc.** If both helpers have been killed, or are hidden
  from it, as by a sandbox, it needs one of the ticket's descriptors that it inherited. It's refused
  with 125 if only an ancestor still has one. If none has, it's taken for a new job, and may wait for
  its own.
- **A step needs an env(1) with `--default-signal`** (GNU coreutils 8.31) to start its command with
  signals as a job's are. It also needs this program's file to be where it was, and nice(1) if that
  path has a `=`. Otherwise the command keeps the signals that its caller blocks or ignores.
- **A job is ended with its wrapper's rights,** even if root asks. A process that the wrapper may not
  signal, as under sudo, keeps the turn, and `stop` waits for it.
- **A limit needs a helper that's running.** If the backstop is suspended by its pid, or is killed
  and the job is suspended, the limit waits until they're continued. `turns stop` does that.
- **Some signals aren't passed along.** SIGPIPE, SIGXFSZ, SIGURG and SIGCHLD are dropped, and so is
  SIGHUP under nohup. SIGTSTP, SIGSTOP, SIGCONT, SIGTTIN and SIGTTOU only act on the wrapper, so to
  suspend a job, signal its group, as Ctrl-Z does. SIGKILL, SIGABRT, the faults (SIGSEGV, SIGBUS,
  SIGILL, SIGFPE, SIGTRAP and SIGSYS) and signals 16, 32 and 33 kill the wrapper, and the command
  keeps its turn.
- **A signal may be doubled or lost.** SIGINT, SIGQUIT and SIGWINCH arrive once if they're sent to
  the group, as by Ctrl-C, but can be lost if they're sent to the wrapper and its helpers one by one.
  Any other is never lost that way, but may arrive twice from the group. Repeats of a signal may
  merge, even of a real-time one. A SIGQUIT can be lost in the instant when a step becomes its
  command, or a job that warns of a descriptor does. Just before that, it may print a stack trace.
- **Messages that aren't our own can still be stuck** while a ticket is held: a crash's, the Stet
  runtime's when descriptors run out, and setsid(1)'s if it can't start this program.
- **The wrapper needs three descriptors,** and takes the lowest that it can, usually 3 to 5. It steps
  over your files, pipes, stream sockets and terminals, and opens /dev/null again for the command.
  Anything else that's in its way, such as a folder or another device, is lost with a warning, and a
  write to it fails, so give that a higher number. A pipe that's stepped over loses its non-blocking
  mode, for the caller too, and stepping over more than 61 ends with 125.
- **MAKEFLAGS may be changed,** if it names a jobserver that the outer make has closed, and the two
  closed descriptors aren't 3 and 4. The ticket could be at those numbers, so they become `-2,-2`.
- **Root can overwrite a ticket's text** by opening a descriptor again by name, as in `> /dev/fd/5`,
  if that one was never opened or couldn't be passed. The locks and the limit still hold, but `stop`
  refuses the job.

## How it works
A ticket is a file such as `ticket-12-writer`, which its job holds locked. Tickets are numbered
under a brief lock on the folder. A reader waits for the locks of the writers ahead of it, and a
writer for those of everyone ahead. A ticket that isn't locked is abandoned, and the next job to
arrive removes it. The folder's lock isn't first-come, so a writer posts a *notice*, another locked
file, before it asks for that. A reader who finds one waits until that writer has its ticket.

The command runs under a *keeper*, another copy of this program that lasts for that one turn, and
the keeper under a third copy, the *backstop*. All three hold two locks on the ticket. The command
inherits only one, an `flock` on a read-only descriptor, so it can't unlock its own turn. If the
keeper is killed, the command is killed with it, and the backstop holds the turn for whatever the
command had started. If that's killed too, the turn lasts only for descendants that still have the
inherited lock.

The keeper and the command are in the wrapper's process group. The backstop starts the keeper there
and then moves to a session of its own, and only then does the wrapper hand over the command. So no
signal to the group reaches both helpers while a command runs. For the moment that the move takes,
a *waker* sees to it that the backstop isn't left suspended outside the group.

The backstop also ends the job, or the keeper does if that has been killed. A job's processes are
that helper's descendants. It suspends them all for a moment, so that none can start another unseen,
and continues them once each has its SIGTERM. `turns stop` only asks, by giving the ticket the mode
1454 and sending SIGCONT to the wrapper and helpers that hold it.

The wrapper and its helpers print nothing while they hold the ticket, since they'd be stuck if
nobody was reading. A helper sends its failure to the wrapper, which prints it once the ticket is
free. A warning is printed by the command's own process, before it becomes the command.

A call is a step if one of its ancestors is a helper that a running job's ticket names. If that
ticket is damaged or its helpers are gone, the call goes by which of them have the ticket's locks.

A wrapper adds about 8 ms to a command, or 16 ms beside 200 running readers, and a step adds about
5 ms. Waiters poll, so a turn may begin up to 100 ms after it's free. A line of 200 took about a
tenth of a core to wait, and one of 2,000 a core and a half.

| In src/ | What it has |
|-|-|
| line.stet | Who waits for whom |
| queue.stet, label.stet | The tickets on disk, and what's written in them |
| notices.stet, polling.stet | Letting a waiting writer get its ticket first, and waiting for a lock |
| wrapper.stet, keeper.stet, waker.stet | Holding the turn while the command runs |
| own_calls.stet | The program's calls to itself, and what each carries |
| messages.stet, relay.stet | Passing the command, its signals and its exit status between them |
| command.stet, descriptors.stet | Starting the command, with the descriptors that it should have |
| exits.stet, tools.stet | Exit statuses and failures, and running the system's small programs |
| jobserver.stet | Keeping make from taking the ticket for its jobserver |
| watch.stet, terms.stet | Ending a job when its limit is up, or it's asked to stop |
| stopping.stet, processes.stet, helpers.stet | Finding its processes, and signaling them |
| step.stet, masks.stet | Running a call from inside a job as a step |
| status.stet, stop.stet, main.stet | The status view, `turns stop` and the command line |

## What's proved
Each proof is about one process, and the calls that it makes. That several of them together never
overlap also rests on Linux's locks, and on what's only tested. No proof says that a job ever starts,
or that an ending ever does.

- **Who waits for whom.** By the line's rule, a writer never has its turn together with another job,
  and no newcomer passes a writer who has a ticket. Readers with no writer ahead may all run, and so
  may whoever is first.
- **Taking a ticket.** The folder is locked exclusively from before it's listed until the new ticket
  has its name. By then the ticket has both of its locks, and its number is higher than that of
  every ticket that was recognized in the listing. A writer only asks for the folder's lock between
  posting and withdrawing a notice, and a reader only after it has looked for notices. That a notice
  holds readers back is only tested.
- **Abandoned tickets.** A ticket only counts as abandoned if both of its locks are free, or if
  there's no regular file with its name. It only counts as held if one of them is busy. A job only
  sweeps up earlier tickets that it has found abandoned.
- **Starting.** Unless it's a step, `read` runs under a reader's ticket and `write` under a writer's,
  in the queue that you named. Apart from stat(1), a wrapper starts nothing until it has found every
  ticket that it waits for abandoned. It then starts at most one process, and hands that both of its
  ticket's locks. The one that's meant for the command was opened only to read.
- **Steps.** A call only takes a ticket if it has found no job of that queue around it. It only runs
  as a step if it has found one, and then it hasn't joined the line or waited in it. A step that
  writes only runs in a writer's job, though nothing keeps it apart from that job's other steps.
  Telling whether a call is inside a job is only tested. A mistake there would let an outsider skip
  the line, or make a job wait for itself.
- **Keeping the locks.** Once a ticket is issued, no code unlocks it or takes its locks again.
- **Staying.** The keeper arranges to adopt the job's orphans before it starts the command. The
  backstop does so before it says that it's ready, and the wrapper holds the command back until it
  hears that. From then on, unless it's killed or panics, a helper only leaves once it has seen a
  child end, and has then found no adopted process left. That holds while a job is being ended, too.
- **Ending a job.** A helper only decides to end its job if that job was asked to stop, or if the
  whole limit has passed since it found that the command had started. The ending names each process
  by its pid and start time together, and each helper makes at most one round of SIGTERM. The SIGKILL
  that follows waits for the grace, or for the time that the ticket gives as its end. It's only tested
  that no other code kills the job sooner, that the right processes are signaled, and that each gets
  just one SIGTERM.
- **Printing.** This program's own code prints nothing in a helper, nor in a wrapper from when it
  asks for a ticket until it has given that up. The exception is the library's locks, which log if
  they're told to wait forever. That they never are has only been tried by hand.
- **`turns stop`** only asks the job with the number that you gave, sends no signal but SIGURG and
  SIGCONT, and only succeeds once it has found that ticket abandoned.

## What's only tested
- **The queue as a whole:** that every ticket's name is recognized, that jobs which arrive together
  get different numbers, and that the line clears. src/queue.tests compares it with a plain list, and
  src/races.tests pauses and kills jobs at their file operations, on a simulated machine.
- **Holding the turn:** that the locks reach the keeper and stay open there and in the backstop, that
  the command inherits only one, that the backstop has left the wrapper's group when it's ready, and
  that the turn outlasts any signal to that group, and any kill that spares the keeper or the
  backstop.
- **The command's descriptors:** that /dev/null and your own reach it, that a write to any other
  fails, and that a wrapped make does what a bare one does.
- **Output that nobody reads:** that a limit or a `stop` still frees the line, with a full pipe or
  socket, after Ctrl-S and under `stty tostop`.
- **Ending a job:** that all of its processes are found and no others, the order of their signals,
  that the limit and the grace reach the helpers, how they tell that the command has started, what
  `stop` refuses, and the wrapper's status. A process that may not be signaled is only tested with a
  fake.
- **Steps:** that a call from inside finds its job and one from outside doesn't, that the turn lasts
  for a step, that its command starts or fails as a job's does, and that it gets one SIGTERM, even
  below a job of another queue. src/outsiders.tests has a wrapper leave at each point in an
  outsider's search.
- **The rest:** reading the command line, passing on the command, signals, exit statuses, `--wait`
  and the status view.

The scripts in test/ use real processes and terminals, and kill wrappers at random in a crowd. They
need Python 3, bash and util-linux, and one needs GNU make. slow/suspended.py takes two minutes, and
is run by hand. Sharing a queue between users has only been tried by hand, as one user among files
that belonged to others.
