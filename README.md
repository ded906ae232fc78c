# turns

When many jobs read a collection of map tiles, the nightly update may never find a moment to itself.
`turns` makes them all stand in one first-come line. You put it in front of each command, and mark
that as a reader or a writer. Neighboring readers run together, a writer runs alone, and nobody
passes a writer who came first. It's for Linux, and uses file locks with no daemon.

## Taking turns
Build it with `stet build`, and copy tmp/main to your PATH as `turns`, where its users can both read
and run it. Then make a folder for the queue. Here a slow reader arrives, then a writer, and then
another reader, a second apart. Your PIDs and times will differ.

    $ mkdir queue
    $ turns read queue sleep 5 &
    $ sleep 1; turns write queue echo updated &
    $ sleep 1; turns read queue echo rendered &
    $ sleep 1; turns status queue
    TICKET  ROLE     PID      AGE  STATE          COMMAND
         1  reader  4101  0:00:03  running        sleep 5
         2  writer  4107  0:00:02  waiting for 1  echo updated
         3  reader  4109  0:00:01  waiting for 2  echo rendered
    $ wait
    updated
    rendered

Each of those calls is a *job*, and its `turns` process is the *wrapper*. The folder has to exist
already, so that a mistyped name can't start a second line. Everyone who takes turns needs to read
and write it, as with `chmod 1777 queue`.

A job waits for as long as it takes, unless you kill it or put an option such as `--wait 10m` before
the queue's name. Its command keeps your terminal, descriptors and variables, apart from variables
that begin with `STET_`. It gets the signals that you send to the wrapper, and you get its exit
status, even if it died of a signal. The wrapper has five codes of its own:

| Code | What happened |
|-|-|
| 123 | The command was cut short, so the tiles may be half written. |
| 124 | The job gave up waiting, or was stopped before its command started. |
| 125 | The wrapper failed, or was misused. |
| 126 | The command can't be run. |
| 127 | The command wasn't found. |

A turn lasts until the command and every process that it started have ended, even if the wrapper has
returned or has been killed. The status then says `wrapper gone`. So don't start a daemon from a
wrapped command.

## Ending a job that hangs
`--limit` ends a job so long after its command starts, and `turns stop` ends one now.

    $ turns read --limit 1s queue sleep 600
    turns: ticket 4 reached its limit
    $ turns read queue sleep 600 2> errors &
    $ sleep 1; turns stop queue 5
    Stopped ticket 5.

The command and everything that it started get one SIGTERM. After the *grace*, which is 10 s or the
job's `--grace TIME`, whatever remains gets SIGKILL. Meanwhile the status says `stopping`.

`turns stop` also takes a waiting job out of the line. It returns once the job has left, or exits
with 1 if nobody holds that ticket. Use it in place of killing by the program's file, as with
`pidof /path/to/turns`. That also finds the job's two *helpers*, which hold its turn.

## Calling a wrapped script from a job
A call from inside a job of the same queue runs at once, as a *step* of that job.

    $ echo 'turns read queue echo drawn' > previews.sh
    $ turns write queue sh -c 'echo updated; sh previews.sh'
    updated
    drawn

A step has no ticket, and only its job's `--wait`, `--limit` and `--grace` count. A step that writes
is refused with 125 in a reader's job, so mark a job as `write` if any of its steps is. A call that
names another queue takes a ticket there, and waits.

## Limits
### Those that you may well meet
- A queue is for one machine and a local disk. On NFS or SMB, its locks may not reach the others.
- Give the queue a folder of its own. Among 80,000 other files, it's slow enough for readers with
  `--wait 0` to give up.
- Put it on a disk that the tiles can't fill, since a job that can't write its ticket ends with 125.
- Don't delete anything in that folder, or replace it, while jobs are in line. The next job could
  overlap them.
- Steps that one job starts together, as under `make -j`, run together even if they write.
- Two jobs that call each other's queues wait until one is ended or gives up.
- On a busy machine, `stop` may refuse a job in its first moments. A second `stop` works.
- A job is ended with its wrapper's rights, even if root asks. A process that the wrapper may not
  signal, as under sudo, keeps the turn, and `stop` waits for it.
- To suspend a job, signal its process group, as Ctrl-Z does. SIGTSTP, SIGSTOP, SIGCONT, SIGTTIN and
  SIGTTOU aren't passed along.
- A signal to the group may reach the command twice, unless it's SIGINT, SIGQUIT or SIGWINCH.
- A writer with 80,000 arguments can take seconds to arrive, and a reader may pass it meanwhile.

### Rare ones
- The program needs /dev/null, /bin/sh and, in /usr/bin or /bin, setsid(1), stat(1) and env(1).
  Ending a job needs the lists of children in /proc (CONFIG_PROC_CHILDREN).
- A job needs an open-file limit of about 28. At exactly 16, one gave 125 and left a helper holding
  its ticket, which neither `stop` nor SIGTERM ended. SIGKILL did.
- A job's command loses its ambient capabilities.
- A queue that's named by a descriptor, as `/dev/fd/9`, is refused.
- Everyone who may write to the folder is trusted. Planting a ticket that others can't read, or that
  has the highest possible number, makes every job end with 125 and name that file.
- If both of a job's helpers get SIGKILL, its command dies, but a process that it started may run on
  beside the next job. That can also happen for a moment to a job in another queue, when the job
  that started it is ended.
- If the backstop (one of the helpers) is suspended by its pid, or is killed and the job is
  suspended, the limit waits until they're continued. `turns stop` does that.
- A step that can't see its job's helpers in /proc needs a descriptor that it inherited for the
  ticket. It's refused with 125 if only an ancestor has one. If none has, it's taken for a new job,
  and may wait for its own.
- A step's command keeps the signals that its caller blocks or ignores, unless env(1) has
  `--default-signal` (GNU coreutils 8.31) and this program's file is where it was. If that file's
  path has a `=`, it needs nice(1) too.
- The wrapper drops SIGPIPE, SIGXFSZ, SIGURG and SIGCHLD, and SIGHUP under nohup. It dies of
  SIGKILL, SIGABRT, the faults (SIGSEGV, SIGBUS, SIGILL, SIGFPE, SIGTRAP and SIGSYS) and signals 16,
  32 and 33, while the command keeps its turn.
- SIGINT, SIGQUIT and SIGWINCH can be lost if they're sent to the wrapper and its helpers one by
  one. Repeats of any signal may merge.
- SIGQUIT makes a waiter print a stack trace. It can do that, or be lost, in the instant when a step
  becomes its command, or a job that warns of a descriptor does.
- If nobody reads a job's errors, it can be stuck with its ticket on a message from a crash, from
  the Stet runtime or from setsid(1).
- The wrapper takes three descriptors, usually 3 to 5. It steps over up to 61 of your files, pipes,
  stream sockets and terminals, and opens /dev/null again for the command. A folder or another
  device that's in its way is lost with a warning, so give that a higher number.
- A pipe, socket or terminal that's stepped over loses its non-blocking mode, for the caller too.
- If MAKEFLAGS names a jobserver that the outer make has closed, and that isn't on descriptors 3 and
  4, its numbers become `-2,-2`.
- Root can overwrite a ticket's text by opening its descriptor again, as in `> /dev/fd/5`. The locks
  and the limit still hold, but `stop` refuses the job.

## What's proved
Each proof is about one process, and the calls that it makes. That several of them never overlap
also rests on Linux's locks, and on what's only tested. No proof says that a job ever starts, or
that an ending ever does.

- By the line's rule, a writer never has its turn together with another job, and no newcomer passes
  a writer who has a ticket. Readers with no writer ahead may all run, and so may whoever is first.
- Tickets are issued under an exclusive lock on the folder. A new one is locked before it gets its
  name, and its number is higher than that of every ticket that was recognized there. After that, no
  code unlocks it or locks it again.
- A writer posts a notice before it asks for a ticket, and a reader looks for notices first. That a
  notice holds readers back is only tested.
- A ticket's file counts as abandoned only if both of its locks are free, and as held only if one is
  busy. A job only sweeps up earlier tickets that it has found abandoned.
- A job runs in the queue and the role that you named. Apart from stat(1), its wrapper starts
  nothing until it has found every ticket that it waits for abandoned. It then starts at most one
  process, and hands that both locks. The one that's meant for the command was opened only to read.
- A call only takes a ticket if it has found no job of that queue around it, and only runs as a step
  if it has found one. A step never joins the line, and one that writes only runs in a writer's job.
  Finding the job is only tested. A mistake there would let an outsider skip the line, or make a job
  wait for itself.
- One helper arranges to adopt the job's orphans before it starts the command. The other does so
  before it says that it's ready, and the wrapper holds the command back until it hears that. Unless
  it's killed or panics, each then stays until it has seen a child end and found no orphan left.
- A helper only decides to end its job if that was asked to stop, or if the whole limit has passed
  since it found the command started. Its ending has at most one round of SIGTERM, names each
  process by its pid and start time, and saves SIGKILL until the grace is over, by the helper's own
  count or the ticket's. That no other code kills the job sooner is only tested.
- This program's own code prints nothing in a helper, nor in a wrapper that has a ticket. The
  library's locks would log if they were told to wait forever, and that they never are has only been
  tried by hand.
- `turns stop` only asks the job that you named, sends no signal but SIGURG and SIGCONT, and only
  succeeds once it has found that ticket abandoned.

## What's only tested
- The queue as a whole is compared with a plain list, and its jobs are paused and killed at their
  file operations on a simulated machine. That checks that every ticket is recognized, that no two
  jobs get the same number, and that the line clears.
- The helpers keep both locks, the command inherits only one, and the turn outlasts any signal to
  the wrapper's group and any kill that spares a helper.
- Your arguments, signals and descriptors reach the command, and its exit status reaches you. A
  wrapped make does what a bare one does.
- A limit or a `stop` finds all of a job's processes and no others, gives each just one SIGTERM at
  the right time, and frees the line even if nobody reads the job's output.
- A call from inside a job finds it, and one from outside doesn't. The turn lasts for a step, whose
  command starts or fails as a job's does.
- The command line, `--wait`, the status view and what `stop` refuses are only tested too.

A process that may not be signaled is only tested with a fake. Sharing a queue between users has
only been tried by hand, as one user among files that belonged to others.

## For programmers
A ticket is a file such as `ticket-12-writer`, which its job holds locked. A reader waits for the
locks of the writers ahead of it, and a writer for those of everyone ahead. The command runs under
one helper, the *keeper*, and that under the other, the *backstop*. The comments at the top of
queue.stet and keeper.stet explain the design.

A wrapper adds about 8 ms to a command, and a step about 5 ms. Waiters poll, so a turn may begin up
to 100 ms after it's free. A line of 200 took about a tenth of a core to wait, and one of 2,000 a
core and a half.

| In src/ | What it has |
|-|-|
| main.stet, own_calls.stet | The user's command line, and the program's calls to itself |
| line.stet | Who waits for whom |
| queue.stet, label.stet | The tickets on disk, and what's written in them |
| notices.stet, polling.stet | Letting a waiting writer get its ticket first, and waiting for a lock |
| wrapper.stet, keeper.stet, waker.stet | Holding the turn while the command runs |
| messages.stet, relay.stet | Passing the command, its signals and its exit status between them |
| command.stet, descriptors.stet | Starting the command, with the descriptors that it should have |
| jobserver.stet | Keeping make from taking the ticket for its jobserver |
| exits.stet, tools.stet | Exit statuses and failures, and running the system's small programs |
| watch.stet, terms.stet | Ending a job when its limit is up, or it's asked to stop |
| stopping.stet, processes.stet, helpers.stet | Finding its processes, and signaling them |
| step.stet, masks.stet | Running a call from inside a job as a step |
| status.stet, stop.stet | The status view and `turns stop` |

`stet prove` checks the proofs, and `stet test --scripts` runs the tests. The scripts in test/ use
real processes, and need Python 3, bash, util-linux and GNU make. slow/suspended.py takes two
minutes, and is run by hand. NOTES.md has the rules that must always hold, and the finer ones.
