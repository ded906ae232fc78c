# Reviews

## 2027-01-07, of commit 9281882
Tried with the built program, as one user, with dash and GNU coreutils 9.1. Not tried: a second
user, a container, NFS and an older env(1).

- About 50 commands, each run bare, as a job and as a step: odd files and PATHs, bytes that aren't
  UTF-8, closed and full streams, resource limits, and ignored or blocked signals.
- 15 paths to one queue, bad options, too few descriptors, and 13 signals sent as a step starts.
- Stopping a step below a job of another queue, with up to two of the six wrappers and helpers killed
  or suspended (43 ways), and 60 limits that ran out while steps were starting. Each of about 1,400
  commands got one SIGTERM.
- 1,200 jobs from 20 callers at once, each with a step that outlived its command. No writer
  overlapped anyone.

### Bugs, worst first
All three are in steps. The same call gives the right answer as a job. Each begins with `mkdir q`.

1. **A step whose program can't be run is read as a shell script, and may report success.**

       head -c 4096 /dev/zero > draw; chmod +x draw    # as a crash can leave a file
       turns read q ./draw                             # 126, "Exec format error"
       turns write q turns read q ./draw               # 0, and no output

   The step should give 126, as the ticket and README.md say, and as the job does. It gave 0, so the
   nightly update would go on as if the previews had been drawn. A program for another processor
   (/bin/true with the byte at offset 18 set to 0xb7) gave 2 and a shell's syntax error. One that was
   cut short (`head -c 100 /bin/ls`) gave 127, and left a file with a garbage name in the working
   folder.

2. **A step loses variables if its command's path has a `=` in it.**

       mkdir zoom=12; cp /usr/bin/printenv zoom=12/show
       env map.style=night turns read q zoom=12/show map.style                 # night
       turns write q env map.style=night turns read q zoom=12/show map.style   # nothing, and 1

   The step should print `night`, since it "gets its variables, as any wrapped command does". With
   no warning, it lost those whose names a shell wouldn't accept, had `IFS` and `OPTIND` reset, and
   gained `PWD`. Functions from bash's `export -f` are lost too, so a script in that folder which
   called one ended with 127. From a folder without a `=`, all of them arrived.

3. **A SIGQUIT in a step's first milliseconds can be lost, or print a stack trace.** From inside a
   job, start `turns read q sleep .5` with SIGQUIT at its default, and send it one after a random 0
   to 6 ms. It should die of the signal and add no output, as 500 of 500 jobs did. Of 500 steps, 11
   ran to the end and gave 0, and 88 died but printed `waits: stack 1, 1 child tasks` and a trace on
   standard error. With SIGQUIT ignored, 54 of 200 printed the trace. README.md only allows for a
   lost SIGQUIT when it's sent to a wrapper and its helpers one by one. The other 12 signals were
   never lost.

### For the owner to decide
Each of these was seen. README.md or NOTES.md names all but the last two.

- **Two writing steps of one job overlap.** A script that adds 1 to a file under `turns write` was
  started twice at once. By hand the file ended at 2. Inside a writer's job it ended at 1, with no
  warning. So a script that's safe by hand isn't safe under `make -j` or `xargs -P` in a job.
- **A `write` inside a reader's job is refused with 125,** though the ticket says that it runs.
  Running it would let a writer overlap other readers.
- **After SIGKILL to both helpers,** the next writer ran beside a worker that had closed its
  descriptors. Where only a sibling still had them, a call from inside waited for its own job.
- **Deleting a held ticket, or moving the queue's folder aside and making a new one,** let two
  writers overlap with no warning. So the queue mustn't be in a folder that the update replaces.
- **A SIGTERM to a job's process group reached its command twice,** 20 times in 20. Many programs
  take a second one as "stop without cleaning up".
- **After root writes to `/dev/fd/3`,** `stop` refuses the job. When that happened during the grace
  and the backstop was then killed, a step's command got a second SIGTERM.
- **One job or file can hold up everyone.** A daemon that a command leaves keeps the turn until it's
  stopped, and a planted ticket with the highest number makes jobs end with 125.
- **A folder on descriptor 3 doesn't reach a job's command,** though there's a warning.
- **Two jobs that each call the other's queue wait for each other** until a limit ends one. Each
  queue's status shows an ordinary waiter. The ticket asks for such calls to wait.
- **A queue named by a descriptor,** as in `turns read /dev/fd/9 true 9< q`, is refused with 125 and
  "access is denied", for a job and a step alike.

## 2027-01-07, of commit 48b9821
This one looked mostly at jobs, limits and `stop`, since the last looked at steps. Tried with the
built program, as root, on 4 cores, with dash, bash 5.2 and GNU make 4.3. Not tried: a second user, a
container, NFS and a full disk. Apart from what's listed below, these held:

- 26 ways to write a time, 27 odd queue folders, odd process names, control characters in the status,
  a working folder that's removed and a queue that's renamed during a wait, and 80,000 arguments.
- 14 kinds of descriptor, at 0 to 3 and at 9, each compared with a bare command. Each signal sent to
  a waiter, passed to a command and killing one, apart from a few for job control.
- Limits on jobs under make, xargs, strace, gdb, script, node and an interactive shell, after Ctrl-Z,
  and with the first thread gone. One of 11 minutes came 13 ms late, and the next job then ran.
- 8,000 stops in a job's first 20 ms, 8,000 orphans, and 45 endings of a job that had up to 2,000
  workers in another queue. None of those overlapped that queue's next writer.

### Bugs, worst first
Each begins with `mkdir q`.

1. **A wrapped `make` fails when it's called from `make -j`.**

       printf 'all: a b c\n\t@echo published\na b c:\n\t@sleep .1\n' > tiles.mk
       printf 'all:\n\tturns write q make -f tiles.mk\n' > Makefile
       make -s -j2

   It should print `published` and give 0, as it does with no wrapper or under flock(1). In 10 runs
   of 10 it gave 2 with `write jobserver: Bad file descriptor.  Stop.`, and never reached that last
   step. A wrapped script that calls make failed too. Without `-j`, or with a `+` before the recipe,
   it works. NOTES.md says that descriptors 3 to 5 are open on the ticket, and that a write to them
   fails, but this user never named a descriptor.

2. **A job that can't print `command not found` jams the line, and neither its limit nor `stop` ends
   it.** Here its log's reader has stalled:

       { head -c 65536 /dev/zero; turns write --limit 1s --grace 1s q no-such; } 2>&1 | sleep 60 &
       sleep 5; turns status q    # running, 0:00:00 left
       turns stop q 1             # hangs

   The line should be free after 2 s, or at the latest after `stop` and the grace, as it is when the
   command is `sh -c no-such`. Instead the job kept its turn until the pipe was closed, and a reader
   behind it gave up. A SIGTERM and a SIGKILL to the wrapper didn't free it either. The limit and
   `stop` also failed on a terminal after Ctrl-S, and in the background with `stty tostop`. After
   Ctrl-S, `stop` hung on the warning about `3< .` too.

3. **A call from outside any job is sometimes refused as a step, and runs nothing.** It takes a busy
   machine, and a script that starts one call in the background and then `exec`s another:

       seq 1000 | xargs -P8 -I{} sh -c \
         'mkdir x{}; turns read x{} touch x{}/ran & exec turns read x{} true'
       ls x*/ran | wc -l

   That should be 1000, since no job started the first call. It was 978. The other 22 said `can't run
   inside ticket 1, since it has lost both helpers`, though nothing had been killed. With three calls
   in the background, 168 of 4,000 scripts had one end with 125. It didn't happen with `-P1`, or
   without the `exec`.

4. **`stop` sometimes refuses a healthy job that has just started, and leaves it running.** Start
   `turns write q sh -c 'sleep 9 &'`, and run `turns stop q 1` a random 0 to 20 ms after its ticket
   appears, in 12 queues at once. It should stop the job, since none of README.md's reasons to refuse
   applies. In 8 of 2,000 it gave 125 and `its processes can't be told, since none that it names holds
   it`. The job ran on, and a second `stop` ended it. One queue at a time, all 2,000 were stopped.

### For the owner to decide
Each of these was seen, and isn't in the last review.

- **A reader can pass a writer that was started well before it,** if the writer has very many
  arguments. With 80,000 tile paths through a link, a wrapper took 2.8 s, and a reader that was
  started 1 s after such a writer ran first. NOTES.md only counts a writer from its notice, but its
  60 ms leaves that time out.
- **A queue in a large folder makes readers give up with no writer in line.** Among 80,000 tiles, a
  job took 0.2 s, and 62 of 150 readers that came at once with `--wait 0` ended with 124. NOTES.md
  expects that only when a job is suspended, or someone else has locked the folder.
- **The status says `Nobody is in line.` while a reader waits for the folder's lock,** as it does
  behind an old script's `flock q ...`.
- **A job's command loses its ambient capabilities,** with no warning. Those are what systemd's
  `AmbientCapabilities=` gives a service. README.md doesn't say so.
- **A socket or a terminal on descriptor 3 loses its non-blocking mode,** for the caller too.
  README.md says that only of a pipe.
- **A SIGQUIT makes a waiter print a stack trace,** even if it was started with that signal ignored.
