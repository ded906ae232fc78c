# Reviews

## 2027-01-07, of commit 9281882
Tried with the built program, as one user, with dash and GNU coreutils 9.1. Not tried: a second
user, a container, NFS and an older env(1).

- About 50 commands, each run bare, as a job and as a step: odd files and PATHs, bytes that aren't
  UTF-8, closed and full streams, resource limits, and ignored or blocked signals.
- 15 paths to one queue, bad options, too few descriptors, and 13 signals sent as a step starts.
- Stopping a step below a job of another queue, with up to two of the six wrappers and helpers killed
  or suspended (43 ways), and 60 limits that ran out while steps were starting. Each of about 1,400
  commands got one SIGTERM.
- 1,200 jobs from 20 callers at once, each with a step that outlived its command. No writer
  overlapped anyone.

### Bugs, worst first
All three are in steps. The same call gives the right answer as a job. Each begins with `mkdir q`.

1. **A step whose program can't be run is read as a shell script, and may report success.**

       head -c 4096 /dev/zero > draw; chmod +x draw    # as a crash can leave a file
       turns read q ./draw                             # 126, "Exec format error"
       turns write q turns read q ./draw               # 0, and no output

   The step should give 126, as the ticket and README.md say, and as the job does. It gave 0, so the
   nightly update would go on as if the previews had been drawn. A program for another processor
   (/bin/true with the byte at offset 18 set to 0xb7) gave 2 and a shell's syntax error. One that was
   cut short (`head -c 100 /bin/ls`) gave 127, and left a file with a garbage name in the working
   folder.

2. **A step loses variables if its command's path has a `=` in it.**

       mkdir zoom=12; cp /usr/bin/printenv zoom=12/show
       env map.style=night turns read q zoom=12/show map.style                 # night
       turns write q env map.style=night turns read q zoom=12/show map.style   # nothing, and 1

   The step should print `night`, since it "gets its variables, as any wrapped command does". With
   no warning, it lost those whose names a shell wouldn't accept, had `IFS` and `OPTIND` reset, and
   gained `PWD`. Functions from bash's `export -f` are lost too, so a script in that folder which
   called one ended with 127. From a folder without a `=`, all of them arrived.

3. **A SIGQUIT in a step's first milliseconds can be lost, or print a stack trace.** From inside a
   job, start `turns read q sleep .5` with SIGQUIT at its default, and send it one after a random 0
   to 6 ms. It should die of the signal and add no output, as 500 of 500 jobs did. Of 500 steps, 11
   ran to the end and gave 0, and 88 died but printed `waits: stack 1, 1 child tasks` and a trace on
   standard error. With SIGQUIT ignored, 54 of 200 printed the trace. README.md only allows for a
   lost SIGQUIT when it's sent to a wrapper and its helpers one by one. The other 12 signals were
   never lost.

### For the owner to decide
Each of these was seen. README.md or NOTES.md names all but the last two.

- **Two writing steps of one job overlap.** A script that adds 1 to a file under `turns write` was
  started twice at once. By hand the file ended at 2. Inside a writer's job it ended at 1, with no
  warning. So a script that's safe by hand isn't safe under `make -j` or `xargs -P` in a job.
- **A `write` inside a reader's job is refused with 125,** though the ticket says that it runs.
  Running it would let a writer overlap other readers.
- **After SIGKILL to both helpers,** the next writer ran beside a worker that had closed its
  descriptors. Where only a sibling still had them, a call from inside waited for its own job.
- **Deleting a held ticket, or moving the queue's folder aside and making a new one,** let two
  writers overlap with no warning. So the queue mustn't be in a folder that the update replaces.
- **A SIGTERM to a job's process group reached its command twice,** 20 times in 20. Many programs
  take a second one as "stop without cleaning up".
- **After root writes to `/dev/fd/3`,** `stop` refuses the job. When that happened during the grace
  and the backstop was then killed, a step's command got a second SIGTERM.
- **One job or file can hold up everyone.** A daemon that a command leaves keeps the turn until it's
  stopped, and a planted ticket with the highest number makes jobs end with 125.
- **A folder on descriptor 3 doesn't reach a job's command,** though there's a warning.
- **Two jobs that each call the other's queue wait for each other** until a limit ends one. Each
  queue's status shows an ordinary waiter. The ticket asks for such calls to wait.
- **A queue named by a descriptor,** as in `turns read /dev/fd/9 true 9< q`, is refused with 125 and
  "access is denied", for a job and a step alike.
