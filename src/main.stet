// turns: a first-come queue for readers and writers, built from file locks.
import cli
import io
import system
import ./command
import ./exits { Failure }
import ./keeper
import ./label { Arrival }
import ./line { Number, Role, Ticket }
import ./messages
import ./notices
import ./own_calls { Helper, Orders, OwnCall }
import ./polling { GaveUp }
import ./processes
import ./queue { OutOfNumbers, Place, Queue, Stopped }
import ./status
import ./step
import ./stop
import ./terms { Limit, Terms }
import ./waker
import ./wrapper

// A wrapper starts nothing until its turn has come. A backstop is only started by a wrapper.
claim before own_calls.start(_, _) { Queue.wait_for_turn returned _ or keeper.inherit returned _ }

// The place that a job runs in is the one that it took and waited for, in the queue and the role
// that its command line gave.
claim before wrapper.run(place, _, _) {
  any cli.read<Request>(_, _, _, _, _) returned request {
    match request {
      :read(run) => place.ticket.role is :reader and has_turn(place, run)
      :write(run) => place.ticket.role is :writer and has_turn(place, run)
      :status(_) | :stop(_, _) => false
    }
  }
}

// A call only goes without a ticket if it was found to be inside a job of the queue that it named.
claim before step.run(job, role, _, _) {
  any cli.read<Request>(_, _, _, _, _) returned request {
    match request {
      :read(run) => role is :reader and is_inside(job, run)
      :write(run) => role is :writer and is_inside(job, run)
      :status(_) | :stop(_, _) => false
    }
  }
}

// A step takes no ticket and never waits in line.
claim before Queue.join(queue, _, _, _) {
  any step.find_job(searched) returned none { identical(searched, queue) }
}

claim before step.run(_, _, _, _) { Queue.join never called and Queue.wait_for_turn never called }

// A wrapper has no other way to start anything, apart from asking stat(1) about a lock.
claim never uses Exec.spawn except [
  wrapper.run,
  step.run,
  processes.has_lent_lock,
  keeper.begin_backstop,
  keeper.run,
  command.finish_becoming,
]

claim before keeper.begin_backstop(_) { cli.read never called }
claim before keeper.run_backstop(_, _, _) { cli.read never called }
claim before keeper.run(_, _) { cli.read never called }
claim before command.finish_becoming(_) { cli.read never called or step.find_job returned some(_) }

// A job's limit and grace are the ones that its command line gave.
claim before wrapper.run(_, _, terms) {
  any cli.read<Request>(_, _, _, _, _) returned request {
    request is :read(run) | :write(run) and terms.limit == run.limit and terms.grace == run.grace
  }
}

// Only `turns stop` asks a job to stop, and only the one that its command line names.
claim never uses queue.ask_to_stop except [stop.run]

claim before stop.run(_, number) {
  any cli.read<Request>(_, _, _, _, _) returned :stop(_, named) { named == number }
}

// A print can block for good, or suspend its whole group, so whoever holds a ticket prints nothing.
// `run_in_turn` and `serve_as_helper` claim that of themselves, and this covers a helper's failure.
claim before io.report(_, _) { keeper.inherit never called }

// Nothing is removed but a ticket that's swept up, a draft or a notice.
claim never uses io.Folder.remove except [Queue.sweep, Queue.clear_draft, notices.discard]

// Once a ticket is issued, nothing unlocks it or changes its locks. These open their own files.
claim never uses Disk.lock except [Queue.issue, Queue.is_abandoned]

claim never uses FileControl.flock except [
  Queue.take_ticket,
  Queue.is_abandoned,
  notices.post,
  notices.writers,
  notices.let_writers_go_first,
]

spec fn has_turn(place: Place, run: Run) -> Bool {
  any Queue.open(path) returned queue {
    identical(path, run.queue.path())
      and (any Queue.join(joined) returned taken {
        identical(joined, queue) and identical(taken, place)
      })
      and any Queue.wait_for_turn(watched, waiting) returned _ {
        identical(watched, queue) and identical(waiting, place)
      }
  }
}

spec fn is_inside(job: step.OuterJob, run: Run) -> Bool {
  any Queue.open(path) returned queue {
    identical(path, run.queue.path()) and any step.find_job(searched) returned some(found) {
      identical(searched, queue) and found == job
    }
  }
}

// Runs commands in the order that they arrive. Neighboring readers run together, and a writer runs
// alone. QUEUE is a folder that they all share. A call from inside a job of the same queue runs at
// once, as a step of that job, though a reader's job can't have a step that writes.
type Request =
  | read(Run)                              // run a command when no writer is ahead of it
  | write(Run)                             // run a command when nobody is ahead of it
  | status(queue: cli.File)                // show who is running, and who is waiting for whom
  | stop(queue: cli.File, ticket: Number)  // end a job now, and wait until it has left the line

data Run {
  queue: cli.File,        // the folder that holds the tickets
  command: cli.Rest,      // the program to run, and its arguments
  wait: Duration?,        // give up, with exit code 124, if the turn hasn't come in this time
  limit: Limit?,          // end the job, with exit code 123, this long after its command starts
  grace: Duration = 10s,  // when the job is ended, the time between SIGTERM and SIGKILL
}

Request is cli.Cli

Run is cli.Cli {
  queue as "QUEUE"
  command as "COMMAND"
  wait as "-w --wait TIME"
  limit as "--limit TIME"
  grace as "--grace TIME"
}

// Returns the command to run, without a -- in front of it.
fn Run.words(self) -> List<Text> {
  claim if succeeds { result.size > 0 }

  var words = @command.texts()
  if words.first() is some(first) and first.starts_with("-") {
    // Otherwise a misplaced option would wait for its turn, only to be "not found".
    if first != "--" { fail Failure { message: "{first}: options go before QUEUE" } }
    _ = words.remove(0)
  }

  if words.is_empty() { fail Failure { message: "a command is needed after QUEUE" } }
  words
}

fn run_in_turn(role: Role, run: Run) -> u8 {
  // A step has no ticket. A lock only logs if its wait is `forever`, and ours count down.
  claim never uses Log except [step.run, io.File.lock, io.Folder.lock]
  claim never uses Stderr
  claim never uses Stdout

  words = run.words()
  if run.limit is not none and not processes.can_list_children() {
    fail Failure { message: "can't set a limit, since /proc doesn't list a process's children" }
  }

  queue = Queue.open(run.queue.path())
  if step.find_job(queue) is some(job) { fail step.run(job, role, words, run.limit is not none) }

  deadline = Clock.monotonic() + (run.wait else forever)
  arrival = Arrival.now(words)
  place = queue.join(role, arrival, deadline)
  queue.sweep(place)
  queue.wait_for_turn(place, deadline) catch Stopped(_) {
    fail wrapper.cut_off(place.ticket, :before_start)
  }

  terms = Terms { wrapper: arrival.wrapper, limit: run.limit, grace: run.grace }
  wrapper.run(place, words, terms).pass_on()
}

fn show_status(folder: Path) -> u8 {
  queue = Queue.open_to_read(folder)
  view = status.render(queue.jobs(), Clock.now(), label.uptime(), process => process.is_running())
  io.write_stdout(view + status.render_notices(queue.writers_without_tickets()))
  0
}

fn stop_job(folder: Path, number: Number) -> u8 {
  stop.run(Queue.open(folder), number)
  io.write_stdout("Stopped ticket {number}.\n")
  0
}

fn serve_user() -> u8 {
  request = cli.read<Request>("turns") catch e {
    _ = cli.report(e)
    return exits.wrapper_failed
  }

  match request {
    :read(run) => run_in_turn(:reader, run)
    :write(run) => run_in_turn(:writer, run)
    :status(folder) => show_status(folder.path())
    :stop(folder, number) => stop_job(folder.path(), number)
  }
}

fn serve_as_helper(helper: Helper, orders: Orders) -> u8 {
  claim never uses Log
  claim never uses Stderr
  claim never uses Stdout

  match helper {
    :backstop => keeper.begin_backstop(orders)
    :backstop_apart(keeper_pid, waker_pid) => keeper.run_backstop(orders, keeper_pid, waker_pid)
    :keeper(backstop_pid) => keeper.run(orders, backstop_pid)
  }
}

fn serve(call: OwnCall?) -> u8 {
  match call {
    none => serve_user()
    some(:helper(helper, orders)) => serve_as_helper(helper, orders)
    some(:waker) => waker.run()
    some(:become(words)) => fail command.finish_becoming(words)
    some(:warn(lost, words)) => {
      for number in lost {
        Log.line("turns: descriptor {number} can't be passed to the command")
      }

      fail command.finish_becoming(words)
    }
  }
}

fn main() -> u8 {
  arguments = Env.args().map(argument => Text("{argument}"))
  call = OwnCall.parse(arguments)

  // It's opened now, since the keeper may put /dev/null at its number.
  link = if call is some(:helper(_, orders)) { orders.layout.open_link() } else { none }
  serve(call) catch e {
    failure = match e {
      Failure(failure) => failure
      GaveUp(_) => Failure { code: exits.gave_up, message: "gave up waiting for a turn" }
      OutOfNumbers(last) => Failure {
        message: "no number can follow {last.name}, so remove that file once nobody is in line",
      }
      io.Error(cause) => Failure { message: "{cause}" }
      system.FsError(cause) => Failure { message: "can't start: {cause}" }
    }

    if call is not some(:helper(_, _)) {
      return io.report(failure.code, "turns: {failure.message}")
    }

    if link is some(to_wrapper) { messages.send_failure(to_wrapper, failure) }
    failure.code
  }
}
