// Several jobs at once on a simulated machine, where any of them can be paused or killed at any
// file operation. They use the real queue, and sleep in place of running a command.
import io
import sim
import tasks
import unix
import server/scenarios { run_command, write_file }
import ./label { Arrival, ProcessId }
import ./line { Role }
import ./queue { Queue }

// Prints its ticket's number, and when its turn began and ended, by a clock that can't be set back.
fn take_turn(role: Role) {
  queue = Queue.open("queue")
  never_gives_up = Clock.monotonic() + forever
  wrapper = ProcessId { pid: 1, start_time: none }
  place = queue.join(role, Arrival { wrapper, time: Clock.now(), command_text: "" }, never_gives_up)
  queue.sweep(place)
  queue.wait_for_turn(place, never_gives_up)
  began = Process.read_clock(:since_boot)
  _ = tasks.sleep(1s)
  Console.print("{place.ticket.number} {began} {Process.read_clock(:since_boot)}")
}

// Does what a job does that's slow to take its ticket.
fn hold_folder() {
  _lock = io.lock("queue/")
  _ = tasks.sleep(4s)
}

fn stand_in() -> u8 {
  if Env.args()[0] == "hold" {
    hold_folder() catch _ { return 1 }
    return 0
  }

  role = Role.from_name(Env.args()[0]) else panic("the test names a role")
  take_turn(role) catch _ { return 1 }
  0
}

data Turn { role: Role, number: Int, began: Int, ended: Int }

// Returns none if the job failed or was killed.
fn run_job(role: Role) -> Turn? {
  result = run_command(role.name)
  if result.exit_code != 0 { return none }
  [number, began, ended] =
    result.stdout.words().filter_map(word => word.to_int()) else panic("a job prints three numbers")
  Turn { role, number, began, ended }
}

fn with_queue(scene: fn()) {
  // The dead ticket gives the jobs something to sweep.
  scenarios.run(stand_in, autostart: false, files: [("queue/ticket-1-writer", "")], scene)
}

fn expect_fair(turns: [Turn]) {
  for i, a in turns {
    for j, b in turns {
      if i == j { continue }
      expect a.number != b.number
      if a.number < b.number and (a.role == :writer or b.role == :writer) {
        expect a.ended <= b.began
      }
    }
  }
}

test "wherever a job is paused, others who come meanwhile take fair turns" with scenarios {
  with_queue(() => {
    (paused, other) = each((Role.reader, Role.writer), (:writer, :reader), (:writer, :writer))
    operation = each(1..=40)
    (first, later) = sim.pause_at_file_operation(
      operation,
      2500ms,
      () => run_job(paused),
      _ => [run_job(other), run_job(paused), run_job(other)],
    )

    if operation == 40 { expect later is none }  // So no operation was left out.
    var turns: List<Turn> = [first else panic("nothing has failed")]
    if later is some(others) {
      for turn in others { turns.push(turn else panic("nothing has failed")) }
    }

    expect_fair(turns)
  })
}

fn run_job_after(delay: Duration, role: Role) -> Turn {
  _ = tasks.sleep(delay)
  run_job(role) else panic("nothing has failed")
}

// This goes by when the jobs were started, and not by their numbers.
test "wherever a job is paused, no reader passes a writer that came before it" with scenarios {
  with_queue(() => {
    paused = each(Role.all)
    operation = each(1..=40)
    (_, later) = sim.pause_at_file_operation(
      operation,
      2500ms,
      () => run_job(paused),
      _ => {
        tasks.all(
          () => run_job_after(0s, :writer),
          () => tasks.map([10ms, 1s, 2490ms, 2501ms], delay => run_job_after(delay, :reader)),
        )
      },
    )

    if operation == 40 { expect later is none }  // So no operation was left out.
    if later is some((writer, readers)) {
      for reader in readers { expect writer.ended <= reader.began }
    }
  })
}

test "a reader that comes while a writer posts its notice can't cost it that" with scenarios {
  with_queue(() => {
    operation = each(1..=40)
    (first, later) = sim.pause_at_file_operation(
      operation,
      2s,
      () => run_job(:writer),
      writer => {
        tasks.all(
          () => run_command("hold").exit_code,
          () => run_job_after(10ms, :reader),
          () => {
            // The writer has gone on by now. It's paused again, so that it can't win by luck.
            _ = tasks.sleep(2500ms)
            sim.pause(writer, 10s)
            run_job_after(0s, :reader)
          },
        )
      },
    )

    if operation == 40 { expect later is none }  // So no operation was left out.
    if later is some((exit_code, _, reader)) {
      expect exit_code == 0
      expect (first else panic("nothing has failed")).ended <= reader.began
    }
  })
}

test "whatever is killed or fails, the others take fair turns and the line clears" with scenarios {
  with_queue(() => {
    roles: [Role] = [:reader, :writer, :reader, :writer]
    turns = simulate(() => tasks.map(roles, role => run_job(role)))
    expect_fair(turns.filter_map(turn => turn))
    expect run_job(:writer) is not none
  })
}
