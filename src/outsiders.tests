// A call that no job started, on a simulated machine. Its parent is a shell that has become a
// wrapper, and whose turn ends while the call is looking for a job around it.
import exec { Script }
import sim
import tasks
import unix
import server/scenarios { run_command, start_command, write_file }
import ./fake_proc { give_lock, put, stat_line }
import ./label { Arrival, ProcessId }
import ./queue { Queue }
import ./step

const wrapper = ProcessId { pid: 5010, start_time: 1 }

// What a wrapper does as it leaves, in this order.
type Event = drops_lent | drops_kept | exits

fn happen(event: Event) {
  match event {
    :drops_lent => write_file("/proc/5010/fdinfo/3", "")
    :drops_kept => write_file("/proc/5010/fdinfo/4", "")
    :exits => write_file("/proc/5010/stat", stat_line(5010, "turns", "Z", 1, 1, 1))
  }
}

// Takes the wrapper's ticket, shows its locks in /proc, and prints what stat(1) would say of them.
// No helper is left.
fn hold_ticket(is_damaged: Bool) {
  arrival = Arrival { wrapper, time: Clock.now(), command_text: "" }
  place = Queue.open("queue").join(:writer, arrival, Clock.monotonic())
  if is_damaged { place.kept.write_at(0, "scribble") }
  stat = place.kept.stat()
  _ = put(wrapper.pid, 1)
  give_lock(wrapper.pid, 3, :lent, place.kept)
  give_lock(wrapper.pid, 4, :kept, place.kept)
  Console.print("{stat.device} {stat.inode}")
  _ = tasks.sleep(1h)
}

fn is_inside() -> Bool {
  _ = put(Process.pid(), wrapper.pid)
  step.find_job(Queue.open("queue")) is not none
}

fn stand_in() -> u8 {
  if Env.args()[0] == "call" {
    Console.print(if is_inside() catch _ { return 1 } { "inside" } else { "outside" })
  } else {
    hold_ticket(Env.args()[0] == "damaged") catch _ { return 1 }
  }

  0
}

test "a wrapper's child is outside its job, whenever that wrapper leaves" with scenarios {
  scenarios.run(stand_in, autostart: false, files: [("queue/keep", "")], () => {
    holder = start_command(each("legible", "damaged"))
    _ = tasks.sleep(1m)
    Exec.register("stat", Script { steps: [:stdout(holder.stdout())] })
    (first, end) = each((0, 1), (0, 2), (0, 3), (1, 2), (1, 3))
    for event in Event.all[..first] { happen(event) }

    operation = each(1..=120)
    (call, change) = sim.pause_at_file_operation(
      operation,
      1s,
      () => run_command("call"),
      _ => {
        for event in Event.all[first..end] { happen(event) }
      },
    )

    if operation == 120 { expect change is none }  // So no operation was left out.
    expect call.stdout == "outside\n"
  })
}
