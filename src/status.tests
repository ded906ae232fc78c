import ./label { Arrival }
import ./line { Number, Role }

const noon = Moment.from_seconds(1_800_000_000)

// Its wrapper's pid is 100 more than its number, and its keeper's is 200 more.
fn job(number: Number, role: Role, age: Duration, command: Str) -> Job {
  wrapper = ProcessId { pid: 100 + number, start_time: 1 }
  keeper = ProcessId { pid: 200 + number, start_time: 1 }
  arrival = Arrival { wrapper, time: noon - age, command_text: command }
  Job { ticket: Ticket { number, role }, label: Label { arrival, keeper } }
}

test "the view says who waits for whom, and which process to signal" {
  jobs = [
    job(7, :reader, 26h + 5s, "render north"),
    job(9, :reader, 90s, "render south"),
    job(10, :writer, 1500ms, "update"),
    Job { ticket: Ticket { number: 11, role: :reader }, label: none },
    job(12, :writer, 0s - 1h, "update"),
  ]
  expect render(jobs, noon, 0s, process => process.pid != 107) == """
    TICKET  ROLE    PID       AGE  STATE                     COMMAND
         7  reader  207  26:00:05  running, wrapper gone     render north
         9  reader  109   0:01:30  running                   render south
        10  writer  110   0:00:01  waiting for 7, 9          update
        11  reader    ?         ?  waiting for 10            ?
        12  writer  112         ?  waiting for 7, 9, 10, 11  update

    """
}

test "a job whose turn has come is only running if it has a keeper" {
  signed = job(1, :writer, 0s, "update").label else panic("it has a label")
  expect describe_state([], signed, 0s) == "running"
  expect describe_state([], Label { arrival: signed.arrival }, 0s) == "not started"
  expect describe_state([], none, 0s) == "has its turn"
}

test "a pid that may be someone else's by now isn't shown" {
  expect render([job(1, :writer, 0s, "update")], noon, 0s, _ => false).contains("writer    ?")
}

test "a long list of blockers is cut after the earliest five" {
  var blockers = List<Ticket>()
  for number in 1..=5 { blockers.push(Ticket { number, role: :reader }) }
  expect describe_wait(blockers) == "waiting for 1, 2, 3, 4, 5"
  blockers.push(Ticket { number: 6, role: :reader })
  expect describe_wait(blockers) == "waiting for 1, 2, 3, 4, 5 and 1 more"
}

test "a command can't forge a row or control the terminal" {
  view = render([job(1, :reader, 0s, "a\n2 writer\u{1b}[2J")], noon, 0s, _ => true)
  expect view.lines().size == 2 and not view.contains("\u{1b}")
}

test "a running job's time left is rounded down, and isn't shown once it's stopping" {
  (due, kill_at, state) = each<(Duration, Duration?, Str)>(
    (25h, none, "running, 1:00:00 left"),
    (25h - 1001ms, none, "running, 0:59:58 left"),
    (24h - 2s, none, "running, 0:00:00 left"),
    (25h, 24h, "stopping"),
  )
  Job { ticket, label: some(signed), .. } =
    job(1, :writer, 0s, "update") else panic("it has a label")
  limited = Job { ticket, label: Label { ..signed, due, kill_at } }
  expect render([limited], noon, 24h, _ => true).contains("  {state}  ")
  expect render([limited], noon, 24h, _ => false).contains("  {state}, wrapper gone  ")
}
