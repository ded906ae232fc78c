// What a ticket's file says about its job. It has a line of JSON from when the job arrived, and
// then one each from its backstop and its keeper, and then their notes. The order of the line never
// depends on any of this.
import json { Json }
import shlex
import time
import unix

// Enough to tell jobs apart in the status view, where a command may have megabytes of arguments.
const max_command_bytes = 200

pub type Pid = Int where it > 0

// The start time tells a process from a later one that's given the same pid.
pub data ProcessId { pid: Pid, start_time: Int? }

pub data Arrival {
  wrapper: ProcessId,
  time: Moment,
  command_text: Text,
  can_be_stopped: Bool = false,  // An older program's job wouldn't notice that it was asked to.
}

// The time since the machine started. Every process agrees on it, and it's never set back.
pub type Uptime = time.Milliseconds

pub type Note =
  | due(Uptime)                 // the command is about to start, and this is its limit
  | command_process(ProcessId)  // it has started
  | kill_at(Uptime)             // the job is being ended, and its grace is over then

pub data Label {
  arrival: Arrival,
  backstop: ProcessId? = none,
  keeper: ProcessId? = none,
  due: Uptime? = none,
  command_process: ProcessId? = none,
  kill_at: Uptime? = none,
}

pub ProcessId is Json { is_saved = true }

pub Arrival is Json {
  is_saved = true
  command_text as "command"
}

pub Note is Json {
  is_saved = true
  command_process as "command"
}

pub fn uptime() -> Uptime { Process.read_clock(:since_boot) / 1000 * 1us }

// Returns none if there's no such process.
fn ProcessId.find(pid: Int) -> ProcessId? {
  checked = try Pid.of(pid)
  :ok(process) = Machine.process(checked) else return none
  ProcessId { pid: checked, start_time: process.start_time }
}

pub fn ProcessId.own() -> ProcessId {
  pid = Process.pid()
  ProcessId.find(pid) else ProcessId { pid, start_time: none }
}

pub fn ProcessId.is_running(self) -> Bool { ProcessId.find(@pid) == self }

// Returns those that have signed it.
pub fn Label.helpers(self) -> List<ProcessId> { [@backstop, @keeper].filter_map(helper => helper) }

// Describes this process as the wrapper of a job that arrives now.
pub fn Arrival.now(words: [Text]) -> Arrival {
  Arrival {
    wrapper: ProcessId.own(),
    time: Clock.now(),
    command_text: summary(words),
    can_be_stopped: true,
  }
}

fn summary(words: [Text]) -> Text {
  whole = words.map(word => shlex.quote(word)).join(" ")
  if whole.size <= max_command_bytes { whole } else { "{whole.first_bytes(max_command_bytes)}..." }
}

pub fn Arrival.line(self) -> Text { "{json.encode(self)}\n" }
pub fn ProcessId.line(self) -> Text { "{json.encode(self)}\n" }
pub fn Note.line(self) -> Text { "{json.encode(self)}\n" }

// Returns none if the first line is damaged. The last may be only half written.
pub fn Label.parse(contents: Str) -> Label? {
  lines = contents.lines()
  var label = Label {
    arrival: try json.try_decode<Arrival>(try lines.first()),
    backstop: json.try_decode<ProcessId>(lines.get(1) else ""),
    keeper: json.try_decode<ProcessId>(lines.get(2) else ""),
  }

  for note in lines.filter_map(line => json.try_decode<Note>(line)) {
    match note {
      :due(at) => label.due = at
      :command_process(process) => label.command_process = process
      :kill_at(at) => label.kill_at = at
    }
  }

  label
}

test "a label reads back" (arrival: Arrival, backstop: ProcessId, keeper: ProcessId) {
  expect Label.parse(arrival.line()) == Label { arrival }
  begun = arrival.line() + backstop.line()
  expect Label.parse(begun + keeper.line().first_bytes(5)) == Label { arrival, backstop }
  expect Label.parse(begun + keeper.line()) == Label { arrival, backstop, keeper }
}

test "notes read back in any order" (arrival: Arrival, process: ProcessId, at: Uptime) {
  signed = arrival.line() + process.line() + process.line()
  notes: List<Note> = [:due(at - 1s), :command_process(process), :kill_at(at)]
  contents = signed + each(notes, notes.reversed()).map(note => note.line()).join("")
  expect Label.parse(contents) == Label {
    arrival,
    backstop: process,
    keeper: process,
    due: at - 1s,
    command_process: process,
    kill_at: at,
  }
}

// Tickets outlast the program that wrote them, so these names can't change.
test "a label's text stays as earlier programs have it" {
  lines = [
    `{"wrapper":{"pid":10,"start_time":1},"time":"1970-01-01T00:00:00.416400Z","command":"update","can_be_stopped":true}`,
    `{"command":{"pid":13,"start_time":2}}`,
  ]
  wrapper = ProcessId { pid: 10, start_time: 1 }
  arrived = Moment.epoch() + 416_400us
  arrival = Arrival { wrapper, time: arrived, command_text: "update", can_be_stopped: true }
  started = ProcessId { pid: 13, start_time: 2 }
  text = lines.join("\n") + "\n"
  expect arrival.line() + Note.command_process(started).line() == text
  expect Label.parse(text) == Label { arrival, command_process: started }
}

test "a command is quoted as a shell would need it, and a long one is cut" {
  expect summary(["render", "two words", ""]) == "render 'two words' ''"
  expect summary(["a".repeat(201)]) == "a".repeat(200) + "..."
}
