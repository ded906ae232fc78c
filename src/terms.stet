// What a job's helpers need to know to end it. The wrapper passes it in their arguments, and not in
// the ticket, whose text may be damaged.
import ./label { Pid, ProcessId }

pub type Limit = Duration where it > 0s, "has to be more than 0"

pub data Terms { wrapper: ProcessId, limit: Limit?, grace: Duration }

// It has no words in it, which a `pkill -f` could match.
pub fn Terms.argument(self) -> Text {
  numbers: List<Int?> = [@wrapper.pid, @wrapper.start_time, @limit?.micros(), @grace.micros()]
  numbers.map(number => if number is some(given) { Text("{given}") } else { Text() }).join(",")
}

pub fn Terms.parse(argument: Str) -> Terms? {
  [pid, start_time, limit, grace] = argument.split(',').map(part => part.to_int()) else return none
  Terms {
    wrapper: ProcessId { pid: try Pid.of(try pid), start_time },
    limit: if limit is some(micros) { try Limit.of(micros * 1us) } else { none },
    grace: (try grace) * 1us,
  }
}

test "terms read back" (terms: Terms) { expect Terms.parse(terms.argument()) == terms }
