// This program's calls to itself, and what each of them carries.
//
// A job's helpers are recognized by their arguments in /proc, even by a later version of this
// program. So a call's flag and the order of its arguments can't change.
import exec
import io
import system
import ./descriptors { Layout }
import ./exits { Failure }
import ./terms { Terms }

pub type OwnCall =
  | helper(Helper, Orders)                  // hold a job's turn (see keeper.stet)
  | waker                                   // keep continuing the backstop (see waker.stet)
  | become(command: [Text])                 // become a step's command, now that env(1) has run
  | warn(lost: List<Int>, command: [Text])  // name these descriptors, and become a job's command

// Each number is a pid.
pub type Helper =
  | backstop                                 // as the wrapper starts it
  | backstop_apart(keeper: Int, waker: Int)  // as it's restarted, in a session of its own
  | keeper(backstop: Int)

// What a wrapper tells its helpers.
pub data Orders { terms: Terms, layout: Layout }

const backstop_flag = "--backstop"
const apart_flag = "--backstop-apart"
const keeper_flag = "--keeper"
const waker_flag = "--waker"
const become_flag = "--become"
const warn_flag = "--warn"

pub const own_program = "/proc/self/exe"

pub fn OwnCall.arguments(self) -> List<Text> {
  match self {
    :helper(:backstop, orders) => join([backstop_flag], orders.arguments())
    :helper(:backstop_apart(keeper, waker), orders) =>
      join([apart_flag, "{keeper}", "{waker}"], orders.arguments())
    :helper(:keeper(backstop), orders) => join([keeper_flag, "{backstop}"], orders.arguments())
    :waker => [waker_flag]
    :become(command) => join([become_flag], command)
    :warn(lost, command) => join([warn_flag, lost.map(number => "{number}").join(",")], command)
  }
}

fn join(take first: List<Text>, rest: [Text]) -> List<Text> {
  first.extend(rest)
  first
}

// Returns none for any other command line.
pub fn OwnCall.parse(arguments: [Text]) -> OwnCall? {
  match arguments {
    [flag, ..] if flag == backstop_flag => :helper(:backstop, try Orders.parse(arguments[1..]))
    [flag, keeper, waker, ..] if flag == apart_flag => {
      helper = Helper.backstop_apart(try keeper.to_int(), try waker.to_int())
      :helper(helper, try Orders.parse(arguments[3..]))
    }
    [flag, backstop, ..] if flag == keeper_flag =>
      :helper(:keeper(try backstop.to_int()), try Orders.parse(arguments[2..]))
    [flag, ..] if flag == waker_flag => :waker
    [flag, _, ..] if flag == become_flag => :become(arguments[1..])
    [flag, lost, _, ..] if flag == warn_flag =>
      :warn(lost.split(',').filter_map(number => number.to_int()), arguments[2..])
    else => none
  }
}

// These two go by the flag alone, since the helpers of early versions had other arguments.
pub fn is_backstop_apart(arguments: [Text]) -> Bool { arguments.first() == apart_flag }
pub fn is_keeper(arguments: [Text]) -> Bool { arguments.first() == keeper_flag }

fn Orders.arguments(self) -> List<Text> {
  numbers: List<Int> = [@layout.link, @layout.lent, @layout.kept]
  join([@terms.argument()], (numbers + @layout.nulls).map(number => Text("{number}")))
}

fn Orders.parse(arguments: [Text]) -> Orders? {
  terms = try Terms.parse(try arguments.first())
  numbers = arguments[1..].filter_map(argument => argument.to_int())
  [link, lent, kept, ..] = numbers else return none
  Orders { terms, layout: Layout { link, lent, kept, nulls: numbers[3..] } }
}

// A helper can only read its ticket by a path that the limits list, so a variable gives it one. The
// runtime keeps a variable with this prefix from the command.
pub fn OwnCall.variables(self) -> List<exec.EnvVar> {
  :helper(_, orders) = self else return []
  path = system.any_setting("/proc/self/fd/{orders.layout.lent}")
  [exec.EnvVar { name: "STET_TURNS_TICKET", value: path }]
}

// Returns none if this process wasn't started as a helper.
pub fn open_ticket() -> io.File? {
  path = try Env.get("STET_TURNS_TICKET")
  io.open("{path}")
}

// Starts another copy of this program, which runs on if this one is killed.
pub fn start(call: OwnCall, take options: exec.Start) -> exec.ChildId {
  options.settings.append(call.variables())
  match exec.start_detached(exec.any_program(own_program, call.arguments()), options) {
    :started(child) => child
    :not_runnable => fail Failure { message: "can't start a copy of this program" }
    :failed(cause) => fail Failure { message: "can't start a copy of this program: {cause}" }
  }
}
