// Handing descriptors to a child without disturbing those that the user gave us, as with `3> log`.
//
// A child's extra descriptors are numbered from 3 up, and replace any inherited ones with those
// numbers. Starting from a higher number is no way out, since that closes all those below it. So
// the user's are handed over again at their own numbers, and ours fill the gaps. The runtime can't
// hand over /dev/null, so its numbers count as gaps, and the keeper puts it back for the command.
import exec
import io
import net
import system
import ./exits { Failure }
import ./tools

const first_number = 3

// It's followed by the numbers to warn of, and the command.
pub const warn_flag = "--warn"

// The numbers at which the helpers find our descriptors, and those where the user had /dev/null.
// The link and the kept lock may be at one of those, but the lent lock isn't.
pub data Layout { link: Int, lent: Int, kept: Int, nulls: List<Int> }

pub fn Layout.arguments(self) -> List<Text> {
  numbers: List<Int> = [@link, @lent, @kept]
  (numbers + @nulls).map(number => Text("{number}"))
}

pub fn Layout.parse(arguments: [Text]) -> Layout? {
  numbers = arguments.filter_map(argument => argument.to_int())
  [link, lent, kept, ..] = numbers else return none
  Layout { link, lent, kept, nulls: numbers[3..] }
}

pub fn Layout.open_link(self) -> net.ConnId? {
  inherited(@link) catch _ { none }
}

test "a layout reads back" (layout: Layout) { expect Layout.parse(layout.arguments()) == layout }

pub type Handover {
  first: Int = first_number,
  passed: List<net.ConnId> = [],
  lost: List<Int> = [],  // the user's descriptors that couldn't be passed
}

pub fn Handover.new() -> Handover { Handover {} }

pub spec fn Handover.has_at(self, number: Int, descriptor: net.ConnId) -> Bool {
  @first <= number < @first + @passed.size and identical(@passed[number - @first], descriptor)
}

// It stays open until this task ends.
pub fn inherited(number: Int) -> net.ConnId {
  match Exec.inherited(system.any_setting("{number}")) {
    :ok(descriptor) => descriptor.into_id()
    :failed(cause) => fail cause
  }
}

// Puts our descriptors in the lowest gaps between the user's.
pub fn Handover.for_helpers(
  link: net.ConnId,
  lent: net.ConnId,
  kept: net.ConnId,
) -> (Handover, Layout) {
  // Each is where the layout says, so none has displaced another.
  claim if succeeds {
    result.0.has_at(result.1.link, link)
      and result.0.has_at(result.1.lent, lent)
      and result.0.has_at(result.1.kept, kept)
  }

  // So the keeper never puts /dev/null in place of the command's lock.
  claim if succeeds { not result.1.nulls.has(result.1.lent) }

  var passed = List<net.ConnId>(), free = List<Int>(), nulls = List<Int>(), lost = List<Int>()
  while free.is_empty() or free.size + nulls.size < 3 {
    invariant every n in nulls { first_number <= n < first_number + passed.size }
    invariant every n in free {
      not nulls.has(n) and identical(passed[n - first_number], lent)
    }

    invariant every i in 0..free.size {
      every j in 0..i { free[j] < free[i] }
    }

    invariant every i in 0..nulls.size {
      every j in 0..i { nulls[j] < nulls[i] }
    }

    number = first_number + passed.size
    theirs = inherited(number) catch cause {
      match cause {
        :closed => free.push(number)
        :invalid if is_null(number) => nulls.push(number)
        :invalid => {
          // It's a folder or a device, which the runtime can't hand over again.
          lost.push(number)
          free.push(number)
        }
        else => fail cause
      }

      lent
    }

    passed.push(theirs)
  }

  gaps = free + nulls
  layout = Layout { lent: gaps[0], link: gaps[1], kept: gaps[2], nulls }
  passed[layout.link - first_number] = link
  passed[layout.kept - first_number] = kept
  (Handover { passed, lost }, layout)
}

// Returns what the keeper is to start. If there's a warning to give, that's a copy of this program,
// which gives it and then becomes the command. So if it's stuck, it can be ended like the command.
pub fn Handover.with_warnings(self, words: [Text]) -> List<Text> {
  if @lost.is_empty() { return words }

  own_copy: List<Text> = ["/proc/self/exe", warn_flag, @lost.map(number => "{number}").join(",")]
  own_copy + words
}

pub fn warn_of_lost(numbers: Str) {
  for number in numbers.split(',') {
    Log.line("turns: descriptor {number} can't be passed to the command")
  }
}

// The command mustn't inherit the link or the kept lock. It gets /dev/null wherever the user had
// that. Gaps stay closed as far as the user's first descriptor or the last gap, and the rest can't,
// so they have the lent lock. That one is read-only, so a write to it fails.
pub fn Handover.for_command(layout: Layout) -> Handover {
  gaps = [layout.lent, layout.link, layout.kept].filter(number => not layout.nulls.has(number))
  var first = first_number, passed = List<net.ConnId>()
  while gaps.has(first) and gaps.any(gap => gap > first) { first += 1 }

  highest = max(layout.lent, max(layout.link, layout.kept))
  for number in first..=highest {
    passed.push(
      if layout.nulls.has(number) {
        make_null(number)
      } else {
        inherited(if gaps.has(number) { layout.lent } else { number })
      }
    )
  }

  Handover { first, passed }
}

// The runtime only looks into /proc/self/fd for a program that may read anything, so stat(1) does.
pub fn is_null(number: Int) -> Bool {
  kind = tools.ask("stat", ["-L", "-c", "%F %t,%T", "/proc/self/fd/{number}"])
  kind == "character special file 1,3\n"
}

// Closing a Conn for an inherited descriptor puts /dev/null at its number. Any other Conn for it
// still reaches the old file from this process, but gives a child what's now at that number.
fn make_null(number: Int) -> net.ConnId {
  for_child = inherited(number)
  Net.close(inherited(number))
  if Exec.inherited(system.any_setting("{number}")) is :ok(_) {
    fail Failure { message: "can't open /dev/null" }
  }

  for_child
}

// The child gets our streams and descriptors. It stays in our process group, so that it can use the
// terminal.
pub fn Handover.start_options(self) -> exec.Start {
  exec.Start {
    input: :inherit,
    output: :inherit,
    error: :inherit,
    extra_fds: @passed,
    first_extra_fd: @first,
    passes_inherited_fds: true,
  }
}

pub fn Handover.helper_options(self, layout: Layout) -> exec.Start {
  exec.Start { ..@start_options(), settings: [layout.ticket_variable()] }
}

// A helper can only read its ticket by a path that the limits list, so a variable gives it one. The
// runtime keeps a variable with this prefix from the command.
pub fn Layout.ticket_variable(self) -> exec.EnvVar {
  exec.EnvVar { name: "STET_TURNS_TICKET", value: system.any_setting("/proc/self/fd/{@lent}") }
}

// Returns none if this process isn't a helper.
pub fn open_ticket() -> io.File? {
  path = try Env.get("STET_TURNS_TICKET")
  io.open("{path}")
}
