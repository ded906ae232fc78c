// Handing descriptors to a child without disturbing those that the user gave us, as with `3> log`.
//
// A child's extra descriptors are numbered from 3 up, and replace any inherited ones with those
// numbers. Starting from a higher number is no way out, since that closes all those below it. So
// the user's are handed over again at their own numbers, and ours fill the gaps. The runtime can't
// hand over /dev/null, so its numbers count as gaps, and the keeper puts it back for the command.
import exec
import net
import system
import ./exits { Failure }
import ./tools

const first_number = 3

// Where make usually has its jobserver. If the caller has closed both, the command must find one
// closed too, or a make there would take the ticket for its jobserver. jobserver.stet deals with
// any other pair.
pub const never_both_reopened: List<Int> = [3, 4]

// The numbers at which the helpers find our descriptors, and those where the user had /dev/null.
// The link and the kept lock may be at one of those, but the lent lock isn't.
pub data Layout { link: Int, lent: Int, kept: Int, nulls: List<Int> }

pub fn Layout.open_link(self) -> net.ConnId? {
  inherited(@link) catch _ { none }
}

pub type Handover {
  first: Int = first_number,
  passed: List<net.ConnId> = [],
  pub readonly lost: List<Int> = [],  // the user's descriptors that couldn't be passed
}

pub fn Handover.new() -> Handover { Handover {} }

pub spec fn Handover.has_at(self, number: Int, descriptor: net.ConnId) -> Bool {
  @first <= number < @first + @passed.size and identical(@passed[number - @first], descriptor)
}

// It stays open until this task ends.
pub fn inherited(number: Int) -> net.ConnId {
  match Exec.inherited(system.any_setting("{number}")) {
    :ok(descriptor) => descriptor.into_id()
    :failed(cause) => fail cause
  }
}

// Puts our descriptors in the lowest gaps between the user's.
pub fn Handover.for_helpers(
  link: net.ConnId,
  lent: net.ConnId,
  kept: net.ConnId,
) -> (Handover, Layout) {
  // Each is where the layout says, so none has displaced another.
  claim if succeeds {
    result.0.has_at(result.1.link, link)
      and result.0.has_at(result.1.lent, lent)
      and result.0.has_at(result.1.kept, kept)
  }

  // So the keeper never puts /dev/null in place of the command's lock.
  claim if succeeds { not result.1.nulls.has(result.1.lent) }

  var passed = List<net.ConnId>(), free = List<Int>(), nulls = List<Int>(), lost = List<Int>()
  while free.is_empty() or free.size + nulls.size < 3 {
    invariant every n in nulls { first_number <= n < first_number + passed.size }
    invariant every n in free {
      not nulls.has(n) and identical(passed[n - first_number], lent)
    }

    invariant every i in 0..free.size {
      every j in 0..i { free[j] < free[i] }
    }

    invariant every i in 0..nulls.size {
      every j in 0..i { nulls[j] < nulls[i] }
    }

    number = first_number + passed.size
    theirs = inherited(number) catch cause {
      match cause {
        :closed => free.push(number)
        :invalid if is_null(number) => nulls.push(number)
        :invalid => {
          // It's a folder or a device, which the runtime can't hand over again.
          lost.push(number)
          free.push(number)
        }
        else => fail cause
      }

      lent
    }

    passed.push(theirs)
  }

  gaps = free + nulls
  layout = Layout { lent: gaps[0], link: gaps[1], kept: gaps[2], nulls }
  passed[layout.link - first_number] = link
  passed[layout.kept - first_number] = kept
  (Handover { passed, lost }, layout)
}

// Returns the lowest number that the command is given. For make's sake, the gaps stay closed as far
// as the user's first descriptor or the last gap. The rest can't.
fn first_for_command(gaps: [Int]) -> Int {
  claim if never_both_reopened.all(number => gaps.has(number)) { result > never_both_reopened[0] }

  var first = first_number
  while gaps.has(first) and gaps.any(gap => gap > first) { first += 1 }
  first
}

// The command mustn't inherit the link or the kept lock. It gets /dev/null wherever the user had
// that, and the lent lock in each gap that doesn't stay closed. That one is read-only, so a write
// to it fails.
pub fn Handover.for_command(layout: Layout) -> Handover {
  gaps = [layout.lent, layout.link, layout.kept].filter(number => not layout.nulls.has(number))
  first = first_for_command(gaps)
  highest = max(layout.lent, max(layout.link, layout.kept))
  var passed = List<net.ConnId>()
  for number in first..=highest {
    passed.push(
      if layout.nulls.has(number) {
        make_null(number)
      } else {
        inherited(if gaps.has(number) { layout.lent } else { number })
      }
    )
  }

  Handover { first, passed }
}

// The runtime only looks into /proc/self/fd for a program that may read anything, so stat(1) does.
pub fn is_null(number: Int) -> Bool {
  kind = tools.ask("stat", ["-L", "-c", "%F %t,%T", "/proc/self/fd/{number}"])
  kind == "character special file 1,3\n"
}

// Closing a Conn for an inherited descriptor puts /dev/null at its number. Any other Conn for it
// still reaches the old file from this process, but gives a child what's now at that number.
fn make_null(number: Int) -> net.ConnId {
  for_child = inherited(number)
  Net.close(inherited(number))
  if Exec.inherited(system.any_setting("{number}")) is :ok(_) {
    fail Failure { message: "can't open /dev/null" }
  }

  for_child
}

// The child gets our streams and descriptors. It stays in our process group, so that it can use the
// terminal.
pub fn Handover.start_options(self) -> exec.Start {
  exec.Start {
    input: :inherit,
    output: :inherit,
    error: :inherit,
    extra_fds: @passed,
    first_extra_fd: @first,
    passes_inherited_fds: true,
  }
}
