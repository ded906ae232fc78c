// Handing descriptors to a child without disturbing those that the user gave us, as with `3> log`.
//
// A child's extra descriptors are numbered from 3 up, and replace any inherited ones with those
// numbers. Starting from a higher number is no way out, since that closes all those below it. So
// the user's are handed over again at their own numbers, and ours fill the gaps.
import exec
import net
import system

const first_number = 3

pub type Handover { passed: List<net.ConnId> = [] }

pub fn Handover.new() -> Handover { Handover {} }

// It stays open until this task ends.
pub fn inherited(number: Int) -> net.ConnId {
  match Exec.inherited(system.any_setting("{number}")) {
    :ok(descriptor) => descriptor.into_id()
    :failed(cause) => fail cause
  }
}

// Puts `ours` in place of the inherited descriptors with these numbers, and keeps the others.
pub fn Handover.replacing(numbers: [Int], ours: net.ConnId) -> Handover {
  highest = numbers.max() else return Handover {}
  var passed = List<net.ConnId>()
  for number in first_number..=highest {
    passed.push(if numbers.has(number) { ours } else { inherited(number) })
  }

  Handover { passed }
}

// Puts `ours` at the next number that's free, and returns that number.
pub fn Handover.add(edit self, ours: net.ConnId) -> Int {
  loop {
    number = first_number + @passed.size
    theirs = inherited(number) catch cause {
      // One that's :invalid is a folder or a device, which the runtime can't hand over again.
      if cause is not :closed | :invalid { fail cause }
      if cause is :invalid {
        Log.line("turns: descriptor {number} can't be passed to the command")
      }

      @passed.push(ours)
      return number
    }

    @passed.push(theirs)
  }
}

// The child gets our streams and descriptors. It stays in our process group, so that it can use the
// terminal.
pub fn Handover.start_options(self) -> exec.Start {
  exec.Start {
    input: :inherit,
    output: :inherit,
    error: :inherit,
    extra_fds: @passed,
    passes_inherited_fds: true,
  }
}
