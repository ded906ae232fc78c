// Telling a job's backstop and keeper from other processes, by their arguments.
import ./descriptors { Layout }
import ./label { ProcessId }
import ./processes
import ./terms { Terms }

// Each flag is followed by Terms and a Layout. Before those, `apart_flag` has the keeper's and the
// waker's pids, and `keeper_flag` has the backstop's.
pub const backstop_flag = "--backstop"
pub const apart_flag = "--backstop-apart"
pub const keeper_flag = "--keeper"

// Returns none unless these are a helper's arguments.
pub fn layout_in(arguments: [Text]) -> Layout? {
  match arguments {
    [flag, _, ..] if flag == backstop_flag => Layout.parse(arguments[2..])
    [flag, _, _, ..] if flag == keeper_flag => Layout.parse(arguments[3..])
    [flag, _, _, _, ..] if flag == apart_flag => Layout.parse(arguments[4..])
    else => none
  }
}

pub fn is_helper(process: ProcessId) -> Bool {
  [_, flag, ..] = processes.arguments_of_copy(process) else return false
  flag == apart_flag or flag == keeper_flag
}

// If this is a helper, returns those of its job's wrapper and helpers that would only pass a
// SIGTERM on to processes that are already running.
pub fn relaying(process: ProcessId) -> List<ProcessId> {
  [_, flag, _, terms, ..] = processes.arguments_of_copy(process) else return []
  if flag == apart_flag { return [process] }

  // A command that hasn't started yet can only get its SIGTERM from its wrapper.
  if flag != keeper_flag or processes.children(process).is_empty() { return [] }
  parsed = Terms.parse(terms) else return []
  [process, parsed.wrapper]
}
