// Telling a job's backstop and keeper from other processes, by their arguments.
import ./label { ProcessId }
import ./own_calls { OwnCall }
import ./processes

pub fn is_helper(process: ProcessId) -> Bool {
  arguments = processes.arguments_of_copy(process)
  own_calls.is_backstop_apart(arguments) or own_calls.is_keeper(arguments)
}

// If this is a helper, returns those of its job's wrapper and helpers that would only pass a
// SIGTERM on to processes that are already running.
pub fn relaying(process: ProcessId) -> List<ProcessId> {
  arguments = processes.arguments_of_copy(process)
  if own_calls.is_backstop_apart(arguments) { return [process] }
  some(:helper(:keeper(_), orders)) = OwnCall.parse(arguments) else return []

  // A command that hasn't started yet can only get its SIGTERM from its wrapper.
  if processes.children(process).is_empty() { [] } else { [process, orders.terms.wrapper] }
}
