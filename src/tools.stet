// A *tool* is one of the system's small programs. Neither the user's PATH nor any other variable of
// theirs has a say in what it does.
import exec
import system

fn start_options() -> exec.Start {
  exec.Start {
    settings: [exec.unset("*"), exec.EnvVar { name: "PATH", value: "/usr/bin:/bin" }],
    passes_inherited_fds: true,
  }
}

// Returns what the tool prints, or none if it fails.
pub fn ask(tool: Literal, arguments: [Text]) -> Text? {
  result = exec.run(exec.any_program(tool, arguments), start_options()) catch _ { return none }
  copy try (try result.output_if_ok()).utf8()
}

// Turns this process into the tool. It only returns if that fails.
pub fn become(tool: Literal, arguments: [Text], variables: [exec.EnvVar]) -> system.FsError {
  var options = start_options()
  options.settings.extend(variables)
  exec.replace(exec.any_program(tool, arguments), options)
}
