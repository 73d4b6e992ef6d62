// Starting and stopping the built server. Each script runs in an empty folder, with the server's
// path in PROGRAM.
import exec
import io
import settings

pub type Server { process: exec.Child, variables: List<exec.EnvVar> }

pub fn start() -> Server { Server { process: launch([]), variables: [] } }

// A server with so little memory that three designers can fill it.
pub fn start_small() -> Server {
  variables: List<exec.EnvVar> = [exec.EnvVar { name: "STET_MEMORY", value: "320M" }]
  Server { process: launch(variables), variables }
}

// Waits until the server says that it's ready.
fn launch(take variables: List<exec.EnvVar>) -> exec.Child {
  program = settings.program("PROGRAM") else panic("PROGRAM isn't set")
  options = exec.Start {
    output: :pipe,
    error: :discard,
    settings: variables,
    overrides: exec.any_environment(),
  }

  :started(process) = exec.start(program, options) else panic("the server didn't start")
  if Exec.stream(process, :output)?.next() is none { panic("the server didn't start") }
  process
}

pub fn Server.kill_and_restart(edit self) {
  _ = exec.stop(@process, :kill, 0s)
  @process = launch(@variables)
}

pub fn Server.shut_down(take self) {
  if exec.stop(@process, :term, 10s) is not :exited(0) { panic("the server didn't stop cleanly") }
}

// Kills the server and removes its data, so that the next one starts afresh.
pub fn Server.wipe(take self) {
  _ = exec.stop(@process, :kill, 0s)
  io.remove_tree("data")
}
