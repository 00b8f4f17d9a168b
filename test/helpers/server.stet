// Starts and stops the built server.
import exec
import net
import settings
import ./expectations { insist }

pub const token = "0123456789abcdef0123456789abcdef"

pub fn port() -> net.Port { settings.port("PORT") else panic("PORT isn't set") }

pub fn start_server(memory: Str? = none, data: Literal = "data") -> exec.Child {
  program = Env.get("PROGRAM") else panic("PROGRAM isn't set")
  command = exec.any_program(program, ["--listen", "127.0.0.1:{port()}", "--data", data])
  var env: List<exec.Variable> = [exec.Variable { name: "TOKENS", value: "center:{token}" }]
  if memory is some(limit) {
    env.push(exec.Variable { name: "STET_MEMORY", value: limit })
  }

  :started(server) = exec.start(command, exec.Start { output: :pipe, error: :inherit, env })
    else panic("the server didn't start")
  insist(Exec.stream(server, :output)?.next() is not none, "the server is listening")
  server
}

pub fn kill(take server: exec.Child) { _ = exec.stop(server, :kill, 10s) }

pub fn stops_cleanly(take server: exec.Child) -> Bool {
  exec.stop(server, :term, 10s) is :exited(0)
}
