// A short check of the built server, on real sockets. It runs in an empty folder, with the
// program's path in PROGRAM and a free port in PORT.
import exec
import net
import settings

fn main() {
  program = Env.get("PROGRAM") else panic("PROGRAM isn't set")
  port = settings.port("PORT") else panic("PORT isn't set")
  command = exec.any_program(program, ["--listen", "127.0.0.1:{port}"])
  publishers = exec.EnvVar { name: "PUBLISHERS", value: "desk:0123456789abcdef" }
  start = exec.Start { output: :pipe, error: :inherit, settings: [publishers] }
  :started(server) = exec.start(command, start) else panic("the server didn't start")
  if Exec.stream(server, :output)?.next() is none { panic("the server didn't start") }

  desk = net.connect("127.0.0.1", port)
  desk.add("login 0123456789abcdef\n".bytes)
  if desk.next() is none { panic("the login wasn't answered") }
  desk.add((`publish {"id":"1","headline":"Rates rise","body":""}` + "\n").bytes)
  if (desk.next() else []).utf8_lossy().trim() != `{"type":"ok"}` { panic("it wasn't accepted") }

  if exec.stop(server, :term, 10s) is not :exited(0) { panic("the server didn't stop cleanly") }
}
