// Runs the built relay on real sockets. The program's path is in PROGRAM, and a free port in PORT.
import exec
import net
import settings

fn main() {
  program = Env.get("PROGRAM") else panic("PROGRAM isn't set")
  port = settings.port("PORT") else panic("PORT isn't set")
  command =
    exec.any_program(program, ["--robots", "127.0.0.1:{port}", "--drivers", "127.0.0.1:{port + 1}"])
  drivers = exec.EnvVar { name: "DRIVER_TOKENS", value: "ann:ann-0123456789abcdef" }
  robots = exec.EnvVar { name: "ROBOT_TOKENS", value: "r1:r1-0123456789abcdef" }
  start = exec.Start { output: :pipe, error: :inherit, settings: [robots, drivers] }
  :started(server) = exec.start(command, start) else panic("the relay didn't start")
  var printed = List<u8>()
  while printed.count(byte => byte == '\n') < 2 {  // one line for each listener
    printed.extend(Exec.stream(server, :output)?.next() else panic("the relay didn't start"))
  }

  robot = net.connect("127.0.0.1", port)
  robot.add("robot r1-0123456789abcdef 1000 1000\n")
  if not (robot.next() else []).starts_with("welcome r1\n") { panic("the robot wasn't welcomed") }
  if exec.stop(server, :term, 10s) is not :exited(0) { panic("the relay didn't stop cleanly") }
}
