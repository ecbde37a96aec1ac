// Checks the built server over real sockets. Its path is in PROGRAM, and a free port is in PORT.
import exec
import net
import settings
import unix

fn main() {
  program = Env.get("PROGRAM") else panic("PROGRAM isn't set")
  port = settings.port("PORT") else panic("PORT isn't set")
  command = exec.any_program(program, ["--listen", "127.0.0.1:{port}"])
  :started(server) = exec.start(command, exec.Start { output: :pipe, error: :inherit })
    else panic("the server didn't start")
  if Exec.stream(server, :output)?.next() is none { panic("the server didn't start") }

  player = net.connect("127.0.0.1", port)
  player.add("join lar ann\n".bytes)
  read_until(player, "ann joins")

  // On Windows, :term is a kill.
  stopped = exec.stop(server, :term, 10s)
  if stopped is not :exited(0) and Process.system() is not :windows {
    panic("the server didn't stop cleanly")
  }
}

fn read_until(player: net.Conn, wanted: Str) {
  var heard = List<u8>()
  while not heard.contains(wanted) {
    heard.extend(player.next() else panic("the server hung up early"))
  }
}
