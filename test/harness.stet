// What the scripts share. Each gets the built server's path in PROGRAM, and a free port in PORT.
import exec
import net
import settings

pub fn free_port() -> net.Port { settings.port("PORT") else panic("PORT isn't set") }

// Starts the server with seed 0, and waits until it's listening.
pub fn start_server(port: net.Port, limits: [exec.ResourceLimit] = []) -> exec.Child {
  program = Env.get("PROGRAM") else panic("PROGRAM isn't set")
  command = exec.any_program(program, ["--listen", "127.0.0.1:{port}", "--seed", "0"])
  :started(server) = exec.start(command, exec.Start { output: :pipe, error: :inherit, limits })
    else panic("the server didn't start")
  if Exec.stream(server, :output)?.next() is none { panic("the server didn't start") }
  server
}

pub fn connect(port: net.Port) -> net.Conn { net.connect("127.0.0.1", port) }

// Sends these lines, and returns all that's heard until `wanted` has come.
pub fn exchange(player: net.Conn, lines: Str, wanted: Str) -> ignorable Text {
  player.add("{lines}\n".bytes)
  var heard = List<u8>()
  while not heard.contains(wanted) {
    heard.extend(player.next() else panic("the wanted reply never came"))
  }

  heard.utf8_lossy()
}
