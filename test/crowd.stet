// Fills the built server, which is given 1,024 file descriptors. Its path is in PROGRAM, and a free
// port is in PORT.
import exec
import net
import settings
import tasks

const room = 704
const full = "The server is full.\n"

fn main() {
  port = settings.port("PORT") else panic("PORT isn't set")
  crowd_out(port, has_families: true)
  crowd_out(port + 1, has_families: false)
}

// While bo is cut off, others take every place, and then they're idle.
fn crowd_out(port: net.Port, has_families: Bool) {
  program = Env.get("PROGRAM") else panic("PROGRAM isn't set")
  command = exec.any_program(program, ["--listen", "127.0.0.1:{port}", "--seed", "0"])
  files = exec.ResourceLimit { resource: :files, soft: 1024, hard: 1024 }
  :started(server) = exec.start(command, exec.Start { output: :pipe, limits: [files] })
    else panic("the server didn't start")
  if Exec.stream(server, :output)?.next() is none { panic("the server didn't start") }

  ann = net.connect("127.0.0.1", port)
  _ = exchange(ann, "join g ann", "ann joins")
  bo = net.connect("127.0.0.1", port)
  deal = exchange(bo, "join g bo\nstart", "Your cards")
  way_back = (deal.cut_text("come back with: ").1 else panic("no key was sent")).cut('\n').0
  Net.close(bo)
  _ = exchange(ann, "", "bo lost the connection")

  var others = List<net.Conn>()
  for number in 1..room {
    other = net.connect("127.0.0.1", port)
    _ = if has_families {
      exchange(other, "join f{number} x", "The family: x.\n")
    } else {
      exchange(other, "look", "type join FAMILY NAME.\n")
    }

    others.push(other)
  }

  _ = tasks.sleep(10s)
  _ = exchange(
    net.connect("127.0.0.1", port),
    way_back,
    if has_families { full } else { "bo is back." },
  )
  told =
    others.filter_map(other => if Net.peek(other) is :quiet { none } else { last_words(other) })
  if told != if has_families { [] } else { [full] } { panic("the wrong connections were closed") }
  _ = exchange(ann, "look", "Your cards")
  _ = exec.stop(server, :term, 10s)
}

fn exchange(player: net.Conn, lines: Str, wanted: Str) -> Text {
  player.add("{lines}\n".bytes)
  var heard = List<u8>()
  while not heard.contains(wanted) {
    heard.extend(player.next() else panic("the wanted reply never came"))
  }

  heard.utf8_lossy()
}

fn last_words(player: net.Conn) -> Text {
  var heard = List<u8>()
  while player.next() is some(bytes) { heard.extend(bytes) }
  heard.utf8_lossy()
}
