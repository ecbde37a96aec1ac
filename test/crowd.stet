// Fills the built server, which is given 1,024 file descriptors.
import exec
import net
import tasks
import ./harness { connect, exchange, free_port, start_server }

const room = 704
const full = "The server is full.\n"

fn main() {
  port = free_port()
  crowd_out(port, has_families: true)
  crowd_out(port + 1, has_families: false)
}

// While bo is cut off, others take every place, and then they're idle.
fn crowd_out(port: net.Port, has_families: Bool) {
  files = exec.ResourceLimit { resource: :files, soft: 1024, hard: 1024 }
  server = start_server(port, limits: [files])

  ann = connect(port)
  exchange(ann, "join g ann", "ann joins")
  bo = connect(port)
  deal = exchange(bo, "join g bo\nstart", "Your cards")
  way_back = (deal.cut_text("come back with: ").1 else panic("no key was sent")).cut('\n').0
  Net.close(bo)
  exchange(ann, "", "bo lost the connection")

  var others = List<net.Conn>()
  for number in 1..room {
    other = connect(port)
    if has_families {
      exchange(other, "join f{number} x", "The family: x.\n")
    } else {
      exchange(other, "look", "type join FAMILY NAME.\n")
    }

    others.push(other)
  }

  _ = tasks.sleep(10s)
  exchange(connect(port), way_back, if has_families { full } else { "bo is back." })
  told =
    others.filter_map(other => if Net.peek(other) is :quiet { none } else { last_words(other) })
  if told != if has_families { [] } else { [full] } { panic("the wrong connections were closed") }
  exchange(ann, "look", "Your cards")
  _ = exec.stop(server, :term, 10s)
}

fn last_words(player: net.Conn) -> Text {
  var heard = List<u8>()
  while player.next() is some(bytes) { heard.extend(bytes) }
  heard.utf8_lossy()
}
