// Floods the built server over real sockets, whose buffers are far larger than a simulation's.
import exec
import net
import tasks
import ./harness { connect, free_port, start_server }

// bo sends `lines`, and ann then has to hear `news` `count` times.
data Flood { family_name: Text, lines: Text, news: Text, count: Int }

fn main() {
  port = free_port()
  server = start_server(port)

  speeches = "say {"o".repeat(1000)}\n".repeat(1000)
  votes = "order ann bo\n".repeat(50_000)
  shares = "try bo rest\n" + "share\n".repeat(50_000)
  floods = [
    Flood { family_name: "speeches", lines: speeches, news: "<bo> ooo", count: 1000 },
    Flood { family_name: "votes", lines: votes, news: "bo votes.", count: 50_000 },
    Flood { family_name: "shares", lines: shares, news: "bo's plan:", count: 50_000 },
  ]
  _ = tasks.map(floods, flood => sit_through(port, flood))
  _ = exec.stop(server, :term, 10s)
}

fn sit_through(port: net.Port, flood: Flood) {
  ann = connect(port)
  ann.add("join {flood.family_name} ann\n".bytes)
  _ = read_until(ann, "ann joins")
  bo = connect(port)
  bo.add("join {flood.family_name} bo\nstart\n".bytes)
  _ = read_until(ann, "Your cards")

  (heard, _, _) = tasks.all(
    () => {
      early = read_until(ann, flood.news, at_least: 500_000)
      ann.add("look\n".bytes)
      :whole(answer) =
        tasks.within(2s, () => read_until(ann, "Your cards")) else panic("ann's look had to wait")
      concat([early, answer, read_until(ann, "<bo> done")])
    },
    () => bo.add("{flood.lines}say done\n".bytes),
    () => read_until(bo, "<bo> done", pause: 0s),
  )
  if heard.utf8_lossy().count(flood.news) != flood.count { panic("ann missed some of the flood") }
}

// With the usual pause, it reads 100 KB a second at most.
fn read_until(
  player: net.Conn,
  wanted: Str,
  at_least: Int = 0,
  pause: Duration = 100ms,
) -> List<u8> {
  var heard = List<u8>()
  loop {
    :ok(size) = Net.read(player, edit heard, 10_000) else panic("`{wanted}` never came")
    _ = tasks.sleep(pause)
    if heard.size >= at_least and heard.last_items(size + wanted.size).contains(wanted) {
      return heard
    }
  }
}
