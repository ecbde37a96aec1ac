// Checks the built server over real sockets.
import exec
import net
import unix
import ./harness { connect, exchange, free_port, start_server }

const family_count = 100
const ann = 0
const bo = 1

// A whole crossing for seed 0: who types what, and what they then wait to hear.
const crossing: List<(Int, Text, Text)> = [
  (bo, "start", "Round 1"),
  (bo, "order bo ann", "bo votes"),
  (ann, "agree", "The order is agreed"),
  (bo, "swing b 2\nswing f 2\nhang 4", "bo hangs with a 4. (f dips 4)"),
  (ann, "carry f 3\ncarry e 1\ncarry j 3\ncarry k 4\ncarry m 4", "Round 2"),
  (ann, "order ann bo", "ann votes"),
  (bo, "agree", "The order is agreed"),
  (ann, "carry l 1\ncarry q 2\ncarry r 2", "to r with a 2"),
  (bo, "swing e 1\nswing j 1\nswing m 3\nswing r 3\nswing t 4", "Round 3"),
  (bo, "order ann bo", "bo votes"),
  (ann, "agree\ncarry t 1\ncarry s 2", "The infant is safely across"),
  (bo, "swing s 1", "You win!"),
]

fn main() {
  port = free_port()
  server = start_server(port)

  var families = List<List<net.Conn>>()
  for number in 0..family_count {
    var players = List<net.Conn>()
    for name in ["ann", "bo"] {
      player = connect(port)
      exchange(player, "join family{number} {name}", "{name} joins")
      players.push(player)
    }

    families.push(players)
  }

  exchange(families[0][ann], "say {"o".repeat(1019)}!", "oo!")
  exchange(families[0][ann], "x".repeat(10_000_000), "too long")
  for (seat, lines, wanted) in crossing {
    for players in families { exchange(players[seat], lines, wanted) }
  }

  make_the_longest_plan(port)

  // On Windows, :term is a kill.
  stopped = exec.stop(server, :term, 10s)
  if stopped is not :exited(0) and Process.system() is not :windows {
    panic("the server didn't stop cleanly")
  }
}

// Five gibbons with the longest names go to and fro all crossing, and each keeps a card back so
// that it can rest as well.
fn make_the_longest_plan(port: net.Port) {
  names = List.filled_by(5, seat => "{seat}".repeat(16))
  var players = List<net.Conn>()
  for name in names {
    players.push(connect(port))
    exchange(players[players.size - 1], "join planners {name}", "{name} joins")
  }

  exchange(players[0], "start", "Your cards: 1 3 3 4 4")
  var steps = List<Text>(), leaps_so_far = 0
  for round in 1..=7 {
    cards: List<Int> = if round == 1 { [1, 3, 3, 4] } else { [2, 2, 2] }
    for seat, name in names {
      style = if seat == 0 { "carry" } else { "swing" }
      for at, card in cards {
        steps.push("{name} {style} {if (leaps_so_far + at) % 2 == 0 { "b" } else { "a" }} {card}")
      }

      steps.push("{name} rest")
    }

    leaps_so_far += cards.size
  }

  for at, step in steps { exchange(players[0], "try {step}", "Step {at + 1}: ") }
  exchange(players[0], "try", "145. {names[4]} rest")
  exchange(players[0], "share", "'s plan: ")
  exchange(players[4], "order {names.join(" ")}", "'s plan: {steps.join(", ")}\n")

  // The last player happens to hold the same cards as the first.
  exchange(players[4], "adopt {names[0]}", "Your plan has 145 steps.\nYou would lose.")
  for seat in 1..4 { exchange(players[seat], "agree", "{names[seat]} votes") }
  exchange(players[0], "agree", "Your turn")
  exchange(players[0], "carry b 1\nuntry", "Your plan has 143 steps.")
  exchange(players[1], "adopt {names[0]}", "No: at step 5, as {names[1]}, you don't have a 1.")
}
