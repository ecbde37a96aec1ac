// Who gives way to a newcomer when the server is full.
import tasks
import server/listener
import server/scenarios { wait, write_bytes }
import ../help
import ../lobby { Shared }
import ../talk
import ./paced { Player, fast, pass, set_out, settle }

const room = 5
const full = "The server is full."

fn small_server() -> u8 {
  with Shared = lobby.new(0) {
    _ = listener.serve(
      "127.0.0.1",
      8090,
      listener.Options { ..talk.options, max_connections: room },
      _ => {},
      connection => talk.handle_connection(edit connection),
      talk.send_goodbye,
    )
  }

  0
}

type IdleSeconds = Int where 10 <= it <= 50  // Partway through a line, a minute is a stall.

// What a connection typed before it fell idle. FAMILY stands for a name of its own.
table Past        | typed: Str                         | is_member: Bool {
  silent          | ""                                 | false
  looked          | "look\n"                           | false
  mid_line        | "help\njoin"                       | false
  turned_away     | "rejoin FAMILY 00\n"               | false
  left            | "join FAMILY x\nleave\n"           | false
  joined          | "join FAMILY x\n"                  | true
  joined_mid_line | "join FAMILY x\nsay"               | true
  joined_again    | "join a x\nleave\njoin FAMILY x\n" | true
  stayed          | "join FAMILY x\njoin b x\nlook\n"  | true
}

test "in a full server, each idle stranger gives way to a newcomer, and no member does" (
  pasts: [Past; room],
  idle_seconds: IdleSeconds,
) with scenarios {
  scenarios.run(small_server, () => {
    var players = List<Player>()
    for number, past in pasts {
      players.push(Player(fast))
      players[number].unsent.extend(past.typed.replace("FAMILY", "f{number}"))
      pass(edit players, 100ms)
    }

    pass(edit players, 1s * idle_seconds)
    expect players.all(player => player.lines_with(full).is_empty())

    strangers = pasts.count(past => not past.is_member)
    var newcomers = List<Player>()
    for number in 0..=strangers {
      newcomers.push(Player(fast))
      newcomers[number].enter("join new{number} y")
      pass(edit newcomers[number..], 200ms)
      expect newcomers[number].lines_with(if number < strangers { "y joins." } else { full }).size
        == 1
    }

    for number, past in pasts {
      edit player = players[number]
      player.listen()
      expect player.lines_with(full).size == if past.is_member { 0 } else { 1 }
      expect player.is_closed() == not past.is_member
    }
  })
}

test "while there's room, a stranger may be idle for hours" with scenarios {
  scenarios.run(small_server, () => {
    var players = List.filled_by(room - 1, _ => Player(fast))
    players[0].enter("look")
    settle(edit players)
    wait(3h)
    players.push(Player(fast))
    for edit player in players { player.enter("help") }
    settle(edit players)
    for player in players { expect player.lines_with("rules, help").size == 1 }
  })
}

test "a stranger who stalls partway through a line isn't told that the server is full"
    with scenarios {
  typed = each(10, 1025, 2048, 2049)
  scenarios.run(small_server, () => {
    var players = [Player(fast)]
    players[0].unsent.extend("x".repeat(typed))
    pass(edit players, 59s)
    expect not players[0].is_closed()
    pass(edit players, 1s)
    wait(2s)
    expect players[0].is_closed() and players[0].heard.utf8_lossy() == help.greeting
  })
}

test "newcomers who arrive at once each take a different stranger's place" with scenarios {
  scenarios.run(small_server, () => {
    var players = set_out([fast, fast])
    for _ in players.size..room { players.push(Player(fast)) }
    for edit player in players { player.enter("look") }
    pass(edit players, 10s)
    replies = simulate(only: [], () => tasks.map_index(room, number => {
      write_bytes("new{number}", "join new{number} y\n", 1s).bytes().utf8_lossy()
    }))

    expect replies.count(reply => reply.contains("y joins.")) == room - 2
    for seat in 0..room {
      players[seat].listen()
      expect players[seat].lines_with(full).size == if seat < 2 { 0 } else { 1 }
    }
  })
}
