// These tests run the real main on a simulated network, with clients that keep their own pace.
import net
import tasks
import server/scenarios { checkpoint, send_sigterm, wait, write_bytes }
import ./scenes/scene { with_server }
import ./troop { FamilySize }

const tick = 50ms
const steady = 100_000  // bytes a second
const fast = 10_000_000

// Its lines are sent as fast as the server takes them, and it reads `pace` bytes a second.
type Player { socket: net.Conn, pace: Int, unsent: List<u8> = [], heard: List<u8> = [] }

fn Player.new(pace: Int) -> Player { Player { socket: net.connect("127.0.0.1", 8090), pace } }

fn Player.enter(edit self, line: Str, times: Int = 1) { @unsent.extend("{line}\n".repeat(times)) }

fn Player.catch_up(edit self) {
  :sent(size) = Net.write_some(@socket, @unsent) else panic("the player is still connected")
  @unsent.remove_range(0, size)
  @listen()
}

fn Player.listen(edit self) {
  goal = @heard.size + @pace * tick.ms() / 1000
  while Net.read_some(@socket, edit @heard, goal - @heard.size) is :ok(count) and count > 0 {}
}

fn Player.lines_with(self, prefix: Str) -> List<Text> {
  @heard.utf8_lossy().lines().filter_map(line => "{try line.strip_prefix(prefix)}")
}

fn pass(edit players: [Player], time: Duration) {
  for _ in 0..time / tick {
    for edit player in players { player.catch_up() }
    _ = tasks.sleep(tick)
  }
}

// Lets time pass until a whole second goes by in which nobody hears anything.
fn settle(edit players: [Player]) {
  loop {
    before = players.sum(player => player.heard.size)
    pass(edit players, 1s)
    if players.sum(player => player.heard.size) == before { return }
  }
}

const names: List<Text> = ["ann", "bo", "cy", "di", "ed"]
const ann = 0
const bo = 1

// Has a player for each pace join the family "lar".
fn gather(paces: [Int]) -> List<Player> {
  var players = List<Player>()
  for seat, pace in paces {
    players.push(Player(pace))
    players[seat].enter("join lar {names[seat]}")
    pass(edit players, 200ms)
  }

  players
}

fn set_out(paces: [Int]) -> List<Player> {
  var players = gather(paces)
  players[ann].enter("start")
  pass(edit players, 200ms)
  players
}

fn speeches(count: Int) -> List<Text> { List.filled_by(count, number => number.zero_pad(1000)) }

test "a flood of say reaches a steady reader in order, and her own line doesn't wait"
    with scenarios {
  with_server(() => {
    var players = set_out([steady, fast])
    for speech in speeches(1000) { players[bo].enter("say {speech}") }
    pass(edit players, 5s)
    players[ann].enter("look")
    pass(edit players, 2s)
    expect players[ann].lines_with("Your cards: ").size == 2
    settle(edit players)
    for player in players { expect player.lines_with("<bo> ") == speeches(1000) }
  })
}

test "a flood of order or share doesn't drop a steady reader" with scenarios {
  set_time_limit(120s)
  (line, news) = each(("order ann bo", "bo votes."), ("share", "bo's plan: "))
  with_server(() => {
    var players = set_out([steady, fast])
    players[bo].enter("try bo rest")
    players[bo].enter(line, times: 50_000)
    settle(edit players)
    expect players[ann].lines_with(news).size == 50_000
  })
}

// Ways to make a lot of output, for oneself or for the whole family.
type Flood = nothing | long_speech | short_speech | votes | shares | looks | restarts | comebacks

fn Player.flood(edit self, name: Str, size: Size, flood: Flood) {
  match flood {
    :nothing => {}
    :long_speech => @enter("say {"o".repeat(1020)}", times: 200)
    :short_speech => @enter("say {"o".repeat(100)}", times: 1500)
    :votes => @enter("order {names[..size].join(" ")}", times: 1000)
    :shares => {
      for _ in 1..=7 {
        for other in names[..size] { @enter("try {other} rest") }
      }

      @enter("share", times: 1000)
    }
    :looks => @enter("look\nrules", times: 100)
    :restarts => @enter("leave\njoin lar {name}\nstart", times: 150)
    :comebacks => @enter("leave\njoin lar {name}", times: 1000)
  }
}

test "whatever the family types, everyone who keeps reading stays, and no speech is lost" (
  floods: [Flood; 5],
  is_fast: [Bool; 5],
  size: FamilySize,
) with scenarios {
  set_time_limit(120s)
  with_server(() => {
    var players = set_out(is_fast[..size].map(reads_fast => if reads_fast { fast } else { steady }))
    for seat in 0..size { players[seat].flood(names[seat], size, floods[seat]) }
    settle(edit players)
    for edit player in players { player.enter("help") }
    settle(edit players)
    for seat, player in players {
      expect player.lines_with("rules, help").size == 1
      if floods[seat] is :restarts | :comebacks { continue }
      for speaker, flood in floods[..size] {
        if flood is :long_speech | :short_speech {
          expect player.lines_with("<{names[speaker]}> ").size
            == if flood is :long_speech { 200 } else { 1500 }
        }
      }
    }
  })
}

test "a flood that keeps changing its connection doesn't drop a steady reader" with scenarios {
  with_server(() => {
    var players = set_out([steady, fast])
    way_back = players[bo].lines_with("If you're cut off, come back with: ")[0]
    for _ in 0..200 {
      players[bo] = Player(fast)
      players[bo].enter(way_back)
      players[bo].enter("say {"o".repeat(1000)}", times: 30)
      pass(edit players, tick)
    }

    players[ann].enter("look")
    pass(edit players, 2s)
    expect players[ann].lines_with("Your cards: ").size == 2
  })
}

test "nor does such a flood drop one who is behind with her own replies" with scenarios {
  requests = each(20, 50, 200, 1000)
  has_set_out = each(true, false)
  with_server(() => {
    var players = if has_set_out { set_out([steady, fast]) } else { gather([steady, fast]) }
    way_in =
      players[bo].lines_with("If you're cut off, come back with: ").first() else "join lar bo"
    players[ann].enter("rules", times: requests)
    for _ in 0..200 {
      players[bo] = Player(fast)
      players[bo].enter(way_in)
      players[bo].enter("say {"o".repeat(1000)}", times: 8)
      pass(edit players, tick)
    }

    settle(edit players)
    players[ann].enter("help")
    settle(edit players)
    expect players[ann].lines_with("ADOPT ").size == requests
    expect players[ann].lines_with("rules, help").size == 1
  })
}

test "a player who is partway through a line still hears a flood" with scenarios {
  typed = each(10, 1025, 5000)
  with_server(() => {
    var players = gather([steady, fast])
    players[ann].unsent.extend("x".repeat(typed))
    pass(edit players, 1s)
    for speech in speeches(300) { players[bo].enter("say {speech}") }
    settle(edit players)
    expect players[ann].lines_with("<bo> ") == speeches(300)
    players[ann].enter("say hoo")
    settle(edit players)
    expect players[ann].lines_with("No: ").size == 1 and players[bo].lines_with("<ann> ") == []
  })
}

const cy = 2

test "a pasted plan or turn isn't slowed, even during someone else's flood" with scenarios {
  flood = each(Flood.nothing, :long_speech, :short_speech)
  with_server(() => {
    var players = set_out([fast, fast, fast])
    for edit player in players { player.enter("order ann bo cy") }
    players[bo].flood("bo", 3, flood)
    pass(edit players, 1s)
    for _ in 1..=7 {
      for name in names[..3] { players[ann].enter("try {name} rest") }
    }

    players[ann].enter("share\ncarry b 1\ncarry a 3\ncarry b 3\ncarry a 4\nhang 4\nsay done")
    players[cy].enter("say {"o".repeat(1000)}", times: 5)

    // The simulated network takes 1 ms each way, so no line has any time to wait.
    players[ann].catch_up()
    players[cy].catch_up()
    _ = tasks.sleep(2ms)
    players[bo].catch_up()
    expect players[bo].lines_with("ann hangs").size == 1
    expect players[bo].lines_with("<ann> ") == ["done"]
      and players[bo].lines_with("<cy> ").size == 5
  })
}

test "a player who stops reading in a flood is dropped, and the rest hear it all" with scenarios {
  with_server(() => {
    var players = gather([0, fast, fast])
    for speech in speeches(300) { players[bo].enter("say {speech}") }
    for second in 1..=90 {
      players[cy].enter("say hoo")
      pass(edit players[bo..], 1s)
      expect players[cy].lines_with("<cy> ").size == second
    }

    expect players[cy].lines_with("ann leaves.").size == 1
    expect players[cy].lines_with("<bo> ") == speeches(300)
  })
}

test "lines that are waiting are still run after their sender has sent its last" with scenarios {
  with_server(() => {
    var players = gather([steady, fast])
    for speech in speeches(60) { players[bo].enter("say {speech}") }
    players[bo].catch_up()
    Net.shutdown(players[bo].socket)
    settle(edit players[..bo])
    expect players[ann].lines_with("<bo> ") == speeches(60)
    expect players[ann].lines_with("bo leaves.").size == 1
  })
}

test "a shutdown doesn't wait for a flood" with scenarios {
  with_server(() => {
    var players = gather([steady, fast])
    for speech in speeches(1000) { players[bo].enter("say {speech}") }
    pass(edit players, 1s)
    since = checkpoint()
    send_sigterm()
    expect since.exit_codes() == [0] and checkpoint().at - since.at < 3000
  })
}

const room = 5
const full = "The server is full."

fn small_server() -> u8 {
  with Shared = lobby.new(0) {
    _ = listener.serve(
      "127.0.0.1",
      8090,
      listener.Options { ..options, max_connections: room },
      _ => {},
      connection => handle_connection(edit connection),
      send_goodbye,
    )
  }

  0
}

fn Player.is_closed(edit self) -> Bool { Net.read_some(@socket, edit @heard, 1) is not :ok(_) }

type IdleSeconds = Int where 10 <= it <= 50  // Partway through a line, a minute is a stall.

// What a connection typed before it fell idle. FAMILY stands for a name of its own.
table Past        | typed: Str                         | is_member: Bool {
  silent          | ""                                 | false
  looked          | "look\n"                           | false
  mid_line        | "help\njoin"                       | false
  turned_away     | "rejoin FAMILY 00\n"               | false
  left            | "join FAMILY x\nleave\n"           | false
  joined          | "join FAMILY x\n"                  | true
  joined_mid_line | "join FAMILY x\nsay"               | true
  joined_again    | "join a x\nleave\njoin FAMILY x\n" | true
  stayed          | "join FAMILY x\njoin b x\nlook\n"  | true
}

test "in a full server, each idle stranger gives way to a newcomer, and no member does" (
  pasts: [Past; room],
  idle_seconds: IdleSeconds,
) with scenarios {
  scenarios.run(small_server, () => {
    var players = List<Player>()
    for number, past in pasts {
      players.push(Player(fast))
      players[number].unsent.extend(past.typed.replace("FAMILY", "f{number}"))
      pass(edit players, 100ms)
    }

    pass(edit players, 1s * idle_seconds)
    expect players.all(player => player.lines_with(full).is_empty())

    strangers = pasts.count(past => not past.is_member)
    var newcomers = List<Player>()
    for number in 0..=strangers {
      newcomers.push(Player(fast))
      newcomers[number].enter("join new{number} y")
      pass(edit newcomers[number..], 200ms)
      expect newcomers[number].lines_with(if number < strangers { "y joins." } else { full }).size
        == 1
    }

    for number, past in pasts {
      edit player = players[number]
      player.listen()
      expect player.lines_with(full).size == if past.is_member { 0 } else { 1 }
      expect player.is_closed() == not past.is_member
    }
  })
}

test "while there's room, a stranger may be idle for hours" with scenarios {
  scenarios.run(small_server, () => {
    var players = List.filled_by(room - 1, _ => Player(fast))
    players[0].enter("look")
    settle(edit players)
    wait(3h)
    players.push(Player(fast))
    for edit player in players { player.enter("help") }
    settle(edit players)
    for player in players { expect player.lines_with("rules, help").size == 1 }
  })
}

test "a stranger who stalls partway through a line isn't told that the server is full"
    with scenarios {
  typed = each(10, 1025, 2048, 2049)
  scenarios.run(small_server, () => {
    var players = [Player(fast)]
    players[0].unsent.extend("x".repeat(typed))
    pass(edit players, 59s)
    expect not players[0].is_closed()
    pass(edit players, 1s)
    wait(2s)
    expect players[0].is_closed() and players[0].heard.utf8_lossy() == help.greeting
  })
}

test "newcomers who arrive at once each take a different stranger's place" with scenarios {
  scenarios.run(small_server, () => {
    var players = set_out([fast, fast])
    for _ in players.size..room { players.push(Player(fast)) }
    for edit player in players { player.enter("look") }
    pass(edit players, 10s)
    replies = simulate(only: [], () => tasks.map_index(room, number => {
      write_bytes("new{number}", "join new{number} y\n", 1s).bytes().utf8_lossy()
    }))

    expect replies.count(reply => reply.contains("y joins.")) == room - 2
    for seat in 0..room {
      players[seat].listen()
      expect players[seat].lines_with(full).size == if seat < 2 { 0 } else { 1 }
    }
  })
}
