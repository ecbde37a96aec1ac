// Players who keep their own pace, for the scenes in which it matters how fast a client reads or
// how long it's idle.
import net
import tasks
import ./scene { everyone }

pub const tick = 50ms
pub const steady = 100_000  // bytes a second
pub const fast = 10_000_000

// Seats.
pub const ann = 0
pub const bo = 1
pub const cy = 2

// Its lines are sent as fast as the server takes them, and it reads `pace` bytes a second.
pub data Player { socket: net.Conn, pace: Int, unsent: List<u8> = [], heard: List<u8> = [] }

pub fn Player.new(pace: Int) -> Player { Player { socket: net.connect("127.0.0.1", 8090), pace } }

pub fn Player.enter(edit self, line: Str, times: Int = 1) {
  @unsent.extend("{line}\n".repeat(times))
}

pub fn Player.catch_up(edit self) {
  :sent(size) = Net.write_some(@socket, @unsent) else panic("the player is still connected")
  @unsent.remove_range(0, size)
  @listen()
}

pub fn Player.listen(edit self) {
  goal = @heard.size + @pace * tick.ms() / 1000
  while Net.read_some(@socket, edit @heard, goal - @heard.size) is :ok(count) and count > 0 {}
}

pub fn Player.lines_with(self, prefix: Str) -> List<Text> {
  @heard.utf8_lossy().lines().filter_map(line => "{try line.strip_prefix(prefix)}")
}

pub fn Player.is_closed(edit self) -> Bool { Net.read_some(@socket, edit @heard, 1) is not :ok(_) }

pub fn pass(edit players: [Player], time: Duration) {
  for _ in 0..time / tick {
    for edit player in players { player.catch_up() }
    _ = tasks.sleep(tick)
  }
}

// Lets time pass until a whole second goes by in which nobody hears anything.
pub fn settle(edit players: [Player]) {
  loop {
    before = players.sum(player => player.heard.size)
    pass(edit players, 1s)
    if players.sum(player => player.heard.size) == before { return }
  }
}

// Has a player for each pace join the family "lar".
pub fn gather(paces: [Int]) -> List<Player> {
  var players = List<Player>()
  for seat, pace in paces {
    players.push(Player(pace))
    players[seat].enter("join lar {everyone[seat]}")
    pass(edit players, 200ms)
  }

  players
}

pub fn set_out(paces: [Int]) -> List<Player> {
  var players = gather(paces)
  players[ann].enter("start")
  pass(edit players, 200ms)
  players
}
