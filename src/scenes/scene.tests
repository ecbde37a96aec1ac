// What the scenes share. A scene is a test that runs the real main on a simulated network and
// clock. Each connection has a name, which is usually its player's.
import server/scenarios { close, wait, write_bytes }
import ../bot
import ../game { Action, Game }
import ../main
import ../picture { hold_name }

pub const everyone: List<Str> = ["ann", "bo", "cy", "di", "ed"]

pub const bad_command = "No: that isn't a whole command, so type help.\n"
pub const join_first = "No: first, type join FAMILY NAME.\n"
pub const not_set_out = "No: you haven't set out, so type start.\n"
pub const no_such_family = "No: there's no such family.\n"
pub const wrong_key = "No: that key fits no place in that family.\n"
pub const already_set_out = "No: that family has already set out.\n"

pub fn with_seed(seed: Int?, scenario: fn()) {
  var settings: List<Text> = ["--listen", "127.0.0.1:8090"]
  if seed is some(number) { settings += ["--seed", "{number}"] }
  scenarios.run(main.main, settings: settings, scenario)
}

pub fn with_server(scenario: fn()) { with_seed(0, scenario) }

// Returns all that the named connection has been sent since it was last read.
pub fn receive(player: Str) -> Text { write_bytes(player, "", 1s).bytes().utf8_lossy() }

pub fn send(player: Str, line: Str) -> Text {
  write_bytes(player, "{line}\n", 1s).bytes().utf8_lossy()
}

// Types a line on a new connection, and returns what follows the greeting.
pub fn call_in(player: Str, line: Str) -> Text {
  send(player, line).cut('\n').1 else panic("no greeting was sent")
}

pub fn cut_off(players: [Str]) {
  for player in players { close(player) }
  wait(100ms)
}

// Has each player join the family "lar", on a connection of the same name.
pub fn gather(players: [Str]) {
  for player in players { _ = send(player, "join lar {player}") }
  for player in players { _ = receive(player) }
}

// Gathers the players, has the first type `start`, and returns each one's line for rejoining.
pub fn set_out_with_keys(players: [Str]) -> List<Text> {
  gather(players)
  deal = send(players[0], "start")
  [rejoin_line(deal)] + players[1..].map(player => rejoin_line(receive(player)))
}

pub fn set_out(players: [Str]) { _ = set_out_with_keys(players) }

pub fn agree_on(order: [Str]) {
  for player in order { _ = send(player, "order {order.join(" ")}") }
}

// Sets out, agrees on the order, makes the moves, and returns what `look` then shows.
pub fn look_after(players: [Str], order: Str, moves: [(Str, Str)]) -> Text {
  set_out(players)
  for player in players { _ = send(player, "order {order}") }
  for (player, lines) in moves { expect not send(player, lines).contains("No: ") }
  _ = receive("ann")
  send("ann", "look")
}

// The players agree on this order, and each rests. Returns the reply to the last.
pub fn rest_for_a_round(order: [Str]) -> Text {
  agree_on(order)
  var reply = ""
  for player in order { reply = send(player, "rest") }
  reply
}

// Returns each round's last reply.
pub fn rest_until_night(order: [Str]) -> ignorable List<Text> {
  List.filled_by(7, _ => rest_for_a_round(order))
}

// Types the bot's moves for a family that has set out, and returns the last reply. `meanwhile` runs
// before each move, and before each order is chosen.
pub fn play_to_the_end(players: [Str], meanwhile: fn(Game)) -> Text {
  var reply = ""
  for happening in bot.play(0, players.size) {
    meanwhile(happening.before)
    expect not reply.contains("You win!")
    match happening.choice {
      :order(order) => agree_on(order.map(seat => players[seat]))
      :move(step) => reply = send(players[step.seat], as_typed(step.action))
    }
  }

  reply
}

fn as_typed(action: Action) -> Text {
  match action {
    :leap(style, to, card) => "{style.name} {hold_name(to)} {card}"
    :hang(card) => "hang {card}"
    :rest => "rest"
  }
}

// Ann gets across with the infant, and it's bo's turn, one branch short of home.
pub fn nearly_win() {
  _ = look_after(["ann", "bo"], "bo ann", [
    ("bo", "swing b 2\nswing f 2\nhang 4"),
    ("ann", "carry f 3\ncarry e 1\ncarry j 3\ncarry k 4\ncarry m 4\norder ann bo"),
    ("bo", "agree"),
    ("ann", "carry l 1\ncarry q 2\ncarry r 2"),
    ("bo", "swing e 1\nswing j 1\nswing m 3\nswing r 3\nswing t 4\norder ann bo"),
    ("ann", "agree\ncarry t 1\ncarry s 2"),
  ])
  _ = receive("bo")
}

// Bo gets across at the start of round 2, and it's ann's turn. Returns their lines for rejoining.
pub fn send_a_scout_home() -> List<Text> {
  ways_back = set_out_with_keys(["ann", "bo"])
  _ = send("ann", "order bo ann")
  _ = send("bo", "agree\nswing b 2\nswing f 2\nswing i 4\nswing m 3\nswing t 4")
  _ = send("ann", "rest\norder bo ann")
  _ = send("bo", "agree\nswing s 1")
  expect receive("ann").contains("bo is across!")
  ways_back
}

// Steps that get ann and bo over the first gap, with seed 0.
pub const opening: List<Text> = ["bo swing b 2", "bo swing f 2", "bo hang 4", "ann carry f 3"]

// Adds these steps to a player's plan, and returns the reply to the last.
pub fn try_steps(player: Str, steps: [Text]) -> Text {
  var reply = ""
  for step in steps {
    reply = send(player, "try {step}")
    expect reply.starts_with("Step ")
  }

  reply
}

// The numbered lines with which `try` begins.
pub fn listed_steps(player: Str) -> List<Text> {
  _ = receive(player)
  (steps, rest) = send(player, "try").cut_text("\n== Plan: round ")
  expect rest is not none
  steps.lines().map(line => "{line}")
}

pub fn rejoin_line(text: Str) -> Text {
  (text.cut_text("come back with: ").1 else panic("no key was sent")).cut('\n').0
}

pub fn hands_in(text: Str) -> List<Text> {
  text.lines().filter_map(line => "{try line.strip_prefix("Your cards: ")}")
}

// The picture is between the heading and the line about the first gibbon.
pub fn picture_in(board: Str, first: Str = "ann") -> Text {
  (board.cut_text(" ==\n").1 else panic("no board was sent")).cut_text("\n{first} is").0
}
