// Rejoining, and which place a key opens.
import random
import tasks
import server/scenarios { close, wait }
import ../game
import ./scene {
  already_set_out, call_in, cut_off, everyone, gather, hands_in, join_first, no_such_family,
  play_to_the_end, receive, rejoin_line, rest_until_night, send, set_out, set_out_with_keys,
  with_seed, with_server, wrong_key,
}

test "a lost connection keeps its place, which only its key gets back" with scenarios {
  with_server(() => {
    gather(["ann", "bo"])
    way_back = rejoin_line(send("bo", "start"))
    expect not receive("ann").contains(way_back)
    _ = send("bo", "order bo ann")
    close("bo")
    expect receive("ann").ends_with("bo lost the connection. Wait for them, or type leave.\n")
    expect send("ann", "agree").ends_with("It's bo's turn. Then: ann.\n")

    _ = receive("new")
    expect send("new", "join lar bo") == already_set_out
    expect send("new", "rejoin lar 00") == wrong_key
    expect send("new", way_back.replace("lar", "other")) == no_such_family
    expect send("new", "look") == join_first
    expect hands_in(send("new", way_back)) == ["2 2 3 4 4"]
    expect send("new", "swing b 2").starts_with("bo swings to b")
  })
}

test "each of five players is told their own key, and only all of it will do" with scenarios {
  with_server(() => {
    gather(everyone)
    deals = everyone.map(player => send(player, "start"))
    for seat, player in everyone {
      way_back = rejoin_line(deals[seat])
      key = way_back.trim_prefix("rejoin lar ")
      expect deals.count(deal => deal.contains(key)) == 1
      close(player)
      for near_miss in [way_back[..way_back.size - 1], "{way_back}0"] {
        expect send(player, near_miss).ends_with(wrong_key)
      }

      cards = game.deal(0, 5).cards(seat).map(card => "{card}").join(" ")
      reply = send(player, way_back)
      expect reply.starts_with("{player} is back.\n") and hands_in(reply) == [cards]
    }
  })
}

test "a key is no use to a member, or in another family" with scenarios {
  with_server(() => {
    ways_back = set_out_with_keys(["ann", "bo"])
    expect send("ann", ways_back[1]) == "No: you're already in a family.\n"
    _ = send("other ann", "join siamang ann")
    expect send("other bo", "join siamang bo\nstart").contains("== Round 1 of 7.")
    _ = receive("other ann")
    expect call_in("new", ways_back[0].replace("lar", "siamang")) == wrong_key
    for player in ["ann", "bo", "other ann", "other bo"] { expect receive(player) == "" }
  })
}

test "of connections that claim one place at once, just one keeps it" with scenarios {
  with_server(() => {
    way_back = set_out_with_keys(["ann", "bo"])[1]
    for rival in ["x", "y"] { _ = receive(rival) }
    replies = simulate(only: [], () => tasks.map(["x", "y"], rival => send(rival, way_back)))
    expect receive("bo") == "You've rejoined on another connection.\n"
    expect replies.count(reply => reply.ends_with("on another connection.\n")) == 1
    expect not receive("ann").contains("lost the connection")
  })
}

test "a player who rejoins on their old connection and a new one keeps the crossing"
    with scenarios {
  with_server(() => {
    way_back = set_out_with_keys(["ann", "bo"])[1]
    close("ann")
    for player in ["bo", "new"] { _ = receive(player) }
    _ = simulate(only: [], () => tasks.map(["new", "bo"], player => send(player, way_back)))
    expect hands_in(send("new", "look")) == ["2 2 3 4 4"]
  })
}

test "a lost place is freed when the crossing ends, or when everyone is long gone" with scenarios {
  with_server(() => {
    set_out(["ann", "bo", "cy"])
    close("cy")
    _ = receive("bo")
    _ = send("bo", "leave")
    expect receive("ann").contains("bo leaves. The family: ann.\n")

    set_out(["bo"])
    for player in ["ann", "bo"] { close(player) }
    _ = receive("di")
    wait(10m)
    expect send("di", "join lar di") == "di joins. The family: di.\n"
  })
}

test "a key stops working when its crossing ends, and the next has new ones" with scenarios {
  players = everyone[..2]
  ending = each("lost", "won", "called off")
  with_server(() => {
    old_ways_back = set_out_with_keys(["ann", "bo"])
    match ending {
      "lost" => rest_until_night(players)
      "won" => expect play_to_the_end(players, _ => {}).contains("You win!")
      else => _ = send("bo", "leave\njoin lar bo")
    }

    for player in everyone[..3] { _ = receive(player) }
    for way_back in old_ways_back { expect send("cy", way_back) == wrong_key }
    for player in players { expect receive(player) == "" }

    ways_back = [rejoin_line(send("ann", "start")), rejoin_line(receive("bo"))]
    for way_back in old_ways_back {
      expect not ways_back.has(way_back) and send("cy", way_back) == wrong_key
    }

    for player in players { expect receive(player) == "" }
    expect send("cy", ways_back[0]).starts_with("ann is back.\n")
  })
}

test "a key opens its own place in its own crossing, and nothing else" (seed: Int, is_seeded: Bool)
    with scenarios {
  players = everyone[..3]
  var rng = random.new(seed)
  with_seed(if is_seeded { 0 } else { none }, () => {
    gather(players)
    _ = receive("thief")
    var live = List<Text>(), spent = List<Text>()
    for _ in 0..10 {
      seat = rng.below(3)
      player = players[seat]
      if live.is_empty() {
        deal = send(player, "start")
        live =
          players.map(other => rejoin_line(if other == player { deal } else { receive(other) }))
        expect Set.of(live + spent).size == live.size + spent.size
      } else if rng.below(2) == 0 {
        cut_off([player])
        expect call_in(player, live[seat]).starts_with("{player} is back.\n")
      } else {
        if rng.below(6) == 0 {
          rest_until_night(players)
        } else {
          _ = send(player, "leave\njoin lar {player}")
        }

        spent += replace(edit live, [])
      }

      for member in players { _ = receive(member) }
      expect send("thief", spent.join("\n")) == wrong_key.repeat(spent.size)
      for member in players { expect receive(member) == "" }
    }
  })
}
