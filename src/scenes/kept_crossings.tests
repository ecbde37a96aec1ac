// How long a crossing is kept with nobody connected to it, and how many are.
import random
import tasks
import server/scenarios { close, wait }
import ./scene {
  already_set_out, call_in, cut_off, everyone, gather, hands_in, listed_steps, no_such_family,
  receive, rejoin_line, send, send_a_scout_home, set_out_with_keys, try_steps, with_server,
  wrong_key,
}

test "a crossing is kept as it was while everyone is cut off" with scenarios {
  with_server(() => {
    ways_back = set_out_with_keys(["ann", "bo"])
    _ = send("ann", "order bo ann")
    _ = send("bo", "agree\nswing b 2")
    _ = send("ann", "try bo swing f 2\nshare")
    cut_off(["ann", "bo"])
    wait(9m)
    reply = call_in("ann", ways_back[0])
    expect reply.starts_with("ann is back.\n") and hands_in(reply) == ["1 3 3 4 4"]
    expect reply.contains("\nbo is on b (down 2), and has 4 cards.\n")
    expect reply.ends_with("It's bo's turn. Then: ann.\n")
    expect listed_steps("ann") == ["1. bo swing f 2"]

    cut_off(["ann"])
    wait(9m)
    expect call_in("bo", ways_back[1]).starts_with("bo is back.\n")
    expect send("bo", "adopt ann").starts_with("Your plan has 1 step.\n")
    expect send("bo", "swing f 2").starts_with("bo swings to f")
  })
}

test "a kept crossing keeps its proposal, with its number and its votes" with scenarios {
  with_server(() => {
    way_back = set_out_with_keys(["ann", "bo"])[0]
    _ = send("ann", "order ann bo")
    _ = send("bo", "order bo ann")
    cut_off(["ann", "bo"])
    expect call_in("ann", way_back)
      .ends_with("Proposed order: bo, ann. Waiting for ann to type: agree 2\n")
    expect send("ann", "agree") == "No: the proposed order is bo, ann, so type agree 2.\n"
    reply = send("ann", "agree 2")
    expect reply.starts_with("The order is agreed.\n")
    expect reply.ends_with("It's bo's turn. Then: ann.\n")
  })
}

test "a kept crossing goes after 10 minutes, whoever knocks meanwhile" with scenarios {
  with_server(() => {
    ways_back = set_out_with_keys(["ann", "bo"])
    cut_off(["ann", "bo"])
    wait(9m)
    expect call_in("cy", "join lar cy") == already_set_out
    wait(59s)
    expect send("cy", "rejoin lar 00") == wrong_key
    wait(1s)
    expect call_in("ann", ways_back[0]) == no_such_family
    expect send("cy", "join lar cy") == "cy joins. The family: cy.\n"
    expect send("ann", ways_back[0]) == wrong_key
  })
}

test "once one player is back, the others have as long as they like" with scenarios {
  with_server(() => {
    ways_back = set_out_with_keys(["ann", "bo"])
    cut_off(["ann", "bo"])
    wait(1m)
    expect call_in("ann", ways_back[0]).starts_with("ann is back.\n")
    wait(1h)
    expect call_in("bo", ways_back[1]).starts_with("bo is back.\n")
  })
}

test "a scout's quitting keeps the crossing, and calling it off doesn't" with scenarios {
  with_server(() => {
    ways_back = send_a_scout_home()
    cut_off(["ann"])
    _ = send("bo", "quit")
    wait(1m)
    expect call_in("ann", ways_back[0]).starts_with("ann is back.\n")
    expect send("ann", "carry b 1").starts_with("ann carries the infant to b")
    _ = send("ann", "leave")
    expect call_in("cy", "join lar cy") == "cy joins. The family: cy.\n"
  })
}

test "a family is forgotten 10 minutes after the last one connected leaves from home"
    with scenarios {
  with_server(() => {
    way_back = send_a_scout_home()[1]
    close("ann")
    _ = receive("bo")
    _ = send("bo", "leave")
    wait(10m)
    expect send("bo", way_back) == no_such_family
  })
}

test "a family that's between crossings is forgotten as soon as everyone has gone" with scenarios {
  with_server(() => {
    gather(["ann", "bo"])
    cut_off(["ann", "bo"])
    expect call_in("cy", "rejoin lar 00") == no_such_family
  })
}

test "however we come and go, a key finds the crossing until it's been empty for 10 minutes" (
  seed: Int,
) with scenarios {
  players = everyone[..2]
  var rng = random.new(seed)
  with_server(() => {
    ways_back = send_a_scout_home()
    _ = try_steps("bo", ["ann carry b 1"])
    _ = send("bo", "share")
    _ = receive("ann")
    sights = players.map(player => send(player, "look\ntry"))
    var is_here = [true, true], empty_for = 0m
    for _ in 0..20 {
      // All else that happens here takes under a minute.
      pause = 1m * rng.below(8)
      wait(pause, jumps: 1)
      empty_for = if is_here.has(true) { 0m } else { empty_for + pause }
      if empty_for >= 10m {
        for way_back in ways_back { expect send("cy", way_back).ends_with(no_such_family) }
        expect send("cy", "join lar cy") == "cy joins. The family: cy.\n"
        return
      }

      expect send("cy", "join lar cy\nrejoin lar 00").ends_with(already_set_out + wrong_key)
      seat = rng.below(2)
      player = players[seat]
      if is_here[seat] {
        // Only bo is across, so only he can leave without calling the crossing off.
        if player == "bo" { _ = send(player, ["", "leave", "quit"][rng.below(3)]) }
        cut_off([player])
        is_here[seat] = false
      } else if rng.below(2) == 0 {
        expect call_in(player, ways_back[seat]).starts_with("{player} is back.\n")
        expect send(player, "look\ntry") == sights[seat]
        is_here[seat] = true
        empty_for = 0m
      }
    }
  })
}

test "of two who come back to a kept crossing at once, both get in and stay" with scenarios {
  with_server(() => {
    ways_back = set_out_with_keys(["ann", "bo"])
    cut_off(["ann", "bo"])
    wait(9m, jumps: 1)
    lines = ways_back + ["join lar cy"]
    _ = simulate(only: [], () => tasks.map_index(3, seat => send(everyone[seat], lines[seat])))
    wait(9m, jumps: 1)
    expect send("cy", "join lar cy") == already_set_out
    expect hands_in(send("ann", "look")).last() == "1 3 3 4 4"
    expect hands_in(send("bo", "look")).last() == "2 2 3 4 4"
  })
}

// Has a family of two set out and be cut off, and returns a line for rejoining it.
fn abandon(family_name: Str) -> Text {
  _ = send("x", "join {family_name} x")
  way_back = rejoin_line(send("y", "join {family_name} y\nstart"))
  cut_off(["x", "y"])
  way_back
}

test "1,000 crossings are kept, and one more pushes out the oldest" with scenarios {
  set_time_limit(120s)
  others = each(999, 1000)
  with_server(() => {
    ways_back = set_out_with_keys(["ann", "bo"])
    cut_off(["ann", "bo"])
    others_ways_back = List.filled_by(others, number => abandon("f{number}"))
    reply = call_in("ann", ways_back[0])
    expect if others == 999 { reply.starts_with("ann is back.\n") } else { reply == no_such_family }
    expect call_in("y", others_ways_back[0]).starts_with("y is back.\n")
  })
}

test "a crossing that's been come back to counts from when it was last left" with scenarios {
  set_time_limit(120s)
  with_server(() => {
    ways_back = ["first", "second"].map(name => abandon(name))
    expect call_in("y", ways_back[0]).starts_with("y is back.\n")
    cut_off(["y"])
    expect call_in("cy", "join second cy\nrejoin second 00") == already_set_out + wrong_key
    for number in 0..999 { _ = abandon("f{number}") }
    expect send("cy", ways_back[1]) == no_such_family
    expect send("cy", ways_back[0]).starts_with("y is back.\n")
  })
}
