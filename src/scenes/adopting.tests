// Adopting a friend's plan.
import tasks
import server/scenarios { close }
import ../reader
import ./scene {
  agree_on, bad_command, everyone, gather, join_first, listed_steps, not_set_out, opening,
  picture_in, receive, send, send_a_scout_home, set_out, set_out_with_keys, try_steps, with_server,
}

const nothing_to_adopt = "No: ann has no plan to adopt.\n"

const listed_opening: List<Text> = [
  "1. bo swing b 2", "2. bo swing f 2", "3. bo hang 4", "4. ann carry f 3",
]

// Adds these steps to ann's plan and shares it, and has bo read that.
fn ann_shares(steps: [Text]) {
  _ = try_steps("ann", steps)
  expect send("ann", "share").starts_with("ann's plan: ")
  _ = receive("bo")
}

test "adopt replaces my plan with a friend's, and nobody else hears" with scenarios {
  with_server(() => {
    set_out(["ann", "bo"])
    _ = try_steps("bo", ["bo rest"])
    ann_shares(opening)
    expect send("bo", "adopt ann").lines() == [
      "Your plan has 4 steps.",
      "Next: ann.",
      "Momentum 0. In reach:",
      "  e needs 0: carry with 1+",
      "Too far:",
      "  g needs 16, i needs 19, j needs 20, k needs 26, l needs 32, m needs 27",
      "  n needs 34, o needs 32",
    ]
    expect receive("ann") == ""
    expect listed_steps("bo") == listed_opening
    expect reader.crowds(picture_in(send("bo", "try"))) == ["f: A*B"]
  })
}

test "an adopted plan has my cards, and my friend needn't be connected" with scenarios {
  with_server(() => {
    set_out(["ann", "bo"])
    expect send("ann", "try bo swing b 2\nshare").contains("a needs 0: swing with 1+")
    close("ann")
    expect receive("bo").contains("ann lost the connection.")
    reply = send("bo", "adopt ann")
    expect reply.starts_with("Your plan has 1 step.\nNext: bo.\n")
    expect reply.contains("a needs 0: swing with 2+")
  })
}

test "adopt is refused at the first illegal step, and leaves my plan alone" with scenarios {
  with_server(() => {
    set_out(["ann", "bo"])
    _ = try_steps("bo", ["bo rest"])
    ann_shares(opening[..2] + ["bo hang 1"])
    expect send("bo", "adopt ann") == "No: at step 3, as bo, you don't have a 1.\n"
    expect listed_steps("bo") == ["1. bo rest"] and receive("ann") == ""

    _ = send("ann", "untry")
    ann_shares(["bo hang 4"])
    reply = send("bo", "adopt ann")
    expect reply.starts_with("Your plan has 3 steps.\n")
    expect reply.contains("f needs 6: carry with 2+")

    _ = send("ann", "untry all")
    ann_shares(["bo swing b 3", "bo swing a 3", "bo hang 1"])
    expect send("bo", "adopt ann") == "No: at step 2, as bo, you don't have a 3.\n"
  })
}

test "an adopted plan is my own to change, and to share back" with scenarios {
  with_server(() => {
    set_out(["ann", "bo"])
    ann_shares(opening)
    expect send("bo", "adopt ann\nuntry\ntry ann carry f 4").contains("\nStep 4: ")
    expect listed_steps("ann") == listed_opening
    expect send("ann", "adopt bo") == "No: bo has no plan to adopt.\n"
    _ = send("bo", "share")
    _ = send("ann", "adopt bo")
    expect listed_steps("ann") == listed_opening[..3] + ["4. ann carry f 4"]

    // ann hasn't shared the plan that she adopted.
    _ = send("bo", "adopt ann")
    expect listed_steps("bo") == listed_opening
  })
}

test "adopting a plan that wins changes nothing real" with scenarios {
  with_server(() => {
    set_out(["ann", "bo"])
    looks = ["ann", "bo"].map(player => send(player, "look"))
    carries = ["e 1", "j 3", "k 4", "m 4", "l 1", "p 1", "t 4"].map(to => "ann carry {to}")
    swings = ["e 1", "i 1", "m 3", "t 4", "s 1"].map(to => "bo swing {to}")
    ann_shares(opening + carries + swings + ["ann carry s 1"])
    expect send("bo", "adopt ann") == "Your plan has 17 steps.\nYou would win.\n"
    expect ["ann", "bo"].map(player => send(player, "look")) == looks
  })
}

test "adopt needs a crossing, and one friend who has a plan" with scenarios {
  with_server(() => {
    expect send("bo", "adopt ann").ends_with(join_first)
    gather(["ann", "bo"])
    for name in ["ann", "bo", "di"] { expect send("bo", "adopt {name}") == not_set_out }

    _ = send("bo", "start")
    for line in ["adopt ann", "ADOPT Ann"] { expect send("bo", line) == nothing_to_adopt }
    expect send("bo", "adopt bo") == "No: that's your own plan.\n"
    expect send("bo", "adopt di") == "No: nobody here is called di.\n"
    expect send("bo", "adopt a:n") == "No: a name is 1 to 16 letters a-z or digits.\n"
    for line in ["adopt", "adopt ann bo"] { expect send("bo", line) == bad_command }
  })
}

test "adopt shows nothing of a plan that hasn't been shared" with scenarios {
  with_server(() => {
    set_out(["ann", "bo"])
    _ = try_steps("ann", opening[..3])
    expect send("bo", "adopt ann") == nothing_to_adopt
    ann_shares(opening[3..])
    adopted = send("bo", "adopt ann\ntry")

    // That `share` is refused, since her plan is empty by then.
    for line in ["try ann rest", "untry\nuntry", "untry all", "share", "try ann hang 1"] {
      _ = send("ann", line)
      expect send("bo", "adopt ann\ntry") == adopted
    }
  })
}

test "adopt leaves out the steps that were played, and another move ends them" with scenarios {
  with_server(() => {
    set_out(["ann", "bo"])
    ann_shares(opening)
    _ = send("ann", "order bo ann")
    _ = send("bo", "agree\nswing b 2")
    expect send("bo", "adopt ann").starts_with("Your plan has 3 steps.\n")
    expect listed_steps("bo") == ["1. bo swing f 2", "2. bo hang 4", "3. ann carry f 3"]
    _ = send("bo", "swing f 2")
    expect listed_steps("bo") == ["1. bo hang 4", "2. ann carry f 3"]
    expect send("bo", "hang 3").count("Your plan no longer fits.") == 1
    expect receive("ann").count("Your plan no longer fits.") == 1
    expect send("bo", "adopt ann") == nothing_to_adopt
  })
}

test "shared steps outlast a refused move, and are gone once they're all played" with scenarios {
  with_server(() => {
    set_out(["ann", "bo"])
    ann_shares(opening[..2])
    _ = send("ann", "order bo ann")
    expect send("bo", "agree\nswing b 2\nswing f 1").ends_with("No: you don't have a 1.\n")
    expect send("bo", "adopt ann").starts_with("Your plan has 1 step.\n")
    _ = send("bo", "try bo hang 4\nswing f 2")
    expect send("bo", "adopt ann") == nothing_to_adopt and listed_steps("bo") == ["1. bo hang 4"]
  })
}

test "shared steps are judged by an order once it's agreed" with scenarios {
  with_server(() => {
    set_out(["ann", "bo", "cy"])
    ann_shares(["bo rest", "cy rest"])
    for player in ["ann", "cy", "bo"] {
      expect send("bo", "adopt ann").contains("Your plan has 2 steps.\n")
      _ = send(player, "order bo ann cy")
    }

    expect send("bo", "adopt ann") == "No: at step 2, as cy, it isn't your turn.\n"
  })
}

test "adopt doesn't tell me whether my friend's draw cleared her plan" with scenarios {
  card = each(2, 3)
  with_server(() => {
    set_out(["ann", "bo"])
    ann_shares(opening + ["ann rest", "ann carry e 3", "ann carry f {card}"])
    _ = send("ann", "order bo ann")
    _ = send("bo", "agree\nswing b 2\nswing f 2\nhang 4")
    expect send("ann", "carry f 3\nrest").contains("Your plan no longer fits.") == (card == 3)
    _ = send("bo", "adopt ann")
    expect listed_steps("bo") == ["1. ann carry e 3", "2. ann carry f {card}"]
  })
}

test "a scout who's across can adopt, and can be adopted from after leaving" with scenarios {
  with_server(() => {
    _ = send_a_scout_home()
    ann_shares(["ann carry b 1"])
    expect send("bo", "adopt ann").starts_with("Your plan has 1 step.\nNext: ann.\n")
    _ = send("bo", "try ann rest\nshare\nleave")
    _ = send("ann", "carry b 1\nadopt bo")
    expect listed_steps("ann") == ["1. ann rest"]
  })
}

test "I can adopt what was shared while I was away, but not in the next crossing" with scenarios {
  with_server(() => {
    way_back = set_out_with_keys(["ann", "bo", "cy"])[2]
    close("cy")
    _ = receive("ann")
    ann_shares(["bo rest"])
    _ = send("cy", way_back)
    expect send("cy", "adopt ann") == "Your plan has 1 step.\nNext: ann, cy.\n"
    _ = send("cy", "leave")
    _ = send("bo", "start")
    expect send("bo", "adopt ann") == nothing_to_adopt
  })
}

test "an adopt that races a share and a move gets one whole plan, less that move" with scenarios {
  with_server(() => {
    players = everyone[..3]
    set_out(players)
    ann_shares(["bo rest", "ann rest"])
    _ = send("ann", "untry\ntry ann hang 1\ntry cy rest")
    agree_on(["bo", "ann", "cy"])
    lines: List<Text> = ["share", "rest", "adopt ann"]
    heard = simulate(only: [], () => tasks.map_index(3, seat => send(players[seat], lines[seat])))
    if heard[2].cut_text("Your plan has").0.contains("ann hang 1") {
      expect listed_steps("cy") == ["1. ann hang 1", "2. cy rest"]
    } else {
      expect listed_steps("cy") == ["1. ann rest"]
    }
  })
}
