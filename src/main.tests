// These tests run the real main on a simulated network and clock.
import tasks
import server/scenarios { checkpoint, close, send_sigterm, wait, write_bytes }
import ./reader
import ./scenes/scene {
  agree_on, bad_command, everyone, gather, hands_in, join_first, listed_steps, nearly_win,
  not_set_out, opening, picture_in, receive, send, send_a_scout_home, set_out, set_out_with_keys,
  try_steps, with_server,
}

test "a refused line changes nothing, and the player can carry on" with scenarios {
  with_server(() => {
    gather(["ann"])
    _ = receive("bo")
    expect send("ann", "join other ann") == "No: you're already in a family.\n"
    expect send("bo", "join lar ann") == "No: that family already has a gibbon called ann.\n"
    expect send("bo", "join lar b:o") == "No: a name is 1 to 16 letters a-z or digits.\n"
    expect send("bo", "x".repeat(5000)) == "No: that line is too long.\n"
    expect send("bo", "  ") == ""
    expect send("bo", "join lar bo") == "bo joins. The family: ann, bo.\n"
  })
}

test "a player may wait for hours, but a shutdown doesn't wait for them" with scenarios {
  with_server(() => {
    gather(["ann"])
    wait(2h)
    since = checkpoint()
    send_sigterm()
    expect since.exit_codes() == [0]
    expect checkpoint().at - since.at < 3000
    expect receive("ann") == "The server is shutting down.\n"
  })
}

test "a player who stops reading is dropped, and holds nobody up" with scenarios {
  with_server(() => {
    gather(["ann", "bo"])
    for _ in 0..250 {
      expect send("ann", "say {"o".repeat(1000)}").contains("<ann> ooo")
    }

    wait(2m)
    expect send("cy", "join lar cy").contains("The family: ann, cy.")
  })
}

test "help and rules need no family, and fit a terminal" with scenarios {
  with_server(() => {
    text = send("ann", "help\nrules")
    expect text.contains("swing HOLD CARD") and text.contains("Reaches 4 + card + momentum")
    expect text.contains("amy (M) is on a")
    for words in ["try NAME MOVE", "untry all", "\nshare ", "\nPLANS "] {
      expect text.contains(words)
    }

    for line in text.lines() { expect line.size <= 80 }
  })
}

test "a line that's never finished doesn't hold a connection open" with scenarios {
  with_server(() => {
    gather(["ann"])
    expect write_bytes("ann", "sta", 2m).is_closed()
  })
}

test "a step gets its real report and what's next, and changes nothing real" with scenarios {
  with_server(() => {
    set_out(["ann", "bo"])
    looks = ["ann", "bo"].map(player => send(player, "look"))
    expect send("ann", "try bo swing b 2").lines() == [
      "Step 1: bo swings to b with a 2. (b dips 2, c dips 2, d dips 2)",
      "Next: bo.",
      "Momentum 2. In reach:",
      "  a needs 0: swing with 1+",
      "  c needs 0: swing with 1+",
      "  d needs 9: swing with 3+",
      "  f needs 8: swing with 2+",
      "Too far:",
      "  e needs 13, g needs 15, h needs 13",
    ]
    expect try_steps("ann", opening[1..3]).lines() == [
      "Step 3: bo hangs with a 4. (f dips 4)",
      "Next: ann.",
      "Momentum 0. In reach:",
      "  b needs 0: carry with 1+",
      "  f needs 6: carry with 3+",
      "Too far:",
      "  c needs 9, d needs 15, e needs 17, g needs 19, h needs 17",
    ]
    expect send("ann", "TRY Ann Carry F 3").starts_with("Step 4: ann carries the infant to f")
    expect receive("bo") == ""
    expect ["ann", "bo"].map(player => send(player, "look")) == looks
  })
}

test "a plan goes on into the next round, where my new card is unseen" with scenarios {
  with_server(() => {
    set_out(["ann", "bo"])
    _ = try_steps("ann", opening)
    expect send("ann", "try ann rest").lines()
      == ["Step 5: ann rests.", "The wind rises, and every gap widens by 1.", "Next: ann, bo."]
    anns = send("ann", "try ann")
    expect anns.starts_with("Momentum 0. In reach:\n") and anns.contains("g needs 16")
    expect send("ann", "try bo").contains("g needs 12")
    expect send("ann", "try ann") == anns
    expect send("ann", "try ann carry e 3").starts_with("Step 6: ")
    expect send("ann", "try ann carry f 3").starts_with("Step 7: ")
    expect send("ann", "try ann carry e 2") == "No: as ann, you don't have a 2.\n"
  })
}

test "a plan tells of a hang's end just when the real move would" with scenarios {
  with_server(() => {
    set_out(["ann", "bo"])
    for player in ["ann", "bo"] { _ = try_steps(player, opening[..3] + ["ann rest"]) }
    expect send("ann", "try ann rest")
      .starts_with("Step 5: ann rests. bo stops hanging. (f rises 4)\nNext: bo.\n")

    // A refused step doesn't begin the turn.
    waiting = send("bo", "try ann")
    expect send("bo", "try bo swing f 1") == "No: as bo, you're already there.\n"
    expect send("bo", "try ann") == waiting
    expect send("bo", "try bo rest").starts_with("Step 5: bo rests.\nNext: ann.\n")
  })
}

test "a plan for three has an open order, until just one is left" with scenarios {
  with_server(() => {
    expect send("cy", "try cy").ends_with(join_first)
    gather(["ann", "bo", "cy"])
    expect send("cy", "try di rest") == not_set_out
    expect hands_in(send("cy", "start")) == ["1 2 2 3 3"]
    expect try_steps("cy", ["bo swing b 3", "bo rest"]).ends_with("\nNext: ann, cy.\n")
    expect send("cy", "try ann").contains("c needs 7: carry with 3+\n")
    expect send("cy", "try cy").contains("c needs 7: swing with 3+, carry with 3+\n")
    expect send("cy", "try bo") == "No: as bo, it isn't your turn.\n"
    for line in ["try di rest", "try di"] {
      expect send("cy", line) == "No: nobody here is called di.\n"
    }

    for line in ["try cy look", "try cy hang", "try cy rest 1", "try cy try cy rest"] {
      expect send("cy", line) == bad_command
    }

    expect send("cy", "try c:y rest") == "No: a name is 1 to 16 letters a-z or digits.\n"
    expect send("cy", "try cy swing 2 b") == "No: a hold is one letter.\n"
    expect send("cy", "try cy hang 5") == "No: a card is a number from 1 to 4.\n"
    expect send("cy", "try cy swing z 1") == "No: as cy, there's no such hold.\n"
    anns = send("cy", "try ann")
    expect send("cy", "try cy rest") == "Step 3: cy rests.\nNext: ann.\n{anns}"
  })
}

test "an order that's agreed against my plan clears it, and binds the next" with scenarios {
  with_server(() => {
    set_out(["ann", "bo"])
    _ = try_steps("ann", opening)
    expect not send("ann", "order ann bo").contains("Your plan")
    expect send("ann", "try ann").starts_with("Momentum 0.")
    expect not send("bo", "agree").contains("Your plan")
    expect receive("ann").ends_with("\nYour plan no longer fits.\n")
    for line in ["try bo swing b 2", "try bo"] {
      expect send("ann", line) == "No: as bo, it isn't your turn.\n"
    }

    expect try_steps("ann", ["ann rest", "bo swing b 2"]).starts_with("Step 2: ")
  })
}

test "try lists my steps, and shows the crossing as they leave it" with scenarios {
  with_server(() => {
    set_out(["ann", "bo"])
    look = send("ann", "look")
    empty = send("ann", "try")
    expect empty.starts_with("\n== Plan: round 1 of 7 ==\n")
      and picture_in(empty) == picture_in(look)
    expect empty.ends_with("\nbo is on a, and has 5 cards.\nNext: ann, bo.\n")

    next = try_steps("ann", opening).cut('\n').1 else ""
    expect listed_steps("ann")
      == ["1. bo swing b 2", "2. bo swing f 2", "3. bo hang 4", "4. ann carry f 3"]
    shown = send("ann", "try")
    expect reader.crowds(picture_in(shown)) == ["f: A*B"]
    expect shown.contains("\nann is on f (down 9) with the infant, and has 4 cards.\n")
    expect shown.ends_with("\nbo is on f (down 9), hanging with a 4, and has 2 cards.\n{next}")
    expect receive("bo") == "" and listed_steps("bo") == []
    expect send("ann", "look") == look
    expect send("ann", "try ann rest\ntry").contains("\n== Plan: round 2 of 7 ==\n")
  })
}

test "untry takes steps back, and a refused step changes nothing" with scenarios {
  with_server(() => {
    set_out(["ann", "bo"])
    _ = try_steps("ann", opening)
    expect send("ann", "untry").starts_with("Your plan has 3 steps.\nNext: ann.\n")
    expect send("ann", "untry").starts_with("Your plan has 2 steps.\nNext: bo.\nMomentum 4.")
    expect send("ann", "try bo hang 1").starts_with("Step 3: ")
    shown = send("ann", "try")
    expect send("ann", "try ann carry f 3") == "No: as ann, that leap needs 9, and you'd reach 7.\n"
    expect send("ann", "try ann carry b 2") == "No: as ann, you don't have a 2.\n"
    expect send("ann", "try bo rest") == "No: as bo, it isn't your turn.\n"
    expect send("bo", "try bo hang 1") == "No: as bo, you don't have a 1.\n"
    for line in ["untry 2", "untry all all", "share bo"] { expect send("ann", line) == bad_command }

    expect send("ann", "try") == shown
    expect send("ann", "untry\nuntry").contains("\nYour plan has 1 step.\nNext: bo.\n")
    expect send("ann", "untry") == "Your plan has 0 steps.\nNext: ann, bo.\n"
  })
}

test "share tells my steps to my family alone, and needs some steps" with scenarios {
  with_server(() => {
    _ = send("cy", "join siamang cy")
    for line in ["try", "untry", "untry all", "share"] { expect send("cy", line) == not_set_out }

    set_out(["ann", "bo"])
    _ = try_steps("ann", opening)
    for line in ["untry", "untry all", "share"] {
      expect send("bo", line) == "No: your plan is empty.\n"
    }

    shared_line = "ann's plan: bo swing b 2, bo swing f 2, bo hang 4, ann carry f 3\n"
    expect send("ann", "share") == shared_line and receive("bo") == shared_line
    expect listed_steps("ann").size == 4 and listed_steps("bo") == []
    expect receive("cy") == ""
  })
}

test "a plan can run to a win or to nightfall, and the real game still waits" with scenarios {
  with_server(() => {
    set_out(["ann", "bo"])
    _ = try_steps("ann", opening)
    _ = try_steps(
      "ann",
      ["e 1", "j 3", "k 4", "m 4", "l 1", "p 1", "t 4"].map(to => "ann carry {to}"),
    )
    _ = try_steps("ann", ["e 1", "i 1", "m 3", "t 4", "s 1"].map(to => "bo swing {to}"))
    last = send("ann", "try ann carry s 1")
    expect last.starts_with("Step 17: ") and last.ends_with("\nYou would win.\n")
    expect send("ann", "try").ends_with("\nThe infant is safely across.\nYou would win.\n")
    for line in ["try ann rest", "try ann"] {
      expect send("ann", line) == "No: as ann, it isn't your turn.\n"
    }

    expect send("ann", "look").ends_with("Choose your order together, as in: order bo ann\n")
    expect send("ann", "untry all") == "Your plan has 0 steps.\nNext: ann, bo.\n"
    rests = List.filled_by(14, at => "{everyone[at % 2]} rest")
    expect try_steps("ann", rests) == "Step 14: bo rests.\nYou would lose.\n"
    expect receive("bo") == ""
  })
}

test "my own draw clears my plan just if it makes a step impossible" with scenarios {
  card = each(2, 3)
  with_server(() => {
    set_out(["ann", "bo"])
    _ = try_steps("ann", opening + ["ann rest", "ann carry e 3", "ann carry f {card}"])
    var heard = send("ann", "order bo ann")
    expect not send("bo", "agree\nswing b 2\nswing f 2\nhang 4").contains("Your plan")
    heard += send("ann", "carry f 3")
    expect not heard.contains("Your plan")

    reply = send("ann", "rest")
    expect hands_in(reply) == ["1 2 3 4 4"] and not receive("bo").contains("Your plan")
    if card == 3 {
      expect reply.ends_with("\nYour plan no longer fits.\n") and listed_steps("ann") == []
    } else {
      expect not reply.contains("Your plan")
      expect listed_steps("ann") == ["1. ann carry e 3", "2. ann carry f 2"]
    }
  })
}

test "a plan follows real play, and outlasts a lost connection" with scenarios {
  with_server(() => {
    way_back = set_out_with_keys(["ann", "bo"])[0]
    _ = try_steps("ann", opening)
    _ = send("ann", "share\norder bo ann")
    expect send("bo", "agree\nswing b 2\nswing f 1").ends_with("No: you don't have a 1.\n")
    left: List<Text> = ["1. bo swing f 2", "2. bo hang 4", "3. ann carry f 3"]
    expect listed_steps("ann") == left
    close("ann")
    _ = send("ann", way_back)
    expect listed_steps("ann") == left

    expect not send("bo", "swing f 3").contains("Your plan")
    expect receive("ann").ends_with("\nYour plan no longer fits.\n")
    for line in ["share", "untry"] { expect send("ann", line) == "No: your plan is empty.\n" }
  })
}

test "a plan that's played out goes without a word, even while I'm away" with scenarios {
  with_server(() => {
    way_back = set_out_with_keys(["ann", "bo"])[0]
    for player in ["ann", "bo"] {
      _ = send(player, "order bo ann")
      _ = try_steps(player, opening[..if player == "ann" { 2 } else { 1 }])
    }

    close("ann")
    expect not send("bo", "swing b 2").contains("Your plan") and listed_steps("bo") == []
    _ = send("ann", way_back)
    expect listed_steps("ann") == ["1. bo swing f 2"]
    _ = send("bo", "swing f 2\nrest")
    expect not receive("ann").contains("Your plan") and listed_steps("ann") == []
  })
}

test "I can plan once I'm across, and my plan goes without a word at the end" with scenarios {
  ending = each("swing s 1", "leave")
  with_server(() => {
    nearly_win()
    expect send("ann", "try ann rest") == "No: as ann, it isn't your turn.\n"
    expect send("ann", "try bo rest").contains("widens by 1.\nNext: bo.\nMomentum 0.")
    _ = send("bo", ending)
    expect not receive("ann").contains("Your plan")
    expect send("ann", "try") == not_set_out
    set_out(["cy"])
    expect listed_steps("ann") == []
  })
}

test "a scout who leaves from home finds their plan on coming back" with scenarios {
  with_server(() => {
    way_back = send_a_scout_home()[1]
    _ = try_steps("bo", ["ann carry b 1", "ann rest"])
    _ = send("bo", "leave")
    _ = send("ann", "carry b 1")
    _ = send("bo", way_back)
    expect listed_steps("bo") == ["1. ann rest"]
  })
}

test "steps that race a real move are tried before it or after it" with scenarios {
  with_server(() => {
    players = everyone[..3]
    set_out(players)
    agree_on(["bo", "ann", "cy"])
    for player in players { _ = receive(player) }
    lines: List<Text> = ["try bo swing b 1", "rest", "try bo rest\ntry ann rest"]
    heard = simulate(only: [], () => tasks.map_index(3, seat => send(players[seat], lines[seat])))
    is_too_late = heard[0].contains("No: as bo, it isn't your turn.")
    expect heard[0].contains("Your plan no longer fits.") != is_too_late
    expect listed_steps("ann") == [] and listed_steps("bo") == []
    expect not heard[2].contains("Your plan") and listed_steps("cy") == ["1. ann rest"]
  })
}

// Adds these steps to ann's plan and shares it, and has bo read that.
fn ann_shares(steps: [Text]) {
  _ = try_steps("ann", steps)
  expect send("ann", "share").starts_with("ann's plan: ")
  _ = receive("bo")
}

const nothing_to_adopt = "No: ann has no plan to adopt.\n"

const listed_opening: List<Text> = [
  "1. bo swing b 2", "2. bo swing f 2", "3. bo hang 4", "4. ann carry f 3",
]

test "adopt replaces my plan with a friend's, and nobody else hears" with scenarios {
  with_server(() => {
    set_out(["ann", "bo"])
    _ = try_steps("bo", ["bo rest"])
    ann_shares(opening)
    expect send("bo", "adopt ann").lines() == [
      "Your plan has 4 steps.",
      "Next: ann.",
      "Momentum 0. In reach:",
      "  e needs 0: carry with 1+",
      "Too far:",
      "  g needs 16, i needs 19, j needs 20, k needs 26, l needs 32, m needs 27",
      "  n needs 34, o needs 32",
    ]
    expect receive("ann") == ""
    expect listed_steps("bo") == listed_opening
    expect reader.crowds(picture_in(send("bo", "try"))) == ["f: A*B"]
  })
}

test "an adopted plan has my cards, and my friend needn't be connected" with scenarios {
  with_server(() => {
    set_out(["ann", "bo"])
    expect send("ann", "try bo swing b 2\nshare").contains("a needs 0: swing with 1+")
    close("ann")
    expect receive("bo").contains("ann lost the connection.")
    reply = send("bo", "adopt ann")
    expect reply.starts_with("Your plan has 1 step.\nNext: bo.\n")
    expect reply.contains("a needs 0: swing with 2+")
  })
}

test "adopt is refused at the first illegal step, and leaves my plan alone" with scenarios {
  with_server(() => {
    set_out(["ann", "bo"])
    _ = try_steps("bo", ["bo rest"])
    ann_shares(opening[..2] + ["bo hang 1"])
    expect send("bo", "adopt ann") == "No: at step 3, as bo, you don't have a 1.\n"
    expect listed_steps("bo") == ["1. bo rest"] and receive("ann") == ""

    _ = send("ann", "untry")
    ann_shares(["bo hang 4"])
    reply = send("bo", "adopt ann")
    expect reply.starts_with("Your plan has 3 steps.\n")
    expect reply.contains("f needs 6: carry with 2+")

    _ = send("ann", "untry all")
    ann_shares(["bo swing b 3", "bo swing a 3", "bo hang 1"])
    expect send("bo", "adopt ann") == "No: at step 2, as bo, you don't have a 3.\n"
  })
}

test "an adopted plan is my own to change, and to share back" with scenarios {
  with_server(() => {
    set_out(["ann", "bo"])
    ann_shares(opening)
    expect send("bo", "adopt ann\nuntry\ntry ann carry f 4").contains("\nStep 4: ")
    expect listed_steps("ann") == listed_opening
    expect send("ann", "adopt bo") == "No: bo has no plan to adopt.\n"
    _ = send("bo", "share")
    _ = send("ann", "adopt bo")
    expect listed_steps("ann") == listed_opening[..3] + ["4. ann carry f 4"]

    // ann hasn't shared the plan that she adopted.
    _ = send("bo", "adopt ann")
    expect listed_steps("bo") == listed_opening
  })
}

test "adopting a plan that wins changes nothing real" with scenarios {
  with_server(() => {
    set_out(["ann", "bo"])
    looks = ["ann", "bo"].map(player => send(player, "look"))
    carries = ["e 1", "j 3", "k 4", "m 4", "l 1", "p 1", "t 4"].map(to => "ann carry {to}")
    swings = ["e 1", "i 1", "m 3", "t 4", "s 1"].map(to => "bo swing {to}")
    ann_shares(opening + carries + swings + ["ann carry s 1"])
    expect send("bo", "adopt ann") == "Your plan has 17 steps.\nYou would win.\n"
    expect ["ann", "bo"].map(player => send(player, "look")) == looks
  })
}

test "adopt needs a crossing, and one friend who has a plan" with scenarios {
  with_server(() => {
    expect send("bo", "adopt ann").ends_with(join_first)
    gather(["ann", "bo"])
    for name in ["ann", "bo", "di"] { expect send("bo", "adopt {name}") == not_set_out }

    _ = send("bo", "start")
    for line in ["adopt ann", "ADOPT Ann"] { expect send("bo", line) == nothing_to_adopt }
    expect send("bo", "adopt bo") == "No: that's your own plan.\n"
    expect send("bo", "adopt di") == "No: nobody here is called di.\n"
    expect send("bo", "adopt a:n") == "No: a name is 1 to 16 letters a-z or digits.\n"
    for line in ["adopt", "adopt ann bo"] { expect send("bo", line) == bad_command }
  })
}

test "adopt shows nothing of a plan that hasn't been shared" with scenarios {
  with_server(() => {
    set_out(["ann", "bo"])
    _ = try_steps("ann", opening[..3])
    expect send("bo", "adopt ann") == nothing_to_adopt
    ann_shares(opening[3..])
    adopted = send("bo", "adopt ann\ntry")

    // That `share` is refused, since her plan is empty by then.
    for line in ["try ann rest", "untry\nuntry", "untry all", "share", "try ann hang 1"] {
      _ = send("ann", line)
      expect send("bo", "adopt ann\ntry") == adopted
    }
  })
}

test "adopt leaves out the steps that were played, and another move ends them" with scenarios {
  with_server(() => {
    set_out(["ann", "bo"])
    ann_shares(opening)
    _ = send("ann", "order bo ann")
    _ = send("bo", "agree\nswing b 2")
    expect send("bo", "adopt ann").starts_with("Your plan has 3 steps.\n")
    expect listed_steps("bo") == ["1. bo swing f 2", "2. bo hang 4", "3. ann carry f 3"]
    _ = send("bo", "swing f 2")
    expect listed_steps("bo") == ["1. bo hang 4", "2. ann carry f 3"]
    expect send("bo", "hang 3").count("Your plan no longer fits.") == 1
    expect receive("ann").count("Your plan no longer fits.") == 1
    expect send("bo", "adopt ann") == nothing_to_adopt
  })
}

test "shared steps outlast a refused move, and are gone once they're all played" with scenarios {
  with_server(() => {
    set_out(["ann", "bo"])
    ann_shares(opening[..2])
    _ = send("ann", "order bo ann")
    expect send("bo", "agree\nswing b 2\nswing f 1").ends_with("No: you don't have a 1.\n")
    expect send("bo", "adopt ann").starts_with("Your plan has 1 step.\n")
    _ = send("bo", "try bo hang 4\nswing f 2")
    expect send("bo", "adopt ann") == nothing_to_adopt and listed_steps("bo") == ["1. bo hang 4"]
  })
}

test "shared steps are judged by an order once it's agreed" with scenarios {
  with_server(() => {
    set_out(["ann", "bo", "cy"])
    ann_shares(["bo rest", "cy rest"])
    for player in ["ann", "cy", "bo"] {
      expect send("bo", "adopt ann").contains("Your plan has 2 steps.\n")
      _ = send(player, "order bo ann cy")
    }

    expect send("bo", "adopt ann") == "No: at step 2, as cy, it isn't your turn.\n"
  })
}

test "adopt doesn't tell me whether my friend's draw cleared her plan" with scenarios {
  card = each(2, 3)
  with_server(() => {
    set_out(["ann", "bo"])
    ann_shares(opening + ["ann rest", "ann carry e 3", "ann carry f {card}"])
    _ = send("ann", "order bo ann")
    _ = send("bo", "agree\nswing b 2\nswing f 2\nhang 4")
    expect send("ann", "carry f 3\nrest").contains("Your plan no longer fits.") == (card == 3)
    _ = send("bo", "adopt ann")
    expect listed_steps("bo") == ["1. ann carry e 3", "2. ann carry f {card}"]
  })
}

test "a scout who's across can adopt, and can be adopted from after leaving" with scenarios {
  with_server(() => {
    _ = send_a_scout_home()
    ann_shares(["ann carry b 1"])
    expect send("bo", "adopt ann").starts_with("Your plan has 1 step.\nNext: ann.\n")
    _ = send("bo", "try ann rest\nshare\nleave")
    _ = send("ann", "carry b 1\nadopt bo")
    expect listed_steps("ann") == ["1. ann rest"]
  })
}

test "I can adopt what was shared while I was away, but not in the next crossing" with scenarios {
  with_server(() => {
    way_back = set_out_with_keys(["ann", "bo", "cy"])[2]
    close("cy")
    _ = receive("ann")
    ann_shares(["bo rest"])
    _ = send("cy", way_back)
    expect send("cy", "adopt ann") == "Your plan has 1 step.\nNext: ann, cy.\n"
    _ = send("cy", "leave")
    _ = send("bo", "start")
    expect send("bo", "adopt ann") == nothing_to_adopt
  })
}

test "an adopt that races a share and a move gets one whole plan, less that move" with scenarios {
  with_server(() => {
    players = everyone[..3]
    set_out(players)
    ann_shares(["bo rest", "ann rest"])
    _ = send("ann", "untry\ntry ann hang 1\ntry cy rest")
    agree_on(["bo", "ann", "cy"])
    lines: List<Text> = ["share", "rest", "adopt ann"]
    heard = simulate(only: [], () => tasks.map_index(3, seat => send(players[seat], lines[seat])))
    if heard[2].cut_text("Your plan has").0.contains("ann hang 1") {
      expect listed_steps("cy") == ["1. ann hang 1", "2. cy rest"]
    } else {
      expect listed_steps("cy") == ["1. ann rest"]
    }
  })
}

test "help and rules explain adopt" with scenarios {
  with_server(() => {
    expect send("ann", "help").contains("\nadopt NAME ")
    expect send("ann", "rules").contains("\nADOPT ")
  })
}
