// Making a plan, and what real play does to it.
import tasks
import server/scenarios { close }
import ../reader
import ./scene {
  agree_on, bad_command, call_in, cut_off, everyone, gather, hands_in, join_first, listed_steps,
  nearly_win, not_set_out, opening, picture_in, receive, send, send_a_scout_home, set_out,
  set_out_with_keys, try_steps, with_server,
}

test "a step gets its real report and what's next, and changes nothing real" with scenarios {
  with_server(() => {
    set_out(["ann", "bo"])
    looks = ["ann", "bo"].map(player => send(player, "look"))
    expect send("ann", "try bo swing b 2").lines() == [
      "Step 1: bo swings to b with a 2. (b dips 2, c dips 2, d dips 2)",
      "Next: bo.",
      "Momentum 2. In reach:",
      "  a needs 0: swing with 1+",
      "  c needs 0: swing with 1+",
      "  d needs 9: swing with 3+",
      "  f needs 8: swing with 2+",
      "Too far:",
      "  e needs 13, g needs 15, h needs 13",
    ]
    expect try_steps("ann", opening[1..3]).lines() == [
      "Step 3: bo hangs with a 4. (f dips 4)",
      "Next: ann.",
      "Momentum 0. In reach:",
      "  b needs 0: carry with 1+",
      "  f needs 6: carry with 3+",
      "Too far:",
      "  c needs 9, d needs 15, e needs 17, g needs 19, h needs 17",
    ]
    expect send("ann", "TRY Ann Carry F 3").starts_with("Step 4: ann carries the infant to f")
    expect receive("bo") == ""
    expect ["ann", "bo"].map(player => send(player, "look")) == looks
  })
}

test "a plan goes on into the next round, where my new card is unseen" with scenarios {
  with_server(() => {
    set_out(["ann", "bo"])
    _ = try_steps("ann", opening)
    expect send("ann", "try ann rest").lines()
      == ["Step 5: ann rests.", "The wind rises, and every gap widens by 1.", "Next: ann, bo."]
    anns = send("ann", "try ann")
    expect anns.starts_with("Momentum 0. In reach:\n") and anns.contains("g needs 16")
    expect send("ann", "try bo").contains("g needs 12")
    expect send("ann", "try ann") == anns
    expect send("ann", "try ann carry e 3").starts_with("Step 6: ")
    expect send("ann", "try ann carry f 3").starts_with("Step 7: ")
    expect send("ann", "try ann carry e 2") == "No: as ann, you don't have a 2.\n"
  })
}

test "a plan tells of a hang's end just when the real move would" with scenarios {
  with_server(() => {
    set_out(["ann", "bo"])
    for player in ["ann", "bo"] { _ = try_steps(player, opening[..3] + ["ann rest"]) }
    expect send("ann", "try ann rest")
      .starts_with("Step 5: ann rests. bo stops hanging. (f rises 4)\nNext: bo.\n")

    // A refused step doesn't begin the turn.
    waiting = send("bo", "try ann")
    expect send("bo", "try bo swing f 1") == "No: as bo, you're already there.\n"
    expect send("bo", "try ann") == waiting
    expect send("bo", "try bo rest").starts_with("Step 5: bo rests.\nNext: ann.\n")
  })
}

test "a plan for three has an open order, until just one is left" with scenarios {
  with_server(() => {
    expect send("cy", "try cy").ends_with(join_first)
    gather(["ann", "bo", "cy"])
    expect send("cy", "try di rest") == not_set_out
    expect hands_in(send("cy", "start")) == ["1 2 2 3 3"]
    expect try_steps("cy", ["bo swing b 3", "bo rest"]).ends_with("\nNext: ann, cy.\n")
    expect send("cy", "try ann").contains("c needs 7: carry with 3+\n")
    expect send("cy", "try cy").contains("c needs 7: swing with 3+, carry with 3+\n")
    expect send("cy", "try bo") == "No: as bo, it isn't your turn.\n"
    for line in ["try di rest", "try di"] {
      expect send("cy", line) == "No: nobody here is called di.\n"
    }

    for line in ["try cy look", "try cy hang", "try cy rest 1", "try cy try cy rest"] {
      expect send("cy", line) == bad_command
    }

    expect send("cy", "try c:y rest") == "No: a name is 1 to 16 letters a-z or digits.\n"
    expect send("cy", "try cy swing 2 b") == "No: a hold is one letter.\n"
    expect send("cy", "try cy hang 5") == "No: a card is a number from 1 to 4.\n"
    expect send("cy", "try cy swing z 1") == "No: as cy, there's no such hold.\n"
    anns = send("cy", "try ann")
    expect send("cy", "try cy rest") == "Step 3: cy rests.\nNext: ann.\n{anns}"
  })
}

test "a plan can run to a win or to nightfall, and the real game still waits" with scenarios {
  with_server(() => {
    set_out(["ann", "bo"])
    _ = try_steps("ann", opening)
    _ = try_steps(
      "ann",
      ["e 1", "j 3", "k 4", "m 4", "l 1", "p 1", "t 4"].map(to => "ann carry {to}"),
    )
    _ = try_steps("ann", ["e 1", "i 1", "m 3", "t 4", "s 1"].map(to => "bo swing {to}"))
    last = send("ann", "try ann carry s 1")
    expect last.starts_with("Step 17: ") and last.ends_with("\nYou would win.\n")
    expect send("ann", "try").ends_with("\nThe infant is safely across.\nYou would win.\n")
    for line in ["try ann rest", "try ann"] {
      expect send("ann", line) == "No: as ann, it isn't your turn.\n"
    }

    expect send("ann", "look").ends_with("Choose your order together, as in: order bo ann\n")
    expect send("ann", "untry all") == "Your plan has 0 steps.\nNext: ann, bo.\n"
    rests = List.filled_by(14, at => "{everyone[at % 2]} rest")
    expect try_steps("ann", rests) == "Step 14: bo rests.\nYou would lose.\n"
    expect receive("bo") == ""
  })
}

test "try lists my steps, and shows the crossing as they leave it" with scenarios {
  with_server(() => {
    set_out(["ann", "bo"])
    look = send("ann", "look")
    empty = send("ann", "try")
    expect empty.starts_with("\n== Plan: round 1 of 7 ==\n")
      and picture_in(empty) == picture_in(look)
    expect empty.ends_with("\nbo is on a, and has 5 cards.\nNext: ann, bo.\n")

    next = try_steps("ann", opening).cut('\n').1 else ""
    expect listed_steps("ann")
      == ["1. bo swing b 2", "2. bo swing f 2", "3. bo hang 4", "4. ann carry f 3"]
    shown = send("ann", "try")
    expect reader.crowds(picture_in(shown)) == ["f: A*B"]
    expect shown.contains("\nann is on f (down 9) with the infant, and has 4 cards.\n")
    expect shown.ends_with("\nbo is on f (down 9), hanging with a 4, and has 2 cards.\n{next}")
    expect receive("bo") == "" and listed_steps("bo") == []
    expect send("ann", "look") == look
    expect send("ann", "try ann rest\ntry").contains("\n== Plan: round 2 of 7 ==\n")
  })
}

test "untry takes steps back, and a refused step changes nothing" with scenarios {
  with_server(() => {
    set_out(["ann", "bo"])
    _ = try_steps("ann", opening)
    expect send("ann", "untry").starts_with("Your plan has 3 steps.\nNext: ann.\n")
    expect send("ann", "untry").starts_with("Your plan has 2 steps.\nNext: bo.\nMomentum 4.")
    expect send("ann", "try bo hang 1").starts_with("Step 3: ")
    shown = send("ann", "try")
    expect send("ann", "try ann carry f 3") == "No: as ann, that leap needs 9, and you'd reach 7.\n"
    expect send("ann", "try ann carry b 2") == "No: as ann, you don't have a 2.\n"
    expect send("ann", "try bo rest") == "No: as bo, it isn't your turn.\n"
    expect send("bo", "try bo hang 1") == "No: as bo, you don't have a 1.\n"
    for line in ["untry 2", "untry all all", "share bo"] { expect send("ann", line) == bad_command }

    expect send("ann", "try") == shown
    expect send("ann", "untry\nuntry").contains("\nYour plan has 1 step.\nNext: bo.\n")
    expect send("ann", "untry") == "Your plan has 0 steps.\nNext: ann, bo.\n"
  })
}

test "share tells my steps to my family alone, and needs some steps" with scenarios {
  with_server(() => {
    _ = send("cy", "join siamang cy")
    for line in ["try", "untry", "untry all", "share"] { expect send("cy", line) == not_set_out }

    set_out(["ann", "bo"])
    _ = try_steps("ann", opening)
    for line in ["untry", "untry all", "share"] {
      expect send("bo", line) == "No: your plan is empty.\n"
    }

    shared_line = "ann's plan: bo swing b 2, bo swing f 2, bo hang 4, ann carry f 3\n"
    expect send("ann", "share") == shared_line and receive("bo") == shared_line
    expect listed_steps("ann").size == 4 and listed_steps("bo") == []
    expect receive("cy") == ""
  })
}

test "an order that's agreed against my plan clears it, and binds the next" with scenarios {
  with_server(() => {
    set_out(["ann", "bo"])
    _ = try_steps("ann", opening)
    expect not send("ann", "order ann bo").contains("Your plan")
    expect send("ann", "try ann").starts_with("Momentum 0.")
    expect not send("bo", "agree").contains("Your plan")
    expect receive("ann").ends_with("\nYour plan no longer fits.\n")
    for line in ["try bo swing b 2", "try bo"] {
      expect send("ann", line) == "No: as bo, it isn't your turn.\n"
    }

    expect try_steps("ann", ["ann rest", "bo swing b 2"]).starts_with("Step 2: ")
  })
}

test "my own draw clears my plan just if it makes a step impossible" with scenarios {
  card = each(2, 3)
  with_server(() => {
    set_out(["ann", "bo"])
    _ = try_steps("ann", opening + ["ann rest", "ann carry e 3", "ann carry f {card}"])
    var heard = send("ann", "order bo ann")
    expect not send("bo", "agree\nswing b 2\nswing f 2\nhang 4").contains("Your plan")
    heard += send("ann", "carry f 3")
    expect not heard.contains("Your plan")

    reply = send("ann", "rest")
    expect hands_in(reply) == ["1 2 3 4 4"] and not receive("bo").contains("Your plan")
    if card == 3 {
      expect reply.ends_with("\nYour plan no longer fits.\n") and listed_steps("ann") == []
    } else {
      expect not reply.contains("Your plan")
      expect listed_steps("ann") == ["1. ann carry e 3", "2. ann carry f 2"]
    }
  })
}

test "a plan follows real play, and outlasts a lost connection" with scenarios {
  with_server(() => {
    way_back = set_out_with_keys(["ann", "bo"])[0]
    _ = try_steps("ann", opening)
    _ = send("ann", "share\norder bo ann")
    expect send("bo", "agree\nswing b 2\nswing f 1").ends_with("No: you don't have a 1.\n")
    left: List<Text> = ["1. bo swing f 2", "2. bo hang 4", "3. ann carry f 3"]
    expect listed_steps("ann") == left
    close("ann")
    _ = send("ann", way_back)
    expect listed_steps("ann") == left

    expect not send("bo", "swing f 3").contains("Your plan")
    expect receive("ann").ends_with("\nYour plan no longer fits.\n")
    for line in ["share", "untry"] { expect send("ann", line) == "No: your plan is empty.\n" }
  })
}

test "a plan that's played out goes without a word, even while I'm away" with scenarios {
  with_server(() => {
    way_back = set_out_with_keys(["ann", "bo"])[0]
    for player in ["ann", "bo"] {
      _ = send(player, "order bo ann")
      _ = try_steps(player, opening[..if player == "ann" { 2 } else { 1 }])
    }

    close("ann")
    expect not send("bo", "swing b 2").contains("Your plan") and listed_steps("bo") == []
    _ = send("ann", way_back)
    expect listed_steps("ann") == ["1. bo swing f 2"]
    _ = send("bo", "swing f 2\nrest")
    expect not receive("ann").contains("Your plan") and listed_steps("ann") == []
  })
}

test "a plan that stops fitting while I'm away goes without a word" with scenarios {
  with_server(() => {
    way_back = set_out_with_keys(["ann", "bo"])[0]
    agree_on(["bo", "ann"])
    expect send("ann", "try bo swing b 2\nshare").ends_with("ann's plan: bo swing b 2\n")
    cut_off(["ann"])
    _ = send("bo", "swing b 3")
    reply = call_in("ann", way_back)
    expect reply.starts_with("ann is back.\n") and not reply.contains("plan")
    expect send("ann", "untry") == "No: your plan is empty.\n"
    expect receive("bo") == "ann is back.\n"
    expect send("bo", "adopt ann") == "No: ann has no plan to adopt.\n"
  })
}

test "I can plan once I'm across, and my plan goes without a word at the end" with scenarios {
  ending = each("swing s 1", "leave")
  with_server(() => {
    nearly_win()
    expect send("ann", "try ann rest") == "No: as ann, it isn't your turn.\n"
    expect send("ann", "try bo rest").contains("widens by 1.\nNext: bo.\nMomentum 0.")
    _ = send("bo", ending)
    expect not receive("ann").contains("Your plan")
    expect send("ann", "try") == not_set_out
    set_out(["cy"])
    expect listed_steps("ann") == []
  })
}

test "a scout who leaves from home finds their plan on coming back" with scenarios {
  with_server(() => {
    way_back = send_a_scout_home()[1]
    _ = try_steps("bo", ["ann carry b 1", "ann rest"])
    _ = send("bo", "leave")
    _ = send("ann", "carry b 1")
    _ = send("bo", way_back)
    expect listed_steps("bo") == ["1. ann rest"]
  })
}

test "steps that race a real move are tried before it or after it" with scenarios {
  with_server(() => {
    players = everyone[..3]
    set_out(players)
    agree_on(["bo", "ann", "cy"])
    for player in players { _ = receive(player) }
    lines: List<Text> = ["try bo swing b 1", "rest", "try bo rest\ntry ann rest"]
    heard = simulate(only: [], () => tasks.map_index(3, seat => send(players[seat], lines[seat])))
    is_too_late = heard[0].contains("No: as bo, it isn't your turn.")
    expect heard[0].contains("Your plan no longer fits.") != is_too_late
    expect listed_steps("ann") == [] and listed_steps("bo") == []
    expect not heard[2].contains("Your plan") and listed_steps("cy") == ["1. ann rest"]
  })
}
