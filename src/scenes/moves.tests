// Making moves, sizing them up with `from`, and playing to a win or a loss.
import tasks
import server/scenarios
import ./scene {
  agree_on, everyone, hands_in, nearly_win, play_to_the_end, receive, rest_for_a_round,
  rest_until_night, send, send_a_scout_home, set_out, set_out_with_keys, with_server,
}

test "a move is told to the family, and a refused one only to its player" with scenarios {
  with_server(() => {
    set_out(["ann", "bo"])
    _ = send("bo", "order bo ann")
    _ = send("ann", "agree")
    _ = receive("bo")
    expect send("ann", "rest") == "No: it isn't your turn.\n"
    expect send("bo", "swing b 2").contains("Your cards: 2 3 4 4\nMomentum 2.")
    expect receive("ann") == "bo swings to b with a 2. (b dips 2, c dips 2, d dips 2)\n"
    expect send("bo", "swing c 1") == "No: you don't have a 1.\n"
    expect send("bo", "swing b 2") == "No: you're already there.\n"
    expect send("bo", "agree") == "No: this round's order is settled.\n"
    expect send("bo", "swing z 2") == "No: there's no such hold.\n"
    expect send("bo", "swing 2 c") == "No: a hold is one letter.\n"
    expect send("bo", "hang 258") == "No: a card is a number from 1 to 4.\n"
    expect send("bo", "carry c 2") == "No: the infant isn't on your hold.\n"
    expect send("bo", "swing e 2") == "No: that leap needs 13, and you'd reach 8.\n"
    expect receive("ann") == ""
  })
}

test "a card that's played from two connections at once is only spent once" with scenarios {
  with_server(() => {
    way_back = set_out_with_keys(["ann", "bo"])[0]
    agree_on(["ann", "bo"])
    expect send("ann", "swing b 1").ends_with("No: you have the infant, so carry it.\n")
    _ = receive("new")
    moves: List<(Text, Text)> = [("ann", "carry b 1"), ("new", "{way_back}\ncarry b 1")]
    _ = simulate(only: [], () => tasks.map(moves, ((player, lines)) => send(player, lines)))
    expect receive("bo").count("ann carries the infant to b with a 1.") == 1
    expect hands_in(send("new", "look")) == ["3 3 4 4"]
  })
}

test "a player can size up a leap from another hold, with their own weight on it" with scenarios {
  with_server(() => {
    set_out(["ann", "bo"])
    before = send("bo", "look")
    expect send("bo", "from b").lines() == [
      "From b:",
      "  c needs 0, d needs 9, e needs 13, f needs 8, g needs 15, h needs 13",
      "If you bring the infant:",
      "  e needs 14, f needs 9, g needs 16, h needs 14",
    ]
    expect send("ann", "from b")
      == "From b:\n  c needs 0, d needs 9, e needs 14, f needs 9, g needs 16, h needs 14\n"
    expect send("ann", "from s") == "There, you'd be across.\n"
    expect send("ann", "from z") == "No: there's no such hold.\n"
    expect send("bo", "look") == before
  })
}

test "after my turn, from gives the numbers that I'll have next round" with scenarios {
  with_server(() => {
    set_out(["ann", "bo"])
    agree_on(["bo", "ann"])
    _ = send("bo", "swing b 2")
    during = send("bo", "from b")
    expect during.starts_with("From b:\n") and during.contains("f needs 8")

    _ = send("bo", "rest")
    needs = """
        c needs 0, d needs 9, e needs 14, f needs 9, g needs 16, h needs 14
      If you bring the infant:
        e needs 15, f needs 10, g needs 17, h needs 15
      """
    expect send("bo", "from b") == "From b, next round:\n{needs}\n"
    expect send("bo", "from s") == "There, you'd be across.\n"
    expect send("bo", "from z") == "No: there's no such hold.\n"
    _ = receive("ann")
    anns = send("ann", "from a")
    expect anns.starts_with("From a:\n") and anns.contains("f needs 12")

    _ = send("ann", "rest")
    _ = receive("bo")
    expect send("bo", "from b") == "From b:\n{needs}\n"
  })
}

test "after my turn in the last round, from is refused" with scenarios {
  with_server(() => {
    set_out(["ann", "bo"])
    for _ in 1..7 { _ = rest_for_a_round(["bo", "ann"]) }
    agree_on(["bo", "ann"])
    _ = send("bo", "rest")
    for hold in ["b", "s", "z"] {
      expect send("bo", "from {hold}") == "No: you have no more turns.\n"
    }

    _ = receive("ann")
    expect send("ann", "from b").starts_with("From b:\n")
  })
}

test "a gibbon that's across is told why it can't size up a leap" with scenarios {
  with_server(() => {
    nearly_win()
    expect send("ann", "from t") == "No: you're across, so you have no more leaps to make.\n"
  })
}

test "a family of any size can play to a win, and then play again" with scenarios {
  players = everyone[..each(2..=5)]
  with_server(() => {
    set_out(players)
    expect play_to_the_end(players, _ => {}).ends_with("You win!\nType start to play again.\n")
    expect send("bo", "start").contains("== Round 1 of 7.")
  })
}

test "a family that dawdles is caught by the night" with scenarios {
  with_server(() => {
    set_out(["ann", "bo"])
    replies = rest_until_night(["ann", "bo"])
    for round in 1..=7 {
      expect replies[round - 1].contains("every gap widens by 1") == (round < 7)
    }

    expect receive("ann").contains("Night falls with ann, bo still out there. You lose.")
  })
}

test "the last one left lets go of her hang at once, and plays on until night" with scenarios {
  with_server(() => {
    _ = send_a_scout_home()
    _ = send("ann", "carry b 1")
    reply = send("ann", "hang 3")
    expect reply.starts_with("ann hangs with a 3.\nThe wind rises, and every gap widens by 1.\n")
    expect reply.contains("\nann is on b (down 3) with the infant, and has 5 cards.\n")
    for rests in 1..=5 {
      expect send("ann", "rest").contains("Night falls with ann still out there. You lose.")
        == (rests == 5)
    }
  })
}
