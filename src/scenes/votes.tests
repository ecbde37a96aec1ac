// Choosing a round's order.
import random
import tasks
import server/scenarios { close }
import ../troop { FamilySize }
import ./scene {
  bad_command, everyone, gather, not_set_out, receive, send, set_out, set_out_with_keys,
  with_server,
}

test "players who agree at once start the round once" with scenarios {
  with_server(() => {
    set_out(["ann", "bo", "cy"])
    expect send("ann", "order bo di ann") == "No: nobody here is called di.\n"
    expect send("ann", "order bo ann") == "No: name each gibbon that's still crossing, once.\n"
    expect send("ann", "order bo cy ann")
      == "ann votes. Proposed order: bo, cy, ann. Waiting for bo, cy to type: agree\n"
    _ = simulate(only: [], () => tasks.map(["bo", "cy"], player => send(player, "agree")))
    heard = receive("ann")
    expect heard.count("The order is agreed.") == 1
    expect heard.ends_with("It's bo's turn. Then: cy, ann.\n")
  })
}

test "each of five players votes for themselves alone" with scenarios {
  proposer = everyone[each(0..5)]
  with_server(() => {
    set_out(everyone)
    var reply = send(proposer, "order ed di cy bo ann")
    others = everyone.filter(player => player != proposer)
    for at, player in others {
      expect reply.ends_with("Waiting for {others[at..].join(", ")} to type: agree\n")
      reply = send(player, "agree")
    }

    expect reply.contains("The order is agreed.")
  })
}

test "agree doesn't vote for an order that replaced the one I saw" with scenarios {
  with_server(() => {
    set_out(["ann", "bo"])
    _ = send("ann", "order ann bo")
    _ = receive("bo")
    news = send("ann", "order bo ann")
    expect receive("bo") == news
    for line in ["agree", "agree 1", "agree 3"] {
      expect send("bo", line) == "No: the proposed order is bo, ann, so type agree 2.\n"
    }

    expect receive("ann") == ""
    expect news == "ann votes. Proposed order: bo, ann. Waiting for bo to type: agree 2\n"
    expect send("bo", "agree 2").starts_with("The order is agreed.")

    // The next round counts from 1 again.
    _ = send("bo", "rest")
    expect send("ann", "rest\norder ann bo").ends_with("Waiting for bo to type: agree\n")
    expect send("bo", "agree").contains("The order is agreed.")
  })
}

test "an order that comes back takes a new number, and keeps it while it stands" with scenarios {
  with_server(() => {
    way_back = set_out_with_keys(["ann", "bo", "cy"])[2]
    _ = send("ann", "order ann bo cy")
    _ = send("bo", "order bo ann cy")
    expect send("ann", "order ann bo cy").ends_with("Waiting for bo, cy to type: agree 3\n")
    expect send("cy", "agree")
      .ends_with("No: the proposed order is ann, bo, cy, so type agree 3.\n")
    expect send("bo", "order ann bo cy").ends_with("Waiting for cy to type: agree 3\n")
    _ = receive("cy")
    expect send("cy", "look").ends_with("Waiting for cy to type: agree 3\n")
    close("cy")
    expect send("cy", way_back).ends_with("Waiting for cy to type: agree 3\n")
    expect send("cy", "agree 3").starts_with("The order is agreed.")
  })
}

test "agree takes any digits, and nothing else" with scenarios {
  with_server(() => {
    gather(["ann", "bo"])
    expect send("bo", "agree 2") == not_set_out
    _ = send("bo", "start")
    expect send("bo", "agree 2") == "No: nobody has proposed an order yet.\n"
    _ = send("ann", "order bo ann")
    _ = receive("bo")
    for number in ["0", "2", "257", "18446744073709551617", "9".repeat(1000)] {
      expect send("bo", "agree {number}") == "No: the proposed order is bo, ann, so type agree.\n"
    }

    for word in ["+1", "-1", "1.0", "1x", "one", "1 1", "１"] {
      expect send("bo", "agree {word}") == bad_command
    }

    expect receive("ann") == ""
    expect send("bo", "agree {"0".repeat(30)}1").starts_with("The order is agreed.")
    expect send("bo", "agree 2") == "No: this round's order is settled.\n"
  })
}

test "an agree that races a new order never begins the round on that one" with scenarios {
  with_server(() => {
    set_out(["ann", "bo"])
    _ = send("ann", "order ann bo")
    votes: List<(Text, Text)> = [("ann", "order bo ann"), ("bo", "agree")]
    _ = simulate(only: [], () => tasks.map(votes, ((player, line)) => send(player, line)))
    board = send("bo", "look")
    expect board.ends_with("It's ann's turn. Then: bo.\n")
      or board.ends_with("Proposed order: bo, ann. Waiting for bo to type: agree 2\n")
  })
}

// An order that a player has read, and what its prompt told them to type.
data Ballot { order: Text, line: Text }

fn ballot_in(text: Str) -> Ballot? {
  last_line = try text.lines().last()
  proposal = try last_line.cut_text("Proposed order: ").1
  Ballot { order: proposal.cut('.').0, line: try proposal.cut_text("to type: ").1 }
}

test "however stale the prompt that I answer, my vote only counts for its order" (
  seed: Int,
  size: FamilySize,
) with scenarios {
  players = everyone[..size]
  orders: List<Text> = [players.join(", "), players.reversed().join(", ")]
  var rng = random.new(seed)
  with_server(() => {
    set_out(players)
    var ballots = List<Ballot>(), wanted: List<Text> = List.filled(size, "")
    for _ in 0..30 {
      seat = rng.below(size)
      order = orders[rng.below(2)]
      vote = if ballots.is_empty() or rng.below(4) == 0 {
        Ballot { order, line: "order {order.replace(",", "")}" }
      } else {
        ballots[rng.below(ballots.size)]
      }

      reply = send(players[seat], vote.line)
      others_heard = players.map(player => receive(player)).join("")
      if reply.starts_with("No: ") {
        expect vote != ballots[ballots.size - 1] and vote.line.starts_with("agree")
        expect others_heard == ""
        continue
      }

      wanted[seat] = vote.order
      if reply.starts_with("The order is agreed.") {
        expect wanted.all(other => other == vote.order)
        expect others_heard.ends_with("Then: {vote.order.cut_text(", ").1 else ""}.\n")
        return
      }

      ballot = ballot_in(reply) else panic("a vote is announced")
      expect ballot.order == vote.order
      ballots.push(ballot)
    }
  })
}
