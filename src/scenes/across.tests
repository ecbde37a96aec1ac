// What a player can do once their gibbon is across, and what the others are told.
import tasks
import server/scenarios { close }
import ../reader
import ./scene {
  everyone, nearly_win, picture_in, play_to_the_end, receive, send, send_a_scout_home, set_out,
  set_out_with_keys, with_server,
}

test "all through a crossing, a gibbon is spoken of as across just when it is" with scenarios {
  with_server(() => {
    ways_back = set_out_with_keys(everyone)
    last_reply = play_to_the_end(everyone, state => {
      for seat, player in everyone {
        is_across = state.troop.is_across(seat)
        friend = everyone[(seat + 1) % everyone.size]
        _ = receive(friend)
        close(player)
        expect receive(friend).contains("Wait for them") == not is_across
        expect send(player, ways_back[seat]).contains("\n{player} is across.") == is_across
        expect send(player, "from t").contains("no more leaps") == is_across
        if state.phase is :planning(_) {
          expect send(player, "order").contains("the others choose their order") == is_across
        }
      }
    })

    expect last_reply.contains("You win!")
  })
}

test "nobody is told to wait for a gibbon that's across" with scenarios {
  with_server(() => {
    nearly_win()
    close("ann")
    expect receive("bo") == "ann lost the connection, but is across, so play on.\n"
    expect send("bo", "swing s 1").contains("You win!")
  })
}

test "a scout who's across can quit, and come back" with scenarios {
  with_server(() => {
    way_back = send_a_scout_home()[1]
    expect send("bo", "quit") == "Goodbye.\n"
    expect receive("ann") == "bo leaves, but is across, so play on.\n"
    board = send("ann", "look")
    expect reader.crowds(picture_in(board)) == ["a: A*", "s: B"]
    expect board.contains("\nbo is across.\n")
    expect send("ann", "carry b 1").starts_with("ann carries the infant to b")
    _ = receive("new")
    expect send("new", way_back).starts_with("bo is back.\n")
  })
}

test "a scout who has left is free to join another family, and hears only that one" with scenarios {
  with_server(() => {
    way_back = send_a_scout_home()[1]
    expect send("bo", "leave") == "You've left the family.\n"
    expect send("bo", "join siamang bo") == "bo joins. The family: bo.\n"
    _ = send("ann", "say hoo\ncarry b 1")
    expect send("new", way_back).contains("\nbo is across.\n")
    _ = send("ann", "leave")
    expect receive("new").ends_with("ann leaves. The family: bo.\nThe crossing is called off.\n")
    expect send("bo", "say hoo") == "<bo> hoo\n"
  })
}

test "a scout's going doesn't spoil a move that's made at the same time" with scenarios {
  with_server(() => {
    _ = send_a_scout_home()
    moves: List<(Text, Text)> = [("bo", "quit"), ("ann", "carry b 1")]
    _ = simulate(only: [], () => tasks.map(moves, ((player, line)) => send(player, line)))
    expect reader.crowds(picture_in(send("ann", "look"))) == ["b: A*", "s: B"]
  })
}

test "a family of any size still wins if each player goes on getting across" with scenarios {
  players = everyone[..each(2..=5)]
  farewell = each("leave", "quit")
  with_server(() => {
    set_out(players)
    var staying = players.map(player => "{player}")
    last_reply = play_to_the_end(players, state => {
      for seat, player in players {
        if not state.troop.is_across(seat) or not staying.has(player) { continue }
        for listener in staying { _ = receive(listener) }
        staying.retain(other => other != player)
        expect send(player, farewell)
          == if farewell == "quit" { "Goodbye.\n" } else { "You've left the family.\n" }
        for other in staying {
          expect receive(other) == "{player} leaves, but is across, so play on.\n"
        }
      }
    })

    [last] = staying else panic("all but one have gone")
    expect last_reply.ends_with("You win!\nType start to play again.\n")
    expect send(last, "start") == "No: it takes 2 to 5 gibbons.\n"
    if farewell == "leave" {
      for player in players { expect receive(player) == "" }
    }
  })
}
