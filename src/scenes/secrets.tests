// Nobody learns another's cards.
import server/scenarios { close }
import ../game
import ./scene { gather, hands_in, receive, rejoin_line, send, with_seed, with_server }

test "each player is sent their own cards, and no others" with scenarios {
  with_server(() => {
    gather(["ann", "bo"])
    expect hands_in(send("ann", "start")) == ["1 3 3 4 4"]
    expect hands_in(receive("bo")) == ["2 2 3 4 4"]
    expect hands_in(send("bo", "look")) == ["2 2 3 4 4"]
    expect receive("ann") == ""
  })
}

// All that ann and a stranger are sent in a whole crossing, in which bo plays a 3, a 3 and a 4.
// Ann keeps her cards until the last round, so she never draws.
fn overheard(seed: Int) -> Text {
  var heard = ""
  with_seed(seed, () => {
    gather(["ann", "bo"])
    bos_way_back = rejoin_line(send("bo", "start"))
    deal = receive("ann")
    anns_way_back = rejoin_line(deal)
    heard += deal.replace(anns_way_back, "")
    bos_turns = ["swing b 3\nhang 4", "swing a 3\nrest"]
    for round in 0..7 {
      heard += send("ann", "agree\nrest\norder bo ann")
      _ = send("bo", "agree\nlook\nfrom b\nswing s 1\nswing s 2\nsay hoo")
      _ = send("bo", "try bo hang 1\ntry ann rest\ntry")
      heard += send("ann", "look\nfrom b\nhang 2\nstart")
      heard += send("ann", "try bo\ntry bo swing c 2\ntry bo hang 1\ntry ann rest\ntry\nuntry")
      heard += send("cy", "join lar cy\nrejoin lar 00\nlook")
      close("bo")
      _ = send("bo", bos_way_back)
      heard += receive("ann")
      close("ann")
      heard += send("ann", anns_way_back)
      _ = send("bo", bos_turns.get(round) else "rest")
      heard += send("ann", if round < 6 { "carry s 4\nrest" } else { "carry b 1\nhang 4" })
    }

    heard += receive("cy")
  })

  heard
}

// The proof in privacy.stet stops at a family's mail. This goes on through the lobby to the wire.
test "nobody else can tell which of two hands bo was dealt" with scenarios {
  // These seeds were found by a search. They give the same canopy, and ann the same cards.
  (one, other) = (2069, 2963)
  expect game.deal(one, 2).cards(1) == [1, 1, 3, 3, 4]
  expect game.deal(other, 2).cards(1) == [2, 3, 3, 4, 4]

  heard = overheard(one)
  expect heard.count("bo is back.") == 7 and heard.count("ann is back.") == 7
  expect heard.contains("bo swings to a with a 3.") and heard.contains("Night falls")
  expect heard.count("bo hangs with a 1.") == 7 and heard.count("Your plan no longer fits.") == 7
  expect overheard(other) == heard
}

test "with no seed, one crossing doesn't give away the next one's cards or keys" with scenarios {
  with_seed(none, () => {
    var hands = Set<Text>(), ways_back = Set<Text>()
    for _ in 0..12 {
      gather(["ann", "bo"])
      deal = send("bo", "start")
      hands.add(hands_in(deal)[0])
      ways_back.add(rejoin_line(deal))
      for player in ["ann", "bo"] { _ = send(player, "leave") }
    }

    expect hands.size > 1
    expect ways_back.size == 12 and ways_back.all(line => line.size == "rejoin lar ".size + 32)
  })
}
