// Floods of lines, and readers who are slow or have stopped.
import tasks
import server/scenarios { checkpoint, send_sigterm, wait }
import ../troop { FamilySize }
import ./paced { Player, ann, bo, cy, fast, gather, pass, set_out, settle, steady, tick }
import ./scene { everyone, with_server }

fn speeches(count: Int) -> List<Text> { List.filled_by(count, number => number.zero_pad(1000)) }

test "a flood of say reaches a steady reader in order, and her own line doesn't wait"
    with scenarios {
  with_server(() => {
    var players = set_out([steady, fast])
    for speech in speeches(1000) { players[bo].enter("say {speech}") }
    pass(edit players, 5s)
    players[ann].enter("look")
    pass(edit players, 2s)
    expect players[ann].lines_with("Your cards: ").size == 2
    settle(edit players)
    for player in players { expect player.lines_with("<bo> ") == speeches(1000) }
  })
}

test "a flood of order or share doesn't drop a steady reader" with scenarios {
  set_time_limit(120s)
  (line, news) = each(("order ann bo", "bo votes."), ("share", "bo's plan: "))
  with_server(() => {
    var players = set_out([steady, fast])
    players[bo].enter("try bo rest")
    players[bo].enter(line, times: 50_000)
    settle(edit players)
    expect players[ann].lines_with(news).size == 50_000
  })
}

// Ways to make a lot of output, for oneself or for the whole family.
type Flood = nothing | long_speech | short_speech | votes | shares | looks | restarts | comebacks

fn Player.flood(edit self, name: Str, size: Size, flood: Flood) {
  match flood {
    :nothing => {}
    :long_speech => @enter("say {"o".repeat(1020)}", times: 200)
    :short_speech => @enter("say {"o".repeat(100)}", times: 1500)
    :votes => @enter("order {everyone[..size].join(" ")}", times: 1000)
    :shares => {
      for _ in 1..=7 {
        for other in everyone[..size] { @enter("try {other} rest") }
      }

      @enter("share", times: 1000)
    }
    :looks => @enter("look\nrules", times: 100)
    :restarts => @enter("leave\njoin lar {name}\nstart", times: 150)
    :comebacks => @enter("leave\njoin lar {name}", times: 1000)
  }
}

test "whatever the family types, everyone who keeps reading stays, and no speech is lost" (
  floods: [Flood; 5],
  is_fast: [Bool; 5],
  size: FamilySize,
) with scenarios {
  set_time_limit(120s)
  with_server(() => {
    var players = set_out(is_fast[..size].map(reads_fast => if reads_fast { fast } else { steady }))
    for seat in 0..size { players[seat].flood(everyone[seat], size, floods[seat]) }
    settle(edit players)
    for edit player in players { player.enter("help") }
    settle(edit players)
    for seat, player in players {
      expect player.lines_with("rules, help").size == 1
      if floods[seat] is :restarts | :comebacks { continue }
      for speaker, flood in floods[..size] {
        if flood is :long_speech | :short_speech {
          expect player.lines_with("<{everyone[speaker]}> ").size
            == if flood is :long_speech { 200 } else { 1500 }
        }
      }
    }
  })
}

test "a flood that keeps changing its connection doesn't drop a steady reader" with scenarios {
  with_server(() => {
    var players = set_out([steady, fast])
    way_back = players[bo].lines_with("If you're cut off, come back with: ")[0]
    for _ in 0..200 {
      players[bo] = Player(fast)
      players[bo].enter(way_back)
      players[bo].enter("say {"o".repeat(1000)}", times: 30)
      pass(edit players, tick)
    }

    players[ann].enter("look")
    pass(edit players, 2s)
    expect players[ann].lines_with("Your cards: ").size == 2
  })
}

test "nor does such a flood drop one who is behind with her own replies" with scenarios {
  requests = each(20, 50, 200, 1000)
  has_set_out = each(true, false)
  with_server(() => {
    var players = if has_set_out { set_out([steady, fast]) } else { gather([steady, fast]) }
    way_in =
      players[bo].lines_with("If you're cut off, come back with: ").first() else "join lar bo"
    players[ann].enter("rules", times: requests)
    for _ in 0..200 {
      players[bo] = Player(fast)
      players[bo].enter(way_in)
      players[bo].enter("say {"o".repeat(1000)}", times: 8)
      pass(edit players, tick)
    }

    settle(edit players)
    players[ann].enter("help")
    settle(edit players)
    expect players[ann].lines_with("ADOPT ").size == requests
    expect players[ann].lines_with("rules, help").size == 1
  })
}

test "a player who is partway through a line still hears a flood" with scenarios {
  typed = each(10, 1025, 5000)
  with_server(() => {
    var players = gather([steady, fast])
    players[ann].unsent.extend("x".repeat(typed))
    pass(edit players, 1s)
    for speech in speeches(300) { players[bo].enter("say {speech}") }
    settle(edit players)
    expect players[ann].lines_with("<bo> ") == speeches(300)
    players[ann].enter("say hoo")
    settle(edit players)
    expect players[ann].lines_with("No: ").size == 1 and players[bo].lines_with("<ann> ") == []
  })
}

test "a pasted plan or turn isn't slowed, even during someone else's flood" with scenarios {
  flood = each(Flood.nothing, :long_speech, :short_speech)
  with_server(() => {
    var players = set_out([fast, fast, fast])
    for edit player in players { player.enter("order ann bo cy") }
    players[bo].flood("bo", 3, flood)
    pass(edit players, 1s)
    for _ in 1..=7 {
      for name in everyone[..3] { players[ann].enter("try {name} rest") }
    }

    players[ann].enter("share\ncarry b 1\ncarry a 3\ncarry b 3\ncarry a 4\nhang 4\nsay done")
    players[cy].enter("say {"o".repeat(1000)}", times: 5)

    // The simulated network takes 1 ms each way, so no line has any time to wait.
    players[ann].catch_up()
    players[cy].catch_up()
    _ = tasks.sleep(2ms)
    players[bo].catch_up()
    expect players[bo].lines_with("ann hangs").size == 1
    expect players[bo].lines_with("<ann> ") == ["done"]
      and players[bo].lines_with("<cy> ").size == 5
  })
}

test "a player who stops reading is dropped, and holds nobody up" with scenarios {
  with_server(() => {
    scene.gather(["ann", "bo"])
    for _ in 0..250 {
      expect scene.send("ann", "say {"o".repeat(1000)}").contains("<ann> ooo")
    }

    wait(2m)
    expect scene.send("cy", "join lar cy").contains("The family: ann, cy.")
  })
}

test "a player who stops reading in a flood is dropped, and the rest hear it all" with scenarios {
  with_server(() => {
    var players = gather([0, fast, fast])
    for speech in speeches(300) { players[bo].enter("say {speech}") }
    for second in 1..=90 {
      players[cy].enter("say hoo")
      pass(edit players[bo..], 1s)
      expect players[cy].lines_with("<cy> ").size == second
    }

    expect players[cy].lines_with("ann leaves.").size == 1
    expect players[cy].lines_with("<bo> ") == speeches(300)
  })
}

test "lines that are waiting are still run after their sender has sent its last" with scenarios {
  with_server(() => {
    var players = gather([steady, fast])
    for speech in speeches(60) { players[bo].enter("say {speech}") }
    players[bo].catch_up()
    Net.shutdown(players[bo].socket)
    settle(edit players[..bo])
    expect players[ann].lines_with("<bo> ") == speeches(60)
    expect players[ann].lines_with("bo leaves.").size == 1
  })
}

test "a shutdown doesn't wait for a flood" with scenarios {
  with_server(() => {
    var players = gather([steady, fast])
    for speech in speeches(1000) { players[bo].enter("say {speech}") }
    pass(edit players, 1s)
    since = checkpoint()
    send_sigterm()
    expect since.exit_codes() == [0] and checkpoint().at - since.at < 3000
  })
}
