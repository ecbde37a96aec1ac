// These tests run the real main on a simulated network and clock.
import tasks
import server/scenarios { checkpoint, close, send_sigterm, wait, write_bytes }

fn with_server(scenario: fn()) {
  scenarios.run(main, settings: ["--listen", "127.0.0.1:8090"], scenario)
}

// Returns all that the named connection has been sent since it was last read.
fn receive(player: Str) -> Text { write_bytes(player, "", 1s).bytes().utf8_lossy() }

fn send(player: Str, line: Str) -> Text { write_bytes(player, "{line}\n", 1s).bytes().utf8_lossy() }

// Has each player join the family "lar", on a connection of the same name.
fn gather(players: [Str]) {
  for player in players { _ = send(player, "join lar {player}") }
  for player in players { _ = receive(player) }
}

test "a family hears who comes and goes, and other families don't" with scenarios {
  with_server(() => {
    expect receive("ann").starts_with("Gibbons Across the Gap.")
    expect send("ann", "JOIN Lar Ann\r") == "ann joins. The family: ann.\n"
    _ = send("bo", "join lar bo")
    _ = send("cy", "join siamang cy")
    expect receive("ann") == "bo joins. The family: ann, bo.\n"
    close("bo")
    expect receive("ann") == "bo leaves. The family: ann.\n"
  })
}

test "a refused line changes nothing, and the player can carry on" with scenarios {
  with_server(() => {
    gather(["ann"])
    _ = receive("bo")
    expect send("ann", "join other ann") == "No: you're already in a family.\n"
    expect send("bo", "join lar ann") == "No: that family already has a gibbon called ann.\n"
    expect send("bo", "join lar b:o") == "No: a name is 1 to 16 letters a-z or digits.\n"
    expect send("bo", "x".repeat(5000)) == "No: that line is too long.\n"
    expect send("bo", "  ") == ""
    expect send("bo", "join lar bo") == "bo joins. The family: ann, bo.\n"
  })
}

test "of six who join at once, five get in" with scenarios {
  with_server(() => {
    for i in 0..6 { _ = receive("p{i}") }
    replies = simulate(only: [], () => tasks.map_index(6, i => send("p{i}", "join lar p{i}")))
    expect replies.count(reply => reply == "No: that family is full.\n") == 1
    expect replies.count(reply => reply.contains("joins")) == 5
  })
}

test "a player may wait for hours, but a shutdown doesn't wait for them" with scenarios {
  with_server(() => {
    gather(["ann"])
    wait(2h)
    since = checkpoint()
    send_sigterm()
    expect since.exit_codes() == [0]
    expect checkpoint().at - since.at < 3000
    expect receive("ann") == "The server is shutting down.\n"
  })
}
