// Scenes about the server as a whole: README.md's example, help, bad lines and shutting down. Each
// other topic has a file in scenes/.
import server/scenarios { checkpoint, send_sigterm, wait, write_bytes }
import ./scenes/scene {
  bad_command, gather, opening, picture_in, receive, send, set_out, try_steps, with_server,
}

test "the example in README.md runs as shown" with scenarios {
  with_server(() => {
    gather(["ann", "bo"])
    _ = send("bo", "start")
    expect send("ann", "from a").contains("f needs 12")
    expect try_steps("ann", opening[..3]).lines() == [
      "Step 3: bo hangs with a 4. (f dips 4)",
      "Next: ann.",
      "Momentum 0. In reach:",
      "  b needs 0: carry with 1+",
      "  f needs 6: carry with 3+",
      "Too far:",
      "  c needs 9, d needs 15, e needs 17, g needs 19, h needs 17",
    ]

    _ = send("bo", "order bo ann")
    _ = send("ann", "agree")
    _ = send("bo", "swing b 2\nswing f 2")
    _ = receive("ann")
    for reply in [send("bo", "hang 4"), receive("ann"), send("ann", "look")] {
      expect picture_in(reply).lines() == [
        `       d                   o\         /r`,
        `      /    h\         /k     --n   q--     v\`,
        `  b--c       --g   j--          \ /          --u`,
        ` /              \ /         m----l----p         \`,
        `a                e----i          |          t----s`,
        `A*             //|               |               |`,
        `|            //  |               |               |`,
        `|           f    |               |               |`,
        `|           B    |               |               |`,
      ]
    }

    expect send("ann", "carry f 3").starts_with("ann carries the infant to f with a 3.")
  })
}

test "help and rules need no family, and fit a terminal" with scenarios {
  with_server(() => {
    text = send("ann", "help\nrules")
    expect text.contains("swing HOLD CARD") and text.contains("Reaches 4 + card + momentum")
    expect text.contains("amy (M) is on a")
    for words in ["try NAME MOVE", "untry all", "\nshare ", "\nPLANS "] {
      expect text.contains(words)
    }

    for line in text.lines() { expect line.size <= 80 }
  })
}

test "help and rules explain adopt" with scenarios {
  with_server(() => {
    expect send("ann", "help").contains("\nadopt NAME ")
    expect send("ann", "rules").contains("\nADOPT ")
  })
}

test "a refused line changes nothing, and the player can carry on" with scenarios {
  with_server(() => {
    gather(["ann"])
    _ = receive("bo")
    expect send("ann", "join other ann") == "No: you're already in a family.\n"
    expect send("bo", "join lar ann") == "No: that family already has a gibbon called ann.\n"
    expect send("bo", "join lar b:o") == "No: a name is 1 to 16 letters a-z or digits.\n"
    expect send("bo", "x".repeat(5000)) == "No: that line is too long.\n"
    expect send("bo", "  ") == ""
    expect send("bo", "join lar bo") == "bo joins. The family: ann, bo.\n"
  })
}

test "a line may have 1,024 bytes, and a longer one is refused once, as a whole" with scenarios {
  ending = each("", "\r")
  with_server(() => {
    set_out(["ann", "bo"])
    speech = "o".repeat(1020)
    expect send("ann", "say {speech}{ending}") == "<ann> {speech}\n"
    expect receive("bo") == "<ann> {speech}\n"
    for line in ["say {speech}o", "{"x".repeat(1024)}leave"] {
      expect send("ann", "{line}{ending}") == "No: that line is too long.\n"
    }

    expect receive("bo") == ""
  })
}

test "say needs some text, in UTF-8" with scenarios {
  with_server(() => {
    set_out(["ann", "bo"])
    reply = write_bytes("ann", concat(["say ", [0xFF], "\n"]), 1s)
    expect reply.bytes().utf8_lossy() == "No: that isn't UTF-8 text.\n"
    expect send("ann", "say") == bad_command
    expect receive("bo") == ""
  })
}

test "a line that's never finished doesn't hold a connection open" with scenarios {
  with_server(() => {
    gather(["ann"])
    expect write_bytes("ann", "sta", 2m).is_closed()
  })
}

test "a player may wait for hours, but a shutdown doesn't wait for them" with scenarios {
  with_server(() => {
    gather(["ann"])
    wait(2h)
    since = checkpoint()
    send_sigterm()
    expect since.exit_codes() == [0]
    expect checkpoint().at - since.at < 3000
    expect receive("ann") == "The server is shutting down.\n"
  })
}
