// Scenes about the server as a whole: its help, bad lines and shutting down. Each other topic has a
// file in scenes/.
import server/scenarios { checkpoint, send_sigterm, wait, write_bytes }
import ./scenes/scene { bad_command, gather, receive, send, set_out, with_server }

test "help and rules need no family, and fit a terminal" with scenarios {
  with_server(() => {
    text = send("ann", "help\nrules")
    expect text.contains("swing HOLD CARD") and text.contains("Reaches 4 + card + momentum")
    expect text.contains("amy (M) is on a")
    for words in ["try NAME MOVE", "untry all", "\nshare ", "\nPLANS "] {
      expect text.contains(words)
    }

    for line in text.lines() { expect line.size <= 80 }
  })
}

test "help and rules explain adopt" with scenarios {
  with_server(() => {
    expect send("ann", "help").contains("\nadopt NAME ")
    expect send("ann", "rules").contains("\nADOPT ")
  })
}

test "a refused line changes nothing, and the player can carry on" with scenarios {
  with_server(() => {
    gather(["ann"])
    _ = receive("bo")
    expect send("ann", "join other ann") == "No: you're already in a family.\n"
    expect send("bo", "join lar ann") == "No: that family already has a gibbon called ann.\n"
    expect send("bo", "join lar b:o") == "No: a name is 1 to 16 letters a-z or digits.\n"
    expect send("bo", "x".repeat(5000)) == "No: that line is too long.\n"
    expect send("bo", "  ") == ""
    expect send("bo", "join lar bo") == "bo joins. The family: ann, bo.\n"
  })
}

test "a line may have 1,024 bytes, and a longer one is refused once, as a whole" with scenarios {
  ending = each("", "\r")
  with_server(() => {
    set_out(["ann", "bo"])
    speech = "o".repeat(1020)
    expect send("ann", "say {speech}{ending}") == "<ann> {speech}\n"
    expect receive("bo") == "<ann> {speech}\n"
    for line in ["say {speech}o", "{"x".repeat(1024)}leave"] {
      expect send("ann", "{line}{ending}") == "No: that line is too long.\n"
    }

    expect receive("bo") == ""
  })
}

test "say needs some text, in UTF-8" with scenarios {
  with_server(() => {
    set_out(["ann", "bo"])
    reply = write_bytes("ann", concat(["say ", [0xFF], "\n"]), 1s)
    expect reply.bytes().utf8_lossy() == "No: that isn't UTF-8 text.\n"
    expect send("ann", "say") == bad_command
    expect receive("bo") == ""
  })
}

test "a line that's never finished doesn't hold a connection open" with scenarios {
  with_server(() => {
    gather(["ann"])
    expect write_bytes("ann", "sta", 2m).is_closed()
  })
}

test "a player may wait for hours, but a shutdown doesn't wait for them" with scenarios {
  with_server(() => {
    gather(["ann"])
    wait(2h)
    since = checkpoint()
    send_sigterm()
    expect since.exit_codes() == [0]
    expect checkpoint().at - since.at < 3000
    expect receive("ann") == "The server is shutting down.\n"
  })
}
