// Joining a family, talking in it, setting out and leaving.
import tasks
import server/scenarios { close, write_bytes }
import ../reader
import ./scene {
  already_set_out, everyone, gather, hands_in, join_first, not_set_out, picture_in, receive, send,
  set_out, with_server,
}

test "a family hears who comes and goes, and other families don't" with scenarios {
  with_server(() => {
    expect receive("ann").starts_with("Gibbons Across the Gap.")
    expect send("ann", "JOIN Lar Ann\r") == "ann joins. The family: ann.\n"
    _ = send("bo", "join lar bo")
    _ = send("cy", "join siamang cy")
    expect receive("ann") == "bo joins. The family: ann, bo.\n"
    close("bo")
    expect receive("ann") == "bo leaves. The family: ann.\n"
  })
}

test "of six who join at once, five get in" with scenarios {
  with_server(() => {
    for i in 0..6 { _ = receive("p{i}") }
    replies = simulate(only: [], () => tasks.map_index(6, i => send("p{i}", "join lar p{i}")))
    expect replies.count(reply => reply == "No: that family is full.\n") == 1
    expect replies.count(reply => reply.contains("joins")) == 5
  })
}

test "talk stays in the family, and can't pass for the server" with scenarios {
  with_server(() => {
    gather(["ann", "bo"])
    _ = send("cy", "join siamang cy")
    expect send("ann", " SAY  I have a 4, olé") == "<ann> I have a 4, olé\n"
    expect send("ann", "say x\rYou win!") == "No: that has a character that can't be shown.\n"
    expect receive("bo") == "<ann> I have a 4, olé\n"
    expect receive("cy") == ""
  })
}

test "a family sets out with two or more, and then nobody can join it" with scenarios {
  with_server(() => {
    expect send("ann", "start").ends_with(join_first)
    gather(["ann"])
    expect send("ann", "start") == "No: it takes 2 to 5 gibbons.\n"
    expect send("ann", "look") == not_set_out
    gather(["bo"])
    expect send("bo", "start").contains("== Round 1 of 7. Get everyone to s. ==")
    expect send("bo", "start") == "No: you've already set out.\n"
    expect send("cy", "join lar cy").ends_with(already_set_out)
  })
}

test "leaving calls the crossing off, and the rest can start again" with scenarios {
  with_server(() => {
    set_out(["ann", "bo", "cy"])
    expect send("ann", "leave") == "You've left the family.\n"
    expect receive("bo") == "ann leaves. The family: bo, cy.\nThe crossing is called off.\n"
    expect send("bo", "start").contains("bo is on a with the infant")
    expect send("ann", "look") == join_first
    expect write_bytes("bo", "quit\n", 1s).is_closed()
    expect receive("cy").ends_with("bo leaves. The family: cy.\nThe crossing is called off.\n")
  })
}

test "a member who leaves and joins again takes the last seat" with scenarios {
  with_server(() => {
    set_out(["ann", "bo"])
    _ = send("ann", "leave")
    expect send("ann", "join lar ann") == "ann joins. The family: bo, ann.\n"
    deal = send("ann", "start")
    expect reader.crowds(picture_in(deal, first: "bo")) == ["a: B*A"]
    expect deal.contains("\nbo is on a with the infant, and has 5 cards.\n")
    expect hands_in(deal) == ["2 2 3 4 4"]
  })
}
