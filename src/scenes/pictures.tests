// The pictures that players are sent.
import server/scenarios
import ../reader
import ./scene {
  everyone, look_after, picture_in, receive, rest_for_a_round, send, set_out, with_seed,
  with_server,
}

const four: List<Str> = ["ann", "bo", "cy", "di"]

test "a family that has just set out is drawn in one row" with scenarios {
  with_server(() => {
    expect picture_in(look_after(four, "ann bo cy di", [])).lines() == [
      `       d                       o\         /r`,
      `      /      h\         /k       --n   q--       v\`,
      `  b--c         --g   j--            \ /            --u`,
      ` /                \ /           m----l----p           \`,
      `a             f----e----i            |            t----s`,
      `A*BCD              |                 |                 |`,
    ]
  })
}

test "a gibbon isn't hidden by the next hold" with scenarios {
  with_server(() => {
    board = look_after(four, "ann bo cy di", [
      ("ann", "carry b 1\nrest"),
      ("bo", "swing b 2\nrest"),
      ("cy", "swing b 1\nrest"),
      ("di", "swing b 1\nswing c 2"),
    ])
    expect reader.crowds(picture_in(board)) == ["b: A*BC", "c: D"]
    expect reader.holds(picture_in(board)) == "abcdefghijklmnopqrstuv"
    expect board.contains("cy is on b (down 9)") and board.contains("di is on c (down 11)")
  })
}

test "the infant isn't hidden by the next hold" with scenarios {
  with_server(() => {
    board = look_after(four, "cy ann bo di", [
      ("cy", "carry b 1\nrest"),
      ("ann", "swing b 1\nrest"),
      ("bo", "swing b 2\nrest"),
      ("di", "swing b 1\nswing c 2"),
    ])
    expect reader.crowds(picture_in(board)) == ["b: ABC*", "c: D"]
  })
}

test "a gibbon isn't drawn right under the next hold" with scenarios {
  with_server(() => {
    board = look_after(four, "ann bo cy di", [
      ("ann", "carry b 1\nrest"),
      ("bo", "swing b 2\nrest"),
      ("cy", "swing b 1"),
    ])
    expect reader.crowds(picture_in(board)) == ["a: D", "b: A*BC"]
  })
}

test "a row isn't drawn right under another hold's gibbon" with scenarios {
  with_server(() => {
    board = look_after(["ann", "bo", "cy"], "ann bo cy", [("ann", "rest"), ("bo", "swing b 3")])
    expect picture_in(board).lines()[3..].map(line => line.first_bytes(6).trim_end())
      == [`  b--c`, `a-B`, `A`, `*`, `C`]
  })
}

test "two friends with one initial have different marks" with scenarios {
  with_server(() => {
    set_out(["ann", "amy"])
    board = send("ann", "look")
    expect picture_in(board).contains("\nA*M ")
    expect reader.crowds(picture_in(board)) == ["a: A*M"]
    expect board.contains("\nann is on a with the infant, and has 5 cards.\n")
    expect board.contains("\namy (M) is on a, and has 5 cards.\n")
  })
}

test "a new mark is a free letter of the name, or else of the alphabet" with scenarios {
  with_server(() => {
    set_out(["ann", "amy", "mo", "a", "am"])
    board = send("ann", "look")
    expect reader.crowds(picture_in(board)) == ["a: A*YMBC"]
    expect board.lines().filter_map(line => {
      (label, rest) = line.cut_text(" is on a")
      if rest is none { none } else { "{label}" }
    }) == ["ann", "amy (Y)", "mo", "a (B)", "am (C)"]
  })
}

test "a late round's picture fits 80 columns, and the early ones are at full size" with scenarios {
  with_seed(5, () => {
    set_out(everyone)
    var pictures = List<Text>()
    for _ in 1..=7 {
      _ = receive("ann")
      pictures.push(picture_in(send("ann", "look")))
      _ = rest_for_a_round(everyone)
    }

    expect pictures[..5].map(drawn => reader.width(drawn)) == [66, 69, 72, 75, 78]
    expect pictures[4].lines() == [
      `                   h             k                        r`,
      `                    \           /            o\          /            v`,
      `     c               g--f   i--j               --n   p--q              \`,
      `    /                    \ /                      \ /                   u--t`,
      `  /b---d                  e                   m----l                        \`,
      `a-                        |                        |                         s`,
      `A*BCDE                    |                        |                         |`,
    ]
    for drawn in pictures {
      expect reader.width(drawn) <= 80
      expect reader.left_to_right(drawn) == reader.left_to_right(pictures[0])
      expect reader.holds(drawn).size == 22 and reader.crowds(drawn) == ["a: A*BCDE"]
    }
  })
}
