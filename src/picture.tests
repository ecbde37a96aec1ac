import ./game
import ./sample { far_twig, two_trees }
import ./troop { Pull }

test "a branch is drawn bent under a hanging gibbon" {
  var family = Troop(two_trees(), 2)
  family.leap(1, :swing, far_twig, 99)
  family.set_pull(1, 2)
  expect draw(family, ["ann", "bo"]).lines() == [
    `      c`,
    `    //`,
    `  /b-`,
    `a-   \d             -e`,
    `A*                f/ |`,
    `|               //   |`,
    `|              g     |`,
    `|              B     |`,
  ]
}

test "every hold can be seen, however the family piles up" (seed: Int, places: [(u8, Pull); 4]) {
  var family = copy game.deal(seed, 5).family
  for at, (hold, pull) in places {
    if hold % 22 != 0 { family.leap(at + 1, :swing, hold % 22, 999) }
    family.set_pull(at + 1, pull)
  }

  drawn = draw(family, ["ann", "bo", "cy", "di", "ed"])
  expect "abcdefghijklmnopqrstuv".bytes.all(letter => drawn.bytes.has(letter))
  expect drawn.lines().size <= max_rows + 2
}

test "a twig that sags to the height of a lower tier doesn't hide it" {
  var family = copy game.deal(0, 5).family
  family.leap(1, :swing, each(5..=7), 999)
  family.set_pull(1, 1)
  drawn = draw(family, ["ann", "bo", "cy", "di", "ed"])
  expect "fgh".bytes.all(letter => drawn.bytes.has(letter))
}
