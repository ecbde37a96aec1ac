import ./sample { bough, far_bough, far_twig, high_twig, home, low_twig, trunk, two_trees }

// The first gibbon has the infant.
fn troop_on(holds: [Size]) -> Troop {
  require holds.size > 0 and holds[0] != home and holds.all(hold => hold <= far_twig)

  Troop { trees: two_trees(), gibbons: holds.map(hold => Gibbon { hold }), infant: :held_by(0) }
}

test "the infant and a pull both add weight, and the branch springs back when they go" {
  var troop = troop_on([bough, bough])
  troop.set_pull(1, 4)
  expect troop.sag(high_twig) == 9
  troop.set_pull(1, 0)
  expect troop.sag(high_twig) == 5
  troop.leap(0, :carry, trunk, 9)
  expect troop.sag(high_twig) == 2
  troop.leap(1, :swing, trunk, 9)
  expect troop.sag(high_twig) == 0
}

test "a leap is judged with the takeoff bent, and the landing not yet bent" {
  var troop = troop_on([trunk, low_twig])
  expect troop.leap(1, :swing, far_twig, 14) fails :too_far(15, 14)
  troop.leap(1, :swing, far_twig, 15)
  expect troop.gibbons[1].hold == far_twig
}

test "hanging on the far side opens a leap, and hanging on the near side closes it" {
  var troop = troop_on([high_twig, far_twig, bough])
  expect troop.needed(0, far_twig) == 9
  troop.set_pull(1, 2)
  expect troop.needed(0, far_twig) == 5
  troop.set_pull(2, 3)
  expect troop.needed(0, far_twig) == 8
  troop.widen_gaps()
  expect troop.needed(0, far_twig) == 9
}

test "the infant can only be taken from an adult on the same hold" {
  var troop = troop_on([far_twig, far_twig, far_bough])
  expect troop.leap(0, :swing, home, 99) fails :holding_infant
  expect troop.leap(2, :carry, home, 99) fails :infant_elsewhere
  troop.leap(1, :carry, far_bough, 99)
  expect troop.infant == :held_by(1)
  troop.leap(2, :carry, home, 99)
  expect troop.infant == :across
  expect troop.leap(1, :carry, home, 99) fails :infant_elsewhere
  expect not troop.is_everyone_across()
}

test "a crowded branch doesn't trap anyone" {
  var troop = troop_on([bough, bough, bough, bough, bough])
  troop.leap(0, :carry, trunk, 1)
  expect troop.gibbons[0].hold == trunk
}

test "a leap has to go to another hold" {
  var troop = troop_on([trunk, trunk])
  expect troop.leap(1, :swing, trunk, 9) fails :already_there
  expect troop.leap(1, :swing, 7, 9) fails :no_such_hold
}
