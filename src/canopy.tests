import ./sample { bough, far_twig, high_twig, low_twig, trunk, two_trees }

fn sags(hanging: [(Size, u8)]) -> List<Int> {
  weights = hanging.map(((hold, amount)) => Weight { hold, amount })
  List.filled_by(7, hold => two_trees().sag(hold, weights))
}

test "a trunk doesn't bend" { expect sags([(trunk, 9)]) == [0, 0, 0, 0, 0, 0, 0] }

test "weight on a bough lowers everything that grows from it" {
  expect sags([(bough, 2)]) == [0, 2, 2, 2, 0, 0, 0]
}

test "weight on a twig bends the bough too, and so lowers the other twig" {
  expect sags([(high_twig, 2)]) == [0, 2, 4, 2, 0, 0, 0]
}

test "weights add up, and leave other trees alone" {
  expect sags([(high_twig, 2), (low_twig, 3), (far_twig, 1)]) == [0, 5, 7, 8, 0, 1, 2]
}

test "widening moves only the trees beyond a gap" {
  expect two_trees().position(high_twig, [], 3) == Point { x: 6, y: 6 }
  expect two_trees().position(far_twig, [], 3) == Point { x: 18, y: 2 }
}

test "a climb adds to a leap, and a drop saves up to half of it" {
  from = Point { x: 0, y: 0 }
  x = each(9, -9)
  expect [3, 0, -3, -4, -50].map(y => reach_needed(from, Point { x, y })) == [12, 9, 6, 5, 5]
}
