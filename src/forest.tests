import ./bot
import ./troop { FamilySize }

test "a canopy is four trees in a row, and home is the last trunk" (seed: Int, size: FamilySize) {
  var rng = random.new(seed)
  Canopy { holds, home } = grow(edit rng, size)
  expect holds.size == 22
  expect holds[home].tree == 3 and holds[home].parent is none
  for near in holds {
    expect holds.all(far => far.tree <= near.tree or far.at_rest.x - near.at_rest.x >= size + 2)
  }
}

// The proof that every hold can be seen in the picture relies on this.
test "no two holds are the same distance along, in any round" (seed: Int, size: FamilySize) {
  var rng = random.new(seed)
  trees = grow(edit rng, size)
  for widening in 0..7 {
    distances = List.filled_by(22, hold => trees.position(hold, [], widening).x)
    expect Set.of(distances).size == 22
  }
}

test "sensible play usually wins but not always, and hanging matters" {
  set_time_limit(120s)
  size = each(2..=5)
  seeds = List.filled_by(20, seed => seed)
  wins = seeds.count(seed => bot.wins(seed, size))
  wins_without_hanging = seeds.count(seed => bot.wins(seed, size, may_hang: false))
  expect 10 <= wins < 20
  expect wins_without_hanging < wins
}
