import ./sample { bough, far_bough, far_twig, high_twig, home, trunk, two_trees }

fn new_game(size: Size) -> Game {
  Game(
    two_trees(),
    List.filled(size, Hand { cards: [1, 2, 3, 4, 4], pile: List.filled(30, Card(4)) }),
  )
}

fn Game.settle(edit self, order: [Size]) {
  for seat in order { @propose(seat, order) }
}

// The second gibbon takes a run-up, leaps the gap and hangs on the far twig.
fn Game.scout(edit self) {
  @act(1, :leap(:swing, bough, 1))
  @act(1, :leap(:swing, high_twig, 2))
  @act(1, :leap(:swing, far_twig, 3))
  @act(1, :hang(4))
}

test "nobody moves until all agree, and a new proposal starts the count again" {
  var game = new_game(3)
  expect game.agree(0, 1) fails :nothing_proposed
  game.propose(0, [0, 1, 2])
  game.agree(1, 1)
  game.agree(1, 1)
  game.propose(2, [2, 1, 0])
  game.agree(0, 2)
  expect game.act(2, :rest) fails :not_your_turn
  game.agree(1, 2)
  expect game.phase == :acting(Turn { seat: 2, waiting: [1, 0] })
  expect game.act(0, :rest) fails :not_your_turn
  expect game.propose(0, [0, 1, 2]) fails :not_planning
}

test "an order names everyone once" {
  var game = new_game(2)
  orders: List<List<Size>> = [[], [0], [0, 0], [0, 1, 1], [0, 2]]
  for order in orders { expect game.propose(0, order) fails :incomplete_order }
}

test "each swing costs its card, and adds momentum that lasts for that turn" {
  var game = new_game(2)
  game.settle([1, 0])
  game.act(1, :leap(:swing, bough, 1))
  expect game.act(1, :leap(:swing, trunk, 1)) fails :no_such_card(1)
  expect game.act(1, :hang(1)) fails :no_such_card(1)
  game.act(1, :leap(:swing, trunk, 4))
  expect game.act(1, :leap(:swing, home, 4)) fails :blocked(:too_far(21, 12))
  expect game.cards(1) == [2, 3, 4] and game.cards(0) == [1, 2, 3, 4, 4]
  game.act(1, :rest)
  game.act(0, :rest)
  game.settle([1, 0])
  expect game.act(1, :leap(:swing, home, 4)) fails :blocked(:too_far(22, 8))
}

test "a carry gains nothing from momentum, and ends it" {
  var game = new_game(2)
  game.settle([1, 0])
  game.act(1, :leap(:swing, bough, 1))
  game.act(1, :leap(:swing, trunk, 2))
  expect game.act(1, :leap(:carry, high_twig, 4)) fails :blocked(:too_far(12, 8))
  game.act(1, :leap(:carry, bough, 3))
  expect game.phase == :acting(Turn { seat: 1, waiting: [0], momentum: 0 })
}

test "a turn ends with its last card" {
  var game = new_game(2)
  game.settle([1, 0])
  for at, card in copy game.cards(1) {
    game.act(1, :leap(:swing, if at % 2 == 0 { bough } else { trunk }, card))
  }

  expect game.phase == :acting(Turn { seat: 0, waiting: [] })
}

test "a hang lasts into the next round, until the gibbon's own turn" {
  var game = new_game(2)
  game.settle([0, 1])
  game.act(0, :rest)
  game.scout()
  expect game.round == 2 and game.cards(1).size == 4
  game.settle([0, 1])
  expect game.troop.sag(far_twig) == 12
  game.act(0, :rest)
  expect game.troop.sag(far_twig) == 4
}

test "the family wins with its last gibbon, even in the last round" {
  var game = new_game(2)
  game.settle([1, 0])
  game.scout()
  game.act(0, :leap(:carry, bough, 1))
  game.act(0, :leap(:carry, high_twig, 3))
  game.act(0, :leap(:carry, far_bough, 4))
  game.act(0, :rest)
  game.settle([1, 0])
  game.act(1, :leap(:swing, far_bough, 4))
  game.act(1, :leap(:swing, home, 4))
  game.act(0, :rest)
  expect game.phase == :acting(Turn { seat: 0, waiting: [] })

  while game.round < last_round { game.act(0, :rest) }
  game.act(0, :leap(:carry, home, 2))
  expect game.phase == :won and game.troop.infant == :across
}

test "a gibbon that's across has no turn and no say in the order" {
  var game = new_game(3)
  game.settle([1, 0, 2])
  for (to, card) in [(bough, Card(1)), (high_twig, 2), (far_twig, 3), (home, 4)] {
    game.act(1, :leap(:swing, to, card))
  }

  game.act(0, :rest)
  game.act(2, :rest)
  expect game.propose(1, [0, 2]) fails :already_across
  expect game.propose(0, [0, 1, 2]) fails :incomplete_order
  expect game.agree(1, 2) fails :nothing_proposed
  game.propose(0, [0, 2])
  for number in [1, 2] { expect game.agree(1, number) fails :already_across }
  game.settle([2, 0])
  expect game.phase is :acting(_)
}

test "night falls after the last round" {
  var game = new_game(2)
  for round in 1..=7 {
    expect game.round == round and game.troop.widening == round - 1
    game.settle([0, 1])
    game.act(0, :rest)
    game.act(1, :rest)
  }

  expect game.phase == :lost
}
