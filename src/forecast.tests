import ./hand { Hand }
import ./sample { bough, far_twig, high_twig, home, trunk, two_trees }

// Each gibbon holds 1 2 3 4 4.
fn new_game(size: Size) -> Game {
  Game(two_trees(), List.filled(size, Hand { cards: [1, 2, 3, 4, 4], pile: [1, 1, 1] }))
}

fn Forecast.add(edit self, seat: Size, action: Action) { self = @after(Step { seat, action }) }

test "with no order agreed, anyone who has yet to move may go next, whatever is proposed" {
  var state = new_game(3)
  state.propose(0, [0, 1, 2])
  var ahead = Forecast(state, 0)
  expect ahead.stage == :open([0, 1, 2])
  ahead.add(1, :leap(:swing, bough, 1))
  expect ahead.add(2, :rest) fails :not_your_turn
  ahead.add(1, :rest)
  expect ahead.stage == :open([0, 2])
  expect ahead.add(1, :rest) fails :not_your_turn
  ahead.add(2, :rest)
  expect ahead.stage == :acting(Turn { seat: 0, waiting: [] })
}

test "an agreed order binds its own round, and not the next" {
  var state = new_game(3)
  for seat in 0..3 { state.propose(seat, [2, 1, 0]) }
  var ahead = Forecast(state, 0)
  for seat in reverse 0..3 {
    expect ahead.add((seat + 2) % 3, :rest) fails :not_your_turn
    ahead.add(seat, :rest)
  }

  ahead.add(1, :rest)
  expect ahead.round == 2 and ahead.troop.widening == 1 and ahead.stage == :open([0, 2])
}

test "a hang ends with its gibbon's first step, or as soon as nobody else may go" {
  var ahead = Forecast(new_game(3), 0)
  for seat in 0..3 { ahead.add(seat, :hang(1)) }
  expect ahead.troop.gibbons.map(gibbon => gibbon.pull) == [1, 1, 1]
  ahead.add(1, :rest)
  expect ahead.troop.gibbons.map(gibbon => gibbon.pull) == [1, 0, 1]
  ahead.add(2, :rest)
  expect ahead.troop.gibbons.map(gibbon => gibbon.pull) == [0, 0, 0]
}

test "another's cards may be any numbers, but their turn ends with the last" {
  var ahead = Forecast(new_game(2), 0)
  for at in 0..5 {
    ahead.add(1, :leap(:swing, if at % 2 == 0 { bough } else { trunk }, 1))
  }

  expect ahead.card_counts() == [5, 0]
  expect ahead.add(1, :hang(1)) fails :not_your_turn
  ahead.add(0, :rest)
  expect ahead.card_counts() == [5, 3]
}

test "my step spends a seen card if it can, and the cards that I draw are unseen" {
  var ahead = Forecast(new_game(2), 0)
  ahead.add(0, :leap(:carry, bough, 1))
  expect ahead.add(0, :hang(1)) fails :no_such_card(1)
  ahead.add(0, :rest)
  ahead.add(1, :rest)
  ahead.add(0, :leap(:carry, trunk, 2))
  expect ahead.playable(0) == [1, 2, 3, 4]
  ahead.add(0, :leap(:carry, bough, 2))
  expect ahead.playable(0) == [3, 4, 4]
}

test "a gibbon that's across has no more turns, and the last one left needs no order" {
  var ahead = Forecast(new_game(2), 0)
  for to in [bough, high_twig, far_twig, home] { ahead.add(1, :leap(:swing, to, 4)) }
  for round in 1..=7 {
    expect ahead.round == round and ahead.stage == :acting(Turn { seat: 0, waiting: [] })
    expect ahead.add(1, :rest) fails :not_your_turn
    ahead.add(0, :rest)
  }

  expect ahead.stage == :lost
  expect ahead.add(0, :rest) fails :not_your_turn
}
