// A family that plays sensibly, looking one turn ahead. It measures how hard the game is.
import ./forecast { Step }
import ./game { Action, Game }
import ./playthrough { Choice, Happening }
import ./troop { Style }

data Line { state: Game, actions: List<Action> }

// Whoever is hanging goes last, and the infant's holder just before them.
fn choose_order(state: Game) -> List<Size> {
  state.seats_not_across().sorted_by(seat => {
    gibbon = state.troop.gibbons[seat]
    (gibbon.pull > 0, state.troop.infant == :held_by(seat), -state.troop.position(gibbon.hold).x)
  })
}

// Higher is better: trees crossed, then an easy next leap, then cards in hand.
fn score(state: Game) -> Int {
  troop = state.troop
  holds = troop.trees.holds
  last_tree = holds[troop.trees.home].tree
  rear = troop.gibbons.map(gibbon => holds[gibbon.hold].tree).min() else panic("no gibbons")
  var total = 0
  for seat, gibbon in troop.gibbons {
    tree = holds[gibbon.hold].tree
    var next_leap = troop.needed(seat, troop.trees.home)
    for to, hold in holds {
      if hold.tree == tree + 1 { next_leap = min(next_leap, troop.needed(seat, to)) }
    }

    importance = if troop.infant == :held_by(seat) { 4 } else if tree == rear { 2 } else { 1 }
    total += 400 * min(tree, rear + 1) - 3 * importance * max(next_leap, 5)
    total += 2 * state.cards(seat).size + state.cards(seat).sum(card => Int(card))
    if troop.is_across(seat) {
      total += if rear == last_tree { 400 } else { -400 }
    }
  }

  total
}

// Each leap is only tried with the lowest card that makes it.
fn choices(state: Game, seat: Size, may_hang: Bool) -> List<Action> {
  var actions: List<Action> = [:rest]
  for card in state.cards(seat) {
    if may_hang { actions.push_unique(:hang(card)) }
  }

  holds = state.troop.trees.holds
  tree = holds[state.troop.gibbons[seat].hold].tree
  for to, hold in holds {
    if hold.tree != tree and hold.tree != tree + 1 { continue }
    for style in Style.all {
      lowest =
        state.cards(seat).first_where(card => state.refusal(seat, :leap(style, to, card)) is none)
      if lowest is some(card) { actions.push(:leap(style, to, card)) }
    }
  }

  actions
}

fn choose_turn(state: Game, seat: Size, may_hang: Bool) -> List<Action> {
  var open: List<Line> = [Line { state, actions: [] }], seen = Set<Text>()
  var best = List<Action>(), best_score = Int.min_value()
  while open.pop() is some(line) {
    for action in choices(line.state, seat, may_hang) {
      var next = copy line
      next.state.act(seat, action)
      next.actions.push(action)
      if next.state.phase is :acting(turn)
          and turn.seat == seat
          and next.state.round == state.round {
        troop = next.state.troop
        key = "{troop.gibbons[seat].hold} {troop.infant} {turn.momentum} {next.state.cards(seat).map(card => Int(card))}"
        if seen.add(key) { open.push(next) }
      } else {
        value = score(next.state)
        if value > best_score {
          best = next.actions
          best_score = value
        }
      }
    }
  }

  best
}

pub fn play(seed: Int, size: Int, may_hang: Bool = true) -> List<Happening> {
  playthrough.play(game.deal(seed, size), state => {
    :acting(turn) = state.phase else return [:order(choose_order(state))]
    seat = turn.seat
    choose_turn(state, seat, may_hang).map(action => Choice.move(Step { seat, action }))
  })
}

pub fn wins(seed: Int, size: Int, may_hang: Bool = true) -> Bool {
  playthrough.ending(play(seed, size, may_hang)).phase is :won
}
