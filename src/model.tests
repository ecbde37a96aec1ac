// A plain model of the rules as players are told them, which calls nothing of the game's. Random
// moves, most of them bad, are played on both.
import random
import ./canopy { Hold }
import ./forecast { Forecast, Step }
import ./game { Action, Game }
import ./hand { Card }
import ./troop { FamilySize, Troop }
import ./wander

data Ape { hold: Int = 0, pull: Int = 0, has_infant: Bool }
data Model { holds: List<Hold>, home: Int, apes: List<Ape>, round: Int = 1, swings: Int = 0 }

// The branches that lead from a hold back to its trunk.
fn Model.path(self, hold: Int) -> List<Int> {
  var path = List<Int>(), at = hold
  while @holds[at].parent is some(parent) {
    path.push(at)
    at = parent
  }

  path
}

fn Model.place(self, hold: Int) -> (Int, Int) {
  var y = @holds[hold].at_rest.y
  for branch in @path(hold) {
    for ape in @apes {
      if @path(ape.hold).has(branch) {
        y -= 2 + ape.pull + if ape.has_infant { 1 } else { 0 }
      }
    }
  }

  (@holds[hold].at_rest.x + @holds[hold].tree * (@round - 1), y)
}

fn Model.reaches(self, from: Int, to: Int, reach: Int) -> Bool {
  if @holds[from].parent == to or @holds[to].parent == from { return true }
  (x, y) = @place(from)
  (to_x, to_y) = @place(to)
  across = (to_x - x).abs()
  from != to and across + to_y - y <= reach and across <= 2 * reach
}

// Returns false if the rules forbid the action.
fn Model.act(edit self, seat: Int, action: Action) -> Bool {
  from = @apes[seat].hold
  match action {
    :leap(:swing, to, card) => {
      if @apes[seat].has_infant or not @reaches(from, to, 4 + Int(card) + 2 * @swings) {
        return false
      }

      @apes[seat].hold = to
      @swings += 1
    }
    :leap(:carry, to, card) => {
      holder = @apes.find_where(ape => ape.has_infant and ape.hold == from) else return false
      if not @reaches(from, to, 4 + Int(card)) { return false }
      @apes[holder].has_infant = false
      @apes[seat] = Ape { hold: to, has_infant: to != @home }
      @swings = 0
    }
    :hang(card) => @apes[seat].pull = card
    :rest => {}
  }

  true
}

// Leaps lean forward, so that gibbons get over the gaps.
fn random_action(edit rng: random.Rng, model: Model, seat: Int, cards: [Card]) -> Action {
  card = cards[rng.below(cards.size)]
  x = model.holds[model.apes[seat].hold].at_rest.x - rng.below(6)
  ahead = List
    .filled_by(model.holds.size, hold => hold)
    .filter(hold => x <= model.holds[hold].at_rest.x <= x + 20)
  to = ahead[rng.below(ahead.size)]
  match rng.below(100) {
    0 => :rest
    1 => :hang(card)
    2..=50 => :leap(:swing, to, card)
    else => :leap(:carry, to, card)
  }
}

fn expect_same(troop: Troop, model: Model) {
  for hold in 0..model.holds.size {
    point = troop.position(hold)
    expect (point.x, point.y) == model.place(hold)
  }

  for seat, ape in model.apes {
    expect troop.gibbons[seat].hold == ape.hold
    expect (troop.infant == :held_by(seat)) == ape.has_infant
  }
}

fn play_turn(edit rng: random.Rng, edit state: Game, edit model: Model, seat: Int) {
  model.apes[seat].pull = 0
  model.swings = 0
  var cards = copy state.cards(seat)
  while not cards.is_empty() and model.apes[seat].hold != model.home {
    expect_same(state.troop, model)
    var action = random_action(edit rng, model, seat, cards)
    while not model.act(seat, action) {
      expect state.act(seat, action) fails :blocked(_)
      action = random_action(edit rng, model, seat, cards)
    }

    state.act(seat, action)
    :leap(_, _, card) = action else return
    _ = cards.remove(cards.find(card) else panic("it came from the hand"))
  }
}

test "a game agrees with the model" (seed: Int, size: FamilySize) {
  set_time_limit(120s)
  var state = game.deal(seed, size), rng = random.stream(seed, 1)
  var model = Model {
    holds: state.troop.trees.holds,
    home: state.troop.trees.home,
    apes: List.filled_by(size, seat => Ape { has_infant: seat == 0 }),
  }

  for round in 1..=7 {
    model.round = round
    var order = List<Size>()
    for seat, ape in model.apes {
      if ape.hold != model.home { order.push(seat) }
    }

    rng.shuffle(edit order)
    if order.size > 1 {
      for seat in order { state.propose(seat, order) }
    }

    for seat in order { play_turn(edit rng, edit state, edit model, seat) }
  }

  is_won = model.apes.all(ape => ape.hold == model.home)
  expect state.phase == if is_won { :won } else { :lost }
}

const unseen = 0

// A plan, from the words of its rules. `to_go` lists those whose turns in this round aren't over,
// and `mover` is the one whose turn has begun.
data PlanModel {
  world: Model,
  hands: List<List<Int>>,
  to_go: List<Int>,
  is_bound: Bool,
  mover: Int?,
}

fn PlanModel.may_move(self) -> List<Int> {
  if @mover is some(seat) { [seat] } else if @is_bound { @to_go.first_items(1) } else { @to_go }
}

fn PlanModel.begin(edit self, seat: Int) {
  if @mover == seat { return }
  @mover = seat
  @world.apes[seat].pull = 0
  @world.swings = 0
}

// Returns none if the step is illegal.
fn PlanModel.after(take self, seat: Int, action: Action) -> PlanModel? {
  if not @may_move().has(seat) { return none }
  @begin(seat)
  if action is :leap(_, _, card) | :hang(card) {
    at = try (@hands[seat].find(Int(card)) else @hands[seat].find(unseen))
    _ = @hands[seat].remove(at)
  }

  if not @world.act(seat, action) { return none }
  is_across = @world.apes[seat].hold == @world.home
  if action is :leap(_, _, _) and not is_across and not @hands[seat].is_empty() { return self }

  @mover = none
  @to_go.retain(other => other != seat)
  not_across = List
    .filled_by(@hands.size, other => other)
    .filter(other => @world.apes[other].hold != @world.home)
  if @to_go.is_empty() and not not_across.is_empty() and @world.round < 7 {
    @world.round += 1
    @to_go = not_across
    @is_bound = false
    for edit cards in @hands { cards = (cards + [unseen, unseen, unseen]).first_items(5) }
  }

  if @may_move() is [only] { @begin(only) }
  self
}

fn plan_model(state: Game, viewer: Size) -> PlanModel {
  troop = state.troop
  apes = List.filled_by(troop.gibbons.size, seat => Ape {
    hold: troop.gibbons[seat].hold,
    pull: troop.gibbons[seat].pull,
    has_infant: troop.infant == :held_by(seat),
  })

  hands = List.filled_by(apes.size, seat => {
    state.cards(seat).map(card => if seat == viewer { Int(card) } else { unseen })
  })

  var world = Model { holds: troop.trees.holds, home: troop.trees.home, apes, round: state.round }
  :acting(turn) = state.phase else {
    to_go = state.seats_not_across().map(seat => Int(seat))
    return PlanModel { world, hands, to_go, is_bound: false, mover: none }
  }

  world.swings = turn.momentum / 2
  to_go = ([turn.seat] + turn.waiting).map(seat => Int(seat))
  PlanModel { world, hands, to_go, is_bound: true, mover: turn.seat }
}

test "a plan agrees with the model" (seed: Int, size: FamilySize, is_from_the_deal: Bool) {
  set_time_limit(120s)
  var rng = random.stream(seed, 2)
  turns = wander.turns(seed, size)
  state = if is_from_the_deal { game.deal(seed, size) } else { turns[rng.below(turns.size)].0 }
  viewer = rng.below(size)
  var ahead = Forecast(state, viewer), model = plan_model(state, viewer)
  while not model.to_go.is_empty() {
    movers = model.may_move()
    expect movers == match ahead.stage {
      :open(seats) => seats.map(seat => Int(seat))
      :acting(turn) => [Int(turn.seat)]
      :won | :lost => []
    }

    seat = if rng.below(4) == 0 { rng.below(size) } else { movers[rng.below(movers.size)] }
    action = random_action(edit rng, model.world, seat, [1, 2, 3, 4])
    model = model.after(seat, action) else {
      expect ahead.after(Step { seat, action }) fails _
      continue
    }

    ahead = ahead.after(Step { seat, action })
    expect_same(ahead.troop, model.world)
    expect ahead.card_counts() == model.hands.map(cards => Size(cards.size))
  }

  is_won = model.world.apes.all(ape => ape.hold == model.world.home)
  expect ahead.stage == if is_won { :won } else { :lost }
}
