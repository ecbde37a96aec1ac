// A family that plays at random, and so gets into places that the bot never would.
import random
import ./forecast { Step }
import ./game { Action, Game }
import ./playthrough { Happening }
import ./troop { FamilySize, Style }

pub fn allowed_leaps(state: Game, seat: Size) -> List<Action> {
  var leaps = List<Action>()
  for to in 0..state.troop.trees.holds.size {
    for style in Style.all {
      for card in state.cards(seat) { leaps.push(:leap(style, to, card)) }
    }
  }

  leaps.filter(leap => state.refusal(seat, leap) is none)
}

// Half of the leaps go as far forward as they can, so that gibbons get over the gaps.
fn choose_action(edit rng: random.Rng, state: Game, seat: Size) -> Action {
  var leaps = allowed_leaps(state, seat)
  rng.shuffle(edit leaps)
  cards = state.cards(seat)
  match rng.below(10) {
    0 => :rest
    1 => :hang(cards[rng.below(cards.size)])
    2..=5 => leaps[0]
    else => leaps.max_by(leap => if leap is :leap(_, to, _) {
      state.troop.position(to).x
    } else {
      0
    }) else panic("nobody is trapped")
  }
}

pub fn play(seed: Int, size: FamilySize) -> List<Happening> {
  var rng = random.stream(seed, 1)
  playthrough.play(game.deal(seed, size), state => {
    if state.phase is :acting(turn) {
      return [:move(Step { seat: turn.seat, action: choose_action(edit rng, state, turn.seat) })]
    }

    var order = state.seats_not_across()
    rng.shuffle(edit order)
    [:order(order)]
  })
}

// Each point in one random game at which a gibbon is to act, with that gibbon's seat.
pub fn turns(seed: Int, size: FamilySize) -> List<(Game, Size)> {
  play(seed, size).filter_map(happening => (happening.before, try happening.played()?.seat))
}
