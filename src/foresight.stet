// Proves that a plan comes true. Nothing calls this code.
//
// A forecast foresees the crossing that it's made from. It still does after any vote, and after any
// step that's taken in both, so that holds for a plan of any length.
part of forecast

import ./game { Phase }

spec fn same_seats(some_seats: [Size], others: [Size]) -> Bool {
  every seat: Size { some_seats.has(seat) == others.has(seat) }
}

// Whether every gibbon, branch and the infant are really as the forecast shows, and the same turns
// are to come. While its order is open, it can't know whose turn has begun, and ended a hang.
spec fn foresees(ahead: Forecast, state: Game) -> Bool {
  ahead.round == state.round
    and ahead.hands.size == state.troop.gibbons.size
    and (every seat, held in ahead.hands { held.seen.size + held.unseen == state.cards(seat).size })
    and match ahead.stage {
      :open(seats) => not ahead.is_order_agreed
        and if state.phase is :acting(real) {
          real.momentum == 0
            and same_seats(seats, [real.seat] + real.waiting)
            and ahead.troop.widening == state.troop.widening
            and rulebook.nobody_has_moved(ahead.troop, state.troop, state.phase)
        } else {
          state.phase is :planning(_)
            and ahead.troop == state.troop
            and rulebook.is_whole_order(state.troop, seats)
        }
      :acting(turn) => ahead.troop == state.troop
        and state.phase is :acting(real)
        and is_same_turn(turn, real, ahead.is_order_agreed)
      :won => ahead.troop == state.troop and state.phase is :won
      :lost => ahead.troop == state.troop and state.phase is :lost
    }
}

spec fn is_same_turn(turn: Turn, real: Turn, is_order_agreed: Bool) -> Bool {
  turn.seat == real.seat
    and turn.momentum == real.momentum
    and same_seats(turn.waiting, real.waiting)
    and if is_order_agreed { turn.waiting == real.waiting }
}

pub proof fn a_plan_starts_from_the_crossing(state: Game, viewer: Size) {
  claim if Forecast(state, viewer) returns ahead { foresees(ahead, state) }
}

fn after_vote(take state: Game, seat: Size, order: [Size]) -> Game {
  state.propose(seat, order)
  state
}

pub proof fn a_plan_holds_for_any_order(ahead: Forecast, state: Game, seat: Size, order: [Size]) {
  require foresees(ahead, state)
  claim if after_vote(state, seat, order) returns voted { foresees(ahead, voted) }
}

// When the step's gibbon really has the turn and the card, its move is accepted, and leaves
// everything as the plan showed.
pub proof fn a_step_comes_true(ahead: Forecast, state: Game, step: Step) {
  require foresees(ahead, state) and state.turn_of(step.seat) is not none
  require if step.action is :leap(_, _, card) | :hang(card) { state.cards(step.seat).has(card) }
  claim if ahead.after(step) returns _ { state.refusal(step.seat, step.action) is none }
  claim if ahead.after(step) returns planned
      and game.after_action(state, step.seat, step.action) returns played {
    foresees(planned, played)
  }

  if begun(ahead, step.seat) returns ready {
    beginning_catches_up(ahead, state, step.seat)
    if ahead.after(step) returns planned {
      prove ready.after(step) returns again and again == planned
      steps_match(ready, state, step)
    }
  }
}

// A move that the real game accepts can be planned, unless the plan has no such card for it.
pub proof fn a_real_move_can_be_planned(ahead: Forecast, state: Game, step: Step) {
  require foresees(ahead, state) and state.refusal(step.seat, step.action) is none
  require if step.action is :leap(_, _, card) | :hang(card) {
    ahead.hands[step.seat].unseen > 0 or ahead.hands[step.seat].seen.has(card)
  }

  claim if is_accepted(ahead, step) returns answer { answer }
}

fn is_accepted(ahead: Forecast, step: Step) -> Bool {
  _ = ahead.after(step) catch _ { return false }
  true
}

// The rest of this file is steps towards those proofs.

fn begun(take ahead: Forecast, seat: Size) -> Forecast {
  _ = ahead.begin(seat)
  ahead
}

proof fn beginning_catches_up(ahead: Forecast, state: Game, seat: Size) {
  require foresees(ahead, state) and state.turn_of(seat) is not none
  claim if begun(ahead, seat) returns ready { ready.stage is :acting(_) and foresees(ready, state) }
}

spec fn count_after_draw(count: Int) -> Int {
  if count < 5 { min(count + 3, 5) } else { count }
}

// How many cards a gibbon holds after a step, and after the draw if that ended the round.
spec fn count_after(count: Int, seat: Int, step: Step, is_new_round: Bool) -> Int {
  left = if seat == step.seat and step.action is not :rest { count - 1 } else { count }
  if is_new_round { count_after_draw(left) } else { left }
}

spec fn count_of(ahead: Forecast, seat: Int) -> Int {
  held = ahead.hands.get(seat) else return 0
  held.seen.size + held.unseen
}

spec fn has_passed_to(ahead: Forecast, waiting: [Size]) -> Bool {
  if ahead.is_order_agreed or waiting.size == 1 {
    ahead.stage is :acting(next) and rulebook.has_begun(:acting(next), waiting)
  } else {
    ahead.stage is :open(seats) and seats == waiting
  }
}

spec fn phase_of(ahead: Forecast) -> Phase {
  if ahead.stage is :acting(turn) { :acting(turn) } else { :planning(none) }
}

// All that a step does to a forecast, in a turn that has begun.
spec fn has_stepped(before: Forecast, turn: Turn, step: Step, after: Forecast) -> Bool {
  step.seat == turn.seat
    and rulebook.has_moved(before.troop, after.troop, phase_of(after), step.seat, step.action)
    and after.troop.widening - after.round == before.troop.widening - before.round
    and after.is_order_agreed == (before.is_order_agreed and after.round == before.round)
    and has_paid(before, step, after)
    and has_gone_on(before, turn, step.action, after)
}

spec fn has_paid(before: Forecast, step: Step, after: Forecast) -> Bool {
  after.hands.size == before.hands.size and every seat in 0..before.hands.size {
    count_of(after, seat)
      == count_after(count_of(before, seat), seat, step, after.round != before.round)
  }
}

spec fn everyone_has_drawn(before: Forecast, after: Forecast) -> Bool {
  after.hands.size == before.hands.size and every seat in 0..before.hands.size {
    count_of(after, seat) == count_after_draw(count_of(before, seat))
  }
}

spec fn has_gone_on(before: Forecast, turn: Turn, action: Action, after: Forecast) -> Bool {
  if after.troop.is_everyone_across() {
    after.round == before.round and after.stage is :won
  } else if action is :leap(_, to, _)
      and to != before.troop.trees.home
      and count_of(before, turn.seat) > 1 {
    after.round == before.round and rulebook.has_kept_turn(turn, phase_of(after), action)
  } else if turn.waiting.size > 0 {
    after.round == before.round and has_passed_to(after, turn.waiting)
  } else if before.round != 7 {
    after.round == before.round + 1 and has_new_round(after)
  } else {
    after.round == before.round and after.stage is :lost
  }
}

spec fn has_new_round(ahead: Forecast) -> Bool {
  match ahead.stage {
    :open(seats) => rulebook.is_whole_order(ahead.troop, seats)
    :acting(turn) => rulebook.is_new_round(ahead.troop, :acting(turn))
    :won | :lost => false
  }
}

proof fn what_a_step_does(before: Forecast, turn: Turn, step: Step) {
  require before.stage == :acting(turn) and before.troop.gibbons.get(turn.seat)?.pull == 0
  claim if before.after(step) returns after { has_stepped(before, turn, step, after) }

  if before.after(step) returns after {
    prove step.seat == turn.seat
    prove after.troop.widening - after.round == before.troop.widening - before.round
    prove after.is_order_agreed == (before.is_order_agreed and after.round == before.round)
    prove rulebook.has_moved(before.troop, after.troop, phase_of(after), step.seat, step.action)
    prove has_paid(before, step, after)
    prove has_gone_on(before, turn, step.action, after)
  }
}

// The same of a real move, from the claims of `Game.act`.
spec fn has_acted(before: Game, turn: Turn, step: Step, after: Game) -> Bool {
  is_new_round = after.round != before.round
  rulebook.has_moved(before.troop, after.troop, after.phase, step.seat, step.action)
    and (every seat in 0..before.troop.gibbons.size {
      after.cards(seat).size == count_after(before.cards(seat).size, seat, step, is_new_round)
    })
    and if after.troop.is_everyone_across() {
      not is_new_round
    } else if rulebook.keeps_turn(before.troop, before.cards(turn.seat), step.action) {
      not is_new_round and rulebook.has_kept_turn(turn, after.phase, step.action)
    } else if turn.waiting.size > 0 {
      not is_new_round and rulebook.has_begun(after.phase, turn.waiting)
    } else if before.round < 7 {
      after.round == before.round + 1 and rulebook.is_new_round(after.troop, after.phase)
    } else {
      after.phase is :lost
    }
}

proof fn what_a_move_does(before: Game, turn: Turn, step: Step) {
  require before.phase == :acting(turn)
  claim if game.after_action(before, step.seat, step.action) returns after {
    has_acted(before, turn, step, after)
  }
}

proof fn steps_match(ahead: Forecast, state: Game, step: Step) {
  require foresees(ahead, state) and ahead.stage is :acting(_)
  claim if ahead.after(step) returns planned
      and game.after_action(state, step.seat, step.action) returns played {
    foresees(planned, played)
  }

  if ahead.stage is :acting(turn)
      and state.phase is :acting(real)
      and ahead.after(step) returns planned
      and game.after_action(state, step.seat, step.action) returns played {
    what_a_step_does(ahead, turn, step)
    what_a_move_does(state, real, step)
    results_match((ahead, planned), (state, played), (turn, real), step)
  }
}

proof fn results_match(
  forecasts: (Forecast, Forecast),
  games: (Game, Game),
  turns: (Turn, Turn),
  step: Step,
) {
  require foresees(forecasts.0, games.0)
  require forecasts.0.stage == :acting(turns.0) and games.0.phase == :acting(turns.1)
  require has_stepped(forecasts.0, turns.0, step, forecasts.1)
  require has_acted(games.0, turns.1, step, games.1)
  claim foresees(forecasts.1, games.1)

  (ahead, planned) = forecasts
  played = games.1
  prove every at: Size {
    rulebook.is_crossing(planned.troop, at) == rulebook.is_crossing(played.troop, at)
  }

  prove planned.troop.is_everyone_across() == played.troop.is_everyone_across()
  prove (turns.0.waiting.size > 0) == (turns.1.waiting.size > 0)
  prove count_of(ahead, step.seat) == games.0.cards(step.seat).size
  prove planned.round == played.round
  prove planned.hands.size == played.troop.gibbons.size
  prove every seat, held in planned.hands {
    held.seen.size + held.unseen == played.cards(seat).size
  }

  prove if planned.stage is :won | :lost { foresees(planned, played) }
  prove if planned.stage is :acting(turn) {
    played.phase is :acting(real) and is_same_turn(turn, real, planned.is_order_agreed)
  }

  prove if planned.stage is :acting(_) { planned.troop == played.troop }
  prove if planned.stage is :open(_) and planned.round == ahead.round { foresees(planned, played) }
  prove if planned.stage is :open(_) and planned.round != ahead.round { foresees(planned, played) }
}
