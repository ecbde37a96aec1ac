// Proves that two games which look alike to a player still do after any action. privacy.stet
// builds on it.
part of game

// Whether two games differ only in cards that `viewer` may not see: what the other seats hold, and
// will draw. How many cards they hold is public. A viewer with no seat may see no cards.
pub spec fn look_alike(one: Game, other: Game, viewer: Size?) -> Bool {
  one.troop == other.troop
    and one.round == other.round
    and one.phase == other.phase
    and one.hands.size == other.hands.size
    and (every seat, held in one.hands { held.cards.size == other.hands[seat].cards.size })
    and if viewer is some(seat) { one.hands.get(seat) == other.hands.get(seat) }
}

pub fn after_action(take state: Game, seat: Size, action: Action) -> Game {
  state.act(seat, action)
  state
}

proof fn new_rounds_match(one: Game, other: Game) {
  require rulebook.is_new_round(one.troop, one.phase)
    and rulebook.is_new_round(other.troop, other.phase)
  require every seat: Size {
    rulebook.is_crossing(one.troop, seat) == rulebook.is_crossing(other.troop, seat)
  }

  claim one.phase == other.phase
}

pub proof fn an_action_keeps_them_alike(
  one: Game,
  other: Game,
  viewer: Size?,
  seat: Size,
  action: Action,
) {
  require look_alike(one, other, viewer)
  claim if after_action(one, seat, action) returns first
      and after_action(other, seat, action) returns second {
    look_alike(first, second, viewer)
  }

  if after_action(one, seat, action) returns first
      and after_action(other, seat, action) returns second {
    prove every at: Size {
      rulebook.is_crossing(first.troop, at) == rulebook.is_crossing(second.troop, at)
    }

    prove first.troop.is_everyone_across() == second.troop.is_everyone_across()
    prove first.round == second.round
    if first.round != one.round { new_rounds_match(first, second) }
    prove first.phase == second.phase
    prove first.troop == second.troop
    prove look_alike(first, second, none)
  }
}
