// Proves that what `from` previews comes true. Nothing calls this code.
part of view

// While a gibbon waits, no vote or move changes the gaps that `from` uses. So they're the ones that
// it will have in its next turn.
pub fn previewed_gaps_last(
  take state: Game,
  seat: Size,
  other: Size,
  order: [Size],
  action: Action,
) -> Bool fails nothing {
  claim result

  before = copy state
  {
    if state.phase is :planning(_) { state.propose(other, order) } else { state.act(other, action) }
  } catch _ {
    return true
  }

  if before.turn_of(seat) is not none or state.is_over() or state.troop.is_across(seat) {
    return true
  }

  outlook(state, seat).widening == outlook(before, seat).widening
}

// If a gibbon goes to a hold and its turn goes on, the troop is just as `from` imagined it, so
// each leap needs what `from` worked out.
pub fn preview_comes_true(take state: Game, seat: Size, style: Style, to: Size, card: Card) -> Bool
    fails nothing {
  claim result

  before = copy state
  state.act(seat, :leap(style, to, card)) catch _ { return true }
  if state.round != before.round or state.turn_of(seat) is none { return true }
  outlook(before, seat).imagine(seat, to, takes_infant: style is :carry) == state.troop
}
