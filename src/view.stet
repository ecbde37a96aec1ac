// Puts a game into words. `names` has a name for each seat.
import ./game { Game, Refusal, last_round }
import ./picture { hold_name }

// What everyone may know. It has the size of each hand, but none of the cards.
pub fn board(state: Game, names: [Text]) -> Text {
  home = hold_name(state.family.trees.home)
  var lines: List<Text> = [
    "",
    "== Round {state.round} of {last_round}. Get everyone to {home}. ==",
    picture.draw(state.family, names),
  ]
  for seat, name in names { lines.push("{name} {whereabouts(state, seat)}.") }
  if state.family.infant is :across { lines.push("The infant is safely across.") }
  lines.join("\n")
}

fn whereabouts(state: Game, seat: Size) -> Text {
  family = state.family
  if family.is_across(seat) { return "is across" }

  gibbon = family.gibbons[seat]
  sag = family.sag(gibbon.hold)
  var text = "is on {hold_name(gibbon.hold)}"
  if sag > 0 { text += " (down {sag})" }
  if family.infant == :held_by(seat) { text += " with the infant" }
  if gibbon.pull > 0 { text += ", hanging with a {gibbon.pull}" }
  "{text}, and has {state.cards(seat).size.with_noun("card", "cards")}"
}

// What only this seat is told: its cards, and what it can do next.
pub fn prompt(state: Game, names: [Text], seat: Size) -> Text {
  next = match state.phase {
    :planning(_) => vote(state, names)
    :acting(turn) => {
      after = if turn.waiting.is_empty() { "" } else { " Then: {list(names, turn.waiting)}." }
      if turn.seat == seat { "Your turn.{after}" } else { "It's {names[turn.seat]}'s turn.{after}" }
    }
    :won => return "Everyone is across, and the whole forest hears you sing. You win!"
    :lost => return "Night falls with {list(names, state.crossing())} still out there. You lose."
  }

  if state.family.is_across(seat) or state.cards(seat).is_empty() { return next }
  "Your cards: {state.cards(seat).map(card => "{card}").join(" ")}\n{next}"
}

// How far the family has got with choosing its order.
pub fn vote(state: Game, names: [Text]) -> Text {
  crossing = state.crossing()
  :planning(some(proposal)) = state.phase
    else return "Choose your order together, as in: order {crossing.reversed().map(seat => names[seat]).join(" ")}"

  undecided = crossing.filter(seat => not proposal.agreed.has(seat))
  "Proposed order: {list(names, proposal.order)}. Waiting for {list(names, undecided)} to type: agree"
}

fn list(names: [Text], seats: [Size]) -> Text { seats.map(seat => names[seat]).join(", ") }

pub fn explain(refusal: Refusal) -> Text {
  match refusal {
    :not_planning => "this round's order is settled"
    :already_across => "you're across, so the others choose their order"
    :incomplete_order => "name each gibbon that's still crossing, once"
    :nothing_proposed => "nobody has proposed an order yet"
    :not_your_turn => "it isn't your turn"
    :no_such_card(card) => "you don't have a {card}"
    :blocked(:no_such_hold) => "there's no such hold"
    :blocked(:already_there) => "you're already there"
    :blocked(:holding_infant) => "you have the infant, so carry it"
    :blocked(:infant_elsewhere) => "the infant isn't on your hold"
    :blocked(:too_far(needed, reach)) => "that leap needs {needed}, and you'd reach {reach}"
  }
}
