// Puts a game into words. `names` has a name for each seat.
part previews

import ./forecast { Forecast, Step }
import ./game { Action, Game, Proposal, Refusal, Turn, last_round }
import ./hand { Card }
import ./picture { hold_name }
import ./rulebook
import ./troop { Gibbon, Style, Troop }

// What everyone may know. It has the size of each hand, but none of the cards.
pub fn board(state: Game, names: [Text]) -> Text {
  home = hold_name(state.troop.trees.home)
  heading = "Round {state.round} of {last_round}. Get everyone to {home}."
  public_board(heading, state.troop, state.card_counts(), names)
}

fn public_board(heading: Str, troop: Troop, card_counts: [Size], names: [Text]) -> Text {
  var lines: List<Text> = ["", "== {heading} ==", picture.draw(troop, names)]
  for seat, mark in picture.marks(names) {
    name = names[seat]
    label = if mark == picture.initial(name) { name } else { "{name} ({Char(mark)})" }
    lines.push("{label} {whereabouts(troop, seat, card_counts[seat])}.")
  }

  if troop.infant is :across { lines.push("The infant is safely across.") }
  lines.join("\n")
}

fn whereabouts(troop: Troop, seat: Size, card_count: Size) -> Text {
  if troop.is_across(seat) { return "is across" }

  gibbon = troop.gibbons[seat]
  sag = troop.sag(gibbon.hold)
  var text = "is on {hold_name(gibbon.hold)}"
  if sag > 0 { text += " (down {sag})" }
  if troop.infant == :held_by(seat) { text += " with the infant" }
  if gibbon.pull > 0 { text += ", hanging with a {gibbon.pull}" }
  "{text}, and has {card_count.with_noun("card", "cards")}"
}

// What only this seat is told: its cards, and what it can do next.
pub fn prompt(state: Game, names: [Text], seat: Size) -> Text {
  next = match state.phase {
    :planning(_) => vote(state, names)
    :acting(turn) => {
      after = if turn.waiting.is_empty() { "" } else { " Then: {list(names, turn.waiting)}." }
      if turn.seat == seat {
        "{options(state.troop, turn, state.cards(seat))}\nYour turn: swing, carry, hang or rest.{after}"
      } else {
        "It's {names[turn.seat]}'s turn.{after}"
      }
    }
    :won => return "Everyone is across, and the whole forest hears you sing. You win!"
    :lost =>
      return "Night falls with {list(names, state.seats_not_across())} still out there. You lose."
  }

  if state.troop.is_across(seat) or state.cards(seat).is_empty() { return next }
  "Your cards: {state.cards(seat).map(card => "{card}").join(" ")}\n{next}"
}

// A hold in reach, with the lowest card that gets there in each style.
data Offer { to: Size, swing: Card?, carry: Card? }

fn Offer.lowest(self, style: Style) -> Card? {
  match style {
    :swing => @swing
    :carry => @carry
  }
}

fn offers(troop: Troop, turn: Turn, cards: [Card]) -> List<Offer> {
  // Every hold that can be reached is offered.
  claim every to: Size {
    if rulebook.is_in_reach(troop, turn, cards, to) {
      any offer in result { offer.to == to }
    }
  }

  // Every hold that's offered can be reached, with just the cards that it says.
  claim every offer in result {
    rulebook.is_in_reach(troop, turn, cards, offer.to)
      and rulebook.is_lowest_card(troop, turn, cards, :swing, offer.to, offer.lowest(:swing))
      and rulebook.is_lowest_card(troop, turn, cards, :carry, offer.to, offer.lowest(:carry))
  }

  List
    .filled_by(troop.trees.holds.size, to => Offer {
      to,
      swing: lowest_card(troop, turn, cards, :swing, to),
      carry: lowest_card(troop, turn, cards, :carry, to),
    })
    .filter(offer => offer.swing is not none or offer.carry is not none)
}

fn lowest_card(troop: Troop, turn: Turn, cards: [Card], style: Style, to: Size) -> Card? {
  claim rulebook.is_lowest_card(troop, turn, cards, style, to, result)

  cards.filter(card => troop.obstacle(turn.seat, style, to, turn.reach(style, card)) is none).min()
}

// Every hold that can be reached now, and then the ones to work towards.
fn options(troop: Troop, turn: Turn, cards: [Card]) -> Text {
  in_reach = offers(troop, turn, cards)
  var lines: List<Text> = ["Momentum {turn.momentum}. In reach:"], too_far = List<Text>()
  for offer in in_reach {
    ways = Style.all.filter_map(style => "{style.name} with {try offer.lowest(style)}+")
    lines.push("  {need(troop, turn.seat, offer.to)}: {ways.join(", ")}")
  }

  for to in 0..troop.trees.holds.size {
    if is_nearby(troop, turn.seat, to) and not in_reach.any(offer => offer.to == to) {
      too_far.push(need(troop, turn.seat, to))
    }
  }

  if not too_far.is_empty() { lines.push("Too far:\n{in_rows(too_far)}") }
  lines.join("\n")
}

// The troop as it is now, but with the gaps that this gibbon will have when it next moves.
fn outlook(state: Game, seat: Size) -> Troop {
  claim result.gibbons == state.troop.gibbons and result.infant == state.troop.infant
  claim result.trees == state.troop.trees

  var troop = copy state.troop
  if state.has_had_turn(seat) { troop.widen_gaps() }
  troop
}

// What this gibbon's leaps would need if it took off from `from`, with everyone else as they are,
// and then those that would change if it took the infant from another adult.
pub fn preview(state: Game, seat: Size, from: Size) -> Text {
  claim succeeds
    == (rulebook.is_crossing(state.troop, seat)
      and rulebook.has_turn_left(state.round, state.phase, seat)
      and from < state.troop.trees.holds.size)

  troop = outlook(state, seat)
  if troop.is_across(seat) { fail Refusal.no_more_leaps }
  if state.has_had_turn(seat) and state.round == last_round { fail Refusal.no_more_turns }
  if from >= troop.trees.holds.size { fail Refusal.blocked(:no_such_hold) }
  if from == troop.trees.home { return "There, you'd be across." }

  moved = troop.imagine(seat, from, takes_infant: false)
  laden = troop.imagine(seat, from, takes_infant: true)
  var needs = List<Text>(), laden_needs = List<Text>()
  for to in 0..troop.trees.holds.size {
    if not is_nearby(moved, seat, to) { continue }
    needs.push(need(moved, seat, to))
    if laden.needed(seat, to) != moved.needed(seat, to) { laden_needs.push(need(laden, seat, to)) }
  }

  when = if state.has_had_turn(seat) { ", next round" } else { "" }
  var text = "From {hold_name(from)}{when}:\n{in_rows(needs)}"
  if not laden_needs.is_empty() { text += "\nIf you bring the infant:\n{in_rows(laden_needs)}" }
  text
}

// Whether a hold is ahead of this gibbon, and no further than the next trunk.
fn is_nearby(troop: Troop, seat: Size, to: Size) -> Bool {
  holds = troop.trees.holds
  here = holds[troop.gibbons[seat].hold]
  x = holds[to].at_rest.x
  x > here.at_rest.x
    and not holds.any(hold => hold.parent is none and hold.tree > here.tree and hold.at_rest.x < x)
}

fn need(troop: Troop, seat: Size, to: Size) -> Text {
  "{hold_name(to)} needs {troop.needed(seat, to)}"
}

fn in_rows(items: [Text]) -> Text { items.chunks(6).map(row => "  {row.join(", ")}").join("\n") }

// What an action did, which everyone is told.
pub fn describe(before: Game, after: Game, names: [Text], seat: Size, action: Action) -> Text {
  next: Size? = if after.phase is :acting(turn) { turn.seat } else { none }
  report(before.troop, after.troop, next, names, seat, action)
}

// `next` is the seat whose turn it is afterwards, if one has begun.
fn report(
  before: Troop,
  after: Troop,
  next: Size?,
  names: [Text],
  seat: Size,
  action: Action,
) -> Text {
  name = names[seat]
  var text = match action {
    :leap(:swing, to, card) => "{name} swings to {hold_name(to)} with a {card}."
    :leap(:carry, to, card) => "{name} carries the infant to {hold_name(to)} with a {card}."
    :hang(card) => "{name} hangs with a {card}."
    :rest => "{name} rests."
  }

  if after.is_across(seat) { text += " {name} is across!" }
  if next is some(mover) and before.gibbons[mover].pull > 0 {
    text += " {names[mover]} stops hanging."
  }

  var moved = List<Text>()
  for hold in 0..after.trees.holds.size {
    dip = after.sag(hold) - before.sag(hold)
    if dip != 0 {
      moved.push("{hold_name(hold)} {if dip > 0 { "dips" } else { "rises" }} {dip.abs()}")
    }
  }

  if not moved.is_empty() { text += " ({moved.join(", ")})" }
  if after.widening > before.widening { text += "\nThe wind rises, and every gap widens by 1." }
  text
}

// How far the family has got with choosing its order.
pub fn vote(state: Game, names: [Text]) -> Text {
  voters = state.seats_not_across()
  :planning(some(proposal)) = state.phase
    else return "Choose your order together, as in: order {voters.reversed().map(seat => names[seat]).join(" ")}"

  undecided = voters.filter(seat => not proposal.agreed.has(seat))
  waiting = "Waiting for {list(names, undecided)} to type: {agree_line(proposal)}"
  "Proposed order: {list(names, proposal.order)}. {waiting}"
}

fn agree_line(proposal: Proposal) -> Text {
  if proposal.number == 1 { "agree" } else { "agree {proposal.number}" }
}

fn list(names: [Text], seats: [Size]) -> Text { seats.map(seat => names[seat]).join(", ") }

// What a plan's step would do. `before` has its gibbon's turn begun, as it is before a real move.
pub fn describe_step(before: Forecast, after: Forecast, names: [Text], step: Step) -> Text {
  next: Size? = if after.stage is :acting(turn) { turn.seat } else { none }
  report(before.troop, after.troop, next, names, step.seat, step.action)
}

// A plan's steps, and then the crossing as they leave it.
pub fn whole_plan(steps: [Step], ahead: Forecast, names: [Text]) -> Text {
  var lines = List.filled_by(steps.size, at => "{at + 1}. {as_typed(steps[at], names)}")
  heading = "Plan: round {ahead.round} of {last_round}"
  lines.push(public_board(heading, ahead.troop, ahead.card_counts(), names))
  lines.push(whats_next(ahead, names))
  lines.join("\n")
}

pub fn shared_plan(steps: [Step], owner: Size, names: [Text]) -> Text {
  "{names[owner]}'s plan: {steps.map(step => as_typed(step, names)).join(", ")}"
}

fn as_typed(step: Step, names: [Text]) -> Text {
  name = names[step.seat]
  match step.action {
    :leap(style, to, card) => "{name} {style.name} {hold_name(to)} {card}"
    :hang(card) => "{name} hang {card}"
    :rest => "{name} rest"
  }
}

// Who may move at the end of a plan, or how the crossing would end.
pub fn whats_next(ahead: Forecast, names: [Text]) -> Text {
  match ahead.stage {
    :open(seats) => "Next: {list(names, seats)}."
    :acting(turn) => "Next: {names[turn.seat]}.\n{planned_options(ahead, turn)}"
    :won => "You would win."
    :lost => "You would lose."
  }
}

pub fn planned_options(ahead: Forecast, turn: Turn) -> Text {
  options(ahead.troop, turn, ahead.playable(turn.seat))
}

pub fn explain(refusal: Refusal, names: [Text]) -> Text {
  match refusal {
    :not_planning => "this round's order is settled"
    :already_across => "you're across, so the others choose their order"
    :no_more_leaps => "you're across, so you have no more leaps to make"
    :no_more_turns => "you have no more turns"
    :incomplete_order => "name each gibbon that's still crossing, once"
    :nothing_proposed => "nobody has proposed an order yet"
    :wrong_number(standing) => {
      "the proposed order is {list(names, standing.order)}, so type {agree_line(standing)}"
    }
    :not_your_turn => "it isn't your turn"
    :no_such_card(card) => "you don't have a {card}"
    :blocked(:no_such_hold) => "there's no such hold"
    :blocked(:already_there) => "you're already there"
    :blocked(:holding_infant) => "you have the infant, so carry it"
    :blocked(:infant_elsewhere) => "the infant isn't on your hold"
    :blocked(:too_far(needed, reach)) => "that leap needs {needed}, and you'd reach {reach}"
  }
}
