// The rules as players are told them, for claims to use. Nothing here calls the game's code or
// reads its constants, so a slip in those can't change a rule along with it. Keep it that way.
import ./canopy { Canopy }
import ./game { Action, Phase, Turn }
import ./hand { Card, Hand }
import ./troop { Infant, Style, Troop }

// The branches that lead from a hold's trunk out to it, each named by the hold at its end.
pub spec fn branches_to(trees: Canopy, hold: Int) -> [Int] {
  claim every branch in result { branch <= hold }
  decreases max(hold, 0)

  parent = trees.holds.get(hold)?.parent else return []
  branches_to(trees, parent) + [hold]
}

// How many branches support both `hold` and `other`.
pub spec fn shared_branches(trees: Canopy, hold: Int, other: Int) -> Int {
  claim result >= 0

  branches_to(trees, hold).count(branch => branches_to(trees, other).has(branch))
}

pub spec fn has_infant(troop: Troop, seat: Int) -> Bool {
  troop.infant is :held_by(holder) and holder == seat
}

// An adult weighs 2 and the infant 1, and a hang adds its card.
pub spec fn weight(troop: Troop, seat: Int) -> Int {
  gibbon = troop.gibbons.get(seat) else return 0
  2 + Int(gibbon.pull) + if has_infant(troop, seat) { 1 } else { 0 }
}

// Each gibbon lowers a hold by its weight, once for each branch that supports them both.
pub spec fn sag(troop: Troop, hold: Int) -> Int {
  range_list(0, troop.gibbons.size).sum(seat => {
    weight(troop, seat) * shared_branches(troop.trees, hold, troop.gibbons[seat].hold)
  })
}

// How far along a hold is, with each gap before its tree widened.
pub spec fn distance(troop: Troop, hold: Int) -> Int {
  place = troop.trees.holds.get(hold) else return 0
  place.at_rest.x + place.tree * troop.widening
}

pub spec fn height(troop: Troop, hold: Int) -> Int {
  place = troop.trees.holds.get(hold) else return 0
  place.at_rest.y - sag(troop, hold)
}

spec fn grows_from(trees: Canopy, twig: Int, branch: Int) -> Bool {
  trees.holds.get(twig)?.parent is some(parent) and parent == branch
}

// A leap needs its distance across, plus any climb or less any drop, and a drop saves half the
// distance at most. Going along a branch needs 0.
pub spec fn need(troop: Troop, from: Int, to: Int) -> Int {
  if grows_from(troop.trees, from, to) or grows_from(troop.trees, to, from) { return 0 }

  across = (distance(troop, to) - distance(troop, from)).abs()
  climb = height(troop, to) - height(troop, from)
  if climb >= 0 { across + climb } else { across - min(-climb, across / 2) }
}

// A gibbon can go to any other hold that's within its reach. It swings if its arms are free, and
// carries if it or another adult on its hold has the infant.
pub spec fn can_leap(troop: Troop, seat: Int, style: Style, to: Int, reach: Int) -> Bool {
  from = troop.gibbons.get(seat)?.hold else return false
  suits_style = match style {
    :swing => not has_infant(troop, seat)
    :carry => any holder, gibbon in troop.gibbons {
      has_infant(troop, holder) and gibbon.hold == from
    }
  }

  to < troop.trees.holds.size and to != from and suits_style and need(troop, from, to) <= reach
}

// A carry leaves the infant with its carrier, or takes it across. A swing leaves it alone.
pub spec fn infant_after(troop: Troop, seat: Size, style: Style, to: Int) -> Infant {
  match style {
    :swing => troop.infant
    :carry => if to == troop.trees.home { :across } else { :held_by(seat) }
  }
}

// A draw takes `count` cards from the top of the pile, or as many as make 5, and loses none.
pub spec fn has_drawn(before: Hand, after: Hand, count: Int) -> Bool {
  drawn = max(0, min(count, 5 - before.cards.size))
  left = before.pile.size - drawn
  left >= 0
    and after.cards.is_sorted()
    and after.pile == before.pile[..left]
    and is_permutation(after.cards, before.cards + before.pile[left..])
}

pub spec fn is_crossing(troop: Troop, seat: Int) -> Bool {
  troop.gibbons.get(seat) is some(gibbon) and gibbon.hold != troop.trees.home
}

// These gibbons are all still crossing, and none is named twice.
pub spec fn can_take_turns(troop: Troop, seats: [Size]) -> Bool {
  (every seat in seats { is_crossing(troop, seat) }) and every later in 0..seats.size {
    every earlier in 0..later { seats[earlier] != seats[later] }
  }
}

// An order gives one turn to each gibbon that's still crossing.
pub spec fn is_whole_order(troop: Troop, order: [Size]) -> Bool {
  can_take_turns(troop, order) and every seat in 0..troop.gibbons.size {
    if is_crossing(troop, seat) { order.has(seat) }
  }
}

spec fn wants(phase: Phase, seat: Size, order: [Size]) -> Bool {
  phase is :planning(some(proposal)) and proposal.order == order and proposal.agreed.has(seat)
}

// A vote is added to those for the same order, and drops those for any other. The round begins as
// soon as everyone in the order wants it.
pub spec fn has_voted(before: Phase, after: Phase, voter: Size, order: [Size]) -> Bool {
  if every seat in order { seat == voter or wants(before, seat, order) } {
    has_begun(after, order)
  } else {
    every seat: Size {
      wants(after, seat, order) == (seat == voter or wants(before, seat, order))
    }
  }
}

// A round's first proposal is number 1. An order keeps its number while it stands, and one that
// replaces it takes the next, so no number stands for two orders in a round.
pub spec fn is_numbered(before: Phase, after: Phase) -> Bool {
  :planning(some(standing)) = after else return true
  :planning(some(earlier)) = before else return standing.number == 1
  standing.number == earlier.number + if standing.order == earlier.order { 0 } else { 1 }
}

// Where everyone is once `seat` has taken an action, and the game has gone on to `phase`. A leap
// moves its own gibbon and nobody else, and a hang lasts until that gibbon's next turn begins.
pub spec fn has_moved(
  before: Troop,
  after: Troop,
  phase: Phase,
  seat: Size,
  action: Action,
) -> Bool {
  infant = if action is :leap(style, to, _) {
    infant_after(before, seat, style, to)
  } else {
    before.infant
  }

  after.trees == before.trees
    and after.infant == infant
    and after.gibbons.size == before.gibbons.size
    and every other, was in before.gibbons {
      own = if other == seat { action } else { Action.rest }
      hold = if own is :leap(_, to, _) { to } else { was.hold }
      pull = if own is :hang(card) { Int(card) } else { Int(was.pull) }
      has_turn = phase is :acting(turn) and turn.seat == other
      after.gibbons[other].hold == hold
        and after.gibbons[other].pull == if has_turn { 0 } else { pull }
    }
}

// Everyone is where they were, though a gibbon whose turn it is in `phase` has stopped hanging.
pub spec fn nobody_has_moved(before: Troop, after: Troop, phase: Phase) -> Bool {
  after.trees == before.trees
    and after.infant == before.infant
    and after.gibbons.size == before.gibbons.size
    and every seat, was in before.gibbons {
      has_turn = phase is :acting(turn) and turn.seat == seat
      after.gibbons[seat].hold == was.hold
        and after.gibbons[seat].pull == if has_turn { 0 } else { was.pull }
    }
}

// A swing reaches 4 + card + momentum, and a carry 4 + card.
spec fn gets_there(troop: Troop, turn: Turn, style: Style, to: Size, card: Int) -> Bool {
  reach = match style {
    :swing => 4 + card + turn.momentum
    :carry => 4 + card
  }

  can_leap(troop, turn.seat, style, to, reach)
}

// A gibbon acts in its own turn, and pays with a card that it has.
pub spec fn can_act(troop: Troop, phase: Phase, seat: Int, cards: [Card], action: Action) -> Bool {
  :acting(turn) = phase else return false
  turn.seat == seat and match action {
    :leap(style, to, card) => cards.has(card) and gets_there(troop, turn, style, to, card)
    :hang(card) => cards.has(card)
    :rest => true
  }
}

// A turn goes on after a leap, unless that took the gibbon across or was its last card.
pub spec fn keeps_turn(troop: Troop, cards: [Card], action: Action) -> Bool {
  action is :leap(_, to, _) and to != troop.trees.home and cards.size > 1
}

// Each swing adds 2 momentum, and a carry ends it.
pub spec fn has_kept_turn(turn: Turn, after: Phase, action: Action) -> Bool {
  momentum = if action is :leap(:swing, _, _) { turn.momentum + 2 } else { 0 }
  after is :acting(next)
    and next.seat == turn.seat
    and next.waiting == turn.waiting
    and next.momentum == momentum
}

// The first gibbon in an order begins its turn with no momentum, and the rest wait for theirs.
pub spec fn has_begun(phase: Phase, order: [Size]) -> Bool {
  phase is :acting(turn) and [turn.seat] + turn.waiting == order and turn.momentum == 0
}

// A gibbon that's still crossing has a turn in each of 7 rounds.
pub spec fn has_turn_left(round: Int, phase: Phase, seat: Size) -> Bool {
  round < 7
    or phase is :planning(_)
    or (phase is :acting(turn) and ([turn.seat] + turn.waiting).has(seat))
}

// A round begins with nothing proposed, except that the last gibbon left needs no order.
pub spec fn is_new_round(troop: Troop, phase: Phase) -> Bool {
  if phase is :acting(turn) {
    is_whole_order(troop, [turn.seat]) and has_begun(phase, [turn.seat])
  } else {
    phase == :planning(none) and every seat: Size { not is_whole_order(troop, [seat]) }
  }
}

pub spec fn after_paying(held: Hand, action: Action) -> Hand {
  if action is :leap(_, _, card) | :hang(card) and held.cards.find(card) is some(at) {
    Hand { ..held, cards: held.cards.without(at) }
  } else {
    held
  }
}

// Whether the gibbon whose turn it is has any way to get to this hold.
pub spec fn is_in_reach(troop: Troop, turn: Turn, cards: [Card], to: Size) -> Bool {
  any card in cards {
    gets_there(troop, turn, :swing, to, card) or gets_there(troop, turn, :carry, to, card)
  }
}

// The cards that make this leap are `lowest` and all those above it.
pub spec fn is_lowest_card(
  troop: Troop,
  turn: Turn,
  cards: [Card],
  style: Style,
  to: Size,
  lowest: Card?,
) -> Bool {
  least = lowest else return every card in cards { not gets_there(troop, turn, style, to, card) }
  cards.has(least)
    and every card in cards { gets_there(troop, turn, style, to, card) == (card >= least) }
}

pub proof fn a_draw_has_one_result(before: Hand, one: Hand, other: Hand, count: Int) {
  about has_drawn(before, one, count), has_drawn(before, other, count)
  claim if has_drawn(before, one, count) and has_drawn(before, other, count) { one == other }

  if has_drawn(before, one, count) and has_drawn(before, other, count) {
    permutation_sorted(one.cards, other.cards, (a, b) => a < b)
  }
}
