// One crossing, round by round: the family agrees on an order, each gibbon takes a turn, and the
// gaps widen.
part lookalikes

import random
import ./canopy { Canopy }
import ./forest
import ./hand { Card, Hand, cards_per_round }
import ./rulebook
import ./troop { FamilySize, Gibbon, Obstacle, Style, Troop }

pub const last_round = 7
pub const arm_reach = 4  // what a leap reaches before its card is added
pub const momentum_per_swing = 2

// Each round's proposals are numbered from 1. `agreed` lists the seats that want this order.
pub data Proposal { number: Int, order: List<Size>, agreed: List<Size> }

// `waiting` lists the seats that have yet to act in this round.
pub data Turn { seat: Size, waiting: List<Size>, momentum: Int = 0 }

pub type Phase = planning(Proposal?) | acting(Turn) | won | lost
pub type Action = leap(style: Style, to: Size, card: Card) | hang(card: Card) | rest

pub type Refusal =
  | not_planning
  | already_across
  | no_more_leaps
  | no_more_turns
  | incomplete_order
  | nothing_proposed
  | wrong_number(standing: Proposal)
  | not_your_turn
  | no_such_card(Card)
  | blocked(Obstacle)

pub type Game {
  pub readonly troop: Troop,
  pub readonly round: Int = 1,
  pub readonly phase: Phase = :planning(none),
  hands: List<Hand>,
}
  claim (@phase is :won) == @troop.is_everyone_across()
  claim @hands.size == @troop.gibbons.size

  // The gaps have widened by 1 for each round that's over, and night only falls on round 7.
  claim 1 <= @round <= 7 and @troop.widening == @round - 1
  claim if @phase is :lost { @round == 7 }

  // An order that's proposed leaves nobody out, and is still waiting for someone who can vote.
  claim if @phase is :planning(some(proposal)) {
    rulebook.is_whole_order(@troop, proposal.order)
      and any seat in proposal.order { not proposal.agreed.has(seat) }
  }

  // The game never waits for a gibbon that's across, and nobody has two turns to come.
  claim if @phase is :acting(turn) {
    rulebook.is_crossing(@troop, turn.seat)
      and rulebook.can_take_turns(@troop, turn.waiting)
      and not turn.waiting.has(turn.seat)
  }

  // A gibbon has stopped hanging by the time that it acts.
  claim if @phase is :acting(turn) { @troop.gibbons[turn.seat].pull == 0 }

pub fn Game.new(take trees: Canopy, take hands: List<Hand>) -> Game {
  require 2 <= hands.size <= 5

  Game { troop: Troop(trees, hands.size), hands }
}

// The seed decides the canopy and all of the cards.
pub fn deal(seed: Int, size: FamilySize) -> Game {
  claim result.round == 1 and result.phase == :planning(none) and result.hands.size == size
  claim every gibbon in result.troop.gibbons { gibbon == Gibbon { hold: 0 } }
  claim result.troop.infant == :held_by(0)
  claim every held in result.hands { held.cards.size == 5 and held.pile.size >= 6 * 3 }

  var rng = random.new(seed)
  trees = forest.grow(edit rng, size)
  Game(trees, List.filled_by(size, _ => hand.deal(edit rng, last_round - 1)))
}

pub fn Game.cards(self, seat: Size) -> [Card] { @hands[seat].cards }

pub fn Game.card_counts(self) -> List<Size> { @hands.map(held => held.cards.size) }

pub fn Game.is_over(self) -> Bool { @phase is :won | :lost }

pub fn Game.seats_not_across(self) -> List<Size> { @troop.seats_not_across() }

// Proposing the order that's already proposed agrees to it. Any other order replaces that one.
pub fn Game.propose(edit self, seat: Size, order: [Size]) {
  spec before = old self
  claim succeeds
    == (before.phase is :planning(_)
      and rulebook.is_crossing(before.troop, seat)
      and rulebook.is_whole_order(before.troop, order))
  claim if fails { identical(self, before) }

  // The vote is counted, and play begins just when everyone has asked for this very order.
  claim if succeeds { rulebook.has_voted(before.phase, @phase, seat, order) }
  claim if succeeds { has_only_voted(before, self) }
  claim if succeeds { rulebook.is_numbered(before.phase, @phase) }

  :planning(proposal) = @phase else fail Refusal.not_planning
  if @troop.is_across(seat) { fail Refusal.already_across }
  voters = @seats_not_across()
  proof whole_orders_sort_alike(@troop, order, voters)
  if order.sorted() != voters { fail Refusal.incomplete_order }

  var number = 1, agreed = List<Size>()
  if proposal is some(current) {
    number = current.number
    if current.order == order { agreed = current.agreed } else { number += 1 }
  }

  agreed.push_unique(seat)
  if voters.all(other => agreed.has(other)) {
    @phase = :acting(begin_turn(edit @troop, order))
  } else {
    @phase = :planning(Proposal { number, order, agreed })
  }
}

pub fn Game.agree(edit self, seat: Size, number: Int?) {
  spec before = old self

  // Agreeing is a vote for the proposal with that number, and only while it stands.
  claim if before.phase is :planning(some(latest))
      and number == latest.number
      and rulebook.is_crossing(before.troop, seat) {
    succeeds
      and rulebook.has_voted(before.phase, @phase, seat, latest.order)
      and has_only_voted(before, self)
      and rulebook.is_numbered(before.phase, @phase)
  } else {
    fails and identical(self, before)
  }

  :planning(proposal) = @phase else fail Refusal.not_planning
  standing = proposal else fail Refusal.nothing_proposed
  if @troop.is_across(seat) { fail Refusal.already_across }
  if number != standing.number { fail Refusal.wrong_number(standing) }
  @propose(seat, standing.order)
}

// A vote costs nothing and moves nobody, though it may begin a turn and so end a hang.
spec fn has_only_voted(before: Game, after: Game) -> Bool {
  after.round == before.round
    and after.hands == before.hands
    and rulebook.nobody_has_moved(before.troop, after.troop, after.phase)
}

// A gibbon hangs on until its next turn, so one that goes last can hold a branch down for everyone.
pub fn begin_turn(edit troop: Troop, order: [Size]) -> Turn {
  troop.set_pull(order[0], 0)
  Turn { seat: order[0], waiting: order[1..] }
}

// With the infant in one arm, a gibbon can't use its momentum.
pub fn Turn.reach(self, style: Style, card: Card) -> Int {
  arm_reach + Int(card) + if style is :swing { @momentum } else { 0 }
}

// Why the gibbon whose turn this is can't take an action with these cards, or none if it can.
pub fn Turn.refusal(self, troop: Troop, cards: [Card], action: Action) -> Refusal? {
  if action is :leap(_, _, card) | :hang(card) and not cards.has(card) {
    return :no_such_card(card)
  }

  :leap(style, to, card) = action else return none
  :blocked(try troop.obstacle(@seat, style, to, @reach(style, card)))
}

// What an action that isn't refused does, apart from costing a card and ending the turn.
pub fn Turn.perform(edit self, edit troop: Troop, action: Action) {
  match action {
    :leap(style, to, card) => {
      troop.leap(@seat, style, to, @reach(style, card)) catch _ {
        panic("a leap that isn't refused has no obstacle")
      }

      @momentum = if style is :swing { @momentum + momentum_per_swing } else { 0 }
    }
    :hang(card) => troop.set_pull(@seat, card)
    :rest => {}
  }
}

pub fn Game.turn_of(self, seat: Size) -> Turn? {
  if @phase is :acting(turn) and turn.seat == seat { turn } else { none }
}

// Whether this seat has nothing more to do in this round.
pub fn Game.has_had_turn(self, seat: Size) -> Bool {
  match @phase {
    :planning(_) => false
    :acting(turn) => turn.seat != seat and not turn.waiting.has(seat)
    :won | :lost => true
  }
}

// Why this seat can't take this action right now, or none if it can.
pub fn Game.refusal(self, seat: Size, action: Action) -> Refusal? {
  turn = @turn_of(seat) else return :not_your_turn
  turn.refusal(@troop, @cards(seat), action)
}

pub fn Game.act(edit self, seat: Size, action: Action) {
  spec before = old self
  claim fails == (before.refusal(seat, action) is not none)
  claim succeeds
    == (before.hands.get(seat) is some(held)
      and rulebook.can_act(before.troop, before.phase, seat, held.cards, action))
  claim if fails { identical(self, before) }
  claim if succeeds {
    rulebook.has_moved(before.troop, @troop, @phase, seat, action)
  }

  // Apart from the draw that begins a round, a move costs its own card and nobody else's.
  claim if succeeds and @round == before.round {
    if action is :leap(_, _, card) | :hang(card) {
      is_permutation(@cards(seat) + [card], before.cards(seat))
        and @hands == before.hands.with_item_at(seat, @hands[seat])
    } else {
      @hands == before.hands
    }
  }

  // A new round gives everyone 3 cards, once the move that ended the last one is paid for.
  claim if succeeds and @round != before.round {
    every other, held in before.hands {
      paid = if other == seat { rulebook.after_paying(held, action) } else { held }
      rulebook.has_drawn(paid, @hands[other], 3)
    }
  }

  // Turns follow the agreed order, and a round ends with the last of them.
  claim if succeeds and before.phase is :acting(turn) {
    if @troop.is_everyone_across() {
      @round == before.round
    } else if rulebook.keeps_turn(before.troop, before.hands[seat].cards, action) {
      @round == before.round and rulebook.has_kept_turn(turn, @phase, action)
    } else if turn.waiting.size > 0 {
      @round == before.round and rulebook.has_begun(@phase, turn.waiting)
    } else if before.round < 7 {
      @round == before.round + 1 and rulebook.is_new_round(@troop, @phase)
    } else {
      @phase is :lost
    }
  }

  if @refusal(seat, action) is some(refusal) { fail refusal }
  var turn = @turn_of(seat) else panic("it's this seat's turn")
  turn.perform(edit @troop, action)
  if action is :leap(_, _, card) | :hang(card) { @hands[seat].spend(card) }

  can_go_on = not @troop.is_across(seat) and not @hands[seat].cards.is_empty()
  if @troop.is_everyone_across() {
    @phase = :won
  } else if action is :leap(_, _, _) and can_go_on {
    @phase = :acting(turn)
  } else if not turn.waiting.is_empty() {
    @phase = :acting(begin_turn(edit @troop, turn.waiting))
  } else {
    @phase = :planning(none)  // Nobody has a turn while the round ends.
    @end_round()
  }
}

fn Game.end_round(edit self) {
  proved require @phase == :planning(none)
  spec before = old self
  claim rulebook.nobody_has_moved(before.troop, @troop, @phase)
  claim if before.round == 7 {
    identical(self, Game { ..before, phase: :lost })
  } else {
    @round == before.round + 1
      and rulebook.is_new_round(@troop, @phase)
      and @hands.size == before.hands.size
      and every seat, held in before.hands { rulebook.has_drawn(held, @hands[seat], 3) }
  }

  if @round == last_round {
    @phase = :lost
    return
  }

  @round += 1
  @troop.widen_gaps()
  for edit held in @hands { held.draw(cards_per_round) }

  // The last gibbon left has nobody to agree with.
  not_across = @seats_not_across()
  @phase = if not_across.size == 1 {
    :acting(begin_turn(edit @troop, not_across))
  } else {
    :planning(none)
  }
}

proof fn whole_orders_sort_alike(troop: Troop, order: [Size], by_seat: [Size]) {
  require rulebook.is_whole_order(troop, by_seat) and by_seat.is_sorted()
  claim rulebook.is_whole_order(troop, order) == (order.sorted() == by_seat)

  if rulebook.is_whole_order(troop, order) {
    same_members_sorted(order.sorted(), by_seat, (a, b) => a < b)
  }
}
