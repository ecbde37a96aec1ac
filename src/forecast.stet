// A crossing as one player can work it out ahead. Moves follow the game's own rules, except that an
// order may still be open, and most cards are unseen. A forecast holds no card that its player
// can't see, so nothing that's said of it can give one away.
part foresight

import ./game { Action, Game, Refusal, Turn, begin_turn, last_round }
import ./hand { Card, cards_per_round, max_cards }
import ./rulebook
import ./troop { Troop }

pub data Step { seat: Size, action: Action }

// What the player knows of one gibbon's hand.
pub data KnownHand { seen: List<Card>, unseen: Size }

fn KnownHand.size(self) -> Size { @seen.size + @unseen }

// An unseen card may be any number.
fn KnownHand.playable(self) -> List<Card> {
  if @unseen > 0 { [1, 2, 3, 4] } else { @seen }
}

fn KnownHand.spend(edit self, card: Card) {
  if @seen.find(card) is some(at) { _ = @seen.remove(at) } else { @unseen -= 1 }
}

fn KnownHand.draw(edit self) {
  if @size() < max_cards { @unseen += min(cards_per_round, max_cards - @size()) }
}

// In an open stage, any of those seats may go next, and none of their turns has begun.
pub type Stage = open(List<Size>) | acting(Turn) | won | lost

pub type Forecast {
  pub readonly troop: Troop,
  pub readonly round: Int,
  pub readonly stage: Stage,
  is_order_agreed: Bool,
  hands: List<KnownHand>,
}

// The crossing as it stands, for the player in this seat.
pub fn Forecast.new(state: Game, viewer: Size) -> Forecast {
  counts = state.card_counts()
  hands = List.filled_by(counts.size, seat => if seat == viewer {
    KnownHand { seen: state.cards(viewer), unseen: 0 }
  } else {
    KnownHand { seen: [], unseen: counts[seat] }
  })

  stage: Stage = match state.phase {
    :planning(_) => :open(state.seats_not_across())
    :acting(turn) => :acting(turn)
    :won => :won
    :lost => :lost
  }

  is_order_agreed = state.phase is :acting(_)
  Forecast { troop: state.troop, round: state.round, stage, is_order_agreed, hands }
}

pub fn Forecast.card_counts(self) -> List<Size> { @hands.map(held => held.size()) }

pub fn Forecast.playable(self, seat: Size) -> List<Card> { @hands[seat].playable() }

// Begins this gibbon's turn, unless it already has. It's refused if the gibbon can't move next.
pub fn Forecast.begin(edit self, seat: Size) -> Turn {
  if @stage is :open(seats) and seats.has(seat) {
    order = [seat] + seats.filter(other => other != seat)
    @stage = :acting(begin_turn(edit @troop, order))
  }

  if @stage is :acting(turn) and turn.seat == seat { turn } else { fail Refusal.not_your_turn }
}

// The forecast one step later.
pub fn Forecast.after(take self, step: Step) -> Forecast {
  Step { seat, action } = step
  var turn = @begin(seat)
  if turn.refusal(@troop, @playable(seat), action) is some(refusal) { fail refusal }
  turn.perform(edit @troop, action)
  if action is :leap(_, _, card) | :hang(card) { @hands[seat].spend(card) }

  can_go_on = not @troop.is_across(seat) and @hands[seat].size() > 0
  if @troop.is_everyone_across() {
    @stage = :won
  } else if action is :leap(_, _, _) and can_go_on {
    @stage = :acting(turn)
  } else if not turn.waiting.is_empty() {
    @pass_to(turn.waiting)
  } else if @round == last_round {
    @stage = :lost
  } else {
    @begin_round()
  }

  self
}

fn Forecast.begin_round(edit self) {
  spec before = old self
  claim @round == before.round + 1 and @troop.widening == before.troop.widening + 1
  claim rulebook.nobody_has_moved(before.troop, @troop, phase_of(self))
  claim everyone_has_drawn(before, self)
  claim not @is_order_agreed and has_new_round(self)

  @round += 1
  @troop.widen_gaps()
  for edit held in @hands { held.draw() }
  @is_order_agreed = false
  @pass_to(@troop.seats_not_across())
}

// The next turn begins at once if there's no choice of whose it is.
fn Forecast.pass_to(edit self, waiting: [Size]) {
  @stage = if @is_order_agreed or waiting.size == 1 {
    :acting(begin_turn(edit @troop, waiting))
  } else {
    :open(waiting)
  }
}

// Whether two games differ only in what other seats hold, and in what anyone will draw.
pub spec fn show_the_same(one: Game, other: Game, viewer: Size) -> Bool {
  one.troop == other.troop
    and one.round == other.round
    and one.phase == other.phase
    and one.card_counts() == other.card_counts()
    and if viewer < one.troop.gibbons.size { one.cards(viewer) == other.cards(viewer) }
}

pub proof fn hidden_cards_are_left_out(one: Game, other: Game, viewer: Size) {
  require show_the_same(one, other, viewer)
  claim if Forecast(one, viewer) returns first and Forecast(other, viewer) returns second {
    first == second
  }
}
