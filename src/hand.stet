// A gibbon's private cards.
import random { Rng }
import ./rulebook

pub const max_cards = 5
pub const cards_per_round = 3

pub type Card = u8 where 1 <= it <= 4

// Each gibbon has a pile of its own, made of small shuffled packs, so no run of bad luck is long.
const pack: List<Card> = [1, 1, 2, 2, 3, 3, 4, 4]

pub data Hand { cards: List<Card>, pile: List<Card> }

// A full hand, with a pile that lasts for this many more rounds.
pub fn deal(edit rng: Rng, rounds: u8) -> Hand {
  claim result.cards.size == 5 and result.pile.size >= 3 * rounds

  var hand = Hand { cards: [], pile: [] }
  while hand.pile.size < max_cards + cards_per_round * Int(rounds) {
    var shuffled = copy pack
    rng.shuffle(edit shuffled)
    hand.pile.append(shuffled)
  }

  hand.draw(max_cards)
  hand
}

// Draws `count` cards, or as many as fit.
pub fn Hand.draw(edit self, count: Int) {
  claim rulebook.has_drawn(old self, self, count)

  for _ in 0..min(count, max_cards - @cards.size) {
    @cards.push(@pile.pop() else panic("a pile lasts until nightfall"))
  }

  @cards.sort()
}

pub fn Hand.spend(edit self, card: Card) {
  claim is_permutation(@cards + [card], old @cards) and @pile == old @pile

  _ = @cards.remove(@cards.find(card) else panic("the card is in the hand"))
}
