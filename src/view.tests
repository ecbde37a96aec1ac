import ./hand { Card, Hand }
import ./sample { two_trees }

const names: List<Text> = ["ann", "bo"]

fn with_hands(anns: [Card], bos: [Card]) -> Game {
  Game(two_trees(), [Hand { cards: anns, pile: [] }, Hand { cards: bos, pile: [] }])
}

test "what ann sees doesn't depend on bo's cards" (bos: [Card; 5], is_ann_first: Bool) {
  var one = with_hands([1, 2], bos), other = with_hands([1, 2], [4, 4, 4, 4, 4])
  order: List<Size> = if is_ann_first { [0, 1] } else { [1, 0] }
  for seat in order {
    one.propose(seat, order)
    other.propose(seat, order)
    expect board(one, names) == board(other, names)
    expect prompt(one, names, 0) == prompt(other, names, 0)
  }
}
