import random
import ./bot
import ./hand { Card, Hand }
import ./playthrough
import ./reader
import ./sample { bough, far_twig, trunk, two_trees }
import ./troop { FamilySize }
import ./wander

const names: List<Text> = ["ann", "bo"]

fn with_hands(anns: [Card], bos: [Card]) -> Game {
  Game(two_trees(), [Hand { cards: anns, pile: [1, 1, 1] }, Hand { cards: bos, pile: [1, 1, 1] }])
}

test "what ann sees doesn't depend on bo's cards" (bos: [Card; 5], is_ann_first: Bool) {
  var one = with_hands([1, 2], bos), other = with_hands([1, 2], [4, 4, 4, 4, 4])
  order: List<Size> = if is_ann_first { [0, 1] } else { [1, 0] }
  for seat in order {
    one.propose(seat, order)
    other.propose(seat, order)
    expect board(one, names) == board(other, names)
    expect prompt(one, names, 0) == prompt(other, names, 0)
  }
}

// Tries every leap with every card, and compares what happens with what the prompt offers.
fn expect_true_options(state: Game, seat: Size) {
  shown = prompt(state, ["ann", "bo", "cy", "di", "ed"], seat)
  offers = shown.lines().filter(line => line.has(':'))
  for to in 0..state.troop.trees.holds.size {
    offer = offers.first_where(line => line.starts_with("  {hold_name(to)} needs")) else ""
    for style in Style.all {
      lowest = offer.cut_text("{style.name} with ").1.map(rest => rest[0] - '0')
      for card in state.cards(seat) {
        var tried = copy state
        is_allowed = {
          tried.act(seat, :leap(style, to, card))
          true
        } catch _ {
          false
        }

        expect is_allowed == (lowest is some(least) and card >= least)
      }
    }
  }
}

test "the holds that are shown are just those that can be reached" {
  for happening in bot.play(each(0..5), each(2..=5)) {
    if happening.choice is :move(step) { expect_true_options(happening.before, step.seat) }
  }
}

// A few turns from a random game, which is cheaper than all of them.
fn some_turns(seed: Int, size: FamilySize) -> List<(Game, Size)> {
  var turns = wander.turns(seed, size), rng = random.stream(seed, 2)
  rng.shuffle(edit turns)
  turns.truncate(4)
  turns
}

test "the holds that are shown are right in a random game too" (seed: Int, size: FamilySize) {
  set_time_limit(120s)
  for (state, seat) in some_turns(seed, size) { expect_true_options(state, seat) }
}

test "a prompt gives the lowest card for each leap, and the holds ahead that are too far" {
  var state = with_hands([1, 2], [1, 1, 1, 2, 4])
  for seat in 0..2 { state.propose(seat, [1, 0]) }
  state.act(1, :leap(:swing, bough, 1))
  state.act(1, :leap(:swing, trunk, 1))
  expect prompt(state, names, 1).lines() == [
    "Your cards: 1 2 4",
    "Momentum 4. In reach:",
    "  b needs 0: swing with 1+, carry with 1+",
    "  c needs 12: swing with 4+",
    "  d needs 6: swing with 1+, carry with 2+",
    "Too far:",
    "  e needs 21, f needs 20, g needs 17",
    "Your turn: swing, carry, hang or rest. Then: ann.",
  ]
}

// Reads each "c needs 7" in a text. Where a hold has two numbers, the later one counts.
fn needs_in(text: Str) -> Map<Size, Int> {
  words = text.words().list()
  var needs = Map<Size, Int>()
  for at, word in words {
    if word != "needs" { continue }
    needed = words[at + 1].trim_suffix(",").to_int() else panic("a need is a number")
    needs[words[at - 1][0] - 'a'] = needed
  }

  needs
}

// Compares what `from` said in the game `asked` with the leaps that are allowed later in that turn.
fn expect_true_preview(asked: Game, there: Game, seat: Size) {
  turn = there.turn_of(seat) else return
  if there.round != asked.round { return }

  holds = there.troop.trees.holds
  via = there.troop.gibbons[seat].hold
  style: Style = if there.troop.infant == :held_by(seat) { :carry } else { :swing }
  card = there.cards(seat)[0]
  reach = 4 + Int(card) + turn.momentum

  // A player who leaves the infant where it is doesn't read what's said about taking it.
  reply = preview(asked, seat, via)
  has_taken_infant = there.troop.infant != asked.troop.infant
  told = needs_in(if has_taken_infant { reply[..] } else { reply.cut_text("infant").0 })
  next_trunk = holds.find_where(hold => hold.tree > holds[via].tree) else there.troop.trees.home
  for to, hold in holds {
    expect told.has(to) == (holds[via].at_rest.x < hold.at_rest.x <= holds[next_trunk].at_rest.x)
  }

  for to, needed in told {
    refusal: Refusal? = if needed > reach { :blocked(:too_far(needed, reach)) } else { none }
    expect there.refusal(seat, :leap(style, to, card)) == refusal
  }
}

test "a leap needs what `from` said that it would" (seed: Int, size: FamilySize) {
  set_time_limit(120s)
  for (state, seat) in some_turns(seed, size) {
    for first in wander.allowed_leaps(state, seat) {
      var there = copy state
      there.act(seat, first)
      expect_true_preview(state, there, seat)
    }
  }
}

test "`from` is right however many leaps it takes to get there" (seed: Int, size: FamilySize) {
  set_time_limit(120s)
  turns = wander.turns(seed, size)
  for at, (asked, seat) in turns {
    for (there, _) in turns[at..] { expect_true_preview(asked, there, seat) }
  }
}

// Everyone else rests until it's this gibbon's turn, and it goes first in any new round. Returns
// none if night falls before then.
fn at_next_turn(take state: Game, seat: Size) -> Game? {
  while state.turn_of(seat) is none {
    match copy state.phase {
      :acting(turn) => state.act(turn.seat, :rest)
      :planning(_) => {
        order = state.seats_not_across().sorted_by(other => other != seat)
        for voter in order { state.propose(voter, order) }
      }
      :won | :lost => return none
    }
  }

  state
}

test "while I wait, `from` uses the gaps of my next turn" (seed: Int, size: FamilySize) {
  set_time_limit(120s)
  var rng = random.stream(seed, 2)
  for (asked, _) in wander.turns(seed, size) {
    seat = asked.seats_not_across()[rng.below(asked.seats_not_across().size)]
    from = rng.below(asked.troop.trees.holds.size)
    if from == asked.troop.trees.home { continue }
    later = at_next_turn(asked, seat) else {
      expect preview(asked, seat, from) fails :no_more_turns
      continue
    }

    reply = preview(asked, seat, from)
    when = if later.round > asked.round { ", next round" } else { "" }
    expect reply.starts_with("From {hold_name(from)}{when}:\n")

    // `from` keeps another's hang, even if that will have ended by then.
    var as_they_are = copy later.troop
    for other, gibbon in asked.troop.gibbons { as_they_are.set_pull(other, gibbon.pull) }
    for takes_infant in [false, true] {
      there = as_they_are.imagine(seat, from, takes_infant)
      told = needs_in(if takes_infant { reply[..] } else { reply.cut_text("infant").0 })
      expect not told.is_empty() and told.all((to, needed) => needed == there.needed(seat, to))
    }
  }
}

test "`from` lets go of my own hang, as my turn will, but not of anyone else's" {
  var state = with_hands([1, 2], [1, 2])
  for seat in 0..2 { state.propose(seat, [0, 1]) }
  state.act(0, :leap(:carry, bough, 1))
  state.act(0, :hang(2))
  state.act(1, :leap(:swing, bough, 2))
  state.act(1, :hang(1))
  expect preview(state, 1, bough).ends_with("g needs 20")
  for seat in 0..2 { state.propose(seat, [1, 0]) }
  expect state.act(1, :leap(:swing, far_twig, 1)) fails :blocked(:too_far(20, 5))
}

test "`from` says what a leap needs if I take the infant from its holder" {
  var state = with_hands([1, 2], [1, 2])
  for seat in 0..2 { state.propose(seat, [1, 0]) }
  expect preview(state, 1, bough).lines()[1].ends_with("g needs 14")
  expect preview(state, 1, bough).ends_with("g needs 15")
  state.act(1, :leap(:carry, bough, 1))
  expect state.act(1, :leap(:carry, far_twig, 2)) fails :blocked(:too_far(15, 6))
}

test "the lines under the picture give each gibbon's own hold, sag, hang and number of cards" {
  var state = with_hands([1, 2, 3], [1, 2, 4])
  for seat in 0..2 { state.propose(seat, [1, 0]) }
  state.act(1, :leap(:carry, bough, 1))
  state.act(1, :hang(4))
  expect board(state, names).lines().last_items(2) == [
    "ann is on a, and has 3 cards.",
    "bo is on b (down 7) with the infant, hanging with a 4, and has 1 card.",
  ]
}

test "the family is told why a branch springs up between turns" {
  var state = with_hands([1, 2], [1, 2])
  for seat in 0..2 { state.propose(seat, [0, 1]) }
  state.act(0, :rest)
  state.act(1, :leap(:swing, bough, 1))
  state.act(1, :hang(2))
  for seat in 0..2 { state.propose(seat, [0, 1]) }
  before = copy state
  state.act(0, :rest)
  expect describe(before, state, names, 0, :rest)
    == "ann rests. bo stops hanging. (b rises 2, c rises 2, d rises 2)"
}

// With so few characters, names often begin alike, and run out of letters of their own.
type Character = u8 where it < 5
type Spelling = List<Character> where 1 <= it.size <= 3

test "a player can tell each gibbon from the others, whatever their names" (
  spellings: [Spelling; 5],
) {
  spelled = spellings.map(spelling => spelling.map(at => "abm17"[at]).utf8_lossy())
  lines = board(game.deal(0, 5), spelled).lines()[2..]
  captions = lines.last_items(5)

  // A gibbon looks like the first character of its name, unless its line says otherwise.
  told = captions.map(line => (line.cut('(').1 else line).upper_ascii()[0])
  expect Set.of(told).size == 5
  expect reader.crowds(lines[..lines.size - 5].join("\n"))
    == ["a: {Char(told[0])}*{told[1..].utf8_lossy()}"]
  for seat, name in spelled {
    is_first = spelled[..seat].all(earlier => earlier[0] != name[0])
    expect captions[seat].starts_with("{name} is ") == is_first
    expect is_first or told[seat] is 'A'..='Z'
  }
}

test "a gibbon keeps its mark when it's across" {
  story = bot.play(0, 2)
  for happening in story {
    expect board(happening.before, ["ann", "amy"]).contains("\namy (M) is ")
  }

  lines = board(playthrough.ending(story), ["ann", "amy"]).lines()[2..]
  expect lines.last_items(3)
    == ["ann is across.", "amy (M) is across.", "The infant is safely across."]
  expect reader.crowds(lines[..lines.size - 3].join("\n")) == ["s: AM"]
}
