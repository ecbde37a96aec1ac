// Plays a whole crossing, for tests to look through. The bot and the wanderers make the choices.
import ./forecast { Step }
import ./game { Game }

pub type Choice = order(List<Size>) | move(Step)

// An order that's agreed or a move that's made, with the game on either side of it.
pub data Happening { before: Game, choice: Choice, after: Game }

pub fn Happening.played(self) -> Step? {
  if @choice is :move(step) { step } else { none }
}

// `choose` says what happens next, which may be several moves.
pub fn play(take state: Game, choose: fn(Game) -> List<Choice>) -> List<Happening> {
  var story = List<Happening>()
  while not state.is_over() {
    for choice in choose(state) {
      before = copy state
      match choice {
        :order(order) => for seat in order { state.propose(seat, order) }
        :move(step) => state.act(step.seat, step.action)
      }

      story.push(Happening { before, choice, after: state })
    }
  }

  story
}

pub fn ending(story: [Happening]) -> Game { story[story.size - 1].after }
