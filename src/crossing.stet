// A crossing that's under way: its game, and all that begins and ends with that game.
import sha256
import ./forecast { Step }
import ./game { Game }
import ./plan { Plan, SharedPlan }

// Each seat has a key that wins it back, a private plan and a shared one.
pub data Crossing {
  game: Game,
  keys: List<Text>,
  plans: List<Plan>,
  shared_plans: List<SharedPlan>,
}

pub fn Crossing.new(take game: Game, keys: [Text]) -> Crossing {
  Crossing {
    game,
    keys,
    plans: List.filled(keys.size, Plan {}),
    shared_plans: List.filled(keys.size, SharedPlan {}),
  }
}

pub fn Crossing.seat_with_key(self, key: Str) -> Size? {
  @keys.find_where(other => sha256.constant_time_eq(other, key))
}

// Replaces the game with `next`, and brings the plans up to date. `played` is the move that led to
// it, if one did. Returns the seats whose plans no longer fit.
pub fn Crossing.update(edit self, take next: Game, played: Step?) -> List<Size> {
  is_order_just_agreed = @game.phase is :planning(_) and next.phase is :acting(_)
  @game = next
  if played is some(step) {
    @shared_plans = @shared_plans.map(shared_plan => shared_plan.after(step))
  }

  if played is not none or is_order_just_agreed { @refit_plans(played) } else { [] }
}

// Leaves each seat what remains of its plan, and returns the seats whose plans it had to clear.
fn Crossing.refit_plans(edit self, played: Step?) -> List<Size> {
  spec before = old self
  claim identical(self, Crossing { ..before, plans: @plans }) and @plans.size == before.plans.size
  claim every seat, was in before.plans {
    was.remainder(@game, seat, played) returns _
      and @plans[seat] == (was.remainder(@game, seat, played) else Plan {})
  }

  claim every seat: Size {
    result.has(seat)
      == (seat < @plans.size and before.plans[seat].remainder(@game, seat, played) is none)
  }

  var cleared = List<Size>()
  for seat in 0..@plans.size {
    left = @plans[seat].remainder(@game, seat, played)
    if left is none { cleared.push(seat) }
    @plans[seat] = left else Plan {}
  }

  cleared
}
