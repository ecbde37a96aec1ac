// A player's private plan. It's kept as its steps alone, which are tried again from the crossing as
// it stands whenever they're needed.
part adoption

import ./command { PlanRequest, Refused, seat_named }
import ./forecast { Forecast, Step }
import ./game { Game, Refusal }
import ./view

pub data Plan { steps: List<Step> = [] }

// The steps that a player last shared, which the others may adopt. They're kept apart from that
// player's plan, whose later changes are private.
pub data SharedPlan { steps: List<Step> = [] }

// Where the steps lead from `now`, or none if one of them is impossible.
fn replay(take now: Forecast, steps: [Step]) -> Forecast? {
  claim result == reached(old now, steps)

  for at, step in steps {
    invariant reached(old now, steps[..at]) == now

    now = now.after(step) catch _ {
      proof no_step_mends_a_plan(old now, steps, at + 1)
      return none
    }
  }

  now
}

fn Plan.outcome(self, now: Forecast) -> Forecast {
  replay(now, @steps) else panic("a plan that no longer fits has been cleared")
}

// What's left of a plan once play has gone on to `state`, or none if it no longer fits. `played`
// is the move that was made, or none if an order was agreed.
pub fn Plan.remainder(self, state: Game, owner: Size, played: Step?) -> Plan? {
  if @steps.is_empty() { return self }
  if played is not none and played != @steps.first() { return none }
  steps = if played is none { @steps[..] } else { @steps[1..] }
  if replay(Forecast(state, owner), steps) is none { none } else { Plan { steps } }
}

// What's left of shared steps after a real move. No draw clears them, as that would tell of a card.
pub fn SharedPlan.after(self, played: Step) -> SharedPlan {
  if @steps.first() == played { SharedPlan { steps: @steps[1..] } } else { SharedPlan {} }
}

// Carries out a request of the plan's owner, and returns the reply. `shared_plans` has one for each
// seat.
pub fn Plan.answer(
  edit self,
  now: Forecast,
  names: [Text],
  shared_plans: [SharedPlan],
  owner: Size,
  request: PlanRequest,
) -> Text {
  claim if fails { self == old self }

  match request {
    :add(name, action) => {
      step = Step { seat: seat_named(names, name), action }
      var before = @outcome(now)
      _ = before.begin(step.seat) catch refusal { fail refused_as(name, refusal, names) }
      after = before.after(step) catch refusal { fail refused_as(name, refusal, names) }
      @steps.push(step)
      report = view.describe_step(before, after, names, step)
      "Step {@steps.size}: {report}\n{view.whats_next(after, names)}"
    }
    :options(name) => {
      seat = seat_named(names, name)
      var ahead = @outcome(now)
      turn = ahead.begin(seat) catch refusal { fail refused_as(name, refusal, names) }
      view.planned_options(ahead, turn)
    }
    :show => view.whole_plan(@steps, @outcome(now), names)
    :undo | :undo_all => {
      @check_has_steps()
      @steps.truncate(if request is :undo { @steps.size - 1 } else { 0 })
      @summary(now, names)
    }
    :adopt(name) => {
      friend = seat_named(names, name)
      if friend == owner { fail Refused { reason: "that's your own plan" } }
      steps = shared_plans[friend].steps
      if steps.is_empty() { fail Refused { reason: "{name} has no plan to adopt" } }
      check_steps(now, steps, names)
      @steps = steps
      @summary(now, names)
    }
  }
}

pub fn Plan.check_has_steps(self) {
  if @steps.is_empty() { fail Refused { reason: "your plan is empty" } }
}

fn Plan.summary(self, now: Forecast, names: [Text]) -> Text {
  count = @steps.size.with_noun("step", "steps")
  "Your plan has {count}.\n{view.whats_next(@outcome(now), names)}"
}

// Fails with the refusal of the first step that's illegal.
fn check_steps(take now: Forecast, steps: [Step], names: [Text]) {
  claim if succeeds { reached(old now, steps) is not none }
  claim if fails Refused { reason } { is_first_refusal(reason, old now, steps, names) }

  for at, step in steps {
    invariant reached(old now, steps[..at]) == now

    now = now.after(step) catch refusal {
      refused = refused_as(names[step.seat], refusal, names)
      fail Refused { reason: "at step {at + 1}, {refused.reason}" }
    }
  }
}

fn refused_as(name: Str, refusal: Refusal, names: [Text]) -> Refused {
  Refused { reason: "as {name}, {view.explain(refusal, names)}" }
}
