// Proves that adopting steps is the same as trying them. Nothing calls this code.
part of plan

import ./command { Name }

type Verdict = accepted(Plan) | refused(reason: Text)

// What comes of typing `try` for each step, from an empty plan, until one is refused.
fn tried(now: Forecast, names: [Text], owner: Size, steps: [Step]) -> Verdict {
  proved require are_distinct(names)
  claim match result {
    :accepted(plan) => plan.steps == steps and reached(now, steps) is not none
    :refused(reason) => is_first_refusal(reason, now, steps, names)
  }

  var plan = Plan {}
  for at, step in steps {
    invariant plan.steps == steps[..at] and reached(now, steps[..at]) is not none

    name = Name.of(names[step.seat]) else panic("each member has a good name")
    _ = plan.answer(now, names, [], owner, :add(name, step.action)) catch refused {
      return :refused("at step {at + 1}, {refused.reason}")
    }
  }

  :accepted(plan)
}

fn adopted(
  take mine: Plan,
  now: Forecast,
  names: [Text],
  shared_plans: [SharedPlan],
  owner: Size,
  name: Name,
) -> Verdict {
  _ = mine.answer(now, names, shared_plans, owner, :adopt(name)) catch refused {
    return :refused(refused.reason)
  }

  :accepted(mine)
}

// Whatever my plan was, I get the plan that trying my friend's steps gives, or else its refusal.
pub proof fn adopting_is_trying(
  mine: Plan,
  now: Forecast,
  names: [Text],
  shared_plans: [SharedPlan],
  owner: Size,
  friend: Size,
  name: Name,
) {
  require are_distinct(names) and friend < names.size and names[friend] == name and friend != owner
  require friend < shared_plans.size and not shared_plans[friend].steps.is_empty()
  claim if adopted(mine, now, names, shared_plans, owner, name) returns first
      and tried(now, names, owner, shared_plans[friend].steps) returns second {
    first == second
  }

  steps = shared_plans[friend].steps
  prove every at in 0..steps.size { is_last_if_refused(now, steps, at, names) } by {
    a_refusal_is_final(now, steps, at, names)
  }
}

// The rest of this file is steps towards that proof.

spec fn are_distinct(names: [Text]) -> Bool {
  every seat, name in names {
    every earlier in 0..seat { names[earlier] != name }
  }
}

// Where the steps lead from `now`, or none if one of them is illegal.
spec fn reached(now: Forecast, steps: [Step]) -> Forecast? {
  last = steps.last() else return now
  before = try reached(now, steps[..steps.size - 1])
  if before.after(last) returns next { next } else { none }
}

spec fn is_first_refusal(reason: Text, now: Forecast, steps: [Step], names: [Text]) -> Bool {
  any at in 0..steps.size {
    reached(now, steps[..at]) is some(before)
      and numbered_refusal(before, steps[at], at, names) returns _
      and numbered_refusal(before, steps[at], at, names) == reason
  }
}

fn numbered_refusal(before: Forecast, step: Step, at: Int, names: [Text]) -> Text? {
  _ = before.after(step) catch refusal {
    return "at step {at + 1}, {refused_as(names[step.seat], refusal, names).reason}"
  }

  none
}

proof fn no_step_mends_a_plan(now: Forecast, steps: [Step], count: Int) {
  require 0 <= count <= steps.size and reached(now, steps[..count]) is none
  claim reached(now, steps) is none

  if count < steps.size { no_step_mends_a_plan(now, steps[..steps.size - 1], count) }
}

spec fn is_last_if_refused(now: Forecast, steps: [Step], at: Int, names: [Text]) -> Bool {
  if 0 <= at < steps.size
      and reached(now, steps[..at]) is some(before)
      and numbered_refusal(before, steps[at], at, names) returns _
      and numbered_refusal(before, steps[at], at, names) is not none {
    reached(now, steps) is none
      and every later in at + 1..steps.size { reached(now, steps[..later]) is none }
  }
}

proof fn a_refusal_is_final(now: Forecast, steps: [Step], at: Int, names: [Text]) {
  require 0 <= at < steps.size
  claim is_last_if_refused(now, steps, at, names)
}
