import random
import ./command { Name }
import ./game { Game }
import ./playthrough { Happening }
import ./troop { FamilySize }
import ./wander

const everyone: List<Text> = ["ann", "bo", "cy", "di", "ed"]

fn name_of(seat: Size) -> Name { Name.of(everyone[seat]) else panic("it's a good name") }

// Checks a step's reply against the real move. Only an open order makes them differ, since the
// plan can't know whose hang ends next.
fn expect_true_reply(reply: Str, ahead: Forecast, real: Happening, step: Step, names: [Text]) {
  expect ahead.round == real.after.round and ahead.card_counts() == real.after.card_counts()
  expect reply.ends_with("You would win.") == (real.after.phase is :won)
  expect reply.ends_with("You would lose.") == (real.after.phase is :lost)
  var shown = copy ahead
  if real.after.phase is :acting(turn) { expect shown.begin(turn.seat).momentum == turn.momentum }
  expect shown.troop == real.after.troop
  if shown.troop == ahead.troop {
    report = view.describe(real.before, real.after, names, step.seat, step.action)
    expect reply.contains(": {report}\n")
  } else {
    expect ahead.stage is :open(seats) and seats.size > 1
  }
}

// Plans all that happens from `story[0]` on, and then follows it as it's played.
fn expect_to_come_true(story: [Happening], viewer: Size) {
  names = everyone[..story[0].before.card_counts().size]
  now = Forecast(story[0].before, viewer)
  var plan = Plan {}
  for real in story {
    step = real.played() else continue
    reply = plan.answer(now, names, [], viewer, :add(name_of(step.seat), step.action))
    expect_true_reply(reply, plan.outcome(now), real, step, names)
  }

  for at, real in story {
    plan = plan.remainder(real.after, viewer, real.played()) else panic("it still fits")
    expect plan.steps == story[at + 1..].filter_map(later => later.played())
  }
}

test "whatever really happens could have been planned, and goes as the plan showed" (
  seed: Int,
  size: FamilySize,
) {
  set_time_limit(120s)
  story = wander.play(seed, size)
  var rng = random.stream(seed, 2)
  expect_to_come_true(story[rng.below(story.size)..].first_items(25), rng.below(size))
}

test "a plan of a whole crossing comes true" {
  set_time_limit(120s)
  expect_to_come_true(wander.play(each(0..3), each(2..=5)), 1)
}

// Has `viewer` adopt these steps from ann, over another plan, and compares that with trying them.
fn expect_as_if_tried(state: Game, viewer: Size, steps: [Step], before: Plan) {
  names = everyone[..state.card_counts().size]
  now = Forecast(state, viewer)
  var adopted = copy before, tried = Plan {}, last_reply = ""
  reply = adopted.answer(now, names, [SharedPlan { steps }], viewer, :adopt("ann")) catch refused {
    refused.reason
  }

  for at, step in steps {
    request: PlanRequest = :add(name_of(step.seat), step.action)
    last_reply = tried.answer(now, names, [], viewer, request) catch refused {
      expect reply == "at step {at + 1}, {refused.reason}" and adopted == before
      return
    }
  }

  expect adopted == tried
  expect reply.cut('\n').1 is some(next) and last_reply.ends_with("\n{next}")
}

test "adopting steps is trying them, up to the first that's refused" (seed: Int, size: FamilySize) {
  set_time_limit(120s)
  story = wander.play(seed, size)
  var rng = random.stream(seed, 2)
  rest = story[rng.below(story.size)..].first_items(12)
  var steps = rest.filter_map(real => real.played())
  before = Plan { steps: steps[..1] }

  // Each of these may be illegal, or make a later step so.
  for _ in 0..rng.below(3) {
    steps[rng.below(steps.size)].action = :hang(u8(1 + rng.below(4)))
  }

  expect_as_if_tried(rest[0].before, 1 + rng.below(size - 1), steps, before)
}
