// Proves that nobody is told another's cards or plan. Nothing calls this code.
//
// Each proof runs one command on two families that differ only in cards and plans that `viewer` may
// not see. The viewer is told the same in both, and they still look alike, so it holds for the next
// command.
part of family

spec fn look_alike(one: Family, other: Family, viewer: ClientId) -> Bool {
  one.name == other.name
    and one.members == other.members
    and if one.crossing is some(crossing) {
      other.crossing is some(twin) and crossings_look_alike(crossing, twin, one.find_seat(viewer))
    } else {
      other.crossing is none
    }
}

spec fn crossings_look_alike(one: Crossing, other: Crossing, viewer: Size?) -> Bool {
  game.look_alike(one.game, other.game, viewer)
    and one.keys == other.keys
    and one.shared_plans == other.shared_plans
    and if viewer is some(own) { one.plans.get(own) == other.plans.get(own) }
}

spec fn Family.plan_of(self, client: ClientId) -> Plan? {
  (try @crossing).plans.get(try @find_seat(client))
}

// What a command left behind, and what it had to say.
data Outcome { family: Family, mail: Mail, refusal: Text? = none, dismissed: ClientId? = none }

spec fn seem_the_same(one: Outcome, other: Outcome, viewer: ClientId) -> Bool {
  heard(one.mail, viewer) == heard(other.mail, viewer)
    and one.dismissed == other.dismissed
    and look_alike(one.family, other.family, viewer)
}

// All that can happen to a family, apart from `join`, which has its own claim. Add a case for each
// new method that the lobby calls.
pub type Event =
  | play(Play)
  | plan(PlanRequest)
  | share
  | start(seed: Int, keys: List<Text>)
  | say(Text)
  | leave
  | lose_connection
  | rejoin(key: Text)

fn outcome(take family: Family, client: ClientId, event: Event) -> Outcome {
  var mail: Mail = [], dismissed: ClientId? = none
  {
    match event {
      :play(play) => family.play(edit mail, client, play)
      :plan(request) => family.plan(edit mail, client, request)
      :share => family.share(edit mail, client)
      :start(seed, keys) => family.start(edit mail, seed, keys)
      :say(text) => family.say(edit mail, client, text)
      :leave => family.leave(edit mail, client)
      :lose_connection => family.lose_connection(edit mail, client)
      :rejoin(key) => dismissed = family.rejoin(edit mail, client, key)
    }
  } catch refused {
    return Outcome { family, mail, refusal: refused.reason }
  }

  Outcome { family, mail, dismissed }
}

pub proof fn cards_and_plans_stay_private(
  one: Family,
  other: Family,
  viewer: ClientId,
  client: ClientId,
  event: Event,
) {
  require look_alike(one, other, viewer)

  // Whoever has a member's key is that member, and is shown its cards on rejoining.
  require if client == viewer and event is :rejoin(key) { not one.has_key(key) }

  // Sharing shows a plan.
  require if event is :share { one.plan_of(client) == other.plan_of(client) }

  // A refusal is the same in both, unless it's of another player's action or planning, which only
  // they hear of.
  claim if outcome(one, client, event) returns first
      and outcome(other, client, event) returns second {
    first.refusal == second.refusal or (client != viewer and event is :play(:act(_)) | :plan(_))
  }

  // So is all the rest, except that playing a card shows that it was in the hand.
  claim if outcome(one, client, event) returns first
      and outcome(other, client, event) returns second {
    if event is :plan(_) or (first.refusal is none) == (second.refusal is none) {
      seem_the_same(first, second, viewer)
    }
  }

  if event is :play(play) {
    plays_match(one, other, viewer, client, play)
  } else if event is :plan(request) {
    plans_match(one, other, viewer, client, request)
  } else if event is :share {
    shares_match(one, other, viewer, client)
  } else if event is :rejoin(key) {
    rejoins_match(one, other, viewer, client, key)
  } else {
    other_events_match(one, other, viewer, client, event)
  }
}

fn dealt(take family: Family, state: Game, keys: [Text]) -> Outcome {
  var mail: Mail = []
  family.set_out(edit mail, state, keys)
  Outcome { family, mail }
}

// Of a new deal, a player is only shown their own cards.
pub proof fn a_deal_is_private(
  family: Family,
  viewer: ClientId,
  one: Game,
  other: Game,
  keys: [Text],
) {
  require game.look_alike(one, other, family.find_seat(viewer))
  claim if dealt(family, one, keys) returns first and dealt(family, other, keys) returns second {
    seem_the_same(first, second, viewer)
  }

  prove one.card_counts() == other.card_counts()
}

// Nothing that my plan tells me depends on another's cards, or on what anyone will draw, even me.
pub proof fn a_plan_shows_no_hidden_card(
  one: Family,
  other: Family,
  client: ClientId,
  event: Event,
) {
  require one.members == other.members and event is :plan(_) | :share
  require one.plan_of(client) == other.plan_of(client)
  require one.find_seat(client) is some(seat)
    and one.crossing is some(crossing)
    and other.crossing is some(twin)
    and forecast.show_the_same(crossing.game, twin.game, seat)
    and if event is :plan(:adopt(_)) { crossing.shared_plans == twin.shared_plans }
  claim if outcome(one, client, event) returns first
      and outcome(other, client, event) returns second {
    first.refusal == second.refusal
      and heard(first.mail, client) == heard(second.mail, client)
      and first.family.plan_of(client) == second.family.plan_of(client)
  }

  prove one.names() == other.names()
  prove one.find_seat(client) == other.find_seat(client)

  if one.find_seat(client) is some(seat)
      and one.crossing?.game is some(state)
      and other.crossing?.game is some(twin) {
    forecast.hidden_cards_are_left_out(state, twin, seat)
  }
}

// Nor does whether my plan still fits.
pub proof fn remainders_match(mine: Plan, one: Game, other: Game, owner: Size, played: Step?) {
  require forecast.show_the_same(one, other, owner)
  claim if mine.remainder(one, owner, played) returns first
      and mine.remainder(other, owner, played) returns second {
    first == second
  }
}

// The rest of this file is steps towards those proofs.

proof fn plans_match(
  one: Family,
  other: Family,
  viewer: ClientId,
  client: ClientId,
  request: PlanRequest,
) {
  require look_alike(one, other, viewer)
  claim if outcome(one, client, :plan(request)) returns first
      and outcome(other, client, :plan(request)) returns second {
    seem_the_same(first, second, viewer) and if client == viewer { first.refusal == second.refusal }
  }

  prove one.names() == other.names()
  prove one.find_seat(viewer) == other.find_seat(viewer)
  prove one.find_seat(client) == other.find_seat(client)

  if client == viewer
      and one.find_seat(client) is some(seat)
      and one.crossing?.game is some(state)
      and other.crossing?.game is some(twin) {
    a_plan_shows_no_hidden_card(one, other, client, :plan(request))
  }
}

proof fn shares_match(one: Family, other: Family, viewer: ClientId, client: ClientId) {
  require look_alike(one, other, viewer)
  require one.plan_of(client) == other.plan_of(client)
  claim if outcome(one, client, :share) returns first
      and outcome(other, client, :share) returns second {
    first.refusal == second.refusal and seem_the_same(first, second, viewer)
  }
}

fn reported(family: Family, before: Game, after: Game, seat: Size, play: Play) -> Mail {
  var mail: Mail = []
  family.report(edit mail, before, after, seat, play)
  mail
}

proof fn reports_match(
  one: Family,
  other: Family,
  viewer: ClientId,
  before: (Game, Game),
  after: (Game, Game),
  seat: Size,
  play: Play,
) {
  require one.members == other.members
  require game.look_alike(before.0, before.1, one.find_seat(viewer))
  require game.look_alike(after.0, after.1, one.find_seat(viewer))
  claim if reported(one, before.0, after.0, seat, play) returns first
      and reported(other, before.1, after.1, seat, play) returns second {
    heard(first, viewer) == heard(second, viewer)
  }

  prove one.names() == other.names()

  boards_match(after.0, after.1, one.find_seat(viewer), one.names())
  if one.find_seat(viewer) is some(own) { prompts_match(after.0, after.1, own, one.names()) }
  if reported(one, before.0, after.0, seat, play) returns first
      and reported(other, before.1, after.1, seat, play) returns second {
    // Each kind of report is proved by itself.
    prove if play is :look { heard(first, viewer) == heard(second, viewer) }
    prove if play is :from(_) { heard(first, viewer) == heard(second, viewer) }
    prove if play is :order(_) | :agree(_) { heard(first, viewer) == heard(second, viewer) }
    prove if play is :act(_) { heard(first, viewer) == heard(second, viewer) }
  }
}

proof fn boards_match(one: Game, other: Game, viewer: Size?, names: [Text]) {
  require game.look_alike(one, other, viewer)
  claim if view.board(one, names) returns first and view.board(other, names) returns second {
    first == second
  }
}

proof fn prompts_match(one: Game, other: Game, viewer: Size, names: [Text]) {
  require game.look_alike(one, other, viewer)
  claim if view.prompt(one, names, viewer) returns first
      and view.prompt(other, names, viewer) returns second {
    first == second
  }
}

proof fn plays_match(one: Family, other: Family, viewer: ClientId, client: ClientId, play: Play) {
  require look_alike(one, other, viewer)
  claim if outcome(one, client, :play(play)) returns first
      and outcome(other, client, :play(play)) returns second {
    if client == viewer or play is not :act(_) { first.refusal == second.refusal }
  }

  claim if outcome(one, client, :play(play)) returns first
      and outcome(other, client, :play(play)) returns second {
    if (first.refusal is none) == (second.refusal is none) { seem_the_same(first, second, viewer) }
  }

  if one.crossing?.game is some(state)
      and other.crossing?.game is some(twin)
      and one.find_seat(client) is some(seat) {
    prove one.find_seat(client) == other.find_seat(client)
    if play is :act(action) {
      game.an_action_keeps_them_alike(state, twin, one.find_seat(viewer), seat, action)
    }

    if one.game_after(state, seat, play) returns next
        and other.game_after(twin, seat, play) returns next_twin {
      reports_match(one, other, viewer, (state, twin), (next, next_twin), seat, play)
      if reported(one, state, next, seat, play) returns mail
          and reported(other, twin, next_twin, seat, play) returns twin_mail {
        sequels_match(one, other, viewer, (mail, twin_mail), (next, next_twin), seat, play)
      }
    }
  }
}

fn sequel(take family: Family, take mail: Mail, after: Game, seat: Size, play: Play) -> Outcome {
  family.keep_or_end(edit mail, after, seat, play)
  Outcome { family, mail }
}

proof fn sequels_match(
  one: Family,
  other: Family,
  viewer: ClientId,
  mail: (Mail, Mail),
  after: (Game, Game),
  seat: Size,
  play: Play,
) {
  require look_alike(one, other, viewer) and heard(mail.0, viewer) == heard(mail.1, viewer)
  require game.look_alike(after.0, after.1, one.find_seat(viewer))
  claim if sequel(one, mail.0, after.0, seat, play) returns first
      and sequel(other, mail.1, after.1, seat, play) returns second {
    seem_the_same(first, second, viewer)
  }

  prove one.find_seat(viewer) == other.find_seat(viewer)

  if one.find_seat(viewer) is some(own) and one.plan_of(viewer) is some(mine) {
    played: Step? = if play is :act(action) { Step { seat, action } } else { none }
    remainders_match(mine, after.0, after.1, own, played)
  }

  if sequel(one, mail.0, after.0, seat, play) returns first
      and sequel(other, mail.1, after.1, seat, play) returns second {
    prove first.family.members == second.family.members
    prove first.family.find_seat(viewer) == second.family.find_seat(viewer)
    prove if not after.0.is_over() { first.family.find_seat(viewer) == one.find_seat(viewer) }
    prove heard(first.mail, viewer) == heard(second.mail, viewer)
  }
}

proof fn rejoins_match(one: Family, other: Family, viewer: ClientId, client: ClientId, key: Text) {
  require look_alike(one, other, viewer)
  require if client == viewer { not one.has_key(key) }

  claim if outcome(one, client, :rejoin(key)) returns first
      and outcome(other, client, :rejoin(key)) returns second {
    first.refusal == second.refusal and seem_the_same(first, second, viewer)
  }

  if outcome(one, client, :rejoin(key)) returns first
      and outcome(other, client, :rejoin(key)) returns second {
    prove first.family.members == second.family.members
    prove first.family.names() == second.family.names()
    own = first.family.find_seat(viewer)
    prove own == second.family.find_seat(viewer)
    prove own is none or own == one.find_seat(viewer)
  }
}

proof fn other_events_match(
  one: Family,
  other: Family,
  viewer: ClientId,
  client: ClientId,
  event: Event,
) {
  require look_alike(one, other, viewer)
    and event is :start(_, _) | :say(_) | :leave | :lose_connection
  claim if outcome(one, client, event) returns first
      and outcome(other, client, event) returns second {
    first.refusal == second.refusal and seem_the_same(first, second, viewer)
  }

  prove one.names() == other.names()
  prove one.find_seat(viewer) == other.find_seat(viewer)
  prove one.find_seat(client) == other.find_seat(client)

  if outcome(one, client, event) returns first and outcome(other, client, event) returns second {
    prove first.family.members == second.family.members
    prove first.family.names() == second.family.names()
    prove first.family.find_seat(viewer) == second.family.find_seat(viewer)
    prove heard(first.mail, viewer) == heard(second.mail, viewer) by { cases event }
  }
}
