// The friends who play together, and what each of them is told.
part privacy

import ./command { Name, PlanRequest, Play, Refused, seat_named }
import ./crossing { Crossing }
import ./forecast { Forecast, Step }
import ./game { Game, Refusal }
import ./plan { Plan, SharedPlan }
import ./troop { FamilySize }
import ./view

pub const max_members = 5

pub data ClientId { number: Int }
pub data Letter { to: ClientId, text: Text }

// What a command has to tell the players, in order.
pub type Mail = List<Letter>

// All that this mail tells one client.
spec fn heard(mail: [Letter], client: ClientId) -> [Text] {
  opaque
  mail.filter(letter => letter.to == client).map(letter => letter.text)
}

// During a crossing, a member has no client if its connection was lost, or it left once it was
// across.
data Member { name: Name, client: ClientId? }

// During a crossing, a member's position in `members` is its seat.
pub type Family { name: Name, members: List<Member> = [], crossing: Crossing? = none }
  // No connection has two seats, which would show it two hands.
  claim every seat, member in @members {
    if member.client is not none {
      every earlier in 0..seat { @members[earlier].client != member.client }
    }
  }

  // A name picks out one member.
  claim every seat, member in @members {
    every earlier in 0..seat { @members[earlier].name != member.name }
  }

pub fn Family.new(name: Name) -> Family { Family { name } }

pub fn Family.is_deserted(self) -> Bool { @members.all(member => member.client is none) }

pub fn Family.has_set_out(self) -> Bool { @crossing is not none }

pub fn Family.join(edit self, edit mail: Mail, client: ClientId, name: Name) {
  require @find_seat(client) is none

  // While there are cards to hide, a stranger always gets the same answer.
  claim if (old @crossing) is not none {
    fails Refused { reason: "that family has already set out" }
      and mail == old mail
      and identical(self, old self)
  }

  if @has_set_out() { fail Refused { reason: "that family has already set out" } }
  if @members.size >= max_members { fail Refused { reason: "that family is full" } }
  if @members.any(member => member.name == name) {
    fail Refused { reason: "that family already has a gibbon called {name}" }
  }

  @members.push(Member { name, client })
  @announce(edit mail, "{name} joins. {@roll_call()}")
}

// Leaving calls a crossing off, unless this gibbon is across. Then it keeps its place.
pub fn Family.leave(edit self, edit mail: Mail, client: ClientId) {
  seat = @seat_of(client)
  if @crossing is some(crossing) and crossing.game.troop.is_across(seat) {
    @members[seat].client = none
    return @announce(edit mail, "{@members[seat].name} leaves, but is across, so play on.")
  }

  member = @members.remove(seat)
  had_set_out = @has_set_out()
  @end_crossing()
  @announce(edit mail, "{member.name} leaves. {@roll_call()}")
  if had_set_out { @announce(edit mail, "The crossing is called off.") }
}

// During a crossing, the gibbon stays where it is. Unless it's across, the game waits for its
// player.
pub fn Family.lose_connection(edit self, edit mail: Mail, client: ClientId) {
  crossing = @crossing else return @leave(edit mail, client)

  seat = @seat_of(client)
  name = @members[seat].name
  news = if crossing.game.troop.is_across(seat) {
    "{name} lost the connection, but is across, so play on."
  } else {
    "{name} lost the connection. Wait for them, or type leave."
  }

  @members[seat].client = none
  @announce(edit mail, news)
}

// Nothing that a player does once they're across changes the crossing, or anyone's place in it.
pub proof fn being_across_spoils_nothing(family: Family, client: ClientId, event: Event) {
  require family.crossing?.game is some(state)
    and not state.is_over()
    and family.find_seat(client) is some(seat)
    and state.troop.gibbons.get(seat)?.hold == state.troop.trees.home
  claim if outcome(family, client, event) returns after {
    after.family.crossing?.game == family.crossing?.game
      and after.family.crossing?.keys == family.crossing?.keys
      and after.family.members.size == family.members.size
      and every seat, member in family.members {
        after.family.members[seat] == member
          or (member.client == client
            and after.family.members[seat] == Member { ..member, client: none })
      }
  }
}

// Returns the client that had this place, since a dead connection may not have been noticed yet.
pub fn Family.rejoin(edit self, edit mail: Mail, client: ClientId, key: Str) -> ClientId? {
  require @find_seat(client) is none

  // Between crossings, no key opens anything, and nobody hears that one was tried.
  claim if (old @crossing) is none {
    fails Refused { reason: "that key fits no place in that family" }
      and mail == old mail
      and identical(self, old self)
  }

  // Any of this crossing's keys is accepted, and no other. It opens its own seat alone, and finds
  // the crossing and the plans just as they stand.
  claim succeeds == (old self).has_key(key)
  claim if succeeds {
    @crossing is some(crossing) and @find_seat(client) is some(own) and crossing.keys[own] == key
  }

  claim identical(self, Family { ..old self, members: @members })

  crossing = @crossing else fail wrong_key()
  seat = crossing.seat_with_key(key) else fail wrong_key()
  replaced = replace(edit @members[seat].client, client)
  @announce(edit mail, "{@members[seat].name} is back.")
  @show(edit mail, crossing.game, seat)
  replaced
}

spec fn Family.has_key(self, key: Str) -> Bool {
  @crossing is some(crossing) and crossing.keys.has(key)
}

fn wrong_key() -> Refused { Refused { reason: "that key fits no place in that family" } }

fn Family.end_crossing(edit self) {
  @crossing = none
  @members.retain(member => member.client is not none)
}

pub fn Family.say(self, edit mail: Mail, client: ClientId, text: Str) {
  @announce(edit mail, "<{@members[@seat_of(client)].name}> {text}")
}

// `new_keys` has enough for the largest family.
pub fn Family.start(edit self, edit mail: Mail, seed: Int, new_keys: [Text]) {
  claim if succeeds {
    @crossing is some(crossing) and crossing.keys == new_keys[..@members.size]
  }

  if @has_set_out() { fail Refused { reason: "you've already set out" } }
  size = FamilySize.of(@members.size) else fail Refused { reason: "it takes 2 to 5 gibbons" }
  keys = new_keys[..size]
  for seat, key in keys {
    @tell(edit mail, seat, "If you're cut off, come back with: rejoin {@name} {key}")
  }

  @set_out(edit mail, game.deal(seed, size), keys)
}

fn Family.set_out(edit self, edit mail: Mail, take state: Game, keys: [Text]) {
  @show_everyone(edit mail, state)
  @crossing = Crossing(state, keys)
}

pub fn Family.play(edit self, edit mail: Mail, client: ClientId, play: Play) {
  // Nobody else hears of a command that's refused.
  claim if fails { identical(self, old self) and mail == old mail }

  // Only the player whose turn it is can act.
  claim if succeeds and play is :act(_) {
    (old @crossing)?.game.phase is some(:acting(turn)) and (old self).find_seat(client) == turn.seat
  }

  before = @crossing?.game else fail not_set_out()
  seat = @seat_of(client)
  {
    after = @game_after(before, seat, play)
    @report(edit mail, before, after, seat, play)
    @keep_or_end(edit mail, after, seat, play)
  } catch Refusal(refusal) {
    fail Refused { reason: view.explain(refusal, @names()) }
  }
}

// The game as this command would leave it.
fn Family.game_after(self, take state: Game, seat: Size, play: Play) -> Game {
  match play {
    :look | :from(_) => {}
    :order(names) => state.propose(seat, @seats_named(names))
    :agree(number) => state.agree(seat, number)
    :act(action) => state.act(seat, action)
  }

  state
}

// Keeps the game as a command has left it, or ends the crossing if that game is over.
fn Family.keep_or_end(edit self, edit mail: Mail, take state: Game, seat: Size, play: Play) {
  claim @crossing?.game == if state.is_over() { none } else { state }

  // After a move or an agreed order, just those whose plans no longer fit are told so.
  spec step = if play is :act(action) { some(Step { seat, action }) } else { none }
  claim if (old @crossing) is some(before)
      and not state.is_over()
      and (play is :act(_) or (before.game.phase is :planning(_) and state.phase is :acting(_))) {
    every client: ClientId {
      if @find_seat(client) is some(own)
          and own < before.plans.size
          and before.plans[own].remainder(state, own, step) is none {
        heard(mail, client) == heard(old mail, client) + ["Your plan no longer fits."]
      } else {
        heard(mail, client) == heard(old mail, client)
      }
    }
  }

  if state.is_over() {
    @announce(edit mail, "Type start to play again.")
    return @end_crossing()
  }

  edit crossing = @crossing else panic("only a crossing has a game")
  played: Step? = if play is :act(action) { Step { seat, action } } else { none }
  cleared = crossing.update(state, played)
  @tell_each(edit mail, cleared, "Your plan no longer fits.")
}

fn Family.report(self, edit mail: Mail, before: Game, after: Game, seat: Size, play: Play) {
  match play {
    :look => @show(edit mail, after, seat)
    :from(hold) => @tell(edit mail, seat, view.preview(after, seat, hold))
    :order(_) | :agree(_) => @report_vote(edit mail, after, seat)
    :act(action) => {
      @announce(edit mail, view.describe(before, after, @names(), seat, action))
      if after.round == before.round and after.turn_of(seat) is not none {
        @tell(edit mail, seat, view.prompt(after, @names(), seat))
      } else {
        @show_everyone(edit mail, after)
      }
    }
  }
}

fn Family.report_vote(self, edit mail: Mail, state: Game, seat: Size) {
  if state.phase is :planning(_) {
    @announce(edit mail, "{@members[seat].name} votes. {view.vote(state, @names())}")
  } else {
    @announce(edit mail, "The order is agreed.")
    @show_everyone(edit mail, state)
  }
}

pub fn Family.plan(edit self, edit mail: Mail, client: ClientId, request: PlanRequest) {
  // Planning changes nothing but my own plan, and nobody else hears of it.
  claim identical(self, Family { ..old self, crossing: @crossing })
  claim if succeeds {
    (old @crossing) is some(before)
      and @crossing is some(after)
      and @find_seat(client) is some(own)
      and identical(after, Crossing { ..before, plans: after.plans })
      and after.plans == before.plans.with_item_at(own, after.plans[own])
  }

  claim every other: ClientId {
    other == client or heard(mail, other) == heard(old mail, other)
  }

  // Adopting gives me the shared steps of the friend that I named, and no others.
  claim if succeeds
      and request is :adopt(name)
      and @crossing is some(after)
      and @find_seat(client) is some(own) {
    any friend, member in @members {
      member.name == name
        and friend != own
        and after.plans[own].steps == after.shared_plans[friend].steps
    }
  }

  claim if fails { identical(self, old self) and mail == old mail }

  seat = @seat_of(client)
  names = @names()
  edit crossing = @crossing else fail not_set_out()
  now = Forecast(crossing.game, seat)
  reply = crossing.plans[seat].answer(now, names, crossing.shared_plans, seat, request)
  @tell(edit mail, seat, reply)
}

pub fn Family.share(edit self, edit mail: Mail, client: ClientId) {
  // Sharing changes nothing but what can be adopted from me, which is my steps as they are now.
  claim identical(self, Family { ..old self, crossing: @crossing })
  claim if succeeds {
    (old @crossing) is some(before)
      and @crossing is some(after)
      and @find_seat(client) is some(own)
      and identical(after, Crossing { ..before, shared_plans: after.shared_plans })
      and after.shared_plans
        == before.shared_plans.with_item_at(own, SharedPlan { steps: before.plans[own].steps })
  }

  claim if fails { identical(self, old self) and mail == old mail }

  seat = @seat_of(client)
  edit crossing = @crossing else fail not_set_out()
  crossing.plans[seat].check_has_steps()
  steps = crossing.plans[seat].steps
  crossing.shared_plans[seat] = SharedPlan { steps }
  @announce(edit mail, view.shared_plan(steps, seat, @names()))
}

fn not_set_out() -> Refused { Refused { reason: "you haven't set out, so type start" } }

fn Family.show_everyone(self, edit mail: Mail, state: Game) {
  claim every client: ClientId {
    if @find_seat(client) is some(own) {
      view.board(state, @names()) returns _
        and view.prompt(state, @names(), own) returns _
        and heard(mail, client)
          == heard(old mail, client)
            + [view.board(state, @names()), view.prompt(state, @names(), own)]
    } else {
      heard(mail, client) == heard(old mail, client)
    }
  }

  for seat in 0..@members.size {
    invariant every client: ClientId {
      if @find_seat(client) is some(own) and own < seat {
        view.board(state, @names()) returns _
          and view.prompt(state, @names(), own) returns _
          and heard(mail, client)
            == heard(old mail, client)
              + [view.board(state, @names()), view.prompt(state, @names(), own)]
      } else {
        heard(mail, client) == heard(old mail, client)
      }
    }

    @show(edit mail, state, seat)
  }
}

fn Family.show(self, edit mail: Mail, state: Game, seat: Size) {
  @tell(edit mail, seat, view.board(state, @names()))
  @tell(edit mail, seat, view.prompt(state, @names(), seat))
}

fn Family.seats_named(self, names: [Name]) -> List<Size> {
  everyone = @names()
  names.map(name => seat_named(everyone, name))
}

fn Family.find_seat(self, client: ClientId) -> Size? {
  claim every seat, member in @members { (result == seat) == (member.client == client) }

  @members.find_where(member => member.client == client)
}

fn Family.seat_of(self, client: ClientId) -> Size {
  @find_seat(client) else panic("the client is a member")
}

fn Family.names(self) -> List<Text> { @members.map(member => member.name) }

fn Family.roll_call(self) -> Text { "The family: {@names().join(", ")}." }

fn Family.announce(self, edit mail: Mail, text: Str) {
  claim every client: ClientId {
    heard(mail, client)
      == heard(old mail, client) + if @find_seat(client) is none { [] } else { [text] }
  }

  for seat in 0..@members.size {
    invariant every client: ClientId {
      heard(mail, client)
        == heard(old mail, client)
          + if @find_seat(client) is some(own) and own < seat { [text] } else { [] }
    }

    @tell(edit mail, seat, text)
  }
}

fn Family.tell_each(self, edit mail: Mail, seats: [Size], text: Str) {
  claim every client: ClientId {
    heard(mail, client)
      == heard(old mail, client)
        + if @find_seat(client) is some(own) and seats.has(own) { [text] } else { [] }
  }

  for seat in 0..@members.size {
    invariant every client: ClientId {
      heard(mail, client)
        == heard(old mail, client)
          + if @find_seat(client) is some(own) and own < seat and seats.has(own) {
            [text]
          } else {
            []
          }
    }

    if seats.has(seat) { @tell(edit mail, seat, text) }
  }
}

fn Family.tell(self, edit mail: Mail, seat: Size, text: Str) {
  claim every client: ClientId {
    heard(mail, client)
      == heard(old mail, client) + if @find_seat(client) == seat { [text] } else { [] }
  }

  if @members[seat].client is some(client) { mail.push(Letter { to: client, text }) }
}
