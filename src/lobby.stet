// The state that all connections share. It passes each command to its client's family, and posts
// the mail that comes back. A change runs on a draft, so a command that's refused, comes too soon
// or panics leaves no trace.
import codec
import shared_state { SharedState, Table, Tx, Visitor }
import ./command { Command, Name, Refused }
import ./family { ClientId, Mail }
import ./help
import ./post { Post }
import ./roster { Roster }

pub shared port Shared = SharedState<Lobby>

pub type Lobby {
  pub post: Post = Post(),
  memberships: Table<ClientId, Name> = Table(),  // the family of each client that has one
  roster: Roster = Roster(),
  connections_so_far: Int = 0,
  fixed_seed: Int?,
}

fn Lobby.visit_tables(edit self, edit visitor: Visitor) {
  @post.visit_tables(edit visitor)
  @memberships.visit(edit visitor)
  @roster.visit_tables(edit visitor)
}

pub fn new(fixed_seed: Int?) -> SharedState<Lobby> {
  shared_state.new(Lobby { fixed_seed }, Lobby.visit_tables)
}

pub fn Lobby.connect(edit self) -> ClientId {
  @connections_so_far += 1
  client = ClientId { number: @connections_so_far }
  @post.add_client(client)
  client
}

pub fn Lobby.disconnect(edit self, edit tx: Tx, client: ClientId) {
  if copy @memberships.get(client) is some(family_name) {
    var mail: Mail = []
    @roster.lose_connection(edit mail, client, family_name)
    @memberships.remove(client)
    @post.deliver(edit tx, client, mail)
  }

  @post.remove_client(client)
}

pub fn Lobby.run(edit self, edit tx: Tx, client: ClientId, request: Command) {
  // A connection that's being closed has no more say, even if its next line has already arrived.
  claim if (old @post).is_dismissed(client) { identical(self, old self) }

  if @post.is_dismissed(client) { return }

  var mail: Mail = []
  match request {
    :help => @post.reply(edit tx, client, help.commands)
    :rules => @post.reply(edit tx, client, help.rules)
    :join(family_name, name) => {
      @add_membership(client, family_name)
      @roster.join(edit mail, client, family_name, name)
    }
    :rejoin(family_name, key) => {
      @add_membership(client, family_name)
      if @roster.rejoin(edit mail, client, family_name, key) is some(replaced) {
        @memberships.remove(replaced)
        @post.dismiss(edit tx, replaced, "You've rejoined on another connection.")
      }
    }
    :leave => {
      @leave(edit mail, client)
      @post.reply(edit tx, client, "You've left the family.")
    }
    :quit => {
      if @is_member(client) { @leave(edit mail, client) }
      @post.dismiss(edit tx, client, "Goodbye.")
    }
    :say(text) => @roster.at(@family_name_of(client)).say(edit mail, client, text)
    :start => {
      seed = @fixed_seed else Random.below(Int.max_value())
      keys = List.filled_by(family.max_members, _ => codec.hex(Random.bytes(16)))
      @roster.at_to_edit(@family_name_of(client)).start(edit mail, seed, keys)
    }
    :play(play) => @roster.at_to_edit(@family_name_of(client)).play(edit mail, client, play)
    :plan(wish) => @roster.at_to_edit(@family_name_of(client)).plan(edit mail, client, wish)
    :share => @roster.at_to_edit(@family_name_of(client)).share(edit mail, client)
  }

  @post.check_pace(client, mail)
  @post.deliver(edit tx, client, mail)
}

pub fn Lobby.is_member(self, client: ClientId) -> Bool { @memberships.has(client) }

fn Lobby.family_name_of(self, client: ClientId) -> Name {
  @memberships.get(client) else fail Refused { reason: "first, type join FAMILY NAME" }
}

fn Lobby.add_membership(edit self, client: ClientId, family_name: Name) {
  if @is_member(client) { fail Refused { reason: "you're already in a family" } }
  @memberships.put(client, family_name)
}

fn Lobby.leave(edit self, edit mail: Mail, client: ClientId) {
  @roster.leave(edit mail, client, @family_name_of(client))
  @memberships.remove(client)
}
