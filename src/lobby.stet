// The state that all connections share: the families, and what each client has yet to be sent.
// A change runs on a draft, so a command that's refused, comes too soon or panics leaves no trace.
import codec
import shared_state { KeyQueue, SharedState, Table, Tx, Visitor }
import ./command { Command, Name, Refused }
import ./family { ClientId, Family, Mail }
import ./help
import ./post { Post }

const max_deserted_time = 10m  // How long a crossing is kept with nobody connected to it.
const max_deserted_crossings = 1000

pub shared port Shared = SharedState<Lobby>

pub type Lobby {
  pub post: Post = Post(),
  memberships: Table<ClientId, Name> = Table(),  // the family of each client that has one
  families: Table<Text, Family> = Table(),
  deserted: KeyQueue<Text> = KeyQueue(),  // The kept crossings' families, longest deserted first.
  deserted_at: Table<Text, MonotonicTime> = Table(),
  connections_so_far: Int = 0,
  fixed_seed: Int?,
}

fn Lobby.visit_tables(edit self, edit visitor: Visitor) {
  @post.visit_tables(edit visitor)
  @memberships.visit(edit visitor)
  @families.visit(edit visitor)
  @deserted.visit(edit visitor)
  @deserted_at.visit(edit visitor)
}

pub fn new(fixed_seed: Int?) -> SharedState<Lobby> {
  shared_state.new(Lobby { fixed_seed }, Lobby.visit_tables)
}

pub fn Lobby.connect(edit self) -> ClientId {
  @connections_so_far += 1
  client = ClientId { number: @connections_so_far }
  @post.add_client(client)
  client
}

pub fn Lobby.disconnect(edit self, edit tx: Tx, client: ClientId) {
  var mail: Mail = []
  if @memberships.get(client) is some(name) {
    @families.at_to_edit(name).lose_connection(edit mail, client)
    @note_if_deserted(name)
    @memberships.remove(client)
  }

  @post.deliver(edit tx, client, mail)
  @post.remove_client(client)
}

pub fn Lobby.run(edit self, edit tx: Tx, client: ClientId, request: Command) {
  // A connection that's being closed has no more say, even if its next line has already arrived.
  claim if (old @post).is_dismissed(client) { identical(self, old self) }

  if @post.is_dismissed(client) { return }

  var mail: Mail = []
  match request {
    :help => @post.reply(edit tx, client, help.commands)
    :rules => @post.reply(edit tx, client, help.rules)
    :join(family_name, name) => {
      @enter(client, family_name)
      @families.get_or_insert(family_name, Family(family_name)).join(edit mail, client, name)
    }
    :rejoin(family_name, key) => {
      @enter(client, family_name)
      edit joined = @families.get_to_edit(family_name)
        else fail Refused { reason: "there's no such family" }
      if joined.rejoin(edit mail, client, key) is some(replaced) {
        @memberships.remove(replaced)
        @post.dismiss(edit tx, replaced, "You've rejoined on another connection.")
      }
    }
    :leave => {
      @leave(edit mail, client, @family_of(client))
      @post.reply(edit tx, client, "You've left the family.")
    }
    :quit => {
      if @memberships.get(client) is some(name) { @leave(edit mail, client, name) }
      @post.dismiss(edit tx, client, "Goodbye.")
    }
    :say(text) => @families.at(@family_of(client)).say(edit mail, client, text)
    :start => {
      seed = @fixed_seed else Random.below(Int.max_value())
      keys = List.filled_by(family.max_members, _ => codec.hex(Random.bytes(16)))
      @families.at_to_edit(@family_of(client)).start(edit mail, seed, keys)
    }
    :play(play) => @families.at_to_edit(@family_of(client)).play(edit mail, client, play)
    :plan(wish) => @families.at_to_edit(@family_of(client)).plan(edit mail, client, wish)
  }

  @post.check_pace(client, mail)
  @post.deliver(edit tx, client, mail)
}

pub fn Lobby.is_member(self, client: ClientId) -> Bool { @memberships.has(client) }

fn Lobby.family_of(self, client: ClientId) -> Name {
  @memberships.get(client) else fail Refused { reason: "first, type join FAMILY NAME" }
}

// This is the only way to a deserted family, so it's where one whose time is up is forgotten. If
// the family then refuses the client, the draft is dropped, and so no time is added.
fn Lobby.enter(edit self, client: ClientId, family_name: Name) {
  if @is_member(client) { fail Refused { reason: "you're already in a family" } }
  @memberships.put(client, family_name)

  since = @deserted_at.get(family_name) else return
  if Clock.monotonic() - since >= max_deserted_time { @families.remove(family_name) }
  @clear_deserted(family_name)
}

fn Lobby.leave(edit self, edit mail: Mail, client: ClientId, family_name: Name) {
  @families.at_to_edit(family_name).leave(edit mail, client)
  @memberships.remove(client)
  @note_if_deserted(family_name)
}

// Once nobody is connected to a family, only a crossing is worth keeping.
fn Lobby.note_if_deserted(edit self, family_name: Name) {
  if not @families.at(family_name).is_deserted() { return }
  if not @families.at(family_name).has_set_out() { return @families.remove(family_name) }

  @deserted.push_back(family_name)
  @deserted_at.put(family_name, Clock.monotonic())
  if @deserted.size() > max_deserted_crossings and @deserted.first() is some(oldest) {
    @families.remove(oldest)
    @clear_deserted(oldest)
  }
}

fn Lobby.clear_deserted(edit self, family_name: Str) {
  @deserted.remove(family_name)
  @deserted_at.remove(family_name)
}
