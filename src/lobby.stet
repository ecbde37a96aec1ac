// The state that all connections share: the families, and what each client has yet to be sent.
// A change runs on a draft, so a command that's refused, comes too soon or panics leaves no trace.
import codec
import shared_state { KeyQueue, SharedState, Table, Tx, Visitor }
import tasks
import ./command { Command, Name, Refused }
import ./family { ClientId, Family, Mail }
import ./help
import ./pace { Pace, TextKind, TooSoon }

const max_outbox_size = 64 << 10  // A client that falls further behind than this is disconnected.
const max_deserted_time = 10m     // How long a crossing is kept with nobody connected to it.
const max_deserted_crossings = 1000
const output_added = tasks.Notify.new()

pub shared port Shared = SharedState<Lobby>

// If `is_last` is set, the connection ends once the text has been sent.
pub data Outbox { text: Text = "", is_last: Bool = false }

data Client { family: Name? = none, outbox: Outbox = Outbox {}, pace: Pace = Pace() }

pub type Lobby {
  clients: Table<ClientId, Client> = Table(),
  families: Table<Text, Family> = Table(),
  deserted: KeyQueue<Text> = KeyQueue(),  // The kept crossings' families, longest deserted first.
  deserted_at: Table<Text, MonotonicTime> = Table(),
  connections_so_far: Int = 0,
  fixed_seed: Int?,
}

fn Lobby.visit_tables(edit self, edit visitor: Visitor) {
  @clients.visit(edit visitor)
  @families.visit(edit visitor)
  @deserted.visit(edit visitor)
  @deserted_at.visit(edit visitor)
}

pub fn new(fixed_seed: Int?) -> SharedState<Lobby> {
  shared_state.new(Lobby { fixed_seed }, Lobby.visit_tables)
}

pub fn Lobby.connect(edit self) -> ClientId {
  @connections_so_far += 1
  client = ClientId { number: @connections_so_far }
  @clients.put(client, Client {})
  client
}

pub fn Lobby.disconnect(edit self, edit tx: Tx, client: ClientId) {
  var mail: Mail = []
  if @clients.at(client).family is some(name) {
    @families.at_to_edit(name).lose_connection(edit mail, client)
    @note_if_deserted(name)
  }

  @deliver(edit tx, client, mail)
  @clients.remove(client)
}

pub fn Lobby.run(edit self, edit tx: Tx, client: ClientId, request: Command) {
  // A connection that's being closed has no more say, even if its next line has already arrived.
  claim if (old self).is_dismissed(client) { identical(self, old self) }

  if @is_dismissed(client) { return }

  var mail: Mail = []
  match request {
    :help => @tell(edit tx, client, help.commands)
    :rules => @tell(edit tx, client, help.rules)
    :join(family_name, name) => {
      @enter(client, family_name)
      @families.get_or_insert(family_name, Family(family_name)).join(edit mail, client, name)
    }
    :rejoin(family_name, key) => {
      @enter(client, family_name)
      edit joined = @families.get_to_edit(family_name)
        else fail Refused { reason: "there's no such family" }
      if joined.rejoin(edit mail, client, key) is some(replaced) {
        @clients.at_to_edit(replaced).family = none
        @dismiss(edit tx, replaced, "You've rejoined on another connection.")
      }
    }
    :leave => {
      @leave(edit mail, client, @family_of(client))
      @tell(edit tx, client, "You've left the family.")
    }
    :quit => {
      if @clients.at(client).family is some(name) { @leave(edit mail, client, name) }
      @dismiss(edit tx, client, "Goodbye.")
    }
    :say(text) => @families.at(@family_of(client)).say(edit mail, client, text)
    :start => {
      seed = @fixed_seed else Random.below(Int.max_value())
      keys = List.filled_by(family.max_members, _ => codec.hex(Random.bytes(16)))
      @families.at_to_edit(@family_of(client)).start(edit mail, seed, keys)
    }
    :play(play) => @families.at_to_edit(@family_of(client)).play(edit mail, client, play)
    :plan(wish) => @families.at_to_edit(@family_of(client)).plan(edit mail, client, wish)
  }

  @check_pace(client, mail)
  @deliver(edit tx, client, mail)
}

pub fn Lobby.is_member(self, client: ClientId) -> Bool { @clients.at(client).family is not none }

fn Lobby.family_of(self, client: ClientId) -> Name {
  @clients.at(client).family else fail Refused { reason: "first, type join FAMILY NAME" }
}

// This is the only way to a deserted family, so it's where one whose time is up is forgotten. If
// the family then refuses the client, the draft is dropped, and so no time is added.
fn Lobby.enter(edit self, client: ClientId, family_name: Name) {
  edit entry = @clients.at_to_edit(client)
  if entry.family is not none { fail Refused { reason: "you're already in a family" } }
  entry.family = family_name

  since = @deserted_at.get(family_name) else return
  if Clock.monotonic() - since >= max_deserted_time { @families.remove(family_name) }
  @clear_deserted(family_name)
}

fn Lobby.leave(edit self, edit mail: Mail, client: ClientId, family_name: Name) {
  @families.at_to_edit(family_name).leave(edit mail, client)
  @clients.at_to_edit(client).family = none
  @note_if_deserted(family_name)
}

// Once nobody is connected to a family, only a crossing is worth keeping.
fn Lobby.note_if_deserted(edit self, family_name: Name) {
  if not @families.at(family_name).is_deserted() { return }
  if not @families.at(family_name).has_set_out() { return @families.remove(family_name) }

  @deserted.push_back(family_name)
  @deserted_at.put(family_name, Clock.monotonic())
  if @deserted.size() > max_deserted_crossings and @deserted.first() is some(oldest) {
    @families.remove(oldest)
    @clear_deserted(oldest)
  }
}

fn Lobby.clear_deserted(edit self, family_name: Str) {
  @deserted.remove(family_name)
  @deserted_at.remove(family_name)
}

fn Lobby.dismiss(edit self, edit tx: Tx, client: ClientId, last_words: Str) {
  @tell(edit tx, client, last_words)
  @clients.at_to_edit(client).outbox.is_last = true
}

fn Lobby.is_dismissed(self, client: ClientId) -> Bool { @clients.at(client).outbox.is_last }

// Fails if this mail would come too fast for someone. A reply to its sender alone never does.
fn Lobby.check_pace(self, sender: ClientId, mail: Mail) {
  if kind_of(mail, sender) is :reply { return }

  now = Clock.monotonic()
  var delay = 0s
  for letter in mail {
    reader = @clients.at(letter.to)
    if reader.outbox.is_last { continue }
    delay =
      max(delay, @clients.at(sender).pace.delay_for(reader.pace, reader.outbox.text.size, now))
  }

  if delay > 0s { fail TooSoon { delay } }
}

fn Lobby.deliver(edit self, edit tx: Tx, sender: ClientId, mail: Mail) {
  kind = kind_of(mail, sender)
  now = Clock.monotonic()
  for letter in mail { @enqueue(edit tx, letter.to, kind, letter.text, now) }
  if kind is :news {
    @clients.at_to_edit(sender).pace.spend_allowance(largest_share(mail), now)
  }
}

fn kind_of(mail: Mail, sender: ClientId) -> TextKind {
  if mail.all(letter => letter.to == sender) { :reply } else { :news }
}

// The most bytes that this mail has for any one client.
fn largest_share(mail: Mail) -> Size {
  var sizes = Map<ClientId, Size>()
  for letter in mail { sizes.get_or_insert(letter.to, 0) += line_size(letter.text) }
  sizes.values().max() else panic("news has a letter")
}

fn line_size(text: Str) -> Size { text.size + "\n".size }

pub fn Lobby.tell(edit self, edit tx: Tx, client: ClientId, text: Str) {
  @enqueue(edit tx, client, :reply, text, Clock.monotonic())
}

fn Lobby.enqueue(
  edit self,
  edit tx: Tx,
  client: ClientId,
  kind: TextKind,
  text: Str,
  now: MonotonicTime,
) {
  @clients.at_to_edit(client).pace.count_output(kind, line_size(text), now)
  edit outbox = @clients.at_to_edit(client).outbox
  if outbox.is_last { return }
  outbox.is_last = outbox.text.size + text.size > max_outbox_size
  outbox.text.add(if outbox.is_last { "You fell too far behind.\n" } else { "{text}\n" })
  tx.wake_all(output_signal(client))
}

pub fn output_signal(client: ClientId) -> tasks.Notify { output_added.derive(client.number) }

pub fn Lobby.has_output(self, client: ClientId) -> Bool { @clients.at(client).outbox.text != "" }

pub fn Lobby.take_outbox(edit self, client: ClientId) -> Outbox {
  replace(edit @clients.at_to_edit(client).outbox, Outbox {})
}
