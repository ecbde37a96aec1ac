// What each client has yet to be sent, and whether there's room to send it more.
import shared_state { Table, Tx, Visitor }
import tasks
import ./family { ClientId, Mail }
import ./pace { Pace, TextKind, TooSoon }

const max_outbox_size = 64 << 10  // A client that falls further behind than this is disconnected.
const output_added = tasks.Notify.new()

// If `is_last` is set, the connection ends once the text has been sent.
pub data Outbox { text: Text = "", is_last: Bool = false }

data Client { outbox: Outbox = Outbox {}, pace: Pace = Pace() }

pub type Post { clients: Table<ClientId, Client> = Table() }

pub fn Post.new() -> Post { Post {} }

pub fn Post.visit_tables(edit self, edit visitor: Visitor) { @clients.visit(edit visitor) }

pub fn Post.add_client(edit self, client: ClientId) { @clients.put(client, Client {}) }

pub fn Post.remove_client(edit self, client: ClientId) { @clients.remove(client) }

pub fn Post.reply(edit self, edit tx: Tx, client: ClientId, text: Str) {
  @enqueue(edit tx, client, :reply, text, Clock.monotonic())
}

pub fn Post.dismiss(edit self, edit tx: Tx, client: ClientId, last_words: Str) {
  @reply(edit tx, client, last_words)
  @clients.at_to_edit(client).outbox.is_last = true
}

pub fn Post.is_dismissed(self, client: ClientId) -> Bool { @clients.at(client).outbox.is_last }

// Fails if this mail would come too fast for someone. A reply to its sender alone never does.
pub fn Post.check_pace(self, sender: ClientId, mail: Mail) {
  if kind_of(mail, sender) is :reply { return }

  now = Clock.monotonic()
  sender_pace = @clients.at(sender).pace
  var delay = 0s
  for letter in mail {
    reader = @clients.at(letter.to)
    if reader.outbox.is_last { continue }
    delay = max(delay, sender_pace.delay_for(reader.pace, reader.outbox.text.size, now))
  }

  if delay > 0s { fail TooSoon { delay } }
}

pub fn Post.deliver(edit self, edit tx: Tx, sender: ClientId, mail: Mail) {
  kind = kind_of(mail, sender)
  now = Clock.monotonic()
  for letter in mail { @enqueue(edit tx, letter.to, kind, letter.text, now) }
  if kind is :news {
    @clients.at_to_edit(sender).pace.spend_allowance(largest_share(mail), now)
  }
}

fn Post.enqueue(
  edit self,
  edit tx: Tx,
  client: ClientId,
  kind: TextKind,
  text: Str,
  now: MonotonicTime,
) {
  edit reader = @clients.at_to_edit(client)
  reader.pace.count_output(kind, line_size(text), now)
  edit outbox = reader.outbox
  if outbox.is_last { return }
  outbox.is_last = outbox.text.size + text.size > max_outbox_size
  outbox.text.add(if outbox.is_last { "You fell too far behind.\n" } else { "{text}\n" })
  tx.wake_all(output_signal(client))
}

fn kind_of(mail: Mail, sender: ClientId) -> TextKind {
  if mail.all(letter => letter.to == sender) { :reply } else { :news }
}

// The most bytes that this mail has for any one client.
fn largest_share(mail: Mail) -> Size {
  var sizes = Map<ClientId, Size>()
  for letter in mail { sizes.get_or_insert(letter.to, 0) += line_size(letter.text) }
  sizes.values().max() else panic("news has a letter")
}

fn line_size(text: Str) -> Size { text.size + "\n".size }

pub fn output_signal(client: ClientId) -> tasks.Notify { output_added.derive(client.number) }

pub fn Post.has_output(self, client: ClientId) -> Bool { @clients.at(client).outbox.text != "" }

pub fn Post.take_outbox(edit self, client: ClientId) -> Outbox {
  replace(edit @clients.at_to_edit(client).outbox, Outbox {})
}
