// Handles one connection: it runs each line that arrives, and sends whatever is in the outbox.
import net
import shared_state
import tasks
import server/listener
import ./command { Command, Refused }
import ./family { ClientId }
import ./help
import ./lobby { Shared }
import ./pace { TooSoon }
import ./post

const max_line_size = 1024
const server_is_full = "The server is full.\n"

pub const options: listener.Options = listener.Options {
  idle_timeout: forever,  // A player may wait long for friends. TCP keepalive drops a dead one.
  read_timeout: 60s,
  shutdown_timeout: 4s,
  files_per_connection: 0,
  memory_per_connection: 160 << 10,  // A full outbox, and another that's being sent.
  limits: tasks.Limits { cpu: :per_slice(10s), memory: 4 << 20 },
}

// The client has been sent the server's last words to it.
data Dismissed {}

// However the connection ends, even in a panic, the cleanup runs.
unique type Visit { client: ClientId } cleanup disconnect(client)

fn disconnect(client: ClientId) {
  shared_state.change(Shared, (state, tx) => state.disconnect(edit tx, client))
}

pub fn handle_connection(edit connection: listener.Connection) {
  // It has given way to a newcomer. `send_goodbye` would get `:idle`, as it does for a stall.
  converse(edit connection) catch :full { connection.send(server_is_full) }
}

fn converse(edit connection: listener.Connection) {
  visit = Visit { client: shared_state.change(Shared, (state, _) => state.connect()) }
  connection.send(help.greeting)
  loop {
    answer_next_line(edit connection, visit.client) catch Dismissed(_) { return }
  }
}

// People mistype, so a bad line doesn't close the connection.
fn answer_next_line(edit connection: listener.Connection, client: ClientId) {
  {
    line = read_line(edit connection, client)
    if not line.trim().is_empty() { run_when_due(edit connection, client, command.parse(line)) }
  } catch Refused { reason } {
    shared_state.change(Shared, (state, tx) => state.post.reply(edit tx, client, "No: {reason}."))
  }
}

// Waits for a whole line, and sends the outbox meanwhile.
fn read_line(edit connection: listener.Connection, client: ClientId) -> List<u8> {
  signal = post.output_signal(client)
  var is_too_long = false
  loop {
    send_outbox(edit connection, client)
    mark_idle(edit connection, client)
    arrived = connection.read_line_or(
      max_line_size,
      signal,
      () => has_output(client),
    ) catch :too_long {
      // It's dropped a piece at a time, so that the outbox is still sent while the rest arrives.
      connection.skip(max_line_size)
      is_too_long = true
      continue
    }

    line = take arrived else continue
    if is_too_long { fail Refused { reason: "that line is too long" } }
    return line
  }
}

// Tries a command until it no longer comes too soon. Meanwhile it sends the outbox, but reads no
// more lines.
fn run_when_due(edit connection: listener.Connection, client: ClientId, request: Command) {
  while try_to_run(client, request) is some(delay) {
    if listener.is_draining() { fail listener.EndReason.draining }
    connection.flush()
    _ = connection.wait_for(post.output_signal(client), delay, () => has_output(client))
    send_outbox(edit connection, client)
    mark_idle(edit connection, client)
  }
}

// Returns how long to wait before trying again, or none if the command has been run.
fn try_to_run(client: ClientId, request: Command) -> Duration? {
  {
    shared_state.change(Shared, (state, tx) => state.run(edit tx, client, request))
    none
  } catch TooSoon { delay } {
    delay
  }
}

fn send_outbox(edit connection: listener.Connection, client: ClientId) {
  outbox = shared_state.change(Shared, (state, _) => state.post.take_outbox(client))
  connection.send(outbox.text)
  if outbox.is_last { fail Dismissed {} }
}

// In a full server, an idle connection gives way to a newcomer, unless it's in a family.
fn mark_idle(edit connection: listener.Connection, client: ClientId) {
  is_member = shared_state.read(Shared, state => state.is_member(client))
  connection.evict_when_full = if is_member { :never } else { :any_idle }
  connection.mark_idle()
}

fn has_output(client: ClientId) -> Bool {
  shared_state.read(Shared, state => state.post.has_output(client))
}

pub fn send_goodbye(socket: net.Conn, reason: listener.EndReason) {
  match reason {
    :full => _ = Net.write(socket, server_is_full)
    :draining => _ = Net.write(socket, "The server is shutting down.\n")
    :idle | :too_long | :stopped(_) | :closed | :aborted => {}
  }
}
