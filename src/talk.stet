// Handles one connection: it runs each line that arrives, and sends whatever is in the outbox.
import net
import shared_state
import tasks
import server/listener
import ./command { Refused }
import ./family { ClientId }
import ./help
import ./lobby { Shared }
import ./pace { TooSoon }
import ./post

const max_line_size = 1024
const server_is_full = "The server is full.\n"

pub const options: listener.Options = listener.Options {
  idle_timeout: forever,  // A player may wait long for friends. TCP keepalive drops a dead one.
  read_timeout: 60s,
  shutdown_timeout: 4s,
  files_per_connection: 0,
  memory_per_connection: 160 << 10,  // A full outbox, and another that's being sent.
  limits: tasks.Limits { cpu: :per_slice(10s), memory: 4 << 20 },
}

// However the connection ends, even in a panic, the cleanup runs.
unique type Visit { client: ClientId } cleanup disconnect(client)

fn disconnect(client: ClientId) {
  shared_state.change(Shared, (state, tx) => state.disconnect(edit tx, client))
}

pub fn handle_connection(edit connection: listener.Connection) {
  // It has given way to a newcomer. `send_goodbye` would get `:idle`, as it does for a stall.
  converse(edit connection) catch :full { connection.send(server_is_full) }
}

fn converse(edit connection: listener.Connection) {
  visit = Visit { client: shared_state.change(Shared, (state, _) => state.connect()) }
  connection.send(help.greeting)
  var next_line: List<u8>? = none, is_in_long_line = false
  loop {
    outbox = shared_state.change(Shared, (state, _) => state.post.take_outbox(visit.client))
    connection.send(outbox.text)
    if outbox.is_last { return }

    is_member = shared_state.read(Shared, state => state.is_member(visit.client))
    connection.evict_when_full = if is_member { :never } else { :any_idle }
    connection.mark_idle()
    signal = post.output_signal(visit.client)
    if next_line is none {
      next_line = connection.read_line_or(
        max_line_size,
        signal,
        () => has_output(visit.client),
      ) catch :too_long {
        // It's dropped a piece at a time, so that the outbox is still sent while the rest arrives.
        connection.skip(max_line_size)
        is_in_long_line = true
        continue
      }
    }

    line = next_line.take() else continue
    if replace(edit is_in_long_line, false) {
      refuse(visit.client, "that line is too long")
    } else if not line.trim().is_empty() {
      run_line(visit.client, line) catch TooSoon { delay } {
        if listener.is_draining() { fail listener.EndReason.draining }
        next_line = line  // It's tried again before any more is read.
        connection.flush()
        _ = connection.wait_for(signal, delay, () => has_output(visit.client))
      }
    }
  }
}

fn has_output(client: ClientId) -> Bool {
  shared_state.read(Shared, state => state.post.has_output(client))
}

// People mistype, so a bad line doesn't close the connection.
fn run_line(client: ClientId, line: [u8]) {
  {
    request = command.parse(line)
    shared_state.change(Shared, (state, tx) => state.run(edit tx, client, request))
  } catch Refused { reason } {
    refuse(client, reason)
  }
}

fn refuse(client: ClientId, reason: Str) {
  shared_state.change(Shared, (state, tx) => state.post.reply(edit tx, client, "No: {reason}."))
}

pub fn send_goodbye(socket: net.Conn, reason: listener.EndReason) {
  match reason {
    :full => _ = Net.write(socket, server_is_full)
    :draining => _ = Net.write(socket, "The server is shutting down.\n")
    :idle | :too_long | :stopped(_) | :closed | :aborted => {}
  }
}
