// Handles one connection: it runs each line as a command, and sends whatever is in the outbox.
import net
import shared_state
import tasks
import server/listener
import ./command
import ./contest { late_done_time }
import ./mail { ClientId }
import ./state { Shared }

const max_line_size = 256

pub const options: listener.Options = listener.Options {
  idle_timeout: 30m,
  shutdown_timeout: 4s,
  files_per_connection: 0,
  memory_per_connection: 128 << 10,  // a full outbox, and a game
  limits: tasks.Limits { cpu: :per_slice(10s), memory: 4 << 20 },

  // A busy connection can last for hours, so a new one mustn't wait in line behind it.
  queues_new_callers: false,
}

// However a connection ends, its Visit is dropped.
unique type Visit { client: ClientId } cleanup disconnect(client)

fn disconnect(client: ClientId) {
  shared_state.change(Shared, (state, tx) => state.disconnect(edit tx, client))
}

pub fn handle_connection(edit connection: listener.Connection) {
  visit = Visit { client: shared_state.change(Shared, (state, tx) => state.connect(edit tx)) }
  var late_until = Clock.monotonic()
  loop {
    outbox = shared_state.change(Shared, (state, _) => state.mail.collect(visit.client))
    connection.send(outbox.text)
    if outbox.is_last { return }

    if outbox.time_up is :queued {
      connection.flush()
      late_until = Clock.monotonic() + late_done_time
    }

    connection.mark_idle()
    if outbox.time_up is not :past { wait_out_time_up(edit connection, visit.client, late_until) }
    line = connection.read_line_or(
      max_line_size,
      mail.bell(visit.client),
      () => has_mail(visit.client),
    ) else continue
    if not line.trim().is_empty() { run_line(visit.client, line) }
  }
}

fn has_mail(client: ClientId) -> Bool {
  shared_state.read(Shared, state => state.mail.is_waiting_for(client))
}

// Returns once there's a line to read or mail to send, or the time for a late `done` is over. A
// busy server can't tell when a line arrived, so that time lasts until no line is left waiting.
fn wait_out_time_up(edit connection: listener.Connection, client: ClientId, ends: MonotonicTime) {
  while not connection.buffered().has('\n') and connection.buffered_size() <= max_line_size {
    left = ends - Clock.monotonic()
    if left > 0s {
      event = connection.wait_for_more_input_or(mail.bell(client), left, () => has_mail(client))
      if event is :condition_met { return }
    } else if Net.peek(connection.socket) is :quiet {
      return shared_state.change(Shared, (state, _) => state.mail.end_time_up(client))
    } else {
      connection.fill_buffer()
    }
  }
}

fn run_line(client: ClientId, line: [u8]) {
  shared_state.change(
    Shared,
    (state, tx) => state.run(edit tx, client, command.parse(line)),
  ) catch e {
    shared_state.change(
      Shared,
      (state, tx) => state.mail.send(edit tx, client, "Sorry, {e.reason}"),
    )
  }
}

pub fn send_goodbye(socket: net.Conn, reason: listener.EndReason) {
  match reason {
    :full => _ = Net.write(socket, "The server is full. Try again later.\n")
    :draining => _ = Net.write(socket, "The server is shutting down. Goodbye.\n")
    :idle => _ = Net.write(socket, "You've been quiet for too long. Goodbye.\n")
    :too_long => _ = Net.write(socket, "That line is too long. Goodbye.\n")
    :stopped(_) | :closed | :aborted => {}
  }
}
