// Handles one connection: it runs each line as a command, and sends whatever is in the outbox.
import net
import shared_state
import tasks
import server/listener
import ./command
import ./late_done { Mark }
import ./mail { ClientId }
import ./state { Shared }

const max_line_size = 256

pub const options: listener.Options = listener.Options {
  idle_timeout: 30m,
  shutdown_timeout: 4s,
  files_per_connection: 0,
  memory_per_connection: 128 << 10,  // a full outbox, and a game
  limits: tasks.Limits { cpu: :per_slice(10s), memory: 4 << 20 },

  // A busy connection can last for hours, so a new one mustn't wait in line behind it.
  queues_new_callers: false,
}

// However a connection ends, its Visit is dropped.
unique type Visit { client: ClientId } cleanup disconnect(client)

fn disconnect(client: ClientId) {
  shared_state.change(Shared, (state, tx) => state.disconnect(edit tx, client))
}

pub fn handle_connection(edit connection: listener.Connection) {
  visit = Visit { client: shared_state.change(Shared, (state, tx) => state.connect(edit tx)) }
  loop {
    outbox = shared_state.change(Shared, (state, _) => state.mail.collect(visit.client))
    connection.send(outbox.text)
    if outbox.is_last { return }

    var late_mark = outbox.late_mark
    if late_mark is :collected {
      connection.flush()
      late_mark = note_written(visit.client)
    }

    connection.mark_idle()
    if late_mark is :written(until) and stays_quiet(edit connection, visit.client, until) {
      note_caught_up(visit.client)
    }

    line = connection.read_line_or(
      max_line_size,
      mail.bell(visit.client),
      () => has_mail(visit.client),
    ) else continue
    if not line.trim().is_empty() { run_line(visit.client, line) }
  }
}

fn has_mail(client: ClientId) -> Bool {
  shared_state.read(Shared, state => state.mail.is_waiting_for(client))
}

// Starts the three seconds of a `Time's up.` that has just been written, and returns the new mark.
fn note_written(client: ClientId) -> Mark {
  shared_state.change(Shared, (state, _) => {
    state.mail.late_mark_to_edit(client).note_written(Clock.monotonic())
    state.mail.late_mark(client)
  })
}

fn note_caught_up(client: ClientId) {
  shared_state.change(Shared, (state, _) => state.mail.late_mark_to_edit(client).note_caught_up())
}

// Returns false as soon as there's a line to read or mail to send, and true once `until` has passed
// and no input is left waiting.
fn stays_quiet(
  edit connection: listener.Connection,
  client: ClientId,
  until: MonotonicTime,
) -> Bool {
  while not connection.buffered().has('\n') and connection.buffered_size() <= max_line_size {
    left = until - Clock.monotonic()
    if left > 0s {
      event = connection.wait_for_more_input_or(mail.bell(client), left, () => has_mail(client))
      if event is :condition_met { return false }
    } else if Net.peek(connection.socket) is :quiet {
      return true
    } else {
      connection.fill_buffer()
    }
  }

  false
}

fn run_line(client: ClientId, line: [u8]) {
  shared_state.change(
    Shared,
    (state, tx) => state.run(edit tx, client, command.parse(line)),
  ) catch e {
    shared_state.change(
      Shared,
      (state, tx) => state.mail.send(edit tx, client, "Sorry, {e.reason}"),
    )
  }
}

pub fn send_goodbye(socket: net.Conn, reason: listener.EndReason) {
  match reason {
    :full => _ = Net.write(socket, "The server is full. Try again later.\n")
    :draining => _ = Net.write(socket, "The server is shutting down. Goodbye.\n")
    :idle => _ = Net.write(socket, "You've been quiet for too long. Goodbye.\n")
    :too_long => _ = Net.write(socket, "That line is too long. Goodbye.\n")
    :stopped(_) | :closed | :aborted => {}
  }
}
