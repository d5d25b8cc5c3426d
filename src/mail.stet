// An outbox for each connection. Only a connection's own task writes to its socket, so replies and
// news stay in order, and a player who stops reading delays nobody else.
import shared_state { Table, Tx, Visitor }
import tasks
import ./late_done { Mark }

const max_outbox_size = 64 << 10
const arrived = tasks.Notify.new()

pub type ClientId = distinct Int

// If `is_last` is set, the connection ends once `text` is sent.
pub data Outbox { text: Text = "", is_last: Bool = false, late_mark: Mark = :clear }

pub type Mail { outboxes: Table<ClientId, Outbox> = Table(), opened: Int = 0 }

pub fn Mail.new() -> Mail { Mail {} }

pub fn Mail.visit_tables(edit self, edit visitor: Visitor) { @outboxes.visit(edit visitor) }

// What a client's task waits on.
pub fn bell(client: ClientId) -> tasks.Notify { arrived.derive(Int(client)) }

pub fn Mail.open(edit self) -> ClientId {
  @opened += 1
  client = ClientId(@opened)
  @outboxes.put(client, Outbox {})
  client
}

pub fn Mail.close(edit self, client: ClientId) { @outboxes.remove(client) }

pub spec fn Mail.outbox_of(self, client: ClientId) -> Outbox? { @outboxes.get(client) }

// Adds `message` and a line ending.
pub fn Mail.send(edit self, edit tx: Tx, client: ClientId, message: Str) {
  claim every other: ClientId {
    other == client or @outbox_of(other) == (old self).outbox_of(other)
  }

  if @outboxes.at(client).text.size + message.size > max_outbox_size {
    @send_last(edit tx, client, "You've fallen too far behind. Goodbye.")
  } else {
    @add(edit tx, client, message, is_last: false)
  }
}

pub fn Mail.send_each(edit self, edit tx: Tx, client: ClientId, messages: [Text]) {
  claim every message in messages { Mail.send(_, _, client, message) called }

  for message in messages { @send(edit tx, client, message) }
}

pub fn Mail.send_to_all(edit self, edit tx: Tx, clients: [ClientId], message: Str) {
  for client in clients { @send(edit tx, client, message) }
}

pub fn Mail.send_last(edit self, edit tx: Tx, client: ClientId, message: Str) {
  @add(edit tx, client, message, is_last: true)
}

fn Mail.add(edit self, edit tx: Tx, client: ClientId, message: Str, is_last: Bool) {
  edit outbox = @outboxes.at_to_edit(client)
  if outbox.is_last { return }
  outbox.text.add("{message}\n")
  outbox.is_last = is_last
  tx.wake_all(bell(client))
}

pub fn Mail.is_hung_up(self, client: ClientId) -> Bool { @outboxes.at(client).is_last }

pub fn Mail.is_waiting_for(self, client: ClientId) -> Bool {
  not @outboxes.at(client).text.is_empty()
}

pub fn Mail.collect(edit self, client: ClientId) -> Outbox {
  edit outbox = @outboxes.at_to_edit(client)
  outbox.late_mark.note_collected()
  Outbox {
    text: replace(edit outbox.text, ""),
    is_last: outbox.is_last,
    late_mark: outbox.late_mark,
  }
}

// Notes that these clients' outboxes hold a `Time's up.`
pub fn Mail.queue_late_marks(edit self, clients: [ClientId]) {
  claim every client in clients { @outbox_of(client)?.late_mark == :queued }

  for client in clients { @outboxes.at_to_edit(client).late_mark = :queued }
}

pub fn Mail.late_mark(self, client: ClientId) -> Mark { @outboxes.at(client).late_mark }

pub fn Mail.late_mark_to_edit(edit self, client: ClientId) -> edit Mark {
  @outboxes.at_to_edit(client).late_mark
}

test "a client that never reads is cut off, and its outbox stops growing" {
  var mail = Mail(), tx = Tx.for_test()
  client = mail.open()
  for _ in 0..200 { mail.send(edit tx, client, "x".repeat(1023)) }
  outbox = mail.collect(client)
  expect outbox.is_last
  expect outbox.text.lines().size == 65
  expect outbox.text.ends_with("You've fallen too far behind. Goodbye.\n")
}
