// The state that all connections share. A change runs on a draft, so a command that's refused or
// that panics leaves everything as it was.
import shared_state { SharedState, Tx, Visitor }
import ./command { Command }
import ./help
import ./mail { ClientId, Mail }

pub shared port Shared = SharedState<State>

pub type State { pub mail: Mail = Mail() }

fn State.visit_tables(edit self, edit visitor: Visitor) { @mail.visit_tables(edit visitor) }

pub fn new() -> SharedState<State> { shared_state.new(State {}, State.visit_tables) }

pub fn State.connect(edit self, edit tx: Tx) -> ClientId {
  client = @mail.open()
  @mail.send(edit tx, client, help.welcome)
  client
}

pub fn State.disconnect(edit self, client: ClientId) { @mail.close(client) }

pub fn State.run(edit self, edit tx: Tx, client: ClientId, command: Command) {
  match command {
    :help => @mail.send(edit tx, client, help.commands)
    :quit => @mail.send_last(edit tx, client, "Drive safely.")
  }
}
