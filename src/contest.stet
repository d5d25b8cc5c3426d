// A game, and the people and robots who are playing it.
import shared_state { Tx }
import ./command { Move }
import ./game { Game }
import ./mail { ClientId, Mail }
import ./picture
import ./report
import ./road { Seat }
import ./room { Guest }

// `client` is none once the person has lost their connection.
data Person { seat: Seat, client: ClientId? }

pub type Contest { game: Game, people: List<Person> }

pub fn Contest.new(guests: [Guest], seed: Int) -> Contest {
  var people = List<Person>()
  for seat, guest in guests {
    if guest.client is some(client) { people.push(Person { seat, client }) }
  }

  Contest { game: Game(guests.map(guest => guest.name), seed), people }
}

pub fn Contest.clients(self) -> List<ClientId> { @people.filter_map(person => person.client) }

fn Contest.position_of(self, client: ClientId) -> Int {
  @people.find_where(person => person.client == client) else panic("the client plays in this game")
}

pub fn Contest.announce_start(self, edit mail: Mail, edit tx: Tx) {
  for person in @people {
    client = person.client else continue
    mail.send(edit tx, client, "The game begins. You build the {picture.mascot(person.seat).name}.")
  }

  mail.send_to_all(edit tx, @clients(), report.overview(@game.board))
}

pub fn Contest.play(edit self, edit mail: Mail, edit tx: Tx, client: ClientId, move: Move) {
  match move {
    :look => mail.send(edit tx, client, report.overview(@game.board))
  }
}

pub fn Contest.disconnect(edit self, edit mail: Mail, edit tx: Tx, client: ClientId) {
  edit person = @people[@position_of(client)]
  person.client = none
  news = "{@game.board.names[person.seat]} has left."
  mail.send_to_all(edit tx, @clients(), news)
}
