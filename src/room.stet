// A waiting room, where players gather until one of them starts the game.
import ./mail { ClientId }
import ./refusal { Refusal, because }
import ./road { max_owners }

pub const max_name_size = 12

// Names are shown to other players, so they can hold nothing that passes for a message.
pub type Name = Text
  where 1 <= it.size <= max_name_size and it.bytes.all(byte => byte is 'a'..='z' | '0'..='9')

// No person's name has a hyphen. Three are enough, since a room always has a person in it.
const robot_names: List<Text> = ["robo-mabel", "robo-gus", "robo-flo"]

// A robot has no client.
pub data Guest { name: Text, client: ClientId? }

pub type Room { pub readonly guests: List<Guest> = [] }

pub fn Room.new() -> Room { Room {} }

pub fn Room.is_full(self) -> Bool { @guests.size == max_owners }

pub fn Room.clients(self) -> List<ClientId> { @guests.filter_map(guest => guest.client) }

pub fn Room.add_person(edit self, name: Name, client: ClientId) fails Refusal {
  require not @is_full()

  if @guests.any(guest => guest.name == name) {
    fail because("someone here is already called {name}.")
  }

  @guests.push(Guest { name, client })
}

pub fn Room.add_robot(edit self) {
  require not @is_full()

  @guests.push(Guest {
    name: robot_names[@guests.count(guest => guest.client is none)],
    client: none,
  })
}

pub fn Room.remove(edit self, client: ClientId) { @guests.retain(guest => guest.client != client) }

pub fn Room.roll_call(self) -> Text {
  """
    Waiting: {@guests.map(guest => guest.name).join(", ")}.
    Type robot to add a computer rival, or start when everyone's here.
    """
}
