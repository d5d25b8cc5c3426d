// Someone who has a seat in a game, and whether the open round is waiting for them.
import ./mail { ClientId }
import ./road { Seat }
import ./seat_key { SeatKey }

// A round that opens less than this long after someone was cut off still waits for them.
const grace_time = 2m

// A round waits only for those who are thinking.
pub type Attention = thinking | done | away

pub type Presence = connected(ClientId) | cut_off(MonotonicTime) | quit

// Whoever has `key` can take over the seat.
pub data Person { seat: Seat, key: SeatKey, presence: Presence, attention: Attention = :thinking }

pub fn Person.client(self) -> ClientId? {
  if @presence is :connected(client) { client } else { none }
}

// Whether a round that opens now waits for this person.
pub fn Person.is_expected(self, now: MonotonicTime) -> Bool {
  match @presence {
    :connected(_) => true
    :cut_off(at) => now - at < grace_time
    :quit => false
  }
}

pub spec fn sits_at(people: [Person], client: ClientId, seat: Seat) -> Bool {
  any person in people { person.client() == client and person.seat == seat }
}

pub spec fn is_robots(people: [Person], seat: Seat) -> Bool {
  every person in people { person.seat != seat }
}

// A round that opens now waits for those who are connected, or were cut off less than two minutes
// ago, and for nobody else.
pub spec fn is_awaited(person: Person, now: MonotonicTime) -> Bool {
  person.presence is :connected(_) or (person.presence is :cut_off(since) and now - since < 120s)
}

pub spec fn starts_afresh(before: [Person], after: [Person], now: MonotonicTime) -> Bool {
  after.size == before.size and every at, was in before {
    after[at] == Person { ..was, attention: if is_awaited(was, now) { :thinking } else { :away } }
  }
}
