// A game, and the people and robots who are playing it.
part secrecy

import codec
import shared_state { Tx }
import ./command { Move }
import ./game { Game }
import ./mail { ClientId, Mail }
import ./picture
import ./refusal { Refusal, because }
import ./report
import ./road { Mile, Seat }
import ./robot
import ./room { Guest }
import ./survey

// A round has no clock until someone is done. Then the others have this long.
const turn_time = 2m
const warning_time = 20s

// A `done` that arrives this soon after the clock ran out was meant for the round that closed.
const late_done_time = 3s

type Countdown = stopped | running(ends: MonotonicTime, has_warned: Bool) | ran_out(MonotonicTime)

// A round doesn't wait for someone who's away, meaning that they were gone when it opened.
type Attention = thinking | done | away

// `client` is none while the person has no connection. Whoever has `key` can take over the seat.
data Person { seat: Seat, key: Text, client: ClientId?, attention: Attention = :thinking }

pub type Contest { game: Game, people: List<Person>, countdown: Countdown = :stopped }

pub fn Contest.new(guests: [Guest], seed: Int) -> Contest {
  var people = List<Person>()
  for seat, guest in guests {
    if guest.client is some(client) {
      people.push(Person { seat, key: codec.hex(Random.bytes(16)), client })
    }
  }

  Contest { game: Game(guests.map(guest => guest.name), seed), people }
}

pub fn Contest.clients(self) -> List<ClientId> { @people.filter_map(person => person.client) }

pub fn Contest.keys(self) -> List<Text> { @people.map(person => person.key) }

pub fn Contest.is_over(self) -> Bool { @game.board.phase is :over }

fn Contest.position_of(self, client: ClientId) -> Int {
  @people.find_where(person => person.client == client) else panic("the client plays in this game")
}

pub fn Contest.announce_start(self, edit mail: Mail, edit tx: Tx) {
  for person in @people {
    client = person.client else continue
    mail.send(edit tx, client, "The game begins. You build the {picture.mascot(person.seat).name}.")
    mail.send(edit tx, client, "If you get cut off, come back with: rejoin {person.key}")
  }

  mail.send_to_all(edit tx, @clients(), report.overview(@game.board))
}

pub fn Contest.play(
  edit self,
  edit mail: Mail,
  edit tx: Tx,
  client: ClientId,
  move: Move,
  now: MonotonicTime,
) fails Refusal {
  // Nobody else is sent anything, not even a sign that an order was given.
  claim if move is not :done {
    every other: ClientId {
      other == client or mail.outbox_of(other) == (old mail).outbox_of(other)
    }
  }

  claim if move is not :done {
    identical(self, Contest { ..old self, game: @game })
      and identical(@game.board, (old @game).board)
  }

  seat = @people[@position_of(client)].seat
  match move {
    :look => mail.send(edit tx, client, @briefing(seat))
    :survey(mile, feet) => {
      mail.send(edit tx, client, survey.report(@game.board, seat, @game.plan_of(seat), mile, feet))
    }
    :bid(plot, dollars) => {
      @game.bid(seat, plot, dollars)
      mail.send(edit tx, client, @orders(seat))
    }
    :raise(mile, feet) => {
      @game.raise(seat, mile, feet)
      mail.send(edit tx, client, @orders(seat))
    }
    :done => @finish_turn(edit mail, edit tx, client, now)
  }
}

fn Contest.orders(self, seat: Seat) -> Text {
  report.orders(@game.bids_of(seat), @game.plan_of(seat))
}

fn Contest.briefing(self, seat: Seat) -> Text {
  "{report.overview(@game.board)}\nYou build the {picture.mascot(seat).name}. {@orders(seat)}"
}

fn Contest.finish_turn(
  edit self,
  edit mail: Mail,
  edit tx: Tx,
  client: ClientId,
  now: MonotonicTime,
) fails Refusal {
  if @countdown is :ran_out(at) and now - at < late_done_time {
    fail because("that round has just closed, and this is a new one.")
  }

  edit person = @people[@position_of(client)]
  if person.attention is :done {
    fail because("you're already done. You can still change your orders.")
  }

  person.attention = :done
  name = @game.board.names[person.seat]

  awaited =
    @people.filter(each => each.attention is :thinking).map(each => @game.board.names[each.seat])
  if awaited.is_empty() { return @close_round(edit mail, edit tx) }
  mail.send_to_all(edit tx, @clients(), "{name} is done. Waiting for {awaited.join(", ")}.")
  if @countdown is not :running(_, _) {
    @countdown = :running(now + turn_time, false)
    mail.send_to_all(edit tx, @clients(), time_left(turn_time))
  }
}

fn time_left(left: Duration) -> Text { "This round closes in {left.seconds()} seconds." }

// Whether `ring_alarm` has something to do.
pub fn Contest.is_alarm_due(self, now: MonotonicTime) -> Bool {
  :running(ends, has_warned) = @countdown else return false
  now >= if has_warned { ends } else { ends - warning_time }
}

// Warns that time is short, or closes the round with the orders that are in.
pub fn Contest.ring_alarm(edit self, edit mail: Mail, edit tx: Tx, now: MonotonicTime) {
  if not @is_alarm_due(now) { return }
  if @countdown is :running(ends, false) {
    @countdown = :running(ends, true)
    mail.send_to_all(edit tx, @clients(), time_left(warning_time))
  } else {
    mail.send_to_all(edit tx, @clients(), "Time's up.")
    @close_round(edit mail, edit tx)
    @countdown = :ran_out(now)
  }
}

fn Contest.close_round(edit self, edit mail: Mail, edit tx: Tx) {
  claim @game.board.phase != (old @game).board.phase

  // No robot peeks at anyone's orders, and no report can show a losing bid.
  claim never uses Game.bids_of
  claim never uses Game.plan_of

  @countdown = :stopped

  // Robots go last, so a person wins a tie with one.
  for seat in @game.board.seats() {
    if not @people.any(person => person.seat == seat) { @play_robot(seat) }
  }

  if @game.board.phase is :bidding {
    sold = @game.close_bidding()
    mail.send_to_all(edit tx, @clients(), report.sales(@game.board, sold))
  } else {
    day = @game.close_building()
    for person in @people {
      mail.send(edit tx, person.client else continue, report.evening(@game.board, day, person.seat))
    }
  }

  mail.send_to_all(edit tx, @clients(), report.overview(@game.board))
  for edit person in @people {
    person.attention = if person.client is none { :away } else { :thinking }
  }
}

fn Contest.play_robot(edit self, seat: Seat) {
  {
    if @game.board.phase is :bidding {
      for bid in robot.bids(@game.board, seat) { @game.bid(seat, bid.plot, bid.dollars) }
    } else {
      for raise in robot.raises(@game.board, seat) {
        @game.raise(seat, raise.mile, raise.to - raise.from)
      }
    }
  } catch refused {
    panic("a robot's order was refused: {refused.reason}")
  }
}

pub fn Contest.disconnect(edit self, edit mail: Mail, edit tx: Tx, client: ClientId) {
  edit person = @people[@position_of(client)]
  person.client = none
  news = "{@game.board.names[person.seat]} has left."
  mail.send_to_all(edit tx, @clients(), news)
}

// Gives the seat with this key to `client`, and returns the client that had it, if any.
pub fn Contest.rejoin(
  edit self,
  edit mail: Mail,
  edit tx: Tx,
  client: ClientId,
  key: Str,
  now: MonotonicTime,
) -> ClientId? {
  others = @clients()
  edit person = @people.first_where(each => each.key == key) else panic("the key is for this game")
  previous = replace(edit person.client, client)
  if person.attention is :away { person.attention = :thinking }
  seat = person.seat

  if previous is none {
    mail.send_to_all(edit tx, others, "{@game.board.names[seat]} is back.")
  }

  mail.send(edit tx, client, @briefing(seat))
  if @countdown is :running(ends, _) { mail.send(edit tx, client, time_left(max(ends - now, 0s))) }

  previous
}
