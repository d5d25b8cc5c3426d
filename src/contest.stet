// A game, and the people and robots who are playing it.
part secrecy

import codec
import shared_state { Tx }
import ./command { Move }
import ./countdown { Countdown, turn_time, warning_time }
import ./game { Day, Game }
import ./late_done
import ./mail { ClientId, Mail }
import ./person { Attention, Person, is_awaited, is_robots, sits_at, starts_afresh }
import ./picture
import ./refusal { Refusal, because }
import ./report
import ./road { Mile, Seat, max_owners }
import ./robot
import ./room { Guest }
import ./seat_key { SeatKey }
import ./survey

pub type Contest {
  game: Game,
  people: List<Person>,
  countdown: Countdown = :stopped,
  ran_out_at: MonotonicTime? = none,  // when the clock last closed a round
  yesterday: Frozen<Day>? = none,     // Every command copies the contest, but needn't copy this.
}
  // The clock runs just when someone is done, and then the round has someone to wait for. That's
  // never someone who has quit.
  claim every pub method {
    if is_wait_fair(old self) { is_wait_fair(self) }
  }

  // Only the clock ends the turn of someone who's cut off.
  claim every pub method except [ring_alarm] {
    every at, was in old @people {
      if was.presence is :cut_off(_) and was.attention is :thinking {
        not has_closed(old self, self) and at < @people.size and @people[at].attention is :thinking
      }
    }
  }

  // However people come and go, a running clock keeps its deadline until the round closes.
  claim every pub method {
    if old @countdown is :running(deadline, _) and not has_closed(old self, self) {
      @countdown is :running(due, _) and due == deadline
    }
  }

  // Nothing that a player does makes the game forget when its clock ran out.
  claim every pub method except [ring_alarm] { @ran_out_at == old @ran_out_at }

  // Whatever is sold or ordered, the last day's record stays until another day ends.
  claim every pub method {
    if has_day_ended(old self, self) {
      @yesterday is some(kept) and kept.number == (old @game).board.day
    } else {
      identical(@yesterday, old @yesterday)
    }
  }

spec fn has_day_ended(before: Contest, after: Contest) -> Bool {
  before.game.board.phase is :building and has_closed(before, after)
}

spec fn is_wait_fair(contest: Contest) -> Bool {
  is_anyone_done = any person in contest.people { person.attention is :done }
  is_anyone_thinking = any person in contest.people { person.attention is :thinking }
  (contest.countdown is :running(_, _)) == is_anyone_done
    and (is_anyone_thinking or not is_anyone_done)
    and every person in contest.people {
      person.presence is not :quit or person.attention is not :thinking
    }
}

pub fn Contest.new(guests: [Guest], seed: Int) -> Contest {
  // Each person sits where they joined, and only a robot's seat is left to a robot.
  claim every at, guest in guests {
    guest.client is none or any person in result.people { person.seat == at }
  }

  claim every person in result.people {
    person.seat < guests.size and person.client() == guests[person.seat].client
  }

  // The first round waits for everyone, with no clock.
  claim every person in result.people { person.attention is :thinking }
  claim result.countdown is :stopped and is_wait_fair(result)
  claim result.ran_out_at is none and result.yesterday is none

  // Nobody can guess a key, since each is a draw of its own from the system's random bytes.
  claim before Random.bytes(size) { size >= 16 }
  claim are_drawn(result.people, Random.bytes.calls)

  var people = List<Person>()
  for seat, guest in guests {
    if guest.client is some(client) {
      key = SeatKey(codec.hex(Random.bytes(16)))
      people.push(Person { seat, key, presence: :connected(client) })
    }
  }

  Contest { game: Game(guests.map(guest => guest.name), seed), people }
}

spec fn are_drawn(people: [Person], draws: [CallOf<Random.bytes>]) -> Bool {
  people.size == draws.size and every at in 0..people.size {
    draws[at].result is some(bytes) and people[at].key == SeatKey(codec.hex(bytes))
  }
}

pub fn Contest.clients(self) -> List<ClientId> { @people.filter_map(person => person.client()) }

pub fn Contest.keys(self) -> List<SeatKey> { @people.map(person => person.key) }

pub fn Contest.is_over(self) -> Bool { @game.board.phase is :over }

// What each key gets from now on.
pub fn Contest.endings(self) -> List<(SeatKey, Text)> {
  require @is_over()

  // Everyone has their own seat's, whether they're here or not.
  claim @yesterday is some(last) and result.size == @people.size and every at, person in @people {
    result[at] == (person.key, report.ending(last.value, @game.board, person.seat))
  }

  day = @yesterday else panic("a game ends with a day")
  @people.map(person => (person.key, report.ending(day.value, @game.board, person.seat)))
}

fn Contest.position_of(self, client: ClientId) -> Int {
  @people.find_where(person => person.client() == client)
    else panic("the client plays in this game")
}

pub fn Contest.announce_start(self, edit mail: Mail, edit tx: Tx) {
  for person in @people {
    client = person.client() else continue
    mail.send(edit tx, client, "The game begins. You build the {picture.mascot(person.seat).name}.")
    mail.send(edit tx, client, "If you get cut off, come back with: rejoin {person.key.expose()}")
  }

  mail.send_to_all(edit tx, @clients(), report.overview(@game.board))
}

pub fn Contest.play(
  edit self,
  edit mail: Mail,
  edit tx: Tx,
  client: ClientId,
  move: Move,
  now: MonotonicTime,
) fails Refusal {
  // An order is given for the sender's own seat and as they typed it, unless it's a robot's.
  claim before Game.bid(_, bidder, plot, dollars) {
    if move is :done {
      is_robots(old @people, bidder)
    } else {
      sits_at(old @people, client, bidder) and move == :bid(plot, dollars)
    }
  }

  claim before Game.raise(_, builder, mile, feet) {
    if move is :done {
      is_robots(old @people, builder)
    } else {
      sits_at(old @people, client, builder) and move == :raise(mile, feet)
    }
  }

  claim before Game.order_billboard(_, builder, mile, feet) {
    if move is :done {
      is_robots(old @people, builder)
    } else {
      sits_at(old @people, client, builder) and move == :billboard(mile, feet)
    }
  }

  // Only the game's rules refuse a move, and one that isn't refused has been made.
  claim if fails {
    Game.bid failed _
      or Game.raise failed _
      or Game.order_billboard failed _
      or survey.report failed _
      or survey.scout failed _
      or Contest.last_report failed _
      or Contest.finish_turn failed _
  }

  claim if succeeds and move is :done { Contest.finish_turn(_, _, _, client, now) returned _ }
  claim if succeeds and move is :bid(_, _) { Game.bid returned _ }
  claim if succeeds and move is :raise(_, _) { Game.raise returned _ }
  claim if succeeds and move is :billboard(_, _) { Game.order_billboard returned _ }

  // A survey or a scout counts the asker's own plan.
  claim before survey.report(_, asker, planned, _, _) {
    sits_at(old @people, client, asker) and planned == (old @game).plan_of(asker)
  }

  claim before survey.scout(_, asker, planned, _) {
    sits_at(old @people, client, asker) and planned == (old @game).plan_of(asker)
  }

  // Nobody else is sent anything, not even a sign that an order was given.
  claim if move is not :done {
    every other: ClientId {
      other == client or mail.outbox_of(other) == (old mail).outbox_of(other)
    }
  }

  claim if move is not :done {
    identical(self, Contest { ..old self, game: @game })
      and identical(@game.board, (old @game).board)
  }

  // Asking for a report changes nothing, and the answer is the one for the asker's own seat.
  claim if move is :report(_) { identical(self, old self) }
  claim if succeeds and move is :report(name) {
    any Contest.last_report(_, reader, asked) returned text {
      sits_at(old @people, client, reader)
        and asked == name
        and Mail.send(_, _, client, text) called
    }
  }

  seat = @people[@position_of(client)].seat
  match move {
    :look => mail.send(edit tx, client, @briefing(seat))
    :report(name) => mail.send(edit tx, client, @last_report(seat, name))
    :survey(mile, feet) => {
      mail.send(edit tx, client, survey.report(@game.board, seat, @game.plan_of(seat), mile, feet))
    }
    :scout(feet) => {
      mail.send(edit tx, client, survey.scout(@game.board, seat, @game.plan_of(seat), feet))
    }
    :bid(plot, dollars) => {
      @game.bid(seat, plot, dollars)
      mail.send(edit tx, client, @orders(seat))
    }
    :raise(mile, feet) => {
      @game.raise(seat, mile, feet)
      mail.send(edit tx, client, @orders(seat))
    }
    :billboard(mile, feet) => {
      @game.order_billboard(seat, mile, feet)
      mail.send(edit tx, client, @orders(seat))
    }
    :done => @finish_turn(edit mail, edit tx, client, now)
  }
}

fn Contest.orders(self, seat: Seat) -> Text {
  report.orders(@game.bids_of(seat), @game.plan_of(seat))
}

fn Contest.briefing(self, seat: Seat) -> Text {
  "{report.overview(@game.board)}\nYou build the {picture.mascot(seat).name}. {@orders(seat)}"
}

fn Contest.last_report(self, reader: Seat, name: Text?) -> Text fails Refusal {
  claim succeeds
    == (@yesterday is not none and (name is none or @game.board.names.any(each => each == name)))

  // It's the text that `close_round` sends to this seat, if the reader is there.
  claim if succeeds and name is none {
    @yesterday is some(ended) and result == report.evening(ended.value, reader, reader)
  }

  // With a name it's from that owner's side, but still only what this reader may be told.
  claim if succeeds and name is some(asked) and @yesterday is some(ended) {
    any seat, each in @game.board.names {
      each == asked and seat < max_owners and result == report.evening(ended.value, reader, seat)
    }
  }

  owner = if name is some(given) { @game.board.seat_of(given) } else { reader }
  day = @yesterday else fail because("no day has ended yet.")
  report.evening(day.value, reader, owner)
}

fn Contest.finish_turn(
  edit self,
  edit mail: Mail,
  edit tx: Tx,
  client: ClientId,
  now: MonotonicTime,
) fails Refusal {
  // A `done` is refused if the clock has just closed a round, and otherwise only if it's a repeat.
  spec is_late = ((old @ran_out_at) is some(closed) and now - closed < 3s)
    or (old mail).late_mark(client) is not :clear
  claim if is_late { fails }
  claim if fails {
    is_repeat = any each in old @people { each.client() == client and each.attention is :done }
    identical(self, old self) and (is_late or is_repeat)
  }

  // Nobody can end a rival's turn for them, in this round or the next.
  claim if has_closed(old self, self) {
    starts_afresh(old @people, @people, now)
      and every each in old @people { each.client() == client or each.attention is not :thinking }
  } else {
    identical(@game, old @game)
      and @people.size == (old @people).size
      and every at, was in old @people {
        @people[at] == was
          or (was.client() == client and @people[at] == Person { ..was, attention: :done })
      }
  }

  claim if succeeds and not has_closed(old self, self) {
    any each in @people { each.client() == client and each.attention is :done }
  }

  // Whoever is done waits only for someone who's thinking, and against a clock that nobody resets.
  claim if succeeds and not has_closed(old self, self) {
    deadline = if old @countdown is :running(ends, _) { ends } else { now + turn_time }
    @countdown is :running(due, _)
      and due == deadline
      and any each in @people { each.attention is :thinking }
  }

  if late_done.is_late(mail.late_mark(client), @ran_out_at, now) {
    fail because("that round has just closed, and this is a new one.")
  }

  edit person = @people[@position_of(client)]
  if person.attention is :done {
    fail because("you're already done. You can still change your orders.")
  }

  person.attention = :done
  name = @game.board.names[person.seat]

  awaited =
    @people.filter(each => each.attention is :thinking).map(each => @game.board.names[each.seat])
  if awaited.is_empty() { return @close_round(edit mail, edit tx, now) }
  mail.send_to_all(edit tx, @clients(), "{name} is done. Waiting for {awaited.join(", ")}.")
  if @countdown is :stopped {
    @countdown = :running(now + turn_time, false)
    mail.send_to_all(edit tx, @clients(), countdown.closes_in(turn_time))
  }
}

spec fn has_closed(before: Contest, after: Contest) -> Bool {
  after.game.board.phase != before.game.board.phase
}

// Whether `ring_alarm` has something to do.
pub fn Contest.is_alarm_due(self, now: MonotonicTime) -> Bool {
  claim if @countdown is :running(deadline, _) { result or now < deadline } else { not result }

  @countdown.is_alarm_due(now)
}

// Warns that time is short, or closes the round with the orders that are in.
pub fn Contest.ring_alarm(edit self, edit mail: Mail, edit tx: Tx, now: MonotonicTime) {
  // The clock never closes a round early, or without a warning.
  claim has_closed(old self, self)
    == (old @countdown is :running(deadline, true) and now >= deadline)

  claim if has_closed(old self, self) { starts_afresh(old @people, @people, now) }

  // If another round follows, a `done` is now late, from anyone who's here or who rejoins.
  claim if has_closed(old self, self) { @countdown is :stopped and @ran_out_at == now }
  claim if has_closed(old self, self) and not @is_over() {
    every client in @clients() { mail.outbox_of(client)?.late_mark == :queued }
  }

  // Until then it only warns, which doesn't move the deadline.
  claim if not has_closed(old self, self) {
    warned = if old @countdown is :running(deadline, _) and now >= deadline - warning_time {
      Countdown.running(deadline, true)
    } else {
      old @countdown
    }

    identical(self, Contest { ..old self, countdown: warned })
  }

  // The warning gives the time that's really left, rounded up to a whole second, or else 0.
  claim if old @countdown is :running(deadline, false) and now >= deadline - warning_time {
    any countdown.closes_in(told) returned text {
      Mail.send_to_all(_, _, @clients(), text) called and is_rounded_up(told, deadline - now)
    }
  }

  if not @is_alarm_due(now) { return }
  if @countdown is :running(ends, false) {
    @countdown = :running(ends, true)
    mail.send_to_all(edit tx, @clients(), countdown.warning(ends, now))
  } else {
    mail.send_to_all(edit tx, @clients(), "Time's up.")
    @close_round(edit mail, edit tx, now)
    @ran_out_at = now
    if not @is_over() { mail.queue_late_marks(@clients()) }
  }
}

spec fn is_rounded_up(told: Duration, left: Duration) -> Bool {
  said = Duration.from_seconds(told.seconds())
  if left <= 0s { said == 0s } else { said - 1s < left <= said }
}

fn Contest.close_round(edit self, edit mail: Mail, edit tx: Tx, now: MonotonicTime) {
  // The next round starts with no clock, and waits for those who are connected or may be back.
  claim has_closed(old self, self) and @countdown is :stopped
  claim starts_afresh(old @people, @people, now)

  // No robot plays for a person, even one who has left.
  claim before Game.bid(_, bidder, _, _) { is_robots(old @people, bidder) }
  claim before Game.raise(_, builder, _, _) { is_robots(old @people, builder) }
  claim before Game.order_billboard(_, builder, _, _) { is_robots(old @people, builder) }

  // Nothing here looks up anyone's orders, or closes a copy of the game to see how they'd turn out.
  claim never uses Game.bids_of
  claim never uses Game.plan_of
  claim Game.close_bidding.calls.size + Game.close_building.calls.size == 1

  // The day that ends is the one that's kept, and everyone who's here is sent their report of it.
  claim if (old @game).board.phase is :building {
    @yesterday is some(kept)
      and any Game.close_building(_) returned ended { identical(ended, kept.value) }
  }

  claim if (old @game).board.phase is :building and @yesterday is some(kept) {
    every each in old @people {
      if each.client() is some(reader) {
        Mail.send(_, _, reader, report.evening(kept.value, each.seat, each.seat)) called
      }
    }
  }

  @countdown = :stopped

  // Robots go last, so a person wins a tie with one.
  for seat in @game.board.seats() {
    if not @people.any(person => person.seat == seat) { robot.take_turn(edit @game, seat) }
  }

  if @game.board.phase is :bidding {
    sold = @game.close_bidding()
    mail.send_to_all(edit tx, @clients(), report.sales(@game.board, sold))
  } else {
    day = @game.close_building()
    for person in @people {
      client = person.client() else continue
      mail.send(edit tx, client, report.evening(day, person.seat, owner: person.seat))
    }

    @yesterday = Frozen.of(day)
  }

  mail.send_to_all(edit tx, @clients(), report.overview(@game.board))
  for edit person in @people {
    person.attention = if person.is_expected(now) { :thinking } else { :away }
  }
}

pub fn Contest.cut_off(
  edit self,
  edit mail: Mail,
  edit tx: Tx,
  client: ClientId,
  now: MonotonicTime,
) {
  // They keep their diners, their orders and their turn, and the clock runs on.
  claim identical(self, Contest { ..old self, people: @people })
  claim @people.size == (old @people).size and every at, was in old @people {
    @people[at] == was
      or (was.client() == client and @people[at] == Person { ..was, presence: :cut_off(now) })
  }

  claim any at in 0..@people.size {
    (old @people)[at].client() == client and @people[at].presence == :cut_off(now)
  }

  edit person = @people[@position_of(client)]
  person.presence = :cut_off(now)
  news = "{@game.board.names[person.seat]} was cut off, and may be back."
  mail.send_to_all(edit tx, @clients(), news)
}

pub fn Contest.quit(edit self, edit mail: Mail, edit tx: Tx, client: ClientId, now: MonotonicTime) {
  claim any at in 0..@people.size {
    (old @people)[at].client() == client and @people[at].presence is :quit
  }

  // A quit closes a round only if someone is done, and nobody else is still being waited for.
  claim if has_closed(old self, self) {
    any each in old @people { each.attention is :done }
  }

  claim if has_closed(old self, self) {
    every each in old @people { each.client() == client or each.attention is not :thinking }
  }

  // Otherwise they keep their diners and their orders, and the clock stays as it was.
  claim if not has_closed(old self, self) {
    identical(self, Contest { ..old self, people: @people })
  }

  // Nobody else leaves with them, and no `done` is undone while the round is open.
  claim @people.size == (old @people).size and every at, was in old @people {
    current = @people[at]
    has_left = was.client() == client and current.presence is :quit
    attention = if has_closed(old self, self) {
      if is_awaited(current, now) { Attention.thinking } else { :away }
    } else if has_left and was.attention is :thinking {
      :away
    } else {
      was.attention
    }

    current == Person { ..was, presence: if has_left { :quit } else { was.presence }, attention }
  }

  edit person = @people[@position_of(client)]
  person.presence = :quit
  if person.attention is :thinking { person.attention = :away }
  news = "{@game.board.names[person.seat]} has left."
  mail.send_to_all(edit tx, @clients(), news)

  is_anyone_done = @people.any(each => each.attention is :done)
  if is_anyone_done and not @people.any(each => each.attention is :thinking) {
    @close_round(edit mail, edit tx, now)
  }
}

// Gives the seat with this key to `client`, and returns the client that had it, if any.
pub fn Contest.rejoin(
  edit self,
  edit mail: Mail,
  edit tx: Tx,
  client: ClientId,
  key: SeatKey,
  now: MonotonicTime,
) -> ClientId? {
  // Only a seat with this very key changes hands. Its orders stay, and the clock runs on.
  claim identical(self, Contest { ..old self, people: @people })
  claim any person in @people { person.key == key and person.client() == client }
  claim @people.size == (old @people).size and every at, was in old @people {
    current = @people[at]
    current == was
      or (was.key == key
        and current.key == key
        and current.seat == was.seat
        and result == was.client())
  }

  // Whoever comes back is waited for, unless they were already done.
  claim every at, was in old @people {
    if @people[at] != was {
      @people[at].attention == if was.attention is :done { Attention.done } else { :thinking }
    }
  }

  others = @clients()
  edit person = @people.first_where(each => each.key == key) else panic("the key is for this game")
  previous = person.client()
  person.presence = :connected(client)
  if person.attention is :away { person.attention = :thinking }
  seat = person.seat

  if previous is none {
    mail.send_to_all(edit tx, others, "{@game.board.names[seat]} is back.")
  }

  mail.send(edit tx, client, @briefing(seat))
  if @countdown is :running(ends, _) { mail.send(edit tx, client, countdown.reminder(ends, now)) }

  previous
}
