// How a round closes, when everyone is done or its clock runs out.
part of contest

fn Contest.finish_turn(
  edit self,
  edit mail: Mail,
  edit tx: Tx,
  client: ClientId,
  now: MonotonicTime,
) fails Refusal {
  // A `done` is refused if the clock has just closed a round, and otherwise only if it's a repeat.
  spec is_late = ((old @ran_out_at) is some(closed) and now - closed < 3s)
    or (old mail).late_mark(client) is not :clear
  claim if is_late { fails }
  claim if fails {
    is_repeat = any each in old @people { each.client() == client and each.attention is :done }
    identical(self, old self) and (is_late or is_repeat)
  }

  // Nobody can end a rival's turn for them, in this round or the next.
  claim if has_closed(old self, self) {
    starts_afresh(old @people, @people, now)
      and every each in old @people { each.client() == client or each.attention is not :thinking }
  } else {
    identical(@game, old @game)
      and @people.size == (old @people).size
      and every at, was in old @people {
        @people[at] == was
          or (was.client() == client and @people[at] == Person { ..was, attention: :done })
      }
  }

  claim if succeeds and not has_closed(old self, self) {
    any each in @people { each.client() == client and each.attention is :done }
  }

  // Whoever is done waits only for someone who's thinking, and against a clock that nobody resets.
  claim if succeeds and not has_closed(old self, self) {
    deadline = if old @countdown is :running(ends, _) { ends } else { now + turn_time }
    @countdown is :running(due, _)
      and due == deadline
      and any each in @people { each.attention is :thinking }
  }

  if late_done.is_late(mail.late_mark(client), @ran_out_at, now) {
    fail because("that round has just closed, and this is a new one.")
  }

  edit person = @people[@position_of(client)]
  if person.attention is :done {
    fail because("you're already done. You can still change your orders.")
  }

  person.attention = :done
  name = @game.board.names[person.seat]

  awaited =
    @people.filter(each => each.attention is :thinking).map(each => @game.board.names[each.seat])
  if awaited.is_empty() { return @close_round(edit mail, edit tx, now) }
  mail.send_to_all(edit tx, @clients(), "{name} is done. Waiting for {awaited.join(", ")}.")
  if @countdown is :stopped {
    @countdown = :running(now + turn_time, false)
    mail.send_to_all(edit tx, @clients(), countdown.closes_in(turn_time))
  }
}

// Whether `ring_alarm` has something to do.
pub fn Contest.is_alarm_due(self, now: MonotonicTime) -> Bool {
  claim if @countdown is :running(deadline, _) { result or now < deadline } else { not result }

  @countdown.is_alarm_due(now)
}

// Warns that time is short, or closes the round with the orders that are in.
pub fn Contest.ring_alarm(edit self, edit mail: Mail, edit tx: Tx, now: MonotonicTime) {
  // The clock never closes a round early, or without a warning.
  claim has_closed(old self, self)
    == (old @countdown is :running(deadline, true) and now >= deadline)

  claim if has_closed(old self, self) { starts_afresh(old @people, @people, now) }

  // If another round follows, a `done` is now late, from anyone who's here or who rejoins.
  claim if has_closed(old self, self) { @countdown is :stopped and @ran_out_at == now }
  claim if has_closed(old self, self) and not @is_over() {
    every client in @clients() { mail.outbox_of(client)?.late_mark == :queued }
  }

  // Until then it only warns, which doesn't move the deadline.
  claim if not has_closed(old self, self) {
    warned = if old @countdown is :running(deadline, _) and now >= deadline - warning_time {
      Countdown.running(deadline, true)
    } else {
      old @countdown
    }

    identical(self, Contest { ..old self, countdown: warned })
  }

  // The warning gives the time that's really left, rounded up to a whole second, or else 0.
  claim if old @countdown is :running(deadline, false) and now >= deadline - warning_time {
    any countdown.closes_in(told) returned text {
      Mail.send_to_all(_, _, @clients(), text) called and is_rounded_up(told, deadline - now)
    }
  }

  if not @is_alarm_due(now) { return }
  if @countdown is :running(ends, false) {
    @countdown = :running(ends, true)
    mail.send_to_all(edit tx, @clients(), countdown.warning(ends, now))
  } else {
    mail.send_to_all(edit tx, @clients(), "Time's up.")
    @close_round(edit mail, edit tx, now)
    @ran_out_at = now
    if not @is_over() { mail.queue_late_marks(@clients()) }
  }
}

spec fn is_rounded_up(told: Duration, left: Duration) -> Bool {
  said = Duration.from_seconds(told.seconds())
  if left <= 0s { said == 0s } else { said - 1s < left <= said }
}

fn Contest.close_round(edit self, edit mail: Mail, edit tx: Tx, now: MonotonicTime) {
  // The next round starts with no clock, and waits for those who are connected or may be back.
  claim has_closed(old self, self) and @countdown is :stopped
  claim starts_afresh(old @people, @people, now)

  // No robot plays for a person, even one who has left.
  claim before Game.bid(_, bidder, _, _) { is_robots(old @people, bidder) }
  claim before Game.raise(_, builder, _, _) { is_robots(old @people, builder) }
  claim before Game.order_billboard(_, builder, _, _) { is_robots(old @people, builder) }

  // Nothing here looks up anyone's orders, or closes a copy of the game to see how they'd turn out.
  claim never uses Game.bids_of
  claim never uses Game.plan_of
  claim Game.close_bidding.calls.size + Game.close_building.calls.size == 1

  // The day that ends is the one that's kept, and everyone who's here is sent their report of it.
  claim if (old @game).board.phase is :building {
    @yesterday is some(kept)
      and any Game.close_building(_) returned ended { identical(ended, kept.value) }
  }

  claim if (old @game).board.phase is :building and @yesterday is some(kept) {
    every each in old @people {
      if each.client() is some(reader) {
        Mail.send(_, _, reader, report.for_day(kept.value, each.seat, each.seat)) called
      }
    }
  }

  // It's one of the messages that end the day, which on the last day are what `endings` keeps.
  claim if (old @game).board.phase is :building and @yesterday is some(kept) {
    every each in old @people {
      if each.client() is some(reader) {
        Mail.send_each(
          _,
          _,
          reader,
          report.end_of_day(kept.value, wording.overview(@game.board), each.seat),
        ) called
      }
    }
  }

  @countdown = :stopped

  // Robots go last, so a person wins a tie with one.
  for seat in @game.board.seats() {
    if not @people.any(person => person.seat == seat) { robot.take_turn(edit @game, seat) }
  }

  if @game.board.phase is :bidding {
    sold = @game.close_bidding()
    mail.send_to_all(edit tx, @clients(), wording.sales(@game.board, sold))
    mail.send_to_all(edit tx, @clients(), wording.overview(@game.board))
  } else {
    day = @game.close_building()
    overview = wording.overview(@game.board)
    for person in @people {
      client = person.client() else continue
      mail.send_each(edit tx, client, report.end_of_day(day, overview, person.seat))
    }

    @yesterday = Frozen.of(day)
  }

  for edit person in @people {
    person.attention = if person.is_expected(now) { :thinking } else { :away }
  }
}
