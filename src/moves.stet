// What a seated player can ask for or order.
part of contest

pub fn Contest.play(
  edit self,
  edit mail: Mail,
  edit tx: Tx,
  client: ClientId,
  move: Move,
  now: MonotonicTime,
) fails Refusal {
  // An order is given for the sender's own seat and as they typed it, unless it's a robot's.
  claim before Game.bid(_, bidder, plot, dollars) {
    if move is :done {
      is_robots(old @people, bidder)
    } else {
      sits_at(old @people, client, bidder) and move == :bid(plot, dollars)
    }
  }

  claim before Game.raise(_, builder, mile, feet) {
    if move is :done {
      is_robots(old @people, builder)
    } else {
      sits_at(old @people, client, builder) and move == :raise(mile, feet)
    }
  }

  claim before Game.order_billboard(_, builder, mile, feet) {
    if move is :done {
      is_robots(old @people, builder)
    } else {
      sits_at(old @people, client, builder) and move == :billboard(mile, feet)
    }
  }

  // Only the game's rules refuse a move, and one that isn't refused has been made.
  claim if fails {
    Game.bid failed _
      or Game.raise failed _
      or Game.order_billboard failed _
      or survey.forecast failed _
      or survey.scout failed _
      or Contest.last_report failed _
      or Contest.finish_turn failed _
  }

  claim if succeeds and move is :done { Contest.finish_turn(_, _, _, client, now) returned _ }
  claim if succeeds and move is :bid(_, _) { Game.bid returned _ }
  claim if succeeds and move is :raise(_, _) { Game.raise returned _ }
  claim if succeeds and move is :billboard(_, _) { Game.order_billboard returned _ }

  // A survey or a scout counts the asker's own plan.
  claim before survey.forecast(_, asker, planned, _, _) {
    sits_at(old @people, client, asker) and planned == (old @game).plan_of(asker)
  }

  claim before survey.scout(_, asker, planned, _) {
    sits_at(old @people, client, asker) and planned == (old @game).plan_of(asker)
  }

  // Nobody else is sent anything, not even a hint that an order was given.
  claim if move is not :done {
    every other: ClientId {
      other == client or mail.outbox_of(other) == (old mail).outbox_of(other)
    }
  }

  claim if move is not :done {
    identical(self, Contest { ..old self, game: @game })
      and identical(@game.board, (old @game).board)
  }

  // Asking for a report changes nothing, and the answer is the one for the asker's own seat.
  claim if move is :report(_) { identical(self, old self) }
  claim if succeeds and move is :report(name) {
    any Contest.last_report(_, reader, asked) returned text {
      sits_at(old @people, client, reader)
        and asked == name
        and Mail.send(_, _, client, text) called
    }
  }

  seat = @people[@position_of(client)].seat
  match move {
    :look => mail.send(edit tx, client, @briefing(seat))
    :report(name) => mail.send(edit tx, client, @last_report(seat, name))
    :survey(mile, feet) => {
      mail.send(
        edit tx,
        client,
        survey.forecast(@game.board, seat, @game.plan_of(seat), mile, feet),
      )
    }
    :scout(feet) => {
      mail.send(edit tx, client, survey.scout(@game.board, seat, @game.plan_of(seat), feet))
    }
    :bid(plot, dollars) => {
      @game.bid(seat, plot, dollars)
      mail.send(edit tx, client, @orders(seat))
    }
    :raise(mile, feet) => {
      @game.raise(seat, mile, feet)
      mail.send(edit tx, client, @orders(seat))
    }
    :billboard(mile, feet) => {
      @game.order_billboard(seat, mile, feet)
      mail.send(edit tx, client, @orders(seat))
    }
    :done => @finish_turn(edit mail, edit tx, client, now)
  }
}

fn Contest.orders(self, seat: Seat) -> Text {
  wording.orders(@game.bids_of(seat), @game.plan_of(seat))
}

fn Contest.briefing(self, seat: Seat) -> Text {
  "{wording.overview(@game.board)}\nYou build the {picture.mascot(seat).name}. {@orders(seat)}"
}

fn Contest.last_report(self, reader: Seat, name: Text?) -> Text fails Refusal {
  claim succeeds
    == (@yesterday is not none and (name is none or @game.board.names.any(each => each == name)))

  // It's the text that `close_round` sends to this seat, if the reader is there.
  claim if succeeds and name is none {
    @yesterday is some(ended) and result == report.for_day(ended.value, reader, reader)
  }

  // With a name it's from that owner's side, but still only what this reader may be told.
  claim if succeeds and name is some(asked) and @yesterday is some(ended) {
    any seat, each in @game.board.names {
      each == asked and seat < max_owners and result == report.for_day(ended.value, reader, seat)
    }
  }

  owner = if name is some(given) { @game.board.seat_of(given) } else { reader }
  day = @yesterday else fail because("no day has ended yet.")
  report.for_day(day.value, reader, owner)
}
