// Being cut off, quitting and coming back.
part of contest

pub fn Contest.cut_off(
  edit self,
  edit mail: Mail,
  edit tx: Tx,
  client: ClientId,
  now: MonotonicTime,
) {
  // They keep their diners, their orders and their turn, and the clock runs on.
  claim identical(self, Contest { ..old self, people: @people })
  claim @people.size == (old @people).size and every at, was in old @people {
    @people[at] == was
      or (was.client() == client and @people[at] == Person { ..was, presence: :cut_off(now) })
  }

  claim any at in 0..@people.size {
    (old @people)[at].client() == client and @people[at].presence == :cut_off(now)
  }

  edit person = @people[@position_of(client)]
  person.presence = :cut_off(now)
  news = "{@game.board.names[person.seat]} was cut off, and may be back."
  mail.send_to_all(edit tx, @clients(), news)
}

pub fn Contest.quit(edit self, edit mail: Mail, edit tx: Tx, client: ClientId, now: MonotonicTime) {
  claim any at in 0..@people.size {
    (old @people)[at].client() == client and @people[at].presence is :quit
  }

  // A quit closes a round only if someone is done, and nobody else is still being waited for.
  claim if has_closed(old self, self) {
    any each in old @people { each.attention is :done }
  }

  claim if has_closed(old self, self) {
    every each in old @people { each.client() == client or each.attention is not :thinking }
  }

  // Otherwise they keep their diners and their orders, and the clock stays as it was.
  claim if not has_closed(old self, self) {
    identical(self, Contest { ..old self, people: @people })
  }

  // Nobody else leaves with them, and no `done` is undone while the round is open.
  claim @people.size == (old @people).size and every at, was in old @people {
    current = @people[at]
    has_left = was.client() == client and current.presence is :quit
    attention = if has_closed(old self, self) {
      if is_awaited(current, now) { Attention.thinking } else { :away }
    } else if has_left and was.attention is :thinking {
      :away
    } else {
      was.attention
    }

    current == Person { ..was, presence: if has_left { :quit } else { was.presence }, attention }
  }

  edit person = @people[@position_of(client)]
  person.presence = :quit
  if person.attention is :thinking { person.attention = :away }
  news = "{@game.board.names[person.seat]} has left."
  mail.send_to_all(edit tx, @clients(), news)

  is_anyone_done = @people.any(each => each.attention is :done)
  if is_anyone_done and not @people.any(each => each.attention is :thinking) {
    @close_round(edit mail, edit tx, now)
  }
}

// Gives the seat with this key to `client`, and returns the client that had it, if any.
pub fn Contest.rejoin(
  edit self,
  edit mail: Mail,
  edit tx: Tx,
  client: ClientId,
  key: SeatKey,
  now: MonotonicTime,
) -> ClientId? {
  // Only a seat with this very key changes hands. Its orders stay, and the clock runs on.
  claim identical(self, Contest { ..old self, people: @people })
  claim any person in @people { person.key == key and person.client() == client }
  claim @people.size == (old @people).size and every at, was in old @people {
    current = @people[at]
    current == was
      or (was.key == key
        and current.key == key
        and current.seat == was.seat
        and result == was.client())
  }

  // Whoever comes back is waited for, unless they were already done.
  claim every at, was in old @people {
    if @people[at] != was {
      @people[at].attention == if was.attention is :done { Attention.done } else { :thinking }
    }
  }

  others = @clients()
  edit person = @people.first_where(each => each.key == key) else panic("the key is for this game")
  previous = person.client()
  person.presence = :connected(client)
  if person.attention is :away { person.attention = :thinking }
  seat = person.seat

  if previous is none {
    mail.send_to_all(edit tx, others, "{@game.board.names[seat]} is back.")
  }

  mail.send(edit tx, client, @briefing(seat))
  if @countdown is :running(ends, _) { mail.send(edit tx, client, countdown.reminder(ends, now)) }

  previous
}
