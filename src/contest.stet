// A game, and the people and robots who are playing it. This file has what always holds of one, and
// how it starts. Each thing that can then happen to it is in a part.
part moves, rounds, leaving, secrecy

import codec
import shared_state { Tx }
import ./command { Move }
import ./countdown { Countdown, turn_time, warning_time }
import ./game { Day, Game }
import ./late_done
import ./mail { ClientId, Mail }
import ./person { Attention, Person, is_awaited, is_robots, sits_at, starts_afresh }
import ./picture
import ./refusal { Refusal, because }
import ./report
import ./road { Mile, Seat, max_owners }
import ./robot
import ./room { Guest }
import ./seat_key { SeatKey }
import ./survey
import ./wording

pub type Contest {
  game: Game,
  people: List<Person>,
  countdown: Countdown = :stopped,
  ran_out_at: MonotonicTime? = none,  // when the clock last closed a round
  yesterday: Frozen<Day>? = none,     // Every command copies the contest, but needn't copy this.
}
  // The clock runs just when someone is done, and then the round has someone to wait for. That's
  // never someone who has quit.
  claim every pub method {
    if is_wait_fair(old self) { is_wait_fair(self) }
  }

  // Only the clock ends the turn of someone who's cut off.
  claim every pub method except [ring_alarm] {
    every at, was in old @people {
      if was.presence is :cut_off(_) and was.attention is :thinking {
        not has_closed(old self, self) and at < @people.size and @people[at].attention is :thinking
      }
    }
  }

  // However people come and go, a running clock keeps its deadline until the round closes.
  claim every pub method {
    if old @countdown is :running(deadline, _) and not has_closed(old self, self) {
      @countdown is :running(due, _) and due == deadline
    }
  }

  // Nothing that a player does makes the game forget when its clock ran out.
  claim every pub method except [ring_alarm] { @ran_out_at == old @ran_out_at }

  // Whatever is sold or ordered, the last day's record stays until another day ends.
  claim every pub method {
    if (old @game).board.phase is :building and has_closed(old self, self) {
      @yesterday is some(kept) and kept.number == (old @game).board.day
    } else {
      identical(@yesterday, old @yesterday)
    }
  }

spec fn has_closed(before: Contest, after: Contest) -> Bool {
  after.game.board.phase != before.game.board.phase
}

spec fn is_wait_fair(contest: Contest) -> Bool {
  is_anyone_done = any person in contest.people { person.attention is :done }
  is_anyone_thinking = any person in contest.people { person.attention is :thinking }
  (contest.countdown is :running(_, _)) == is_anyone_done
    and (is_anyone_thinking or not is_anyone_done)
    and every person in contest.people {
      person.presence is not :quit or person.attention is not :thinking
    }
}

pub fn Contest.new(guests: [Guest], seed: Int) -> Contest {
  // Each person sits where they joined, and only a robot's seat is left to a robot.
  claim every at, guest in guests {
    guest.client is none or any person in result.people { person.seat == at }
  }

  claim every person in result.people {
    person.seat < guests.size and person.client() == guests[person.seat].client
  }

  // The first round waits for everyone, with no clock.
  claim every person in result.people { person.attention is :thinking }
  claim result.countdown is :stopped and is_wait_fair(result)
  claim result.ran_out_at is none and result.yesterday is none

  // Nobody can guess a key, since each is a draw of its own from the system's random bytes.
  claim before Random.bytes(size) { size >= 16 }
  claim are_drawn(result.people, Random.bytes.calls)

  var people = List<Person>()
  for seat, guest in guests {
    if guest.client is some(client) {
      key = SeatKey(codec.hex(Random.bytes(16)))
      people.push(Person { seat, key, presence: :connected(client) })
    }
  }

  Contest { game: Game(guests.map(guest => guest.name), seed), people }
}

spec fn are_drawn(people: [Person], draws: [CallOf<Random.bytes>]) -> Bool {
  people.size == draws.size and every at in 0..people.size {
    draws[at].result is some(bytes) and people[at].key == SeatKey(codec.hex(bytes))
  }
}

pub fn Contest.clients(self) -> List<ClientId> { @people.filter_map(person => person.client()) }

pub fn Contest.keys(self) -> List<SeatKey> { @people.map(person => person.key) }

pub fn Contest.is_over(self) -> Bool { @game.board.phase is :over }

// What each key gets from now on.
pub fn Contest.endings(self) -> List<(SeatKey, List<Text>)> {
  require @is_over()

  // Everyone has what `close_round` sends to their own seat, whether they were here or not.
  claim @yesterday is some(last) and result.size == @people.size and every at, person in @people {
    result[at]
      == (person.key, report.end_of_day(last.value, wording.overview(@game.board), person.seat))
  }

  day = @yesterday else panic("a game ends with a day")
  overview = wording.overview(@game.board)
  @people.map(person => (person.key, report.end_of_day(day.value, overview, person.seat)))
}

fn Contest.position_of(self, client: ClientId) -> Int {
  @people.find_where(person => person.client() == client)
    else panic("the client plays in this game")
}

pub fn Contest.announce_start(self, edit mail: Mail, edit tx: Tx) {
  for person in @people {
    client = person.client() else continue
    mail.send(edit tx, client, "The game begins. You build the {picture.mascot(person.seat).name}.")
    mail.send(edit tx, client, "If you get cut off, come back with: rejoin {person.key.expose()}")
  }

  mail.send_to_all(edit tx, @clients(), wording.overview(@game.board))
}
