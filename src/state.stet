// The state that all connections share. A change runs on a draft, so a command that's refused or
// that panics leaves everything as it was.
import shared_state { KeyQueue, SharedState, Table, Tx, Visitor }
import tasks
import ./board { min_owners }
import ./command { Command }
import ./contest { Contest }
import ./endings { Endings }
import ./help
import ./mail { ClientId, Mail }
import ./refusal { Refusal, because }
import ./room { Name, Room }
import ./seat_key { SeatKey }

// Games that everyone has left are kept for them to rejoin. Past this many, the oldest is dropped.
const max_deserted = 1000

// How often the clocks are checked. A sleep runs a little long, so with a whole second, the warning
// would sometimes find under 19 seconds left.
const tick = 500ms

pub shared port Shared = SharedState<State>

type ContestId = distinct Int

// A client that has no Place hasn't joined anything.
type Place = waiting(room: Name) | playing(ContestId)

type Departure = cut_off | quit

pub type State {
  pub mail: Mail = Mail(),
  places: Table<ClientId, Place> = Table(),
  rooms: Table<Name, Room> = Table(),
  contests: Table<ContestId, Contest> = Table(),
  keys: Table<SeatKey, ContestId> = Table(),
  deserted: KeyQueue<ContestId> = KeyQueue(),
  endings: Endings = Endings(),
  contests_started: Int = 0,
  fixed_seed: Int?,
}

fn State.visit_tables(edit self, edit visitor: Visitor) {
  @mail.visit_tables(edit visitor)
  @places.visit(edit visitor)
  @rooms.visit(edit visitor)
  @contests.visit(edit visitor)
  @keys.visit(edit visitor)
  @deserted.visit(edit visitor)
  @endings.visit_tables(edit visitor)
}

// With a `fixed_seed`, every game has the same hills, plots and travelers.
pub fn new(fixed_seed: Int?) -> SharedState<State> {
  shared_state.new(State { fixed_seed }, State.visit_tables)
}

pub fn State.connect(edit self, edit tx: Tx) -> ClientId {
  client = @mail.open()
  @mail.send(edit tx, client, help.welcome)
  client
}

// Someone who typed `quit`, or whose connection was replaced, has no place left to leave by now.
pub fn State.disconnect(edit self, edit tx: Tx, client: ClientId) {
  @leave(edit tx, client, :cut_off)
  @mail.close(client)
}

fn State.leave(edit self, edit tx: Tx, client: ClientId, departure: Departure) {
  match @places.get(client) {
    some(:waiting(name)) => {
      @rooms.at_to_edit(name).remove(client)
      if @rooms.at(name).clients().is_empty() {
        @rooms.remove(name)
      } else {
        @call_roll(edit tx, name)
      }
    }
    some(:playing(id)) => {
      @advance(id, (played, outboxes, now) => match departure {
        :cut_off => played.cut_off(edit outboxes, edit tx, client, now)
        :quit => played.quit(edit outboxes, edit tx, client, now)
      })

      if @contests.get(id) is some(left) and left.clients().is_empty() { @desert(id) }
    }
    none => {}
  }

  @places.remove(client)
}

pub fn State.run(edit self, edit tx: Tx, client: ClientId, command: Command) fails Refusal {
  // Once a connection has been told goodbye, for any reason, nothing that it sent has any effect.
  claim if (old @mail).outbox_of(client)?.is_last == true { identical(self, old self) }

  // Another player's command can hang this client up while one of its lines is waiting.
  if @mail.is_hung_up(client) { return }
  match command {
    :help => @mail.send(edit tx, client, help.rules)
    :quit => {
      @mail.send_last(edit tx, client, "Drive safely.")
      @leave(edit tx, client, :quit)
    }
    :join(name, room_name) => {
      @refuse_if_placed(client)
      @rooms.get_or_insert(room_name, Room()).add_person(name, client)
      @places.put(client, :waiting(room_name))
      @greet_guest(edit tx, room_name)
    }
    :rejoin(key) => @rejoin(edit tx, client, key)
    :robot => {
      room_name = @room_of(client)
      @rooms.at_to_edit(room_name).add_robot()
      @greet_guest(edit tx, room_name)
    }
    :start => @start(edit tx, @room_of(client))
    :move(move) => @advance(@contest_of(client), (played, outboxes, now) => {
      played.play(edit outboxes, edit tx, client, move, now)
    })
  }
}

fn State.rejoin(edit self, edit tx: Tx, client: ClientId, key: SeatKey) fails Refusal {
  // A kept ending goes to anyone who has its key and hasn't joined. All else stays as it was.
  claim if (old @endings).get(key) is some(kept) {
    succeeds == not (old @places).has(client) and (fails or Mail.send(_, _, client, kept) called)
  }

  claim if (old @endings).get(key) is not none {
    identical(self, State { ..old self, mail: @mail }) and every other: ClientId {
      other == client or @mail.outbox_of(other) == (old @mail).outbox_of(other)
    }
  }

  @refuse_if_placed(client)
  if @endings.get(key) is some(ending) { return @mail.send(edit tx, client, ending) }
  id = @keys.get(key)
    else return @mail.send_last(edit tx, client, "No game in progress has that key. Goodbye.")

  // The server may not have noticed yet that the old connection is dead.
  if @contests.at_to_edit(id).rejoin(edit @mail, edit tx, client, key, Clock.monotonic())
      is some(previous) {
    @places.remove(previous)
    @mail.send_last(edit tx, previous, "You've rejoined from somewhere else. Goodbye.")
  }

  @places.put(client, :playing(id))
  @deserted.remove(id)
}

fn State.desert(edit self, id: ContestId) {
  @deserted.push_back(id)
  if @deserted.size() > max_deserted and @deserted.first() is some(oldest) { @forget(oldest) }
}

// Lets something happen that may close a round, at the time that it is now, and finishes the game
// if that was its last. main.stet claims that no such event goes around this.
fn State.advance<E>(
  edit self,
  id: ContestId,
  event: fn(edit Contest, edit Mail, MonotonicTime) fails E,
) fails E {
  edit played = @contests.at_to_edit(id)
  event(edit played, edit @mail, Clock.monotonic())
  if played.is_over() { @finish(id) }
}

// Frees the players of a game that's over to join another, and keeps only its endings.
fn State.finish(edit self, id: ContestId) {
  for client in @contests.at(id).clients() { @places.remove(client) }
  @endings.keep(@contests.at(id).endings())
  @forget(id)
}

fn State.forget(edit self, id: ContestId) {
  for key in @contests.at(id).keys() { @keys.remove(key) }
  @deserted.remove(id)
  @contests.remove(id)
}

fn State.refuse_if_placed(self, client: ClientId) fails Refusal {
  if @places.has(client) { fail because("you've already joined.") }
}

fn State.place_of(self, client: ClientId) -> Place fails Refusal {
  @places.get(client) else fail because("you need to join first. Type: join NAME")
}

fn State.room_of(self, client: ClientId) -> Name fails Refusal {
  :waiting(name) = @place_of(client) else fail because("your game has already started.")
  name
}

fn State.contest_of(self, client: ClientId) -> ContestId fails Refusal {
  :playing(id) = @place_of(client) else fail because("your game hasn't started. Type: start")
  id
}

// A room starts its game as soon as it fills, so there's always a seat for the next visitor.
fn State.greet_guest(edit self, edit tx: Tx, room_name: Name) fails Refusal {
  if @rooms.at(room_name).is_full() {
    @start(edit tx, room_name)
  } else {
    @call_roll(edit tx, room_name)
  }
}

fn State.call_roll(edit self, edit tx: Tx, room_name: Name) {
  waiting = @rooms.at(room_name)
  @mail.send_to_all(edit tx, waiting.clients(), waiting.roll_call())
}

fn State.start(edit self, edit tx: Tx, room_name: Name) fails Refusal {
  guests = @rooms.at(room_name).guests
  if guests.size < min_owners {
    fail because("you need a rival. Wait for one, or type: robot")
  }

  started = Contest(guests, @fixed_seed else Random.below(Int.max_value()))
  @rooms.remove(room_name)
  @contests_started += 1
  id = ContestId(@contests_started)
  for client in started.clients() { @places.put(client, :playing(id)) }
  for key in started.keys() { @keys.put(key, id) }
  started.announce_start(edit @mail, edit tx)
  @contests.put(id, started)
}

// Runs the games' clocks until the server stops.
pub fn keep_time() {
  while tasks.sleep(tick) is :woke {
    now = Clock.monotonic()
    due = shared_state.read(
      Shared,
      state => state.contests.keys_where((_, each) => each.is_alarm_due(now)),
    )
    for id in due {
      tasks.isolated(
        () => shared_state.change(Shared, (state, tx) => state.ring_alarm(edit tx, id))
      ) catch why {
        Log.line("a game's clock failed: {why}")
      }
    }
  }
}

fn State.ring_alarm(edit self, edit tx: Tx, id: ContestId) {
  if not @contests.has(id) { return }  // Its players may have just finished it.
  @advance(id, (due, outboxes, now) => due.ring_alarm(edit outboxes, edit tx, now))
}
