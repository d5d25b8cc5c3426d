// A bench that drives the server's state directly, and tests of what that state keeps track of.
import ./samples { OneOfThree }

// The server's state without its sockets, for tests that need more games or steps than a scene has
// time for.
pub data Bench { state: State }

pub fn Bench.new(seed: Int = 1) -> Bench { Bench { state: State { fixed_seed: seed } } }

pub fn Bench.connect(edit self) -> ClientId {
  var tx = Tx.for_test()
  @state.connect(edit tx)
}

pub fn Bench.disconnect(edit self, client: ClientId) {
  var tx = Tx.for_test()
  @state.disconnect(edit tx, client)
}

pub fn Bench.run(edit self, client: ClientId, line: Str) fails Refusal {
  var tx = Tx.for_test()
  @state.run(edit tx, client, command.parse(line))
}

// Runs a line that may be refused.
pub fn Bench.say(edit self, client: ClientId, line: Str) {
  @run(client, line) catch _ {}
}

pub fn Bench.collect(edit self, client: ClientId) -> ignorable mail.Outbox {
  @state.mail.collect(client)
}

// What a new connection gets for this line.
pub fn Bench.ask(edit self, line: Str) -> mail.Outbox {
  client = @connect()
  @collect(client)
  @say(client, line)
  reply = @collect(client)
  @disconnect(client)
  reply
}

// What a connection does in the three seconds after it's sent `Time's up.`
pub fn Bench.catch_up(edit self, client: ClientId) {
  if @state.mail.late_mark(client) is :queued { @collect(client) }
  @wait_out_late_mark(client)
}

// The part of that which comes after the mail is collected.
pub fn Bench.wait_out_late_mark(edit self, client: ClientId) {
  edit mark = @state.mail.late_mark_to_edit(client)
  mark.note_written(Clock.monotonic())
  mark.note_caught_up()
}

pub fn Bench.ring_alarms(edit self) {
  var tx = Tx.for_test()
  for id in @state.contests.keys() { @state.ring_alarm(edit tx, id) }
}

pub fn Bench.has_games(self) -> Bool { not @state.keys.is_empty() }

pub fn Bench.endings(self) -> read Endings { @state.endings }

// Some visitors' connections, and their keys if they've been seated together.
pub data Party { clients: List<ClientId>, keys: List<SeatKey> = [] }

// Seats these people and robots in a new game.
pub fn Bench.start_game(edit self, names: [Str], robots: Size = 0) -> Party {
  var clients = List<ClientId>()
  for seat, name in names {
    clients.push(@connect())
    @say(clients[seat], "join {name}")
  }

  for _ in 0..robots { @say(clients[0], "robot") }
  @say(clients[0], "start")
  Party { clients, keys: @state.contests.at(ContestId(@state.contests_started)).keys() }
}

pub fn Bench.finish_rounds(edit self, party: Party, rounds: Size) {
  for _ in 0..rounds {
    for client in party.clients { @say(client, "done") }
  }
}

pub type TensOfSeconds = Int where 1 <= it <= 13

// What one of three visitors may do next.
pub type Step =
  | join(in_main: Bool)
  | rejoin(u8)  // with any key
  | robot
  | start
  | bid(u8)
  | raise(u8)
  | billboard(mile: u8, feet: u8)
  | scout(u8)
  | report(OneOfThree?)
  | done
  | drop
  | quit
  | reconnect  // rejoins from a new connection, with their own key if they're a seated party
  | wait(TensOfSeconds)

// The steps that bear on who a round waits for, once everyone is seated.
pub type TurnStep = Step where it is :done | :drop | :quit | :reconnect | :wait(_)

pub fn Bench.take_step(edit self, edit party: Party, who: OneOfThree, step: Step) {
  client = party.clients[who]
  match step {
    :join(in_main) => @say(client, "join p{who} {if in_main { "main" } else { "side" }}")
    :rejoin(pick) => {
      keys = party.keys + @state.keys.keys()
      if not keys.is_empty() { @say(client, "rejoin {keys[pick % keys.size].expose()}") }
    }
    :robot => @say(client, "robot")
    :start => @say(client, "start")
    :bid(dollars) => @say(client, "bid 20 {dollars}")
    :raise(feet) => @say(client, "raise 20 {feet}")
    :billboard(mile, feet) => @say(client, "billboard {mile % 73} {feet % 62}")
    :scout(feet) => @say(client, "scout {feet % 62}")
    :report(none) => @say(client, "report")
    :report(some(owner)) => @say(client, "report p{owner}")
    :done => @say(client, "done")
    :drop => {
      @disconnect(client)
      party.clients[who] = @connect()
    }
    :quit => @say(client, "quit")
    :reconnect => {
      party.clients[who] = @connect()
      @take_step(edit party, who, :rejoin(u8(who)))
      @disconnect(client)
    }
    :wait(tens) => {
      _ = tasks.sleep(10s * tens)
      for each in party.clients { @catch_up(each) }
      @ring_alarms()
    }
  }
}

test "only the newest deserted games are kept" {
  var bench = Bench()
  for _ in 0..max_deserted + 2 {
    bench.disconnect(bench.start_game(["ann"], robots: 1).clients[0])
  }

  state = bench.state
  expect (state.contests.size(), state.keys.size()) == (max_deserted, max_deserted)
  expect not state.contests.has(ContestId(2)) and state.contests.has(ContestId(3))
}

test "a game that ends as its last player quits doesn't push out a deserted one" {
  var bench = Bench()
  for _ in 0..max_deserted {
    client = bench.start_game(["ann"], robots: 1).clients[0]
    bench.say(client, "quit")
    bench.disconnect(client)
  }

  party = bench.start_game(["ann", "bob"])
  bench.finish_rounds(party, 9)
  bench.say(party.clients[0], "done")
  for client in party.clients { bench.say(client, "quit") }

  state = bench.state
  expect (state.contests.size(), state.deserted.size()) == (max_deserted, max_deserted)
  expect state.contests.has(ContestId(1))
}

test "whatever three visitors do, nothing panics and nothing is left behind" (
  steps: [(OneOfThree, Step); 80],
) {
  var bench = Bench()
  var party = Party { clients: List.filled_by(3, _ => bench.connect()) }
  for (who, step) in steps {
    bench.take_step(edit party, who, step)
    for id in bench.state.contests.keys() {
      players = bench.state.contests.at(id).clients()
      expect bench.state.deserted.has(id) == players.is_empty()
      expect players.all(player => bench.state.places.get(player) == :playing(id))
    }
  }

  for client in party.clients { bench.disconnect(client) }
  expect bench.state.places.is_empty() and bench.state.rooms.is_empty()
  expect not bench.state.keys.any((_, id) => not bench.state.deserted.has(id))
}

fn Bench.places_of(self, party: Party) -> List<Place?> {
  party.clients.map(client => @state.places.get(client))
}

test "whatever three visitors do, a key is told once, and news stays in its room or game" (
  steps: [(OneOfThree, Step); 80],
) {
  var bench = Bench()
  var party = Party { clients: List.filled_by(3, _ => bench.connect()) }
  for client in party.clients { bench.collect(client) }

  var all_mail = ""
  for (who, step) in steps {
    before = bench.places_of(party)
    bench.take_step(edit party, who, step)
    after = bench.places_of(party)
    var hung_up = List<OneOfThree>()
    for other, client in party.clients {
      outbox = bench.collect(client)
      all_mail.add(outbox.text)
      if outbox.is_last { hung_up.push(other) }
      is_beside = [before[who], after[who]].any(place => {
        place is not none and (place == before[other] or place == after[other])
      })

      // The clock rings in every game.
      if other != who and not is_beside and step is not :wait(_) { expect outbox.text == "" }
    }

    for key in bench.state.keys.keys() { expect all_mail.count(key.expose()) == 1 }

    // The server ends a connection once it has sent its last message.
    for other in hung_up {
      bench.take_step(edit party, other, :drop)
      expect bench.collect(party.clients[other]).text == "{help.welcome}\n"
    }
  }
}
