import ./scenes { ending_in }

// The server's state without its sockets, for tests that need more games or steps than a scene has
// time for.
pub data Bench { state: State }

pub fn Bench.new(seed: Int = 1) -> Bench { Bench { state: State { fixed_seed: seed } } }

pub fn Bench.connect(edit self) -> ClientId {
  var tx = Tx.for_test()
  @state.connect(edit tx)
}

pub fn Bench.disconnect(edit self, client: ClientId) {
  var tx = Tx.for_test()
  @state.disconnect(edit tx, client)
}

pub fn Bench.run(edit self, client: ClientId, line: Str) fails Refusal {
  var tx = Tx.for_test()
  @state.run(edit tx, client, command.parse(line))
}

// Runs a line that may be refused.
pub fn Bench.say(edit self, client: ClientId, line: Str) {
  @run(client, line) catch _ {}
}

pub fn Bench.collect(edit self, client: ClientId) -> ignorable mail.Outbox {
  @state.mail.collect(client)
}

// What a new connection gets for this line.
pub fn Bench.ask(edit self, line: Str) -> mail.Outbox {
  client = @connect()
  @collect(client)
  @say(client, line)
  reply = @collect(client)
  @disconnect(client)
  reply
}

// What a connection does in the three seconds after it's sent `Time's up.`
pub fn Bench.catch_up(edit self, client: ClientId) {
  if @state.mail.is_time_up(client) { @collect(client) }
  @state.mail.end_time_up(client)
}

pub fn Bench.ring_alarms(edit self) {
  var tx = Tx.for_test()
  for id in @state.contests.keys() { @state.ring_alarm(edit tx, id) }
}

pub fn Bench.has_games(self) -> Bool { not @state.keys.is_empty() }

// Some visitors' connections, and their keys if they've been seated together.
pub data Party { clients: List<ClientId>, keys: List<SeatKey> = [] }

// Seats these people and robots in a new game.
pub fn Bench.start_game(edit self, names: [Str], robots: Size = 0) -> Party {
  var clients = List<ClientId>()
  for seat, name in names {
    clients.push(@connect())
    @say(clients[seat], "join {name}")
  }

  for _ in 0..robots { @say(clients[0], "robot") }
  @say(clients[0], "start")
  Party { clients, keys: @state.contests.at(ContestId(@state.contests_started)).keys() }
}

pub fn Bench.finish_rounds(edit self, party: Party, rounds: Size) {
  for _ in 0..rounds {
    for client in party.clients { @say(client, "done") }
  }
}

test "a done is late until its connection has caught up with every Time's up, however long it takes" {
  var bench = Bench()
  [ann, bob] = bench.start_game(["ann", "bob"]).clients else panic("two were seated")
  late = because("that round has just closed, and this is a new one.")
  for _ in 0..2 {
    bench.run(ann, "done")
    _ = tasks.sleep(2m)
    for _ in 0..2 { bench.ring_alarms() }
    _ = tasks.sleep(1m)
    bench.catch_up(ann)

    // The second time around, this is the end of the earlier one.
    bench.state.mail.end_time_up(bob)
    expect bench.run(bob, "done") fails late
    bench.collect(bob)
    expect bench.run(bob, "done") fails late
  }

  bench.state.mail.end_time_up(bob)
  bench.run(bob, "done")
}

test "only the newest deserted games are kept" {
  var bench = Bench()
  for _ in 0..max_deserted + 2 {
    bench.disconnect(bench.start_game(["ann"], robots: 1).clients[0])
  }

  state = bench.state
  expect (state.contests.size(), state.keys.size()) == (max_deserted, max_deserted)
  expect not state.contests.has(ContestId(2)) and state.contests.has(ContestId(3))
}

test "a game that ends as its last player quits doesn't push out a deserted one" {
  var bench = Bench()
  for _ in 0..max_deserted {
    client = bench.start_game(["ann"], robots: 1).clients[0]
    bench.say(client, "quit")
    bench.disconnect(client)
  }

  party = bench.start_game(["ann", "bob"])
  bench.finish_rounds(party, 9)
  bench.say(party.clients[0], "done")
  for client in party.clients { bench.say(client, "quit") }

  state = bench.state
  expect (state.contests.size(), state.deserted.size()) == (max_deserted, max_deserted)
  expect state.contests.has(ContestId(1))
}

// Two visitors play this many rounds of a game, and hang up. Returns a line that rejoins it.
fn play_and_leave(edit bench: Bench, rounds: Size) -> Text {
  party = bench.start_game(["p0", "p1"])
  bench.finish_rounds(party, rounds)
  for client in party.clients { bench.disconnect(client) }
  "rejoin {party.keys[0].expose()}"
}

test "endings are kept for the last thousand games to finish, whatever is deserted" {
  var bench = Bench()
  oldest = play_and_leave(edit bench, rounds: 10)
  ending = bench.ask(oldest)
  expect ending.text.contains("=== GAME OVER ===") and not ending.is_last

  finished = List.filled_by(999, _ => play_and_leave(edit bench, rounds: 10))
  deserted = List.filled_by(1001, _ => play_and_leave(edit bench, rounds: 0))
  wrong = mail.Outbox { text: "No game in progress has that key. Goodbye.\n", is_last: true }
  expect bench.ask(oldest) == ending and bench.ask(deserted[0]) == wrong

  _ = play_and_leave(edit bench, rounds: 10)
  expect bench.ask(oldest) == wrong and bench.ask(finished[0]) == ending
  expect bench.state.endings.size() == 2 * 1000
  expect bench.ask(deserted[1]).text.contains("DAY 1 OF 5: AUCTION")
}

test "on twenty seeds, three robots play to the end, and put up billboards" {
  var billboards = 0
  for seed in 0..20 {
    var bench = Bench(seed), transcript = ""
    ann = bench.start_game(["ann"], robots: 3).clients[0]
    for _ in 0..10 {
      bench.say(ann, "done")
      transcript.add(bench.collect(ann).text)
    }

    expect transcript.contains("=== GAME OVER ===")
    billboards += transcript.lines()
      .count(line => line.starts_with("robo-") and line.contains(" put up a "))
  }

  expect billboards > 0
}

pub type OneOfThree = Int where 0 <= it < 3
pub type TensOfSeconds = Int where 1 <= it <= 13

// What one of three visitors may do next.
pub type Step =
  | join(in_main: Bool)
  | rejoin(u8)  // with any key
  | robot
  | start
  | bid(u8)
  | raise(u8)
  | billboard(mile: u8, feet: u8)
  | scout(u8)
  | report(OneOfThree?)
  | done
  | drop
  | quit
  | reconnect  // rejoins from a new connection, with their own key if they're a seated party
  | wait(TensOfSeconds)

// The steps that bear on who a round waits for, once everyone is seated.
pub type TurnStep = Step where it is :done | :drop | :quit | :reconnect | :wait(_)

pub fn Bench.take_step(edit self, edit party: Party, who: OneOfThree, step: Step) {
  client = party.clients[who]
  match step {
    :join(in_main) => @say(client, "join p{who} {if in_main { "main" } else { "side" }}")
    :rejoin(pick) => {
      keys = party.keys + @state.keys.keys()
      if not keys.is_empty() { @say(client, "rejoin {keys[pick % keys.size].expose()}") }
    }
    :robot => @say(client, "robot")
    :start => @say(client, "start")
    :bid(dollars) => @say(client, "bid 20 {dollars}")
    :raise(feet) => @say(client, "raise 20 {feet}")
    :billboard(mile, feet) => @say(client, "billboard {mile % 73} {feet % 62}")
    :scout(feet) => @say(client, "scout {feet % 62}")
    :report(none) => @say(client, "report")
    :report(some(owner)) => @say(client, "report p{owner}")
    :done => @say(client, "done")
    :drop => {
      @disconnect(client)
      party.clients[who] = @connect()
    }
    :quit => @say(client, "quit")
    :reconnect => {
      party.clients[who] = @connect()
      @take_step(edit party, who, :rejoin(u8(who)))
      @disconnect(client)
    }
    :wait(tens) => {
      _ = tasks.sleep(10s * tens)
      for each in party.clients { @catch_up(each) }
      @ring_alarms()
    }
  }
}

test "whatever three visitors do, nothing panics and nothing is left behind" (
  steps: [(OneOfThree, Step); 80],
) {
  var bench = Bench()
  var party = Party { clients: List.filled_by(3, _ => bench.connect()) }
  for (who, step) in steps {
    bench.take_step(edit party, who, step)
    for id in bench.state.contests.keys() {
      players = bench.state.contests.at(id).clients()
      expect bench.state.deserted.has(id) == players.is_empty()
      expect players.all(player => bench.state.places.get(player) == :playing(id))
    }
  }

  for client in party.clients { bench.disconnect(client) }
  expect bench.state.places.is_empty() and bench.state.rooms.is_empty()
  expect not bench.state.keys.any((_, id) => not bench.state.deserted.has(id))
}

fn Bench.places_of(self, party: Party) -> List<Place?> {
  party.clients.map(client => @state.places.get(client))
}

test "whatever three visitors do, a key is told once, and news stays in its room or game" (
  steps: [(OneOfThree, Step); 80],
) {
  var bench = Bench()
  var party = Party { clients: List.filled_by(3, _ => bench.connect()) }
  for client in party.clients { bench.collect(client) }

  var all_mail = ""
  for (who, step) in steps {
    before = bench.places_of(party)
    bench.take_step(edit party, who, step)
    after = bench.places_of(party)
    var hung_up = List<OneOfThree>()
    for other, client in party.clients {
      outbox = bench.collect(client)
      all_mail.add(outbox.text)
      if outbox.is_last { hung_up.push(other) }
      is_beside = [before[who], after[who]].any(place => {
        place is not none and (place == before[other] or place == after[other])
      })

      // The clock rings in every game.
      if other != who and not is_beside and step is not :wait(_) { expect outbox.text == "" }
    }

    for key in bench.state.keys.keys() { expect all_mail.count(key.expose()) == 1 }

    // The server ends a connection once it has sent its last message.
    for other in hung_up {
      bench.take_step(edit party, other, :drop)
      expect bench.collect(party.clients[other]).text == "{help.welcome}\n"
    }
  }
}

// A plain model of who a round waits for and when it closes, with its times in seconds.
type Model {
  players: [Player; 3] = [Player {}; 3],
  round: Int = 0,
  now: Int = 0,
  deadline: Int? = none,
  timed_out_at: Int? = none,
  news: List<Text> = [],  // what everyone who's connected has yet to be told
}

data Player {
  is_awaited: Bool = true,
  is_done: Bool = false,
  has_quit: Bool = false,
  cut_off_at: Int? = none,
}

fn Model.is_over(self) -> Bool { @round == 10 }

fn Model.is_here(self, seat: Int) -> Bool {
  not @players[seat].has_quit and @players[seat].cut_off_at is none
}

fn Model.title(self) -> Text {
  if @is_over() { return "=== GAME OVER ===" }
  "=== DAY {@round / 2 + 1} OF 5: {if @round % 2 == 0 { "AUCTION" } else { "BUILDING" }} ==="
}

fn Model.next_round(edit self) {
  @round += 1
  @deadline = none
  @news.push(@title())
  for edit player in @players {
    player.is_done = false
    player.is_awaited = if player.cut_off_at is some(at) {
      @now < at + 120
    } else {
      not player.has_quit
    }
  }
}

fn Model.finish(edit self, who: OneOfThree) {
  is_too_late = @timed_out_at == @now
  if @players[who].is_done or is_too_late { return }
  @players[who].is_done = true
  @players[who].is_awaited = false
  awaited = [0, 1, 2].filter(seat => @players[seat].is_awaited).map(seat => "p{seat}")
  if awaited.is_empty() { return @next_round() }
  @news.push("p{who} is done. Waiting for {awaited.join(", ")}.")
  @deadline = @deadline else (@now + 120)
}

fn Model.quit(edit self, who: OneOfThree) {
  @players[who].has_quit = true
  @players[who].is_awaited = false
  if @players.any(player => player.is_done) and not @players.any(player => player.is_awaited) {
    @next_round()
  }
}

fn Model.rejoin(edit self, who: OneOfThree) {
  is_done = @players[who].is_done
  @players[who] = Player { is_awaited: not is_done, is_done }
}

fn Model.follow(edit self, who: OneOfThree, step: TurnStep) {
  match step {
    :done => @finish(who)
    :drop => @players[who].cut_off_at = @now
    :quit => @quit(who)
    :reconnect => @rejoin(who)
    else => panic("time passes by pass_ten_seconds")
  }
}

fn Model.pass_ten_seconds(edit self) {
  @now += 10
  if @deadline == @now {
    @timed_out_at = @now
    @next_round()
  }
}

// Reads a client's mail, and returns the lines that say which round it is and who it waits for.
fn round_news(edit bench: Bench, client: ClientId) -> List<Text> {
  text = bench.collect(client).text
  text.lines()
    .filter(
      line => line.starts_with("=== DAY") or line.contains("OVER") or line.contains("done. W")
    )
    .map(line => "{line}")
}

// Everyone who's here has been told the model's news, and the game is over just if the model's is.
fn expect_agreement(edit bench: Bench, party: Party, edit model: Model) {
  for seat, client in party.clients {
    expect round_news(edit bench, client) == if model.is_here(seat) { model.news } else { [] }
  }

  model.news.clear()
  expect bench.has_games() != model.is_over()
}

test "however three players come and go, each round waits for just those that it should" (
  steps: [(OneOfThree, TurnStep); 80],
) {
  var bench = Bench(), model = Model {}
  var party = bench.start_game(["p0", "p1", "p2"])
  model.news.push(model.title())
  expect_agreement(edit bench, party, edit model)
  for (who, step) in steps {
    if model.is_over() { return }
    if step is :wait(tens) {
      // The clocks are checked every ten seconds.
      for _ in 0..tens {
        bench.take_step(edit party, who, :wait(1))
        model.pass_ten_seconds()
        expect_agreement(edit bench, party, edit model)
      }
    } else if model.is_here(who) or step is :reconnect {
      bench.take_step(edit party, who, step)
      model.follow(who, step)
      if step is :reconnect {
        expect round_news(edit bench, party.clients[who]) == [model.title()]
      }

      if step is :quit {
        goodbye = bench.collect(party.clients[who])
        expect goodbye.text == "Drive safely.\n" and goodbye.is_last
        bench.take_step(edit party, who, :drop)
      }

      expect_agreement(edit bench, party, edit model)
    }
  }
}

// Plays up to the last round, in which each of three owners orders a billboard for the same mile.
fn order_last_billboards(edit bench: Bench, billboards: [u8; 3]) -> Party {
  party = bench.start_game(["p0", "p1", "p2"])
  for seat, plot in [15, 20, 45] { bench.say(party.clients[seat], "bid {plot} 1") }
  bench.finish_rounds(party, 9)
  for seat, client in party.clients {
    bench.say(client, "billboard 10 {billboards[seat] % 4 * 10}")
    bench.collect(client)
  }

  party
}

test "however players leave and the game ends, each key gets what its seat would have been sent" (
  billboards: [u8; 3],
  first_done: OneOfThree,
  steps: [(OneOfThree, TurnStep); 6],
) {
  var bench = Bench()
  stayers = order_last_billboards(edit bench, billboards)
  bench.finish_rounds(stayers, 1)
  endings = stayers.clients.map(client => ending_in(bench.collect(client).text))

  var party = order_last_billboards(edit bench, billboards)
  bench.take_step(edit party, first_done, :done)
  for (who, step) in steps { bench.take_step(edit party, who, step) }

  // If the round is still open, its clock ends the game.
  for _ in 0..2 { bench.take_step(edit party, 0, :wait(11)) }
  were_hung_up = party.clients.map(client => bench.collect(client).is_last)
  for seat in [0, 1, 2, 0] {
    expect bench.ask("rejoin {party.keys[seat].expose()}") == mail.Outbox { text: endings[seat] }
  }

  for at, client in party.clients {
    expect bench.collect(client) == mail.Outbox { is_last: were_hung_up[at] }
  }
}

test "whatever I've ordered, a survey of any statue with no feet is what the day then brings" (
  orders: [(Bool, u8); 3],
  billboard_mile: u8,
  surveyed: OneOfThree,
) {
  var bench = Bench()
  [ann, bob] = bench.start_game(["ann", "bob"]).clients else panic("two were seated")
  for line in ["bid 45 1", "done"] { bench.say(bob, line) }
  for line in ["bid 20 1", "done", "done"] { bench.say(ann, line) }
  for _ in 0..2 { bench.say(bob, "done") }
  for line in ["bid 4 1", "done", "billboard {billboard_mile % 72} 40"] { bench.say(ann, line) }

  for (is_first, feet) in orders {
    bench.say(ann, "raise {if is_first { 20 } else { 4 }} {feet}")
  }

  (mile, owner) = [(20, "ann"), (4, "ann"), (45, "bob")][surveyed]
  bench.collect(ann)
  bench.say(ann, "survey {mile}")
  forecast = bench.collect(ann).text
  for client in [bob, ann] { bench.say(client, "done") }
  day_end = bench.collect(ann).text

  [_, _, height, ..] = forecast.words().list() else panic("a survey begins with the height")
  holdings = day_end.lines().first_where(line => line.contains(" {owner} has $")) else ""
  expect holdings.contains(" {height} ft at mile {mile}")
  meals = (forecast.cut_text(" would sell ").1 else "").cut(' ').0
  expect day_end.contains("\n{owner} sold {meals} meal")
}
