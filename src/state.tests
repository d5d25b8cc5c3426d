fn State.run_line(edit self, client: ClientId, line: Str) {
  var tx = Tx.for_test()
  @run(edit tx, client, command.parse(line)) catch _ {}
}

// What a connection does in the three seconds after it's sent `Time's up.`
fn State.catch_up(edit self, client: ClientId) {
  if @mail.is_time_up(client) { _ = @mail.collect(client) }
  @mail.end_time_up(client)
}

test "a done is late until its connection has caught up with every Time's up, however long it takes" {
  var state = State { fixed_seed: 1 }, tx = Tx.for_test()
  ann = state.connect(edit tx)
  bob = state.connect(edit tx)
  state.run_line(ann, "join ann")
  for line in ["join bob", "start"] { state.run_line(bob, line) }
  late = because("that round has just closed, and this is a new one.")
  for _ in 0..2 {
    state.run(edit tx, ann, :move(:done))
    _ = tasks.sleep(2m)
    for _ in 0..2 { state.ring_alarm(edit tx, ContestId(1)) }
    _ = tasks.sleep(1m)
    state.catch_up(ann)

    // The second time around, this is the end of the earlier one.
    state.mail.end_time_up(bob)
    expect state.run(edit tx, bob, :move(:done)) fails late
    _ = state.mail.collect(bob)
    expect state.run(edit tx, bob, :move(:done)) fails late
  }

  state.mail.end_time_up(bob)
  state.run(edit tx, bob, :move(:done))
}

test "only the newest deserted games are kept" {
  var state = State { fixed_seed: 1 }, tx = Tx.for_test()
  for _ in 0..max_deserted + 2 {
    client = state.connect(edit tx)
    for line in ["join ann", "robot", "start"] { state.run_line(client, line) }
    state.disconnect(edit tx, client)
  }

  expect (state.contests.size(), state.keys.size()) == (max_deserted, max_deserted)
  expect not state.contests.has(ContestId(2)) and state.contests.has(ContestId(3))
}

test "a game that ends as its last player quits doesn't push out a deserted one" {
  var state = State { fixed_seed: 1 }, tx = Tx.for_test()
  for _ in 0..max_deserted {
    client = state.connect(edit tx)
    for line in ["join ann", "robot", "start", "quit"] { state.run_line(client, line) }
    state.disconnect(edit tx, client)
  }

  ann = state.connect(edit tx)
  bob = state.connect(edit tx)
  state.run_line(ann, "join ann")
  for line in ["join bob", "start"] { state.run_line(bob, line) }
  for _ in 0..9 {
    for client in [ann, bob] { state.run_line(client, "done") }
  }

  for line in ["done", "quit"] { state.run_line(ann, line) }
  state.run_line(bob, "quit")
  expect (state.contests.size(), state.deserted.size()) == (max_deserted, max_deserted)
  expect state.contests.has(ContestId(1))
}

// Two visitors play this many rounds of a game, and hang up. Returns a line that rejoins it.
fn State.play_and_leave(edit self, rounds: Size) -> Text {
  var tx = Tx.for_test()
  clients = [@connect(edit tx), @connect(edit tx)]
  for seat, client in clients { @run_line(client, "join p{seat}") }
  @run_line(clients[0], "start")
  key = @contests.at(ContestId(@contests_started)).keys()[0]
  for _ in 0..rounds {
    for client in clients { @run_line(client, "done") }
  }

  for client in clients { @disconnect(edit tx, client) }
  "rejoin {key.expose()}"
}

// What a new connection gets for this line.
fn State.ask(edit self, line: Str) -> mail.Outbox {
  var tx = Tx.for_test()
  client = @connect(edit tx)
  _ = @mail.collect(client)
  @run_line(client, line)
  reply = @mail.collect(client)
  @disconnect(edit tx, client)
  reply
}

test "endings are kept for the last thousand games to finish, whatever is deserted" {
  var state = State { fixed_seed: 1 }
  oldest = state.play_and_leave(rounds: 10)
  ending = state.ask(oldest)
  expect ending.text.contains("=== GAME OVER ===") and not ending.is_last

  finished = List.filled_by(999, _ => state.play_and_leave(rounds: 10))
  deserted = List.filled_by(1001, _ => state.play_and_leave(rounds: 0))
  wrong = mail.Outbox { text: "No game in progress has that key. Goodbye.\n", is_last: true }
  expect state.ask(oldest) == ending and state.ask(deserted[0]) == wrong

  _ = state.play_and_leave(rounds: 10)
  expect state.ask(oldest) == wrong and state.ask(finished[0]) == ending
  expect state.endings.size() == 2 * 1000
  expect state.ask(deserted[1]).text.contains("DAY 1 OF 5: AUCTION")
}

test "on twenty seeds, three robots play to the end, and put up billboards" {
  var billboards = 0
  for seed in 0..20 {
    var state = State { fixed_seed: seed }, tx = Tx.for_test(), transcript = ""
    ann = state.connect(edit tx)
    for line in ["join ann", "robot", "robot", "robot"] { state.run_line(ann, line) }
    for _ in 0..10 {
      state.run_line(ann, "done")
      transcript.add(state.mail.collect(ann).text)
    }

    expect transcript.contains("=== GAME OVER ===")
    billboards += transcript.lines()
      .count(line => line.starts_with("robo-") and line.contains(" put up a "))
  }

  expect billboards > 0
}

type OneOfThree = Int where 0 <= it < 3

type Action =
  | join(in_main: Bool)
  | rejoin(u8)
  | robot
  | start
  | bid(u8)
  | raise(u8)
  | billboard(mile: u8, feet: u8)
  | scout(u8)
  | report(OneOfThree?)
  | done
  | drop
  | quit
  | stall

fn State.act(edit self, edit clients: List<ClientId>, who: OneOfThree, action: Action) {
  var tx = Tx.for_test()
  client = clients[who]
  match action {
    :join(in_main) => @run_line(client, "join p{who} {if in_main { "main" } else { "side" }}")
    :rejoin(pick) => {
      keys = @keys.keys()
      if not keys.is_empty() {
        @run_line(client, "rejoin {keys[pick % keys.size].expose()}")
      }
    }
    :robot => @run_line(client, "robot")
    :start => @run_line(client, "start")
    :bid(dollars) => @run_line(client, "bid 20 {dollars}")
    :raise(feet) => @run_line(client, "raise 20 {feet}")
    :billboard(mile, feet) => @run_line(client, "billboard {mile % 73} {feet % 62}")
    :scout(feet) => @run_line(client, "scout {feet % 62}")
    :report(none) => @run_line(client, "report")
    :report(some(owner)) => @run_line(client, "report p{owner}")
    :done => @run_line(client, "done")
    :drop => {
      @disconnect(edit tx, client)
      clients[who] = @connect(edit tx)
    }
    :quit => @run_line(client, "quit")
    :stall => {
      _ = tasks.sleep(110s)
      for each in clients { @catch_up(each) }
      for id in @contests.keys() { @ring_alarm(edit tx, id) }
    }
  }
}

test "whatever three visitors do, nothing panics and nothing is left behind" (
  steps: [(OneOfThree, Action); 60],
) {
  var state = State { fixed_seed: 1 }, tx = Tx.for_test(), clients = List<ClientId>()
  for _ in 0..3 { clients.push(state.connect(edit tx)) }
  for (who, action) in steps {
    state.act(edit clients, who, action)
    for id in state.contests.keys() {
      players = state.contests.at(id).clients()
      expect state.deserted.has(id) == players.is_empty()
      expect players.all(player => state.places.get(player) == :playing(id))
    }
  }

  for client in clients { state.disconnect(edit tx, client) }
  expect state.places.is_empty() and state.rooms.is_empty()
  expect not state.keys.any((_, id) => not state.deserted.has(id))
}

test "whatever three visitors do, a key is told once, and news stays in its room or game" (
  steps: [(OneOfThree, Action); 60],
) {
  var state = State { fixed_seed: 1 }, tx = Tx.for_test(), clients = List<ClientId>()
  for _ in 0..3 { clients.push(state.connect(edit tx)) }
  for client in clients { _ = state.mail.collect(client) }

  var all_mail = ""
  for (who, action) in steps {
    before = clients.map(client => state.place_for(client))
    state.act(edit clients, who, action)
    after = clients.map(client => state.place_for(client))
    var hung_up = List<OneOfThree>()
    for other, client in clients {
      mail.Outbox { text, is_last, time_up: _ } = state.mail.collect(client)
      all_mail.add(text)
      if is_last { hung_up.push(other) }
      is_beside = [before[who], after[who]].any(place => {
        place is not none and (place == before[other] or place == after[other])
      })

      // The clock rings in every game.
      if other != who and not is_beside and action is not :stall { expect text == "" }
    }

    for key in state.keys.keys() { expect all_mail.count(key.expose()) == 1 }

    // The server ends a connection once it has sent its last message.
    for other in hung_up {
      state.act(edit clients, other, :drop)
      expect state.mail.collect(clients[other]).text == "{help.welcome}\n"
    }
  }
}

fn State.place_for(self, client: ClientId) -> Place? { @places.get(client) }

// A plain model of who a round waits for and when it closes, with its times in seconds.
type Model {
  players: [Player; 3] = [Player {}; 3],
  round: Int = 0,
  now: Int = 0,
  deadline: Int? = none,
  timed_out_at: Int? = none,
  news: List<Text> = [],  // what everyone who's connected has yet to be told
}

data Player {
  is_awaited: Bool = true,
  is_done: Bool = false,
  has_quit: Bool = false,
  cut_off_at: Int? = none,
}

fn Model.is_over(self) -> Bool { @round == 10 }

fn Model.title(self) -> Text {
  if @is_over() { return "=== GAME OVER ===" }
  "=== DAY {@round / 2 + 1} OF 5: {if @round % 2 == 0 { "AUCTION" } else { "BUILDING" }} ==="
}

fn Model.next_round(edit self) {
  @round += 1
  @deadline = none
  @news.push(@title())
  for edit player in @players {
    player.is_done = false
    player.is_awaited = if player.cut_off_at is some(at) {
      @now < at + 120
    } else {
      not player.has_quit
    }
  }
}

fn Model.finish(edit self, who: OneOfThree) {
  is_too_late = @timed_out_at == @now
  if @players[who].is_done or is_too_late { return }
  @players[who].is_done = true
  @players[who].is_awaited = false
  awaited = [0, 1, 2].filter(seat => @players[seat].is_awaited).map(seat => "p{seat}")
  if awaited.is_empty() { return @next_round() }
  @news.push("p{who} is done. Waiting for {awaited.join(", ")}.")
  @deadline = @deadline else (@now + 120)
}

fn Model.quit(edit self, who: OneOfThree) {
  @players[who].has_quit = true
  @players[who].is_awaited = false
  if @players.any(player => player.is_done) and not @players.any(player => player.is_awaited) {
    @next_round()
  }
}

fn Model.rejoin(edit self, who: OneOfThree) {
  is_done = @players[who].is_done
  @players[who] = Player { is_awaited: not is_done, is_done }
}

fn Model.pass_ten_seconds(edit self) {
  @now += 10
  if @deadline == @now {
    @timed_out_at = @now
    @next_round()
  }
}

type TensOfSeconds = Int where 1 <= it <= 13
type Step = done | drop | quit | rejoin | wait(TensOfSeconds)

// Reads a client's mail, and returns the lines that say which round it is and who it waits for.
fn State.round_news(edit self, client: ClientId) -> List<Text> {
  text = @mail.collect(client).text
  text.lines()
    .filter(
      line => line.starts_with("=== DAY") or line.contains("OVER") or line.contains("done. W")
    )
    .map(line => "{line}")
}

test "however three players come and go, each round waits for just those that it should" (
  steps: [(OneOfThree, Step); 60],
) {
  var state = State { fixed_seed: 1 }, tx = Tx.for_test(), model = Model {}
  var clients = List<ClientId?>()
  for seat in 0..3 {
    client = state.connect(edit tx)
    state.run_line(client, "join p{seat}")
    if seat == 2 { state.run_line(client, "start") }
    clients.push(client)
  }

  id = ContestId(1)
  keys = state.contests.at(id).keys()
  model.news.push(model.title())
  for (who, step) in steps {
    for client in clients {
      reader = client else continue
      expect state.round_news(reader) == model.news
      if model.timed_out_at != model.now { state.catch_up(reader) }
    }

    model.news.clear()
    expect state.keys.is_empty() == model.is_over()
    if model.is_over() { return }

    match step {
      :done => {
        state.run_line(clients[who] else continue, "done")
        model.finish(who)
      }
      :drop => {
        state.disconnect(edit tx, clients[who].take() else continue)
        model.players[who].cut_off_at = model.now
      }
      :quit => {
        client = clients[who].take() else continue
        state.run_line(client, "quit")
        goodbye = state.mail.collect(client)
        expect goodbye.text == "Drive safely.\n" and goodbye.is_last
        state.disconnect(edit tx, client)
        model.quit(who)
      }
      :rejoin => {
        client = state.connect(edit tx)
        state.run_line(client, "rejoin {keys[who].expose()}")
        if replace(edit clients[who], client) is some(replaced) {
          state.disconnect(edit tx, replaced)
        }

        model.rejoin(who)
        expect state.round_news(client) == [model.title()]
      }
      :wait(tens) => for _ in 0..tens {
        _ = tasks.sleep(10s)
        state.ring_alarm(edit tx, id)
        model.pass_ten_seconds()
      }
    }
  }
}

// Plays up to the last round, in which each of three owners orders a billboard for the same mile.
// Returns their connections and their keys.
fn State.reach_the_last_round(edit self, billboards: [u8; 3]) -> (List<ClientId>, List<SeatKey>) {
  var tx = Tx.for_test(), clients = List<ClientId>()
  for seat in 0..3 {
    clients.push(@connect(edit tx))
    @run_line(clients[seat], "join p{seat}")
  }

  @run_line(clients[0], "start")
  for seat, plot in [15, 20, 45] { @run_line(clients[seat], "bid {plot} 1") }
  for _ in 0..9 {
    for client in clients { @run_line(client, "done") }
  }

  for seat, client in clients {
    @run_line(client, "billboard 10 {billboards[seat] % 4 * 10}")
    _ = @mail.collect(client)
  }

  (clients, @contests.at(ContestId(@contests_started)).keys())
}

test "however players leave and the game ends, each key gets what its seat would have been sent" (
  billboards: [u8; 3],
  first_done: OneOfThree,
  steps: [(OneOfThree, Step); 6],
) {
  var state = State { fixed_seed: 1 }, tx = Tx.for_test()
  (stayers, _) = state.reach_the_last_round(billboards)
  for client in stayers { state.run_line(client, "done") }
  endings = stayers.map(client => {
    sent = state.mail.collect(client).text
    "{sent.trim_prefix(sent.cut_text("\n=== END OF DAY 5 ===").0)}"
  })

  (seated, keys) = state.reach_the_last_round(billboards)
  var clients = copy seated
  state.run_line(clients[first_done], "done")
  for (who, step) in steps {
    match step {
      :done => state.run_line(clients[who], "done")
      :drop => state.act(edit clients, who, :drop)
      :quit => state.run_line(clients[who], "quit")
      :rejoin => state.run_line(clients[who], "rejoin {keys[who].expose()}")
      :wait(tens) => _ = tasks.sleep(10s * tens)
    }
  }

  // If the round is still open, its clock ends the game.
  for _ in 0..2 { state.act(edit clients, 0, :stall) }
  were_hung_up = clients.map(client => state.mail.collect(client).is_last)
  for seat in [0, 1, 2, 0] {
    expect state.ask("rejoin {keys[seat].expose()}") == mail.Outbox { text: endings[seat] }
  }

  for at, client in clients {
    expect state.mail.collect(client) == mail.Outbox { is_last: were_hung_up[at] }
  }
}

test "whatever I've ordered, a survey of any statue with no feet is what the day then brings" (
  orders: [(Bool, u8); 3],
  billboard_mile: u8,
  surveyed: OneOfThree,
) {
  var state = State { fixed_seed: 1 }, tx = Tx.for_test()
  ann = state.connect(edit tx)
  bob = state.connect(edit tx)
  state.run_line(ann, "join ann")
  for line in ["join bob", "start", "bid 45 1", "done"] { state.run_line(bob, line) }
  for line in ["bid 20 1", "done", "done"] { state.run_line(ann, line) }
  for _ in 0..2 { state.run_line(bob, "done") }
  for line in ["bid 4 1", "done", "billboard {billboard_mile % 72} 40"] {
    state.run_line(ann, line)
  }

  for (is_first, feet) in orders {
    state.run_line(ann, "raise {if is_first { 20 } else { 4 }} {feet}")
  }

  (mile, owner) = [(20, "ann"), (4, "ann"), (45, "bob")][surveyed]
  _ = state.mail.collect(ann)
  state.run_line(ann, "survey {mile}")
  forecast = state.mail.collect(ann).text
  for client in [bob, ann] { state.run_line(client, "done") }
  evening = state.mail.collect(ann).text

  [_, _, height, ..] = forecast.words().list() else panic("a survey begins with the height")
  holdings = evening.lines().first_where(line => line.contains(" {owner} has $")) else ""
  expect holdings.contains(" {height} ft at mile {mile}")
  meals = (forecast.cut_text(" would sell ").1 else "").cut(' ').0
  expect evening.contains("\n{owner} sold {meals} meal")
}
