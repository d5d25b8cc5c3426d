// Being cut off, quitting, and who a round waits for afterward. Keys are in rejoining.tests.
import tasks
import server/scenarios { close, wait, write_bytes }
import ./mail { ClientId }
import ./main { with_server }
import ./samples { OneOfThree }
import ./scenes { receive, rejoin_line, send, start_building, start_duel, start_four }
import ./state { Bench, Party, TurnStep }

// Expects ann to hear that the clock has closed the round, 120 seconds from now and no sooner.
fn expect_two_minutes_until(title: Str) {
  wait(119s)
  expect receive("ann") == "This round closes in 20 seconds.\n"
  wait(2s)
  closing = receive("ann")
  expect closing.starts_with("Time's up.\n") and closing.contains(title)
}

test "a round that opens over two minutes after I'm cut off doesn't wait for me" with scenarios {
  with_server(() => {
    start_duel()
    close("bob")
    wait(10s)
    expect send("ann", "done\n")
      .starts_with("bob was cut off, and may be back.\nann is done. Waiting for bob.\n")
    expect_two_minutes_until("DAY 1 OF 5: BUILDING")
    wait(5s)
    expect send("ann", "done\n").contains("DAY 2 OF 5: AUCTION")
  })
}

test "a rival can't play out the game while I'm cut off" with scenarios {
  with_server(() => {
    key = start_duel().bob
    _ = send("bob", "bid 20 120\ndone\n")
    close("bob")
    _ = send("ann", "done\n".repeat(10))
    expect send("bob", key).contains("DAY 1 OF 5: BUILDING")
  })
}

// Bob is cut off after his bid, and ann gets as far as she can. Returns the line that rejoins him.
fn cut_bob_off_after_his_bid() -> Text {
  key = start_duel().bob
  _ = send("bob", "bid 20 120\ndone\n") + receive("ann")
  close("bob")
  expect receive("ann") == "bob was cut off, and may be back.\n"
  expect send("ann", "done\n").contains("Mile 20 goes to bob for $120.")
  expect send("ann", "done\n")
    == "ann is done. Waiting for bob.\nThis round closes in 120 seconds.\n"
  key
}

test "someone who's cut off has time to come back and build" with scenarios {
  with_server(() => {
    key = cut_bob_off_after_his_bid()
    wait(30s)
    day_end = send("bob", key + "raise 20 30\ndone\n")
    expect day_end.lines().any(line => {
      line.starts_with("bob sold") and line.ends_with("spent $30 on building.")
    })

    expect day_end.contains("DAY 2 OF 5: AUCTION")
  })
}

test "someone who never comes back costs me one round's clock" with scenarios {
  with_server(() => {
    _ = cut_bob_off_after_his_bid()
    expect_two_minutes_until("DAY 2 OF 5: AUCTION")
    wait(5s)
    expect send("ann", "done\n").contains("DAY 2 OF 5: BUILDING")
  })
}

test "someone whose connection the server closes is cut off too" with scenarios {
  is_quiet = each(false, true)
  with_server(() => {
    start_duel()
    wait(20m)
    _ = send("ann", "look\n")
    if is_quiet { wait(10m) } else { _ = send("bob", "x".repeat(300)) }
    expect receive("ann") == "bob was cut off, and may be back.\n"
  })
}

test "when the last rival that I'm waiting for quits, the round closes at once" with scenarios {
  with_server(() => {
    start_duel()
    _ = send("ann", "done\n") + receive("bob")
    goodbye = write_bytes("bob", "bid 20 120\nquit\n", 1s)
    expect goodbye.bytes() == "Your secret orders: $120 for mile 20.\nDrive safely.\n"
    expect goodbye.is_closed()

    news = receive("ann")
    expect news.starts_with("bob has left.\n\n=== SOLD ===\n")
    expect news.contains("Mile 20 goes to bob for $120.") and not news.contains("cut off")
    expect send("ann", "done\n").contains("DAY 2 OF 5: AUCTION")
  })
}

test "a quit before anyone is done starts no clock, and a rejoin is waited for" with scenarios {
  with_server(() => {
    key = start_duel().bob
    expect send("bob", "quit\n") == "Drive safely.\n"
    wait(5m)
    expect receive("ann") == "bob has left.\n"
    expect send("bob-again", key).ends_with("Your secret orders: none.\n")
    expect send("ann", "done\n")
      == "bob is back.\nann is done. Waiting for bob.\nThis round closes in 120 seconds.\n"
  })
}

test "a game that everyone quits before any done stays where it is" with scenarios {
  with_server(() => {
    key = rejoin_line(send("ann", "join ann\nrobot\nstart\nbid 20 120\nquit\n"))
    wait(3m)
    back = send("again", key)
    expect back.contains("DAY 1 OF 5: AUCTION")
    expect back.ends_with("Your secret orders: $120 for mile 20.\n")
  })
}

test "a quit leaves the round open for a third player, with the deadline that it had"
    with scenarios {
  is_cy_quiet = each(false, true)
  with_server(() => {
    for name in ["ann", "bob", "cy"] { _ = send(name, "join {name}\n") }
    _ = send("ann", "start\ndone\n")
    wait(30s)
    _ = send("bob", "quit\n")
    expect receive("ann") == "bob has left.\n"
    wait(88s)
    expect receive("ann") == "This round closes in 20 seconds.\n"
    if is_cy_quiet { wait(3s) } else { _ = send("cy", "done\n") }
    closing = receive("ann")
    expect closing.contains("=== SOLD ===") and closing.starts_with("Time's up.") == is_cy_quiet
  })
}

test "when a done, a quit and a cut-off come at once, just one round closes" with scenarios {
  with_server(() => {
    _ = start_four("p")
    _ = send("p2", "done\n") + send("p3", "done\n")
    _ = simulate(only: [], () => tasks.map_index(3, i => match i {
      0 => _ = send("p0", "done\n")
      1 => _ = send("p1", "quit\n")
      else => close("p2")
    }))

    news = send("p3", "done\n")
    expect news.count("=== SOLD ===") == 1 and not news.contains("END OF DAY")
    expect news.contains("p3 is done. Waiting for p0, p2.\n")
  })
}

test "someone who comes back during a round is waited for again" with scenarios {
  with_server(() => {
    key = start_duel().bob
    _ = send("bob", "done\nquit\n")
    expect send("ann", "done\n").contains("DAY 1 OF 5: BUILDING")
    _ = send("bob-again", key)
    expect send("ann", "done\n").starts_with("bob is back.\nann is done. Waiting for bob.\n")
  })
}

test "a billboard order outlasts a cut-off and a quit" with scenarios {
  with_server(() => {
    key = start_building().bob
    _ = send("bob", "billboard 33 30\n")
    close("bob")
    expect send("bob", key).ends_with("Your secret orders: a 30 ft billboard at mile 33 for $30.\n")
    _ = send("bob", "quit\n")
    day_end = send("ann", "done\n")
    expect day_end.contains("bob put up a 30 ft billboard at mile 33.")
    expect day_end.contains("spent $0 on building.\nbob sold")
    expect day_end.contains("spent $30 on building.")
  })
}

// A plain model of who a round waits for and when it closes, with its times in seconds.
type Model {
  players: [Player; 3] = [Player {}; 3],
  round: Int = 0,
  now: Int = 0,
  deadline: Int? = none,
  timed_out_at: Int? = none,
  news: List<Text> = [],  // what everyone who's connected has yet to be told
}

data Player {
  is_awaited: Bool = true,
  is_done: Bool = false,
  has_quit: Bool = false,
  cut_off_at: Int? = none,
}

fn Model.is_over(self) -> Bool { @round == 10 }

fn Model.is_here(self, seat: Int) -> Bool {
  not @players[seat].has_quit and @players[seat].cut_off_at is none
}

fn Model.title(self) -> Text {
  if @is_over() { return "=== GAME OVER ===" }
  "=== DAY {@round / 2 + 1} OF 5: {if @round % 2 == 0 { "AUCTION" } else { "BUILDING" }} ==="
}

fn Model.next_round(edit self) {
  @round += 1
  @deadline = none
  @news.push(@title())
  for edit player in @players {
    player.is_done = false
    player.is_awaited = if player.cut_off_at is some(at) {
      @now < at + 120
    } else {
      not player.has_quit
    }
  }
}

fn Model.finish(edit self, who: OneOfThree) {
  is_too_late = @timed_out_at == @now
  if @players[who].is_done or is_too_late { return }
  @players[who].is_done = true
  @players[who].is_awaited = false
  awaited = [0, 1, 2].filter(seat => @players[seat].is_awaited).map(seat => "p{seat}")
  if awaited.is_empty() { return @next_round() }
  @news.push("p{who} is done. Waiting for {awaited.join(", ")}.")
  @deadline = @deadline else (@now + 120)
}

fn Model.quit(edit self, who: OneOfThree) {
  @players[who].has_quit = true
  @players[who].is_awaited = false
  if @players.any(player => player.is_done) and not @players.any(player => player.is_awaited) {
    @next_round()
  }
}

fn Model.rejoin(edit self, who: OneOfThree) {
  is_done = @players[who].is_done
  @players[who] = Player { is_awaited: not is_done, is_done }
}

fn Model.follow(edit self, who: OneOfThree, step: TurnStep) {
  match step {
    :done => @finish(who)
    :drop => @players[who].cut_off_at = @now
    :quit => @quit(who)
    :reconnect => @rejoin(who)
    else => panic("time passes by pass_ten_seconds")
  }
}

fn Model.pass_ten_seconds(edit self) {
  @now += 10
  if @deadline == @now {
    @timed_out_at = @now
    @next_round()
  }
}

// Reads a client's mail, and returns the lines that say which round it is and who it waits for.
fn round_news(edit bench: Bench, client: ClientId) -> List<Text> {
  text = bench.collect(client).text
  text.lines()
    .filter(
      line => line.starts_with("=== DAY") or line.contains("OVER") or line.contains("done. W")
    )
    .map(line => "{line}")
}

// Everyone who's here has been told the model's news, and the game is over just if the model's is.
fn expect_agreement(edit bench: Bench, party: Party, edit model: Model) {
  for seat, client in party.clients {
    expect round_news(edit bench, client) == if model.is_here(seat) { model.news } else { [] }
  }

  model.news.clear()
  expect bench.has_games() != model.is_over()
}

test "however three players come and go, each round waits for just those that it should" (
  steps: [(OneOfThree, TurnStep); 80],
) {
  var bench = Bench(), model = Model {}
  var party = bench.start_game(["p0", "p1", "p2"])
  model.news.push(model.title())
  expect_agreement(edit bench, party, edit model)
  for (who, step) in steps {
    if model.is_over() { return }
    if step is :wait(tens) {
      // The clocks are checked every ten seconds.
      for _ in 0..tens {
        bench.take_step(edit party, who, :wait(1))
        model.pass_ten_seconds()
        expect_agreement(edit bench, party, edit model)
      }
    } else if model.is_here(who) or step is :reconnect {
      bench.take_step(edit party, who, step)
      model.follow(who, step)
      if step is :reconnect {
        expect round_news(edit bench, party.clients[who]) == [model.title()]
      }

      if step is :quit {
        goodbye = bench.collect(party.clients[who])
        expect goodbye.text == "Drive safely.\n" and goodbye.is_last
        bench.take_step(edit party, who, :drop)
      }

      expect_agreement(edit bench, party, edit model)
    }
  }
}
