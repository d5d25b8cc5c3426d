// How a game ends, and what its keys get afterward.
import shared_state { Tx }
import tasks
import server/scenarios { close, wait }
import ./mail { Outbox }
import ./main { with_server }
import ./samples { OneOfThree }
import ./scenes {
  Keys, ending_in, finish_round, reach_the_last_round, receive, rejoin_line, send, send_until,
  start_duel,
}
import ./state { Bench, Party, TurnStep }

test "three who only type done share the win" with scenarios {
  with_server(() => {
    for name in ["ann", "bob", "cy"] { _ = send(name, "join {name}\n") }
    _ = send("ann", "start\n")
    for _ in 0..10 {
      for name in ["ann", "bob", "cy"] { _ = send(name, "done\n") }
    }

    expect receive("ann")
      .ends_with("\nann and bob and cy share the win!\nType join NAME to play again.\n")
  })
}

const bobs_last_day: Text = """

  === END OF DAY 5 ===
  ann sold 81 meals for $324, and spent $0 on building.
  bob sold 76 meals for $304, and spent $0 on building.
  43 travelers left hungry.
  Your pumpkin at mile 45 sold 76 meals. It captured
    eastbound: miles 20-44
    westbound: miles 46-71\n
  """

test "if I'm away when the game ends, my key gets me my ending, as often as I ask" with scenarios {
  last_words = each("done\n", "quit\n", "")
  with_server(() => {
    Keys { ann: anns_key, bob: bobs_key } = reach_the_last_round()
    _ = send("bob", last_words)
    close("bob")
    anns = ending_in(send_until("ann", "done\n", seen => seen.contains("play again")))
    expect anns.contains("Your lobster at mile 20 sold 81 meals. It captured")
    board = anns.cut_text("\n=== GAME OVER ===\n").1 else panic("an ending has the last board")
    expect board.ends_with("""
      >L< ann has $1734: 40 ft at mile 20.
      (P) bob has $1660: 10 ft at mile 45.
      ann wins!
      Type join NAME to play again.\n
      """)

    _ = receive("bob")
    for _ in 0..2 {
      expect send("bob", bobs_key) == "{bobs_last_day}\n=== GAME OVER ===\n{board}"
    }

    for line in ["look\n", "report\n"] {
      expect send("bob", line) == "Sorry, you need to join first. Type: join NAME\n"
    }

    expect send("bob", "join bob\n").starts_with("Waiting: bob.\n")
    expect send("bob", bobs_key) == "Sorry, you've already joined.\n"
    _ = send("bob", "robot\nstart\n")
    expect send("bob", bobs_key) == "Sorry, you've already joined.\n"
    expect receive("ann") == "" and send("ann", anns_key) == anns
  })
}

test "a deserted game waits for its player, and then its key gets the ending" with scenarios {
  with_server(() => {
    key = rejoin_line(send("ann", "join ann\nrobot\nstart\ndone\nquit\n"))
    wait(1h)
    expect send("again", key).contains("DAY 1 OF 5: BUILDING")
    ending = ending_in(send("again", "done\n".repeat(9)))
    expect ending.contains("GAME OVER") and send("again", key) == ending
  })
}

test "a quit can end the game, and then the key gets the ending" with scenarios {
  with_server(() => {
    key = start_duel().bob
    for _ in 0..8 { _ = finish_round() }
    expect finish_round().0.contains("DAY 5 OF 5: BUILDING")
    _ = send("ann", "done\n") + receive("bob")
    expect send("bob", "quit\n") == "Drive safely.\n"

    ending = receive("ann")
    expect ending.starts_with("bob has left.\n\n=== END OF DAY 5 ===\n")
    expect ending.ends_with("ann and bob share the win!\nType join NAME to play again.\n")
    expect send("bob-again", key).ends_with(ending_in(ending))
    expect send("ann", "join ann\n").starts_with("Waiting: ann.\n")
  })
}

test "a rejoin that races with the game's last done gets the ending once, either way"
    with scenarios {
  with_server(() => {
    key = reach_the_last_round().bob
    _ = send("bob", "done\n")
    close("bob")
    (_, reply) =
      simulate(only: [], () => tasks.all(() => send("ann", "done\n"), () => send("bob", key)))
    expect ending_in(reply) == send("bob", key) and reply.contains(bobs_last_day)
  })
}

// Plays up to the last round, in which each of three owners orders a billboard for the same mile.
fn order_last_billboards(edit bench: Bench, billboards: [u8; 3]) -> Party {
  party = bench.start_game(["p0", "p1", "p2"])
  for seat, plot in [15, 20, 45] { bench.say(party.clients[seat], "bid {plot} 1") }
  bench.finish_rounds(party, 9)
  for seat, client in party.clients {
    bench.say(client, "billboard 10 {billboards[seat] % 4 * 10}")
    bench.collect(client)
  }

  party
}

test "however players leave and the game ends, each key gets what its seat would have been sent" (
  billboards: [u8; 3],
  first_done: OneOfThree,
  steps: [(OneOfThree, TurnStep); 6],
) {
  var bench = Bench()
  stayers = order_last_billboards(edit bench, billboards)
  bench.finish_rounds(stayers, 1)
  endings = stayers.clients.map(client => ending_in(bench.collect(client).text))

  var party = order_last_billboards(edit bench, billboards)
  bench.take_step(edit party, first_done, :done)
  for (who, step) in steps { bench.take_step(edit party, who, step) }

  // If the round is still open, its clock ends the game.
  for _ in 0..2 { bench.take_step(edit party, 0, :wait(11)) }
  were_hung_up = party.clients.map(client => bench.collect(client).is_last)
  for seat in [0, 1, 2, 0] {
    expect bench.ask("rejoin {party.keys[seat].expose()}") == Outbox { text: endings[seat] }
  }

  for at, client in party.clients {
    expect bench.collect(client) == Outbox { is_last: were_hung_up[at] }
  }
}

test "someone who's almost too far behind still gets the last report, if that much fits" {
  var bench = Bench(), tx = Tx.for_test()
  party = order_last_billboards(edit bench, [0; 3])
  bench.state.mail.send(edit tx, party.clients[2], "x".repeat(63 << 10))
  bench.finish_rounds(party, 1)
  ending = ending_in(bench.ask("rejoin {party.keys[2].expose()}").text)
  last_report = ending.cut_text("\n=== GAME OVER").0
  expect bench.collect(party.clients[2]).text
    .ends_with("{last_report}You've fallen too far behind. Goodbye.\n")
}

// Two visitors play this many rounds of a game, and hang up. Returns a line that rejoins it.
fn play_and_leave(edit bench: Bench, rounds: Size) -> Text {
  party = bench.start_game(["p0", "p1"])
  bench.finish_rounds(party, rounds)
  for client in party.clients { bench.disconnect(client) }
  "rejoin {party.keys[0].expose()}"
}

test "endings are kept for the last thousand games to finish, whatever is deserted" {
  var bench = Bench()
  oldest = play_and_leave(edit bench, rounds: 10)
  ending = bench.ask(oldest)
  expect ending.text.contains("=== GAME OVER ===") and not ending.is_last

  finished = List.filled_by(999, _ => play_and_leave(edit bench, rounds: 10))
  deserted = List.filled_by(1001, _ => play_and_leave(edit bench, rounds: 0))
  wrong = Outbox { text: "No game in progress has that key. Goodbye.\n", is_last: true }
  expect bench.ask(oldest) == ending and bench.ask(deserted[0]) == wrong

  _ = play_and_leave(edit bench, rounds: 10)
  expect bench.ask(oldest) == wrong and bench.ask(finished[0]) == ending
  expect bench.endings().texts.size() == 2 * 1000
  expect bench.ask(deserted[1]).text.contains("DAY 1 OF 5: AUCTION")
}
