// How a game ends, and what its keys get afterward.
import tasks
import server/scenarios { close, wait }
import ./main { with_server }
import ./scenes {
  Keys, ending_in, finish_round, reach_the_last_round, receive, rejoin_line, send, send_until,
  start_duel,
}

test "three who only type done share the win" with scenarios {
  with_server(() => {
    for name in ["ann", "bob", "cy"] { _ = send(name, "join {name}\n") }
    _ = send("ann", "start\n")
    for _ in 0..10 {
      for name in ["ann", "bob", "cy"] { _ = send(name, "done\n") }
    }

    expect receive("ann")
      .ends_with("\nann and bob and cy share the win!\nType join NAME to play again.\n")
  })
}

const bobs_last_day: Text = """

  === END OF DAY 5 ===
  ann sold 81 meals for $324, and spent $0 on building.
  bob sold 76 meals for $304, and spent $0 on building.
  43 travelers left hungry.
  Your pumpkin at mile 45 sold 76 meals. It captured
    eastbound: miles 20-44
    westbound: miles 46-71\n
  """

test "if I'm away when the game ends, my key gets me my ending, as often as I ask" with scenarios {
  last_words = each("done\n", "quit\n", "")
  with_server(() => {
    Keys { ann: anns_key, bob: bobs_key } = reach_the_last_round()
    _ = send("bob", last_words)
    close("bob")
    anns = ending_in(send_until("ann", "done\n", seen => seen.contains("play again")))
    expect anns.contains("Your lobster at mile 20 sold 81 meals. It captured")
    board = anns.cut_text("\n=== GAME OVER ===\n").1 else panic("an ending has the last board")
    expect board.ends_with("""
      >L< ann has $1734: 40 ft at mile 20.
      (P) bob has $1660: 10 ft at mile 45.
      ann wins!
      Type join NAME to play again.\n
      """)

    _ = receive("bob")
    for _ in 0..2 {
      expect send("bob", bobs_key) == "{bobs_last_day}\n=== GAME OVER ===\n{board}"
    }

    for line in ["look\n", "report\n"] {
      expect send("bob", line) == "Sorry, you need to join first. Type: join NAME\n"
    }

    expect send("bob", "join bob\n").starts_with("Waiting: bob.\n")
    expect send("bob", bobs_key) == "Sorry, you've already joined.\n"
    _ = send("bob", "robot\nstart\n")
    expect send("bob", bobs_key) == "Sorry, you've already joined.\n"
    expect receive("ann") == "" and send("ann", anns_key) == anns
  })
}

test "a deserted game waits for its player, and then its key gets the ending" with scenarios {
  with_server(() => {
    key = rejoin_line(send("ann", "join ann\nrobot\nstart\ndone\nquit\n"))
    wait(1h)
    expect send("again", key).contains("DAY 1 OF 5: BUILDING")
    ending = ending_in(send("again", "done\n".repeat(9)))
    expect ending.contains("GAME OVER") and send("again", key) == ending
  })
}

test "a quit can end the game, and then the key gets the ending" with scenarios {
  with_server(() => {
    key = start_duel().bob
    for _ in 0..8 { _ = finish_round() }
    expect finish_round().0.contains("DAY 5 OF 5: BUILDING")
    _ = send("ann", "done\n") + receive("bob")
    expect send("bob", "quit\n") == "Drive safely.\n"

    ending = receive("ann")
    expect ending.starts_with("bob has left.\n\n=== END OF DAY 5 ===\n")
    expect ending.ends_with("ann and bob share the win!\nType join NAME to play again.\n")
    expect send("bob-again", key).ends_with(ending_in(ending))
    expect send("ann", "join ann\n").starts_with("Waiting: ann.\n")
  })
}

test "a rejoin that races with the game's last done gets the ending once, either way"
    with scenarios {
  with_server(() => {
    key = reach_the_last_round().bob
    _ = send("bob", "done\n")
    close("bob")
    (_, reply) =
      simulate(only: [], () => tasks.all(() => send("ann", "done\n"), () => send("bob", key)))
    expect ending_in(reply) == send("bob", key) and reply.contains(bobs_last_day)
  })
}
