// Keys, and taking a seat back with one.
import tasks
import server/scenarios { close, wait, write_bytes }
import ./main { with_server }
import ./scenes { Keys, receive, rejoin_line, send, start_duel }

test "a key brings back a seat and its orders, and only its owner is told it" with scenarios {
  with_server(() => {
    _ = send("ann", "join ann\n")
    key = rejoin_line(send("bob", "join bob\nstart\nbid 45 7\n"))
    close("bob")
    expect not send("ann", "done\n").contains(key)
    expect send("ann", key) == "Sorry, you've already joined.\n"

    guess = write_bytes("eve", "rejoin {"0".repeat(32)}\n{key}", 1s)
    expect guess.bytes().ends_with("No game in progress has that key. Goodbye.\n")
    expect guess.is_closed()

    back = send("bob", key)
    expect back.contains("pumpkin. Your secret orders: $7 for mile 45.\nThis round closes in 11")
    expect receive("ann") == "bob is back.\n"
    expect send("bob", "done\n").contains("Mile 45 goes to bob for $7.")
  })
}

test "each of four players is told one key, which opens their own seat, and part of it opens none"
    with scenarios {
  with_server(() => {
    joins = List.filled_by(4, i => send("p{i}", "join p{i}\n"))
    openings = List.filled_by(4, i => joins[i] + receive("p{i}"))
    for seat, mascot in ["lobster", "pumpkin", "boot", "teapot"] {
      key = rejoin_line(openings[seat]).trim_prefix("rejoin ").trim()
      expect key.size == 32
      expect openings.count(opening => opening.contains(key)) == 1
      for guess in [key[..31], key[1..]] {
        expect send("eve-{guess}", "rejoin {guess}\n").ends_with("has that key. Goodbye.\n")
      }

      expect send("new-{seat}", "rejoin {key}\n").contains("You build the {mascot}.")
    }
  })
}

test "rejoining again and again doesn't hold up a round, or undo a done" with scenarios {
  with_server(() => {
    Keys { ann: anns_key, bob: bobs_key } = start_duel()
    _ = send("ann", "done\n")
    expect send("ann-again", anns_key + "done\n")
      .ends_with("already done. You can still change your orders.\n")
    for attempt in 0..5 {
      wait(22s)
      expect send("bob-{attempt}", bobs_key + "bid 45 7\n").ends_with("$7 for mile 45.\n")
    }

    wait(12s)
    expect receive("ann-again").contains("Time's up.\n")
  })
}

test "a connection that a rejoin replaces is neither cut off nor gone" with scenarios {
  with_server(() => {
    _ = send("bob-again", start_duel().bob)
    close("bob")
    expect receive("ann") == ""
  })
}

test "of several connections that use one key at once, just one keeps the seat" with scenarios {
  with_server(() => {
    key = rejoin_line(send("ann", "join ann\nrobot\nstart\n"))
    replies = simulate(only: [], () => tasks.map_index(3, i => send("new-{i}", key)))
    expect replies.count(reply => reply.ends_with("somewhere else. Goodbye.\n")) == 2
    expect receive("ann") == "You've rejoined from somewhere else. Goodbye.\n"
  })
}

// Rejoins from the connection "new", while "old" has lines that are still waiting to be run.
fn rejoin_during_backlog(key: Str, line: Str) -> Text {
  replies = tasks.map_index(2, i => {
    if i == 0 { send("old", line.repeat(100)) } else { send("new", key) }
  })

  expect replies[0].ends_with("You've rejoined from somewhere else. Goodbye.\n")
  replies[1]
}

test "a connection that's been replaced can't throw its player out again" with scenarios {
  with_server(() => {
    key = rejoin_line(send("old", "join ann\nrobot\nstart\n"))
    expect rejoin_during_backlog(key, key).ends_with("Your secret orders: none.\n")
    expect send("new", "bid 20 1\n") == "Your secret orders: $1 for mile 20.\n"
  })
}

test "a connection that's been replaced can't take a seat in someone else's game" with scenarios {
  with_server(() => {
    _ = send("bob", "join bob side\nrobot\nrobot\n")
    key = rejoin_line(send("old", "join ann\nrobot\nstart\n"))
    _ = rejoin_during_backlog(key, "join ghost side\n")
    expect receive("bob") == ""
  })
}
