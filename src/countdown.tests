import server/scenarios { close, main_host, wait }
import ./main { with_server }
import ./scenes { receive, send, start_duel }

test "a warning rounds the time left up, a reminder rounds it down, and neither goes below 0" {
  now = Clock.monotonic()
  expect warning(now + 19.5s, now) == "This round closes in 20 seconds."
  expect reminder(now + 19.5s, now) == "This round closes in 19 seconds."
  for text in [warning(now, now + 5s), reminder(now, now + 5s)] {
    expect text == "This round closes in 0 seconds."
  }
}

test "a quiet rival gets two minutes from when I'm done, and their orders still count"
    with scenarios {
  with_server(() => {
    start_duel()
    _ = send("bob", "bid 45 7\n")
    wait(10m)
    expect receive("ann") == ""

    _ = send("ann", "done\n")
    wait(117s)
    expect receive("bob").ends_with("120 seconds.\nThis round closes in 20 seconds.\n")
    wait(4s)
    closing = receive("bob")
    expect closing.starts_with("Time's up.\n") and closing.contains("Mile 45 goes to bob for $7.")

    // A `done` that just missed the round doesn't throw away the next one.
    expect send("bob", "done\n") == "Sorry, that round has just closed, and this is a new one.\n"
    wait(10m)
    expect receive("bob") == ""
    expect send("bob", "done\n").starts_with("bob is done.")
  })
}

test "after a pause past the deadline, the warning says 0 seconds, and still comes first"
    with scenarios {
  with_server(() => {
    start_duel()
    _ = send("ann", "done\n") + receive("bob")
    main_host().pause(130s)
    wait(132s)
    for player in ["ann", "bob"] {
      expect receive(player).starts_with("This round closes in 0 seconds.\nTime's up.\n")
    }
  })
}

test "after a shorter pause, the warning says what's left, and the round closes on time"
    with scenarios {
  with_server(() => {
    start_duel()
    _ = send("ann", "done\n")
    wait(90s)
    main_host().pause(20s)
    wait(29s)
    expect receive("ann") == "This round closes in 10 seconds.\n"
    wait(2s)
    expect receive("ann").starts_with("Time's up.\n")
  })
}

test "a round that ends early stops its clock" with scenarios {
  with_server(() => {
    start_duel()
    _ = send("ann", "done\n") + send("bob", "done\n")
    wait(5m)
    expect receive("bob") == ""
  })
}

test "the clock alone can end a game" with scenarios {
  with_server(() => {
    start_duel()
    for _ in 0..10 {
      _ = send("ann", "done\n")
      wait(125s)
    }

    expect receive("bob").ends_with("ann and bob share the win!\nType join NAME to play again.\n")
    expect send("bob", "join bob\n").starts_with("Waiting: bob.\n")
  })
}

test "every game's clock runs, even when all its players have left" with scenarios {
  with_server(() => {
    start_duel("first", "quiet")
    key = start_duel().bob
    start_duel("last", "silent")
    for player in ["first", "bob", "last"] { _ = send(player, "done\n") }
    for player in ["ann", "bob"] { close(player) }

    wait(125s)
    for player in ["first", "last"] { expect receive(player).contains("DAY 1 OF 5: BUILDING") }
    expect send("bob", key).contains("DAY 1 OF 5: BUILDING")
  })
}
