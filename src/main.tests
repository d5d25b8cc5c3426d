// These tests run the real main on a simulated network and clock.
import tasks
import server/scenarios { checkpoint, close, send_sigterm, wait, write_bytes }
import ./scenes { receive, send, start_duel }

pub fn with_server(scenario: fn()) {
  scenarios.run(main, settings: ["--listen", "127.0.0.1:8090", "--seed", "1"], scenario)
}

test "a visitor is greeted, forgiven a typo, and can quit" with scenarios {
  with_server(() => {
    expect receive("ann").starts_with("THE BIGGER LOBSTER\n")
    expect send("ann", "\nhlep\n") == "Sorry, that isn't a command. Type: help\n"
    rules = send("ann", "HELP\r\n")
    expect rules.contains("You start with $300.") and rules.contains("COMMANDS")
    expect rules.contains("If you're cut off") and rules.contains("If you type quit")
    expect rules.contains("For three seconds after time is up")
    expect rules.contains("scout FEET") and rules.contains("billboard MILE FEET")
    expect rules.contains("report [NAME]") and rules.contains("see how your game ended")
    expect rules.lines().all(line => line.size <= 80)

    reply = write_bytes("ann", "quit\nhelp\n", 1s)
    expect reply.bytes() == "Drive safely.\n"
    expect reply.is_closed()
  })
}

test "a line that's too long, or half an hour of silence, ends the connection" with scenarios {
  with_server(() => {
    expect send("ann", "x".repeat(300)).ends_with("That line is too long. Goodbye.\n")
    _ = receive("bob")
    wait(30m)
    expect receive("bob") == "You've been quiet for too long. Goodbye.\n"
  })
}

test "a shutdown doesn't wait for an idle player" with scenarios {
  with_server(() => {
    _ = send("ann", "help\n")
    since = checkpoint()
    send_sigterm()
    expect since.exit_codes() == [0]
    expect checkpoint().at - since.at < 1000
  })
}

test "a shutdown says goodbye to someone who's playing" with scenarios {
  with_server(() => {
    _ = send("ann", "join ann\nrobot\nstart\n")
    send_sigterm()
    goodbye = write_bytes("ann", "", 1s)
    expect goodbye.bytes() == "The server is shutting down. Goodbye.\n"
    expect goodbye.is_closed()
  })
}

test "a mistyped command is told how it goes, even before joining" with scenarios {
  with_server(() => {
    _ = receive("ann")
    for (line, reason) in [
      ("join", "it goes: join NAME, or join NAME ROOM"),
      ("join a b c", "it goes: join NAME, or join NAME ROOM"),
      ("join a-b", "a name is 1 to 12 letters or digits."),
      ("rejoin", "it goes: rejoin KEY"),
      ("survey", "it goes: survey MILE, or survey MILE FEET"),
      ("survey 1 2 3", "it goes: survey MILE, or survey MILE FEET"),
      ("bid 20", "it goes: bid MILE DOLLARS"),
      ("raise 20", "it goes: raise MILE FEET"),
      ("billboard 33", "it goes: billboard MILE FEET"),
      ("bid 72 x", "a mile is a whole number from 0 to 71."),
      ("bid 20 x", "that isn't an amount. Use a whole number, such as 40."),
    ] {
      reply = write_bytes("ann", "{line}\n", 1s)
      expect reply.bytes() == "Sorry, {reason}\n"
      expect not reply.is_closed()
    }
  })
}

test "players gather in a room, and any of them can start the game" with scenarios {
  with_server(() => {
    expect send("ann", "look\n").ends_with("Sorry, you need to join first. Type: join NAME\n")
    expect send("ann", "join ann\n").starts_with("Waiting: ann.\n")
    expect send("ann", "start\n") == "Sorry, you need a rival. Wait for one, or type: robot\n"
    expect send("ann", "join ann other\n") == "Sorry, you've already joined.\n"
    expect send("ann", "look\n") == "Sorry, your game hasn't started. Type: start\n"
    expect send("bob", "join Ann\n").ends_with("Sorry, someone here is already called ann.\n")
    expect send("cy", "join ann other\n").contains("Waiting: ann.\n")
    expect send("bob", "join bob\nstart\n").contains("You build the pumpkin.")
    expect receive("ann").contains("=== DAY 1 OF 5: AUCTION ===")
    expect send("ann", "robot\n") == "Sorry, your game has already started.\n"
    expect receive("cy") == ""
  })
}

test "someone who leaves a room gives up their place, and robots don't stay alone" with scenarios {
  with_server(() => {
    _ = send("ann", "join ann\nrobot\n")
    expect send("bob", "join bob\n").contains("Waiting: ann, robo-mabel, bob.\n")
    close("ann")
    expect receive("bob").starts_with("Waiting: robo-mabel, bob.\n")
    _ = send("bob", "quit\n")
    expect send("cy", "join cy\n").contains("Waiting: cy.\n")
  })
}

test "of five who join at once, four get a game and one waits for the next" with scenarios {
  with_server(() => {
    replies = simulate(only: [], () => tasks.map_index(5, i => send("p{i}", "join p{i}\n")))
    for name in ["lobster", "pumpkin", "boot", "teapot"] {
      expect replies.count(reply => reply.contains("You build the {name}.")) == 1
    }

    expect replies.count(reply => reply.contains("You build")) == 4
  })
}

test "without a seed, each game has hills of its own" with scenarios {
  scenarios.run(main, settings: ["--listen", "127.0.0.1:8090"], () => {
    for player in ["first", "second"] { _ = send(player, "join ann\nrobot\nstart\n") }
    boards = ["first", "second"].map(player => send(player, "look\n"))
    expect boards.all(board => board.contains("DAY 1 OF 5")) and boards[0] != boards[1]
  })
}

test "two people bid, build, see what they captured, and play to the end" with scenarios {
  with_server(() => {
    start_duel()
    expect send("ann", "bid 20 100\n") == "Your secret orders: $100 for mile 20.\n"
    expect send("ann", "done\n")
      == "ann is done. Waiting for bob.\nThis round closes in 120 seconds.\n"
    expect send("ann", "done\n")
      == "Sorry, you're already done. You can still change your orders.\n"
    expect send("ann", "bid 20 120\n") == "Your secret orders: $120 for mile 20.\n"
    expect send("bob", "bid 20 110\nbid 45 5\ndone\n").contains(
      "Mile 15 goes unsold.\nMile 20 goes to ann for $120.\nMile 45 goes to bob for $5.\n"
    )

    _ = send("ann", "raise 20 50\ndone\n")
    expect send("bob", "raise 20 5\n").ends_with("Sorry, you have no statue at mile 20.\n")
    expect send("bob", "done\n").contains("Your pumpkin at mile 45 sold")
    evening = receive("ann")
    expect evening.contains("ann raised the lobster at mile 20 from 10 to 60 ft.")
    expect evening.contains("It captured\n  eastbound: miles 0-19\n")

    _ = send("ann", "done\n")
    for _ in 0..7 { _ = send("bob", "done\n") + send("ann", "done\n") }
    expect send("bob", "done\n").ends_with(" wins!\nType join NAME to play again.\n")
    expect send("bob", "join bob\n").starts_with("Waiting: bob.\n")
  })
}

test "when two tie and finish at once, the plot is sold once and the round closes once"
    with scenarios {
  with_server(() => {
    start_duel("p0", "p1")
    replies = simulate(only: [], () => tasks.map_index(2, i => send("p{i}", "bid 20 300\ndone\n")))
    for reply in replies {
      expect reply.count("=== SOLD ===") == 1 and not reply.contains("END OF DAY")
      expect reply.count("has $0: 10 ft at mile 20.") == 1 and reply.count("has $300.") == 1
    }
  })
}

test "robots play their turns as soon as the people are done" with scenarios {
  with_server(() => {
    game = send("ann", "join ann\nrobot\nrobot\nrobot\n" + "done\n".repeat(10))
    expect game.contains(">L< ann has $300.\n(P) robo-mabel has")
    expect game.contains("robo-flo raised the teapot")
    expect game.ends_with(" wins!\nType join NAME to play again.\n")
  })
}

test "a robot plays from the first seat, when whoever opened the room has left" with scenarios {
  with_server(() => {
    _ = send("ann", "join ann\nrobot\n")
    _ = send("bob", "join bob\n")
    _ = send("ann", "quit\n")
    game = send("bob", "start\ndone\n")
    expect game.contains("You build the pumpkin.") and game.contains("goes to robo-mabel for")
  })
}

test "three robots play a whole game the same way each time" with scenarios {
  with_server(() => {
    transcript = send("ann", "join ann\nrobot\nrobot\nrobot\n" + "done\n".repeat(10))
    opening = transcript.cut_text("=== END OF DAY 1 ===").0
    expect opening.contains("\nMile 4 goes to robo-mabel for $98.\n")
    expect opening.contains("\nMile 15 goes to robo-flo for $138.\n")
    expect opening.contains("\nMile 20 goes to robo-gus for $118.\n")
    expect transcript.ends_with("""

      Billboards: 10 ft at mile 3, 20 ft at mile 5, 30 ft at mile 14,
          20 ft at mile 16, 30 ft at mile 22, 30 ft at mile 36, 10 ft at mile 42,
          30 ft at mile 47.
      >L< ann has $300.
      (P) robo-mabel has $210: 110 ft at mile 4, 20 ft at mile 54.
      [B_ robo-gus has $1032: 90 ft at mile 20, 10 ft at mile 29, 10 ft at mile 34,
          50 ft at mile 59.
      cT/ robo-flo has $1171: 10 ft at mile 11, 100 ft at mile 15, 80 ft at mile 25,
          70 ft at mile 41, 10 ft at mile 65.
      robo-flo wins!
      Type join NAME to play again.\n
      """)
  })
}

test "a person wins a tie with a robot, and loses by a dollar" with scenarios {
  (dollars, sold) = each(
    ("$98", "Mile 15 goes to robo-mabel for $98.\nMile 20 goes to ann for $98.\n"),
    ("97", "Mile 15 goes unsold.\nMile 20 goes to robo-mabel for $98.\n"),
  )
  with_server(() => {
    expect send("ann", "join ann\nrobot\nstart\nbid 20 {dollars}\ndone\n").contains(sold)
  })
}
