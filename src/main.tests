// Scenes of connecting, shutting down and playing a plain game. Other subjects have their own
// files.
import tasks
import server/scenarios { checkpoint, send_sigterm, wait, write_bytes }
import ./scenes { receive, send, start_duel }

// Runs the real main on seed 1, with a simulated network and clock.
pub fn with_server(scenario: fn()) {
  scenarios.run(main, settings: ["--listen", "127.0.0.1:8090", "--seed", "1"], scenario)
}

test "a visitor is greeted, forgiven a typo, and can quit" with scenarios {
  with_server(() => {
    expect receive("ann").starts_with("THE BIGGER LOBSTER\n")
    expect send("ann", "\nhlep\n") == "Sorry, that isn't a command. Type: help\n"
    rules = send("ann", "HELP\r\n")
    expect rules.contains("You start with $300.") and rules.contains("COMMANDS")
    expect rules.contains("If you're cut off") and rules.contains("If you type quit")
    expect rules.contains("For three seconds after time is up")
    expect rules.contains("scout FEET") and rules.contains("billboard MILE FEET")
    expect rules.contains("report [NAME]") and rules.contains("see how your game ended")
    expect rules.lines().all(line => line.size <= 80)

    reply = write_bytes("ann", "quit\nhelp\n", 1s)
    expect reply.bytes() == "Drive safely.\n"
    expect reply.is_closed()
  })
}

test "a line that's too long, or half an hour of silence, ends the connection" with scenarios {
  with_server(() => {
    expect send("ann", "x".repeat(300)).ends_with("That line is too long. Goodbye.\n")
    _ = receive("bob")
    wait(30m)
    expect receive("bob") == "You've been quiet for too long. Goodbye.\n"
  })
}

test "a shutdown doesn't wait for an idle player" with scenarios {
  with_server(() => {
    _ = send("ann", "help\n")
    since = checkpoint()
    send_sigterm()
    expect since.exit_codes() == [0]
    expect checkpoint().at - since.at < 1000
  })
}

test "a shutdown says goodbye to someone who's playing" with scenarios {
  with_server(() => {
    _ = send("ann", "join ann\nrobot\nstart\n")
    send_sigterm()
    goodbye = write_bytes("ann", "", 1s)
    expect goodbye.bytes() == "The server is shutting down. Goodbye.\n"
    expect goodbye.is_closed()
  })
}

test "a mistyped command is told how it goes, even before joining" with scenarios {
  with_server(() => {
    _ = receive("ann")
    for (line, reason) in [
      ("join", "it goes: join NAME, or join NAME ROOM"),
      ("join a b c", "it goes: join NAME, or join NAME ROOM"),
      ("join a-b", "a name is 1 to 12 letters or digits."),
      ("rejoin", "it goes: rejoin KEY"),
      ("survey", "it goes: survey MILE, or survey MILE FEET"),
      ("survey 1 2 3", "it goes: survey MILE, or survey MILE FEET"),
      ("bid 20", "it goes: bid MILE DOLLARS"),
      ("raise 20", "it goes: raise MILE FEET"),
      ("billboard 33", "it goes: billboard MILE FEET"),
      ("bid 72 x", "a mile is a whole number from 0 to 71."),
      ("bid 20 x", "that isn't an amount. Use a whole number, such as 40."),
    ] {
      reply = write_bytes("ann", "{line}\n", 1s)
      expect reply.bytes() == "Sorry, {reason}\n"
      expect not reply.is_closed()
    }
  })
}

test "without a seed, each game has hills of its own" with scenarios {
  scenarios.run(main, settings: ["--listen", "127.0.0.1:8090"], () => {
    for player in ["first", "second"] { _ = send(player, "join ann\nrobot\nstart\n") }
    boards = ["first", "second"].map(player => send(player, "look\n"))
    expect boards.all(board => board.contains("DAY 1 OF 5")) and boards[0] != boards[1]
  })
}

test "two people bid, build, see what they captured, and play to the end" with scenarios {
  with_server(() => {
    start_duel()
    expect send("ann", "bid 20 100\n") == "Your secret orders: $100 for mile 20.\n"
    expect send("ann", "done\n")
      == "ann is done. Waiting for bob.\nThis round closes in 120 seconds.\n"
    expect send("ann", "done\n")
      == "Sorry, you're already done. You can still change your orders.\n"
    expect send("ann", "bid 20 120\n") == "Your secret orders: $120 for mile 20.\n"
    expect send("bob", "bid 20 110\nbid 45 5\ndone\n").contains(
      "Mile 15 goes unsold.\nMile 20 goes to ann for $120.\nMile 45 goes to bob for $5.\n"
    )

    _ = send("ann", "raise 20 50\ndone\n")
    expect send("bob", "raise 20 5\n").ends_with("Sorry, you have no statue at mile 20.\n")
    expect send("bob", "done\n").contains("Your pumpkin at mile 45 sold")
    day_end = receive("ann")
    expect day_end.contains("ann raised the lobster at mile 20 from 10 to 60 ft.")
    expect day_end.contains("It captured\n  eastbound: miles 0-19\n")

    _ = send("ann", "done\n")
    for _ in 0..7 { _ = send("bob", "done\n") + send("ann", "done\n") }
    expect send("bob", "done\n").ends_with(" wins!\nType join NAME to play again.\n")
    expect send("bob", "join bob\n").starts_with("Waiting: bob.\n")
  })
}

test "when two tie and finish at once, the plot is sold once and the round closes once"
    with scenarios {
  with_server(() => {
    start_duel("p0", "p1")
    replies = simulate(only: [], () => tasks.map_index(2, i => send("p{i}", "bid 20 300\ndone\n")))
    for reply in replies {
      expect reply.count("=== SOLD ===") == 1 and not reply.contains("END OF DAY")
      expect reply.count("has $0: 10 ft at mile 20.") == 1 and reply.count("has $300.") == 1
    }
  })
}
