// These tests run the real main on a simulated network and clock.
import tasks
import server/scenarios { checkpoint, close, send_sigterm, wait, write_bytes }

fn with_server(scenario: fn()) {
  scenarios.run(main, settings: ["--listen", "127.0.0.1:8090", "--seed", "1"], scenario)
}

// Sends text on the named connection, which stays open, and returns what arrives within a second.
fn send(connection: Str, text: Str) -> Text {
  write_bytes(connection, text, 1s).bytes().utf8_lossy()
}

fn receive(connection: Str) -> Text { send(connection, "") }

test "a visitor is greeted, forgiven a typo, and can quit" with scenarios {
  with_server(() => {
    expect receive("ann").starts_with("THE BIGGER LOBSTER\n")
    expect send("ann", "\nhlep\n") == "Sorry, that isn't a command. Type: help\n"
    expect send("ann", "HELP\r\n").contains("COMMANDS")

    reply = write_bytes("ann", "quit\nhelp\n", 1s)
    expect reply.bytes() == "Drive safely.\n"
    expect reply.is_closed()
  })
}

test "a line that's too long, or half an hour of silence, ends the connection" with scenarios {
  with_server(() => {
    expect send("ann", "x".repeat(300)).ends_with("That line is too long. Goodbye.\n")
    _ = receive("bob")
    wait(30m)
    expect receive("bob") == "You've been quiet for too long. Goodbye.\n"
  })
}

test "a shutdown doesn't wait for an idle player" with scenarios {
  with_server(() => {
    _ = send("ann", "help\n")
    since = checkpoint()
    send_sigterm()
    expect since.exit_codes() == [0]
    expect checkpoint().at - since.at < 1000
  })
}

test "players gather in a room, and any of them can start the game" with scenarios {
  with_server(() => {
    expect send("ann", "look\n").ends_with("Sorry, you need to join first. Type: join NAME\n")
    expect send("ann", "join ann\n").starts_with("Waiting: ann.\n")
    expect send("ann", "start\n") == "Sorry, you need a rival. Wait for one, or type: robot\n"
    expect send("ann", "join ann other\n") == "Sorry, you've already joined.\n"
    expect send("ann", "look\n") == "Sorry, your game hasn't started. Type: start\n"
    expect send("bob", "join Ann\n").ends_with("Sorry, someone here is already called ann.\n")
    expect send("cy", "join ann other\n").contains("Waiting: ann.\n")
    expect send("bob", "join bob\nstart\n").contains("You build the pumpkin.")
    expect receive("ann").contains("=== DAY 1 OF 5: AUCTION ===")
    expect send("ann", "robot\n") == "Sorry, your game has already started.\n"
    expect receive("cy") == ""
  })
}

test "someone who leaves a room gives up their place, and robots don't stay alone" with scenarios {
  with_server(() => {
    _ = send("ann", "join ann\nrobot\n")
    expect send("bob", "join bob\n").contains("Waiting: ann, robo-mabel, bob.\n")
    close("ann")
    expect receive("bob").starts_with("Waiting: robo-mabel, bob.\n")
    _ = send("bob", "quit\n")
    expect send("cy", "join cy\n").contains("Waiting: cy.\n")
  })
}

test "of five who join at once, four get a game and one waits for the next" with scenarios {
  with_server(() => {
    replies = simulate(only: [], () => tasks.map_index(5, i => send("p{i}", "join p{i}\n")))
    for name in ["lobster", "pumpkin", "boot", "teapot"] {
      expect replies.count(reply => reply.contains("You build the {name}.")) == 1
    }

    expect replies.count(reply => reply.contains("You build")) == 4
  })
}
