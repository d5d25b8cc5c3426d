// These tests run the real main on a simulated network and clock.
import server/scenarios { checkpoint, send_sigterm, wait, write_bytes }

fn with_server(scenario: fn()) {
  scenarios.run(main, settings: ["--listen", "127.0.0.1:8090"], scenario)
}

// Sends text on the named connection, which stays open, and returns what arrives within a second.
fn send(connection: Str, text: Str) -> Text {
  write_bytes(connection, text, 1s).bytes().utf8_lossy()
}

fn receive(connection: Str) -> Text { send(connection, "") }

test "a visitor is greeted, forgiven a typo, and can quit" with scenarios {
  with_server(() => {
    expect receive("ann").starts_with("THE BIGGER LOBSTER\n")
    expect send("ann", "\nhlep\n") == "Sorry, that isn't a command. Type: help\n"
    expect send("ann", "HELP\r\n").contains("COMMANDS")

    reply = write_bytes("ann", "quit\nhelp\n", 1s)
    expect reply.bytes() == "Drive safely.\n"
    expect reply.is_closed()
  })
}

test "a line that's too long, or half an hour of silence, ends the connection" with scenarios {
  with_server(() => {
    expect send("ann", "x".repeat(300)).ends_with("That line is too long. Goodbye.\n")
    _ = receive("bob")
    wait(30m)
    expect receive("bob") == "You've been quiet for too long. Goodbye.\n"
  })
}

test "a shutdown doesn't wait for an idle player" with scenarios {
  with_server(() => {
    _ = send("ann", "help\n")
    since = checkpoint()
    send_sigterm()
    expect since.exit_codes() == [0]
    expect checkpoint().at - since.at < 1000
  })
}
