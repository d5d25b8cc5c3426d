// Gathering in a room, and starting a game.
import tasks
import server/scenarios { close }
import ./main { with_server }
import ./scenes { receive, send }

test "players gather in a room, and any of them can start the game" with scenarios {
  with_server(() => {
    expect send("ann", "look\n").ends_with("Sorry, you need to join first. Type: join NAME\n")
    expect send("ann", "join ann\n").starts_with("Waiting: ann.\n")
    expect send("ann", "start\n") == "Sorry, you need a rival. Wait for one, or type: robot\n"
    expect send("ann", "join ann other\n") == "Sorry, you've already joined.\n"
    expect send("ann", "look\n") == "Sorry, your game hasn't started. Type: start\n"
    expect send("bob", "join Ann\n").ends_with("Sorry, someone here is already called ann.\n")
    expect send("cy", "join ann other\n").contains("Waiting: ann.\n")
    expect send("bob", "join bob\nstart\n").contains("You build the pumpkin.")
    expect receive("ann").contains("=== DAY 1 OF 5: AUCTION ===")
    expect send("ann", "robot\n") == "Sorry, your game has already started.\n"
    expect receive("cy") == ""
  })
}

test "someone who leaves a room gives up their place, and robots don't stay alone" with scenarios {
  with_server(() => {
    _ = send("ann", "join ann\nrobot\n")
    expect send("bob", "join bob\n").contains("Waiting: ann, robo-mabel, bob.\n")
    close("ann")
    expect receive("bob").starts_with("Waiting: robo-mabel, bob.\n")
    _ = send("bob", "quit\n")
    expect send("cy", "join cy\n").contains("Waiting: cy.\n")
  })
}

test "of five who join at once, four get a game and one waits for the next" with scenarios {
  with_server(() => {
    replies = simulate(only: [], () => tasks.map_index(5, i => send("p{i}", "join p{i}\n")))
    for name in ["lobster", "pumpkin", "boot", "teapot"] {
      expect replies.count(reply => reply.contains("You build the {name}.")) == 1
    }

    expect replies.count(reply => reply.contains("You build")) == 4
  })
}
