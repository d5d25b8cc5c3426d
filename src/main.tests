// These tests run the real main on a simulated network and clock.
import tasks
import server/scenarios { checkpoint, close, send_sigterm, wait, write_bytes }
import ./scenes {
  finish_round, first_plots, order_raise_and_billboard, receive, send, start_building, start_duel,
  start_four,
}

pub fn with_server(scenario: fn()) {
  scenarios.run(main, settings: ["--listen", "127.0.0.1:8090", "--seed", "1"], scenario)
}

test "a visitor is greeted, forgiven a typo, and can quit" with scenarios {
  with_server(() => {
    expect receive("ann").starts_with("THE BIGGER LOBSTER\n")
    expect send("ann", "\nhlep\n") == "Sorry, that isn't a command. Type: help\n"
    rules = send("ann", "HELP\r\n")
    expect rules.contains("You start with $300.") and rules.contains("COMMANDS")
    expect rules.contains("If you're cut off") and rules.contains("If you type quit")
    expect rules.contains("For three seconds after time is up")
    expect rules.contains("scout FEET") and rules.contains("billboard MILE FEET")
    expect rules.contains("report [NAME]") and rules.contains("see how your game ended")
    expect rules.lines().all(line => line.size <= 80)

    reply = write_bytes("ann", "quit\nhelp\n", 1s)
    expect reply.bytes() == "Drive safely.\n"
    expect reply.is_closed()
  })
}

test "a line that's too long, or half an hour of silence, ends the connection" with scenarios {
  with_server(() => {
    expect send("ann", "x".repeat(300)).ends_with("That line is too long. Goodbye.\n")
    _ = receive("bob")
    wait(30m)
    expect receive("bob") == "You've been quiet for too long. Goodbye.\n"
  })
}

test "a shutdown doesn't wait for an idle player" with scenarios {
  with_server(() => {
    _ = send("ann", "help\n")
    since = checkpoint()
    send_sigterm()
    expect since.exit_codes() == [0]
    expect checkpoint().at - since.at < 1000
  })
}

test "a shutdown says goodbye to someone who's playing" with scenarios {
  with_server(() => {
    _ = send("ann", "join ann\nrobot\nstart\n")
    send_sigterm()
    goodbye = write_bytes("ann", "", 1s)
    expect goodbye.bytes() == "The server is shutting down. Goodbye.\n"
    expect goodbye.is_closed()
  })
}

test "a mistyped command is told how it goes, even before joining" with scenarios {
  with_server(() => {
    _ = receive("ann")
    for (line, reason) in [
      ("join", "it goes: join NAME, or join NAME ROOM"),
      ("join a b c", "it goes: join NAME, or join NAME ROOM"),
      ("join a-b", "a name is 1 to 12 letters or digits."),
      ("rejoin", "it goes: rejoin KEY"),
      ("survey", "it goes: survey MILE, or survey MILE FEET"),
      ("survey 1 2 3", "it goes: survey MILE, or survey MILE FEET"),
      ("bid 20", "it goes: bid MILE DOLLARS"),
      ("raise 20", "it goes: raise MILE FEET"),
      ("billboard 33", "it goes: billboard MILE FEET"),
      ("bid 72 x", "a mile is a whole number from 0 to 71."),
      ("bid 20 x", "that isn't an amount. Use a whole number, such as 40."),
    ] {
      reply = write_bytes("ann", "{line}\n", 1s)
      expect reply.bytes() == "Sorry, {reason}\n"
      expect not reply.is_closed()
    }
  })
}

test "players gather in a room, and any of them can start the game" with scenarios {
  with_server(() => {
    expect send("ann", "look\n").ends_with("Sorry, you need to join first. Type: join NAME\n")
    expect send("ann", "join ann\n").starts_with("Waiting: ann.\n")
    expect send("ann", "start\n") == "Sorry, you need a rival. Wait for one, or type: robot\n"
    expect send("ann", "join ann other\n") == "Sorry, you've already joined.\n"
    expect send("ann", "look\n") == "Sorry, your game hasn't started. Type: start\n"
    expect send("bob", "join Ann\n").ends_with("Sorry, someone here is already called ann.\n")
    expect send("cy", "join ann other\n").contains("Waiting: ann.\n")
    expect send("bob", "join bob\nstart\n").contains("You build the pumpkin.")
    expect receive("ann").contains("=== DAY 1 OF 5: AUCTION ===")
    expect send("ann", "robot\n") == "Sorry, your game has already started.\n"
    expect receive("cy") == ""
  })
}

test "someone who leaves a room gives up their place, and robots don't stay alone" with scenarios {
  with_server(() => {
    _ = send("ann", "join ann\nrobot\n")
    expect send("bob", "join bob\n").contains("Waiting: ann, robo-mabel, bob.\n")
    close("ann")
    expect receive("bob").starts_with("Waiting: robo-mabel, bob.\n")
    _ = send("bob", "quit\n")
    expect send("cy", "join cy\n").contains("Waiting: cy.\n")
  })
}

test "of five who join at once, four get a game and one waits for the next" with scenarios {
  with_server(() => {
    replies = simulate(only: [], () => tasks.map_index(5, i => send("p{i}", "join p{i}\n")))
    for name in ["lobster", "pumpkin", "boot", "teapot"] {
      expect replies.count(reply => reply.contains("You build the {name}.")) == 1
    }

    expect replies.count(reply => reply.contains("You build")) == 4
  })
}

test "without a seed, each game has hills of its own" with scenarios {
  scenarios.run(main, settings: ["--listen", "127.0.0.1:8090"], () => {
    for player in ["first", "second"] { _ = send(player, "join ann\nrobot\nstart\n") }
    boards = ["first", "second"].map(player => send(player, "look\n"))
    expect boards.all(board => board.contains("DAY 1 OF 5")) and boards[0] != boards[1]
  })
}

test "two people bid, build, see what they captured, and play to the end" with scenarios {
  with_server(() => {
    start_duel()
    expect send("ann", "bid 20 100\n") == "Your secret orders: $100 for mile 20.\n"
    expect send("ann", "done\n")
      == "ann is done. Waiting for bob.\nThis round closes in 120 seconds.\n"
    expect send("ann", "done\n")
      == "Sorry, you're already done. You can still change your orders.\n"
    expect send("ann", "bid 20 120\n") == "Your secret orders: $120 for mile 20.\n"
    expect send("bob", "bid 20 110\nbid 45 5\ndone\n").contains(
      "Mile 15 goes unsold.\nMile 20 goes to ann for $120.\nMile 45 goes to bob for $5.\n"
    )

    _ = send("ann", "raise 20 50\ndone\n")
    expect send("bob", "raise 20 5\n").ends_with("Sorry, you have no statue at mile 20.\n")
    expect send("bob", "done\n").contains("Your pumpkin at mile 45 sold")
    evening = receive("ann")
    expect evening.contains("ann raised the lobster at mile 20 from 10 to 60 ft.")
    expect evening.contains("It captured\n  eastbound: miles 0-19\n")

    _ = send("ann", "done\n")
    for _ in 0..7 { _ = send("bob", "done\n") + send("ann", "done\n") }
    expect send("bob", "done\n").ends_with(" wins!\nType join NAME to play again.\n")
    expect send("bob", "join bob\n").starts_with("Waiting: bob.\n")
  })
}

test "when two tie and finish at once, the plot is sold once and the round closes once"
    with scenarios {
  with_server(() => {
    start_duel("p0", "p1")
    replies = simulate(only: [], () => tasks.map_index(2, i => send("p{i}", "bid 20 300\ndone\n")))
    for reply in replies {
      expect reply.count("=== SOLD ===") == 1 and not reply.contains("END OF DAY")
      expect reply.count("has $0: 10 ft at mile 20.") == 1 and reply.count("has $300.") == 1
    }
  })
}

test "robots play their turns as soon as the people are done" with scenarios {
  with_server(() => {
    game = send("ann", "join ann\nrobot\nrobot\nrobot\n" + "done\n".repeat(10))
    expect game.contains(">L< ann has $300.\n(P) robo-mabel has")
    expect game.contains("robo-flo raised the teapot")
    expect game.ends_with(" wins!\nType join NAME to play again.\n")
  })
}

test "a robot plays from the first seat, when whoever opened the room has left" with scenarios {
  with_server(() => {
    _ = send("ann", "join ann\nrobot\n")
    _ = send("bob", "join bob\n")
    _ = send("ann", "quit\n")
    game = send("bob", "start\ndone\n")
    expect game.contains("You build the pumpkin.") and game.contains("goes to robo-mabel for")
  })
}

// What those orders lead to, up to the reader's own statues.
const first_day: Text = """

  === END OF DAY 1 ===
  ann raised the lobster at mile 20 from 10 to 40 ft.
  bob put up a 30 ft billboard at mile 33.
  ann sold 80 meals for $320, and spent $30 on building.
  bob sold 80 meals for $320, and spent $30 on building.
  40 travelers left hungry.\n
  """

const first_lobster: Text = """
  lobster at mile 20 sold 80 meals. It captured
    eastbound: miles 0-19
    westbound: miles 21-45\n
  """

const first_pumpkin: Text = """
  pumpkin at mile 45 sold 80 meals. It captured
    eastbound: miles 20-44
    westbound: miles 46-71\n
  """

test "my report stays as I was sent it until another day ends, and nobody hears me ask"
    with scenarios {
  with_server(() => {
    order_raise_and_billboard()
    mine = "{first_day}Your {first_lobster}"
    expect finish_round().0.contains("{mine}\n=== DAY 2 OF 5: AUCTION ===")
    expect send("ann", "report\n") == mine
    expect receive("bob") == ""

    _ = send("ann", "bid 4 10\n")
    expect finish_round().0.contains("Mile 4 goes to ann for $10.")
    _ = send("ann", "raise 20 30\ndone\n")
    expect send("ann", "report\n") == mine

    _ = send("bob", "done\n")
    second = receive("ann").cut_text("\n=== DAY 3").0
    expect second.starts_with("\n=== END OF DAY 2 ===\n") and send("ann", "report\n") == second
  })
}

test "if I was away when the day ended, my report is what I'd have been sent" with scenarios {
  with_server(() => {
    key = order_raise_and_billboard().bob
    _ = send("bob", "done\n")
    close("bob")
    _ = send("ann", "done\n")
    expect send("ann", "report bob\n") == "{first_day}bob's {first_pumpkin}"
    expect not send("bob", key).contains("END OF DAY")
    expect send("bob", "report\n") == "{first_day}Your {first_pumpkin}"
  })
}

test "a report still counts a billboard that has since come down" with scenarios {
  with_server(() => {
    start_building()
    _ = send("ann", "raise 20 30\n") + send("bob", "billboard 50 60\n")
    for _ in 0..2 { _ = finish_round() }
    for round in ["AUCTION", "BUILDING"] {
      expect finish_round().1.contains("DAY 3 OF 5: {round}")
      expect send("bob", "report\n").ends_with("""
        Your pumpkin at mile 45 sold 82 meals. It captured
          eastbound: miles 20-44
          westbound: miles 46-53
        The billboard at mile 50 comes down, since its plot is for sale.\n
        """)
    }
  })
}

test "a report needs a running game in which a day has ended" with scenarios {
  with_server(() => {
    not_joined = "Sorry, you need to join first. Type: join NAME\n"
    expect send("ann", "report\n").ends_with(not_joined)
    _ = send("ann", "join ann\nrobot\n")
    expect send("ann", "report\n") == "Sorry, your game hasn't started. Type: start\n"
    for line in ["start", "done"] {
      _ = send("ann", "{line}\n")
      expect send("ann", "report\n") == "Sorry, no day has ended yet.\n"
    }

    expect send("ann", "done\n".repeat(9)).contains("GAME OVER")
    expect send("ann", "report\n") == not_joined

    _ = send("ann", "join ann\nrobot\nstart\n")
    expect send("ann", "report\n") == "Sorry, no day has ended yet.\n"
  })
}

test "a report from a rival's side has their statues in place of mine" with scenarios {
  with_server(() => {
    order_raise_and_billboard()
    _ = finish_round()
    expect send("ann", "report ann\n") == "{first_day}Your {first_lobster}"
    for line in ["report bob\n", "REPORT Bob\n"] {
      expect send("ann", line) == "{first_day}bob's {first_pumpkin}"
    }

    expect receive("bob") == ""

    _ = send("ann", "bid 4 10\n")
    _ = finish_round()
    _ = send("ann", "raise 20 30\n")
    expect send("bob", "report ann\n") == "{first_day}ann's {first_lobster}"
    _ = finish_round()
    second = send("bob", "report ann\n")
    expect second.starts_with("\n=== END OF DAY 2 ===\n") and second.ends_with("""
      ann's lobster at mile 4 sold 11 meals. It captured
        eastbound: miles 0-3
        westbound: miles 5-20
      ann's lobster at mile 20 sold 77 meals. It captured
        eastbound: miles 4-19
        westbound: miles 21-45, mile 53, miles 55-71\n
      """)

    _ = send("ann", "quit\n")
    expect send("bob", "report ann\n") == "ann has left.\n{second}"
  })
}

test "a report can be from a robot's side" with scenarios {
  with_server(() => {
    _ = send("ann", "join ann\nrobot\nstart\ndone\ndone\n")
    mine = send("ann", "report\n")
    expect mine.ends_with("\n102 travelers left hungry.\n")
    expect send("ann", "report robo-mabel\n") == mine + """
      robo-mabel's pumpkin at mile 20 sold 98 meals. It captured
        eastbound: miles 0-19
        westbound: miles 21-71\n
      """
  })
}

test "a report is refused for its words, then my place, then the name, then the day"
    with scenarios {
  with_server(() => {
    usage = "Sorry, it goes: report, or report NAME\n"
    expect send("zed", "report bob ann\n").ends_with(usage)
    expect send("zed", "report ?\n") == "Sorry, you need to join first. Type: join NAME\n"
    _ = send("zed", "join zed other\nrobot\nstart\n")

    start_duel()
    for round in 0..4 {
      expect send("ann", "report bob ann\n") == usage
      for name in ["zed", "robo-mabel", "bo", "é", "b".repeat(240)] {
        expect send("ann", "report {name}\n") == "Sorry, nobody in this game has that name.\n"
      }

      expect (send("ann", "report bob\n") == "Sorry, no day has ended yet.\n") == (round < 2)
      _ = finish_round()
    }
  })
}

test "when four ask for a report as the day ends, each gets a refusal or the one they were sent"
    with scenarios {
  with_server(() => {
    _ = start_four("p")
    for seat in 0..4 { _ = send("p{seat}", "bid {first_plots[seat]} 9\ndone\n") }
    replies = simulate(only: [], () => tasks.map_index(4, i => send("p{i}", "done\nreport\n")))
    for seat, reply in replies {
      is_refused = reply.cut_text("=== END OF DAY").0.contains("Sorry, no day has ended yet.")
      expect reply.count(send("p{seat}", "report\n")) == if is_refused { 1 } else { 2 }
    }
  })
}

test "a report that races with the day's last done is refused before the evening, or repeats it"
    with scenarios {
  with_server(() => {
    start_duel("p0", "p1")
    _ = send("p0", "done\n") + send("p1", "done\n") + send("p0", "done\n")
    lines = ["report\n", "done\n"]
    reply = simulate(only: [], () => tasks.map_index(2, i => send("p{i}", lines[i])))[0]
    mine = send("p0", "report\n")
    is_refused = reply.starts_with("Sorry, no day has ended yet.\n{mine}")
    expect is_refused or (reply.starts_with(mine) and reply.ends_with(mine))
  })
}

test "three robots play a whole game the same way each time" with scenarios {
  with_server(() => {
    transcript = send("ann", "join ann\nrobot\nrobot\nrobot\n" + "done\n".repeat(10))
    opening = transcript.cut_text("=== END OF DAY 1 ===").0
    expect opening.contains("\nMile 4 goes to robo-mabel for $98.\n")
    expect opening.contains("\nMile 15 goes to robo-flo for $138.\n")
    expect opening.contains("\nMile 20 goes to robo-gus for $118.\n")
    expect transcript.ends_with("""

      Billboards: 10 ft at mile 3, 20 ft at mile 5, 30 ft at mile 14,
          20 ft at mile 16, 30 ft at mile 22, 30 ft at mile 36, 10 ft at mile 42,
          30 ft at mile 47.
      >L< ann has $300.
      (P) robo-mabel has $210: 110 ft at mile 4, 20 ft at mile 54.
      [B_ robo-gus has $1032: 90 ft at mile 20, 10 ft at mile 29, 10 ft at mile 34,
          50 ft at mile 59.
      cT/ robo-flo has $1171: 10 ft at mile 11, 100 ft at mile 15, 80 ft at mile 25,
          70 ft at mile 41, 10 ft at mile 65.
      robo-flo wins!
      Type join NAME to play again.\n
      """)
  })
}

test "a person wins a tie with a robot, and loses by a dollar" with scenarios {
  (dollars, sold) = each(
    ("$98", "Mile 15 goes to robo-mabel for $98.\nMile 20 goes to ann for $98.\n"),
    ("97", "Mile 15 goes unsold.\nMile 20 goes to robo-mabel for $98.\n"),
  )
  with_server(() => {
    expect send("ann", "join ann\nrobot\nstart\nbid 20 {dollars}\ndone\n").contains(sold)
  })
}
