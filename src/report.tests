import tasks
import server/scenarios { close }
import ./main { with_server }
import ./plan { Billboard, Plan, Raise }
import ./samples { road_with }
import ./scenes {
  finish_round, first_plots, order_raise_and_billboard, receive, send, start_building, start_duel,
  start_four,
}

test "a day's report names the stretches that its reader captured" {
  day = Day {
    number: 2,
    names: ["ann", "bob"],
    plans: [Plan {}, Plan { raises: [Raise { mile: 20, from: 10, to: 46 }] }, Plan {}, Plan {}],
    road: road_with([(10, 25)], [(12, 0, 10), (20, 1, 46), (71, 1, 10)]),
    travelers: [
      Traveler { heading: :east, hungry_at: 0 },
      Traveler { heading: :west, hungry_at: 3 },
    ],
    meals: [0, 1, 0, 0],
  }

  expect for_day(day, 1, 1) == """

    === END OF DAY 2 ===
    bob raised the pumpkin at mile 20 from 10 to 46 ft.
    ann sold 0 meals for $0, and spent $0 on building.
    bob sold 1 meal for $4, and spent $36 on building.
    1 traveler left hungry.
    Your pumpkin at mile 20 sold 1 meal. It captured
      eastbound: mile 0, miles 12-19
      westbound: miles 21-71
    Your pumpkin at mile 71 sold 0 meals. It captured
      eastbound: miles 20-70
      westbound: nothing
    """
}

test "new billboards are reported after all the raises, in the order of joining" {
  day = Day {
    number: 1,
    names: ["ann", "bob"],
    plans: [
      Plan { billboard: Billboard { mile: 60, height: 10 } },
      Plan {
        raises: [Raise { mile: 20, from: 10, to: 11 }],
        billboard: Billboard { mile: 3, height: 60 },
      },
      Plan {},
      Plan {},
    ],
    road: road_with([], []),
    travelers: [],
    meals: [0; 4],
  }

  expect for_day(day, 1, 1).contains("""
    bob raised the pumpkin at mile 20 from 10 to 11 ft.
    ann put up a 10 ft billboard at mile 60.
    bob put up a 60 ft billboard at mile 3.
    ann sold 0 meals for $0, and spent $10 on building.
    bob sold 0 meals for $0, and spent $61 on building.
    """)
}

test "a day's report ends with the billboards that come down, from west to east" {
  day = Day {
    number: 1,
    names: ["ann", "bob"],
    plans: [Plan {}, Plan {}, Plan {}, Plan {}],
    road: road_with([], []),
    travelers: [],
    meals: [0; 4],
    cleared: [50, 9],
  }

  expect for_day(day, each(0, 1), each(0, 1)).ends_with("""
    0 travelers left hungry.
    The billboard at mile 9 comes down, since its plot is for sale.
    The billboard at mile 50 comes down, since its plot is for sale.
    """)
}

// What `order_raise_and_billboard` leads to, up to the reader's own statues.
const first_day: Text = """

  === END OF DAY 1 ===
  ann raised the lobster at mile 20 from 10 to 40 ft.
  bob put up a 30 ft billboard at mile 33.
  ann sold 80 meals for $320, and spent $30 on building.
  bob sold 80 meals for $320, and spent $30 on building.
  40 travelers left hungry.\n
  """

const first_lobster: Text = """
  lobster at mile 20 sold 80 meals. It captured
    eastbound: miles 0-19
    westbound: miles 21-45\n
  """

const first_pumpkin: Text = """
  pumpkin at mile 45 sold 80 meals. It captured
    eastbound: miles 20-44
    westbound: miles 46-71\n
  """

test "my report stays as I was sent it until another day ends, and nobody hears me ask"
    with scenarios {
  with_server(() => {
    order_raise_and_billboard()
    mine = "{first_day}Your {first_lobster}"
    expect finish_round().0.contains("{mine}\n=== DAY 2 OF 5: AUCTION ===")
    expect send("ann", "report\n") == mine
    expect receive("bob") == ""

    _ = send("ann", "bid 4 10\n")
    expect finish_round().0.contains("Mile 4 goes to ann for $10.")
    _ = send("ann", "raise 20 30\ndone\n")
    expect send("ann", "report\n") == mine

    _ = send("bob", "done\n")
    second = receive("ann").cut_text("\n=== DAY 3").0
    expect second.starts_with("\n=== END OF DAY 2 ===\n") and send("ann", "report\n") == second
  })
}

test "if I was away when the day ended, my report is what I'd have been sent" with scenarios {
  with_server(() => {
    key = order_raise_and_billboard().bob
    _ = send("bob", "done\n")
    close("bob")
    _ = send("ann", "done\n")
    expect send("ann", "report bob\n") == "{first_day}bob's {first_pumpkin}"
    expect not send("bob", key).contains("END OF DAY")
    expect send("bob", "report\n") == "{first_day}Your {first_pumpkin}"
  })
}

test "a report still counts a billboard that has since come down" with scenarios {
  with_server(() => {
    start_building()
    _ = send("ann", "raise 20 30\n") + send("bob", "billboard 50 60\n")
    for _ in 0..2 { _ = finish_round() }
    for round in ["AUCTION", "BUILDING"] {
      expect finish_round().1.contains("DAY 3 OF 5: {round}")
      expect send("bob", "report\n").ends_with("""
        Your pumpkin at mile 45 sold 82 meals. It captured
          eastbound: miles 20-44
          westbound: miles 46-53
        The billboard at mile 50 comes down, since its plot is for sale.\n
        """)
    }
  })
}

test "a report needs a running game in which a day has ended" with scenarios {
  with_server(() => {
    not_joined = "Sorry, you need to join first. Type: join NAME\n"
    expect send("ann", "report\n").ends_with(not_joined)
    _ = send("ann", "join ann\nrobot\n")
    expect send("ann", "report\n") == "Sorry, your game hasn't started. Type: start\n"
    for line in ["start", "done"] {
      _ = send("ann", "{line}\n")
      expect send("ann", "report\n") == "Sorry, no day has ended yet.\n"
    }

    expect send("ann", "done\n".repeat(9)).contains("GAME OVER")
    expect send("ann", "report\n") == not_joined

    _ = send("ann", "join ann\nrobot\nstart\n")
    expect send("ann", "report\n") == "Sorry, no day has ended yet.\n"
  })
}

test "a report from a rival's side has their statues in place of mine" with scenarios {
  with_server(() => {
    order_raise_and_billboard()
    _ = finish_round()
    expect send("ann", "report ann\n") == "{first_day}Your {first_lobster}"
    for line in ["report bob\n", "REPORT Bob\n"] {
      expect send("ann", line) == "{first_day}bob's {first_pumpkin}"
    }

    expect receive("bob") == ""

    _ = send("ann", "bid 4 10\n")
    _ = finish_round()
    _ = send("ann", "raise 20 30\n")
    expect send("bob", "report ann\n") == "{first_day}ann's {first_lobster}"
    _ = finish_round()
    second = send("bob", "report ann\n")
    expect second.starts_with("\n=== END OF DAY 2 ===\n") and second.ends_with("""
      ann's lobster at mile 4 sold 11 meals. It captured
        eastbound: miles 0-3
        westbound: miles 5-20
      ann's lobster at mile 20 sold 77 meals. It captured
        eastbound: miles 4-19
        westbound: miles 21-45, mile 53, miles 55-71\n
      """)

    _ = send("ann", "quit\n")
    expect send("bob", "report ann\n") == "ann has left.\n{second}"
  })
}

test "a report can be from a robot's side" with scenarios {
  with_server(() => {
    _ = send("ann", "join ann\nrobot\nstart\ndone\ndone\n")
    mine = send("ann", "report\n")
    expect mine.ends_with("\n102 travelers left hungry.\n")
    expect send("ann", "report robo-mabel\n") == mine + """
      robo-mabel's pumpkin at mile 20 sold 98 meals. It captured
        eastbound: miles 0-19
        westbound: miles 21-71\n
      """
  })
}

test "a report is refused for its words, then my place, then the name, then the day"
    with scenarios {
  with_server(() => {
    usage = "Sorry, it goes: report, or report NAME\n"
    expect send("zed", "report bob ann\n").ends_with(usage)
    expect send("zed", "report ?\n") == "Sorry, you need to join first. Type: join NAME\n"
    _ = send("zed", "join zed other\nrobot\nstart\n")

    start_duel()
    for round in 0..4 {
      expect send("ann", "report bob ann\n") == usage
      for name in ["zed", "robo-mabel", "bo", "é", "b".repeat(240)] {
        expect send("ann", "report {name}\n") == "Sorry, nobody in this game has that name.\n"
      }

      expect (send("ann", "report bob\n") == "Sorry, no day has ended yet.\n") == (round < 2)
      _ = finish_round()
    }
  })
}

test "when four ask for a report as the day ends, each gets a refusal or the one they were sent"
    with scenarios {
  with_server(() => {
    _ = start_four("p")
    for seat in 0..4 { _ = send("p{seat}", "bid {first_plots[seat]} 9\ndone\n") }
    replies = simulate(only: [], () => tasks.map_index(4, i => send("p{i}", "done\nreport\n")))
    for seat, reply in replies {
      is_refused = reply.cut_text("=== END OF DAY").0.contains("Sorry, no day has ended yet.")
      expect reply.count(send("p{seat}", "report\n")) == if is_refused { 1 } else { 2 }
    }
  })
}

test "a report that races with the day's last done is refused before the day ends, or repeats it"
    with scenarios {
  with_server(() => {
    start_duel("p0", "p1")
    _ = send("p0", "done\n") + send("p1", "done\n") + send("p0", "done\n")
    lines = ["report\n", "done\n"]
    reply = simulate(only: [], () => tasks.map_index(2, i => send("p{i}", lines[i])))[0]
    mine = send("p0", "report\n")
    is_refused = reply.starts_with("Sorry, no day has ended yet.\n{mine}")
    expect is_refused or (reply.starts_with(mine) and reply.ends_with(mine))
  })
}
