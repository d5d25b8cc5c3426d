// Ordering a billboard, and what it does to a day, as the players see it.
import tasks
import server/scenarios
import ./main { with_server }
import ./scenes { finish_round, receive, send, start_building, start_four }

test "a secret billboard goes up with the raises, and hides a statue until it's raised again"
    with scenarios {
  is_raised_again = each(false, true)
  with_server(() => {
    start_building()
    _ = send("ann", "raise 20 30\n")
    expect send("bob", "scout 30\n") == "No 30 ft billboard would win you a meal today.\n"
    expect send("bob", "billboard 33 30\n")
      == "Your secret orders: a 30 ft billboard at mile 33 for $30.\n"
    expect receive("ann") == ""
    expect send("ann", "survey 20 30\n").contains("ann would sell 96 meals")

    (day_end, _) = finish_round()
    expect day_end.contains("""
      ann raised the lobster at mile 20 from 10 to 40 ft.
      bob put up a 30 ft billboard at mile 33.
      ann sold 80 meals for $320, and spent $30 on building.
      bob sold 80 meals for $320, and spent $30 on building.
      """)
    expect day_end.contains("""
      Billboards: 30 ft at mile 22, 30 ft at mile 33, 30 ft at mile 36,
          30 ft at mile 47.
      >L< ann has $470: 40 ft at mile 20.
      (P) bob has $540: 10 ft at mile 45.
      """)

    _ = finish_round()
    if is_raised_again { _ = send("ann", "raise 20 30\n") }
    (second, _) = finish_round()
    (anns, bobs) = if is_raised_again { (77, 86) } else { (65, 98) }
    expect second.contains("ann sold {anns} meals") and second.contains("bob sold {bobs} meals")
  })
}

test "of two billboards for a mile one goes up, and only the loser hears of the other"
    with scenarios {
  (anns_bid, bobs_bid, anns_feet, winner) =
    each((120, 50, 30, "bob"), (120, 50, 40, "ann"), (50, 120, 40, "bob"), (50, 50, 40, "ann"))
  with_server(() => {
    start_building(anns_bid, bobs_bid)
    expect send("bob", "billboard 33 40\n").ends_with("at mile 33 for $40.\n")
    expect send("ann", "billboard 33 {anns_feet}\n").ends_with("at mile 33 for ${anns_feet}.\n")
    (anns, bobs) = finish_round()
    for (name, day_end) in [("ann", anns), ("bob", bobs)] {
      expect day_end.count(" put up ") == 1
      expect day_end.contains("\n{winner} put up a 40 ft billboard at mile 33.\n")
      bill = "spent ${if name == winner { 40 } else { 0 }} on building."
      expect day_end.lines().any(line => line.starts_with("{name} sold") and line.ends_with(bill))
      expect day_end.contains(
        "\nYour billboard at mile 33 wasn't built, since a rival's took the spot.\n"
      ) == (name != winner)
    }
  })
}

test "a billboard shares my bill, can be moved or canceled, and a refusal changes no order"
    with scenarios {
  with_server(() => {
    start_building()
    _ = send("ann", "raise 20 90\n")
    expect send("ann", "billboard 33 41\n")
      == "Sorry, that would bring your bill to $181, and you have $180.\n"
    raise = "Your secret orders: mile 20 up to 100 ft for $140"
    first = "{raise}, a 40 ft billboard at mile 33 for $40.\n"
    expect send("ann", "billboard 33 40\n") == first
    for order in ["20 30", "22 30", "33 9", "33 61", "72 30", "33"] {
      expect send("ann", "billboard {order}\n").starts_with("Sorry, ")
    }

    expect send("ann", "raise 20 91\n").starts_with("Sorry, that would bring your bill to $183")
    expect send("ann", "look\n").ends_with(first)

    _ = send("ann", "done\n")
    moved = "{raise}, a 40 ft billboard at mile 50 for $40.\n"
    expect send("ann", "billboard 50 40\n") == moved
    expect send("ann", "billboard 33 0\n") == moved
    expect send("ann", "billboard 50 0\n") == "{raise}.\n"
    expect not send("bob", "done\n").contains("put up")
    expect send("bob", "billboard 33 30\n") == "Sorry, building starts after the auction.\n"
  })
}

test "a billboard hides its builder's statue too, and comes down unpaid for an auction"
    with scenarios {
  with_server(() => {
    start_building()
    _ = send("ann", "raise 20 30\n") + send("bob", "billboard 50 60\n")
    (first, _) = finish_round()
    expect first.contains("ann sold 95 meals") and first.contains("bob sold 65 meals")
    expect not first.contains("comes down")

    _ = finish_round()
    (anns, bobs) = finish_round()
    for second in [anns, bobs] {
      expect second.contains("ann sold 81 meals") and second.contains("bob sold 82 meals")
      expect second.contains("""
        The billboard at mile 50 comes down, since its plot is for sale.

        === DAY 3 OF 5: AUCTION ===
        """)
      expect second.contains("Billboards: 30 ft at mile 22, 30 ft at mile 36, 30 ft at mile 47.\n")
      expect second.contains("bob has $778: 10 ft at mile 45.\nFor sale ($): mile 50.\n")
    }

    _ = send("ann", "bid 50 1\n")
    expect finish_round().0.contains("40 ft at mile 20, 10 ft at mile 50.")
  })
}

test "when four order one mile at once, the first to join builds there, and nobody else pays"
    with scenarios {
  with_server(() => {
    _ = start_four("p")
    for seat in 0..4 { _ = send("p{seat}", "done\n") }
    replies =
      simulate(only: [], () => tasks.map_index(4, i => send("p{i}", "billboard 0 60\ndone\n")))
    for seat, reply in replies {
      expect reply.count(" put up ") == 1
        and reply.contains("p0 put up a 60 ft billboard at mile 0.")
      expect reply.count("p0 has $240.") == 1 and reply.count("spent $0") == 3
      expect reply.contains("wasn't built") == (seat > 0)
    }
  })
}
