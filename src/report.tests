import ./game { Game }
import ./plan { Raise }
import ./samples { road_with }

fn two_owners() -> Board { Game(["ann", "bob"], 1).board }

test "the evening report names the stretches that its reader captured" {
  day = Day {
    number: 2,
    names: ["ann", "bob"],
    plans: [Plan {}, Plan { raises: [Raise { mile: 20, from: 10, to: 46 }] }, Plan {}, Plan {}],
    road: road_with([(10, 25)], [(12, 0, 10), (20, 1, 46), (71, 1, 10)]),
    travelers: [
      Traveler { heading: :east, hungry_at: 0 },
      Traveler { heading: :west, hungry_at: 3 },
    ],
    meals: [0, 1, 0, 0],
  }

  expect evening(day, 1, 1) == """

    === END OF DAY 2 ===
    bob raised the pumpkin at mile 20 from 10 to 46 ft.
    ann sold 0 meals for $0, and spent $0 on building.
    bob sold 1 meal for $4, and spent $36 on building.
    1 traveler left hungry.
    Your pumpkin at mile 20 sold 1 meal. It captured
      eastbound: mile 0, miles 12-19
      westbound: miles 21-71
    Your pumpkin at mile 71 sold 0 meals. It captured
      eastbound: miles 20-70
      westbound: nothing
    """
}

test "new billboards are reported after all the raises, in the order of joining" {
  day = Day {
    number: 1,
    names: ["ann", "bob"],
    plans: [
      Plan { billboard: Billboard { mile: 60, height: 10 } },
      Plan {
        raises: [Raise { mile: 20, from: 10, to: 11 }],
        billboard: Billboard { mile: 3, height: 60 },
      },
      Plan {},
      Plan {},
    ],
    road: road_with([], []),
    travelers: [],
    meals: [0; 4],
  }

  expect evening(day, 1, 1).contains("""
    bob raised the pumpkin at mile 20 from 10 to 11 ft.
    ann put up a 10 ft billboard at mile 60.
    bob put up a 60 ft billboard at mile 3.
    ann sold 0 meals for $0, and spent $10 on building.
    bob sold 0 meals for $0, and spent $61 on building.
    """)
}

test "the evening report ends with the billboards that come down, from west to east" {
  day = Day {
    number: 1,
    names: ["ann", "bob"],
    plans: [Plan {}, Plan {}, Plan {}, Plan {}],
    road: road_with([], []),
    travelers: [],
    meals: [0; 4],
    cleared: [50, 9],
  }

  expect evening(day, each(0, 1), each(0, 1)).ends_with("""
    0 travelers left hungry.
    The billboard at mile 9 comes down, since its plot is for sale.
    The billboard at mile 50 comes down, since its plot is for sale.
    """)
}

test "the auction's report gives winning bids and unsold plots" {
  board = Board { ..two_owners(), plots: [30, 9] }
  expect sales(board, [Bid { seat: 1, plot: 30, dollars: 7 }])
    == "\n=== SOLD ===\nMile 9 goes unsold.\nMile 30 goes to bob for $7."
}

test "the richest owner wins, and a tie is shared" {
  var board = Board { ..two_owners(), phase: :over, road: road_with([], [(5, 1, 20), (9, 1, 10)]) }
  expect overview(board).ends_with("\nann and bob share the win!")
  board.cash[1] += 1
  expect overview(board).ends_with("(P) bob has $301: 20 ft at mile 5, 10 ft at mile 9.\nbob wins!")
}

test "the building round's prompt names all of its commands" {
  expect overview(Board { ..two_owners(), phase: :building })
    .ends_with("\nType: survey MILE FEET, raise MILE FEET, scout FEET, billboard MILE FEET, done")
}

test "the board lists the billboards from west to east, above the owners" {
  var board = two_owners()
  expect overview(board)
    .contains("\nBillboards: 30 ft at mile 22, 30 ft at mile 36, 30 ft at mile 47.\n>L< ann has")

  board.road.spots[0].roadside = :billboard(60)
  expect overview(board).contains("""
    Billboards: 60 ft at mile 0, 30 ft at mile 22, 30 ft at mile 36,
        30 ft at mile 47.
    >L< ann has $300.
    """)
}

test "an owner's line may fill 80 columns, but not 81" {
  statues = road_with([], [(10, 0, 150), (20, 0, 150), (30, 0, 150)])
  var board = Board { ..two_owners(), names: ["annabelle", "bob"], road: statues }
  expect holdings(board, 0)
    == ">L< annabelle has $300: 150 ft at mile 10, 150 ft at mile 20, 150 ft at mile 30."

  board.cash[0] = 3000
  expect holdings(board, 0)
    == ">L< annabelle has $3000: 150 ft at mile 10, 150 ft at mile 20,\n    150 ft at mile 30."
}

test "a list of any length breaks only after the last comma that fits" (
  first: (Mile, u8),
  rest: [(Mile, u8)],
) {
  standing = ([first] + rest).map(((mile, height)) => (mile, Int(height)))
  text = listing("Billboards", standing)
  items = standing.map(((mile, height)) => "{height} ft at mile {mile}")
  expect text.replace(",\n    ", ", ") == "Billboards: {items.join(", ")}."

  lines = text.lines()
  expect lines.all(line => line.size <= 80)
  for at in 1..lines.size {
    next_item = lines[at].trim().cut(',').0.trim_suffix(".")
    expect "{lines[at - 1]} {next_item},".size > 80
  }
}
