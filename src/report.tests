import ./game { Game }
import ./plan { Raise }
import ./samples { road_with }

fn two_owners() -> Board { Game(["ann", "bob"], 1).board }

test "the evening report names the stretches that its reader captured" {
  day = Day {
    number: 2,
    plans: [Plan {}, Plan { raises: [Raise { mile: 20, from: 10, to: 46 }] }, Plan {}, Plan {}],
    road: road_with([(10, 25)], [(12, 0, 10), (20, 1, 46), (71, 1, 10)]),
    travelers: [
      Traveler { heading: :east, hungry_at: 0 },
      Traveler { heading: :west, hungry_at: 3 },
    ],
    meals: [0, 1, 0, 0],
  }

  expect evening(two_owners(), day, 1) == """

    === END OF DAY 2 ===
    bob raised the pumpkin at mile 20 from 10 to 46 ft.
    ann sold 0 meals for $0, and spent $0 on building.
    bob sold 1 meal for $4, and spent $36 on building.
    1 traveler left hungry.
    Your pumpkin at mile 20 sold 1 meal. It captured
      eastbound: mile 0, miles 12-19
      westbound: miles 21-71
    Your pumpkin at mile 71 sold 0 meals. It captured
      eastbound: miles 20-70
      westbound: nothing
    """
}

test "the auction's report gives winning bids and unsold plots" {
  board = Board { ..two_owners(), plots: [30, 9] }
  expect sales(board, [Bid { seat: 1, plot: 30, dollars: 7 }])
    == "\n=== SOLD ===\nMile 9 goes unsold.\nMile 30 goes to bob for $7."
}

test "the richest owner wins, and a tie is shared" {
  var board = Board { ..two_owners(), phase: :over, road: road_with([], [(5, 1, 20), (9, 1, 10)]) }
  expect overview(board).ends_with("\nann and bob share the win!")
  board.cash[1] += 1
  expect overview(board).ends_with("(P) bob has $301: 20 ft at mile 5, 10 ft at mile 9.\nbob wins!")
}
