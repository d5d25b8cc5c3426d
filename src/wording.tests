import ./game { Game }
import ./samples { road_with }

fn two_owners() -> Board { Game(["ann", "bob"], 1).board }

test "the auction's report gives winning bids and unsold plots" {
  board = Board { ..two_owners(), plots: [30, 9] }
  expect sales(board, [Bid { seat: 1, plot: 30, dollars: 7 }])
    == "\n=== SOLD ===\nMile 9 goes unsold.\nMile 30 goes to bob for $7."
}

test "the richest owner wins, and a tie is shared" {
  var board = Board { ..two_owners(), phase: :over, road: road_with([], [(5, 1, 20), (9, 1, 10)]) }
  expect overview(board).ends_with("\nann and bob share the win!")
  board.cash[1] += 1
  expect overview(board).ends_with("(P) bob has $301: 20 ft at mile 5, 10 ft at mile 9.\nbob wins!")
}

test "the building round's prompt names all of its commands" {
  expect overview(Board { ..two_owners(), phase: :building })
    .ends_with("\nType: survey MILE FEET, raise MILE FEET, scout FEET, billboard MILE FEET, done")
}

test "the board lists the billboards from west to east, above the owners" {
  var board = two_owners()
  expect overview(board)
    .contains("\nBillboards: 30 ft at mile 22, 30 ft at mile 36, 30 ft at mile 47.\n>L< ann has")

  board.road.spots[0].roadside = :billboard(60)
  expect overview(board).contains("""
    Billboards: 60 ft at mile 0, 30 ft at mile 22, 30 ft at mile 36,
        30 ft at mile 47.
    >L< ann has $300.
    """)
}

test "an owner's line may fill 80 columns, but not 81" {
  statues = road_with([], [(10, 0, 150), (20, 0, 150), (30, 0, 150)])
  var board = Board { ..two_owners(), names: ["annabelle", "bob"], road: statues }
  expect holdings(board, 0)
    == ">L< annabelle has $300: 150 ft at mile 10, 150 ft at mile 20, 150 ft at mile 30."

  board.cash[0] = 3000
  expect holdings(board, 0)
    == ">L< annabelle has $3000: 150 ft at mile 10, 150 ft at mile 20,\n    150 ft at mile 30."
}

test "a list of any length breaks only after the last comma that fits" (
  first: (Mile, u8),
  rest: [(Mile, u8)],
) {
  standing = ([first] + rest).map(((mile, height)) => (mile, Int(height)))
  text = listing("Billboards", standing)
  items = standing.map(((mile, height)) => "{height} ft at mile {mile}")
  expect text.replace(",\n    ", ", ") == "Billboards: {items.join(", ")}."

  lines = text.lines()
  expect lines.all(line => line.size <= 80)
  for at in 1..lines.size {
    next_item = lines[at].trim().cut(',').0.trim_suffix(".")
    expect "{lines[at - 1]} {next_item},".size > 80
  }
}
