import ./game { Game }
import ./samples { road_with }

test "a robot builds just enough to be seen over a hill, if it can pay and the trade is worth it" {
  var board = Game(["ann", "bob"], 1).board
  board.road = road_with([(10, 25)], [(12, 0, 10), (20, 1, 10)])
  board.day = last_day
  board.travelers = List.filled(11, Traveler { heading: :east, hungry_at: 0 })
  expect raises(board, 1) == [Raise { mile: 20, from: 10, to: 50 }]
  expect raises(board, 0) == []

  board.cash[1] = 39
  expect raises(board, 1) == []

  board.cash[1] = 300
  board.travelers.truncate(10)
  expect raises(board, 1) == []
}

test "the game accepts every order that robots give, and they all open a diner" {
  var game = Game(List.filled(each(2..=4), Text("robot")), each(0..8))
  for _ in 0..last_day {
    for seat in game.board.seats() {
      for bid in bids(game.board, seat) { game.bid(seat, bid.plot, bid.dollars) }
    }

    _ = game.close_bidding()
    for seat in game.board.seats() {
      for raise in raises(game.board, seat) { game.raise(seat, raise.mile, raise.to - raise.from) }
    }

    expect game.close_building().meals.sum() <= 200
  }

  for seat in game.board.seats() {
    expect game.board.road.spots.any(spot => spot.roadside is :statue(its) and its.owner == seat)
  }
}

// A refused order would stop the round from ever closing.
test "on any hills, and however little cash is left, a robot's orders are accepted" (
  seed: Int,
  first_bid: u8,
) {
  var game = Game(List.filled(each(2..=4), Text("robot")), seed)
  game.bid(0, game.board.plots[0], 300 - Int(first_bid))
  _ = game.close_bidding()
  for day in 1..=last_day {
    for seat in game.board.seats() {
      for raise in raises(game.board, seat) { game.raise(seat, raise.mile, raise.to - raise.from) }
    }

    _ = game.close_building()
    if day == last_day { break }
    for seat in game.board.seats() {
      for bid in bids(game.board, seat) { game.bid(seat, bid.plot, bid.dollars) }
    }

    _ = game.close_bidding()
  }

  expect game.board.phase is :over
}
