fn new_game() -> Game { Game(["ann", "bob"], 1) }

test "the higher bidder pays their bid and gets a statue, and the other pays nothing" {
  var game = new_game()
  plot = game.board.plots[0]
  game.bid(0, plot, 40)
  game.bid(1, plot, 300)
  expect game.close_bidding() == [Bid { seat: 1, plot, dollars: 300 }]
  expect game.board.cash[..2] == [300, 0]
  expect game.board.road.statue_at(plot) == Statue { owner: 1, height: 10 }
  expect game.bid(0, game.board.plots[1], 1) fails because("today's auction is over.")
}

test "a bid can be changed or withdrawn, and a refused one leaves the last in place" {
  var game = new_game()
  [first, second, _] = copy game.board.plots else panic("two owners get three plots")
  game.bid(0, first, 90)
  game.bid(0, first, 20)
  game.bid(0, second, 50)
  game.bid(0, second, 0)
  expect game.bid(0, first, 301) fails because("you have only $300.")
  expect game.bid(0, 0, 1) fails because("mile 0 isn't for sale today.")
  expect game.bids_of(0) == [Bid { seat: 0, plot: first, dollars: 20 }]
  expect game.bids_of(1) == []
}
