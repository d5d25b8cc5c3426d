import ./samples { OneOfThree }

fn new_game() -> Game { Game(["ann", "bob"], 1) }

test "the higher bidder pays their bid and gets a statue, and the other pays nothing" {
  var game = new_game()
  plot = game.board.plots[0]
  game.bid(0, plot, 40)
  game.bid(1, plot, 300)
  expect game.close_bidding() == [Bid { seat: 1, plot, dollars: 300 }]
  expect game.board.cash[..2] == [300, 0]
  expect game.board.road.statue_at(plot) == Statue { owner: 1, height: 10 }
  expect game.bid(0, game.board.plots[1], 1) fails because("today's auction is over.")
}

test "a bid can be changed or withdrawn, and a refused one leaves the last in place" {
  var game = new_game()
  [first, second, _] = copy game.board.plots else panic("two owners get three plots")
  game.bid(0, first, 90)
  game.bid(0, first, 20)
  game.bid(0, second, 50)
  game.bid(0, second, 0)
  expect game.bid(0, first, 301) fails because("you have only $300.")
  expect game.bid(0, 0, 1) fails because("mile 0 isn't for sale today.")
  expect game.bids_of(0) == [Bid { seat: 0, plot: first, dollars: 20 }]
  expect game.bids_of(1) == []
}

test "a changed bid goes behind the others, which keep their order" {
  var game = new_game()
  [first, second, _] = copy game.board.plots else panic("two owners get three plots")
  game.bid(0, first, 20)
  game.bid(1, first, 20)
  game.bid(0, second, 5)
  game.bid(0, first, 20)
  expect game.close_bidding()
    == [Bid { seat: 1, plot: first, dollars: 20 }, Bid { seat: 0, plot: second, dollars: 5 }]
}

// Ann has bought the first plot for $200 and Bob the second for $1.
fn building_game() -> Game {
  var game = new_game()
  game.bid(0, game.board.plots[0], 200)
  game.bid(1, game.board.plots[1], 1)
  _ = game.close_bidding()
  game
}

test "only the owner can raise a statue, and only within their means and the county's limit" {
  var game = building_game()
  anns = game.board.plots[0]
  expect game.raise(1, anns, 5) fails because("you have no statue at mile {anns}.")
  game.raise(0, anns, 70)
  expect game.raise(0, anns, 71) fails because(
    "that would bring your bill to $102, and you have $100."
  )
  expect game.plan_of(0).price() == 100

  game.raise(1, game.board.plots[1], 140)
  expect game.raise(1, game.board.plots[1], 141) fails because(
    "the county allows nothing over 150 ft."
  )
  game.raise(1, game.board.plots[1], 0)
  expect game.plan_of(1) == Plan {}
}

test "orders for two statues share one bill, and changing one leaves the other" {
  var game = building_game()
  first = game.board.plots[0]
  _ = game.close_building()
  second = game.board.plots[0]
  game.bid(0, second, game.board.cash[0] - 50)
  _ = game.close_bidding()

  game.raise(0, first, 30)
  game.raise(0, second, 5)
  expect game.raise(0, second, 21) fails because(
    "that would bring your bill to $51, and you have $50."
  )
  game.raise(0, second, 20)
  built = game.close_building().road
  expect (built.statue_at(first)?.height, built.statue_at(second)?.height) == (40, 30)
}

test "a day builds the plans, pays for the meals and opens the next auction" {
  var game = building_game()
  anns = game.board.plots[0]
  game.raise(0, anns, 30)
  day = game.close_building()
  expect day.meals[0] > 0 and day.meals[1] > 0
  expect game.board.cash[..2] == [100 - 30 + 4 * day.meals[0], 299 + 4 * day.meals[1]]
  expect game.board.road.statue_at(anns)?.height == 40
  expect (game.board.day, game.board.phase, game.board.plots.size) == (2, :bidding, 1)
  expect game.raise(0, anns, 1) fails because("building starts after the auction.")
}

test "a game in which nobody buys anything ends after five days, in a tie" {
  var game = Game(["ann", "bob", "cy", "di"].first_items(each(2..=4)).map(name => Text(name)), 1)
  for _ in 0..5 {
    expect game.board.plots.size > 0 and game.board.plots.all(plot => game.board.is_for_sale(plot))
    expect game.close_bidding() == []
    expect game.close_building().meals.sum() == 0
  }

  expect game.board.phase is :over
  expect game.board.leaders() == game.board.seats()
}

test "each day has new travelers, and no plot is offered twice" (seed: Int) {
  owners = each(2..=4)
  var game = Game(List.filled(owners, Text("ann")), seed), offered = List<Mile>()
  for day in 1..=5 {
    later_count = if owners == 4 { 2 } else { 1 }
    expect game.board.plots.size == if day == 1 { owners + 1 } else { later_count }
    expect game.board.plots.all(plot => game.board.is_for_sale(plot))
    offered.extend(game.board.plots)
    _ = game.close_bidding()
    driven = game.close_building().travelers
    if day < 5 { expect game.board.travelers != driven }
  }

  expect Set.of(offered).size == offered.size
}

test "each day, a bid is taken for the plots on offer and for no other mile" (seed: Int) {
  var game = Game(["ann", "bob"], seed)
  for _ in 0..5 {
    for mile in 0..miles {
      if game.board.plots.has(mile) {
        game.bid(0, mile, 1)
      } else {
        expect game.bid(0, mile, 1) fails because("mile {mile} isn't for sale today.")
      }
    }

    expect game.close_bidding().size == 1
    _ = game.close_building()
  }
}

test "a billboard needs a building round, a free mile and a legal height" {
  var game = new_game()
  expect game.order_billboard(0, 33, each(0, 30)) fails because(
    "building starts after the auction."
  )

  game = building_game()
  game.order_billboard(0, 33, each(10, 60))
  ordered = game.plan_of(0)
  for mile in [game.board.plots[0], game.board.plots[1], 22] {
    expect game.order_billboard(0, mile, 30) fails because(
      "something already stands at mile {mile}."
    )
    game.order_billboard(0, mile, 0)
  }

  for feet in [1, 9, 61] {
    expect game.order_billboard(0, 33, feet) fails because("a billboard is 10 to 60 ft tall.")
  }

  expect game.plan_of(0) == ordered
}

test "a billboard replaces my earlier one, shares a bill with my raises, and is paid for once" {
  var game = building_game()
  [anns, _, unsold] = copy game.board.plots else panic("two owners get three plots")
  game.raise(0, anns, 40)
  game.order_billboard(0, 33, 60)
  game.order_billboard(0, unsold, 60)
  expect game.raise(0, anns, 41) fails because(
    "that would bring your bill to $102, and you have $100."
  )

  day = game.close_building()
  expect (day.road.billboard_at(33), day.road.billboard_at(unsold)) == (none, 60)
  expect game.board.cash[0] == 4 * day.meals[0]

  _ = game.close_bidding()
  next_day = game.close_building()
  expect next_day.road == day.road
  expect game.board.cash[0] == 4 * (day.meals[0] + next_day.meals[0])
}

// Each owner pays $0 to $2 for a plot, and then asks for 0, 20 or 40 ft at mile 32, 33 or 34.
test "of the billboards for a mile, only the tallest, poorest and earliest is built and billed" (
  choices: [(OneOfThree, OneOfThree, OneOfThree); 4],
) {
  var game = Game(["ann", "bob", "cy", "di"], 1)
  for seat, (dollars, _, _) in choices { game.bid(seat, game.board.plots[seat], dollars) }
  _ = game.close_bidding()
  for seat, (_, offset, size) in choices { game.order_billboard(seat, 32 + offset, 20 * size) }
  cash = game.board.cash
  day = game.close_building()

  for offset in 0..3 {
    // Sorts are stable, so the last one decides first.
    ranked = [0, 1, 2, 3]
      .filter(seat => choices[seat].1 == offset and choices[seat].2 > 0)
      .sorted_by(seat => cash[seat])
      .sorted_by(seat => -choices[seat].2)
    if ranked.is_empty() { expect day.road.is_free(32 + offset) }
    for place, seat in ranked {
      spent = cash[seat] + 4 * day.meals[seat] - game.board.cash[seat]
      if place == 0 {
        expect spent == 20 * choices[seat].2 and day.road.billboard_at(32 + offset) == spent
        expect day.lost_miles[seat] is none
      } else {
        expect spent == 0 and day.plans[seat] == Plan {} and day.lost_miles[seat] == 32 + offset
      }
    }
  }
}

test "an owner whose billboard is beaten still gets their raises" {
  var game = building_game()
  bobs = game.board.plots[1]
  game.raise(1, bobs, 5)
  for seat in 0..2 { game.order_billboard(seat, 33, 40) }
  day = game.close_building()
  expect day.road.statue_at(bobs)?.height == 15
  expect game.board.cash[..2] == [100 - 40 + 4 * day.meals[0], 299 - 5 + 4 * day.meals[1]]
}

test "a billboard stands until its mile is for sale, and changes no plot or traveler" (seed: Int) {
  owners = each(2..=4)
  var game = Game(List.filled(owners, Text("ann")), seed)
  var plain = copy game

  // The owners build on the later auctions' plots and on the first one's, in either order.
  var sites = game.later_plots[..4 * (owners / 2)].reversed() + game.board.plots
  if each(false, true) { sites.reverse() }
  var standing = List<Mile>()
  for day in 1..=last_day {
    _ = game.close_bidding()
    _ = plain.close_bidding()
    for seat in game.board.seats() {
      mile = sites.pop() else break
      game.order_billboard(seat, mile, 10)
      standing.push(mile)
    }

    built = game.close_building()
    _ = plain.close_building()
    expect standing.all(mile => built.road.billboard_at(mile) == 10)
    for_sale = if day == last_day { List<Mile>() } else { plain.board.plots }
    expect built.cleared == for_sale.filter(plot => standing.has(plot))
    expect for_sale.all(plot => game.board.is_for_sale(plot))

    standing.retain(mile => not for_sale.has(mile))
    var expected = copy plain.board
    for mile in standing { expected.road.put_up(mile, 10) }
    expect game.board == Board { ..expected, cash: game.board.cash }
  }
}
