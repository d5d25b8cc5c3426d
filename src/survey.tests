import ./game { Game }
import ./samples

test "a survey's forecast is what the day brings, when no rival builds" {
  var game = Game(["ann", "bob"], each(0..4))
  plot = game.board.plots[0]
  game.bid(0, plot, 1)
  game.bid(1, game.board.plots[1], 1)
  _ = game.close_bidding()
  feet = each(0, 50, 140)
  forecast = report(game.board, 0, Plan {}, plot, feet)
  game.raise(0, plot, feet)
  day = game.close_building()

  expect forecast.contains("ann would sell {day.meals[0]} meals today")
  expect forecast.contains(picture.territory(day.road))
  [.., costs, sight, meals] = forecast.lines() else panic("a survey ends with its table")
  column = 1 + feet / table_step
  expect costs.words().get(column) == "${day.plans[0].price()}"
  expect sight.words().get(column) == "{picture.visibility(day.road, plot).count("o")}"
  expect meals.words().get(column) == "{day.meals[0]}"
  expect forecast.lines().all(line => line.size <= 80)
}

test "a survey counts my other raises, and replaces this statue's" {
  var site = Game(["ann", "bob"], 1).board
  site.road = samples.road_with([(10, 25)], [(12, 1, 10), (20, 0, 10), (60, 0, 10)])
  site.travelers = [traffic.Traveler { heading: :east, hungry_at: 0 }]
  planned = Plan { raises: [Raise { mile: 20, from: 10, to: 50 }] }
  expect report(site, 0, planned, 60, 0).contains("ann would sell 1 meal today")
  expect report(site, 0, planned, 20, 0).contains("ann would sell 0 meals today")
}

test "a survey counts my ordered billboard, in its picture and its table" (site: Mile) {
  var game = Game(["ann", "bob"], 1)
  game.bid(0, 20, 1)
  game.bid(1, 45, 1)
  _ = game.close_bidding()
  if game.board.road.is_free(site) { game.order_billboard(0, site, 60) }
  forecast = report(game.board, 0, game.plan_of(0), 20, 0)
  day = game.close_building()

  expect forecast.contains("ann would sell {day.meals[0]} meals today")
  expect forecast.contains(picture.visibility(day.road, 20))
  expect forecast.contains(picture.territory(day.road))
  expect forecast.lines().last()?.words().get(1) == "{day.meals[0]}"
}

test "only a statue or a plot for sale can be surveyed, and only to a legal height" {
  opening = Game(["ann", "bob"], 1).board
  expect report(opening, 1, Plan {}, 20, 0).starts_with("With a 10 ft pumpkin at mile 20")
  expect report(opening, 1, Plan {}, 21, 0) fails because(
    "mile 21 has no statue, and isn't for sale."
  )
  expect report(opening, 1, Plan {}, 20, 141) fails because(
    "the county allows nothing over 150 ft."
  )
}
