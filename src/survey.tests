import ./game { Game }
import ./samples

test "a survey's forecast is what the day brings, when no rival builds" {
  var game = Game(["ann", "bob"], each(0..4))
  plot = game.board.plots[0]
  game.bid(0, plot, 1)
  game.bid(1, game.board.plots[1], 1)
  _ = game.close_bidding()
  feet = each(0, 50, 140)
  forecast = report(game.board, 0, Plan {}, plot, feet)
  game.raise(0, plot, feet)
  day = game.close_building()

  expect forecast.contains("ann would sell {day.meals[0]} meals today")
  expect forecast.contains(picture.territory(day.road))
  [.., costs, sight, meals] = forecast.lines() else panic("a survey ends with its table")
  column = 1 + feet / table_step
  expect costs.words().get(column) == "${day.plans[0].price()}"
  expect sight.words().get(column) == "{picture.visibility(day.road, plot).count("o")}"
  expect meals.words().get(column) == "{day.meals[0]}"
  expect forecast.lines().all(line => line.size <= 80)
}

test "a survey counts my other raises, and replaces this statue's" {
  var site = Game(["ann", "bob"], 1).board
  site.road = samples.road_with([(10, 25)], [(12, 1, 10), (20, 0, 10), (60, 0, 10)])
  site.travelers = [traffic.Traveler { heading: :east, hungry_at: 0 }]
  planned = Plan { raises: [Raise { mile: 20, from: 10, to: 50 }] }
  expect report(site, 0, planned, 60, 0).contains("ann would sell 1 meal today")
  expect report(site, 0, planned, 20, 0).contains("ann would sell 0 meals today")
}

test "a survey counts my ordered billboard, in its picture and its table" (site: Mile) {
  var game = Game(["ann", "bob"], 1)
  game.bid(0, 20, 1)
  game.bid(1, 45, 1)
  _ = game.close_bidding()
  if game.board.road.is_free(site) { game.order_billboard(0, site, 60) }
  forecast = report(game.board, 0, game.plan_of(0), 20, 0)
  day = game.close_building()

  expect forecast.contains("ann would sell {day.meals[0]} meals today")
  expect forecast.contains(picture.visibility(day.road, 20))
  expect forecast.contains(picture.territory(day.road))
  expect forecast.lines().last()?.words().get(1) == "{day.meals[0]}"
}

test "only a statue or a plot for sale can be surveyed, and only to a legal height" {
  opening = Game(["ann", "bob"], 1).board
  expect report(opening, 1, Plan {}, 20, 0).starts_with("With a 10 ft pumpkin at mile 20")
  expect report(opening, 1, Plan {}, 21, 0) fails because(
    "mile 21 has no statue, and isn't for sale."
  )
  expect report(opening, 1, Plan {}, 20, 141) fails because(
    "the county allows nothing over 150 ft."
  )
}

test "a scout counts one meal as one, and finds nothing for an owner with no diner" {
  var site = Game(["ann", "bob", "cy"], 1).board
  site.phase = :building
  site.road = samples.road_with([], [(2, 1, 10), (3, 0, 150)])
  site.travelers = [traffic.Traveler { heading: :east, hungry_at: 0 }]
  expect scout(site, 0, Plan {}, 10) == "Mile 1: 1 more meal today, for $4."
  expect scout(site, 2, Plan {}, 10) == "No 10 ft billboard would win you a meal today."
}

// The meals that the second owner sells today, if this is their billboard and no rival builds.
fn meals_with(take game: Game, mile: Mile, feet: Size) -> Int fails Refusal {
  game.order_billboard(1, mile, feet)
  game.close_building().meals[1]
}

test "a scout lists the five best of what playing out the day for each mile brings" {
  var game = Game(["ann", "bob", "cy", "di"], each(0..6))
  for seat in 0..4 { game.bid(seat, game.board.plots[seat], 1) }
  _ = game.close_bidding()
  game.raise(1, game.board.plots[1], each(0, 70))
  feet = each(10, 35, 60)

  without = meals_with(game, 0, 0)
  gains =
    List.filled_by(miles, mile => (meals_with(game, mile, feet) catch _ { without }) - without)
  var expected = List<Text>()
  for gain in reverse 1..=200 {
    for mile in 0..miles {
      if gains[mile] == gain and expected.size < 5 {
        meals = if gain == 1 { "meal" } else { "meals" }
        expected.push("Mile {mile}: {gain} more {meals} today, for ${4 * gain}.")
      }
    }
  }

  if expected.is_empty() {
    expected.push("No {feet} ft billboard would win you a meal today.")
  }

  // An order at the best mile makes no difference.
  game.order_billboard(1, gains.find_max_by(gain => gain) else panic("there are miles"), 60)
  expect scout(game.board, 1, game.plan_of(1), feet) == expected.join("\n")
}
