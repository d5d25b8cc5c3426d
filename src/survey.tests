import server/scenarios
import ./game { Game }
import ./main { with_server }
import ./plan { Raise }
import ./samples { OneOfThree }
import ./scenes { finish_round, first_plots, receive, send, start_building, start_duel, start_four }
import ./state { Bench }

test "a survey's forecast is what the day brings, when no rival builds" {
  var game = Game(["ann", "bob"], each(0..4))
  plot = game.board.plots[0]
  game.bid(0, plot, 1)
  game.bid(1, game.board.plots[1], 1)
  _ = game.close_bidding()
  feet = each(0, 50, 140)
  answer = forecast(game.board, 0, Plan {}, plot, feet)
  game.raise(0, plot, feet)
  day = game.close_building()

  expect answer.contains("ann would sell {day.meals[0]} meals today")
  expect answer.contains(picture.territory(day.road))
  [.., costs, sight, meals] = answer.lines() else panic("a survey ends with its table")
  column = 1 + feet / table_step
  expect costs.words().get(column) == "${day.plans[0].price()}"
  expect sight.words().get(column) == "{picture.visibility(day.road, plot).count("o")}"
  expect meals.words().get(column) == "{day.meals[0]}"
  expect answer.lines().all(line => line.size <= 80)
}

test "a survey counts my other raises, and replaces this statue's" {
  var site = Game(["ann", "bob"], 1).board
  site.road = samples.road_with([(10, 25)], [(12, 1, 10), (20, 0, 10), (60, 0, 10)])
  site.travelers = [traffic.Traveler { heading: :east, hungry_at: 0 }]
  planned = Plan { raises: [Raise { mile: 20, from: 10, to: 50 }] }
  expect forecast(site, 0, planned, 60, 0).contains("ann would sell 1 meal today")
  expect forecast(site, 0, planned, 20, 0).contains("ann would sell 0 meals today")
}

test "a survey counts my ordered billboard, in its picture and its table" (site: Mile) {
  var game = Game(["ann", "bob"], 1)
  game.bid(0, 20, 1)
  game.bid(1, 45, 1)
  _ = game.close_bidding()
  if game.board.road.is_free(site) { game.order_billboard(0, site, 60) }
  answer = forecast(game.board, 0, game.plan_of(0), 20, 0)
  day = game.close_building()

  expect answer.contains("ann would sell {day.meals[0]} meals today")
  expect answer.contains(picture.visibility(day.road, 20))
  expect answer.contains(picture.territory(day.road))
  expect answer.lines().last()?.words().get(1) == "{day.meals[0]}"
}

test "only a statue or a plot for sale can be surveyed, and only to a legal height" {
  opening = Game(["ann", "bob"], 1).board
  expect forecast(opening, 1, Plan {}, 20, 0).starts_with("With a 10 ft pumpkin at mile 20")
  expect forecast(opening, 1, Plan {}, 21, 0) fails because(
    "mile 21 has no statue, and isn't for sale."
  )
  expect forecast(opening, 1, Plan {}, 20, 141) fails because(
    "the county allows nothing over 150 ft."
  )
}

test "a scout counts one meal as one, and finds nothing for an owner with no diner" {
  var site = Game(["ann", "bob", "cy"], 1).board
  site.phase = :building
  site.road = samples.road_with([], [(2, 1, 10), (3, 0, 150)])
  site.travelers = [traffic.Traveler { heading: :east, hungry_at: 0 }]
  expect scout(site, 0, Plan {}, 10) == "Mile 1: 1 more meal today, for $4."
  expect scout(site, 2, Plan {}, 10) == "No 10 ft billboard would win you a meal today."
}

// The meals that the second owner sells today, if this is their billboard and no rival builds.
fn meals_with(take game: Game, mile: Mile, feet: Size) -> Int fails Refusal {
  game.order_billboard(1, mile, feet)
  game.close_building().meals[1]
}

test "a scout lists the five best of what playing out the day for each mile brings" {
  var game = Game(["ann", "bob", "cy", "di"], each(0..6))
  for seat in 0..4 { game.bid(seat, game.board.plots[seat], 1) }
  _ = game.close_bidding()
  game.raise(1, game.board.plots[1], each(0, 70))
  feet = each(10, 35, 60)

  without = meals_with(game, 0, 0)
  gains =
    List.filled_by(miles, mile => (meals_with(game, mile, feet) catch _ { without }) - without)
  var expected = List<Text>()
  for gain in reverse 1..=200 {
    for mile in 0..miles {
      if gains[mile] == gain and expected.size < 5 {
        meals = if gain == 1 { "meal" } else { "meals" }
        expected.push("Mile {mile}: {gain} more {meals} today, for ${4 * gain}.")
      }
    }
  }

  if expected.is_empty() {
    expected.push("No {feet} ft billboard would win you a meal today.")
  }

  // An order at the best mile makes no difference.
  game.order_billboard(1, gains.find_max_by(gain => gain) else panic("there are miles"), 60)
  expect scout(game.board, 1, game.plan_of(1), feet) == expected.join("\n")
}

test "a plot can be surveyed while it's for sale, but not once it has gone unsold" with scenarios {
  with_server(() => {
    start_duel()
    for_sale = send("ann", "survey 20 +30\n")
    expect for_sale.starts_with("With a 40 ft lobster at mile 20, if no rival builds:\n")
    expect for_sale.contains("\nann would sell 98 meals today in all, for $392.\n")

    _ = send("ann", "bid 20 120\n") + send("bob", "bid 45 50\n")
    expect finish_round().0.contains("Mile 20 goes to ann for $120.\nMile 45 goes to bob for $50.")
    expect send("ann", "survey 15\n") == "Sorry, mile 15 has no statue, and isn't for sale.\n"
  })
}

test "a survey counts the asker's own raises, whichever seat is theirs" with scenarios {
  me = each(0..4)
  with_server(() => {
    _ = start_four("p")
    for seat in 0..4 { _ = send("p{seat}", "bid {first_plots[seat]} 1\ndone\n") }
    _ = receive("p{me}")
    question = "survey {first_plots[(me + 1) % 4]}\n"
    before = send("p{me}", question)
    _ = send("p{me}", "raise {first_plots[me]} 140\n")
    after = send("p{me}", question)
    expect after != before

    // The forecast of who captures each mile is what the next day's board shows.
    for seat in 0..4 {
      if seat != me { _ = send("p{seat}", "done\n") }
    }

    next_day = send("p{me}", "done\n")
    strips = after.lines().filter(line => line.starts_with("east >") or line.starts_with("west <"))
    expect strips.size == 2 and next_day.contains(strips.join("\n"))
  })
}

test "a survey with no feet shows the height that I've ordered, and only to me" with scenarios {
  with_server(() => {
    start_building()
    _ = send("bob", "billboard 33 30\n")
    bobs = send("bob", "survey 20\n")
    expect bobs.starts_with("With a 10 ft lobster") and bobs.contains("sell 80 meals")
    _ = send("ann", "raise 20 30\n")
    expect send("bob", "survey 20\n") == bobs

    ordered = send("ann", "survey 20\n")
    expect ordered.starts_with("With a 40 ft lobster at mile 20, if no rival builds:\n")
    expect ordered.contains("\nann would sell 96 meals today in all, for $384.\n")
    expect ordered == send("ann", "survey 20 30\n")
    for feet in [10, 0] {
      other = send("ann", "survey 20 {feet}\n")
      expect other.starts_with("With a {10 + feet} ft lobster") and other.contains("sell 80 meals")
      expect other.cut_text("If it were raised").1 == ordered.cut_text("If it were raised").1
    }

    _ = send("ann", "raise 20 0\n")
    canceled = send("ann", "survey 20\n")
    expect canceled.starts_with("With a 10 ft lobster") and canceled.contains("sell 80 meals")
  })
}

test "a survey counts my raise and my billboard, and its feet replace the raise" with scenarios {
  with_server(() => {
    start_building()
    _ = send("ann", "raise 20 30\nbillboard 33 30\n")
    ordered = send("ann", "survey 20\n")
    expect ordered.starts_with("With a 40 ft lobster")
    expect ordered.contains("\nann would sell 80 meals today in all, for $320.\n")
    expect ordered.ends_with("\nmeals{"   80".repeat(5)}   88{"   96".repeat(9)}\n")
    expect send("ann", "survey 20 140\n").starts_with("With a 150 ft lobster")
    expect send("ann", "survey 20 141\n") == "Sorry, the county allows nothing over 150 ft.\n"
  })
}

test "a scout finds the best miles for a billboard, and leaves out the one that I've ordered"
    with scenarios {
  with_server(() => {
    start_building()
    _ = send("ann", "raise 20 30\n")
    _ = finish_round()
    expect send("bob", "scout 30\n") == "Sorry, building starts after the auction.\n"

    _ = finish_round()
    expect send("bob", "scout 30\n")
      == [32, 33, 34, 35, 54].map(mile => "Mile {mile}: 12 more meals today, for $48.\n").join("")
    found = """
      Mile 54: 12 more meals today, for $48.
      Mile 33: 6 more meals today, for $24.
      Mile 34: 6 more meals today, for $24.\n
      """
    expect send("bob", "scout 20\n") == found
    expect send("bob", "survey 45\n").contains("bob would sell 86 meals")
    _ = send("bob", "billboard 54 20\n")
    expect send("bob", "scout 20\n") == found
    for feet in [0, 9, 61] {
      expect send("bob", "scout {feet}\n") == "Sorry, a billboard is 10 to 60 ft tall.\n"
    }

    expect send("bob", "scout\n") == "Sorry, it goes: scout FEET\n"
    expect send("bob", "survey 45\n").contains("bob would sell 98 meals")
    expect receive("ann") == ""
  })
}

test "whatever I've ordered, a survey of any statue with no feet is what the day then brings" (
  orders: [(Bool, u8); 3],
  billboard_mile: u8,
  surveyed: OneOfThree,
) {
  var bench = Bench()
  [ann, bob] = bench.start_game(["ann", "bob"]).clients else panic("two were seated")
  for line in ["bid 45 1", "done"] { bench.say(bob, line) }
  for line in ["bid 20 1", "done", "done"] { bench.say(ann, line) }
  for _ in 0..2 { bench.say(bob, "done") }
  for line in ["bid 4 1", "done", "billboard {billboard_mile % 72} 40"] { bench.say(ann, line) }

  for (is_first, feet) in orders {
    bench.say(ann, "raise {if is_first { 20 } else { 4 }} {feet}")
  }

  (mile, owner) = [(20, "ann"), (4, "ann"), (45, "bob")][surveyed]
  bench.collect(ann)
  bench.say(ann, "survey {mile}")
  answer = bench.collect(ann).text
  for client in [bob, ann] { bench.say(client, "done") }
  day_end = bench.collect(ann).text

  [_, _, height, ..] = answer.words().list() else panic("a survey begins with the height")
  holdings = day_end.lines().first_where(line => line.contains(" {owner} has $")) else ""
  expect holdings.contains(" {height} ft at mile {mile}")
  meals = (answer.cut_text(" would sell ").1 else "").cut(' ').0
  expect day_end.contains("\n{owner} sold {meals} meal")
}
