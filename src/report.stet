// The report that ends a day. None of these texts ends with a line ending.
import ./board { Board, meal_price }
import ./game { Day }
import ./picture { mascot }
import ./road { Mile, Road, Seat, miles }
import ./traffic { Heading, Traveler }
import ./wording

pub const play_again: Text = "Type join NAME to play again."

// The day from `owner`'s side, as `reader` may be told it.
pub fn evening(day: Day, reader: Seat, owner: Seat) -> Text {
  if reader == owner {
    recount(day, owner, whose: "Your", lost_mile: day.lost_miles[owner])
  } else {
    recount(day, owner, whose: "{day.names[owner]}'s", lost_mile: none)
  }
}

// All that `reader` is sent as the game's last day ends.
pub fn ending(day: Day, board: Board, reader: Seat) -> Text {
  "{evening(day, reader, owner: reader)}\n{wording.overview(board)}\n{play_again}"
}

// Whoever's side it's from, a report tells nothing of a rival's billboard that wasn't built.
pub proof fn beaten_billboards_stay_secret(a: Day, b: Day, reader: Seat, owner: Seat) {
  require identical(a, Day { ..b, lost_miles: a.lost_miles })
  require a.lost_miles[reader] == b.lost_miles[reader]

  claim evening(a, reader, owner) == evening(b, reader, owner)
}

// Nor does an ending.
pub proof fn endings_keep_secrets(a: Day, b: Day, board: Board, reader: Seat) {
  require identical(a, Day { ..b, lost_miles: a.lost_miles })
  require a.lost_miles[reader] == b.lost_miles[reader]

  claim ending(a, board, reader) == ending(b, board, reader)
}

// The day's results, the stretches of road that `owner` captured, and the billboards that come
// down for the next auction.
fn recount(day: Day, owner: Seat, whose: Str, lost_mile: Mile?) -> Text {
  var lines: List<Text> = ["", "=== END OF DAY {day.number} ==="]
  for seat, name in day.names {
    for raise in day.plans[seat].raises {
      statue = "the {mascot(seat).name} at mile {raise.mile}"
      lines.push("{name} raised {statue} from {raise.from} to {raise.to} ft.")
    }
  }

  for seat, name in day.names {
    sign = day.plans[seat].billboard else continue
    lines.push("{name} put up {wording.describe(sign)}.")
  }

  if lost_mile is some(mile) {
    lines.push("Your billboard at mile {mile} wasn't built, since a rival's took the spot.")
  }

  for seat, name in day.names {
    takings = "sold {meals(day.meals[seat])} for ${day.meals[seat] * meal_price}"
    lines.push("{name} {takings}, and spent ${day.plans[seat].price()} on building.")
  }

  lines.push(
    "{(day.travelers.size - day.meals.sum()).with_noun("traveler", "travelers")} left hungry."
  )
  for (mile, _) in day.road.statues_of(owner) {
    sold = day.travelers.count(traveler => traffic.choose(day.road, traveler)?.diner == mile)
    lines.push("{whose} {mascot(owner).name} at mile {mile} sold {meals(sold)}. It captured")
    for heading in Heading.all {
      lines.push("  {heading.title}: {stretches(day.road, heading, mile)}")
    }
  }

  for mile in day.cleared.sorted() {
    lines.push("The billboard at mile {mile} comes down, since its plot is for sale.")
  }

  lines.join("\n")
}

fn meals(count: Int) -> Text { count.with_noun("meal", "meals") }

// The runs of miles whose hungry travelers end up at `diner`.
fn stretches(road: Road, heading: Heading, diner: Mile) -> Text {
  var runs = List<(Int, Int)>()
  for mile in 0..miles {
    if traffic.choose(road, Traveler { heading, hungry_at: mile })?.diner != diner { continue }
    if runs.last()?.1 == mile - 1 { runs[runs.size - 1].1 = mile } else { runs.push((mile, mile)) }
  }

  if runs.is_empty() { return "nothing" }
  runs
    .map(((first, last)) => if first == last { "mile {first}" } else { "miles {first}-{last}" })
    .join(", ")
}
