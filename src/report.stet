// The report that ends a day. None of these texts ends with a line ending.
import ./board { last_day, meal_price }
import ./game { Day }
import ./picture { mascot }
import ./road { Mile, Road, Seat, miles }
import ./traffic { Heading, Traveler }
import ./wording

// The messages that `reader` is sent as a day ends, where `overview` shows the board after it.
// Those of the last day are the reader's ending.
pub fn end_of_day(day: Day, overview: Str, reader: Seat) -> List<Text> {
  claim result.has(for_day(day, reader, owner: reader))

  var messages: List<Text> = [for_day(day, reader, owner: reader), overview]
  if day.number == last_day { messages.push("Type join NAME to play again.") }
  messages
}

// The day from `owner`'s side, as `reader` may be told it: its results, the stretches of road that
// `owner` captured, and the billboards that come down for the next auction. secrecy.stet proves
// that it tells of no rival's beaten billboard.
pub fn for_day(day: Day, reader: Seat, owner: Seat) -> Text {
  if reader == owner {
    write_report(day, owner, whose: "Your", lost_mile: day.lost_miles[owner])
  } else {
    write_report(day, owner, whose: "{day.names[owner]}'s", lost_mile: none)
  }
}

// This mustn't read `day.lost_miles`. The proof of secrecy rests on its being given just the one.
fn write_report(day: Day, owner: Seat, whose: Str, lost_mile: Mile?) -> Text {
  var lines: List<Text> = ["", "=== END OF DAY {day.number} ==="]
  for seat, name in day.names {
    for raise in day.plans[seat].raises {
      statue = "the {mascot(seat).name} at mile {raise.mile}"
      lines.push("{name} raised {statue} from {raise.from} to {raise.to} ft.")
    }
  }

  for seat, name in day.names {
    billboard = day.plans[seat].billboard else continue
    lines.push("{name} put up {wording.describe(billboard)}.")
  }

  if lost_mile is some(mile) {
    lines.push("Your billboard at mile {mile} wasn't built, since a rival's took the spot.")
  }

  for seat, name in day.names {
    takings = "sold {meals(day.meals[seat])} for ${day.meals[seat] * meal_price}"
    lines.push("{name} {takings}, and spent ${day.plans[seat].price()} on building.")
  }

  lines.push(
    "{(day.travelers.size - day.meals.sum()).with_noun("traveler", "travelers")} left hungry."
  )
  for (mile, _) in day.road.statues_of(owner) {
    sold = day.travelers.count(traveler => traffic.choose(day.road, traveler)?.diner == mile)
    lines.push("{whose} {mascot(owner).name} at mile {mile} sold {meals(sold)}. It captured")
    for heading in Heading.all {
      lines.push("  {heading.title}: {stretches(day.road, heading, mile)}")
    }
  }

  for mile in day.cleared.sorted() {
    lines.push("The billboard at mile {mile} comes down, since its plot is for sale.")
  }

  lines.join("\n")
}

fn meals(count: Int) -> Text { count.with_noun("meal", "meals") }

// The runs of miles whose hungry travelers end up at `diner`.
fn stretches(road: Road, heading: Heading, diner: Mile) -> Text {
  var runs = List<(Int, Int)>()
  for mile in 0..miles {
    if traffic.choose(road, Traveler { heading, hungry_at: mile })?.diner != diner { continue }
    if runs.last()?.1 == mile - 1 { runs[runs.size - 1].1 = mile } else { runs.push((mile, mile)) }
  }

  if runs.is_empty() { return "nothing" }
  runs
    .map(((first, last)) => if first == last { "mile {first}" } else { "miles {first}-{last}" })
    .join(", ")
}
