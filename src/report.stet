// The game in words. None of these texts ends with a line ending.
import ./auction { Bid }
import ./board { Board, last_day, meal_price }
import ./game { Day }
import ./picture { mascot }
import ./plan { Billboard, Plan }
import ./road { Mile, Road, Seat, miles }
import ./traffic { Heading, Traveler }

const line_width = 80

pub const play_again: Text = "Type join NAME to play again."

pub fn overview(board: Board) -> Text {
  var lines: List<Text> = ["", "=== {title(board)} ==="]
  lines.push(picture.panorama(board.road, board.plots.filter(plot => board.is_for_sale(plot))))
  if board.road.spots.any(spot => spot.roadside is :statue(_)) {
    lines.push("Whose diner you end up at, if you get hungry here:")
    lines.push(picture.territory(board.road))
  }

  if board.phase is not :over {
    lines.push("How many travelers get hungry here today:")
    lines.push(picture.hunger(board.travelers))
  }

  signs = billboards(board.road)
  if not signs.is_empty() { lines.push(listing("Billboards", signs)) }
  for seat in board.seats() { lines.push(holdings(board, seat)) }
  lines.push(next_step(board))
  lines.join("\n")
}

fn title(board: Board) -> Text {
  match board.phase {
    :bidding => "DAY {board.day} OF {last_day}: AUCTION"
    :building => "DAY {board.day} OF {last_day}: BUILDING"
    :over => "GAME OVER"
  }
}

fn holdings(board: Board, seat: Seat) -> Text {
  owner = "{mascot(seat).art} {board.names[seat]} has ${board.cash[seat]}"
  statues = statues_of(board.road, seat)
  if statues.is_empty() { "{owner}." } else { listing(owner, statues) }
}

// Lists each `(mile, height)`, and breaks a long line after the last comma that fits.
fn listing(heading: Str, standing: [(Mile, Int)]) -> Text {
  var lines = List<Text>(), line = "{heading}:"
  for at, (mile, height) in standing {
    item = "{height} ft at mile {mile}{if at == standing.size - 1 { "." } else { "," }}"
    if line.size + 1 + item.size <= line_width {
      line.add(" {item}")
    } else {
      lines.push(replace(edit line, "    {item}"))
    }
  }

  lines.push(line)
  lines.join("\n")
}

fn billboards(road: Road) -> List<(Mile, Int)> {
  var found = List<(Mile, Int)>()
  for mile in 0..miles {
    if road.billboard_at(mile) is some(height) { found.push((mile, height)) }
  }

  found
}

fn statues_of(road: Road, seat: Seat) -> List<(Mile, Int)> {
  var found = List<(Mile, Int)>()
  for mile in 0..miles {
    if road.statue_at(mile) is some(statue) and statue.owner == seat {
      found.push((mile, statue.height))
    }
  }

  found
}

fn next_step(board: Board) -> Text {
  match board.phase {
    :bidding => {
      plots = board.plots.sorted().map(plot => "mile {plot}").join(", ")
      advice = if board.plots.size > 1 { " Bid on several: you'll win one at most." } else { "" }
      "For sale ($): {plots}.{advice}\nType: survey MILE, bid MILE DOLLARS, done"
    }
    :building => "Type: survey MILE FEET, raise MILE FEET, scout FEET, billboard MILE FEET, done"
    :over => {
      winners = board.leaders().map(seat => board.names[seat])
      "{winners.join(" and ")} {if winners.size == 1 { "wins" } else { "share the win" }}!"
    }
  }
}

// For the owner's eyes only.
pub fn orders(bids: [Bid], plan: Plan) -> Text {
  var parts = bids.map(bid => "${bid.dollars} for mile {bid.plot}")
  for raise in plan.raises {
    parts.push("mile {raise.mile} up to {raise.to} ft for ${raise.price()}")
  }

  if plan.billboard is some(sign) { parts.push("{describe(sign)} for ${sign.price()}") }

  "Your secret orders: {if parts.is_empty() { "none" } else { parts.join(", ") }}."
}

fn describe(sign: Billboard) -> Text { "a {sign.height} ft billboard at mile {sign.mile}" }

pub fn sales(board: Board, sold: [Bid]) -> Text {
  var lines: List<Text> = ["", "=== SOLD ==="]
  for plot in board.plots.sorted() {
    lines.push(match sold.first_where(sale => sale.plot == plot) {
      some(sale) => "Mile {plot} goes to {board.names[sale.seat]} for ${sale.dollars}."
      none => "Mile {plot} goes unsold."
    })
  }

  lines.join("\n")
}

// The day from `owner`'s side, as `reader` may be told it.
pub fn evening(day: Day, reader: Seat, owner: Seat) -> Text {
  if reader == owner {
    recount(day, owner, whose: "Your", lost_mile: day.lost_miles[owner])
  } else {
    recount(day, owner, whose: "{day.names[owner]}'s", lost_mile: none)
  }
}

// All that `reader` is sent as the game's last day ends.
pub fn ending(day: Day, board: Board, reader: Seat) -> Text {
  "{evening(day, reader, owner: reader)}\n{overview(board)}\n{play_again}"
}

// Whoever's side it's from, a report tells nothing of a rival's billboard that wasn't built.
pub proof fn beaten_billboards_stay_secret(a: Day, b: Day, reader: Seat, owner: Seat) {
  require identical(a, Day { ..b, lost_miles: a.lost_miles })
  require a.lost_miles[reader] == b.lost_miles[reader]

  claim evening(a, reader, owner) == evening(b, reader, owner)
}

// Nor does an ending.
pub proof fn endings_keep_secrets(a: Day, b: Day, board: Board, reader: Seat) {
  require identical(a, Day { ..b, lost_miles: a.lost_miles })
  require a.lost_miles[reader] == b.lost_miles[reader]

  claim ending(a, board, reader) == ending(b, board, reader)
}

// The day's results, the stretches of road that `owner` captured, and the billboards that come
// down for the next auction.
fn recount(day: Day, owner: Seat, whose: Str, lost_mile: Mile?) -> Text {
  var lines: List<Text> = ["", "=== END OF DAY {day.number} ==="]
  for seat, name in day.names {
    for raise in day.plans[seat].raises {
      statue = "the {mascot(seat).name} at mile {raise.mile}"
      lines.push("{name} raised {statue} from {raise.from} to {raise.to} ft.")
    }
  }

  for seat, name in day.names {
    sign = day.plans[seat].billboard else continue
    lines.push("{name} put up {describe(sign)}.")
  }

  if lost_mile is some(mile) {
    lines.push("Your billboard at mile {mile} wasn't built, since a rival's took the spot.")
  }

  for seat, name in day.names {
    takings = "sold {meals(day.meals[seat])} for ${day.meals[seat] * meal_price}"
    lines.push("{name} {takings}, and spent ${day.plans[seat].price()} on building.")
  }

  lines.push(
    "{(day.travelers.size - day.meals.sum()).with_noun("traveler", "travelers")} left hungry."
  )
  for (mile, _) in statues_of(day.road, owner) {
    sold = day.travelers.count(traveler => traffic.choose(day.road, traveler)?.diner == mile)
    lines.push("{whose} {mascot(owner).name} at mile {mile} sold {meals(sold)}. It captured")
    for heading in Heading.all {
      lines.push("  {heading.title}: {stretches(day.road, heading, mile)}")
    }
  }

  for mile in day.cleared.sorted() {
    lines.push("The billboard at mile {mile} comes down, since its plot is for sale.")
  }

  lines.join("\n")
}

fn meals(count: Int) -> Text { count.with_noun("meal", "meals") }

// The runs of miles whose hungry travelers end up at `diner`.
fn stretches(road: Road, heading: Heading, diner: Mile) -> Text {
  var runs = List<(Int, Int)>()
  for mile in 0..miles {
    if traffic.choose(road, Traveler { heading, hungry_at: mile })?.diner != diner { continue }
    if runs.last()?.1 == mile - 1 { runs[runs.size - 1].1 = mile } else { runs.push((mile, mile)) }
  }

  if runs.is_empty() { return "nothing" }
  runs
    .map(((first, last)) => if first == last { "mile {first}" } else { "miles {first}-{last}" })
    .join(", ")
}
