// Answers "what if?" for a plot, a statue or a billboard, from the board and the asker's own plan
// alone.
import ./board { Board, meal_price }
import ./picture
import ./plan { Plan, Raise }
import ./refusal { Refusal, because }
import ./road { Height, Mile, Road, Seat, Statue, first_height, max_height, miles }
import ./traffic

const table_step = 10
const max_scouted = 5

// Shows the statue at `mile` with `feet` more, or with none, as tall as `plan` makes it. On a plot
// that's for sale, it's a new one of `seat`'s.
pub fn forecast(board: Board, seat: Seat, plan: Plan, mile: Mile, feet: Size?) -> Text
    fails Refusal {
  var site = copy board.road
  if board.is_for_sale(mile) {
    site.spots[mile].roadside = :statue(Statue { owner: seat, height: first_height })
  }

  statue = site.statue_at(mile) else fail because("mile {mile} has no statue, and isn't for sale.")
  for raise in plan.raises {
    if raise.mile != mile { site.raise(raise.mile, raise.to) }
  }

  if plan.billboard is some(billboard) { site.put_up(billboard.mile, billboard.height) }

  ordered = plan.raises.first_where(raise => raise.mile == mile)?.to else statue.height
  height = if feet is some(added) { statue.height_with(added) } else { ordered }
  table = price_table(board, site, mile, statue)
  site.raise(mile, height)
  meals = traffic.drive(site, board.travelers)[statue.owner]
  """
    With a {height} ft {picture.mascot(statue.owner).name} at mile {mile}, if no rival builds:
    {picture.ruler()}
    {picture.visibility(site, mile)}
    {picture.territory(site)}
    {board.names[statue.owner]} would sell {meals.with_noun("meal", "meals")} today in all, for ${meals * meal_price}.
    If it were raised (seen counts the miles marked o, where it's in view):
    {table}
    """
}

// For each of several raises, its price, how many miles the statue would be seen from, and all the
// meals that its owner would sell.
fn price_table(board: Board, site: Road, mile: Mile, statue: Statue) -> Text {
  var feet = "feet ", prices = "cost ", sight = "seen ", meals = "meals", trial = copy site
  for height in statue.height..=max_height by table_step {
    trial.raise(mile, height)
    feet.add(cell("+{height - statue.height}"))
    prices.add(cell("${price(mile, statue.height, height)}"))
    sight.add(cell("{List.filled_by(miles, from => trial.can_see(from, mile)).count(can => can)}"))
    meals.add(cell("{traffic.drive(trial, board.travelers)[statue.owner]}"))
  }

  "{feet}\n{prices}\n{sight}\n{meals}"
}

fn price(mile: Mile, from: Height, to: Height) -> Int {
  if from == to { 0 } else { Raise { mile, from, to }.price() }
}

fn cell(text: Str) -> Text { text.pad_start(5) }

// Lists the miles where a billboard this tall would win `seat` the most meals today, in place of
// any that's in `plan`.
pub fn scout(board: Board, seat: Seat, plan: Plan, feet: Size) -> Text fails Refusal {
  board.refuse_unless_building()
  height = road.check_billboard_height(feet)
  var site = copy board.road
  for raise in plan.raises { site.raise(raise.mile, raise.to) }

  without = traffic.drive(site, board.travelers)[seat]
  var gains = List<(Mile, Int)>()
  for mile in 0..miles {
    if not site.is_free(mile) { continue }
    var trial = copy site
    trial.put_up(mile, height)
    gain = traffic.drive(trial, board.travelers)[seat] - without
    if gain > 0 { gains.push((mile, gain)) }
  }

  if gains.is_empty() {
    return "No {height} ft billboard would win you a meal today."
  }

  gains.sort_by(((mile, gain)) => (-gain, mile))
  gains.first_items(max_scouted)
    .map(((mile, gain)) => {
      "Mile {mile}: {gain.with_noun("more meal", "more meals")} today, for ${gain * meal_price}."
    })
    .join("\n")
}
