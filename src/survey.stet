// Answers "what if?" for a plot, a statue or a billboard, from the board and the asker's own plan
// alone.
import ./board { Board, meal_price }
import ./picture
import ./plan { Billboard, Plan, raise_price }
import ./refusal { Refusal, because }
import ./road { Mile, Road, Seat, Statue, max_height, miles }
import ./traffic

const table_step = 10
const max_scouted = 5

// Shows the statue at `mile` with `feet` more, or with none, as tall as `plan` makes it. On a plot
// that's for sale, it's a new one of `seat`'s.
pub fn forecast(board: Board, seat: Seat, plan: Plan, mile: Mile, feet: Size?) -> Text
    fails Refusal {
  var today = copy board.road
  if board.is_for_sale(mile) { today.open_diner(mile, seat) }
  statue = today.statue_at(mile) else fail because("mile {mile} has no statue, and isn't for sale.")

  asked = match feet {
    some(added) => plan.with_raise(mile, from: statue.height, to: statue.height_with(added))
    none => plan
  }

  site = asked.tried_on(today)
  height = site.statue_at(mile)?.height else panic("a plan takes no statue down")
  table = price_table(board, today, plan, mile, statue)
  meals = traffic.drive(site, board.travelers)[statue.owner]
  """
    With a {height} ft {picture.mascot(statue.owner).name} at mile {mile}, if no rival builds:
    {picture.ruler()}
    {picture.visibility(site, mile)}
    {picture.territory(site)}
    {board.names[statue.owner]} would sell {meals.with_noun("meal", "meals")} today in all, for ${meals * meal_price}.
    If it were raised (seen counts the miles marked o, where it's in view):
    {table}
    """
}

// For each of several raises, its price, how many miles the statue would be seen from, and all the
// meals that its owner would sell.
fn price_table(board: Board, today: Road, plan: Plan, mile: Mile, statue: Statue) -> Text {
  var feet = "feet ", prices = "cost ", sight = "seen ", meals = "meals"
  for height in statue.height..=max_height by table_step {
    trial = plan.with_raise(mile, from: statue.height, to: height).tried_on(today)
    feet.add(cell("+{height - statue.height}"))
    prices.add(cell("${raise_price(statue.height, height)}"))
    sight.add(cell("{List.filled_by(miles, from => trial.can_see(from, mile)).count(can => can)}"))
    meals.add(cell("{traffic.drive(trial, board.travelers)[statue.owner]}"))
  }

  "{feet}\n{prices}\n{sight}\n{meals}"
}

fn cell(text: Str) -> Text { text.pad_start(5) }

// Lists the miles where a billboard this tall would win `seat` the most meals today, in place of
// any that's in `plan`.
pub fn scout(board: Board, seat: Seat, plan: Plan, feet: Size) -> Text fails Refusal {
  board.refuse_unless_building()
  height = road.check_billboard_height(feet)
  site = Plan { raises: plan.raises }.tried_on(board.road)

  without = traffic.drive(site, board.travelers)[seat]
  var gains = List<(Mile, Int)>()
  for mile in 0..miles {
    if not site.is_free(mile) { continue }
    trial = Plan { billboard: Billboard { mile, height } }.tried_on(site)
    gain = traffic.drive(trial, board.travelers)[seat] - without
    if gain > 0 { gains.push((mile, gain)) }
  }

  if gains.is_empty() {
    return "No {height} ft billboard would win you a meal today."
  }

  gains.sort_by(((mile, gain)) => (-gain, mile))
  gains.first_items(max_scouted)
    .map(((mile, gain)) => {
      "Mile {mile}: {gain.with_noun("more meal", "more meals")} today, for ${gain * meal_price}."
    })
    .join("\n")
}
