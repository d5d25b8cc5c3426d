// A computer rival. It decides from the Board alone, as a person does, and assumes that nobody else
// builds.
import ./auction { Bid }
import ./board { Board, last_day, meal_price }
import ./game { Game }
import ./plan { Billboard, Plan, Raise, billboard_price }
import ./road { BillboardHeight, Mile, Road, Seat, max_height, miles }
import ./traffic { Heading, Traveler }

const raise_step = 10
const billboard_heights: List<BillboardHeight> = [10, 20, 30, 40, 50, 60]

// Gives all of this seat's orders for the open round.
pub fn take_turn(edit game: Game, seat: Seat) {
  {
    if game.board.phase is :bidding {
      for bid in choose_bids(game.board, seat) { game.bid(seat, bid.plot, bid.dollars) }
    } else {
      raises = choose_raises(game.board, seat)
      for raise in raises { game.raise(seat, raise.mile, raise.to - raise.from) }
      if choose_billboard(game.board, seat, raises) is some(billboard) {
        game.order_billboard(seat, billboard.mile, billboard.height)
      }
    }
  } catch refused {
    panic("a robot's order was refused: {refused.reason}")
  }
}

// What a road would earn this owner from today to the end. Today's traffic is known, and on later
// days someone gets hungry at each mile about as often as at any other.
fn earnings(board: Board, road: Road, seat: Seat) -> Int {
  var meals_today = 0, miles_captured = 0
  for heading in Heading.all {
    for hungry_at in 0..miles {
      here = Traveler { heading, hungry_at }
      choice = traffic.choose(road, here) else continue
      if road.statue_at(choice.diner)?.owner != seat { continue }
      meals_today += board.travelers.count(traveler => traveler == here)
      miles_captured += 1
    }
  }

  meals_later = (last_day - board.day) * board.travelers.size * miles_captured / (2 * miles)
  meal_price * (meals_today + meals_later)
}

// Offers a share of what each plot would add, and keeps some cash back for building.
fn choose_bids(board: Board, seat: Seat) -> List<Bid> {
  now = earnings(board, board.road, seat)
  board.plots.map(plot => {
    var road = copy board.road
    road.open_diner(plot, seat)
    gain = max(earnings(board, road, seat) - now, 0)

    // An empty road flatters every plot, since the rivals' diners haven't opened yet.
    percent = if board.day == 1 { 4 + seat } else { 35 + 5 * seat }
    Bid { seat, plot, dollars: min(gain * percent / 100, board.cash[seat] * 3 / 4) }
  })
}

// Goes from west to east, and gives each statue the raise that pays best out of the cash left.
fn choose_raises(board: Board, seat: Seat) -> List<Raise> {
  var road = copy board.road, cash = board.cash[seat], chosen = List<Raise>()
  for mile in 0..miles {
    raise = best_raise(board, road, seat, mile, cash) else continue
    road.raise(mile, raise.to)
    cash -= raise.price()
    chosen.push(raise)
  }

  chosen
}

fn best_raise(board: Board, road: Road, seat: Seat, mile: Mile, cash: Int) -> Raise? {
  statue = try road.statue_at(mile)
  if statue.owner != seat { return none }
  var best: Raise? = none, best_outcome = earnings(board, road, seat), trial = copy road
  for to in statue.height + raise_step..=max_height by raise_step {
    raise = Raise { mile, from: statue.height, to }
    if raise.price() > cash { break }
    trial.raise(mile, to)
    outcome = earnings(board, trial, seat) - raise.price()
    if outcome > best_outcome {
      best = raise
      best_outcome = outcome
    }
  }

  best
}

// Finds the mile for the tallest billboard that's affordable after `raised`, and then the height
// that pays best there, if any does. Trying every height at every mile would hold up the server.
fn choose_billboard(board: Board, seat: Seat, raised: [Raise]) -> Billboard? {
  planned = Plan { raises: raised }
  road = planned.tried_on(board.road)
  cash = board.cash[seat] - planned.price()
  affordable = billboard_heights.filter(height => billboard_price(height) <= cash)
  tallest = try affordable.last()

  sites = List
    .filled_by(miles, mile => Billboard { mile, height: tallest })
    .filter(billboard => road.is_free(billboard.mile))
  site = try sites.max_by(billboard => net_earnings(board, road, seat, billboard))
  candidates = affordable.map(height => Billboard { ..site, height })
  best = try candidates.max_by(billboard => net_earnings(board, road, seat, billboard))
  if net_earnings(board, road, seat, best) > earnings(board, road, seat) { best } else { none }
}

fn net_earnings(board: Board, road: Road, seat: Seat, billboard: Billboard) -> Int {
  earnings(board, Plan { billboard }.tried_on(road), seat) - billboard.price()
}
