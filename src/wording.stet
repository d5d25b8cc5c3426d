// The board, an owner's orders and an auction's sales in words. None of these texts ends with a
// line ending.
import ./auction { Bid }
import ./board { Board, last_day }
import ./picture { mascot }
import ./plan { Billboard, Plan }
import ./road { Mile, Seat }

const line_width = 80

pub fn overview(board: Board) -> Text {
  var lines: List<Text> = ["", "=== {title(board)} ==="]
  lines.push(picture.panorama(board.road, board.plots.filter(plot => board.is_for_sale(plot))))
  if board.road.spots.any(spot => spot.roadside is :statue(_)) {
    lines.push("Whose diner you end up at, if you get hungry here:")
    lines.push(picture.territory(board.road))
  }

  if board.phase is not :over {
    lines.push("How many travelers get hungry here today:")
    lines.push(picture.hunger(board.travelers))
  }

  billboards = board.road.billboards()
  if not billboards.is_empty() { lines.push(listing("Billboards", billboards)) }
  for seat in board.seats() { lines.push(holdings(board, seat)) }
  lines.push(next_step(board))
  lines.join("\n")
}

fn title(board: Board) -> Text {
  match board.phase {
    :bidding => "DAY {board.day} OF {last_day}: AUCTION"
    :building => "DAY {board.day} OF {last_day}: BUILDING"
    :over => "GAME OVER"
  }
}

fn holdings(board: Board, seat: Seat) -> Text {
  owner = "{mascot(seat).art} {board.names[seat]} has ${board.cash[seat]}"
  statues = board.road.statues_of(seat)
  if statues.is_empty() { "{owner}." } else { listing(owner, statues) }
}

// Lists each `(mile, height)`, and breaks a long line after the last comma that fits.
fn listing(heading: Str, standing: [(Mile, Int)]) -> Text {
  var lines = List<Text>(), line = "{heading}:"
  for at, (mile, height) in standing {
    item = "{height} ft at mile {mile}{if at == standing.size - 1 { "." } else { "," }}"
    if line.size + 1 + item.size <= line_width {
      line.add(" {item}")
    } else {
      lines.push(replace(edit line, "    {item}"))
    }
  }

  lines.push(line)
  lines.join("\n")
}

fn next_step(board: Board) -> Text {
  match board.phase {
    :bidding => {
      plots = board.plots.sorted().map(plot => "mile {plot}").join(", ")
      advice = if board.plots.size > 1 { " Bid on several: you'll win one at most." } else { "" }
      "For sale ($): {plots}.{advice}\nType: survey MILE, bid MILE DOLLARS, done"
    }
    :building => "Type: survey MILE FEET, raise MILE FEET, scout FEET, billboard MILE FEET, done"
    :over => {
      winners = board.leaders().map(seat => board.names[seat])
      "{winners.join(" and ")} {if winners.size == 1 { "wins" } else { "share the win" }}!"
    }
  }
}

// For the owner's eyes only.
pub fn orders(bids: [Bid], plan: Plan) -> Text {
  var parts = bids.map(bid => "${bid.dollars} for mile {bid.plot}")
  for raise in plan.raises {
    parts.push("mile {raise.mile} up to {raise.to} ft for ${raise.price()}")
  }

  if plan.billboard is some(billboard) {
    parts.push("{describe(billboard)} for ${billboard.price()}")
  }

  "Your secret orders: {if parts.is_empty() { "none" } else { parts.join(", ") }}."
}

pub fn describe(billboard: Billboard) -> Text {
  "a {billboard.height} ft billboard at mile {billboard.mile}"
}

pub fn sales(board: Board, sold: [Bid]) -> Text {
  var lines: List<Text> = ["", "=== SOLD ==="]
  for plot in board.plots.sorted() {
    lines.push(match sold.first_where(sale => sale.plot == plot) {
      some(sale) => "Mile {plot} goes to {board.names[sale.seat]} for ${sale.dollars}."
      none => "Mile {plot} goes unsold."
    })
  }

  lines.join("\n")
}
