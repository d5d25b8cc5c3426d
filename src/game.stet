// One game's rules. Its secrets are private to this module: the orders for the open round, and the
// plots and traffic still to come.
import random { Rng }
import ./auction { Bid }
import ./board { Board, min_owners, starting_cash }
import ./refusal { Refusal, because }
import ./road { Mile, Seat, Statue, first_height, max_owners, miles }
import ./scenery

pub type Game { pub readonly board: Board, bids: List<Bid>, later_plots: List<Mile>, rng: Rng }
  // Nobody is ever in debt, or has promised more than they have.
  claim every seat in 0..max_owners { @board.cash[seat] >= 0 }
  claim every bid in @bids {
    bid.dollars <= @board.cash[bid.seat] and @board.is_for_sale(bid.plot)
  }

pub fn Game.new(take names: List<Text>, seed: Int) -> Game {
  require min_owners <= names.size <= max_owners

  var rng = random.new(seed)
  scenery.Landscape { road: highway, plots } = scenery.landscape(edit rng)
  count = names.size + 1  // There's a first plot for everyone, and still a choice for the last.
  opening = Board {
    names,
    cash: [starting_cash; max_owners],
    road: highway,
    day: 1,
    phase: :bidding,
    plots: copy plots[..count],
    travelers: scenery.travelers(edit rng),
  }

  Game { board: opening, bids: [], later_plots: copy plots[count..], rng }
}

// Replaces the owner's earlier bid for this plot, if any. A bid of 0 only withdraws that one.
pub fn Game.bid(edit self, seat: Seat, plot: Mile, dollars: Size) fails Refusal {
  // A bid shows nowhere, and whether it's accepted doesn't depend on anyone else's.
  claim identical(@board, old @board)
  claim succeeds == (@board.is_for_sale(plot) and dollars <= @board.cash[seat])
  claim if succeeds and dollars > 0 { @bids.has(Bid { seat, plot, dollars }) }
  claim every bid in @bids {
    is_replaced = succeeds and bid.seat == seat and bid.plot == plot
    if is_replaced { bid.dollars == dollars > 0 } else { (old @bids).has(bid) }
  }

  if @board.phase is not :bidding { fail because("today's auction is over.") }
  if not @board.is_for_sale(plot) { fail because("mile {plot} isn't for sale today.") }
  if dollars > @board.cash[seat] { fail because("you have only ${@board.cash[seat]}.") }
  @bids.retain(bid => bid.seat != seat or bid.plot != plot)
  if dollars > 0 { @bids.push(Bid { seat, plot, dollars }) }
}

// Only `seat` may be shown these.
pub fn Game.bids_of(self, seat: Seat) -> List<Bid> {
  claim every bid in result { bid.seat == seat }

  @bids.filter(bid => bid.seat == seat)
}

// Sells today's plots, and returns the winning bids.
pub fn Game.close_bidding(edit self) -> List<Bid> {
  require @board.phase is :bidding

  claim result == auction.winners(old @bids)
  claim is_settled(old @board, @board, result)

  sales = auction.winners(replace(edit @bids, []))
  spec before = @board
  for at, sale in sales {
    invariant is_settled(before, @board, sales[..at])

    @board.cash[sale.seat] -= sale.dollars
    @board.road.spots[sale.plot].roadside =
      :statue(Statue { owner: sale.seat, height: first_height })
  }

  @board.phase = :building
  sales
}

// Each winner paid their own bid and got their plot. Nobody else paid, and nobody lost a statue.
spec fn is_settled(before: Board, after: Board, sales: [Bid]) -> Bool {
  are_delivered = every sale in sales {
    after.cash[sale.seat] == before.cash[sale.seat] - sale.dollars
      and after.road.statue_at(sale.plot) == Statue { owner: sale.seat, height: first_height }
  }

  losers_pay_nothing = every seat in 0..max_owners {
    after.cash[seat] == before.cash[seat] or any sale in sales { sale.seat == seat }
  }

  statues_stay = every mile in 0..miles {
    after.road.spots[mile] == before.road.spots[mile]
      or (before.road.spots[mile].roadside is :nothing and any sale in sales { sale.plot == mile })
  }

  are_delivered and losers_pay_nothing and statues_stay
}
