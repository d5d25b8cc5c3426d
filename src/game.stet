// One game's rules. Its secrets are private to this module: the orders for the open round, and the
// plots and traffic still to come.
import random { Rng }
import ./auction { Bid }
import ./board { Board, last_day, meal_price, min_owners, starting_cash }
import ./plan { Billboard, Plan }
import ./refusal { Refusal, because }
import ./road { Mile, Road, Seat, Statue, first_height, max_height, max_owners, miles }
import ./scenery
import ./traffic { Traveler }

pub type Game {
  pub readonly board: Board,
  bids: List<Bid> = [],
  plans: [Plan; max_owners] = [Plan {}, Plan {}, Plan {}, Plan {}],
  later_plots: List<Mile>,
  rng: Rng,
}
  // Nobody is ever in debt, or has promised more than they have.
  claim every seat in 0..max_owners { 0 <= @plans[seat].price() <= @board.cash[seat] }
  claim every bid in @bids { bid.dollars <= @board.cash[bid.seat] }

  // Every order that's waiting can be carried out.
  claim every bid in @bids { @board.is_for_sale(bid.plot) }
  claim every seat in 0..max_owners { plan.fits(@plans[seat], seat, @board.road) }
  claim @board.phase is :building or every seat in 0..max_owners { @plans[seat] == Plan {} }

pub fn Game.new(take names: List<Text>, seed: Int) -> Game {
  require min_owners <= names.size <= max_owners

  var rng = random.new(seed)
  scenery.Landscape { road: highway, plots } = scenery.landscape(edit rng)
  count = auction.plots_on_first_day(names.size)
  opening = Board {
    names,
    cash: [starting_cash; max_owners],
    road: highway,
    day: 1,
    phase: :bidding,
    plots: copy plots[..count],
    travelers: scenery.travelers(edit rng),
  }

  Game { board: opening, later_plots: copy plots[count..], rng }
}

// Replaces the owner's earlier bid for this plot, if any. A bid of 0 only withdraws that one.
pub fn Game.bid(edit self, seat: Seat, plot: Mile, dollars: Size) fails Refusal {
  // A bid shows nowhere, and whether it's accepted doesn't depend on anyone else's.
  claim identical(self, Game { ..old self, bids: @bids })
  claim succeeds == (@board.is_for_sale(plot) and dollars <= @board.cash[seat])
  claim if fails { @bids == old @bids }

  // All other bids stay, in the order that breaks ties, and this one goes to the back. So nobody is
  // held to a bid that they didn't make, or that they took back.
  claim if succeeds { @bids == with_bid(old @bids, Bid { seat, plot, dollars }) }

  // So what it does to the bidder's own bids depends on nobody else's, and it touches no rival's.
  claim if succeeds {
    made_by(@bids, seat) == with_bid(made_by(old @bids, seat), Bid { seat, plot, dollars })
  }

  claim every other in 0..max_owners {
    other == seat or has_same_orders(self, old self, other)
  } by {
    bids_are_separate(old @bids, Bid { seat, plot, dollars }, other)
  }

  if @board.phase is not :bidding { fail because("today's auction is over.") }
  if not @board.is_for_sale(plot) { fail because("mile {plot} isn't for sale today.") }
  if dollars > @board.cash[seat] { fail because("you have only ${@board.cash[seat]}.") }
  @bids.retain(bid => bid.seat != seat or bid.plot != plot)
  if dollars > 0 { @bids.push(Bid { seat, plot, dollars }) }
}

spec fn with_bid(bids: [Bid], new: Bid) -> [Bid] {
  others = bids.filter(bid => not (bid.seat == new.seat and bid.plot == new.plot))
  if new.dollars == 0 { others } else { others + [new] }
}

spec fn made_by(bids: [Bid], seat: Seat) -> [Bid] { bids.filter(bid => bid.seat == seat) }

proof fn bids_are_separate(bids: [Bid], new: Bid, seat: Seat) {
  claim made_by(with_bid(bids, new), seat)
    == if seat == new.seat { with_bid(made_by(bids, seat), new) } else { made_by(bids, seat) }
}

// Only `seat` may be shown these.
pub fn Game.bids_of(self, seat: Seat) -> List<Bid> {
  claim every bid in result { bid.seat == seat }
  claim every bid in @bids { result.has(bid) == (bid.seat == seat) }

  @bids.filter(bid => bid.seat == seat)
}

// Sells today's plots, and returns the winning bids.
pub fn Game.close_bidding(edit self) -> List<Bid> {
  require @board.phase is :bidding

  claim result == auction.winners(old @bids)
  claim is_settled(old @board, @board, result)

  // Building comes next, for the same day's travelers, and with nothing ordered yet.
  claim @board == Board { ..old @board, cash: @board.cash, road: @board.road, phase: :building }
  claim has_same_hills((old @board).road, @board.road)
  claim @bids.is_empty() and every seat in 0..max_owners { @plans[seat] == Plan {} }

  sales = auction.winners(replace(edit @bids, []))
  spec before = @board
  for at, sale in sales {
    invariant is_settled(before, @board, sales[..at])

    @board.cash[sale.seat] -= sale.dollars
    @board.road.open_diner(sale.plot, sale.seat)
  }

  @board.phase = :building
  sales
}

// Each winner paid their own bid and got their plot. Nobody else paid, and nobody lost a statue.
spec fn is_settled(before: Board, after: Board, sales: [Bid]) -> Bool {
  are_delivered = every sale in sales {
    after.cash[sale.seat] == before.cash[sale.seat] - sale.dollars
      and after.road.statue_at(sale.plot) == Statue { owner: sale.seat, height: first_height }
  }

  losers_pay_nothing = every seat in 0..max_owners {
    after.cash[seat] == before.cash[seat] or any sale in sales { sale.seat == seat }
  }

  statues_stay = every mile in 0..miles {
    after.road.spots[mile] == before.road.spots[mile]
      or (before.road.spots[mile].roadside is :nothing and any sale in sales { sale.plot == mile })
  }

  are_delivered and losers_pay_nothing and statues_stay
}

spec fn has_same_hills(before: Road, after: Road) -> Bool {
  every mile in 0..miles { after.spots[mile].ground == before.spots[mile].ground }
}

// Replaces the owner's earlier order for this statue, if any. Adding 0 feet only cancels that one.
pub fn Game.raise(edit self, seat: Seat, mile: Mile, feet: Size) fails Refusal {
  // A plan shows nowhere, and touches nobody else's.
  claim identical(self, Game { ..old self, plans: @plans })
  claim every other in 0..max_owners { other == seat or @plans[other] == (old @plans)[other] }
  claim succeeds == may_raise(@board, (old @plans)[seat], seat, mile, feet)
  claim if fails { @plans == old @plans }
  claim if succeeds and feet > 0 {
    any raise in @plans[seat].raises { raise.mile == mile and raise.to == raise.from + feet }
  }

  // Nothing goes on the bill but what the owner asked for.
  claim every raise in @plans[seat].raises {
    is_replaced = succeeds and raise.mile == mile
    if is_replaced { raise.to == raise.from + feet } else { (old @plans)[seat].raises.has(raise) }
  }

  // The owner's orders for other statues and a billboard stay.
  claim @plans[seat].billboard == (old @plans)[seat].billboard
  claim every raise in (old @plans)[seat].raises {
    raise.mile == mile or @plans[seat].raises.has(raise)
  }

  @board.refuse_unless_building()
  statue = @board.own_statue(seat, mile)
  @adopt(seat, @plans[seat].with_raise(mile, from: statue.height, to: statue.height_with(feet)))
}

// The statue is this owner's, its new height is legal, and they can pay for it on top of their
// orders for other statues and a billboard.
spec fn may_raise(board: Board, ordered: Plan, seat: Seat, mile: Mile, feet: Size) -> Bool {
  :statue(statue) = board.road.spots[mile].roadside else return false
  if statue.owner != seat or statue.height + feet > max_height { return false }
  others = ordered.raises.filter(raise => raise.mile != mile)
  bill = plan.bill_for(others) + plan.cost_of_feet(statue.height, statue.height + feet)
  board.phase is :building and bill + (ordered.billboard?.height else 0) <= board.cash[seat]
}

// Replaces the owner's earlier billboard, if any. One of 0 feet only cancels an order for this
// mile.
pub fn Game.order_billboard(edit self, seat: Seat, mile: Mile, feet: Size) fails Refusal {
  // The order shows nowhere, and whether it's accepted doesn't depend on anyone else's.
  claim identical(self, Game { ..old self, plans: @plans })
  claim every other in 0..max_owners { other == seat or @plans[other] == (old @plans)[other] }
  claim succeeds == may_order_billboard(@board, (old @plans)[seat], seat, mile, feet)
  claim if fails { @plans == old @plans }

  // The owner's raises stay, and the billboard is the one that they last asked for.
  claim @plans[seat].raises == (old @plans)[seat].raises
  claim if succeeds and feet > 0 {
    @plans[seat].billboard is some(billboard)
      and billboard.mile == mile
      and billboard.height == feet
  }

  claim if succeeds and feet == 0 {
    earlier = (old @plans)[seat].billboard
    @plans[seat].billboard == if earlier?.mile == mile { none } else { earlier }
  }

  @board.refuse_unless_building()
  var draft = @plans[seat]
  if feet > 0 {
    draft.billboard = Billboard { mile, height: road.check_billboard_height(feet) }
    if not @board.road.is_free(mile) { fail because("something already stands at mile {mile}.") }
  } else if draft.billboard?.mile == mile {
    draft.billboard = none
  }

  @adopt(seat, draft)
}

spec fn may_order_billboard(
  board: Board,
  ordered: Plan,
  seat: Seat,
  mile: Mile,
  feet: Size,
) -> Bool {
  is_legal = 10 <= feet <= 60 and board.road.spots[mile].roadside is :nothing
  is_affordable = plan.bill_for(ordered.raises) + feet <= board.cash[seat]
  board.phase is :building and (feet == 0 or (is_legal and is_affordable))
}

fn Game.adopt(edit self, seat: Seat, take draft: Plan) fails Refusal {
  proved require @board.phase is :building and plan.fits(draft, seat, @board.road)

  if draft.price() > @board.cash[seat] {
    fail because(
      "that would bring your bill to ${draft.price()}, and you have ${@board.cash[seat]}."
    )
  }

  @plans[seat] = draft
}

// Only `seat` may be shown this.
pub fn Game.plan_of(self, seat: Seat) -> Plan { @plans[seat] }

// This owner has the same bids and the same plan in both games.
pub spec fn has_same_orders(a: Game, b: Game, seat: Seat) -> Bool {
  made_by(a.bids, seat) == made_by(b.bids, seat) and a.plans[seat] == b.plans[seat]
}

// What happened on a day. All of it but `lost_miles` is public once the day is over.
pub data Day {
  number: Int,
  names: List<Text>,          // by seat
  plans: [Plan; max_owners],  // as they were built and billed
  road: Road,                 // as the travelers saw it
  travelers: List<Traveler>,
  meals: [Int; max_owners],
  cleared: List<Mile> = [],  // the next auction's plots whose billboards then came down

  // Where each owner's billboard lost to a rival's. Only that owner may be told.
  lost_miles: [Mile?; max_owners] = [none; max_owners],
}

// Builds everyone's plans, drives the traffic, and begins the next day or ends the game.
pub fn Game.close_building(edit self) -> Day {
  require @board.phase is :building

  // Everything that was ordered goes ahead, but for the billboards that a rival's beats.
  claim plan.are_decided(old @plans, (old @board).cash, result.plans, result.lost_miles)

  // An owner pays for just that, and is paid for each traveler who chose one of their statues.
  claim every seat in 0..max_owners {
    customers = (old @board).travelers.count(each => traffic.eats_with(result.road, each, seat))
    @board.cash[seat]
      == (old @board).cash[seat] - result.plans[seat].price() + meal_price * customers
  }

  // Every raise and billboard that's paid for is standing before the travelers come.
  claim every seat in 0..max_owners {
    every raise in (old @plans)[seat].raises {
      result.road.statue_at(raise.mile) == Statue { owner: seat, height: raise.to }
    }
  }

  claim every seat in 0..max_owners {
    if result.plans[seat].billboard is some(billboard) {
      result.road.spots[billboard.mile].roadside == :billboard(billboard.height)
    }
  }

  // A billboard never replaces anything, and each new one is on exactly one owner's bill.
  claim every mile in 0..miles {
    match (old @board).road.spots[mile].roadside {
      :billboard(height) => result.road.spots[mile].roadside == :billboard(height)
      :statue(statue) => result.road.statue_at(mile)?.owner == statue.owner
      :nothing => true
    }
  }

  claim every mile in 0..miles {
    is_new = (old @board).road.is_free(mile) and not result.road.is_free(mile)
    payers = result.plans.count(each => each.billboard?.mile == mile)
    payers == if is_new { 1 } else { 0 }
  }

  // Nothing else beside the road changes.
  claim has_same_hills((old @board).road, result.road)
  claim every mile in 0..miles {
    result.road.spots[mile] == (old @board).road.spots[mile] or is_ordered(result.plans, mile)
  }

  // After the traffic, only the billboards on the next auction's plots come down.
  claim if @board.phase is :over {
    @board.road == result.road and result.cleared.is_empty()
  } else {
    road.is_cleared(result.road, @board.road, @board.plots, result.cleared)
  }

  // Whatever is built today, a statue only goes out of view behind a raise or a new billboard.
  claim every from in 0..miles {
    every to in 0..miles {
      is_lost =
        road.is_in_view((old @board).road, from, to) and not road.is_in_view(result.road, from, to)
      if is_lost {
        any mile in min(from, to) + 1..max(from, to) { is_ordered(result.plans, mile) }
      }
    }
  }

  // The day's record has the meals that were paid for.
  claim result.number == (old @board).day
  claim result.travelers == (old @board).travelers
  claim result.meals == traffic.drive(result.road, result.travelers)

  // No order is billed again, and the game ends after its last day and no sooner.
  claim every seat in 0..max_owners { @plans[seat] == Plan {} }
  claim if (old @board).day == last_day {
    @board.phase is :over
  } else {
    @board.phase is :bidding and @board.day == (old @board).day + 1
  }

  var plans = replace(edit @plans, [Plan {}, Plan {}, Plan {}, Plan {}])
  lost_miles = plan.drop_beaten_billboards(edit plans, @board.cash)
  for seat in 0..max_owners { plans[seat].build(seat, edit @board.road) }
  meals = traffic.drive(@board.road, @board.travelers)
  for seat in 0..max_owners {
    @board.cash[seat] += meal_price * meals[seat] - plans[seat].price()
  }

  var day = Day {
    number: @board.day,
    names: @board.names,
    plans,
    road: @board.road,
    travelers: @board.travelers,
    meals,
    lost_miles,
  }

  if @board.day == last_day {
    @board.phase = :over
  } else {
    later = @later_plots.split_off(auction.plots_on_later_day(@board.names.size))
    @board.plots = replace(edit @later_plots, later)
    day.cleared = @board.road.clear(@board.plots)
    @board.travelers = scenery.travelers(edit @rng)
    @board.day += 1
    @board.phase = :bidding
  }

  day
}

spec fn is_ordered(plans: [Plan; max_owners], mile: Int) -> Bool {
  any seat in 0..max_owners { plan.builds_at(plans[seat], mile) }
}
