// What each owner has secretly decided to build today, its price, and whose billboard goes up when
// rivals have ordered the same mile.
import ./road { BillboardHeight, Height, Mile, Road, Seat, Statue, max_owners, miles }

pub data Raise { mile: Mile, from: Height, to: Height } where from < to

pub data Billboard { mile: Mile, height: BillboardHeight }

pub data Plan { raises: List<Raise> = [], billboard: Billboard? = none }

// A foot costs $1 up to 50 ft, $2 from there to 100 ft, and $3 above that.
fn price_from_the_ground(height: Height) -> Int {
  height + max(height - 50, 0) + max(height - 100, 0)
}

// The claims' own account of prices, which goes a foot at a time.
pub spec fn cost_of_feet(from: Int, to: Int) -> Int {
  decreases max(to - from, 0)

  if to <= from { return 0 }
  top_foot = if to <= 50 { 1 } else if to <= 100 { 2 } else { 3 }
  cost_of_feet(from, to - 1) + top_foot
}

pub spec fn bill_for(raises: [Raise]) -> Int {
  raises.sum(raise => cost_of_feet(raise.from, raise.to))
}

pub fn raise_price(from: Height, to: Height) -> Int {
  price_from_the_ground(to) - price_from_the_ground(from)
}

pub fn Raise.price(self) -> Int {
  claim result == cost_of_feet(@from, @to)
  claim @to - @from <= result <= 3 * (@to - @from)

  raise_price(@from, @to)
}

// A billboard costs $1 a foot, however tall it is.
pub fn billboard_price(height: BillboardHeight) -> Int { height }

pub fn Billboard.price(self) -> Int { billboard_price(@height) }

pub fn Plan.price(self) -> Int {
  claim result == bill_for(@raises) + (@billboard?.height else 0)
  claim result >= 0

  @raises.sum(raise => raise.price()) + (@billboard?.price() else 0)
}

// This plan with a new order for the statue at `mile`, in place of any earlier one. If `to` is the
// same as `from`, that only cancels the earlier one.
pub fn Plan.with_raise(self, mile: Mile, from: Height, to: Height) -> Plan {
  var raises = @raises.filter(raise => raise.mile != mile)
  if to != from { raises.push(Raise { mile, from, to }) }
  Plan { ..self, raises }
}

// Each raise is of a different statue, which is this owner's and is as tall as the raise assumes.
// The billboard's mile is free.
pub spec fn fits(plan: Plan, seat: Seat, road: Road) -> Bool {
  if plan.billboard is some(billboard) and road.spots[billboard.mile].roadside is not :nothing {
    return false
  }

  every i in 0..plan.raises.size {
    raise = plan.raises[i]
    road.statue_at(raise.mile) == Statue { owner: seat, height: raise.from }
      and every j in 0..i { plan.raises[j].mile != raise.mile }
  }
}

// The owner's statues and billboard are just as tall as the plan asked, and nothing else has
// changed.
pub spec fn is_built(plan: Plan, seat: Seat, before: Road, after: Road) -> Bool {
  are_raised = every raise in plan.raises {
    after.statue_at(raise.mile) == Statue { owner: seat, height: raise.to }
  }

  is_put_up = if plan.billboard is some(billboard) {
    after.spots[billboard.mile].roadside == :billboard(billboard.height)
  }

  rest_is_same = every mile in 0..miles {
    after.spots[mile] == before.spots[mile] or builds_at(plan, mile)
  }

  are_raised and is_put_up and rest_is_same
}

pub spec fn builds_at(plan: Plan, mile: Int) -> Bool {
  (plan.billboard is some(billboard) and billboard.mile == mile)
    or any raise in plan.raises { raise.mile == mile }
}

pub fn Plan.build(self, seat: Seat, edit road: Road) {
  proved require fits(self, seat, road)

  claim is_built(self, seat, old road, road)

  @apply(edit road)
}

// How this road would be, if the plan were built.
pub fn Plan.tried_on(self, road: Road) -> Road {
  var trial = copy road
  @apply(edit trial)
  trial
}

fn Plan.apply(self, edit road: Road) {
  for raise in @raises { road.raise(raise.mile, raise.to) }
  if @billboard is some(billboard) { road.put_up(billboard.mile, billboard.height) }
}

// Leaves one billboard for each mile: the tallest, then the poorest owner's, then the one in the
// first seat. Returns the mile that each of the other owners lost.
pub fn drop_beaten_billboards(
  edit plans: [Plan; max_owners],
  cash: [Int; max_owners],
) -> [Mile?; max_owners] {
  claim are_decided(old plans, cash, plans, result)

  // No mile gets two billboards, and each that was asked for gets one.
  claim every seat in 0..max_owners {
    every rival in 0..seat { not share_a_mile(plans[seat], plans[rival]) }
  }

  claim every seat in 0..max_owners {
    (old plans)[seat].billboard is none
      or any winner in 0..max_owners { share_a_mile((old plans)[seat], plans[winner]) }
  }

  var lost: [Mile?; max_owners] = [none; max_owners]
  for seat in 0..max_owners {
    mine = plans[seat].billboard else continue
    for rival in 0..max_owners {
      theirs = plans[rival].billboard else continue
      is_ahead = (-theirs.height, cash[rival], rival) < (-mine.height, cash[seat], seat)
      if theirs.mile == mine.mile and is_ahead { lost[seat] = mine.mile }
    }
  }

  for seat in 0..max_owners {
    if lost[seat] is not none { plans[seat].billboard = none }
  }

  lost
}

spec fn share_a_mile(a: Plan, b: Plan) -> Bool {
  a.billboard is some(first) and b.billboard is some(second) and first.mile == second.mile
}

spec fn is_beaten(plans: [Plan; max_owners], cash: [Int; max_owners], seat: Seat) -> Bool {
  mine = plans[seat].billboard else return false
  any rival in 0..max_owners {
    wins_a_tie = cash[rival] < cash[seat] or (cash[rival] == cash[seat] and rival < seat)
    plans[rival].billboard is some(theirs)
      and theirs.mile == mine.mile
      and (theirs.height > mine.height or (theirs.height == mine.height and wins_a_tie))
  }
}

// Each plan is kept as it was ordered, but for a beaten billboard, whose mile is in `lost`.
pub spec fn are_decided(
  ordered: [Plan; max_owners],
  cash: [Int; max_owners],
  kept: [Plan; max_owners],
  lost: [Mile?; max_owners],
) -> Bool {
  every seat in 0..max_owners {
    kept[seat].raises == ordered[seat].raises
      and if is_beaten(ordered, cash, seat) {
        kept[seat].billboard is none and lost[seat] == ordered[seat].billboard?.mile
      } else {
        kept[seat].billboard == ordered[seat].billboard and lost[seat] is none
      }
  }
}

test "each foot is priced by its own height" {
  expect Raise { mile: 0, from: 10, to: 50 }.price() == 40
  expect Raise { mile: 0, from: 49, to: 101 }.price() == 1 + 100 + 3
  expect Raise { mile: 0, from: 10, to: 150 }.price() == 290
}
