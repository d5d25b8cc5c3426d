// How a hungry traveler picks a diner.
import ./road { Mile, Road, is_in_view, max_owners, miles }

// Mile numbers grow toward the east.
pub table Heading | step: Int | title: Str {
  east            | 1         | "eastbound"
  west            | -1        | "westbound"
}

pub data Traveler { heading: Heading, hungry_at: Mile }

// A traveler saw the statue at `diner` from the mile `seen_from`, and committed to it.
pub data Choice { diner: Mile, seen_from: Mile }

// Someone with this heading passes `first` before `second`.
spec fn comes_before(heading: Heading, first: Int, second: Int) -> Bool {
  if heading is :east { first < second } else { first > second }
}

spec fn sees_ahead(road: Road, heading: Heading, from: Mile, to: Mile) -> Bool {
  comes_before(heading, from, to) and is_in_view(road, from, to)
}

spec fn sees_nothing(road: Road, heading: Heading, from: Mile) -> Bool {
  every to in 0..miles { not sees_ahead(road, heading, from, to) }
}

spec fn is_nearest_in_view(road: Road, heading: Heading, from: Mile, diner: Mile) -> Bool {
  sees_ahead(road, heading, from, diner) and every nearer in 0..miles {
    if comes_before(heading, nearer, diner) { not sees_ahead(road, heading, from, nearer) }
  }
}

spec fn is_hungry_at(traveler: Traveler, mile: Int) -> Bool {
  not comes_before(traveler.heading, mile, traveler.hungry_at)
}

spec fn miles_left(heading: Heading, mile: Int) -> Int {
  if heading is :east { miles - mile } else { mile + 1 }
}

fn nearest_in_view(road: Road, heading: Heading, from: Mile) -> Mile? {
  claim match result {
    some(diner) => is_nearest_in_view(road, heading, from, diner)
    none => sees_nothing(road, heading, from)
  }

  var mile: Int = from + heading.step
  while 0 <= mile < miles {
    decreases miles_left(heading, mile)

    if road.can_see(from, mile) { return mile }
    mile += heading.step
  }

  none
}

// Returns none for a traveler who leaves the highway hungry.
pub fn choose(road: Road, traveler: Traveler) -> Choice? {
  claim never panics
  claim terminates

  // The statue is ahead and in view, and no nearer one is.
  claim if result is some(choice) {
    is_hungry_at(traveler, choice.seen_from)
      and is_nearest_in_view(road, traveler.heading, choice.seen_from, choice.diner)
  }

  // Nothing came into view any sooner.
  claim every mile in 0..miles {
    is_undecided = match result {
      some(choice) => comes_before(traveler.heading, mile, choice.seen_from)
      none => true
    }

    if is_hungry_at(traveler, mile) and is_undecided { sees_nothing(road, traveler.heading, mile) }
  }

  var mile: Int = traveler.hungry_at
  while 0 <= mile < miles {
    decreases miles_left(traveler.heading, mile)

    if nearest_in_view(road, traveler.heading, mile) is some(diner) {
      return Choice { diner, seen_from: mile }
    }

    mile += traveler.heading.step
  }

  none
}

// Nobody leaves hungry who had a diner ahead of them, since it's in view from the mile before it.
pub proof fn nobody_starves(road: Road, traveler: Traveler, diner: Mile) {
  require road.spots[diner].roadside is :statue(_)
  require comes_before(traveler.heading, traveler.hungry_at, diner)

  claim choose(road, traveler) is not none

  prove sees_ahead(road, traveler.heading, diner - traveler.heading.step, diner)
}

// Raising a statue never costs it a customer.
pub proof fn raising_keeps_customers(before: Road, after: Road, diner: Mile, traveler: Traveler) {
  require road.is_raised(before, after, diner)

  claim if choose(before, traveler)?.diner == diner { choose(after, traveler)?.diner == diner }

  prove every from in 0..miles {
    every to in 0..miles { road.favors(before, after, diner, from, to) }
  } by {
    road.raising_helps_only_itself(before, after, diner, from, to)
  }
}

// Whether the traveler ends up at one of this owner's diners.
pub spec fn eats_with(road: Road, traveler: Traveler, seat: Int) -> Bool {
  choose(road, traveler) is some(choice) and road.statue_at(choice.diner)?.owner == seat
}

// Drives every traveler once, and returns how many meals each owner sells.
pub fn drive(road: Road, travelers: [Traveler]) -> [Int; max_owners] {
  claim never panics
  claim terminates
  claim every seat in 0..max_owners {
    result[seat] == travelers.count(traveler => eats_with(road, traveler, seat))
  }

  // There are never more meals than travelers.
  claim result.sum() <= travelers.size

  var meals = [0; max_owners]
  for traveler in travelers {
    choice = choose(road, traveler) else continue
    statue = road.statue_at(choice.diner) else panic("travelers choose only statues")
    meals[statue.owner] += 1
  }

  meals
}
