// The parts of a game that are left to chance: its hills, its plots and each day's travelers.
import random { Rng }
import ./auction
import ./board { last_day }
import ./road { Ground, Mile, Road, Spot, max_ground, max_owners, miles }
import ./traffic { Heading, Traveler }

// Every road has as many plots as the largest game puts up for sale, which is 13.
const plot_count =
  auction.plots_on_first_day(max_owners) + (last_day - 1) * auction.plots_on_later_day(max_owners)

const plot_spacing = 5
const first_plot = 4
const starting_billboard_count = 3
const starting_billboard_height = 30

// How many travelers go each way. The steady ones get hungry anywhere, and the rush at one place.
const steady_travelers = 60
const rush_travelers = 40
const rush_reach = 4

// `plots` is in the order in which they come up for sale.
pub data Landscape { road: Road, plots: List<Mile> }

pub fn landscape(edit rng: Rng) -> Landscape {
  var highway = hills(edit rng)

  // Neighbors are at least three miles apart, which leaves room to draw their statues.
  var plots = List.filled_by(plot_count, i => Mile(first_plot + i * plot_spacing + rng.below(3)))
  open_miles =
    List.filled_by(miles, mile => mile).filter(mile => plots.all(plot => (plot - mile).abs() > 1))
  for mile in rng.sample(open_miles, starting_billboard_count) {
    highway.spots[mile].roadside = :billboard(starting_billboard_height)
  }

  rng.shuffle(edit plots)
  Landscape { road: highway, plots }
}

// Crests and valleys take turns, joined by S-shaped slopes.
fn hills(edit rng: Rng) -> Road {
  var highway = Road { spots: [Spot { ground: 0 }; miles] }
  var is_climbing = rng.chance(0.5), start = 0
  var from = turning_point(edit rng, is_crest: not is_climbing)
  while start < miles {
    to = turning_point(edit rng, is_crest: is_climbing)
    length = rng.between(4, 7)
    for along in 0..min(length, miles - start) {
      rise = (to - from) * along * along * (3 * length - 2 * along) / length.pow(3)
      highway.spots[start + along].ground = from + rise
    }

    start += length
    from = to
    is_climbing = not is_climbing
  }

  highway
}

fn turning_point(edit rng: Rng, is_crest: Bool) -> Ground {
  if is_crest { rng.between(35, max_ground) } else { rng.between(0, 25) }
}

pub fn travelers(edit rng: Rng) -> List<Traveler> {
  var all = List<Traveler>()
  for heading in Heading.all {
    for _ in 0..steady_travelers { all.push(Traveler { heading, hungry_at: rng.below(miles) }) }
    rush = rng.between(rush_reach, miles - 1 - rush_reach)
    for _ in 0..rush_travelers {
      offset = rng.between(0, rush_reach) - rng.between(0, rush_reach)
      all.push(Traveler { heading, hungry_at: rush + offset })
    }
  }

  all
}

test "every landscape is hilly, and its plots are vacant and well apart" (seed: Int) {
  var rng = random.new(seed)
  Landscape { road: highway, plots } = landscape(edit rng)
  expect highway.spots.any(spot => spot.ground >= 35)
  expect highway.spots.any(spot => spot.ground <= 25)
  expect highway.spots.count(spot => spot.roadside == :billboard(30)) == 3
  expect plots.all(plot => highway.spots[plot].roadside is :nothing and 0 < plot < miles - 1)
  in_order = plots.sorted()
  for i in 1..plot_count { expect in_order[i] - in_order[i - 1] >= 3 }
}

test "a hundred travelers go each way" (seed: Int) {
  var rng = random.new(seed)
  day = travelers(edit rng)
  for heading in Heading.all {
    expect day.count(traveler => traveler.heading == heading) == 100
  }
}
