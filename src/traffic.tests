import ./road { BillboardHeight, Ground, Height }
import ./samples { road_with }

fn eastbound(hungry_at: Mile) -> Traveler { Traveler { heading: :east, hungry_at } }

fn westbound(hungry_at: Mile) -> Traveler { Traveler { heading: :west, hungry_at } }

test "of two statues that appear together, the nearer wins however small it is" {
  plain = road_with([], [(20, 0, 10), (30, 1, 150)])
  expect choose(plain, eastbound(0)) == Choice { diner: 20, seen_from: 0 }
  expect choose(plain, westbound(71)) == Choice { diner: 30, seen_from: 71 }
}

test "a statue that's alongside or behind doesn't count" {
  plain = road_with([], [(20, 0, 10), (30, 1, 10)])
  expect choose(plain, eastbound(20))?.diner == 30
  expect choose(plain, eastbound(30)) is none
  expect choose(plain, westbound(20)) is none
  expect choose(plain, westbound(0)) is none
}

test "a far statue that shows over the hill takes travelers right past a hidden one" {
  var hilly = road_with([(10, 25)], [(12, 0, 10), (20, 1, 10)])
  expect choose(hilly, eastbound(0)) == Choice { diner: 12, seen_from: 10 }
  hilly.raise(20, 50)
  expect choose(hilly, eastbound(0)) == Choice { diner: 20, seen_from: 0 }
  expect choose(hilly, eastbound(2)) == Choice { diner: 12, seen_from: 10 }
}

test "each traveler buys one meal, or none" {
  plain = road_with([], [(20, 0, 10), (30, 1, 10)])
  meals = drive(plain, [eastbound(0), eastbound(0), westbound(25), westbound(40), eastbound(40)])
  expect meals == [3, 1, 0, 0]
  expect drive(plain, []).sum() == 0
}

// A model in another style: sweep outward, and take the first statue above the horizon so far.
fn first_above_horizon(tops: [Int], statues: [Int], eye: Int, ahead: [Int]) -> Int? {
  var horizon = -F64.infinity()
  for index, mile in ahead {
    slope = F64(tops[mile] - eye) / F64(index + 1)
    if slope > horizon and statues.has(mile) { return mile }
    horizon = max(horizon, slope)
  }

  none
}

test "travelers agree with a model that sweeps the horizon" (
  grounds: [Ground; miles],
  billboards: [(Mile, BillboardHeight); 4],
  statues: [(Mile, Height); 5],
  traveler: Traveler,
) {
  var world = samples.flat_road(), tops = grounds.map(ground => Int(ground))
  for mile, ground in grounds { world.spots[mile].ground = ground }
  for (mile, height) in billboards {
    world.spots[mile].roadside = :billboard(height)
    tops[mile] = grounds[mile] + height
  }

  for (mile, height) in statues {
    world.spots[mile].roadside = :statue(road.Statue { owner: 0, height })
    tops[mile] = grounds[mile] + height
  }

  var route = List.filled_by(miles, mile => mile), expected: Int? = none
  if traveler.heading is :west { route.reverse() }
  start = route.find(traveler.hungry_at) else panic("every mile is on the route")
  for at in start..miles {
    eye = grounds[route[at]] + 5
    expected =
      first_above_horizon(tops, statues.map(((mile, _)) => Int(mile)), eye, route[at + 1..])
    if expected is not none { break }
  }

  expect choose(world, traveler).map(choice => Int(choice.diner)) == expected
}
