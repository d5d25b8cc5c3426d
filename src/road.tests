import ./samples { road_with }

test "on flat ground a statue is seen from everywhere but its own mile" {
  plain = road_with([], [(30, 0, 10)])
  for from in 0..miles { expect plain.can_see(from, 30) == (from != 30) }
  expect not plain.can_see(0, 29)
}

test "a hill hides a statue until its tip is above the sight line, and grazing isn't enough" {
  // From an eye 5 ft up at mile 0, the line over a 25 ft hill at mile 10 is 45 ft up at mile 20.
  var hilly = road_with([(10, 25)], [(20, 0, 45)])
  expect not hilly.can_see(0, 20)
  expect hilly.can_see(10, 20)

  hilly.raise(20, 46)
  expect hilly.can_see(0, 20)
  expect not hilly.can_see(1, 20)
}

test "billboards and other statues block the view, in either direction" {
  var plain = road_with([], [(20, 0, 20), (30, 1, 40)])
  plain.spots[10].roadside = :billboard(30)
  expect not plain.can_see(9, 20)
  expect plain.can_see(10, 20)
  expect plain.can_see(30, 20)
  expect not plain.can_see(31, 20)
}

test "a billboard blocks the view up to its own height" {
  // From an eye 5 ft up at mile 0, the line to a 45 ft tip at mile 20 is 25 ft up at mile 10.
  height = each(10, 24, 25, 60)
  var plain = road_with([], [(20, 0, 45)])
  plain.spots[10].roadside = :billboard(height)
  expect plain.can_see(0, 20) == (height < 25)
}

test "a hilltop sees over a billboard in the valley" {
  var hilly = road_with([(0, 80)], [(20, 0, 10)])
  hilly.spots[5].roadside = :billboard(30)
  expect hilly.can_see(0, 20)
}

test "sight is the same on a mirrored road" (hills: [(Mile, Ground)], to: Mile, height: Height) {
  original = road_with(hills, [(to, 0, height)])
  var mirrored = copy original
  mirrored.spots.reverse()
  for from in 0..miles {
    expect original.can_see(from, to) == mirrored.can_see(miles - 1 - from, miles - 1 - to)
  }
}
