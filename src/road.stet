// The highway, what stands beside it, and what can be seen from where. Heights are in feet, and the
// ground runs straight from each mile marker to the next.
import ./refusal { Refusal, because }

pub const miles = 72
pub const max_ground = 80
pub const eye_height = 5
pub const min_billboard = 10
pub const max_billboard = 60
pub const first_height = 10  // A plot comes with a statue this tall.
pub const max_height = 150
pub const max_owners = 4

pub type Mile = Int where 0 <= it < miles
pub type Ground = Int where 0 <= it <= max_ground
pub type Height = Int where first_height <= it <= max_height
pub type BillboardHeight = Int where min_billboard <= it <= max_billboard

// An owner's position in the game's list of owners.
pub type Seat = Int where 0 <= it < max_owners

pub data Statue { owner: Seat, height: Height }
pub type Roadside = nothing | billboard(BillboardHeight) | statue(Statue)
pub data Spot { ground: Ground, roadside: Roadside = :nothing }
pub data Road { spots: [Spot; miles] }

pub fn Statue.height_with(self, feet: Size) -> Height fails Refusal {
  Height.of(@height + feet) else fail because("the county allows nothing over {max_height} ft.")
}

pub fn check_billboard_height(feet: Size) -> BillboardHeight fails Refusal {
  BillboardHeight.of(feet)
    else fail because("a billboard is {min_billboard} to {max_billboard} ft tall.")
}

pub fn Road.is_free(self, mile: Mile) -> Bool { @spots[mile].roadside is :nothing }

pub fn Road.statue_at(self, mile: Mile) -> Statue? {
  if @spots[mile].roadside is :statue(statue) { statue } else { none }
}

pub fn Road.billboard_at(self, mile: Mile) -> BillboardHeight? {
  if @spots[mile].roadside is :billboard(height) { height } else { none }
}

// The `(mile, height)` of each billboard, from west to east.
pub fn Road.billboards(self) -> List<(Mile, Int)> { list_heights(mile => @billboard_at(mile)) }

// The same for this owner's statues.
pub fn Road.statues_of(self, seat: Seat) -> List<(Mile, Int)> {
  list_heights(mile => {
    statue = try @statue_at(mile)
    if statue.owner == seat { statue.height } else { none }
  })
}

fn list_heights(height_at: fn(Mile) -> Int?) -> List<(Mile, Int)> {
  var found = List<(Mile, Int)>()
  for mile in 0..miles {
    if height_at(mile) is some(height) { found.push((mile, height)) }
  }

  found
}

// The highest point of a spot, measured from sea level.
pub fn Spot.skyline(self) -> Int {
  @ground + match @roadside {
    :nothing => 0
    :billboard(height) => height
    :statue(statue) => statue.height
  }
}

// The claims' own account of sight, which shares no function with the code.
spec fn top_of(spot: Spot) -> Int {
  if spot.roadside is :statue(statue) { return spot.ground + statue.height }
  if spot.roadside is :billboard(height) { spot.ground + height } else { spot.ground }
}

spec fn is_between(mile: Int, a: Int, b: Int) -> Bool { a < mile < b or b < mile < a }

// The sight line's height over `mile` is the average of its two ends, weighted by nearness.
spec fn line_clears(road: Road, from: Mile, to: Mile, mile: Mile) -> Bool {
  eye = road.spots[from].ground + eye_height
  tip = top_of(road.spots[to])
  top_of(road.spots[mile]) * (to - from).abs() < eye * (to - mile).abs() + tip * (mile - from).abs()
}

// There's a statue at `to`, and the straight line from a traveler's eye at `from` to its tip passes
// above every hill, billboard and statue in between.
pub spec fn is_in_view(road: Road, from: Mile, to: Mile) -> Bool {
  road.spots[to].roadside is :statue(_) and from != to and every mile in 0..miles {
    if is_between(mile, from, to) { line_clears(road, from, to, mile) }
  }
}

pub fn Road.can_see(self, from: Mile, to: Mile) -> Bool {
  claim result == is_in_view(self, from, to)

  if from == to or @statue_at(to) is none { return false }
  eye = @spots[from].ground + eye_height
  climb = @spots[to].skyline() - eye
  distance = (to - from).abs()
  for mile in min(from, to) + 1..max(from, to) {
    // This compares the slopes from the eye to the obstacle and to the tip, without dividing.
    if (@spots[mile].skyline() - eye) * distance >= climb * (mile - from).abs() { return false }
  }

  true
}

// Nobody sees through something that's as high as both their eye and the statue's tip.
pub proof fn walls_are_opaque(road: Road, from: Mile, wall: Mile, to: Mile) {
  require is_between(wall, from, to)
  require top_of(road.spots[wall]) >= road.spots[from].ground + eye_height
  require top_of(road.spots[wall]) >= top_of(road.spots[to])

  claim not road.can_see(from, to)
}

// Nobody sees through a billboard: the line from their eye to the tip passes over its top.
pub proof fn billboards_are_opaque(
  road: Road,
  from: Mile,
  site: Mile,
  to: Mile,
  feet: BillboardHeight,
) {
  require road.spots[site].roadside == :billboard(feet) and is_between(site, from, to)
  require road.can_see(from, to)

  claim {
    eye = road.spots[from].ground + eye_height
    top = road.spots[site].ground + feet
    (top - eye) * (to - from).abs() < (top_of(road.spots[to]) - eye) * (site - from).abs()
  }
}

// `after` is `before`, but for the statue at `mile`, which is at least as tall as it was.
pub spec fn is_raised(before: Road, after: Road, mile: Mile) -> Bool {
  before.spots[mile].roadside is :statue(was)
    and after.spots[mile].roadside is :statue(now)
    and now.owner == was.owner
    and now.height >= was.height
    and after.spots[mile].ground == before.spots[mile].ground
    and every other in 0..miles { other == mile or after.spots[other] == before.spots[other] }
}

// If the view from `from` to `to` has changed, the change favors the statue at `mile`.
pub spec fn favors(before: Road, after: Road, mile: Mile, from: Mile, to: Mile) -> Bool {
  is_in_view(after, from, to) == is_in_view(before, from, to)
    or is_in_view(after, from, to) == (to == mile)
}

pub proof fn raising_helps_only_itself(
  before: Road,
  after: Road,
  mile: Mile,
  from: Mile,
  to: Mile,
) {
  require is_raised(before, after, mile)

  claim favors(before, after, mile, from, to)
}

pub fn Road.raise(edit self, mile: Mile, height: Height) {
  require @statue_at(mile) is some(statue) and statue.height <= height

  claim is_raised(old self, self, mile)
  claim @statue_at(mile)?.height == height

  // Raising a statue never shrinks the road that it can be seen from.
  claim every from in 0..miles {
    if is_in_view(old self, from, mile) { is_in_view(self, from, mile) }
  }

  if edit @spots[mile].roadside is :statue(statue) { statue.height = height }
}

// Puts up the statue that a plot comes with.
pub fn Road.open_diner(edit self, plot: Mile, owner: Seat) {
  require @is_free(plot)

  @spots[plot].roadside = :statue(Statue { owner, height: first_height })
}

pub fn Road.put_up(edit self, mile: Mile, height: BillboardHeight) {
  require @is_free(mile)

  @spots[mile].roadside = :billboard(height)
}

// Takes down any billboards on `plots`, and returns their miles.
pub fn Road.clear(edit self, plots: [Mile]) -> List<Mile> {
  claim is_cleared(old self, self, plots, result)

  cleared = plots.filter(plot => @billboard_at(plot) is not none)
  for at, plot in cleared {
    invariant every mile in 0..miles {
      was = (old self).spots[mile]
      @spots[mile] == if cleared[..at].has(mile) { Spot { ground: was.ground } } else { was }
    }

    @spots[plot].roadside = :nothing
  }

  cleared
}

// The billboards on `plots` are gone, `cleared` lists just those, and nothing else has changed.
pub spec fn is_cleared(before: Road, after: Road, plots: [Mile], cleared: [Mile]) -> Bool {
  every mile in 0..miles {
    was = before.spots[mile]
    comes_down = plots.has(mile) and was.roadside is :billboard(_)
    cleared.has(mile) == comes_down
      and after.spots[mile] == if comes_down { Spot { ground: was.ground } } else { was }
  }
}
