// Roads and choices for tests.
import ./road { Ground, Height, Mile, Road, Seat, Spot, Statue }

// With so few values, generated choices often clash.
pub type OneOfThree = Int where 0 <= it < 3

pub fn flat_road() -> Road { Road { spots: [Spot { ground: 0 }; road.miles] } }

// A flat road with a one-mile hill at each `(mile, ground)`, and a statue at each
// `(mile, owner, height)`.
pub fn road_with(hills: [(Mile, Ground)], statues: [(Mile, Seat, Height)]) -> Road {
  var built = flat_road()
  for (mile, ground) in hills { built.spots[mile].ground = ground }
  for (mile, owner, height) in statues {
    built.spots[mile].roadside = :statue(Statue { owner, height })
  }

  built
}
