// The part of a game that everyone may see. Whatever is drawn or printed, and whatever a robot
// decides, comes from a Board, which has no secrets in it.
import ./road { Mile, Road, Seat, max_owners }
import ./traffic { Traveler }

pub const min_owners = 2
pub const last_day = 5
pub const starting_cash = 300

pub type Phase = bidding | building | over

pub data Board {
  names: List<Text>,  // by seat
  cash: [Int; max_owners],
  road: Road,
  day: Int,
  phase: Phase,
  plots: List<Mile>,  // the ones in today's auction
  travelers: List<Traveler>,
}

pub fn Board.seats(self) -> List<Seat> { List.filled_by(@names.size, seat => Seat(seat)) }

pub fn Board.is_for_sale(self, mile: Mile) -> Bool {
  @phase is :bidding and @plots.has(mile) and @road.spots[mile].roadside is :nothing
}
