// The part of a game that everyone may see. A Board has no secrets in it, so the overview is drawn
// from one, and a robot decides from one. Orders and the days' records are kept elsewhere.
import ./refusal { Refusal, because }
import ./road { Mile, Road, Seat, Statue, max_owners }
import ./traffic { Traveler }

pub const min_owners = 2
pub const last_day = 5
pub const starting_cash = 300
pub const meal_price = 4

pub type Phase = bidding | building | over

pub data Board {
  names: List<Text>,  // by seat
  cash: [Int; max_owners],
  road: Road,
  day: Int,
  phase: Phase,
  plots: List<Mile>,  // the ones in today's auction
  travelers: List<Traveler>,
}

pub fn Board.seats(self) -> List<Seat> { List.filled_by(@names.size, seat => Seat(seat)) }

pub fn Board.seat_of(self, name: Str) -> Seat fails Refusal {
  @names.find_where(each => each == name) else fail because("nobody in this game has that name.")
}

pub fn Board.is_for_sale(self, mile: Mile) -> Bool {
  @phase is :bidding and @plots.has(mile) and @road.is_free(mile)
}

// The richest owners, who share the win if the game is over.
pub fn Board.leaders(self) -> List<Seat> {
  @seats().filter(seat => @seats().all(rival => @cash[rival] <= @cash[seat]))
}

pub fn Board.refuse_unless_building(self) fails Refusal {
  if @phase is not :building { fail because("building starts after the auction.") }
}

pub fn Board.own_statue(self, seat: Seat, mile: Mile) -> Statue fails Refusal {
  if @road.statue_at(mile) is some(statue) and statue.owner == seat { return statue }
  fail because("you have no statue at mile {mile}.")
}
