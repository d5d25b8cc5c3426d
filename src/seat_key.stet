// Whoever has a seat's key can take the seat over. A key can be compared, but it can't get into a
// message except through `expose`, and main.stet limits who calls that.
pub type SeatKey { text: Text }

pub fn SeatKey.new(take text: Text) -> SeatKey { SeatKey { text } }

pub fn SeatKey.expose(self) -> Text { @text }
