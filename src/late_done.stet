// A `done` that's typed just as the clock runs out was meant for the round that closed, and would
// throw away the next one. So it's refused for three seconds, which are counted in two ways:
// - For each connection that's sent `Time's up.`, by a Mark on its outbox. A busy server may write
//   that line late and read the answer later still, so the game's own time wouldn't do.
// - For the game, from when its clock ran out. That covers someone who rejoins just afterward,
//   whose new connection has no mark.
const late_time = 3s

// How far a connection has got with its latest `Time's up.` The game sets `queued`, and the
// connection's task takes it through the rest in order. Each step leaves a newer `queued` alone,
// since that has its own three seconds to come.
pub type Mark = queued | collected | written(late_until: MonotonicTime) | clear

pub fn is_late(mark: Mark, ran_out_at: MonotonicTime?, now: MonotonicTime) -> Bool {
  mark is not :clear or (ran_out_at is some(closed) and now - closed < late_time)
}

pub fn Mark.note_collected(edit self) {
  if self is :queued { self = :collected }
}

pub fn Mark.note_written(edit self, now: MonotonicTime) {
  if self is :collected { self = :written(now + late_time) }
}

// A busy server can't tell when a line arrived. So a mark doesn't lapse at `late_until`, but is
// cleared once that has passed and none of the connection's lines is left waiting.
pub fn Mark.note_caught_up(edit self) {
  if self is :written(_) { self = :clear }
}
