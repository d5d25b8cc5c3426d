// A round's clock, and what the players are told of it.

// A round has no clock until someone is done. Then the others have this long.
pub const turn_time = 2m
pub const warning_time = 20s

pub type Countdown = stopped | running(ends: MonotonicTime, has_warned: Bool)

// Whether it's time to warn, or if that's been done, to close the round.
pub fn Countdown.is_alarm_due(self, now: MonotonicTime) -> Bool {
  :running(ends, has_warned) = self else return false
  now >= if has_warned { ends } else { ends - warning_time }
}

// This drops any part of a second.
pub fn closes_in(left: Duration) -> Text { "This round closes in {left.seconds()} seconds." }

// The alarm always rings a little late, so this rounds up, or it would say 19 seconds and not 20.
pub fn warning(ends: MonotonicTime, now: MonotonicTime) -> Text {
  closes_in(time_left(ends, now).round_up(1s))
}

// For someone who rejoins. This rounds down, so they're never promised time that they don't have.
pub fn reminder(ends: MonotonicTime, now: MonotonicTime) -> Text { closes_in(time_left(ends, now)) }

fn time_left(ends: MonotonicTime, now: MonotonicTime) -> Duration { max(ends - now, 0s) }
