// Readings in a row that disagree with the walker's progress, and when to believe them.

import ./fixes { Reading }
import ./geo { Point }
import ./trails { Trail }

// It takes this many different positions in a row to show that the walker isn't where we expected.
const positions_needed = 3

// They have to last a while too. A walker leaves a route step by step, while a fix that's reflected
// off a building jumps away and may stay there, so a jump gets longer to come back.
pub const patience = 10s
pub const long_patience = 30s

// Going back gets this much longer, since a resting walker's fix can drift that way for a while.
pub const extra_patience = 14s

pub data Streak { ends: Duration, positions: Size = 0, latest: Point? = none }

// Starts the wait at a reading, which isn't counted yet.
pub fn Streak.new(trail: Trail, reading: Reading) -> Streak {
  Streak {
    ends: reading.time + if trail.has_walked_to(reading) { patience } else { long_patience },
  }
}

// A device that has lost its signal may repeat one position, which only counts once.
pub fn Streak.extended(self, reading: Reading) -> Streak {
  if @latest is some(latest) and latest.distance(reading.point) == 0 { return self }
  Streak { ends: @ends, positions: min(@positions + 1, positions_needed), latest: reading.point }
}

pub fn Streak.is_convincing(self, now: Duration) -> Bool {
  @positions >= positions_needed and now >= @ends
}
