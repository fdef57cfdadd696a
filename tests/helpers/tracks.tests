// Lays out a walk by hand, with an exact fix each second.

import random
import ./town { Spot, meters_apart }
import /src/fixes { Fix }

// Meters a second.
pub const usual_pace = 1.4

// It starts at the town's center. `spots` has where the walker is at each whole second.
pub data Track {
  spots: List<Spot> = [],
  at: Spot = (0.0, 0.0),
  seconds: F64 = 0.0,
  has_signal: Bool = true,
  // The seconds that have no fix.
  unseen: Set<Int> = Set(),
}

// Goes on in a straight line, at `pace` meters a second.
pub fn Track.to(take self, east: Int, north: Int, pace: F64 = usual_pace) -> Track {
  end = (F64(east), F64(north))
  seconds = meters_apart(@at, end) / pace
  @moved(end, seconds)
}

pub fn Track.rest(take self, seconds: Int) -> Track { @moved(@at, F64(seconds)) }

pub fn Track.lose_signal(take self) -> Track { Track { ..self, has_signal: false } }

pub fn Track.regain_signal(take self) -> Track { Track { ..self, has_signal: true } }

fn Track.moved(take self, end: Spot, seconds: F64) -> Track {
  while F64(@spots.size) < @seconds + seconds {
    if not @has_signal { @unseen.add(@spots.size) }
    done = (F64(@spots.size) - @seconds) / seconds
    @spots.push((@at.0 + (end.0 - @at.0) * done, @at.1 + (end.1 - @at.1) * done))
  }

  Track { ..self, at: end, seconds: @seconds + seconds }
}

pub fn Track.fixes(self, accuracy: Int = 5, period: Int = 1) -> List<Fix> {
  all = List.filled_by(@spots.size.ceil_div(period), index => {
    (east, north) = @spots[index * period]
    Fix {
      time_ms: index * period * 1000,
      position: town.exact_place(east, north),
      accuracy: F64(accuracy),
    }
  })

  all.filter(fix => not @unseen.has(fix.time_ms / 1000))
}

// Returns the fixes of a drifting device, which is beyond its stated accuracy a third of the time.
// Its error takes from 5 to 60 seconds to change.
pub fn Track.drifting_fixes(self, accuracy: Int, edit rng: random.Rng) -> List<Fix> {
  spread = F64(accuracy) / (2.0 * 3.0.ln()).sqrt()
  kept = (-1.0 / F64(rng.between(5, 60))).exp()
  step = spread * (1.0 - kept * kept).sqrt()
  var error = (spread * rng.normal(), spread * rng.normal()), spots = List<Spot>()
  for (east, north) in @spots {
    error = (kept * error.0 + step * rng.normal(), kept * error.1 + step * rng.normal())
    spots.push((east + error.0, north + error.1))
  }

  Track { ..self, spots }.fixes(accuracy)
}
