// Lays out a walk by hand, with an exact fix each second.

import ./tours { Spot, meters_apart }
import /src/fixes { Fix }
import /src/route { Route }
import /src/town { turn, via }

// Goes 200 meters up High Street, and then `east` meters along Mill Lane.
pub fn to_the_castle(east: Int = 200) -> Route {
  Route.new(
    [via(0, 0, "High Street"), turn(0, 200, :right, "Mill Lane"), via(east, 200)],
    "the castle",
  )
}

// It starts at the town's center. `spots` has where the walker is at each whole second.
pub data Track { spots: List<Spot> = [], at: Spot = (0.0, 0.0), seconds: F64 = 0.0 }

// Goes on in a straight line, at `pace` meters a second.
pub fn Track.to(take self, east: Int, north: Int, pace: F64 = 1.4) -> Track {
  end = (F64(east), F64(north))
  seconds = meters_apart(@at, end) / pace
  @moved(end, seconds)
}

pub fn Track.rest(take self, seconds: Int) -> Track { @moved(@at, F64(seconds)) }

fn Track.moved(take self, end: Spot, seconds: F64) -> Track {
  while F64(@spots.size) < @seconds + seconds {
    done = (F64(@spots.size) - @seconds) / seconds
    @spots.push((@at.0 + (end.0 - @at.0) * done, @at.1 + (end.1 - @at.1) * done))
  }

  Track { spots: @spots, at: end, seconds: @seconds + seconds }
}

pub fn Track.fixes(self, accuracy: Int = 5, period: Int = 1) -> List<Fix> {
  List.filled_by(@spots.size.ceil_div(period), index => {
    (east, north) = @spots[index * period]
    Fix {
      time_ms: index * period * 1000,
      position: town.exact_place(east, north),
      accuracy: F64(accuracy),
    }
  })
}
