// Devices that are as accurate as they say. For one that isn't, see `Track.drifting_fixes`.

import math { tau }
import random
import ./town { Spot }
import /src/fixes { Fix }

// An error either changes a little from one second to the next, or is anywhere each time.
pub type Noise = exact | smooth | jumping

// A device that's never more than its stated accuracy off. It reports every `period` seconds.
pub data Device {
  accuracy: F64,
  noise: Noise = :smooth,
  period: Period = 1,
  error: Spot = (0.0, 0.0),
}

pub type Period = Int where 1 <= it <= 3

// Lets a second pass, and returns where the device puts a walker who is at `truth`.
pub fn Device.fix(edit self, second: Int, truth: Spot, edit rng: random.Rng) -> Fix {
  @error = match @noise {
    :exact => (0.0, 0.0)
    :smooth => (@nudged(@error.0, edit rng), @nudged(@error.1, edit rng))
    :jumping => {
      (angle, miss) = (rng.float() * tau, @accuracy * rng.float().sqrt())
      (miss * angle.cos(), miss * angle.sin())
    }
  }

  position = town.exact_place(truth.0 + @error.0, truth.1 + @error.1)
  Fix { time_ms: second * 1000, position, accuracy: @accuracy }
}

fn Device.nudged(self, error: F64, edit rng: random.Rng) -> F64 {
  limit = @accuracy * 0.7
  (error + rng.normal() * limit / 4.0).clamp(-limit, limit)
}
