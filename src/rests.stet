// A silence that the walker may have spent resting. If they turn up where they were last seen, they
// most likely did, but they may have walked on to a later pass of the route.

import ./fixes { Reading, wobble }
import ./geo { Meters }
import ./places { leeway }
import ./route { Approach }

// One reading may be a stray, so it takes this many in a row to rule out a later pass.
const misses_needed = 2

pub type Rest {
  // The last reading that was acted on before the silence.
  pub readonly lost: Reading,
  // Where they turned up on their own pass, and the farthest that they've been on it since.
  found: Meters? = none,
  pub readonly along: Meters,
  // Whether they're going on along it, with no later pass nearer.
  pub readonly is_going_on: Bool = false,
  // How far along they may be on the last pass that their reading is right on.
  pub readonly last_pass: Meters = 0,
  // The farthest that they'd have been on the next pass that fits, and how often none has.
  later: Meters = 0,
  misses: Size = 0,
  // When their own pass stopped fitting.
  doubted: Duration? = none,
}

pub fn Rest.new(lost: Reading, along: Meters) -> Rest { Rest { lost, along } }

pub fn Rest.is_later(self, spot: Approach) -> Bool { spot.along > @along }

// Whether a spot is on a later pass, and the walker would be farther back than a fix wanders.
pub fn Rest.rules_out(self, spot: Approach, reading: Reading) -> Bool {
  @is_later(spot) and spot.along < @later - leeway(reading.accuracy) - 2 * reading.accuracy
}

// Takes a reading that fits their own pass at `own`. `passes` has all that it fits.
pub fn Rest.note_own_pass(edit self, reading: Reading, own: Approach, passes: [Approach]) {
  found = @found else own.along
  (@found, @along, @doubted) = (found, max(@along, own.along), none)
  @is_going_on =
    own.along - found > reading.accuracy and passes.all(each => own.offset <= each.offset + wobble)
  last = passes.last_where(each => each.offset <= reading.accuracy + wobble)
  @last_pass = last.map(spot => spot.along + reading.accuracy) else 0

  match passes.first_where(each => @is_later(each) and not @rules_out(each, reading)) {
    some(next) => (@later, @misses) = (max(@later, next.along), 0)
    none => @misses = min(@misses + 1, misses_needed)
  }
}

// Takes a reading that only fits a later pass, and returns whether to believe it. That takes more
// such readings, for over `grace`, unless the walker has plainly turned up somewhere else.
pub fn Rest.note_later_pass(edit self, reading: Reading, grace: Duration) -> Bool {
  since = @doubted else reading.time
  (@doubted, @is_going_on) = (since, false)
  has_moved = @found is none and @lost.point.distance(reading.point) > 3 * reading.accuracy
  has_moved or reading.time - since > grace
}

pub fn Rest.is_certain(self) -> Bool { @misses >= misses_needed }
