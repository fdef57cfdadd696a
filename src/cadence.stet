// Learns how often a device reports. A few gaps in its signal don't change that, so they can't make
// room for a stray.

// Any device may take this long between fixes.
const slow_period = 3s

// A device has slowed down after this many longer gaps in a row.
const gaps_needed = 5

type Run { gaps: Size, shortest: Duration }

pub type Cadence { usual: Duration? = none, longer: Run? = none }

pub fn Cadence.new() -> Cadence { Cadence {} }

// Returns the time from one fix to the next, or none until there have been two.
pub fn Cadence.period(self) -> Duration? { max(try @usual, slow_period) }

pub fn Cadence.note(edit self, gap: Duration) {
  var run = @longer else Run { gaps: 0, shortest: gap }
  run = Run { gaps: run.gaps + 1, shortest: min(run.shortest, gap) }
  if @period() is some(period) and gap > period and run.gaps < gaps_needed {
    @longer = run
  } else {
    (@usual, @longer) = (max(run.shortest, slow_period), none)
  }
}
