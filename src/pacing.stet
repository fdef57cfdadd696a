// Judges whether a sentence fits in before the next direction.

import ./geo { Meters }

// A meter at an ordinary walking pace.
pub const time_per_meter = 700ms

// Someone who takes this long over this many meters has stopped to look, and has time to listen.
const linger_time = 10s
const linger_meters = 5

pub type Pacer {
  // How far the walker can go before a direction is due.
  clear_meters: Int = 0,
  // The walker has been at about this progress since this time.
  mark: Meters = 0,
  since: Duration,
}

// Until it's told otherwise, it expects a direction at any moment.
pub fn Pacer.new(now: Duration) -> Pacer { Pacer { since: now } }

pub fn Pacer.note(edit self, progress: Meters, clear_meters: Int, now: Duration) {
  @clear_meters = clear_meters
  if progress - @mark >= linger_meters { (@mark, @since) = (progress, now) }
}

pub fn Pacer.has_room_for(self, speech: Duration, now: Duration) -> Bool {
  speech <= time_per_meter * @clear_meters or now - @since >= linger_time
}
