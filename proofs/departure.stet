// The rule that a real departure asks for a route. It's a part of prompter, so that it can describe
// the state between one fix and the next.

part of prompter

// Whatever came before, a walker who is clear of the route and its stops for three positions and 30
// seconds has had a new one asked for. `fixes[0]` is the last fix that was sent, and this sends the
// rest.
pub fn walks_away(edit walker: Prompter, fixes: [Fix]) -> Bool {
  spec start = old walker

  claim if succeeds and start.is_left_by(fixes) { result }

  for index in 1..fixes.size {
    invariant if start.is_left_by(fixes) { walker.has_waited(start, fixes, index - 1) }

    if step_away(edit walker, fixes[index - 1], fixes[index]) { return true }
  }

  false
}

// Sends a fix, and returns whether it asked for a route. If it didn't, it has counted toward one.
fn step_away(edit walker: Prompter, last: Fix, fix: Fix) -> Bool {
  spec before = old walker

  claim identical(
    (walker.route, walker.itinerary.circles),
    (before.route, before.itinerary.circles),
  )
  claim if succeeds
      and not before.has_arrived
      and before.filter.can_follow(last)
      and before.is_step_away(last, fix)
      and Point.of(fix.position) is some(point)
      and before.tracker.departure.is_new_position(point) {
    not walker.has_arrived
      and walker.filter.has_taken(fix)
      and walker.filter.now == before.filter.now + Duration.from_ms(fix.time_ms - last.time_ms)
      and (result
        or walker.tracker.departure.has_counted(before.tracker.departure, point, walker.filter.now))
  }

  walker.update(fix).needs_route
}

// The fixes are from a device that's as accurate as it says, and reports at least every 10 seconds.
spec fn Prompter.is_left_by(self, fixes: [Fix]) -> Bool {
  fixes.size >= 4
    and not @has_arrived
    and @filter.has_taken(fixes[0])
    and 0s <= @filter.now <= Duration.from_ms(far_ms)
    and fixes[fixes.size - 1].time_ms - fixes[1].time_ms >= 30_000
    and (Point.of(fixes[1].position) is some(first) and @tracker.departure.is_new_position(first))
    and every index in 1..fixes.size { @is_step_away(fixes[index - 1], fixes[index]) }
}

spec fn Prompter.is_step_away(self, last: Fix, fix: Fix) -> Bool {
  (some(from), some(to)) = (Point.of(last.position), Point.of(fix.position)) else return false
  accuracy = fix.whole_accuracy() else return false
  last.leads_to(fix)
    and from.distance(to) > 0
    and places.is_clear(@route, to, accuracy)
    and every circle in @itinerary.circles { not circle.has(to, 15 + 2 * accuracy) }
}

// Each fix up to `fixes[sent]` has counted, and the deadline that the first one set hasn't moved.
spec fn Prompter.has_waited(self, start: Prompter, fixes: [Fix], sent: Int) -> Bool {
  if not (0 <= sent < fixes.size and fixes.size > 1) { return false }
  if sent == 0 { return identical(self, start) }

  ends = @tracker.departure.deadline() else return false
  (first, time) = (fixes[0].time_ms, fixes[sent].time_ms)
  identical(@route, start.route)
    and identical(@itinerary.circles, start.itinerary.circles)
    and not @has_arrived
    and @filter.has_taken(fixes[sent])
    and -far_ms <= first < fixes[1].time_ms <= time <= far_ms
    and @filter.now == start.filter.now + Duration.from_ms(time - first)
    and identical(@tracker.departure.last_strike(), Point.of(fixes[sent].position))
    and @tracker.departure.far_strikes() >= min(sent, 3)
    and ends <= start.filter.now + Duration.from_ms(fixes[1].time_ms - first) + 30s
    and (@tracker.departure.far_strikes() < 3 or @filter.now < ends)
}
