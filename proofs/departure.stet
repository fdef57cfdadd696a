// The steps that prove `walks_away`, in proved.stet. They're a part of prompter, so that they can
// describe the state between one fix and the next.

part of prompter

// Sends a fix, and returns whether it asked for a route. If it didn't, it has counted toward one.
pub fn step_away(edit walker: Prompter, last: Fix, fix: Fix) -> Bool {
  spec before = old walker

  claim identical(
    (walker.route, walker.itinerary.circles),
    (before.route, before.itinerary.circles),
  )
  claim if succeeds
      and not before.has_arrived
      and before.filter.can_follow(last)
      and before.is_step_away(last, fix)
      and Point.of(fix.position) is some(point)
      and before.tracker.departure.is_new_position(point) {
    not walker.has_arrived
      and walker.filter.has_taken(fix)
      and walker.filter.now == before.filter.now + Duration.from_ms(fix.time_ms - last.time_ms)
      and (result
        or walker.tracker.departure.has_counted(before.tracker.departure, point, walker.filter.now))
  }

  walker.update(fix).needs_route
}

// Each fix up to `fixes[sent]` has counted, and the deadline that the first one set hasn't moved.
pub spec fn Prompter.has_waited(self, start: Prompter, fixes: [Fix], sent: Int) -> Bool {
  if not (0 <= sent < fixes.size and fixes.size > 1) { return false }
  if sent == 0 { return identical(self, start) }

  ends = @tracker.departure.deadline() else return false
  (first, time) = (fixes[0].time_ms, fixes[sent].time_ms)
  identical(@route, start.route)
    and identical(@itinerary.circles, start.itinerary.circles)
    and not @has_arrived
    and @filter.has_taken(fixes[sent])
    and -far_ms <= first < fixes[1].time_ms <= time <= far_ms
    and @filter.now == start.filter.now + Duration.from_ms(time - first)
    and identical(@tracker.departure.last_strike(), Point.of(fixes[sent].position))
    and @tracker.departure.far_strikes() >= min(sent, 3)
    and ends <= start.filter.now + Duration.from_ms(fixes[1].time_ms - first) + 30s
    and (@tracker.departure.far_strikes() < 3 or @filter.now < ends)
}
