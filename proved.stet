// Rules about several calls in a row. Each function makes the calls, and returns true if the rule
// held. A rule about one call goes on that call, in prompter.stet.

import ./prompter { Prompter, Update, step_away }
import ./src/fixes { Fix, FixFilter }
import ./src/geo { Point }
import ./src/route { Route }

// Whatever came before, two fixes can't undo one that was on the route, wherever they are and
// however long they take.
pub fn strays_after_a_good_fix(edit walker: Prompter, good: Fix, strays: [Fix; 2]) -> Bool {
  claim if succeeds { result }

  walker.update(good).standing is not :on_route or not asks_for_route(edit walker, strays)
}

// Nor can they ask again after a request.
pub fn strays_after_a_request(edit walker: Prompter, fix: Fix, strays: [Fix; 2]) -> Bool {
  claim if succeeds { result }

  not walker.update(fix).needs_route or not asks_for_route(edit walker, strays)
}

// Nor can they throw away a route that has just been given.
pub fn strays_on_a_new_route(edit walker: Prompter, route: Route, strays: [Fix; 2]) -> Bool {
  claim if succeeds { result }

  var first = Prompter.new(route)
  walker.follow(route)
  not asks_for_route(edit first, strays) and not asks_for_route(edit walker, strays)
}

fn asks_for_route(edit walker: Prompter, fixes: [Fix; 2]) -> Bool {
  walker.update(fixes[0]).needs_route or walker.update(fixes[1]).needs_route
}

// Whatever came before, a walker who is clear of the route and its stops for three positions and 30
// seconds has had a new one asked for. `fixes[0]` is the last fix that was sent, and this sends the
// rest.
pub fn walks_away(edit walker: Prompter, fixes: [Fix]) -> Bool {
  spec start = old walker

  claim if succeeds and start.is_left_by(fixes) { result }

  for index in 1..fixes.size {
    invariant if start.is_left_by(fixes) { walker.has_waited(start, fixes, index - 1) }

    if step_away(edit walker, fixes[index - 1], fixes[index]) { return true }
  }

  false
}

// A fix that the one before contradicts brings no direction, arrival or new route, however vague or
// accurate it says it is. It isn't remembered as progress or as a departure either.
pub fn stray_after_a_good_fix(edit walker: Prompter, good: Fix, stray: Fix) -> ProofOnly<Bool> {
  claim if succeeds { result }

  if not (good.time_ms < stray.time_ms and contradicts(good, stray)) { return proof_only(true) }
  if walker.update(good).standing is not :on_route { return proof_only(true) }

  spec spared = walker
  update = walker.update(stray)
  proof_only(is_uneventful(update) and walker.agrees_with(spared))
}

// If the fix after it contradicts it too, which fixes are believed is as if it had never come.
pub fn stray_between_good_fixes(
  edit filter: FixFilter,
  before: Fix,
  stray: Fix,
  after: Fix,
) -> ProofOnly<Bool> {
  claim if succeeds { result }

  is_stray = before.time_ms < stray.time_ms < after.time_ms
    and contradicts(before, stray)
    and contradicts(after, stray)
  if not is_stray { return proof_only(true) }
  if not (filter.believe(before) is some(good) and not good.is_jump) { return proof_only(true) }

  var spared = copy filter
  ignored = filter.believe(stray)
  (got, wanted) = (filter.believe(after), spared.believe(after))
  proof_only(ignored is none and identical(got, wanted) and identical(filter, spared))
}

// A nearer fix brings no direction, arrival, new route or progress either, if it's out by more than
// the good one's accuracy. Being vaguer counts as being out.
pub fn jump_after_a_good_fix(edit walker: Prompter, good: Fix, stray: Fix) -> ProofOnly<Bool> {
  claim if succeeds { result }

  if not jumps(good, stray) { return proof_only(true) }
  if walker.update(good).standing is not :on_route { return proof_only(true) }

  spec spared = walker
  update = walker.update(stray)
  proof_only(is_uneventful(update) and walker.agrees_on_place(spared))
}

// Within a second, two honest fixes can differ by twice their accuracy, a jog and a little more.
fn contradicts(good: Fix, stray: Fix) -> Bool {
  points = if good.time_ms < stray.time_ms { step(good, stray) } else { step(stray, good) }
  (from, to) = points else return false
  whole_accuracy(good) is some(accuracy) and from.distance(to) > 2 * accuracy + 5
}

fn jumps(good: Fix, stray: Fix) -> Bool {
  (from, to) = step(good, stray) else return false
  accuracy = whole_accuracy(good) else return false
  claimed = whole_accuracy(stray) else return true  // It's too vague to use at all.
  from.floor_distance(to) + max(claimed - accuracy, 0) >= accuracy + 6
}

// Returns where two fixes are, if the later one follows within a second.
fn step(earlier: Fix, later: Fix) -> (Point, Point)? {
  if not (0 < i128(later.time_ms) - i128(earlier.time_ms) <= 1000) { return none }
  (try Point.of(earlier.position), try Point.of(later.position))
}

fn whole_accuracy(fix: Fix) -> Int? { fix.accuracy.ceil().to_int(0, 50) }

fn is_uneventful(update: Update) -> Bool {
  update.standing is :unsure
    and not update.needs_route
    and not (update.phrase is some(phrase) and phrase.topic is not :story)
}
