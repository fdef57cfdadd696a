// Rules about several calls in a row. Each function makes the calls, and returns true if the rule
// held.

import ./prompter { Prompter, Update }
import ./src/fixes { Fix }
import ./src/route { Route }

// Whatever came before, two fixes can't undo one that was on the route, wherever they are and
// however long they take.
pub fn strays_after_a_good_fix(edit walker: Prompter, good: Fix, strays: [Fix; 2]) -> Bool {
  claim if succeeds { result }

  walker.update(good).standing is not :on_route or not asks_for_route(edit walker, strays)
}

// Nor can they ask again after a request.
pub fn strays_after_a_request(edit walker: Prompter, fix: Fix, strays: [Fix; 2]) -> Bool {
  claim if succeeds { result }

  not walker.update(fix).needs_route or not asks_for_route(edit walker, strays)
}

// Nor can they throw away a route that has just been given.
pub fn strays_on_a_new_route(edit walker: Prompter, route: Route, strays: [Fix; 2]) -> Bool {
  claim if succeeds { result }

  var first = Prompter.new(route)
  walker.follow(route)
  not asks_for_route(edit first, strays) and not asks_for_route(edit walker, strays)
}

fn asks_for_route(edit walker: Prompter, fixes: [Fix; 2]) -> Bool {
  walker.update(fixes[0]).needs_route or walker.update(fixes[1]).needs_route
}
