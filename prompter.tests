import ./src/town { fix, via, zigzag }

test "a stray fix further up the route makes no progress" {
  var prompter = Prompter.new(zigzag())
  expect prompter.update(fix(0, 0, 0)).standing == :unsure
  expect prompter.update(fix(1, 0, 2)).standing == :on_route
  expect prompter.update(fix(2, 0, 60)).standing == :unsure
  expect prompter.update(fix(3, 0, 4)).standing == :on_route
  expect prompter.progress() == 4
}

test "a wrong turn asks for a route once, and the new route is followed" {
  var prompter = Prompter.new(zigzag())
  for second in 0..236 {
    expect not prompter.update(fix(second, 0, second)).needs_route
  }

  expect prompter.update(fix(236, 0, 236)).needs_route
  expect prompter.update(fix(237, 0, 237)) == Update { standing: :off_route, needs_route: false }

  prompter.follow(Route.new([via(0, 236), via(0, 400)], ""))
  expect prompter.update(fix(238, 0, 238)).standing == :on_route
  expect prompter.progress() == 2
}
