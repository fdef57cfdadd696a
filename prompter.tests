import ./src/town { fix, zigzag }

test "a stray fix further up the route makes no progress" {
  var prompter = Prompter.new(zigzag())
  expect prompter.update(fix(0, 0, 0)).standing == :unsure
  expect prompter.update(fix(1, 0, 2)).standing == :on_route
  expect prompter.update(fix(2, 0, 60)).standing == :unsure
  expect prompter.update(fix(3, 0, 4)).standing == :on_route
  expect prompter.progress() == 4
}
