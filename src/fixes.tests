import ./town { fix }

// Returns a + for each fix that's believed, and a - for each that isn't.
fn verdicts(fixes: [Fix]) -> Text {
  var filter = FixFilter {}, marks = ""
  for next in fixes {
    marks.add(if filter.believe(next) is none { "-" } else { "+" })
  }

  marks
}

test "a jump is doubted, and the fix after it isn't" {
  expect verdicts([fix(0, 0, 0), fix(1, 0, 1), fix(2, 80, 2), fix(3, 0, 4)]) == "-+-+"
}

test "a second fix bears out a jump" {
  expect verdicts([fix(0, 0, 0), fix(1, 0, 1), fix(2, 80, 2), fix(3, 80, 4)]) == "-+-+"
}

test "the first fix after a silence waits for the next" {
  expect verdicts([fix(0, 0, 0), fix(1, 0, 1), fix(60, 0, 1), fix(61, 0, 2)]) == "-+-+"
}

test "a device that seldom reports is still believed" {
  expect verdicts(List.filled_by(5, step => fix(step * 20, 0, step * 28))) == "--+++"
}

test "vague, repeated and overtaken fixes are dropped" {
  expect verdicts([fix(0, 0, 0), fix(1, 0, 1, 51), fix(2, 0, 2, 50)]) == "--+"
  expect verdicts([fix(0, 0, 0), fix(2, 0, 2), fix(2, 0, 2), fix(1, 0, 1), fix(3, 0, 3)]) == "-+--+"
}

test "a fix dated far in the future doesn't silence the rest" {
  fixes = [fix(0, 0, 0), fix(1, 0, 1), fix(9_999_999, 0, 2), fix(3, 0, 3), fix(4, 0, 4)]
  expect verdicts(fixes) == "-+--+"
}

test "an impossible fix is refused" {
  var filter = FixFilter {}
  expect filter.believe(Fix { ..fix(0, 0, 0), time_ms: Int.max_value() }) fails :bad_time
  expect filter.believe(fix(0, 0, 9_000_000)) fails :bad_position
  expect filter.believe(Fix { ..fix(0, 0, 0), accuracy: each(-1.0, 0.0 / 0.0) }) fails :bad_accuracy
}
