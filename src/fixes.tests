import /tests/helpers/town { fix }

// Returns a + for each fix that's believed, a ? if it's a jump, and a - if it isn't believed.
fn verdicts(fixes: [Fix]) -> Text {
  var filter = FixFilter {}, marks = ""
  for next in fixes {
    marks.add(match filter.believe(next) {
      some(reading) => if reading.is_jump { "?" } else { "+" }
      none => "-"
    })
  }

  marks
}

test "a jump is doubted, and the fix after it isn't" {
  expect verdicts([fix(0, 0, 0), fix(1, 0, 1), fix(2, 80, 2), fix(3, 0, 4)]) == "-+-+"
}

test "a second fix bears out a jump" {
  expect verdicts([fix(0, 0, 0), fix(1, 0, 1), fix(2, 80, 2), fix(3, 80, 4)]) == "-+-+"
}

// Returns the verdicts on a walker who stands still, while the fixes are this far east of them.
fn standing_still(errors: [Int], accuracy: Int) -> Text {
  verdicts(List.filled_by(errors.size, second => fix(second, errors[second], 0, accuracy)))
}

test "a stray makes no room for the next, but two in a row are acted on" {
  expect standing_still([0, 0, 12, 0, 12, 0], 10) == "-+?+?+"
  expect standing_still([0, 0, 12, 12, 0, 0], 10) == "-+?+?+"
}

test "a device that always jumps about is acted on, as far as its accuracy goes" {
  expect standing_still([0, 10, -2, 9, -4, 8, 28, 7], 10) == "-?++++?+"
}

test "a device that turns vague is acted on from its second fix" {
  expect verdicts([fix(0, 0, 0), fix(1, 0, 1), fix(2, 0, 2, 40), fix(3, 0, 3, 40)]) == "-+?+"
}

test "the first fix after a silence waits for the next" {
  expect verdicts([fix(0, 0, 0), fix(1, 0, 1), fix(60, 0, 1), fix(61, 0, 2)]) == "-+-+"
}

test "a device that seldom reports is still believed" {
  expect verdicts(List.filled_by(5, step => fix(step * 20, 0, step * 28))) == "--+++"
}

test "so is one that slows down, once it has kept that up" {
  slow = List.filled_by(7, step => fix(21 + step * 20, 0, 29 + step * 28))
  expect verdicts([fix(0, 0, 0), fix(1, 0, 1)] + slow) == "-+-----++"
}

test "after a short gap, a fix that has moved far waits for the next" {
  expect verdicts([fix(0, 0, 0), fix(1, 0, 1), fix(10, 0, 11)]) == "-++"
  expect verdicts([fix(0, 0, 0), fix(1, 0, 1), fix(10, 0, 14), fix(11, 0, 15)]) == "-+?+"
}

test "vague, repeated and overtaken fixes are dropped" {
  expect verdicts([fix(0, 0, 0), fix(1, 0, 1, 51), fix(2, 0, 2, 50)]) == "--?"
  expect verdicts([fix(0, 0, 0), fix(2, 0, 2), fix(2, 0, 2), fix(1, 0, 1), fix(3, 0, 3)]) == "-+--+"
}

test "a fix dated far in the future doesn't silence the rest" {
  fixes = [fix(0, 0, 0), fix(1, 0, 1), fix(9_999_999, 0, 2), fix(3, 0, 3), fix(4, 0, 4)]
  expect verdicts(fixes) == "-+--+"
}

test "an impossible fix is refused" {
  var filter = FixFilter {}
  expect filter.believe(Fix { ..fix(0, 0, 0), time_ms: Int.max_value() }) fails :bad_time
  expect filter.believe(fix(0, 0, 9_000_000)) fails :bad_position
  expect filter.believe(Fix { ..fix(0, 0, 0), accuracy: each(-1.0, 0.0 / 0.0) }) fails :bad_accuracy
}
