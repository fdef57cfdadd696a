import /tests/helpers/town { landmark, point }

// The walker is 30 meters south of a corner at the town's center.
fn chosen(landmarks: [Landmark], others: [Point] = []) -> Text? {
  sites = landmarks.map(each => Site.of(each) else panic("a bad landmark"))
  choose(sites, others + [point(0, 0)], point(0, 0), point(0, -30)).map(site => site.name)
}

test "a landmark has to be at the corner" {
  expect chosen([]) is none
  expect chosen([landmark("the church", 20, 0)]) == "the church"
  expect chosen([landmark("the church", 21, 0)]) is none
}

test "a landmark has to be in sight" {
  expect chosen([landmark("the plaque", 0, 5, 34)]) is none
  expect chosen([landmark("the plaque", 0, 5, 36)]) == "the plaque"
  expect chosen([Landmark { ..landmark("the bakery", 5, 5), facing: 0.0 }]) is none
  expect chosen([Landmark { ..landmark("the bakery", 5, 5), facing: 180.0 }]) == "the bakery"
}

test "the most prominent is chosen, and then the nearest" {
  expect chosen([landmark("the kiosk", 2, 0, 50), landmark("the tower", 15, 0, 400)]) == "the tower"
  expect chosen([landmark("the bank", 15, 0), landmark("the hotel", 5, 0)]) == "the hotel"
}

test "another junction near the landmark rules it out, before the turn or after" {
  side = each(-1, 1)
  expect chosen([landmark("the church", 0, 10 * side)], [point(0, 50 * side)]) is none
  expect chosen([landmark("the church", 0, 10 * side)], [point(0, 51 * side)]) == "the church"
}

test "a lesser landmark stands in for one that could be confused" {
  landmarks = [landmark("the tower", 0, -10, 400), landmark("the kiosk", 0, 10, 50)]
  expect chosen(landmarks, [point(0, -45)]) == "the kiosk"
}

test "a namesake at another junction rules it out" {
  here = landmark("the Café Roma", 5, 0)
  expect chosen([here, landmark("the CAFÉ ROMA", 5, -70)], [point(0, -70)]) is none
  expect chosen([here, landmark("the Café Roma", 5, -300)], [point(0, -300)]) == here.name
}

test "a landmark that makes no sense is refused" {
  good = landmark("the church", 0, 0)
  expect Site.of(Landmark { ..good, name: " " }) is none
  expect Site.of(Landmark { ..good, visible_range: each(-1.0, 0.0 / 0.0) }) is none
  expect Site.of(Landmark { ..good, facing: F64.infinity() }) is none
  expect Site.of(landmark("the moon", 0, 9_000_000)) is none
}
