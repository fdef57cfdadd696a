// Chooses the landmark to name at a turn.

import unicode
import ./geo { Point, Position }
import ./places { Place, longest_shortcut }
import ./route { Leg, Route }

pub data Landmark {
  // As it's spoken after "at", such as "the stone fountain".
  name: Text,
  // For a large building, give the part that the walker passes.
  position: Position,
  // From how many meters it can be picked out.
  visible_range: F64,
  // For one that's only seen from the front, such as a shop, the way that it faces, in degrees
  // clockwise from north.
  facing: F64? = none,
}

// A landmark that has been checked.
pub data Site { name: Text, words: List<Text>, point: Point, visible_range: F64, facing: F64? }

pub spec fn Site.stands_for(self, landmark: Landmark) -> Bool {
  @name == landmark.name
    and @words == words_of(landmark.name)
    and identical(some(@point), Point.of(landmark.position))
    and identical((@visible_range, @facing), (landmark.visible_range, landmark.facing))
}

// A landmark is at a corner if it's within this many meters.
const beside = 20

// Any other junction has to be more than twice as far.
const confusable = 40

// A landmark with a like name matters if the walker could meet it after hearing the direction.
const namesake_range = 150

// The route goes through a corner if it comes this near, since a straight line needs no waypoint.
const corner_radius = 2

// Returns none if the landmark makes no sense.
pub fn Site.of(landmark: Landmark) -> Site? {
  claim if result is some(site) { site.stands_for(landmark) }

  if landmark.name.is_blank() or not (landmark.visible_range >= 0.0) { return none }
  if landmark.facing is some(facing) and not facing.is_finite() { return none }

  Site {
    name: landmark.name,
    words: words_of(landmark.name),
    point: try Point.of(landmark.position),
    visible_range: landmark.visible_range,
    facing: landmark.facing,
  }
}

// Returns the words that tell a name from others.
fn words_of(name: Str) -> List<Text> {
  parts = unicode.split_where(
    name,
    each => each.is_space() or each is ',' | '-' | '\u{2010}' | '\u{2011}',
  )
  parts.map(part => unicode.name_key(part)).filter(word => not word.is_empty() and word != "the")
}

// Every word of one name is a word of the other.
spec fn are_alike(one: Site, other: Site) -> Bool {
  every word in one.words { other.words.has(word) }
    or every word in other.words { one.words.has(word) }
}

// The only junction within 40 meters of the spot, if there's any, is `corner`.
spec fn can_only_mean(spot: Point, junctions: [Point], corner: Point) -> Bool {
  every junction in junctions {
    if spot.distance(junction) <= 40 { junction.distance(corner) == 0 }
  }
}

spec fn is_safe_to_name(site: Site, sites: [Site], junctions: [Point], corner: Point) -> Bool {
  site.point.distance(corner) <= 20
    and can_only_mean(site.point, junctions, corner)
    and every other in sites {
      if are_alike(other, site) and other.point.distance(corner) <= 150 {
        can_only_mean(other.point, junctions, corner)
      }
    }
}

// Returns the landmark to name at a leg's turn. A walker who still has to go straight through that
// corner gets none, since they'd turn at it then.
pub fn at_turn(route: Route, leg: Leg, place: Place) -> Site? {
  if may_precede_loop(route, leg, place) { return none }
  choose(route.sites, route.junctions, leg.start, place.point)
}

// Whether the walker may still have to go through a leg's corner, before the route comes back to
// turn there. On a tight loop, a fix from before the corner can be put on the far side.
pub fn may_precede_loop(route: Route, leg: Leg, place: Place) -> Bool {
  from = place.along - longest_shortcut
  passes = route.approaches(leg.start, from, leg.at - 2 * corner_radius)
  through = passes.last_where(pass => pass.offset <= corner_radius) else return false
  place.along - place.accuracy <= through.along
    or place.point.distance(leg.start) <= place.accuracy
    or route.approaches(place.point, from, through.along).any(spot => spot.offset <= place.accuracy)
}

// Returns the most prominent landmark that marks the corner, and that the walker can see.
pub fn choose(sites: [Site], junctions: [Point], corner: Point, walker: Point) -> Site? {
  claim if result is some(site) {
    is_safe_to_name(site, sites, junctions, corner) and site.is_visible_from(walker)
  }

  claim if result is some(site) {
    sites.any(each => identical(each, site))
      and not (site.point.exact_distance(walker) > site.visible_range)
  }

  claim if result is none {
    every site in sites {
      not (is_safe_to_name(site, sites, junctions, corner) and site.is_visible_from(walker))
    }
  }

  usable = sites.filter(site => {
    site.point.distance(corner) <= beside
      and site.is_visible_from(walker)
      and not is_confusable(site, sites, junctions, corner)
  })

  usable.max_by(site => (site.visible_range, -site.point.distance(corner)))
}

fn Site.is_visible_from(self, walker: Point) -> Bool {
  if @point.exact_distance(walker) > @visible_range { return false }
  facing = @facing else return true
  (@point.bearing(walker) - facing).to_radians().cos() > 0.0
}

fn Site.has_words_of(self, other: Site) -> Bool { other.words.all(word => @words.has(word)) }

// Returns whether "at the …" could also mean a junction other than `corner`.
fn is_confusable(site: Site, sites: [Site], junctions: [Point], corner: Point) -> Bool {
  sites.any(other => {
    other.point.distance(corner) <= namesake_range
      and (other.has_words_of(site) or site.has_words_of(other))
      and junctions.any(
        junction => junction.distance(corner) > 0 and other.point.distance(junction) <= confusable
      )
  })
}
