// Moves the shaft until the film's pressure carries the load.
//
// Near a groove, or under a strong supply, there may be several such places, and some that the
// shaft would slide away from. So the search goes as a shaft does when it starts up: it begins at
// the wall where the load presses it, and follows the path along which the film pushes straight
// back against the load, until that push has eased to match it. That's the thinnest film on the
// path.
import math { pi }
import ./film { Film, Force, Pressures }
import ./grid { Position, Resolution, Sleeve }
import ./roots { Search }

// A film of under a thousandth of the radial clearance is too thin for the cells to follow.
const wall_eccentricity = 0.999

// Long strides are quick. The shorter ones are for a path that bends too sharply for them.
const strides = [0.5, 0.15, 0.04]

// Where the film has little to spare, a stride is cut as short as this. A long one could cross a
// stretch where the film is too weak, and so miss the place where the shaft stops.
const careful_stride = 0.1

// Several times the way across the sleeve. A path that's longer is going in circles.
const longest_path = 25.0

// `collapses` means that the film can't carry the load even at its thinnest.
pub type Outcome = floats | collapses | unbalanced

// The film is the last that was tried, whatever the outcome.
pub data Rest { film: Film, outcome: Outcome }

// The force that may be left over is a thousandth of the load. The other terms matter only for a
// shaft that has next to none.
fn slack(load: Force, given: Pressures) -> F64 {
  1e-3 * load.size() + 1e-4 * given.supply + 1e-8 * given.unit
}

fn carries(solved: Film, load: Force, given: Pressures) -> Bool {
  solved.force().plus(load).size() <= slack(load, given)
}

// This repeats the tolerance on purpose, so that a looser `slack` fails the proof.
pub spec fn is_in_balance(solved: Film, load: Force) -> Bool {
  push = solved.force()
  (push.x + load.x).hypot(push.y + load.y)
    <= 1e-3 * load.x.hypot(load.y) + 1e-4 * solved.given.supply + 1e-8 * solved.given.unit
}

// The load is in pascals * radius^2.
pub fn find_rest(sleeve: Sleeve, load: Force, given: Pressures, resolution: Resolution) -> Rest {
  claim if succeeds and result.outcome is :floats { is_in_balance(result.film, load) }
  claim if succeeds and result.outcome is :floats { result.film.position.eccentricity <= 0.999 }
  claim if succeeds { result.film.is_never_below(given.cavitation) }
  claim if succeeds { result.film.is_for(sleeve, given, resolution) }

  centered = film.solve(sleeve, Position { eccentricity: 0.0, angle: 0.0 }, given, resolution)
  supply_push = centered.force().size()
  var probe = Probe { sleeve, load, given, resolution, supply_push, latest: centered }
  wall = probe.touch_wall()
  if probe.leftover_at(wall).x > 0.0 { return Rest { film: probe.latest, outcome: :collapses } }
  for stride in strides {
    probe.lift_off(wall, stride)
    if not carries(probe.latest, load, given) { continue }

    // The path may bend outward before it leaves the wall.
    is_clear = probe.latest.position.eccentricity <= wall_eccentricity
    return Rest { film: probe.latest, outcome: if is_clear { :floats } else { :collapses } }
  }

  Rest { film: probe.latest, outcome: :unbalanced }
}

// A place of the shaft, with x along the load. Its distance from the origin is the atanh of the
// eccentricity, so that near the wall each stride thins the film by the same factor.
data Point { x: F64, y: F64 }

const center = Point { x: 0.0, y: 0.0 }

fn Point.moved(self, heading: F64, distance: F64) -> Point {
  Point { x: @x + distance * heading.cos(), y: @y + distance * heading.sin() }
}

fn Point.depth(self) -> F64 { @x.hypot(@y) }

// `supply_push` is the size of the film's force on a centered shaft.
type Probe {
  sleeve: Sleeve,
  load: Force,
  given: Pressures,
  resolution: Resolution,
  supply_push: F64,
  latest: Film,
}
  claim @latest.is_never_below(@given.cavitation)
  claim @latest.is_for(@sleeve, @given, @resolution)

// Solves the film there, and returns the net force on the shaft, with x along the load.
fn Probe.leftover_at(edit self, point: Point) -> Force {
  position = Position {
    eccentricity: point.depth().tanh(),
    angle: @load.angle() + point.y.atan2(point.x),
  }

  @latest = film.solve(@sleeve, position, @given, @resolution, @latest)
  @leftover()
}

fn Probe.leftover(self) -> Force {
  net = @latest.force().plus(@load)
  Force.toward(net.angle() - @load.angle(), net.size())
}

// About how large the forces on a shaft at rest are, and never zero.
fn Probe.scale(self) -> F64 { @load.size() + @supply_push + slack(@load, @given) }

// About the angle by which the film's push misses the path's direction. It's positive on the left
// of a shaft that's heading inward.
fn Probe.drift_at(edit self, point: Point) -> F64 {
  net = @leftover_at(point)
  net.y / ((net.x - @load.size()).hypot(net.y) + @supply_push + slack(@load, @given))
}

// Returns where the path meets the wall.
fn Probe.touch_wall(edit self) -> Point {
  var point = center
  _ = Search { low: -pi / 2.0, high: pi / 2.0, tolerance: 0.01 }.run(0.05, 1.0, angle => {
    point = center.moved(angle, wall_eccentricity.atanh())
    -@drift_at(point)
  })

  point
}

// Follows the path from the wall, and ends with the balanced film as the latest if it found one.
fn Probe.lift_off(edit self, wall: Point, longest: F64) {
  var from = wall, heading = (-wall.y).atan2(-wall.x), stride = longest, walked = 0.0
  while walked < longest_path and from.depth() < wall.depth() + longest {
    // Over a groove, a point that's a little off the path can misjudge what the film has to spare.
    turns = Search { low: -0.9 * pi, high: 0.9 * pi, tolerance: 0.001 * stride }
    var next_heading = heading
    _ = turns.run(0.0, stride / max(from.depth(), stride), turn => {
      next_heading = heading + turn
      @drift_at(from.moved(next_heading, stride))
    })

    heading = next_heading
    spare = -@leftover().x / @scale()
    if spare <= 0.0 { return @close_in(from, heading, stride) }
    from = from.moved(heading, stride)
    walked += stride
    stride = min(max(spare, careful_stride), longest)
  }
}

// Searches around the stride during which the film became too weak.
fn Probe.close_in(edit self, from: Point, heading: F64, stride: F64) {
  allowed = slack(@load, @given)
  scale = @scale()
  along = Search { low: -stride, high: 2.0 * stride, tolerance: 0.02 * allowed / scale }
  across = Search { low: -stride, high: stride, tolerance: 0.005 * allowed / scale }
  var aside = 0.0
  _ = along.run(stride / 2.0, 2.0, forward => {
    point = from.moved(heading, forward)
    _ = across.run(aside, 1.0 / (point.depth() + allowed / scale), tried => {
      aside = tried
      @drift_at(point.moved(heading + pi / 2.0, aside))
    })

    @leftover().x / scale
  })
}
