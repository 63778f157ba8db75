import ./grid { Groove }
import ./samples { coarse }

const fed = Pressures { unit: 1e6, supply: 1e5, cavitation: 0.0 }

fn grooved_at(angles: [F64]) -> Sleeve {
  Sleeve {
    half_length: 1.0,
    grooves: angles.map(angle => Groove { angle, half_arc: 0.15, half_length: 0.8 }),
  }
}

test "it finds the place from which a load was worked out" {
  sleeve = grooved_at([each(pi, -pi / 2.0)])
  position = Position { eccentricity: each(0.3, 0.5, 0.9, 0.995), angle: 0.7 }
  force = film.solve(sleeve, position, fed, coarse).force()
  rest = find_rest(sleeve, Force { x: -force.x, y: -force.y }, fed, coarse)
  expect rest.outcome == :floats
  expect (1.0 - rest.film.position.eccentricity).is_near(
    1.0 - position.eccentricity,
    1e-3 * (1.0 - position.eccentricity),
  )
  expect grid.shortest_turn(rest.film.position.angle - 0.7).abs() < 1e-3
}

test "a shaft with no load stays centered between two equal grooves, and one groove pushes it off" {
  unloaded = Force { x: 0.0, y: 0.0 }
  between = find_rest(grooved_at([pi / 2.0, -pi / 2.0]), unloaded, fed, coarse)
  expect between.outcome == :floats and between.film.position.eccentricity < 1e-4
  pushed = find_rest(grooved_at([pi]), unloaded, fed, coarse)
  expect pushed.outcome == :floats and pushed.film.position.eccentricity > 0.01
}

test "a film that can't be cavitated puts the shaft at a right angle to the load" {
  given = Pressures { unit: 1.0, supply: 0.0, cavitation: -100.0 }
  sleeve = Sleeve { half_length: 1.0, grooves: [] }
  rest = find_rest(sleeve, Force.toward(1.0, 1.0), given, coarse)
  expect rest.outcome == :floats
  expect rest.film.position.angle.is_near(1.0 + pi / 2.0, 0.01)
}

test "too great a load collapses the film" {
  expect find_rest(grooved_at([pi]), Force.toward(0.0, 1e10), fed, coarse).outcome == :collapses
}

test "of two places that carry a load, it takes the one with the thinner film" {
  sleeve = grooved_at([-pi / 2.0])
  force = film.solve(sleeve, Position { eccentricity: 0.05, angle: 0.7 }, fed, coarse).force()
  load = Force { x: -force.x, y: -force.y }
  rest = find_rest(sleeve, load, fed, coarse)
  expect rest.outcome == :floats and rest.film.position.eccentricity > 0.5
  expect rest.film.force().plus(load).size() < 1e-3 * load.size()
}

test "a load that bears on a groove thins the film, and starves it if that's the only groove" {
  load = Force.toward(0.0, 2e6)
  clear = find_rest(grooved_at([pi]), load, fed, coarse)
  across = find_rest(grooved_at([0.0, pi]), load, fed, coarse)
  expect clear.outcome == :floats and across.outcome == :floats
  expect across.film.position.eccentricity > clear.film.position.eccentricity + 0.05
  expect find_rest(grooved_at([0.0]), load, fed, coarse).outcome == :collapses
}

test "a slow, light shaft between strong grooves is pushed off center, and still found" {
  given = Pressures { unit: 1.0, supply: 3.0, cavitation: 0.0 }
  rest =
    find_rest(grooved_at([1.75, 1.75 + pi]), Force.toward(0.0, each(0.01, 1.0, 8.0)), given, coarse)
  expect rest.outcome == :floats
}

test "a film under a thousandth of the gap never counts as floating" {
  sleeve = grooved_at([each(pi, -pi / 2.0, 1.5)])
  eccentricity = each(0.998_95, 0.999_000_1, 0.999_001, 0.999_01)
  force = film.solve(sleeve, Position { eccentricity, angle: 0.7 }, fed, coarse).force()
  rest = find_rest(sleeve, Force { x: -force.x, y: -force.y }, fed, coarse)
  expect rest.outcome == if eccentricity < 0.999 { Outcome.floats } else { Outcome.collapses }
}

// With fewer sectors the force ripples over a hole, and balances at several places close together.
const fine_around = Resolution { around: 72, along: 2 }

// A slow, plain lift-off. The shaft is let go at the wall, where its load presses it, and creeps
// the way that it's pushed. Returns the eccentricity at which it stops, or none if it keeps
// circling.
fn let_go(sleeve: Sleeve, load: Force, given: Pressures) -> F64? {
  var position = Position { eccentricity: 0.999, angle: load.angle() }
  var step = 0.03, last_push = 0.0
  for _ in 0..5000 {
    if position.eccentricity < 0.2 { return none }
    net = film.solve(sleeve, position, given, fine_around).force().plus(load)
    if net.size() < 1e-3 * load.size() { return position.eccentricity }
    push = net.angle()
    step = if (push - last_push).cos() < 0.8 { step / 2.0 } else { min(1.2 * step, 0.03) }
    last_push = push

    // A thin film is hard to squeeze.
    outward = step * (push - position.angle).cos() * (1.0 - position.eccentricity.powi(2))
    turn = (step * (push - position.angle).sin()).atan2(position.eccentricity + outward)
    position = Position {
      eccentricity: min((position.eccentricity + outward).abs(), 0.999),
      angle: position.angle + turn,
    }
  }

  panic("it stops or gets near the center")
}

table Feed | half_arc: F64 | half_length: F64 {
  hole     | 0.1           | 0.1
  slot     | 0.17          | 0.7
  pocket   | 0.3           | 0.5
}

// The loads lie on both sides of the supply's own push, and on and beside the groove.
test "a shaft is found where a slow, plain lift-off stops" {
  set_time_limit(120s)
  feed = each(Feed.all)
  groove = Groove { angle: pi, half_arc: feed.half_arc, half_length: feed.half_length }
  sleeve = Sleeve { half_length: 1.0, grooves: [groove] }
  given = Pressures { unit: each(1.0, 10.0), supply: 1.0, cavitation: 0.0 }
  push = film.solve(sleeve, Position { eccentricity: 0.0, angle: 0.0 }, given, fine_around).force()
  load = Force.toward(
    pi + feed.half_arc * each(-0.5, 0.2, 0.6, 5.0),
    push.size() * each(0.2, 0.8, 1.2, 4.0),
  )

  rest = find_rest(sleeve, load, given, fine_around)
  expect rest.outcome == :floats
  found = 1.0 - rest.film.position.eccentricity
  match let_go(sleeve, load, given) {
    some(eccentricity) => expect found.is_near(1.0 - eccentricity, 0.05 * found)
    none => expect found > 0.5
  }
}
