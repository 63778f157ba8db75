import math { pi, tau }
import ./grid { Groove }

fn pressure_at(film: Film, angle: F64, ring: Int) -> (F64, F64) {
  sector = film.grid.sectors.find_min_by(each_one => {
    grid.shortest_turn(each_one.middle() - angle).abs()
  }) else panic("there are sectors")

  (film.grid.sectors[sector].middle(), film.pressures[film.grid.cell(sector, ring)])
}

test "a short bearing that can't cavitate has Ocvirk's pressure" {
  position = Position { eccentricity: 0.5, angle: 1.0 }
  given = Pressures { unit: 1.0, supply: 0.0, cavitation: -1.0 }
  film = solve(Sleeve { half_length: 0.02, grooves: [] }, position, given, grid.standard)
  (angle, pressure) = pressure_at(film, each(0.0, 0.5, 1.5, 3.0, 5.0), 0)
  slope = 0.5 * (angle - 1.0).sin()
  expected = -slope / position.gap(angle).powi(3) * 0.02 * 0.02 / 2.0
  expect pressure.is_near(expected, 0.015 * expected.abs())
}

test "a groove all around feeds the flow that the handbook formula gives" {
  eccentricity = each(0.0, 0.5, 0.9)
  ring = Groove { angle: 0.0, half_arc: pi, half_length: 0.1 }
  given = Pressures { unit: 1.0, supply: 50.0, cavitation: 0.0 }
  sleeve = Sleeve { half_length: 0.6, grooves: [ring] }
  film = solve(sleeve, Position { eccentricity, angle: 2.0 }, given, grid.standard)
  expected = 2.0 * tau * (1.0 + 1.5 * eccentricity.powi(2)) * 50.0 / 0.5
  expect film.end_flow.is_near(expected, 0.005 * expected)
}

fn share(part: u8) -> F64 { (F64(part) + 1.0) / 256.0 }

data AnyGroove { center: u8, arc: u8, length: u8 }

test "no pressure is below cavitation, no oil is lost, and the first guess doesn't matter" (
  first: AnyGroove,
  second: AnyGroove?,
  off_center: u8,
  toward: u8,
  supply: u8,
  suction: u8,
) {
  var grooves = List<Groove>()
  for drawn in [first, second else first] {
    grooves.push(Groove {
      angle: tau * share(drawn.center),
      half_arc: pi * share(drawn.arc),
      half_length: 0.9 * share(drawn.length),
    })
  }

  sleeve = Sleeve { half_length: 1.0, grooves }
  position = Position { eccentricity: 0.999 * share(off_center), angle: tau * share(toward) }
  given = Pressures { unit: 1000.0, supply: F64(supply), cavitation: -F64(suction) }
  coarse = Resolution { around: 16, along: 2 }
  film = solve(sleeve, position, given, coarse)
  expect film.pressures.all(pressure => pressure >= given.cavitation)
  expect film.supply_flow.is_near(film.end_flow, 1e-6 * (1.0 + film.end_flow.abs()))

  elsewhere = solve(sleeve, Position { eccentricity: 0.7, angle: 1.0 }, given, coarse)
  again = solve(sleeve, position, given, coarse, elsewhere)
  for cell, pressure in film.pressures {
    expect again.pressures[cell].is_near(pressure, 1e-6 * (given.unit + pressure.abs()))
  }
}

test "the film breaks just past its thinnest point, at the stated pressure" {
  cavitation = each(0.0, -50_000.0)
  groove = Groove { angle: pi, half_arc: 0.2, half_length: 0.8 }
  given = Pressures { unit: 5e6, supply: 1e5, cavitation }
  position = Position { eccentricity: 0.7, angle: 0.0 }
  film = solve(Sleeve { half_length: 1.0, grooves: [groove] }, position, given, grid.standard)
  expect pressure_at(film, 0.1, 0).1 > 1e6
  expect pressure_at(film, 1.0, 0).1 == cavitation
}
