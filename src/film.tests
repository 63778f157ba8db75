import math { pi, tau }
import ./grid { Groove }
import ./samples { share }

fn Force.minus(self, other: Force) -> Force { Force { x: @x - other.x, y: @y - other.y } }

fn pressure_at(film: Film, angle: F64, ring: Int) -> (F64, F64) {
  sector = film.grid.sectors.find_min_by(each_one => {
    grid.shortest_turn(each_one.middle() - angle).abs()
  }) else panic("there are sectors")

  (film.grid.sectors[sector].middle(), film.pressures[film.grid.cell(sector, ring)])
}

test "a short bearing that can't cavitate has Ocvirk's pressure" {
  position = Position { eccentricity: 0.5, angle: 1.0 }
  given = Pressures { unit: 1.0, supply: 0.0, cavitation: -1.0 }
  film = solve(Sleeve { half_length: 0.02, grooves: [] }, position, given, grid.standard)
  (angle, pressure) = pressure_at(film, each(0.0, 0.5, 1.5, 3.0, 5.0), 0)
  slope = 0.5 * (angle - 1.0).sin()
  expected = -slope / position.gap(angle).powi(3) * 0.02 * 0.02 / 2.0
  expect pressure.is_near(expected, 0.015 * expected.abs())
}

test "a groove all around feeds the flow that the handbook formula gives" {
  eccentricity = each(0.0, 0.5, 0.9)
  ring = Groove { angle: 0.0, half_arc: pi, half_length: 0.1 }
  given = Pressures { unit: 1.0, supply: 50.0, cavitation: 0.0 }
  sleeve = Sleeve { half_length: 0.6, grooves: [ring] }
  film = solve(sleeve, Position { eccentricity, angle: 2.0 }, given, grid.standard)
  expected = 2.0 * tau * (1.0 + 1.5 * eccentricity.powi(2)) * 50.0 / 0.5
  expect film.end_flow.is_near(expected, 0.005 * expected)
}

data AnyGroove { center: u8, arc: u8, length: u8 }

test "no pressure is below cavitation, no oil is lost, and the first guess doesn't matter" (
  first: AnyGroove,
  second: AnyGroove?,
  off_center: u8,
  toward: u8,
  supply: u8,
  suction: u8,
) {
  var grooves = List<Groove>()
  for drawn in [first, second else first] {
    grooves.push(Groove {
      angle: tau * share(drawn.center),
      half_arc: pi * share(drawn.arc),
      half_length: 0.9 * share(drawn.length),
    })
  }

  sleeve = Sleeve { half_length: 1.0, grooves }
  position = Position { eccentricity: 0.999 * share(off_center), angle: tau * share(toward) }
  given = Pressures { unit: 1000.0, supply: F64(supply), cavitation: -F64(suction) }
  very_coarse = Resolution { around: 16, along: 2 }
  film = solve(sleeve, position, given, very_coarse)
  expect film.pressures.all(pressure => pressure >= given.cavitation)
  expect film.supply_flow.is_near(film.end_flow, 1e-6 * (1.0 + film.end_flow.abs()))

  elsewhere = solve(sleeve, Position { eccentricity: 0.7, angle: 1.0 }, given, very_coarse)
  again = solve(sleeve, position, given, very_coarse, elsewhere)
  for cell, pressure in film.pressures {
    expect again.pressures[cell].is_near(pressure, 1e-6 * (given.unit + pressure.abs()))
  }
}

test "the film breaks just past its thinnest point, at the stated pressure" {
  cavitation = each(0.0, -50_000.0)
  groove = Groove { angle: pi, half_arc: 0.2, half_length: 0.8 }
  given = Pressures { unit: 5e6, supply: 1e5, cavitation }
  position = Position { eccentricity: 0.7, angle: 0.0 }
  film = solve(Sleeve { half_length: 1.0, grooves: [groove] }, position, given, grid.standard)
  expect pressure_at(film, 0.1, 0).1 > 1e6
  expect pressure_at(film, 1.0, 0).1 == cavitation
}

test "a centered shaft has Petroff's friction on the lands, and the groove's push" {
  groove = Groove { angle: 1.0, half_arc: 0.25, half_length: 1.0 }
  given = Pressures { unit: 6.0, supply: 0.0, cavitation: 0.0 }
  sleeve = Sleeve { half_length: 1.0, grooves: [groove] }
  centered = Position { eccentricity: 0.0, angle: 0.0 }
  unfed = solve(sleeve, centered, given, grid.standard)
  expect unfed.torque().is_near(2.0 * (tau - 0.5), 1e-9)
  expect unfed.force().size() < 1e-9

  fed = solve(sleeve, centered, Pressures { ..given, supply: 100.0 }, grid.standard)
  expect fed.force().angle().is_near(1.0 - pi, 0.002)
  expect fed.force().size() > 100.0 * 2.0 * 0.5
}

// Raimondi and Boyd's table for a full bearing, which is fed along a line at the widest gap.
// `friction` is f * R / c, and `leak` is the flow from the ends over R * c * N * L.
table Published | slenderness: F64 | off_center: F64 | sommerfeld: F64 | attitude: F64
    | friction: F64 | leak: F64 {
  square_20 | 1.0 | 0.2  | 0.631   | 74.02 | 12.8  | 1.005
  square_40 | 1.0 | 0.4  | 0.264   | 63.10 | 5.79  | 1.983
  square_60 | 1.0 | 0.6  | 0.121   | 50.58 | 3.22  | 2.944
  square_80 | 1.0 | 0.8  | 0.0446  | 36.22 | 1.70  | 3.890
  square_90 | 1.0 | 0.9  | 0.0188  | 26.45 | 1.05  | 4.356
  square_97 | 1.0 | 0.97 | 0.00474 | 15.47 | 0.514 | 4.690
  short_40  | 0.5 | 0.4  | 0.779   | 61.45 | 17.0  | 2.368
  short_60  | 0.5 | 0.6  | 0.319   | 48.14 | 8.10  | 3.541
  short_80  | 0.5 | 0.8  | 0.0923  | 33.31 | 3.26  | 4.728
  short_90  | 0.5 | 0.9  | 0.0313  | 23.66 | 1.60  | 5.343
}

test "load, attitude, friction and flow agree with Raimondi and Boyd" {
  row = each(Published.all)
  line = Groove { angle: pi, half_arc: 0.001, half_length: row.slenderness }
  film = solve(
    Sleeve { half_length: row.slenderness, grooves: [line] },
    Position { eccentricity: row.off_center, angle: 0.0 },
    Pressures { unit: 1.0, supply: 0.0, cavitation: 0.0 },
    grid.standard,
  )

  load = film.force().size()
  sommerfeld = 4.0 * row.slenderness / (6.0 * tau * load)
  expect sommerfeld.is_near(row.sommerfeld, 0.03 * row.sommerfeld)
  expect (180.0 - film.force().angle().to_degrees()).is_near(row.attitude, 1.0)
  expect (film.torque() / load).is_near(row.friction, 0.03 * row.friction)
  expect (film.end_flow * pi / (2.0 * row.slenderness)).is_near(row.leak, 0.03 * row.leak)
}

table Feed   | half_arc: F64 | half_length: F64 {
  hole       | 0.05          | 0.05
  slot       | 0.2           | 0.4
  all_around | pi            | 0.1
}

test "cells of half the size change the force by under 2%, and the flow by under 5%" {
  feed = each(Feed.all)
  groove = Groove { angle: 2.6, half_arc: feed.half_arc, half_length: feed.half_length }
  sleeve = Sleeve { half_length: 0.5, grooves: [groove] }
  position = Position { eccentricity: each(0.6, 0.99), angle: 0.0 }
  given = Pressures { unit: 1.0, supply: 0.1, cavitation: 0.0 }
  usual = solve(sleeve, position, given, grid.standard)
  fine = solve(sleeve, position, given, Resolution { around: 144, along: 16 })
  expect usual.force().minus(fine.force()).size() < 0.02 * fine.force().size()
  expect usual.end_flow.is_near(fine.end_flow, 0.05 * fine.end_flow)
}

test "a film that's given no oil settles, and has no pressure" {
  ring = Groove { angle: 0.0, half_arc: pi, half_length: 0.1 }
  film = solve(
    Sleeve { half_length: 0.65, grooves: [ring] },
    Position { eccentricity: 0.999, angle: 0.05 },
    Pressures { unit: 1.0, supply: 0.0, cavitation: 0.0 },
    grid.standard,
  )

  expect film.force().size() < 1e-4 and film.end_flow.abs() < 1e-9
}

// A slow, plain solver that shares nothing with the real one. It has even cells, and relaxes them
// one at a time. The groove fills the first 4 of 40 sectors and the inner 4 of 8 rings, and the gap
// is thinnest at 4 radians. Returns the force's two parts and the flow from the ends.
fn plain_film(eccentricity: F64, supply: F64, cavitation: F64) -> (F64, F64, F64) {
  dx = tau / 40.0
  dz = 0.1
  var pressure = List.filled(40, [supply; 8]), fill = List.filled(40, [1.0; 8])
  var x = 0.0, y = 0.0, flow = 0.0
  for _ in 0..1500 {
    (x, y, flow) = (0.0, 0.0, 0.0)
    for i in 0..40 {
      entry = 1.0 - eccentricity * (F64(i) * dx - 4.0).cos()
      middle = 1.0 - eccentricity * ((F64(i) + 0.5) * dx - 4.0).cos()
      exit = 1.0 - eccentricity * ((F64(i) + 1.0) * dx - 4.0).cos()
      sideways = middle.powi(3) * dx / dz
      for j in 0..8 {
        if i >= 4 or j >= 4 {
          var total = 0.0, inflow = entry * dz * fill[(i + 39) % 40][j]
          for (k, l, plain) in [
            ((i + 39) % 40, j, entry.powi(3) * dz / dx),
            ((i + 1) % 40, j, exit.powi(3) * dz / dx),
            (i, j - 1, sideways),
            (i, j + 1, sideways),
          ] {
            if l < 0 { continue }
            conductance = if l == 8 or (k < 4 and l < 4) { 2.0 * plain } else { plain }
            total += conductance
            if l < 8 { inflow += conductance * pressure[k][l] }
          }

          pressure[i][j] = max((inflow - exit * dz) / total, cavitation)
          fill[i][j] = (inflow - total * pressure[i][j]) / (exit * dz)
        }

        x -= 2.0 * pressure[i][j] * ((F64(i) + 0.5) * dx).cos() * dx * dz
        y -= 2.0 * pressure[i][j] * ((F64(i) + 0.5) * dx).sin() * dx * dz
      }

      flow += 4.0 * sideways * pressure[i][7]
    }
  }

  (x, y, flow)
}

test "a fed film that breaks below the air's pressure agrees with a plain solver" {
  eccentricity = each(0.3, 0.7)
  given = Pressures { unit: 1.0, supply: each(0.02, 0.2), cavitation: each(0.0, -0.03) }
  groove = Groove { angle: pi / 10.0, half_arc: pi / 10.0, half_length: 0.4 }
  sleeve = Sleeve { half_length: 0.8, grooves: [groove] }
  film = solve(sleeve, Position { eccentricity, angle: 4.0 }, given, grid.standard)
  (x, y, flow) = plain_film(eccentricity, given.supply, given.cavitation)
  expect film.force().minus(Force { x, y }).size() < 0.04 * x.hypot(y)
  expect film.end_flow.is_near(flow, 0.04 * flow)
}
