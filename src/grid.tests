import ./samples { share }

test "the cells cover the sleeve, and those marked as groove have the groove's exact area" (
  center: i16,
  arc: u8,
  length: u8,
  off_center: u8,
  toward: i16,
) {
  groove = Groove {
    angle: F64(center).to_radians(),
    half_arc: pi * share(arc),
    half_length: 0.8 * share(length),
  }

  position = Position { eccentricity: 0.999 * share(off_center), angle: F64(toward).to_radians() }
  grid = Grid(Sleeve { half_length: 0.8, grooves: [groove] }, position, standard)
  var area = 0.0, groove_area = 0.0
  for i, sector in grid.sectors {
    for j, ring in grid.rings {
      expect sector.size() > 0.0 and ring.size() > 0.0
      area += sector.size() * ring.size()
      if grid.is_groove[grid.cell(i, j)] { groove_area += sector.size() * ring.size() }
    }
  }

  expect area.is_near(tau * 0.8, 1e-9)
  expect groove_area.is_near(2.0 * groove.half_arc * groove.half_length, 1e-7)
}

test "the narrowest sector is at the thinnest film" {
  position = Position { eccentricity: 0.99, angle: each(0.0, 2.0, -1.0) }
  grid = Grid(Sleeve { half_length: 1.0, grooves: [] }, position, standard)
  narrowest = grid.sectors.min_by(sector => sector.size()) else panic("there are sectors")
  expect shortest_turn(narrowest.middle() - position.angle).abs() < narrowest.size()
  expect narrowest.size() < 1.5.to_radians()
}
