// Cuts the unrolled sleeve into cells. Angles are in radians and grow the way that the shaft turns.
// Lengths are in shaft radii. A bearing is the same on both sides of its middle, so the cells cover
// just one half, from the middle to an end.
import math { pi, tau }

// A deep rectangular pocket, full of oil at the supply pressure. Its arc may be the whole circle.
pub data Groove { angle: F64, half_arc: F64, half_length: F64 }

pub data Sleeve { half_length: F64, grooves: List<Groove> }

// How far the shaft is off center, as a share of the radial clearance, and toward which angle.
pub data Position { eccentricity: F64, angle: F64 }

// The gap at an angle, as a share of the radial clearance.
pub fn Position.gap(self, angle: F64) -> F64 { 1.0 - @eccentricity * (angle - @angle).cos() }

// The number of cells each way, before those that the grooves add.
pub data Resolution { around: Size, along: Size } where around >= 8, along >= 2

pub const standard = Resolution { around: 72, along: 8 }

pub data Span { start: F64, end: F64 }

pub fn Span.size(self) -> F64 { @end - @start }

pub fn Span.middle(self) -> F64 { (@start + @end) / 2.0 }

// A cell is where a sector crosses a ring. Cells are numbered a sector at a time.
pub data Grid { sectors: List<Span>, rings: List<Span>, is_groove: List<Bool> }

pub fn Grid.cell(self, sector: Int, ring: Int) -> Int { sector * @rings.size + ring }

pub fn Grid.next_sector(self, sector: Int) -> Int { (sector + 1) % @sectors.size }

// Every edge of a groove is an edge of cells, so a cell is either all groove or all land.
pub fn Grid.new(sleeve: Sleeve, position: Position, resolution: Resolution) -> Grid {
  sectors = cut_sectors(sleeve, position, resolution)
  rings = cut_rings(sleeve, resolution)
  var is_groove = List<Bool>()
  for sector in sectors {
    for ring in rings {
      is_groove.push(sleeve.grooves.any(groove => groove.covers(sector.middle(), ring.middle())))
    }
  }

  Grid { sectors, rings, is_groove }
}

// The same direction, as an angle from -pi to pi.
pub fn shortest_turn(angle: F64) -> F64 { (angle + pi).floor_mod(tau) - pi }

fn Groove.is_all_around(self) -> Bool { @half_arc >= pi }

fn Groove.covers(self, angle: F64, from_middle: F64) -> Bool {
  from_middle < @half_length and shortest_turn(angle - @angle).abs() <= @half_arc
}

// The distances from a groove's edge, outward, at which to cut. The pressure falls steeply around a
// groove's corners, and coarse cells there would miss much of the oil that a small hole feeds.
fn Groove.cuts_near_edge(self, resolution: Resolution) -> [F64; 4] {
  step = min(min(@half_arc, @half_length), 0.25) * 12.0 / F64(resolution.around)
  [-step, 0.0, step, 4.0 * step]
}

// The cuts crowd toward the thinnest film, where the pressure peaks. They slide smoothly as the
// shaft moves, so that the film's force has no steps to trip up the search for a balance.
fn cut_sectors(sleeve: Sleeve, position: Position, resolution: Resolution) -> List<Span> {
  stretch = ((1.0 + position.eccentricity) / (1.0 - position.eccentricity)).pow(0.25)
  pull = (stretch - 1.0) / (stretch + 1.0)
  var cuts = List.filled_by(resolution.around, index => {
    even = tau * F64(index) / F64(resolution.around)
    past = even - position.angle
    even - 2.0 * (pull * past.sin()).atan2(1.0 + pull * past.cos())
  })

  for groove in sleeve.grooves {
    if groove.is_all_around() { continue }
    for offset in groove.cuts_near_edge(resolution) {
      cuts.push(groove.angle - groove.half_arc - offset)
      cuts.push(groove.angle + groove.half_arc + offset)
    }
  }

  ordered = cuts.map(cut => cut.floor_mod(tau)).sorted_by(cut => cut)
  spans_between(ordered, ordered[0], ordered[0] + tau)
}

// The cuts crowd toward the end, where the pressure drops to that of the air.
fn cut_rings(sleeve: Sleeve, resolution: Resolution) -> List<Span> {
  // Beside a groove that goes all around, the pressure both rises and falls across our half, which
  // takes twice the cells.
  all_around = sleeve.grooves.filter(groove => groove.is_all_around())
  moat = all_around.max_by(groove => groove.half_length)?.half_length
  count = if moat is none { resolution.along } else { 2 * resolution.along }
  first = moat else 0.0
  var cuts = List.filled_by(count, index => {
    first + (sleeve.half_length - first) * (pi / 2.0 * F64(index) / F64(count)).sin()
  })

  for groove in sleeve.grooves {
    if groove.is_all_around() or groove.half_length >= sleeve.half_length { continue }
    for offset in groove.cuts_near_edge(resolution) { cuts.push(groove.half_length + offset) }
  }

  spans_between(cuts.sorted_by(cut => cut), 0.0, sleeve.half_length)
}

// Cuts that coincide count once, and those outside the range are left out.
fn spans_between(ordered_cuts: [F64], first: F64, last: F64) -> List<Span> {
  hair = 1e-9 * (last - first)
  var spans = List<Span>(), start = first
  for cut in ordered_cuts {
    if start + hair < cut < last - hair {
      spans.push(Span { start, end: cut })
      start = cut
    }
  }

  spans.push(Span { start, end: last })
  spans
}
