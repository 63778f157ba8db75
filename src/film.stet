// Solves the Reynolds equation for the pressure in the film, with the shaft held in one place.
//
// Each cell of land passes on as much oil as it receives. It's either whole, with a pressure to
// find, or broken, at the cavitation pressure and only partly filled (the Jakobsson-Floberg-Olsson
// model). So no oil appears from nowhere, and a film that's badly fed starves as a real one does.
import ./band
import ./grid { Grid, Position, Resolution, Sleeve }

// In pascals above the air's. `unit` is 6 * viscosity * angular speed * (radius / clearance)^2.
pub data Pressures { unit: F64, supply: F64, cavitation: F64 }

// A flow is for both halves of the bearing, in units of angular speed * radius^2 * clearance / 2.
pub type Film {
  pub readonly grid: Grid,
  pub readonly position: Position,
  pub readonly given: Pressures,
  pub readonly pressures: List<F64>,  // for each cell, in pascals
  pub readonly supply_flow: F64,
  pub readonly end_flow: F64,
  states: List<State>,
}

pub spec fn Film.is_never_below(self, floor: F64) -> Bool {
  every pressure in @pressures { pressure >= floor }
}

pub spec fn Film.is_for(self, sleeve: Sleeve, given: Pressures, resolution: Resolution) -> Bool {
  identical(@grid, Grid(sleeve, @position, resolution)) and identical(@given, given)
}

// The search for where the film breaks didn't come to rest.
pub data Unsettled {}

// The unknown of a whole cell is its pressure above cavitation, in units. That of a broken cell is
// the share of its gap that's filled, less 1. So the two meet at 0, and a sign tells them apart.
type State = groove | whole | broken

// Oil crosses from one cell to the next by the difference in their pressures, and the shaft drags
// more across. `to` is none at the bearing's end.
data Link { from: Size, to: Size?, conductance: F64, drag: F64 }

// The pressures that are known, above cavitation and in units.
data Levels { supply: F64, air: F64 }

// `nearby` is a film of the same sleeve and resolution. Starting from where it broke saves rounds.
pub fn solve(
  sleeve: Sleeve,
  position: Position,
  given: Pressures,
  resolution: Resolution,
  nearby: read Film? = none,
) -> Film {
  require 0.0 <= position.eccentricity < 1.0, given.unit > 0.0
  require given.cavitation <= 0.0 <= given.supply

  claim if succeeds {
    every pressure in result.pressures { pressure >= given.cavitation }
  }

  claim if succeeds {
    identical(result.position, position) and result.is_for(sleeve, given, resolution)
  }

  cells = Grid(sleeve, position, resolution)
  links = link_cells(cells, position)
  levels = Levels {
    supply: (given.supply - given.cavitation) / given.unit,
    air: -given.cavitation / given.unit,
  }

  var states = first_states(cells, nearby)
  unknowns = settle_states(cells, position, links, levels, edit states)
  (supply_flow, end_flow) = flows(links, levels, states, unknowns)
  pressures = List.filled_by(states.size, cell => pascals(states[cell], unknowns[cell], given))
  Film { grid: cells, position, given, pressures, supply_flow, end_flow, states }
}

// x is toward the angle 0, and y a quarter turn on.
pub data Force { x: F64, y: F64 }

pub fn Force.toward(angle: F64, size: F64) -> Force {
  Force { x: size * angle.cos(), y: size * angle.sin() }
}

pub fn Force.plus(self, other: Force) -> Force { Force { x: @x + other.x, y: @y + other.y } }

pub fn Force.size(self) -> F64 { @x.hypot(@y) }

pub fn Force.angle(self) -> F64 { @y.atan2(@x) }

// The oil's push on the shaft, in pascals * radius^2.
pub fn Film.force(self) -> Force {
  var x = 0.0, y = 0.0
  for i, sector in @grid.sectors {
    var push = 0.0
    for j, ring in @grid.rings { push += 2.0 * ring.size() * @pressures[@grid.cell(i, j)] }
    x -= push * (sector.end.sin() - sector.start.sin())
    y += push * (sector.end.cos() - sector.start.cos())
  }

  Force { x, y }
}

// The oil's drag on the shaft, in pascals * radius^2 * clearance. As in the handbooks, a broken
// film drags as a whole one would, which errs on the hot side, and a groove is too deep to drag.
pub fn Film.torque(self) -> F64 {
  var shear = 0.0
  for i, sector in @grid.sectors {
    per_length = sector.size() / @position.gap(sector.middle())
    for j, ring in @grid.rings {
      if not @grid.is_groove[@grid.cell(i, j)] { shear += 2.0 * ring.size() * per_length }
    }
  }

  force = @force()
  forward = force.y * @position.angle.cos() - force.x * @position.angle.sin()
  @given.unit * shear / 6.0 + @position.eccentricity * forward / 2.0
}

// A whole cell that has settled is below 0 by no more than rounding.
fn pascals(state: State, unknown: F64, given: Pressures) -> F64 {
  match state {
    :groove => given.supply
    :broken => given.cavitation
    :whole => {
      pressure = given.cavitation + unknown * given.unit
      if pressure > given.cavitation { pressure } else { given.cavitation }
    }
  }
}

// A groove's pressure holds right up to its edge. Its ends count as sealed.
fn link_cells(cells: Grid, position: Position) -> List<Link> {
  var links = List<Link>()
  for i, sector in cells.sectors {
    next = cells.next_sector(i)
    exit_gap = position.gap(sector.end)
    sideways = position.gap(sector.middle()).powi(3) * sector.size()
    for j, ring in cells.rings {
      from = cells.cell(i, j)
      ahead = cells.cell(next, j)
      around = to_edge(cells, from, sector) + to_edge(cells, ahead, cells.sectors[next])
      if around > 0.0 {
        drag = exit_gap * ring.size()
        links.push(Link { from, to: ahead, conductance: drag * exit_gap.powi(2) / around, drag })
      }

      var along = to_edge(cells, from, ring), to: Size? = none
      if j + 1 < cells.rings.size {
        to = from + 1
        along += to_edge(cells, from + 1, cells.rings[j + 1])
      }

      if along > 0.0 {
        links.push(Link { from, to, conductance: sideways / along, drag: 0.0 })
      }
    }
  }

  links
}

fn to_edge(cells: Grid, cell: Int, span: grid.Span) -> F64 {
  if cells.is_groove[cell] { 0.0 } else { span.size() / 2.0 }
}

fn first_states(cells: Grid, nearby: read Film?) -> List<State> {
  var states = cells.is_groove.map(is_groove => if is_groove { State.groove } else { State.whole })
  film = nearby else return states
  for i, sector in cells.sectors {
    before = film.grid.sectors.partition_point(other => other.end < sector.middle())
    for j in 0..cells.rings.size {
      was = film.states[film.grid.cell(before % film.grid.sectors.size, j)]
      edit state = states[cells.cell(i, j)]
      if was is :broken and state is :whole { state = :broken }
    }
  }

  states
}

// Solves for the unknowns, changes the state of each cell whose sign is wrong, and repeats until
// none is. The edge of the broken part moves by at least a cell in a round.
fn settle_states(
  cells: Grid,
  position: Position,
  links: [Link],
  levels: Levels,
  edit states: [State],
) -> List<F64> {
  // A rounding error in a flow shows up in a pressure divided by the gap cubed.
  roundings = cells.sectors.map(sector => {
    1e-12 * levels.supply + 1e-13 / position.gap(sector.end).powi(3)
  })

  throat = cells.sectors.find_min_by(sector => position.gap(sector.end)) else panic("no sectors")
  for _ in 0..cells.sectors.size + cells.rings.size {
    // Whatever oil passes a wider gap fills the narrowest. Saying so rules out a ring that's broken
    // all around, which could hold any amount of oil and would have no one solution.
    for edit state in states[cells.cell(throat, 0)..][..cells.rings.size] {
      if state is :broken { state = :whole }
    }

    unknowns = balance_flows(cells, links, levels, states)
    if not unknowns.all(unknown => unknown.is_finite()) { break }
    var is_settled = true
    for cell, unknown in unknowns {
      edit state = states[cell]
      if state is :whole and unknown < -roundings[cell / cells.rings.size] {
        state = :broken
        is_settled = false
      } else if state is :broken and unknown > 1e-12 * (1.0 + levels.supply) {
        state = :whole
        is_settled = false
      }
    }

    if is_settled { return unknowns }
  }

  fail Unsettled {}
}

// What crosses a link is fixed + by_from * the first cell's unknown + by_to * the second's.
data Crossing { fixed: F64, by_from: F64, by_to: F64 }

inline fn Link.crossing(self, levels: Levels, states: [State]) -> Crossing {
  (pushed, by_from) = match states[@from] {
    :groove => (@conductance * levels.supply, 0.0)
    :whole => (0.0, @conductance)
    :broken => (0.0, @drag)
  }

  (held_back, by_to) = match @to.map(to => states[to]) {
    none => (@conductance * levels.air, 0.0)
    some(:groove) => (@conductance * levels.supply, 0.0)
    some(:whole) => (0.0, -@conductance)
    some(:broken) => (0.0, 0.0)
  }

  Crossing { fixed: @drag + pushed - held_back, by_from, by_to }
}

// Returns the unknowns at which nothing gathers in any cell of land.
fn balance_flows(cells: Grid, links: [Link], levels: Levels, states: [State]) -> List<F64> {
  rows = equation_rows(cells)
  var equations = band.Equations(rows.size, 2 * cells.rings.size)
  for cell, state in states {
    if state is :groove { equations.add(rows[cell], rows[cell], 1.0) }
  }

  for link in links {
    crossing = link.crossing(levels, states)
    from = rows[link.from]
    if states[link.from] is not :groove {
      equations.add(from, from, crossing.by_from)
      if link.to is some(to) { equations.add(from, rows[to], crossing.by_to) }
      equations.add_right(from, -crossing.fixed)
    }

    if link.to is some(to) and states[to] is not :groove {
      equations.add(rows[to], from, -crossing.by_from)
      equations.add(rows[to], rows[to], -crossing.by_to)
      equations.add_right(rows[to], crossing.fixed)
    }
  }

  solution = equations.solve()
  rows.map(row => solution[row])
}

// Takes sectors from each end in turn, so that the last is near the first, which it touches.
fn equation_rows(cells: Grid) -> List<Int> {
  count = cells.sectors.size
  var rows = List<Int>()
  for sector in 0..count {
    place = min(2 * sector, 2 * (count - sector) - 1)
    for ring in 0..cells.rings.size { rows.push(cells.cell(place, ring)) }
  }

  rows
}

// Returns what the grooves give, and what leaves at the ends.
fn flows(links: [Link], levels: Levels, states: [State], unknowns: [F64]) -> (F64, F64) {
  var supplied = 0.0, lost = 0.0
  for link in links {
    crossing = link.crossing(levels, states)
    var flow = crossing.fixed + crossing.by_from * unknowns[link.from]
    if link.to is some(to) {
      flow += crossing.by_to * unknowns[to]
      if states[to] is :groove { supplied -= flow }
    } else {
      lost += flow
    }

    if states[link.from] is :groove { supplied += flow }
  }

  (2.0 * supplied, 2.0 * lost)
}
