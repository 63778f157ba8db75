// A system of linear equations in which each unknown is tied only to its near neighbors.

// Row r keeps the columns from r - reach to r + reach, with its diagonal in the middle.
pub type Equations { reach: Size, entries: List<F64>, right: List<F64> }

pub fn Equations.new(size: Size, reach: Size) -> Equations {
  Equations {
    reach,
    entries: List.filled(size * (2 * reach + 1), 0.0),
    right: List.filled(size, 0.0),
  }
}

inline fn Equations.place(self, row: Int, column: Int) -> Int { (2 * row + 1) * @reach + column }

pub inline fn Equations.add(edit self, row: Size, column: Size, amount: F64) {
  require (row - column).abs() <= @reach

  @entries[@place(row, column)] += amount
}

pub inline fn Equations.add_right(edit self, row: Size, amount: F64) { @right[row] += amount }

// Gaussian elimination without pivoting. That's stable when each diagonal entry is as large as the
// rest of its column together, as it is in any balance of flows between cells.
pub simd fn Equations.solve(take self) -> List<F64> {
  size = @right.size
  for pivot in 0..size {
    count = min(@reach, size - 1 - pivot)
    diagonal = @place(pivot, pivot)
    inverse = 1.0 / @entries[diagonal]
    for row in pivot + 1..=pivot + count {
      below = @place(row, pivot)
      if @entries[below] == 0.0 { continue }
      factor = @entries[below] * inverse
      subtract(edit @entries[below + 1..][..count], @entries[..below + 1][diagonal + 1..], factor)
      @right[row] -= factor * @right[pivot]
    }
  }

  for row in reverse 0..size {
    diagonal = @place(row, row)
    var rest = @right[row]
    for step in 1..=min(@reach, size - 1 - row) {
      rest -= @entries[diagonal + step] * @right[row + step]
    }

    @right[row] = rest / @entries[diagonal]
  }

  @right
}

inline fn subtract(edit row: [F64], pivot_row: [F64], factor: F64) {
  require row.size <= pivot_row.size

  for at in 0..row.size { row[at] -= factor * pivot_row[at] }
}
