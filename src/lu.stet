// Gaussian elimination with partial pivoting, in the device's arithmetic.
//
// No operation is skipped for a zero, so the cost depends only on the size of the matrix.
import ./costs
import ./float { Float, Format, Overflow }
import ./unit { Unit }

pub type Matrix = List<List<Float>>

// The matrix is singular, or has become so through rounding.
pub data ZeroPivot {}

// `rows` has U on and above the diagonal, and L's multipliers below it. Its row i came from the
// matrix's row order[i].
pub type Factors { rows: Matrix, order: List<Size> }
  claim @rows.size == @order.size

// Of the candidates for a pivot, it takes the largest, or the first of those if several are equal.
pub fn factor(edit unit: Unit, take matrix: Matrix) -> Factors {
  require matrix.all(row => row.size == matrix.size)
  claim unit.has_paid_since(old unit)
  claim before Format.round(_, _, _) { Format.round never failed }
  claim (fails Overflow {}) == (Format.round failed _)
  claim if succeeds {
    unit.spent == old unit.spent + costs.elimination(unit.prices, (old matrix).size)
  }

  spec n = matrix.size
  var rows = matrix, order: List<Size> = List.filled_by(rows.size, i => i)
  for k in 0..rows.size {
    invariant rows.size == n and every row in rows { row.size == n }
    invariant unit.spent + costs.elimination(unit.prices, n - k)
      == old unit.spent + costs.elimination(unit.prices, n)

    offset = rows[k..].find_max_by(row => row[k].magnitude_key()) else panic("row k is there")
    rows.swap(k, k + offset)
    order.swap(k, k + offset)
    if rows[k][k].is_zero() { fail ZeroPivot {} }
    spec start_cost = unit.spent
    spec row_cost = unit.prices.divide + (n - k - 1) * costs.pair(unit.prices)
    for i in k + 1..rows.size {
      invariant unit.spent == start_cost + (i - k - 1) * row_cost

      rows.edit_two(
        i,
        k,
        (edit row, edit pivot_row) => eliminate(edit unit, edit row[k..], pivot_row[k..]),
      )
    }
  }

  Factors { rows, order }
}

// Subtracts the multiple of the pivot's row that clears row[0], and keeps the multiplier there.
fn eliminate(edit unit: Unit, edit row: [Float], pivot_row: [Float]) {
  require row.size == pivot_row.size, row.size > 0
  claim before Format.round(_, _, _) { Format.round never failed }
  claim fails == (Format.round failed _)
  claim unit.has_paid_since(old unit)
  claim if succeeds {
    unit.spent == old unit.spent + unit.prices.divide + (row.size - 1) * costs.pair(unit.prices)
  }

  multiplier = unit.divide(row[0], pivot_row[0])
  row[0] = multiplier
  for j in 1..row.size {
    row[j] = unit.subtract_product(row[j], multiplier, pivot_row[j])
  }
}

pub fn Factors.solve(self, edit unit: Unit, constants: [Float]) -> List<Float> {
  require constants.size == @order.size
  claim unit.has_paid_since(old unit)
  claim if succeeds {
    result.size == constants.size
      and unit.spent == old unit.spent + costs.substitution(unit.prices, constants.size)
  }

  var x = @order.map(i => constants[i])
  spec n = constants.size
  spec term = costs.pair(unit.prices)
  for i, row in @rows {
    invariant 2 * (unit.spent - old unit.spent) == i * (i - 1) * term

    x[i] = unit.subtract_dot(x[i], row[..i], x[..i])
  }

  for i, row in reverse @rows {
    invariant 2 * (unit.spent - old unit.spent)
      == (n * (n - 1) + (n - i) * (n - i - 1)) * term + 2 * (n - i) * unit.prices.divide

    rest = unit.subtract_dot(x[i], row[i + 1..], x[i + 1..])
    x[i] = unit.divide(rest, row[i])
  }

  x
}
