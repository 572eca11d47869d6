// Symmetric systems of linear equations, solved by Cholesky's method.

// Only the cells on and below the diagonal are used.
pub type Matrix { size: Size, cells: List<F64> }

pub fn Matrix.new(size: Size) -> Matrix { Matrix { size, cells: List.filled(size * size, 0.0) } }

pub fn Matrix.add(edit self, row: Int, column: Int, value: F64) {
  @cells[row * @size + column] += value
}

pub fn Matrix.clear(edit self) { @cells.fill(0.0) }

pub type Factored { size: Size, cells: List<F64> }

// Adds `damping` along the diagonal first. Returns none if the equations leave something free.
pub fn Matrix.factor(self, damping: F64) -> Factored? {
  size = @size
  var cells = List.filled(size * size, 0.0), used = List<Int>()
  for row in 0..size {
    start = row * size
    var pivot = @cells[start + row] + damping

    // A point is tied to few others, so most cells are zero, and only the rest are multiplied.
    used.clear()
    for column in 0..row {
      other = column * size
      var rest = @cells[start + column]
      for at in used { rest -= cells[start + at] * cells[other + at] }
      if rest == 0.0 { continue }
      cell = rest / cells[other + column]
      cells[start + column] = cell
      pivot -= cell * cell
      used.push(column)
    }

    if not (pivot > @cells[start + row] * 1e-12) { return none }
    cells[start + row] = pivot.sqrt()
  }

  Factored { size, cells }
}

pub fn Factored.solve(self, take values: List<F64>) -> List<F64> {
  size = @size
  for row in 0..size {
    start = row * size
    var rest = values[row]
    for column in 0..row { rest -= @cells[start + column] * values[column] }
    values[row] = rest / @cells[start + row]
  }

  for row in reverse 0..size {
    start = row * size
    answer = values[row] / @cells[start + row]
    values[row] = answer
    for column in 0..row { values[column] -= @cells[start + column] * answer }
  }

  values
}

test "4x + 2y = 14 and 2x + 10y = 34 are solved, but a system with a free unknown isn't" {
  var matrix = Matrix(2)
  matrix.add(0, 0, 4.0)
  expect matrix.factor(0.0) is none
  matrix.add(1, 0, 2.0)
  matrix.add(1, 1, 10.0)
  expect matrix.factor(0.0)?.solve([14.0, 34.0]) == [2.0, 3.0]
}
