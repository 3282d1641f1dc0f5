// Solves a small linear program by the simplex method. It finds the values of some variables, each
// 0 or more, that are worth the most while keeping to some constraints.

const tolerance = 1e-9

// It has a column for each variable and then one of right-hand sides, and a row for each constraint
// and then one for the objective. One tableau can be reset and used again, to spare allocating.
pub type Tableau {
  cells: List<F64> = [],
  column_variables: List<Int> = [],  // The caller's variables are numbered first, and then slacks.
  row_variables: List<Int> = [],
}

pub fn Tableau.new() -> Tableau { Tableau {} }

// Begins a program that has `count` variables and no constraints.
pub fn Tableau.reset(edit self, count: Size) {
  @cells.clear()
  @row_variables.clear()
  @column_variables.clear()
  for variable in 0..count { @column_variables.push(variable) }
}

fn Tableau.add_row(edit self, right_side: F64, rate: fn(Size) -> F64) {
  for variable in 0..@column_variables.size { @cells.push(rate(variable)) }
  @cells.push(right_side)
}

// Says that the variables, each times its `rate`, come to `most` or less. The method starts with
// them all at 0, so `most` can't be negative.
pub fn Tableau.constrain(edit self, most: Int, rate: fn(Size) -> F64) {
  @add_row(F64(most), rate)
  @row_variables.push(@column_variables.size + @row_variables.size)
}

// Returns the row and column of a pivot that improves the solution, or none if it's the best.
fn Tableau.next_pivot(self) -> (Int, Int)? {
  (count, height) = (@column_variables.size, @row_variables.size)
  width = count + 1
  objective = @cells[height * width..][..count]
  column = try objective.find_min_by(cost => cost)
  if objective[column] > -tolerance { return none }

  var tightest: Int? = none, room = F64.infinity()
  for row in 0..height {
    (rate, left) = (@cells[row * width + column], @cells[row * width + count])
    if rate > tolerance and left < room * rate {
      tightest = row
      room = left / rate
    }
  }

  (try tightest, column)
}

fn Tableau.pivot(edit self, row: Int, column: Int) {
  width = @column_variables.size + 1
  inverse = 1.0 / @cells[row * width + column]
  for at in 0..width { @cells[row * width + at] *= inverse }

  // The pivot's column is written after each loop, since a vector load stalls behind a small store.
  @cells[row * width + column] = inverse

  for other in 0..=@row_variables.size {
    factor = @cells[other * width + column]
    if other == row or factor == 0.0 { continue }
    for at in 0..width {
      @cells[other * width + at] -= factor * @cells[row * width + at]
    }

    @cells[other * width + column] = 0.0 - factor * inverse
  }

  swap(edit @column_variables[column], edit @row_variables[row])
}

// Finds the values that come to the most, each times its `worth`. This comes after the constraints.
pub fn Tableau.maximize(edit self, worth: fn(Size) -> F64) {
  @add_row(0.0, variable => -worth(variable))

  // Ties can make the method circle. Every solution on its way is allowed, so it can just stop.
  for _ in 0..4 * @row_variables.size {
    (row, column) = @next_pivot() else break
    @pivot(row, column)
  }
}

// Returns a variable's value in the solution, as nearly as floats can tell.
pub fn Tableau.value_of(self, variable: Size) -> F64 {
  row = @row_variables.find(variable) else return 0.0
  count = @column_variables.size
  @cells[row * (count + 1) + count]
}
