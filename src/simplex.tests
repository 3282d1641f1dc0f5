// Each constraint is its rates and then its most. The values are rounded to whole numbers.
fn solved(edit tableau: Tableau, worths: [Int], constraints: [List<Int>]) -> List<F64> {
  tableau.reset(worths.size)
  for row in constraints {
    tableau.constrain(row[worths.size], variable => F64(row[variable]))
  }

  tableau.maximize(variable => F64(worths[variable]))
  List.filled_by(worths.size, variable => tableau.value_of(variable).round())
}

test "the best corner is found, even where the variable that's worth most has to give way" {
  var tableau = Tableau()
  expect solved(edit tableau, [3, 5], [[1, 0, 4], [0, 2, 12], [3, 2, 18]]) == [2.0, 6.0]
  expect solved(edit tableau, [2, 3], [[1, 2, 10], [1, 1, 8]]) == [6.0, 2.0]
}

test "a variable that's worth less than nothing is only used to make room for another" {
  var tableau = Tableau()
  expect solved(edit tableau, [3, -1], [[1, 0, 5]]) == [5.0, 0.0]
  expect solved(edit tableau, [3, -1], [[1, 0, 5], [1, -1, 2]]) == [5.0, 3.0]
}
