type Column = Int where 0 <= it <= 3
type Cost = Int where 0 <= it <= 9
type Wishes = List<(Column, Cost)> where it.size <= 4
type Puzzle = List<Wishes> where it.size <= 5

// The first four columns are shared, and then each row has one of its own.
fn rows_of(puzzle: Puzzle) -> List<List<Option>> {
  List.filled_by(puzzle.size, row => {
    puzzle[row].map(((column, cost)) => Option { column, cost })
      + [Option { column: 4 + row, cost: 7 }]
  })
}

fn every_plan(rows: [List<Option>]) -> List<List<Option>> {
  var plans: List<List<Option>> = [[]]
  for options in rows {
    plans = plans.flat_map(plan => {
      options
        .filter(option => not plan.any(it => it.column == option.column))
        .map(it => plan + [it])
    })
  }

  plans
}

fn cost_of(plan: [Option]) -> Int { plan.sum(option => option.cost) }

test "the shortlists hold just what the good plans use" (puzzle: Puzzle, margin: Cost) {
  rows = rows_of(puzzle)
  plans = every_plan(rows)
  least = plans.map(plan => cost_of(plan)).min() else panic("there's always a plan")
  good = plans.filter(plan => cost_of(plan) <= least + margin)
  outcome = shortlists(rows, 4 + rows.size, margin)
  expect cost_of(outcome.plan) == least
  for row, options in rows {
    expect outcome.shortlists[row]
      == options.filter(option => good.any(plan => plan[row] == option))
  }
}

test "a tie that only shows round a ring of three rows is noticed" {
  rows = rows_of([[(0, 0), (1, 1)], [(1, 0), (2, 1)], [(2, 0), (0, 1)]])
  expect shortlists(rows, 7, 3).shortlists.map(list => list.size) == [2, 2, 2]
  expect shortlists(rows, 7, 2).shortlists.map(list => list.size) == [1, 1, 1]
}
