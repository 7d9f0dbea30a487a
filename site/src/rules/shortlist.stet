// Decides which options are still in the running for each row. An option is dropped only on
// evidence that every plan which uses it is clearly worse than the best one that was found.
import ./assignment { Detours, Option, Solution }
import ./pricing {
  affordable, bound, is_plan, lower_bound, no_plan_beats_the_bound, surcharge, total,
}

pub data Outcome { plan: List<Option>, shortlists: List<List<Option>> }

// Two plans are as good as each other if their costs are within `margin`. Each row needs a column
// that no other row can take, so that there always is a plan.
pub fn shortlists(rows: [List<Option>], columns: Size, margin: Size) -> Outcome {
  claim is_plan(result.plan, rows, columns) and result.shortlists.size == rows.size
  claim every row in 0..rows.size { result.shortlists[row].all(option => rows[row].has(option)) }

  // Whatever any plan that's as good gives to a row is on that row's shortlist.
  claim every rival: List<Option> {
    if is_plan(rival, rows, columns) and total(rival) <= total(result.plan) + margin {
      every row in 0..rows.size { result.shortlists[row].has(rival[row]) }
    }
  }

  best = assignment.solve(rows, columns) else panic("each row has a column of its own")
  if not checks_out(best.plan, rows, columns) or best.prices.size != columns {
    panic("the solver's answer isn't a plan")
  }

  limit = best.plan.sum(option => option.cost) + margin

  // The first two steps are quick, and leave little for the last, which is exact.
  near = narrow_by_prices(rows, best.prices, limit)
  open = narrow_by_elimination(near, columns, limit)
  Outcome { plan: best.plan, shortlists: narrow_by_detours(open, best, margin, limit) }
}

fn checks_out(plan: [Option], rows: [List<Option>], columns: Size) -> Bool {
  claim if result { is_plan(plan, rows, columns) }

  if plan.size != rows.size { return false }
  var taken = Set<Size>()
  for row, option in plan {
    if option.column >= columns or taken.has(option.column) or not rows[row].has(option) {
      return false
    }

    taken.add(option.column)
  }

  true
}

// Options have only been dropped, and no plan that's within the limit has lost any of its own.
spec fn narrows(fewer: [List<Option>], rows: [List<Option>], columns: Int, limit: Int) -> Bool {
  fewer.size == rows.size
    and (every row in 0..rows.size { fewer[row].all(option => rows[row].has(option)) })
    and every rival: List<Option> {
      if is_plan(rival, rows, columns) and total(rival) <= limit { is_plan(rival, fewer, columns) }
    }
}

fn narrow_by_prices(rows: [List<Option>], prices: [Size], limit: Int) -> List<List<Option>> {
  claim narrows(result, rows, prices.size, limit)

  floor = lower_bound(rows, prices)
  prove every rival: List<Option> {
    every row in 0..rows.size {
      if is_plan(rival, rows, prices.size) {
        total(rival) >= floor + surcharge(rival[row], rows[row], prices)
      }
    }
  } by {
    no_plan_beats_the_bound(rival, rows, prices, row)
  }

  rows.map(options => affordable(options, prices, limit - floor))
}

// A row that's down to one option has that column to itself.
fn narrow_by_elimination(rows: [List<Option>], columns: Size, limit: Int) -> List<List<Option>> {
  claim narrows(result, rows, columns, limit)

  var fewer: List<List<Option>> = rows
  loop {
    next = without_taken_columns(fewer, columns, limit)
    if next == fewer { return fewer }
    fewer = next
  }
}

fn without_taken_columns(rows: [List<Option>], columns: Size, limit: Int) -> List<List<Option>> {
  claim narrows(result, rows, columns, limit)

  var taken = Map<Size, Size>()
  for row, options in rows {
    invariant every column, holder in taken {
      holder < rows.size and rows[holder].size == 1 and rows[holder][0].column == column
    }

    if options.size == 1 { taken[options[0].column] = row }
  }

  List.filled_by(
    rows.size,
    row => rows[row].filter(option => (taken.get(option.column) else row) == row),
  )
}

// Each row gets prices of its own, at which the bound is just what each of its options would cost.
fn narrow_by_detours(
  rows: [List<Option>],
  best: Solution,
  margin: Size,
  limit: Int,
) -> List<List<Option>> {
  claim narrows(result, rows, best.prices.size, limit)

  detours = Detours(rows, best)
  List.filled_by(rows.size, row => {
    if rows[row].size == 1 { return rows[row] }
    prices = detours.prices_leaving(best.plan[row].column, margin + 1)
    within_limit(rows, row, prices, limit)
  })
}

fn within_limit(rows: [List<Option>], row: Size, prices: [Size], limit: Int) -> List<Option> {
  require row < rows.size
  claim result.all(option => rows[row].has(option))
  claim every rival: List<Option> {
    if is_plan(rival, rows, prices.size) and total(rival) <= limit { result.has(rival[row]) }
  }

  prove every rival: List<Option> {
    if is_plan(rival, rows, prices.size) {
      total(rival) >= bound(rows, prices) + surcharge(rival[row], rows[row], prices)
    }
  } by {
    no_plan_beats_the_bound(rival, rows, prices, row)
  }

  affordable(rows[row], prices, limit - lower_bound(rows, prices))
}
