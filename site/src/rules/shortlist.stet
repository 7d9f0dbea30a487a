// Decides which options are still in the running for each row. An option is dropped only on
// evidence that every plan which uses it is clearly worse than the best one that was found.
import ./assignment { Option }
import ./pricing { bound, is_plan, lower_bound, no_plan_beats_the_bound, surcharge, total }

pub data Outcome { plan: List<Option>, shortlists: List<List<Option>> }

// Two plans are as good as each other if their costs are within `margin`. Each row needs a column
// that no other row can take, so that there always is a plan.
pub fn shortlists(rows: [List<Option>], columns: Size, margin: Size) -> Outcome {
  claim is_plan(result.plan, rows, columns) and result.shortlists.size == rows.size
  claim every row in 0..rows.size { result.shortlists[row].all(option => rows[row].has(option)) }

  // Whatever any plan that's as good gives to a row is on that row's shortlist.
  claim every rival: List<Option> {
    if is_plan(rival, rows, columns) and total(rival) <= total(result.plan) + margin {
      every row in 0..rows.size { result.shortlists[row].has(rival[row]) }
    }
  }

  best = assignment.solve(rows, columns) else panic("each row has a column of its own")
  if not checks_out(best.plan, rows, columns) or best.prices.size != columns {
    panic("the solver's answer isn't a plan")
  }

  limit = best.plan.sum(option => option.cost) + margin
  floor = lower_bound(rows, best.prices)
  var lists = List<List<Option>>()
  for row in 0..rows.size {
    lists.push(shortlist(rows, row, best.plan[row], best.prices, floor, limit))
  }

  Outcome { plan: best.plan, shortlists: lists }
}

fn checks_out(plan: [Option], rows: [List<Option>], columns: Size) -> Bool {
  claim if result { is_plan(plan, rows, columns) }

  if plan.size != rows.size { return false }
  var taken = Set<Size>()
  for row, option in plan {
    if option.column >= columns or taken.has(option.column) or not rows[row].has(option) {
      return false
    }

    taken.add(option.column)
  }

  true
}

fn shortlist(
  rows: [List<Option>],
  row: Size,
  pick: Option,
  prices: [Size],
  floor: Int,
  limit: Int,
) -> List<Option> {
  require row < rows.size
  proved require floor == bound(rows, prices)
  claim result.all(option => rows[row].has(option))
  claim every rival: List<Option> {
    if is_plan(rival, rows, prices.size) and total(rival) <= limit { result.has(rival[row]) }
  }

  prove every rival: List<Option> {
    if is_plan(rival, rows, prices.size) {
      total(rival) >= floor + surcharge(rival[row], rows[row], prices)
    }
  } by {
    no_plan_beats_the_bound(rival, rows, prices, row)
  }

  // The best plan's prices rule out most options, without the need to solve again.
  near = rows[row].filter(option => floor + surcharge(option, rows[row], prices) <= limit)
  near.filter(option => option == pick or not is_ruled_out(rows, row, option, prices.size, limit))
}

// Solves again with the row held to one option, to get prices that show what that costs.
fn is_ruled_out(
  rows: [List<Option>],
  row: Size,
  option: Option,
  columns: Size,
  limit: Int,
) -> Bool {
  require row < rows.size
  claim every rival: List<Option> {
    if result and is_plan(rival, rows, columns) and rival[row] == option { total(rival) > limit }
  }

  var held: List<List<Option>> = rows
  held[row] = [option]
  prices = assignment.solve(held, columns)?.prices else return false
  prove every rival: List<Option> {
    if is_plan(rival, rows, prices.size) {
      total(rival) >= bound(rows, prices) + surcharge(rival[row], rows[row], prices)
    }
  } by {
    no_plan_beats_the_bound(rival, rows, prices, row)
  }

  prices.size == columns
    and lower_bound(rows, prices) + surcharge(option, rows[row], prices) > limit
}
