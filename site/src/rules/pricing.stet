// A lower bound on what any plan costs, which holds whatever prices are put on the columns. Each
// row pays at least the priced cost of its cheapest option, and no price is paid twice.
import ./assignment { Option }

// A plan gives each row one of its own options, and no column to two rows.
pub spec fn is_plan(plan: [Option], rows: [List<Option>], columns: Int) -> Bool {
  follows(plan, rows) and shares_nothing(plan, columns)
}

spec fn follows(plan: [Option], rows: [List<Option>]) -> Bool {
  plan.size == rows.size and every row in 0..plan.size { rows[row].has(plan[row]) }
}

spec fn shares_nothing(plan: [Option], columns: Int) -> Bool {
  every row in 0..plan.size {
    plan[row].column < columns and every other in 0..row { plan[row].column != plan[other].column }
  }
}

pub spec fn total(plan: [Option]) -> Int { plan.sum(option => option.cost) }

pub spec fn bound(rows: [List<Option>], prices: [Size]) -> Int {
  rows.sum(options => cheapest(options, prices)) - prices.sum(price => Int(price))
}

pub fn lower_bound(rows: [List<Option>], prices: [Size]) -> Int {
  claim result == bound(rows, prices)

  rows.sum(options => cheapest(options, prices)) - prices.sum(price => Int(price))
}

// How much the bound rises when a row is held to one of its options.
pub fn surcharge(option: Option, options: [Option], prices: [Size]) -> Int {
  priced(option, prices) - cheapest(options, prices)
}

pub fn affordable(options: [Option], prices: [Size], most: Int) -> List<Option> {
  claim result.all(option => options.has(option))
  claim every option in options {
    result.has(option) or surcharge(option, options, prices) > most
  }

  least = cheapest(options, prices)
  options.filter(option => priced(option, prices) - least <= most)
}

fn price_of(option: Option, prices: [Size]) -> Int { prices.get(option.column) else 0 }

fn priced(option: Option, prices: [Size]) -> Int { option.cost + price_of(option, prices) }

fn cheapest(options: [Option], prices: [Size]) -> Int {
  claim every option in options { result <= priced(option, prices) }

  options.map(option => priced(option, prices)).min() else 0
}

pub proof fn no_plan_beats_the_bound(
  plan: [Option],
  rows: [List<Option>],
  prices: [Size],
  row: Int,
) {
  claim if is_plan(plan, rows, prices.size) and 0 <= row < rows.size {
    total(plan) >= bound(rows, prices) + surcharge(plan[row], rows[row], prices)
  }

  if is_plan(plan, rows, prices.size) and 0 <= row < rows.size {
    no_price_is_paid_twice(plan, prices)
  }
}

proof fn no_price_is_paid_twice(plan: [Option], prices: [Size]) {
  require shares_nothing(plan, prices.size)
  claim plan.sum(option => price_of(option, prices)) <= prices.sum(price => Int(price))

  if plan.size > 0 {
    earlier = plan[..plan.size - 1]
    unpaid = prices.with_item_at(plan[plan.size - 1].column, 0)
    no_price_is_paid_twice(earlier, unpaid)
  }
}
