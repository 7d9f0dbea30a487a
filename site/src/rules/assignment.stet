// Finds the cheapest way to give every row one of its options, with no column given out twice.
// Here a row is a wheel and a column is a tire. Nothing in this file is proved, since
// shortlist.stet checks whatever it relies on.

pub data Option { column: Size, cost: Size }

// A column's price says how much it's in demand. Once prices are added to costs, each row's pick is
// its cheapest option, and that's the evidence that the plan can't be bettered.
pub data Solution { plan: List<Option>, prices: List<Size> }

// One link in a chain of rows, each of which takes the column that the next one held.
data Claimant { row: Size, option: Option, distance: Int, is_free: Bool }

type Market { picks: List<Option>, holders: List<Size?>, prices: List<Size> }

// It's none if the rows can't all have a column.
pub fn solve(rows: [List<Option>], columns: Size) -> Solution? {
  var market = Market {
    picks: [],
    holders: List.filled(columns, none),
    prices: List.filled(columns, 0),
  }

  for row in 0..rows.size {
    var reached = Map<Size, Claimant>()
    last = try market.find_free_column(rows, row, edit reached)
    for column, claimant in reached { market.prices[column] += last.distance - claimant.distance }

    market.pass_along(last, reached)
  }

  Solution { plan: market.picks, prices: market.prices }
}

// Finds the prices for when one row is held to one option. A row that has no choice is left out,
// since nobody else wants its column. Each of the rest may go without, at the cost of `penalty`, so
// that there are prices even when there's no plan.
pub fn prices_holding(
  rows: [List<Option>],
  held: Size,
  option: Option,
  columns: Size,
  penalty: Size,
) -> List<Size> {
  var contested: List<List<Option>> = [[option]]
  for row, options in rows {
    if row == held or options.size == 1 { continue }
    contested.push(options + [Option { column: columns + contested.size, cost: penalty }])
  }

  var prices =
    solve(contested, columns + contested.size)?.prices else panic("any row can go without")
  prices.truncate(columns)
  prices
}

// This is Dijkstra's search for the cheapest chain from a new row to a column that nobody holds.
fn Market.find_free_column(
  self,
  rows: [List<Option>],
  start: Size,
  edit reached: Map<Size, Claimant>,
) -> Claimant? {
  var queue = Heap<Claimant>()
  @bid(rows[start], start, 0, edit queue)
  loop {
    claimant = try queue.pop(is_nearer)
    column = claimant.option.column
    if reached.has(column) { continue }
    reached[column] = claimant
    holder = @holders[column] else return claimant
    @bid(rows[holder], holder, claimant.distance - @priced(@picks[holder]), edit queue)
  }
}

fn Market.bid(self, options: [Option], row: Size, so_far: Int, edit queue: Heap<Claimant>) {
  for option in options {
    is_free = @holders[option.column] is none
    queue.push(Claimant { row, option, distance: so_far + @priced(option), is_free }, is_nearer)
  }
}

fn Market.priced(self, option: Option) -> Int { option.cost + @prices[option.column] }

// In a tie a free column comes first, since that ends the search.
fn is_nearer(a: Claimant, b: Claimant) -> Bool {
  a.distance < b.distance or (a.distance == b.distance and a.is_free and not b.is_free)
}

// Gives each row in the chain its new column, from the last back to the row that had none.
fn Market.pass_along(edit self, last: Claimant, reached: Map<Size, Claimant>) {
  var claimant = last
  loop {
    @holders[claimant.option.column] = claimant.row
    if claimant.row == @picks.size { return @picks.push(claimant.option) }
    given_up = replace(edit @picks[claimant.row], claimant.option)
    claimant = reached.get(given_up.column) else panic("the search came through this column")
  }
}
