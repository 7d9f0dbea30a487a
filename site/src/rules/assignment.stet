// Finds the cheapest way to give every row one of its options, with no column given out twice.
// Here a row is a wheel and a column is a tire. Nothing in this file is proved, since
// shortlist.stet checks whatever it relies on.
import graph

pub data Option { column: Size, cost: Size }

// A column's price says how much it's in demand. Once prices are added to costs, each row's pick is
// its cheapest option, and that's the evidence that the plan can't be bettered.
pub data Solution { plan: List<Option>, prices: List<Size> }

// One link in a chain of rows, each of which takes the column that the next one held.
data Claimant { row: Size, option: Option, distance: Int, is_free: Bool }

type Market { picks: List<Option>, holders: List<Size?>, prices: List<Size> }

// It's none if the rows can't all have a column.
pub fn solve(rows: [List<Option>], columns: Size) -> Solution? {
  var market = Market {
    picks: [],
    holders: List.filled(columns, none),
    prices: List.filled(columns, 0),
  }

  for row in 0..rows.size {
    var reached = Map<Size, Claimant>()
    last = try market.find_free_column(rows, row, edit reached)
    for column, claimant in reached { market.prices[column] += last.distance - claimant.distance }

    market.pass_along(last, reached)
  }

  Solution { plan: market.picks, prices: market.prices }
}

// The ways in which a solution could be rearranged. There's a node for each column, and an edge
// says what it costs for one column's holder to move to another. It runs backward, from the column
// that's taken to the one that's left. The last node stands for all the columns that nobody holds.
pub type Detours { network: graph.Network, costs: List<u32>, prices: List<Size> }

pub fn Detours.new(rows: [List<Option>], best: Solution) -> Detours {
  var edges = List<(Int, Int)>(), costs = List<u32>()
  for row, options in rows {
    pick = best.plan[row]
    for option in options {
      edges.push((option.column, pick.column))
      costs.push(
        u32(option.cost + best.prices[option.column] - pick.cost - best.prices[pick.column])
      )
    }
  }

  // A chain of moves may end in a free column, and leave any other one empty at its price.
  nobody = best.prices.size
  held = Set.of(best.plan.map(option => option.column))
  for column, price in best.prices {
    edges.push(if held.has(column) { (column, nobody) } else { (nobody, column) })
    costs.push(u32(price))
  }

  network = graph.Network.from_edges(nobody + 1, edges) else panic("the edges join columns")
  Detours { network, costs, prices: best.prices }
}

// Finds prices that show, for all of one row's options at once, what the others would have to pay
// to make room if it gave up the column that it has. Nothing counts for more than `most`.
pub fn Detours.prices_leaving(self, given_up: Size, most: Size) -> List<Size> {
  paths = @network.shortest_paths([given_up], @costs)
  detours = List.filled_by(@prices.size + 1, node => min(paths.cost(node) else most, most))
  List.filled_by(@prices.size, column => @prices[column] + detours[column] - detours[@prices.size])
}

// This is Dijkstra's search for the cheapest chain from a new row to a column that nobody holds.
fn Market.find_free_column(
  self,
  rows: [List<Option>],
  start: Size,
  edit reached: Map<Size, Claimant>,
) -> Claimant? {
  var queue = Heap<Claimant>()
  @bid(rows[start], start, 0, edit queue)
  loop {
    claimant = try queue.pop(is_nearer)
    column = claimant.option.column
    if reached.has(column) { continue }
    reached[column] = claimant
    holder = @holders[column] else return claimant
    @bid(rows[holder], holder, claimant.distance - @priced(@picks[holder]), edit queue)
  }
}

fn Market.bid(self, options: [Option], row: Size, so_far: Int, edit queue: Heap<Claimant>) {
  for option in options {
    is_free = @holders[option.column] is none
    queue.push(Claimant { row, option, distance: so_far + @priced(option), is_free }, is_nearer)
  }
}

fn Market.priced(self, option: Option) -> Int { option.cost + @prices[option.column] }

// In a tie a free column comes first, since that ends the search.
fn is_nearer(a: Claimant, b: Claimant) -> Bool {
  a.distance < b.distance or (a.distance == b.distance and a.is_free and not b.is_free)
}

// Gives each row in the chain its new column, from the last back to the row that had none.
fn Market.pass_along(edit self, last: Claimant, reached: Map<Size, Claimant>) {
  var claimant = last
  loop {
    @holders[claimant.option.column] = claimant.row
    if claimant.row == @picks.size { return @picks.push(claimant.option) }
    given_up = replace(edit @picks[claimant.row], claimant.option)
    claimant = reached.get(given_up.column) else panic("the search came through this column")
  }
}
