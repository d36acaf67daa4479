// Two uses of the package: laying cable across a map, and finding the joins for a query.

import steiner { Link }

// Letters are villages. Cable is cheap on open ground (.), dear in the hills (^), and can't cross
// water (~). There's a duct (=) already.
const map = """
  ..A.........^^^^^^^.........B...~~~~~~
  ...........^^^^^^^^^............~~~~~~
  ..........^^^^^^^^^^^...........~~.F~~
  .......==================.......~~..~~
  ..........^^^^^^^^^^^...........~~G.~~
  .C.........^^^^^^^^..........D..~~~~~~
  ............^^^^^...............~~~~~~
  .....................E..........~~~~~~
  """

fn digging_cost(ground: u8) -> Int {
  if ground == '^' { 5 } else { 1 }
}

fn lay_cable() {
  rows = map.lines()
  width = rows[0].size
  var cells = concat(rows.map(row => row.bytes)), links = List<Link<Int>>(), villages = List<Int>()
  for from, ground in cells {
    if ground.is_letter() { villages.push(from) }
    for to in [from + 1, from + width] {
      is_off_map = to >= cells.size or (to == from + 1 and to % width == 0)
      if is_off_map or ground == '~' or cells[to] == '~' { continue }
      cost = max(digging_cost(ground), digging_cost(cells[to]))
      links.push(Link { from, to, cost, is_built: ground == '=' and cells[to] == '=' })
    }
  }

  plan = steiner.connect(cells.size, links, villages)
  if plan is :separate(trees) {
    Console.print("The villages need {trees.size} separate networks.")
  }

  for tree in plan.trees() {
    names = tree.targets.map(village => "{Char(cells[village])}").join(", ")
    promise = if tree.is_exact { "the least possible" } else { "at most twice the least possible" }
    Console.print("Joining {names} costs {tree.cost}, which is {promise}.")
    for node in tree.nodes {
      if not cells[node].is_letter() { cells[node] = '#' }
    }
  }

  for row in cells.chunks(width) { Console.print(row.utf8_lossy()) }
}

fn find_joins() {
  keys: List<Link<Text>> = [
    Link { from: "orders", to: "customers", cost: 1 },
    Link { from: "order_lines", to: "orders", cost: 1 },
    Link { from: "order_lines", to: "products", cost: 1 },
    Link { from: "products", to: "suppliers", cost: 1 },
    Link { from: "reviews", to: "customers", cost: 2 },
    Link { from: "reviews", to: "products", cost: 2 },
  ]

  match steiner.connect_named(keys, ["customers", "suppliers"]) {
    :joined(tree) => Console.print("FROM {tree.nodes.join(" JOIN ")}")
    :separate(_) => Console.print("No keys lead from one of those tables to the other.")
  }
}

fn main() {
  lay_cable()
  Console.print("")
  find_joins()
}
