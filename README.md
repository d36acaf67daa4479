# steiner
This Stet package builds a low-cost tree that joins chosen nodes of a graph, called *targets*, through any other nodes that help. That's the Steiner tree problem, which comes up in laying cable and in finding the joins between database tables. The tree is the best possible for a few targets, and never costs more than twice the best for many.

## Joining your targets
In your project, run `stet add PATH_TO_THIS_FOLDER local/steiner`. Then save this as src/main.stet, and run it with `stet run`.

```stet
import local/steiner { Link }

fn main() {
  links: List<Link<Int>> = [
    Link { from: 0, to: 1, cost: 5 },
    Link { from: 1, to: 2, cost: 5 },
    Link { from: 0, to: 3, cost: 3 },
    Link { from: 1, to: 3, cost: 3 },
    Link { from: 2, to: 3, cost: 8, is_built: true },  // It's there already, so it's free.
  ]

  // The nodes are 0, 1, 2 and 3, and the first three have to be joined.
  match steiner.connect(4, links, [0, 1, 2]) {
    :joined(tree) => Console.print("links {tree.links} cost {tree.cost}, exact: {tree.is_exact}")
    :separate(trees) => Console.print("these can't be joined: {trees.map(tree => tree.targets)}")
  }
}
```

It prints `links [2, 4, 3] cost 6, exact: true`. For a longer example, run `stet run demo/main.stet` in this folder. It lays cable across a map, and finds the joins for a query.

Links go both ways. Their costs are whole numbers, so give a length in a small enough unit. A built link's cost is ignored.

The answer is `:joined` if one tree has all the targets. Otherwise it's `:separate`, with a tree for each *group* of targets that can be joined. Either way, its `trees()` method gives you a list.

A `Tree` has its `targets`, its `nodes`, its `links` as positions in your list, and its `cost`. Each `links[i]` joins `nodes[i + 1]` to an earlier node, so you can lay the links or write the joins in that order. `is_exact` says that the tree is known to be the best. If it's false, the tree may still happen to be.

| Call | What it does |
|-|-|
| `connect(node_count, links, targets, options)` | It joins the targets, in a graph whose nodes are numbered from 0. |
| `choose(node_count, links, targets, sites, options)` | It also joins the optional sites that are worth it. |
| `connect_named(links, targets, options)`, `choose_named(links, targets, sites, options)` | They do the same for nodes that are your own names or ids, such as `Text`. |

## Optional sites
A site is a node and its worth, in the same unit as the costs. Several may share a node, and their worths then add up. `choose` picks the sites and the tree together. It aims for the least *total*, which is the tree's cost plus the worth of the sites that it leaves out.

```stet
import local/steiner { Link, Site }

fn main() {
  links: List<Link<Text>> = [
    Link { from: "exchange", to: "junction", cost: 10 },
    Link { from: "junction", to: "ash", cost: 2 },
    Link { from: "junction", to: "birch", cost: 2 },
    Link { from: "exchange", to: "cedar", cost: 9 },
  ]

  // Neither of the first two pays alone, but they can share a trench.
  sites: List<Site<Text>> = [
    Site { node: "ash", worth: 8 },
    Site { node: "birch", worth: 8 },
    Site { node: "cedar", worth: 5 },
    Site { node: "island", worth: 50 },
  ]

  choice = steiner.choose_named(links, ["exchange"], sites)
  for one in choice.trees() {
    Console.print("serve {one.served} for {one.tree.cost}, leave {one.left_out}, total {one.total}")
  }

  Console.print("out of reach: {choice.out_of_reach}")
}
```

It prints `serve [0, 1] for 14, leave [2], total 19`, and then `out of reach: [3]`. Each group has a `SiteTree`, whose `served` and `left_out` are positions in your list of sites.

The choice's `plan` is `:joined` or `:separate`, just as it would be with no sites. A site is *out of reach* if no links could join it to a target, like a named one that no link or target mentions. It then counts in no total.

## Promised links
In any call, mark a link with `is_promised: true` if it has to be used, even where it isn't the cheapest way. The rest of the tree is chosen to suit.

```stet
import local/steiner { Link }

fn main() {
  keys: List<Link<Text>> = [
    Link { from: "orders", to: "addresses", cost: 1 },  // The billing key.
    Link { from: "orders", to: "addresses", cost: 3, is_promised: true },  // The delivery key.
    Link { from: "customers", to: "orders", cost: 1 },
  ]

  for tree in steiner.connect_named(keys, ["customers"]).trees() {
    Console.print("join {tree.targets.join(", ")} by {tree.links} for {tree.cost}")
  }
}
```

It prints `join customers, orders, addresses by [2, 1] for 4`.

Everywhere on this page, a promised link's ends count as targets. It's as if you had given them after your own, in the order of your links, with each `from` before its `to`. So a promised link that can't be joined to your targets is in a group of its own. A tree is only ever compared with others that have its group's targets and promised links.

## What's refused
A call fails with a `Problem` for any of these. A link or a site is named by its position.

| Problem | Cause |
|-|-|
| `:too_many_nodes` | There are more than 2^32 nodes. |
| `:unknown_target(node)`, `:link_to_unknown_node(link)`, `:unknown_site(site)` | A node's number is outside the graph. |
| `:negative_cost(link)`, `:negative_worth(site)` | A link that isn't built, or a site, is below zero. |
| `:costs_too_large` | The links that aren't built cost more than 10^18 in all. |
| `:worths_too_large` | The worths, even those out of reach, take that sum past 10^18. |
| `:promised_loop(link)` | This link closes a loop of promised links, which no tree could have. One from a node to itself is a loop, and so are two between the same nodes. |

## What's proved, checked and tested
These rules cover all four calls, whatever your [budgets](#budgets-and-speed). checks/rules.stet and checks/site_rules.stet have the exact words of those that are proved or checked.

The proofs are about the answer or the `Problem` that you get if a call finishes. For named nodes, they cover names that are `Text`, `Int` or `(Int, Int)`. Other types run the same code.

### Proved
- A call is refused if its input has one of the problems above, and never otherwise. Your input does have the `Problem` that's reported, at the place that it names.
- Each target is listed once, in one group, however often you gave it. No group has a target that you didn't ask for.
- Groups, and the targets in each, are in the order that you first gave them. A tree's nodes begin with its first target.
- Two targets are in different groups only if no links could join them.
- A tree is marked exact if its targets, and any sites that it serves or leaves out, are on five nodes or fewer.
- Each site is in exactly one list, and each list is in ascending order. A served site's node is in its tree, and a left-out site's isn't.
- A site that links could join to a group is served or left out by that group. So one that's called out of reach really is.
- The total is added up correctly.

### Checked on every call
The code that builds a tree isn't proved. Its answer is checked, and the call panics if a check fails. These are proved of any answer that passes:
- Each tree is made of your links, is connected, has no loop, is in the order for laying, and has all of its group's targets and promised links.
- The cost is the sum of the tree's links, each counted once, with the built ones free.
- Without sites, each leaf is a target.
- With sites, every branch pays. If a link has no target beyond it, the sites beyond it are worth more than it and the links beyond it cost. So a branch that only breaks even is left out, and each leaf is a target or a served site.
- The cost, or with sites the total, is at most twice the least. If the tree is marked exact, it is the least.

### Only tested
- A valid input gets an answer, and not a panic or an endless loop. Just two steps are proved not to panic, given enough memory: checking your nodes and costs, and splitting the graph into groups.
- A site that no links could reach is called out of reach, and not left out. The rules above for totals and for five nodes count every left-out site, so they rely on this.
- No left-out node has sites that are worth more than its cheapest path to the tree.
- A group whose links make no loop is marked exact, and takes time that's roughly in step with its size.
- A group whose sites are all on targets or worth nothing gets the tree that it would with no sites. So an empty list of sites gives `connect`'s trees.
- A group's answer depends only on your options, and on the links, targets and sites that could be joined to it, in the order that you gave them. Other groups only shift its positions, and it makes no difference how the nodes are numbered or named.
- `:promised_loop` names the first link to close a loop, and is reported before a site's problem.
- Budgets, time and memory are as the next section says. Of that, it's only proved that the solvers are given no more nodes than your links and targets could mention.

## Budgets and speed
`options` can be left out. It has two budgets, which you can set as in `steiner.Options { exact_steps: 0 }`.
- A group of more than five targets and sites is solved exactly if that fits in `exact_steps`. The default covers about 16 targets and sites among 100 nodes, or 11 among 10,000. That takes about a second, or up to 7 or so on a large, tangled graph. Each further target takes two to three times as much.
- A tree that isn't exact has its paths swapped for cheaper ones, for up to `swap_rounds` rounds. The default is 20.

Time and memory go by your links and targets, so node numbers can be scattered 32-bit ids. These times depend on the machine.

| Graph | Time | Memory |
|-|-|-|
| A grid of 90,000 nodes, with 1,000 promised links | Under half a second | |
| That grid with 10,000 sites, with promised links or without | About a second | |
| A street of 45,000 homes that each pay only once the one before is joined, with loops or without | Under a second | |
| A grid of a million nodes and two million links, with 5 targets | 1 to 3 seconds | Under 500 MB |
| That grid with 10,000 targets | 8 to 23 seconds | Under 500 MB |
| That grid with 100,000 sites | About 25 seconds | 700 MB |

### Known limits
- Each group gets the whole of both budgets, and a call has no limit of its own. So many small groups that have loops can take far longer than one large one. 100 groups, each of 20 targets among 100 nodes, took 28 seconds. With `exact_steps: 0` they took 0.02, and cost 0.3% more.
- A graph isn't simplified when there are sites to choose among. So a group that's only exact because it simplifies well may not be once it has a site.
- With sites, a larger `exact_steps` can give a slightly higher total, if neither answer is exact.
- No shape of graph is known to take time or memory in the square of its size. But adding the sites that are worth their paths has no good bound, since each new path can send its search over the same ground again.

## For the next programmer
### How a group is solved
Each group is first solved for its targets alone, in solver/solve.stet.
1. The graph is simplified. That drops dead ends and nodes that are too far away to help, merges chains and free links, and takes the links that a best tree has to have. If there's no loop, nothing is left to do.
2. If five targets or fewer are left, or the budget allows, Dreyfus and Wagner's method finds the best tree.
3. Otherwise Mehlhorn's method joins nearby targets, and then paths are swapped.

If sites could make a difference, solver/solve_sites.stet then picks one of three methods.
1. With no loop, it cuts off the branches that don't pay.
2. With five nodes or fewer to join, or within the budget, it uses a form of Dreyfus and Wagner's method.
3. Otherwise it grows a tree by Goemans and Williamson's method, prunes it, swaps its paths and adds any site that's worth its path. If it does better to add such sites to the targets' own tree, you get that.

The solvers treat a promised link as a free one between two targets. It's then swapped into their tree, and its cost is added back.

### Where the proofs are
solver/ proposes trees, and checks/ has the rules and the code that checks a tree against them. The checks import only data types from solver/. common/lookups.stet says what code both run, and why that's safe.

| Rule | Files |
|-|-|
| A tree's shape and cost | checks/shape.stet |
| At most twice the optimum | checks/bound.stet and checks/bound_proof.stet |
| Exact means the best | Start with checks/joining.stet. solver/proofs/ has the exact method's `table`, and the `far`, `chains` and `forced` steps of simplifying. checks/rivals.stet carries the result back to your links. |
| Groups | solver/groups.stet and checks/grouping.stet |
| Names | solver/proofs/names.stet and proved.stet |
| Every branch pays | checks/paying.stet |
| A total is at most twice the least | Start with checks/totals.stet, and then read checks/moats.stet and checks/moats_proof.stet. |
| An exact total is the least | solver/proofs/site_table.stet, or with no loop, solver/loop_free.stet |
| Sites' lists, groups and names | solver/choosing.stet, and `choices` and `site_names` in solver/proofs/ |
| Promised links | checks/promises.stet checks that they're kept, checks/sunk.stet carries the bounds over to their cost, and solver/promising.stet finds their loops. |

### Where the tests are
Run `stet prove`, and then `stet test --scripts`. That leaves out slow/, whose files say how to run them.

| Files | What they try |
|-|-|
| steiner.tests, and `sites` and `promises` in tests/ | These are the worked cases. |
| tests/model.tests | It tries every set of a small graph's links. |
| tests/random_graphs.tests | It tries larger graphs, and ones with sites or no loop. On up to about 130 nodes, the best cost comes from two textbook methods in tests/reference.stet. |
| tests/groups.tests | It shuffles one graph in among another, and asks by name. |
| test/tiny_graphs.stet | It tries every graph of 4 or 5 nodes with a few costs. |
| The four sweeps in test/ | They judge over 100,000 random graphs of five shapes, 75,000 with sites and 30,000 with promised links. 55,000 of those with sites are compared with the least total. |
| The rest of test/, and slow/ | They limit the time and memory of graphs of up to a million nodes, and of shapes that could repeat work. |
