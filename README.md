# steiner
A Stet package that builds a low-cost tree joining chosen nodes of a graph, through any other nodes that help. This is the Steiner tree problem, which comes up in laying cable and in finding the joins between database tables. The tree is the best possible for a few targets, and never costs more than twice the best for many. It can also choose which [optional sites](#optional-sites) are worth joining, and you can [promise](#promised-links) that a link will be used.

Add it to your project with `stet add PATH_TO_THIS_FOLDER local/steiner`, and then:

```stet
import local/steiner { Link }

fn main() {
  links: List<Link<Int>> = [
    Link { from: 0, to: 1, cost: 5 },
    Link { from: 1, to: 2, cost: 5 },
    Link { from: 0, to: 3, cost: 3 },
    Link { from: 1, to: 3, cost: 3 },
    Link { from: 2, to: 3, cost: 8, is_built: true },  // It's there already, so it's free.
  ]

  // The nodes are 0, 1, 2 and 3, and the first three have to be joined.
  match steiner.connect(4, links, [0, 1, 2]) {
    :joined(tree) => Console.print("links {tree.links} cost {tree.cost}, exact: {tree.is_exact}")
    :separate(trees) => Console.print("these can't be joined: {trees.map(tree => tree.targets)}")
  }
}
```

That prints `links [2, 4, 3] cost 6, exact: true`. demo/main.stet lays cable across a map, and finds the joins for a query. Build it with `stet build demo/main.stet -o tmp/demo`, and run `tmp/demo`.

## Calls
| Call | What it does |
|-|-|
| `connect(node_count, links, targets, options)` | Joins the targets, in a graph whose nodes are numbered from 0. Time and memory go by the links and targets, so the numbers can be scattered 32-bit ids. `options` can be left out. |
| `connect_named(links, targets, options)` | The same, for nodes that are your own names or ids, such as `Text`. |
| `choose(node_count, links, targets, sites, options)` | Like `connect`, but also joins the sites that are worth it. |
| `choose_named(links, targets, sites, options)` | The same, for your own names or ids. |
| `plan.trees()`, `choice.trees()` | The one tree, or each separate group's tree, as a list. |

Links go both ways, and their costs are whole numbers, so give a length in a small enough unit. The calls fail with a `Problem` for a node that's out of range, more than 2^32 nodes, a negative cost, costs that add up to more than 10^18, or promised links that make a loop. A built link's cost is ignored.

A `Tree` has its `targets`, its `nodes`, its `links` (as positions in your list), its `cost` and `is_exact`. It grows from its first target: `links[i]` joins `nodes[i + 1]` to an earlier node, so you can lay the links or write the joins in that order.

A group's answer depends only on your options, and on the links, targets and sites that could be joined to it, in the order that you gave them. Other groups and unused node numbers make no difference, except to the positions, and nor does how the nodes are numbered or named.

## How it solves a group of targets
1. It simplifies the graph. It drops dead ends and nodes that are too far away to help, merges chains and free links, and takes the links that a best tree has to have. If the group's links make no loop, that's enough to find the best tree.
2. If five targets or fewer are left, it finds the best tree (Dreyfus and Wagner's method). It does so for more if that fits in `Options.exact_steps`. The default covers about 16 targets among 100 nodes, or 11 among 10,000. That takes about a second, or up to 7 or so on a large, tangled graph. Each further target takes two to three times as much.
3. Otherwise it joins nearby targets (Mehlhorn's method), and then swaps paths for cheaper ones, for up to `Options.swap_rounds` rounds. `is_exact` is then false, though the tree may happen to be the best.

On a grid of a million nodes and two million links, 5 targets take 1 to 3 seconds, and 10,000 take 8 to 23, depending on the machine. Either needs under 500 MB.

Each separate group gets the whole budget, so many small groups that have loops can take far longer than one large one. 100 groups, each of 20 targets among 100 nodes, took 28 seconds. With `Options { exact_steps: 0 }` they took 0.02, and cost 0.3% more.

## Optional sites
A site is a node and its worth, in the same unit as the costs. `choose` picks the sites and the tree together. It aims for the least *total*, which is the tree's cost plus the worth of the sites that it leaves out.

```stet
import local/steiner { Link, Site }

fn main() {
  links: List<Link<Text>> = [
    Link { from: "exchange", to: "junction", cost: 10 },
    Link { from: "junction", to: "ash", cost: 2 },
    Link { from: "junction", to: "birch", cost: 2 },
    Link { from: "exchange", to: "cedar", cost: 9 },
  ]

  // Neither of the first two pays alone, but they can share a trench.
  sites: List<Site<Text>> = [
    Site { node: "ash", worth: 8 },
    Site { node: "birch", worth: 8 },
    Site { node: "cedar", worth: 5 },
    Site { node: "island", worth: 50 },
  ]

  choice = steiner.choose_named(links, ["exchange"], sites)
  for one in choice.trees() {
    Console.print("serve {one.served} for {one.tree.cost}, leave {one.left_out}, total {one.total}")
  }

  Console.print("out of reach: {choice.out_of_reach}")
}
```

That prints `serve [0, 1] for 14, leave [2], total 19`, and then `out of reach: [3]`.

A `Choice` has a `plan`, which is `:joined` or `:separate` just as it would be with no sites, and the sites that are `out_of_reach`, since no links could join them to a target. Those count in no total. Each group has a `SiteTree`, with its `tree`, the sites that are `served` because their nodes are in it, those that are `left_out`, and its `total`. Sites are given as positions in your list, in ascending order. Several may share a node, and their worths then add up.

Whatever your budgets:
- Every target is in its group's tree.
- The total is at most twice the least. It's the least if `tree.is_exact`, and that's always so if the group's targets and sites are on five nodes or fewer, or if its links make no loop.
- Every branch pays. If a link has no target beyond it, the sites beyond it are worth more than it and the links beyond it cost. So a branch that only breaks even is left out.
- No left-out node has sites that are worth more than its cheapest path to the tree.

Besides `connect`'s problems, these calls fail with `:negative_worth(position)`, with `:unknown_site(position)` for a numbered site that's outside the graph, and with `:worths_too_large` if the worths, even those out of reach, take the costs past 10^18. A named site that no link or target mentions is just out of reach.

Each group is first solved for its targets alone. If its sites are all on targets or worth nothing, that's its tree, so an empty list of sites gives `connect`'s trees. If its links make no loop, the best tree is found by cutting off the branches that don't pay, in time that's roughly in step with its size. Otherwise it's solved exactly if that fits `exact_steps`. The default covers about 16 targets and sites among 100 nodes, or 11 among 10,000. The graph isn't simplified for this, so a group that's only exact because it simplifies well may not be once it has a site. A larger group gets Goemans and Williamson's method, and then has its branches pruned, its paths swapped, and any site that's worth its path added. If it does better to add such sites to the targets' own tree, you get that.

With sites, a larger `exact_steps` can give a slightly higher total, if neither answer is exact.

A grid of 90,000 nodes with 10,000 sites takes about a second. One of a million nodes with 100,000 sites takes about 25 seconds and 700 MB.

No shape of graph is known to take time or memory in the square of its size, but that isn't proved. The step with no good bound is adding the sites that are worth their paths, since each new path can send its search over the same ground again. A street of 45,000 homes that each pay only once the one before is joined takes under a second, with loops or without.

## Promised links
Mark a link with `is_promised: true` if it has to be used, even where it isn't the cheapest way. That works in all four calls.

```stet
import local/steiner { Link }

fn main() {
  keys: List<Link<Text>> = [
    Link { from: "orders", to: "addresses", cost: 1 },  // The billing key.
    Link { from: "orders", to: "addresses", cost: 3, is_promised: true },  // The delivery key.
    Link { from: "customers", to: "orders", cost: 1 },
  ]

  for tree in steiner.connect_named(keys, ["customers"]).trees() {
    Console.print("join {tree.targets.join(", ")} by {tree.links} for {tree.cost}")
  }
}
```

That prints `join customers, orders, addresses by [2, 1] for 4`.

- A promised link is in its group's tree whatever your budgets, and is listed in the order for laying like any other. You pay for it once, unless it's also built.
- Its ends count as targets, as if you had given them after your own: in the order of your links, with each `from` before its `to`. So they're in the tree's `targets`, they count toward the five nodes that are always exact, and a promised link that can't be joined to your targets is in a group of its own.
- The rest of the tree is chosen to suit. Wherever this page compares a cost or a total with the best, that means the best of the trees that have the group's targets and promised links.
- No tree can have a loop, so if your promised links make one, the call fails with `:promised_loop(position)`, which names the first link that closes one. A promised link from a node to itself is a loop, and so are two between the same nodes.

The solvers treat a promised link as a free one between two targets. It's then swapped into their tree, and its cost is added back. A grid of 90,000 nodes with 1,000 promised links takes under half a second, or just over one with 10,000 sites too.

## What's proved, checked and tested
These lists cover all four calls, with promised links or without. In them, your targets include the ends of your promised links, and a tree is only compared with others that have its group's targets and promised links. checks/rules.stet and checks/site_rules.stet give the rules' exact words.

Two gaps apply to every rule:
- It isn't proved that a call finishes without a panic. The rules are about the answer or the `Problem` that you get when it does.
- For named nodes, the proofs cover names that are `Text`, `Int` or `(Int, Int)`. Other types run the same code.

### Proved
- A call is refused if its input has one of the problems on this page, and never otherwise. Your input does have the `Problem` that's reported, at the place that it names.
- Each target is listed once, in one group, however often you gave it. No group has a target that you didn't ask for.
- Groups, and the targets in each, are in the order that you first gave them. The ends of promised links come after your own targets.
- A tree's nodes begin with its first target.
- Two targets are in different groups only if no links could join them.
- A tree is always marked exact if its targets, and any sites that it serves or leaves out, are on five nodes or fewer.

With sites:
- Each site is in exactly one list, and each list is in ascending order.
- A served site's node is in its tree, and a left-out site's isn't.
- A site that links could join to a group is served or left out by that group. So one that's called out of reach really is.
- The total is the cost plus the worth of the left-out sites.

### Checked on every call
The code that builds a tree isn't proved. Its answer is checked, and the call panics if a check fails. It's proved that in any answer that passes:
- Each tree is made of your links, is connected, has no loop, is in the order for laying, and has all of its group's targets.
- Every promised link is in its group's tree, whatever your budgets.
- The cost is the sum of the tree's links, each counted once, with the built ones free.
- Without sites, each leaf is a target. With sites, every branch pays, so each leaf is a target or a served site.
- The cost, or with sites the total, is at most twice the least. If the tree is marked exact, it is the least.

### Only tested
- That a valid input gets an answer, and not a panic or an endless loop. Just two steps are proved not to panic, given enough memory: checking your nodes and costs, and splitting the graph into groups.
- That a site that no links could reach is called out of reach, and not left out. The rules above for totals and for five nodes count every left-out site, so they rely on this.
- That no left-out node is worth more than its cheapest path to the tree.
- That a group with more than five targets and sites is solved exactly if that fits `exact_steps`, and that swapping finds the cheaper paths within `swap_rounds`.
- That a group whose links make no loop is always marked exact.
- That a group's answer doesn't depend on the rest of the call, or on its nodes' numbers or names.
- That an empty list of sites gives `connect`'s trees.
- That `:promised_loop` names the first link to close a loop, and is reported before a site's problem. It's proved that the named link does close one.
- Time and memory, including that a small graph needs little memory however large its node numbers are. It's proved that the solvers are given no more nodes than your links and targets could mention.

| Tests | What they try |
|-|-|
| Without sites | Every graph of 4 or 5 nodes with a few costs, over 100,000 random graphs of five shapes, and graphs of a million nodes. The optimum comes from brute force on small graphs, and from two textbook methods in tests/reference.stet on up to about 130 nodes. |
| With sites | test/site_sweep.stet judges over 75,000 random graphs, and compares 55,000 of them with the least total. test/many_sites.stet times graphs of 90,000 nodes. test/streets.stet, test/chains.stet and test/districts.stet limit the time and memory of shapes that could repeat work, such as homes that pay in turn. |
| With promised links | tests/model.tests compares small graphs with every set of their links, and test/promise_sweep.stet judges over 30,000 random graphs, with sites and without. test/many_promises.stet times graphs of 90,000 nodes. |
| With other groups | tests/groups.tests expects a random graph to get the same answer when it's shuffled in among another, and by name. |
| With no loop | tests/model.tests judges small graphs, and test/no_loops.stet times 40,000 nodes in groups of many sizes. |

`stet test --scripts` runs all of those but the four slowest graphs, which are in slow/large.stet. It also leaves out slow/many_sites.stet, which times graphs of a million nodes with sites.

## Where the proofs are
| Rule | Files |
|-|-|
| A tree's shape and cost | checks/shape.stet |
| At most twice the optimum | checks/bound.stet and checks/bound_proof.stet |
| Exact means the best | Start with checks/joining.stet. solver/proofs/ has the exact method's `table`, and the `far`, `chains` and `forced` steps of simplifying. checks/rivals.stet carries the result back to your links. |
| Groups | solver/groups.stet and checks/grouping.stet |
| Names | solver/proofs/names.stet and proved.stet |
| Every branch pays | checks/paying.stet |
| A total is at most twice the least | Start with checks/totals.stet. Then checks/moats.stet and checks/moats_proof.stet. |
| An exact total is the least | solver/proofs/site_table.stet, or with no loop, solver/loop_free.stet |
| Sites' lists, groups and names | solver/choosing.stet, and `choices` and `site_names` in solver/proofs/ |
| Promised links | checks/promises.stet checks that they're kept, checks/sunk.stet carries the bounds over to their cost, and solver/promising.stet finds their loops. |
