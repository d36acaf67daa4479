# steiner
A Stet package that builds a low-cost tree joining chosen nodes of a graph, through any other nodes that help. This is the Steiner tree problem, which comes up in laying cable and in finding the joins between database tables. The tree is the best possible for a few targets, and never costs more than twice the best for many.

Add it to your project with `stet add PATH_TO_THIS_FOLDER local/steiner`, and then:

```stet
import local/steiner { Link }

fn main() {
  links: List<Link<Int>> = [
    Link { from: 0, to: 1, cost: 5 },
    Link { from: 1, to: 2, cost: 5 },
    Link { from: 0, to: 3, cost: 3 },
    Link { from: 1, to: 3, cost: 3 },
    Link { from: 2, to: 3, cost: 8, is_built: true },  // It's there already, so it's free.
  ]

  // The nodes are 0, 1, 2 and 3, and the first three have to be joined.
  match steiner.connect(4, links, [0, 1, 2]) {
    :joined(tree) => Console.print("links {tree.links} cost {tree.cost}, exact: {tree.is_exact}")
    :separate(trees) => Console.print("these can't be joined: {trees.map(tree => tree.targets)}")
  }
}
```

That prints `links [2, 4, 3] cost 6, exact: true`. demo/main.stet lays cable across a map, and finds the joins for a query. Build it with `stet build demo/main.stet -o tmp/demo`, and run `tmp/demo`.

## Calls
| Call | What it does |
|-|-|
| `connect(node_count, links, targets, options)` | Joins the targets, in a graph whose nodes are numbered from 0. `options` can be left out. |
| `connect_named(links, targets, options)` | The same, for nodes that are your own names or ids, such as `Text`. |
| `plan.trees()` | The one tree, or each separate group's tree, as a list. |

Links go both ways, and their costs are whole numbers, so give a length in a small enough unit. Both calls fail with a `Problem` for a node that's out of range, more than 2^32 nodes, a negative cost, or costs that add up to more than 10^18. A built link's cost is ignored.

A `Tree` has its `targets`, its `nodes`, its `links` (as positions in your list), its `cost` and `is_exact`. It grows from its first target: `links[i]` joins `nodes[i + 1]` to an earlier node, so you can lay the links or write the joins in that order.

## How it solves a group of targets
1. It simplifies the graph. It drops dead ends and nodes that are too far away to help, merges chains and free links, and takes the links that a best tree has to have.
2. If five targets or fewer are left, it finds the best tree (Dreyfus and Wagner's method). It does so for more if that fits in `Options.exact_steps`. The default allows a few seconds at most, which covers about 16 targets among 100 nodes, or 11 among 10,000. Each further target takes two to three times as much.
3. Otherwise it joins nearby targets (Mehlhorn's method), and then swaps paths for cheaper ones, for up to `Options.swap_rounds` rounds. `is_exact` is then false, though the tree may happen to be the best.

On a grid of a million nodes and two million links, 5 targets take about a second, and 10,000 take about 8 seconds. Either needs under 500 MB.

## What's proved, checked and tested
**Proved:** `connect` fails for the bad input that's listed above, and for nothing else.

**Checked on every call.** The solvers aren't proved. `connect` checks their answer, and panics if it's wrong. It's proved that in any answer that gets past those checks:
- Each tree is made of your links, is connected, has no loop, and has all of its group's targets.
- Each leaf is a target.
- The cost is the sum of the tree's links, with the built ones free.
- The cost is at most twice that of any tree that joins the group's targets.
- Every target is in a group, and no group has a target that you didn't ask for.
- Groups are separate only if no tree could join any two of them.

checks/rules.stet defines those words.

**Only tested:** that a tree marked exact is the best, that the checks always pass, that swapping finds the cheaper paths, the order of groups and targets, and `connect_named`'s translation between names and numbers. The tests compare the package with brute force on small graphs, and run it on large graphs of several shapes.
