# Reviews

## 2027-01-07, at c66bef1
I called the built package from another project, and judged its answers by a script that shares no code with it.

- About 280,000 random graphs of 2 to 2,000 nodes, through all four calls, with promises, built links, ties, parallel links, costs near 10^18 and several budgets. The 128,000 with up to 12 nodes were also compared with brute force. There was no wrong answer and no panic.
- Grids of 90,000 nodes with seven patterns of cost, up to 60,000 promises and up to 90,000 sites. Each took about 2 seconds or less.
- The limits on costs, worths and node numbers, loops of promises, and the same group asked for alone and beside another.

### Bug: one group's tree, and its cost, can depend on another group
This is a small one. Both trees are valid and within twice the best, and neither is marked exact.

**Input.** A 15 by 15 grid, on nodes 0 to 224, in which every link costs 1. For each `i` from 224 down to 0, list the link from `i` to `i + 1` unless `i` ends a row, and then the one from `i` to `i + 15` if that's in the grid. The targets are 0, 7, 14, …, 224. Call `connect(10_000, links, targets)`. Then call it again with a separate street added at the end of both lists: links of cost 1 from 5000 to 5001 and so on up to 9999, and the targets 5000 and 9999.

**Right answer.** The grid gets the same tree both times. NOTES.md says that "one group's tree doesn't depend on the others", and nothing joins the street to the grid. Its exception for equally good trees doesn't apply, since these differ in cost.

**What it did.** The grid's tree costs 79 alone, and 80 beside the street. `choose` with no sites does the same, and `connect_named` gives 79 both times. Unused node numbers have the same effect: the grid alone costs 80 with a `node_count` of 873, and 79 with 874.

### For the owner to decide
1. **Many small groups with sites are slow, even if each is a plain street.** Take 100 separate streets of 20 nodes in a row, with links of cost 10, a target at one end and sites worth 12 on the next 16 nodes. `choose` takes 42 seconds, and the time grows with the number of streets. With `exact_steps: 0` it takes 2 ms and finds the same totals, though they aren't marked exact. With 17 sites on each street it takes 2 ms too. This follows from two stated rules, that each group has the whole budget and that a group with sites isn't simplified, so I don't count it as a bug.
2. **A crafted input makes `choose` take quadratic time and memory.** One with 64,001 nodes and 32,001 sites took 126 seconds and 7.9 GB, and half that size took 37 seconds and 2 GB. I don't count it as a bug, since moving each worth at random by up to 1 brought the smaller one down to 0.1 seconds. But it would matter to anyone who solves graphs that strangers send. With `m` = 16,000 and `i` in `0..m`, the input is:
   - Two rows of `m` nodes, `A(i)` and `B(i)`, each joined along its length by built links. Each `A(i)` has a link to `B(i)` of cost 1,000,000.
   - One target, with a link to `A(0)` of cost 10,000,000. `A(0)` has a site worth 600,000.
   - A home off each `A(i)`, worth 700,000 + 20`i`, whose link costs 1,299,995 + 25`i`.
   - A home off each `B(i)`, worth 700,010 + 20`i`, whose link costs 700,005 + 25`i`.
3. **A loop of promised links is refused,** which is the open question in NOTES.md. It behaves as described there, even if the links are built. The whole call fails, so the other groups get no trees either.

## 2027-01-07, second review, at bed7661
The code hasn't changed since the review above, so I looked where that one didn't, again by calling the built package from another project.

- Time, on 637 large graphs of 13 shapes, such as hubs, ladders, trees, complete graphs and 30,000 separate groups. None took over 2.3 seconds. Then on streets whose homes each pay only once the one before is joined, which found the bug below.
- The package as it was before promised links, at 7296ef3. With no promises, it gives the same answers on 30,000 random graphs through all four calls, and is no faster on a 90,000-node grid.
- Swapping with no limit on its rounds. It always stopped, and in about 4,600 inexact trees from `connect`, no stretch between targets or forks had a cheaper way round.
- Names that are empty or differ only in case or Unicode form, names that are records or variants, 32-bit ids with regular gaps, README.md's three examples and the demo. Nothing was wrong.

### Bug: `choose` takes minutes on one street of homes
The answer is right, but the time grows with the square of the number of homes. Unlike the crafted input above, this graph is just a tree, and noise doesn't cure it.

**Input.** A street runs toward a row of `m` homes, so each home's own link is a little shorter than the one before. For each `i` from 1 to `m`:
- The street has a link from `i - 1` to `i`, of cost 10.
- A home at node `m + i` has a link from `i`, of cost `100 + 20 * (m - i)`.
- That home is a site, worth 15 more than its own link costs.

List the street's links first, and call `choose(2 * m + 1, links, [0], sites)`.

**Right answer.** Every home is served, in a second or two. README.md gives about a second for 90,000 nodes with 10,000 sites, and 25 seconds for a million nodes with 100,000. With `m` = 45,000, this same graph takes 1.5 seconds if the target is at the street's other end, node `m`.

**What it did.** It served every home, but took this long:

| Homes | Nodes | Seconds |
|-|-|-|
| 10,000 | 20,001 | 11 |
| 20,000 | 40,001 | 47 |
| 45,000 | 90,001 | 255 |

With 10,000 homes, it's about as slow through `choose_named`, or with both budgets at 0. With 45,000, it still took 179 seconds when the street's links cost 8 to 12 at random, each home's link cost up to 199 more, and each home was worth 13 to 30 more than its link.

### The earlier bug is still there
The grid above still costs 79 alone and 80 beside the street. Unused node numbers can also change `is_exact`. With `exact_steps: 1_000_000`, raising `node_count` to 100,000 did so for 133 groups in 20,000 random graphs. One of 40 nodes went from an exact 30 to an inexact 31.

### For the owner to decide
1. **Some callers that promise nothing no longer compile.** The ticket says "my calls still compile", and the calls themselves do. But a `match` that lists every `Problem` now needs an arm for `:promised_loop`, and the pattern `Link { from, to, cost, is_built } = link` needs a `..`. Both compiled at 7296ef3. I don't count it as a bug, since the compiler points to each, and it follows from adding the mark and refusing loops. README.md doesn't mention it.
2. **With sites, a larger `exact_steps` can give a slightly worse total.** One random graph of 100 nodes, out of those 20,000, had a total of 32 with `exact_steps: 0` and 33 with 1,000,000. Neither is marked exact, and no rule forbids it.
