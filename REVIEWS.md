# Reviews

## 2027-01-07, at c66bef1
I called the built package from another project, and judged its answers by a script that shares no code with it.

- About 280,000 random graphs of 2 to 2,000 nodes, through all four calls, with promises, built links, ties, parallel links, costs near 10^18 and several budgets. The 128,000 with up to 12 nodes were also compared with brute force. There was no wrong answer and no panic.
- Grids of 90,000 nodes with seven patterns of cost, up to 60,000 promises and up to 90,000 sites. Each took about 2 seconds or less.
- The limits on costs, worths and node numbers, loops of promises, and the same group asked for alone and beside another.

### Bug: one group's tree, and its cost, can depend on another group
This is a small one. Both trees are valid and within twice the best, and neither is marked exact.

**Input.** A 15 by 15 grid, on nodes 0 to 224, in which every link costs 1. For each `i` from 224 down to 0, list the link from `i` to `i + 1` unless `i` ends a row, and then the one from `i` to `i + 15` if that's in the grid. The targets are 0, 7, 14, …, 224. Call `connect(10_000, links, targets)`. Then call it again with a separate street added at the end of both lists: links of cost 1 from 5000 to 5001 and so on up to 9999, and the targets 5000 and 9999.

**Right answer.** The grid gets the same tree both times. NOTES.md says that "one group's tree doesn't depend on the others", and nothing joins the street to the grid. Its exception for equally good trees doesn't apply, since these differ in cost.

**What it did.** The grid's tree costs 79 alone, and 80 beside the street. `choose` with no sites does the same, and `connect_named` gives 79 both times. Unused node numbers have the same effect: the grid alone costs 80 with a `node_count` of 873, and 79 with 874.

### For the owner to decide
1. **Many small groups with sites are slow, even if each is a plain street.** Take 100 separate streets of 20 nodes in a row, with links of cost 10, a target at one end and sites worth 12 on the next 16 nodes. `choose` takes 42 seconds, and the time grows with the number of streets. With `exact_steps: 0` it takes 2 ms and finds the same totals, though they aren't marked exact. With 17 sites on each street it takes 2 ms too. This follows from two stated rules, that each group has the whole budget and that a group with sites isn't simplified, so I don't count it as a bug.
2. **A crafted input makes `choose` take quadratic time and memory.** One with 64,001 nodes and 32,001 sites took 126 seconds and 7.9 GB, and half that size took 37 seconds and 2 GB. I don't count it as a bug, since moving each worth at random by up to 1 brought the smaller one down to 0.1 seconds. But it would matter to anyone who solves graphs that strangers send. With `m` = 16,000 and `i` in `0..m`, the input is:
   - Two rows of `m` nodes, `A(i)` and `B(i)`, each joined along its length by built links. Each `A(i)` has a link to `B(i)` of cost 1,000,000.
   - One target, with a link to `A(0)` of cost 10,000,000. `A(0)` has a site worth 600,000.
   - A home off each `A(i)`, worth 700,000 + 20`i`, whose link costs 1,299,995 + 25`i`.
   - A home off each `B(i)`, worth 700,010 + 20`i`, whose link costs 700,005 + 25`i`.
3. **A loop of promised links is refused,** which is the open question in NOTES.md. It behaves as described there, even if the links are built. The whole call fails, so the other groups get no trees either.
