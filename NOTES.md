# Notes

## Open questions about the spec
None.

## Rules that must always hold
1. All my targets are in one tree, whatever that costs. It's made of my own links, with no loop in it.
2. I'm never sent down a dead end: each leaf of the tree is one of my targets or a served site, and a branch with no target is worth more than it costs.
3. I never pay more than twice what the best tree that keeps my promises costs. With sites, that goes for the total.
4. If the answer says that it's exact, there's no cheaper tree that keeps my promises. With sites, there's none with a lower total.
5. The cost that I'm told is what the tree's links add up to, and I don't pay again for one that's already built. The total is that cost plus the worth of the left-out sites.
6. My targets are only split into groups when no links could join them, and none of them goes missing.
7. A group whose targets and sites are on up to five nodes always gets an exact tree, however large the graph.
8. If my input is valid, I get an answer, however large my nodes' numbers are.
9. Each of my sites is reported once, and truly: served, left out or out of reach.
10. No left-out node has sites worth more than its cheapest path to the tree.
11. No answer leaves out a link that I promised, whatever my budgets. It's in its group's tree, and is paid for once, unless it's built.
12. A group's answer never depends on other groups, or on node numbers that I don't use. It has the same tree in the same order, the same sites served and the same exact mark, whatever else is in a valid call. Only the positions may shift.
13. Promised links that make a loop are refused, and the first link in my list that closes one is named. That covers a promised link from a node to itself, and two between the same nodes, built or not.
14. A group whose links make no loop always gets an exact tree, whatever my budgets, in time that's roughly in step with its size.

In all of these rules, both ends of a promised link count as my targets.

## Other rules that a user would notice
- "A few" targets means five. A larger group is solved exactly if that fits a budget that the caller can change.
- With sites, a group is still solved as one with no loop if its only loops are links from a node to itself, or several links between the same two nodes.
- Links have no direction, and one that has to be paid for can't cost less than nothing.
- Each separate group has a tree of its own, with the same promises as a single tree.
- The options' budgets are for each group. A whole call has no limit.
- Among equally cheap trees, neither built links nor fewer links win. Only cost counts.
- A named target that no link mentions isn't refused. Like any target with no links, it's a group by itself.
- With no targets and no promised links, the result is one empty tree, which is exact and costs nothing.
- A target that's given twice counts once. Groups, and the targets in each, are in the order that they were first given. The ends of promised links come after my own targets, in the order of my links, with each `from` before its `to`.
- Links from a node to itself, and several links between the same two nodes, are allowed, so long as the promised ones make no loop.
- A built link is only in the tree if it's promised, leads to a target, or is in a branch that pays.
- The same input always gives the same tree, however its nodes are numbered or named. Which of two equally good trees that is, isn't promised, and the order of the group's own links and targets can change it.
- A group whose sites are all on targets, or worth nothing, gets the tree that it would with no sites.
- If the links or targets have a problem and so do the sites, the first kind is the one that's reported. A loop of promises is of the first kind, and comes after the others of that kind.
