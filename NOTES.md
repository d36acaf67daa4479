# Notes

## Open questions about the spec
None.

## Rules that must always hold
1. All my targets are in one tree, whatever that costs. It's made of my own links, with no loop in it.
2. I'm never sent down a dead end: each leaf of the tree is one of my targets or a served site, and a branch with no target is worth more than it costs.
3. I never pay more than twice what the best tree costs. With sites, that goes for the total.
4. If the answer says that it's exact, there's no cheaper tree. With sites, there's none with a lower total.
5. The cost that I'm told is what the tree's links add up to, and I don't pay again for one that's already built. The total is that cost plus the worth of the left-out sites.
6. My targets are only split into groups when no links could join them, and none of them goes missing.
7. A group whose targets and sites are on up to five nodes always gets an exact tree, however large the graph.
8. If my input is valid, I get an answer, however large my nodes' numbers are.
9. Each of my sites is reported once, and truly: served, left out or out of reach.
10. No left-out node has sites worth more than its cheapest path to the tree.

## Other rules that a user would notice
- "A few" targets means five. A larger group is solved exactly if that fits a budget that the caller can change.
- Links have no direction, and one that has to be paid for can't cost less than nothing.
- Each separate group has a tree of its own, with the same promises as a single tree.
- The options' budgets are for each group, so one group's tree doesn't depend on the others. A whole call has no limit.
- Among equally cheap trees, neither built links nor fewer links win. Only cost counts.
- A named target that no link mentions isn't refused. Like any target with no links, it's a group by itself.
- With no targets, the result is one empty tree, which is exact and costs nothing.
- A target that's given twice counts once. Groups, and the targets in each, are in the order that they were first given.
- Links from a node to itself, and several links between the same two nodes, are allowed.
- A built link is only in the tree if it leads to a target, or is in a branch that pays.
- The same input always gives the same tree. Which of two equally good trees that is, isn't promised.
- A group whose sites are all on targets, or worth nothing, gets the tree that it would with no sites.
- If the links or targets have a problem and so do the sites, the first kind is the one that's reported.
