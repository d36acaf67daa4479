# Notes

## Open questions about the spec
None.

## Rules that must always hold
In all of these, both ends of a promised link count as my targets.

1. If my input is valid, I get an answer, however large my nodes' numbers are.
2. All my targets are in one tree, whatever that costs. They're only split into groups, with a tree for each, when no links could join them. Each tree is made of my own links, with no loop in it.
3. I'm never sent down a dead end, even by a built link: each leaf of the tree is one of my targets or a served site, and a branch with no target is worth more than it costs.
4. I never pay more than twice what the best tree that keeps my promises costs, and if the answer says that it's exact, no such tree is cheaper. With sites, both go for the total.
5. Whatever my budgets, a group gets an exact tree if its targets and sites are on up to five nodes, however large the graph. So does a group whose links make no loop, in time that's roughly in step with its size. With sites, links from a node to itself, and several links between the same two nodes, don't count as loops for this.
6. The cost that I'm told is what the tree's links add up to, each counted once, and I don't pay again for one that's already built. The total is that cost plus the worth of the left-out sites.
7. Each of my sites is reported once, and truly: served, left out or out of reach.
8. No left-out node has sites worth more than its cheapest path to the tree.
9. Every link that I promised is in its group's tree, whatever my budgets. If they make a loop, built or not, the call is refused, and the first link in my list that closes one is named.
10. The same group, with the same options, always gets the same tree in the same order, the same sites served and the same exact mark. That holds whatever else is in a valid call, and however the nodes are numbered or named. Only the positions may shift.

## Other rules that a user would notice
- Among equally good trees, neither built links nor fewer links win. Which one I get isn't specified, and the order of the group's own links and targets can change it.
- Links from a node to itself, and several links between the same two nodes, are allowed, so long as the promised ones make no loop.
- A named target that no link mentions isn't refused. Like any target with no links, it's a group by itself.
- With no targets and no promised links, the result is one empty tree, which is exact and costs nothing.
- If my input has several problems, one with the links or targets is reported before a loop of promised links, and before one with the sites.
