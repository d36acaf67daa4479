# Notes

## Open questions about the spec
- **How many targets are "a few"?** We take it as five: a group of up to five is always solved exactly, however large the graph. A larger group is too, if that fits a budget that the caller can change.
- **Do links have a direction, or can they cost less than nothing?** We take it that they don't. "Twice the optimum" can't be promised otherwise.
- **What does a separate group hold?** We give each group a tree of its own, with the same promises as a single tree.

## Rules that must always hold
1. All my targets are in one tree, made of my own links, with no loop in it.
2. I'm never sent down a dead end: each leaf of the tree is one of my targets.
3. I never pay more than twice what the best tree costs.
4. If the answer says that it's exact, there's no cheaper tree.
5. The cost that I'm told is what the tree's links add up to, and I don't pay again for one that's already built.
6. My targets are only split into groups when no links could join them, and none of them goes missing.
7. A group of up to five targets always gets an exact tree.
8. If my input is valid, I get an answer.

## Other rules that a user would notice
- With no targets, the result is one empty tree, which is exact and costs nothing.
- A target that's given twice counts once. Groups, and the targets in each, are in the order that they were first given.
- A target with no links is a group by itself. So is a misspelled name in `connect_named`, which has no list of nodes to check it against.
- Links from a node to itself, and several links between the same two nodes, are allowed.
- A built link is only in the tree if it leads to a target. It isn't preferred to an unbuilt link that costs 0.
- The options' budgets are for each group, and not for the whole call.
- The same input always gives the same tree. Which of two equally cheap trees that is, isn't promised.
