# Notes

## Open questions about the spec
- **How many targets are "a few"?** We take it as five: a group of up to five is always solved exactly, however large the graph. A larger group is too, if that fits a budget that the caller can change.
- **Do links have a direction, or can they cost less than nothing?** We take it that they don't. "Twice the optimum" can't be promised otherwise.
- **What does a separate group hold?** We give each group a tree of its own, with the same promises as a single tree.
- **Should the options' budgets be for each group, or for the whole call?** We take it as each group, so that one group's tree doesn't depend on the others. But then a call has no limit: 100 small groups can take half a minute, and 1,000 ten times that. One shared budget would keep it to seconds, and leave most of those groups inexact.
- **Among equally cheap trees, should built links or fewer links win?** We take it that only cost counts. So a tree may use an unbuilt link that costs 0 where a built one would do, or three built links where one would do. That would matter to someone who makes database joins free.
- **Should `connect_named` refuse a target that no link mentions?** We take it that it shouldn't, since the spec makes such a target a group by itself. But a misspelled name then looks like a node that's cut off, and if it's the only target, the answer is `:joined`.

## Rules that must always hold
1. All my targets are in one tree, made of my own links, with no loop in it.
2. I'm never sent down a dead end: each leaf of the tree is one of my targets.
3. I never pay more than twice what the best tree costs.
4. If the answer says that it's exact, there's no cheaper tree.
5. The cost that I'm told is what the tree's links add up to, and I don't pay again for one that's already built.
6. My targets are only split into groups when no links could join them, and none of them goes missing.
7. A group of up to five targets always gets an exact tree.
8. If my input is valid, I get an answer, however large my nodes' numbers are.

## Other rules that a user would notice
- With no targets, the result is one empty tree, which is exact and costs nothing.
- A target that's given twice counts once. Groups, and the targets in each, are in the order that they were first given.
- A target with no links is a group by itself.
- Links from a node to itself, and several links between the same two nodes, are allowed.
- A built link is only in the tree if it leads to a target.
- The same input always gives the same tree. Which of two equally cheap trees that is, isn't promised.
