# Notes

## Open questions about the spec
- **How many targets are "a few"?** We take it as five: a group of up to five is always solved exactly, however large the graph. A larger group is too, if that fits a budget that the caller can change.
- **Do links have a direction, or can they cost less than nothing?** We take it that they don't. "Twice the optimum" can't be promised otherwise.
- **What does a separate group hold?** We give each group a tree of its own, with the same promises as a single tree.

## Rules that must always hold
1. All my targets are in one tree, made of my own links, with no loop in it.
2. I'm never sent down a dead end: each leaf of the tree is one of my targets.
3. I never pay more than twice what the best tree costs.
4. If the answer says that it's exact, there's no cheaper tree.
5. The cost that I'm told is what the tree's links add up to, and I don't pay again for one that's already built.
6. My targets are only split into groups when no links could join them, and none of them goes missing.
