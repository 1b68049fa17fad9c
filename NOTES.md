# Notes

## Rules that must always hold
1. If my operations compose lawfully, every node gets the value that an ordinary bottom-up fold
   gives it, with its children in order. In a live tree, that's the fold of the labels that I read,
   after any series of updates, whether finished, refused, called off or under way.
2. I can do a round's jobs in any order, or all at once, in a run or in an update. None needs or
   changes what another one makes.
3. However deep my tree is, the number of rounds grows only with the logarithm of its size, and so
   does the number of jobs for changing one label.
4. When the last round is over, no node is left without a value.
5. The supplied arithmetic and maximum-plus operations compose lawfully, and never round or wrap.
6. A call that's refused changes nothing. I can't build something that isn't a tree, or end a round
   while one of its jobs is missing.
7. If my runs or live trees have different ids, nothing from one can get into another, even if one
   is a copy of the other. Those that have the same id aren't told apart.
8. However the jobs are shared out, every node gets the same value, in the same round.
9. The package needs no grant, and I can use it inside a parallel loop.
10. After I call an update off, every label and value is what it was before I started it. None of
    its labels shows in any later read, unless I give it again.
11. If my operations are lawful, my program can be released with no proof of mine, whatever their
    types are and whatever they call. A wrong faster member is refused.
12. With no update under way, asking a live tree for a round never panics, and changes nothing.

## Other rules
- An empty tree has no rounds and no values.
- `:subtract` with no children is 0, and with one child is that child. `:max` with no children is
  minus infinity.
- `from_parents` may number the nodes in any order that has children first. When it refuses a
  cycle, it names the first row that's on one.
- `end_round` accepts the same job's outcome twice, so that a job can be retried.
- An algebra's functions can't fail or use ports. One that can go wrong says so in its Value.
- A node that's given the label that it already has counts as changed, since labels needn't have
  `==`.
