# Notes

## Open questions about the spec
None.

## Rules that must always hold
1. If my operations compose lawfully, every node gets the value that an ordinary bottom-up fold
   gives it, with its children in order.
2. I can run a round's jobs in any order, or all at once. None needs or changes what another one
   makes.
3. However deep my tree is, the number of rounds grows only with the logarithm of its size.
4. When the last round is over, no node is left without a value.
5. The supplied arithmetic and maximum-plus operations compose lawfully, and never round or wrap.
6. A call that's refused changes nothing. I can't build something that isn't a tree, or end a round
   while one of its jobs is missing. The one limit is that runs with the same id aren't told apart.
7. If my runs have different ids, nothing from one can get into another's values. This rule, and
   the limit in rule 6, are the same for live trees.
8. However the jobs are shared out, every node gets the same value, in the same round.
9. The package needs no grant, and I can use it inside a parallel loop.
10. If my operations are lawful, then after any series of a live tree's updates, finished, refused,
    called off or under way, each value that I read is what an ordinary fold gives for the labels
    that I read.
11. I can do the jobs of an update's round in any order, or all at once.
12. However deep my tree is, the jobs for changing one label grow only with the logarithm of its
    size.
13. After I call an update off, every label and value is what it was before I started it.
14. No label of an update that I called off shows in any later read, unless I give it again.
15. If my operations are lawful, my program can be released with no proof of mine, whatever their
    types are and whatever they call. A wrong faster member is refused.
16. With no update under way, asking a live tree for a round never panics, and changes nothing.
17. Nothing from a live tree can get into a copy that has another id, or the other way.

## Other rules
- An empty tree has no rounds and no values. No round is ever empty.
- Arithmetic is on integers of any size.
- `:subtract` with no children is 0, and with one child is that child. `:max` with no children is
  minus infinity.
- `from_parents` orders siblings by their rows. It refuses a parent that isn't a row, and a cycle,
  where it names the first row that's on one.
- `from_parents` may number the nodes in any order that has children first, and returns each row's
  node.
- `end_round` accepts the same job's outcome twice, so that a job can be retried.
- An algebra's functions can't fail or use ports. One that can go wrong says so in its Value.
- A node that's given the label that it already has counts as changed, since labels needn't have
  `==`.
