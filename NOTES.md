# Notes

## Open questions about the spec
- **Which numbers does "arithmetic" mean?** Composing two operations can overflow a fixed width
  where the ordinary fold wouldn't, as in `(0 * big) * big`. So it uses integers of any size.
- **Should a very wide node be split among workers?** That would ask more of the user's operations
  than lawful composition. So one job folds all of a node's children.

## Rules that must always hold
1. If my operations compose lawfully, every node gets the value that an ordinary bottom-up fold
   gives it, with its children in order.
2. I can run a round's jobs in any order, or all at once. None needs or changes what another one
   makes.
3. However deep my tree is, the number of rounds grows only with the logarithm of its size.
4. When the last round is over, no node is left without a value.
5. The supplied arithmetic and maximum-plus operations compose lawfully, and never round or wrap.
6. A call that's refused changes nothing. I can't build something that isn't a tree, or end a round
   while one of its jobs is missing.
