// What a user has to say about their operations.

// How a node's value comes from its children's, and how nodes that await one value compose.
//
// An algebra is lawful if these hold for all arguments:
//
//     apply(partial(label, before, after), x) == evaluate(label, before + [x] + after)
//     apply(compose(outer, inner), x) == apply(outer, apply(inner, x))
//
// Nothing has to be commutative. An operation that can go wrong, such as a division, should say so
// in its Value.
pub trait Algebra {
  type Label: Owned
  type Value: Owned + Copy

  // A function of one Value, as data. Rounds only save time if composing keeps it small.
  type Waiting: Owned + Copy

  // The ordinary fold's step. A leaf has no children.
  evaluate(self, label: Self.Label, children: [Self.Value]) -> Self.Value uses nothing

  // What a node will do with its one missing child, given the children on either side of it.
  partial(
    self,
    label: Self.Label,
    before: [Self.Value],
    after: [Self.Value],
  ) -> Self.Waiting uses nothing

  // The operation that does `inner`, and then `outer`.
  compose(self, outer: Self.Waiting, inner: Self.Waiting) -> Self.Waiting uses nothing

  apply(self, waiting: Self.Waiting, value: Self.Value) -> Self.Value uses nothing
}
