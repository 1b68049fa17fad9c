// What a user has to say about their operations.

import ./cell { AsIs, Cell, Inputs, Optional, Packs, values_of }
import ./shape { Shape }

// How a node's value comes from its children's, and how nodes that await one value compose.
//
// An algebra is lawful if these hold for all arguments:
//
//     apply(partial(label, before, after), x) == evaluate(label, before + [x] + after)
//     apply(compose(outer, inner), x) == apply(outer, apply(inner, x))
//
// Nothing has to be commutative. An operation that can go wrong, such as a division, should say so
// in its Value.
pub trait Algebra {
  type Label: Owned
  type Value: Owned + Copy

  // A function of one Value, as data. Rounds only save time if composing keeps it small.
  type Waiting: Owned + Copy

  // The ordinary fold's step. A leaf has no children.
  evaluate(self, label: Self.Label, children: [Self.Value]) -> Self.Value uses nothing

  // What a node will do with its one missing child, given the children on either side of it.
  partial(
    self,
    label: Self.Label,
    before: [Self.Value],
    after: [Self.Value],
  ) -> Self.Waiting uses nothing

  // The operation that does `inner`, and then `outer`.
  compose(self, outer: Self.Waiting, inner: Self.Waiting) -> Self.Waiting uses nothing

  apply(self, waiting: Self.Waiting, value: Self.Value) -> Self.Value uses nothing

  // Leave out the rest. It's how a run calls the functions above, and the supplied algebras replace
  // it with faster code that gives the same values.
  type Cell: Cell<Self.Value> = Optional<Self.Value>
  type Packed: Packs<Self.Waiting> = AsIs<Self.Waiting>

  evaluate_inputs(self, label: Self.Label, children: Inputs<Self.Cell>) -> Self.Value uses nothing {
    @evaluate(label, values_of<Self.Value, Self.Cell>(children))
  }

  partial_inputs(
    self,
    label: Self.Label,
    before: Inputs<Self.Cell>,
    after: Inputs<Self.Cell>,
  ) -> Self.Packed uses nothing {
    earlier = values_of<Self.Value, Self.Cell>(before)
    later = values_of<Self.Value, Self.Cell>(after)
    Self.Packed.pack(@partial(label, earlier, later))
  }

  compose_packed(self, outer: Self.Packed, inner: Self.Packed) -> Self.Packed uses nothing {
    Self.Packed.pack(outer.unpack(last => inner.unpack(first => @compose(last, first))))
  }

  apply_packed(self, waiting: Self.Packed, value: Self.Value) -> Self.Value uses nothing {
    waiting.unpack(operation => @apply(operation, value))
  }
}

// The two laws above, for all arguments. Where the right side of one returns, so must its `apply`.
pub spec fn is_lawful<A: Algebra>(algebra: A) -> Bool {
  (every label: A.Label {
    every children: List<A.Value> {
      every gap in 0..children.size { keeps_partial_law(algebra, label, children, gap) }
    }
  })
    and every outer: A.Waiting {
      every inner: A.Waiting {
        every x: A.Value { keeps_compose_law(algebra, outer, inner, x) }
      }
    }
}

pub spec fn keeps_partial_law<A: Algebra>(
  algebra: A,
  label: A.Label,
  children: [A.Value],
  gap: Size,
) -> Bool {
  require gap < children.size

  if algebra.partial(label, children[..gap], children[gap + 1..]) returns waiting
      and algebra.evaluate(label, children) returns value {
    gives(algebra, waiting, children[gap], value)
  }
}

pub spec fn keeps_compose_law<A: Algebra>(
  algebra: A,
  outer: A.Waiting,
  inner: A.Waiting,
  x: A.Value,
) -> Bool {
  if algebra.compose(outer, inner) returns composed
      and algebra.apply(inner, x) returns y
      and algebra.apply(outer, y) returns z {
    gives(algebra, composed, x, z)
  }
}

// Whether applying this operation to x returns y.
pub spec fn gives<A: Algebra>(algebra: A, waiting: A.Waiting, x: A.Value, y: A.Value) -> Bool {
  algebra.apply(waiting, x) returns _ and identical(algebra.apply(waiting, x), y)
}

// Whether these are the values of the ordinary bottom-up fold.
pub spec fn is_fold<A: Algebra>(
  algebra: A,
  shape: Shape,
  labels: [A.Label],
  values: [A.Value],
) -> Bool {
  values.size == labels.size == shape.size() and every node in 0..values.size {
    evaluates_to(
      algebra,
      labels[node],
      shape.children(node).map(child => values[child]),
      values[node],
    )
  }
}

pub spec fn evaluates_to<A: Algebra>(
  algebra: A,
  label: A.Label,
  children: [A.Value],
  value: A.Value,
) -> Bool {
  algebra.evaluate(label, children) returns _
    and identical(algebra.evaluate(label, children), value)
}
