// What a user has to say about their operations. They need this module only to prove them lawful.
//
// Each importer's release proves the package's claims again, for its own operations. So that those
// proofs can't get lost in code that we've never seen, claims name the operations only through
// opaque spec functions: `is_lawful`, `evaluates_to` and `applies_to`.

pub module

part proofs/algebra

import ./cell { AsIs, Cell, Inputs, Optional, Packs, holds, surround, values_of }
import ./shape as shapes

// A public module has to name the types that its signatures lead to.
pub type Shape = shapes.Shape
pub type BadChild = shapes.BadChild

// How a node's value comes from its children's, and how nodes that await one value compose.
//
// An algebra is lawful if these hold for all arguments:
//
//     apply(partial(label, before, after), x) == evaluate(label, before + [x] + after)
//     apply(compose(outer, inner), x) == apply(outer, apply(inner, x))
//
// Nothing has to be commutative. An operation that can go wrong, such as a division, should say so
// in its Value.
pub trait Algebra {
  type Label: Owned
  type Value: Owned + Copy

  // A function of one Value, as data. Rounds only save time if composing keeps it small.
  type Waiting: Owned + Copy

  // The ordinary fold's step. A leaf has no children.
  evaluate(self, label: Self.Label, children: [Self.Value]) -> Self.Value uses nothing

  // What a node will do with its one missing child, given the children on either side of it.
  partial(
    self,
    label: Self.Label,
    before: [Self.Value],
    after: [Self.Value],
  ) -> Self.Waiting uses nothing

  // The operation that does `inner`, and then `outer`.
  compose(self, outer: Self.Waiting, inner: Self.Waiting) -> Self.Waiting uses nothing

  apply(self, waiting: Self.Waiting, value: Self.Value) -> Self.Value uses nothing

  // Whether this operation takes x to y. It's only for the laws, so leave it out, unless `apply`
  // can overflow and you want to prove them. Then say what it would give if it couldn't.
  spec gives(self, waiting: Self.Waiting, x: Self.Value, y: Self.Value) -> Bool {
    applies_to(self, waiting, x, y)
  }

  // Leave out the rest. It's how a run calls the functions above, and the supplied algebras replace
  // it with faster code. Whatever code is used has to prove these claims.
  type Cell: Cell<Self.Value> = Optional<Self.Value>
  type Packed: Packs<Self.Waiting> = AsIs<Self.Waiting>

  // Whether jobs take so little time that thousands in a row can go to one core.
  const is_cheap: Bool = false

  evaluate_inputs(self, label: Self.Label, children: Inputs<Self.Cell>) -> Self.Value uses nothing {
    claim every values: List<Self.Value> {
      every value: Self.Value {
        if holds(children, values) and evaluates_to(self, label, values, value) {
          identical(result, value)
        }
      }
    }

    found = values_of<Self.Value, Self.Cell>(children)
    prove every values: List<Self.Value> {
      if holds(children, values) { identical(values, found) }
    }

    @evaluate(label, found)
  }

  partial_inputs(
    self,
    label: Self.Label,
    before: Inputs<Self.Cell>,
    after: Inputs<Self.Cell>,
  ) -> Self.Packed uses nothing {
    claim every values: List<Self.Value> {
      every value: Self.Value {
        if is_lawful(self)
            and surround(before, after, values, before.size())
            and evaluates_to(self, label, values, value) {
          @gives(result.unpacked(), values[before.size()], value)
        }
      }
    }

    earlier = values_of<Self.Value, Self.Cell>(before)
    later = values_of<Self.Value, Self.Cell>(after)
    waiting = @partial(label, earlier, later)
    prove every values: List<Self.Value> {
      every value: Self.Value {
        if is_lawful(self)
            and surround(before, after, values, before.size())
            and evaluates_to(self, label, values, value) {
          @gives(waiting, values[before.size()], value)
        }
      }
    } by {
      prove identical(values[..before.size()], earlier)
        and identical(values[before.size() + 1..], later)
      prove keeps_partial_law(self, label, values, before.size())
    }

    Self.Packed.pack(waiting)
  }

  compose_packed(self, outer: Self.Packed, inner: Self.Packed) -> Self.Packed uses nothing {
    claim if is_lawful(self) {
      composes(self, outer.unpacked(), inner.unpacked(), result.unpacked())
    }

    Self.Packed.pack(outer.unpack(last => inner.unpack(first => @compose(last, first))))
  }

  apply_packed(self, waiting: Self.Packed, value: Self.Value) -> Self.Value uses nothing {
    claim every y: Self.Value {
      if is_lawful(self) and @gives(waiting.unpacked(), value, y) { identical(result, y) }
    }

    waiting.unpack(operation => @apply(operation, value))
  }
}

// The two laws above, for all arguments. Where the right side of one returns, so must its `apply`,
// unless the algebra has a `gives` of its own. `apply` then has to agree with that where it
// returns.
pub spec fn is_lawful<A: Algebra>(algebra: A) -> Bool {
  opaque

  (every label: A.Label {
    every children: List<A.Value> {
      every gap in 0..children.size { keeps_partial_law(algebra, label, children, gap) }
    }
  })
    and (every outer: A.Waiting {
      every inner: A.Waiting {
        if algebra.compose(outer, inner) returns both { composes(algebra, outer, inner, both) }
      }
    })
    and every waiting: A.Waiting {
      every x: A.Value {
        every y: A.Value {
          if algebra.gives(waiting, x, y) and algebra.apply(waiting, x) returns found {
            identical(found, y)
          }
        }
      }
    }
}

pub spec fn keeps_partial_law<A: Algebra>(
  algebra: A,
  label: A.Label,
  children: [A.Value],
  gap: Size,
) -> Bool {
  require gap < children.size

  if algebra.partial(label, children[..gap], children[gap + 1..]) returns waiting
      and algebra.evaluate(label, children) returns value {
    algebra.gives(waiting, children[gap], value)
  }
}

// Whether `both` does `inner`, and then `outer`.
pub spec fn composes<A: Algebra>(
  algebra: A,
  outer: A.Waiting,
  inner: A.Waiting,
  both: A.Waiting,
) -> Bool {
  every x: A.Value {
    every y: A.Value {
      every z: A.Value {
        if algebra.gives(inner, x, y) and algebra.gives(outer, y, z) { algebra.gives(both, x, z) }
      }
    }
  }
}

// Whether these are the values of the ordinary bottom-up fold.
pub spec fn is_fold<A: Algebra>(
  algebra: A,
  shape: Shape,
  labels: [A.Label],
  values: [A.Value],
) -> Bool {
  values.size == labels.size == shape.size() and every node in 0..values.size {
    evaluates_to(
      algebra,
      labels[node],
      shape.children(node).map(child => values[child]),
      values[node],
    )
  }
}

pub spec fn evaluates_to<A: Algebra>(
  algebra: A,
  label: A.Label,
  children: [A.Value],
  value: A.Value,
) -> Bool {
  opaque

  algebra.evaluate(label, children) returns _
    and identical(algebra.evaluate(label, children), value)
}

pub spec fn applies_to<A: Algebra>(algebra: A, waiting: A.Waiting, x: A.Value, y: A.Value) -> Bool {
  opaque

  algebra.apply(waiting, x) returns _ and identical(algebra.apply(waiting, x), y)
}
