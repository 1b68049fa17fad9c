// Identical algebras do the same. The prover sees that by itself, unless an algebra is a small
// record that holds a function, which it compares field by field. For the same reason, each spec
// function that returns a copy of the algebra, alone or in a Known or a Snapshot, is `inline`.
//
// This project's proofs can pass where an importer's fail, so run slow/importer.sh after changing
// any of that.

part of algebra

// The prover applies this wherever a proof has two names for an algebra.
proof fn acts_the_same<A: Algebra>(a: A, b: A) {
  about is_lawful(a), is_lawful(b)
  claim if identical(a, b) { acts_as(a, b) }

  if identical(a, b) {
    acts_the_same_when_padded(Padded { algebra: a }, Padded { algebra: b })
  }
}

// It has enough fields to be compared as a whole.
spec data Padded<A: Algebra> { algebra: A, x: Int = 0, y: Int = 0, z: Int = 0 }

proof fn acts_the_same_when_padded<A: Algebra>(a: Padded<A>, b: Padded<A>) {
  require identical(a, b)
  claim acts_as(a.algebra, b.algebra)
}

inline spec fn acts_as<A: Algebra>(a: A, b: A) -> Bool {
  is_lawful(a) == is_lawful(b)
    and (every label: A.Label {
      every children: List<A.Value> {
        every value: A.Value {
          evaluates_to(a, label, children, value) == evaluates_to(b, label, children, value)
        }
      }
    })
    and every waiting: A.Waiting {
      every x: A.Value {
        every y: A.Value { applies_to(a, waiting, x, y) == applies_to(b, waiting, x, y) }
      }
    }
}
