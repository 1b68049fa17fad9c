// Operations and labels for the tests to share, whose values show any mistake in a fold.

import ./algebra { Algebra }
import ./shape { Shape }

// Writes each subtree out in full, so that a child that's lost, repeated or moved always shows.
pub data Spelling {}

pub Spelling is Algebra {
  Label = Int
  Value = Text
  Waiting = (Text, Text)

  fn evaluate(self, label: Int, children: [Text]) -> Text { "{label}({children.join("")})" }

  fn partial(self, label: Int, before: [Text], after: [Text]) -> (Text, Text) {
    ("{label}({before.join("")}", "{after.join("")})")
  }

  fn compose(self, outer: (Text, Text), inner: (Text, Text)) -> (Text, Text) {
    (outer.0 + inner.0, inner.1 + outer.1)
  }

  fn apply(self, waiting: (Text, Text), value: Text) -> Text { "{waiting.0}{value}{waiting.1}" }
}

// The same, but a run may do its jobs by blocks, as it does the supplied algebras'.
pub data CheapSpelling {}

pub CheapSpelling is Algebra {
  Label = Int
  Value = Text
  Waiting = (Text, Text)
  is_cheap = true

  fn evaluate(self, label: Int, children: [Text]) -> Text { Spelling {}.evaluate(label, children) }

  fn partial(self, label: Int, before: [Text], after: [Text]) -> (Text, Text) {
    Spelling {}.partial(label, before, after)
  }

  fn compose(self, outer: (Text, Text), inner: (Text, Text)) -> (Text, Text) {
    Spelling {}.compose(outer, inner)
  }

  fn apply(self, waiting: (Text, Text), value: Text) -> Text { Spelling {}.apply(waiting, value) }
}

// Labels each node with its own number.
pub fn numbers(shape: Shape) -> List<Int> { List.filled_by(shape.size(), node => node) }
