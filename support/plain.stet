// The slow model that the tests and the scripts compare the package with.

import treefold { Algebra, Shape }

// The ordinary bottom-up fold.
pub fn plain_fold<A: Algebra>(algebra: A, shape: Shape, labels: [A.Label]) -> List<A.Value> {
  var values = List<A.Value>()
  for node, label in labels {
    values.push(algebra.evaluate(label, shape.children(node).map(child => values[child])))
  }

  values
}
