// How a run stores values, and lends them to a job without copying them.
//
// Callers have no use for this module. It is only public because Algebra names its types.

pub module

// A place for one node's value. It's blank until the node is finished.
internal trait Cell<Value: Owned + Copy>: Owned + Copy {
  blank() -> Self uses nothing
  of(take value: Value) -> Self uses nothing

  // These two are only for cells that aren't blank.
  value(self) -> read Value uses nothing
  into_values(take cells: List<Self>) -> List<Value> uses nothing
}

// The cell for any type of value.
pub type Optional<Value: Owned + Copy> { held: Value? }

pub Optional<Value: Owned + Copy> is Cell<Value> {
  fn blank() -> Optional<Value> { Optional { held: none } }

  fn of(take value: Value) -> Optional<Value> { Optional { held: value } }

  fn value(self) -> read Value {
    @held else panic("a job's inputs are finished in earlier rounds")
  }

  fn into_values(take cells: List<Optional<Value>>) -> List<Value> {
    var values = List<Value>()
    values.reserve_exact(cells.size)
    for cell in take cells {
      values.push(take cell.held else panic("a plan finishes every node"))
    }

    values
  }
}

// The cells of some of a node's children, in order. `cells` starts at node `first`.
pub type Inputs<C: Owned> { internal cells: [C], internal first: Size, internal nodes: [Size] }

internal inline fn Inputs.get(self, at: Int) -> read C { @cells[@nodes[at] - @first] }

internal inline fn values_of<Value: Owned + Copy, C: Cell<Value>>(
  inputs: Inputs<C>,
) -> List<Value> {
  List.filled_by(inputs.nodes.size, at => copy inputs.get(at).value())
}
