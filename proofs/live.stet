// Why a live tree's reads aren't affected by an update that's under way.

part of live

// The memo as it was before any update that's under way.
//
// It's `inline` for importers: otherwise the prover can't tell that this copy of an algebra that
// holds a function acts as the original does. See proofs/algebra.stet.
inline spec fn LiveTree.shown(self) -> Snapshot<A> {
  slots = range_list(0, @size()).map(step => @old_slots.get(step) else @memo.made_by(step))
  Snapshot { ..@memo.snapshot(), labels: @labels(), slots }
}

// The list, with the map's items in place of its own.
spec fn overlaid<T: Owned>(items: [T], others: Map<Size, T>) -> List<T> {
  range_list(0, items.size).map(at => others.get(at) else items[at])
}

// `after` is the same, but with only the map's first `done` items.
spec fn is_partly_overlaid<T: Owned>(
  items: [T],
  others: Map<Size, T>,
  done: Int,
  after: [T],
) -> Bool {
  after.size == items.size and every at, item in after {
    if others.position(at) is some(place) and place < done {
      identical(item, others[at])
    } else {
      identical(item, items[at])
    }
  }
}

// These are the fold's values, and all that reads look at agrees with them.
spec fn LiveTree.has_kept(self, values: [A.Value]) -> Bool {
  @folds_to(values) and every step, slot in @shown().slots { @shown().is_right(step, slot, values) }
}

// The map has just the nodes in `changes`, and takes `after` back to `before`.
spec fn has_old_labels<Label: Owned>(
  old_labels: Map<Size, Label>,
  before: [Label],
  after: [Label],
  changes: [(Size, Label)],
) -> Bool {
  after.size == before.size
    and (every change in changes { old_labels.has(change.0) })
    and (every node, _ in old_labels { changes.any(change => change.0 == node) })
    and every node, label in before { identical(old_labels.get(node) else after[node], label) }
}

spec fn has_old_slots<A: Algebra>(
  slots: Map<Size, Slot<A>>,
  memo: Memo<A>,
  rounds: [List<Job>],
) -> Bool {
  (every step, slot in slots {
    memo.can_hold(step, slot) and identical(slot, memo.made_by(step))
  })
    and every jobs in rounds {
      every job in jobs { slots.has(step_of(job)) }
    }
}

proof fn shows_the_memo<A: Algebra>(live: LiveTree<A>) {
  claim if not live.is_updating() { identical(live.shown(), live.memo.snapshot()) }
}

// Starting an update sets aside all that it changes, and unsettles only steps that it will redo.
proof fn keeps_what_it_showed<A: Algebra>(
  before: LiveTree<A>,
  after: LiveTree<A>,
  changes: [(Size, A.Label)],
) {
  spec was = before.memo.snapshot()

  require not before.is_updating()
  require identical(after.memo.snapshot(), Snapshot { ..was, labels: after.memo.labels })
  require has_old_labels(after.old_labels, was.labels, after.memo.labels, changes)
  require has_old_slots(after.old_slots, after.memo, after.rounds)
  require every node, _ in after.old_labels {
    node < was.size() and was.wiring.is_due(after.rounds, was.wiring.steps[node].label_reader)
  }

  claim identical(after.labels(), was.labels) and identical(before.labels(), was.labels)
  claim if before.is_sound() { after.is_sound() }

  shows_the_memo(before)
  starts_rounds(was, after.memo.snapshot(), after.rounds)
  prove identical(after.shown(), was)
}

proof fn counts_nodes_once<Label: Owned>(
  old_labels: Map<Size, Label>,
  changes: [(Size, Label)],
  jobs: Int,
  limit: Int,
) {
  require 0 <= limit, jobs <= limit * old_labels.size
  require every node, _ in old_labels { changes.any(change => change.0 == node) }
  claim every nodes: List<Size> {
    if changes.all(change => nodes.has(change.0)) { jobs <= limit * nodes.size }
  } by {
    pigeonhole(old_labels.keys(), node => node, nodes)
  }
}

proof fn has_the_values<A: Algebra>(live: LiveTree<A>) {
  claim every values: List<A.Value> {
    if live.is_sound() and live.folds_to(values) { live.has_kept(values) }
  } by {
    is_all_right(live.shown(), values, 5 * live.size().bit_width())
  }
}
