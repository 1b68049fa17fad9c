// Turns a table of parents into a shape, on all cores.
//
// The nodes come in *climbs*. There's one for each leaf, in the order of their rows. It starts at
// the leaf, and goes up for as long as the next row has no later leaf below it.
//
// Shuffled rows make nearly every lookup a cache miss, so the loops here ask for what they'll need
// well before they use it.

part of shape

// `labels` has each node's label, and `nodes` each row's node.
internal data Numbered<Label: Owned> { shape: Shape, labels: List<Label>, nodes: List<Size> }

// How many children each row has, and how many earlier rows have the same parent as it.
data Siblings { counts: List<u32>, ranks: List<u32> }

// The leaves among some of the rows. `marked` has the rows above them at first, and then the rows
// that later shares have taken.
data Share { leaves: List<u32>, marked: Bits }

// A row that's this far up one of a batch's climbs.
data Step { row: u32, climb: u16, height: u16 }

// How many items ahead a loop prefetches.
const lookahead = 128

// How many climbs go abreast, and how many rows they may have.
const batch_size = 256
const most_steps = 8 * batch_size

// Returns none if the rows aren't a tree, or are too many to number with u32s. A thread takes on at
// least `least_share` of them.
internal fn number_rows<Label: Owned + Copy>(
  labels: [Label],
  parents: [Size?],
  least_share: Size = 1 << 14,
) -> Numbered<Label>? {
  require labels.size == parents.size, least_share > 0
  claim if result is some(table) {
    is_table(table.shape, parents, table.nodes) and has_labels(table.labels, labels, table.nodes)
  }

  size = parents.size
  if size >= most_narrow { return none }
  if parallel.find_where(parents, parent => (parent else 0) >= size) is not none { return none }

  // The roots go below an extra row, which spares each loop a test.
  above = parallel.map(parents, parent => u32(parent else size))
  prove has_parents(above, parents)
  siblings = count_siblings(above, proof_only(parents))
  rows = try list_climbs(above, siblings.counts, max(size.ceil_div(8), least_share))

  (nodes, starts) = parallel.both_complete(
    () => scatter(rows, size, node => u32(node)),
    () => running_totals(gather(siblings.counts, rows)),
  )

  parent_nodes = parallel.filled_by(size, row => {
    nodes.prefetch(above.get(row + lookahead) else 0)
    nodes.get(above[row]) else no_parent
  })

  if not is_bottom_up(above, rows, nodes, parent_nodes) { return none }
  proof {
    prove every row, node in nodes { node < size and rows[node] == row }
    inverts_both_ways(rows, nodes)
    prove has_parent_nodes(parent_nodes, parents, nodes)
    prove has_starts(starts, parents, rows)
  }

  table: ProofOnly<List<Size?>> = proof_only(parents)
  order: ProofOnly<List<u32>> = proof_only(rows)
  (child_list, node_parents) = parallel.both_complete(
    () => list_children(above, siblings, nodes, starts, parent_nodes, table, order),
    () => gather(parent_nodes, rows),
  )

  Numbered {
    shape: assemble(child_list, starts, node_parents, table, order, proof_only(nodes)),
    labels: gather(labels, rows),
    nodes: widened(nodes),
  }
}

// Whether each row is in a climb, and comes before its parent. A climb that goes round a cycle
// breaks that. This is all that the proofs need to know about the climbs.
fn is_bottom_up(above: [u32], rows: [u32], nodes: [u32], parent_nodes: [u32]) -> Bool {
  require rows.size == above.size, nodes.size == above.size, parent_nodes.size == above.size
  claim result == every row, node in nodes {
    (node != 0 or rows[0] == row) and (node < parent_nodes[row] or above[row] == above.size)
  }

  (size, first_row) = (above.size, rows.first() else 0)
  holds_below(size, row => {
    ((nodes[row] != 0) | (row == first_row))
      & ((nodes[row] < parent_nodes[row]) | (above[row] == size))
  })
}

fn list_children(
  above: [u32],
  siblings: Siblings,
  nodes: [u32],
  starts: [u32],
  parent_nodes: [u32],
  parents: ProofOnly<List<Size?>>,
  rows: ProofOnly<List<u32>>,
) -> List<u32> {
  proved require has_parents(above, parents) and has_ranks(siblings.ranks, parents, parents.size)
  proved require are_inverse(rows, nodes) and has_parent_nodes(parent_nodes, parents, nodes)
  proved require has_starts(starts, parents, rows)
  claim has_children(result, starts, parents, rows, nodes)

  // Where each row goes in the child list. No two children share a place, since siblings have
  // different ranks. A root goes past the end.
  size = above.size
  places = parallel.filled_by(size, row => {
    starts.prefetch(parent_nodes.get(row + lookahead) else 0)
    if above[row] == size { starts[size] } else { starts[parent_nodes[row]] + siblings.ranks[row] }
  })

  scatter(places, starts[size], row => nodes[row])
}

fn assemble(
  child_list: [u32],
  take starts: List<u32>,
  take node_parents: List<u32>,
  parents: ProofOnly<List<Size?>>,
  rows: ProofOnly<List<u32>>,
  nodes: ProofOnly<List<u32>>,
) -> Shape {
  proved require are_inverse(rows, nodes) and has_starts(starts, parents, rows)
  proved require has_children(child_list, starts, parents, rows, nodes)
  proved require node_parents.size == rows.size
    and every node, row in rows { is_parent_node(node_parents[node], row, parents, nodes) }
  claim is_table(result, parents, nodes)

  prove every node in 0..rows.size {
    every at in starts[node]..starts[node + 1] {
      child_list[at] == nodes[child_rows(parents, rows[node])[at - starts[node]]]
    }
  }

  Shape { child_list: widened(child_list), starts: :narrow(starts), parents: :narrow(node_parents) }
}

fn count_siblings(above: [u32], parents: ProofOnly<List<Size?>>) -> Siblings {
  proved require has_parents(above, parents)
  claim result.counts.size == above.size + 1 and has_ranks(result.ranks, parents, parents.size)
  claim every row in 0..above.size { result.counts[row] == child_rows(parents, row).size }

  var counts = List<u32>.filled(above.size + 1, 0), ranks = List<u32>.filled(above.size, 0)
  for row, parent in above {
    invariant every other in 0..above.size { counts[other] == rows_below(parents, other, row).size }

    counts.prefetch(above.get(row + lookahead) else 0)
    ranks[row] = counts[parent]
    counts[parent] += 1
  }

  Siblings { counts, ranks }
}

// Returns each node's row, or none if some rows are above no leaf, and so on a cycle.
fn list_climbs(above: [u32], counts: [u32], share_size: Size) -> List<u32>? {
  claim if result is some(rows) { rows.size == above.size }

  size = above.size
  var shares = parallel.filled_by(size.ceil_div(share_size), share => {
    leaves = leaves_in(counts, share * share_size, min((share + 1) * share_size, size))
    Share { marked: ancestors_of(leaves, above), leaves }
  })

  // A share's climbs get the rows that no later share is below.
  var taken = only_the_extra_row(size), bounds = List.filled(shares.size + 1, size)
  for at in reverse 0..shares.size {
    edit share = shares[at]
    var gained = share.leaves.size
    for word, edit bits in share.marked.words {
      gained += (bits & ~taken.words[word]).count_ones()
      (bits, taken.words[word]) = (taken.words[word], taken.words[word] | bits)
    }

    bounds[at] = bounds[at + 1] - gained
  }

  if bounds[0] != 0 { return none }

  var rows = List<u32>.filled(size, 0)
  parallel.parts(edit rows, bounds, (at, edit part) => {
    climb(shares[at].leaves, above, shares[at].marked, edit part)
  })

  rows
}

fn only_the_extra_row(size: Size) -> Bits {
  var rows = Bits.new(size + 1)
  rows.add(size)
  rows
}

fn leaves_in(counts: [u32], start: Int, end: Int) -> List<u32> {
  var leaves = List<u32>.filled(end - start, 0), found = 0
  for row in start..end {
    leaves[found] = u32(row)
    found += Int(counts[row] == 0)
  }

  leaves.truncate(found)
  leaves
}

fn ancestors_of(leaves: [u32], above: [u32]) -> Bits {
  var ancestors = only_the_extra_row(above.size), level = copy leaves
  while not level.is_empty() {
    var kept = 0
    for at in 0..level.size {
      above.prefetch(level.get(at + lookahead) else 0)
      parent = above[level[at]]
      level[kept] = parent
      kept += Int(not ancestors.has(parent))
      ancestors.add(parent)
    }

    level.truncate(kept)
  }

  ancestors
}

// Fills `rows` with these leaves' climbs. It goes from the last to the first, so that each just
// ends at a row that's taken.
fn climb(leaves: [u32], above: [u32], take taken: Bits, edit rows: [u32]) {
  var end = rows.size
  var steps = List.filled(min(most_steps, 2 * rows.size), Step { row: 0, climb: 0, height: 0 })
  for at in reverse 0..leaves.size.ceil_div(batch_size) {
    batch = leaves.chunk_up_to(at, batch_size)
    end -= climb_abreast(batch, above, edit taken, edit steps, edit rows[..end])
      else climb_in_turn(batch, above, edit taken, edit rows[..end])
  }
}

// Puts the climbs at the end of `rows`, and returns how many rows they have.
fn climb_in_turn(leaves: [u32], above: [u32], edit taken: Bits, edit rows: [u32]) -> Int {
  var end = rows.size
  for leaf in reverse leaves {
    var row = above[leaf], start = end - 1
    rows[start] = leaf
    while not taken.has(row) {
      taken.add(row)
      start -= 1
      rows[start] = row
      row = above[row]
    }

    rows[start..end].reverse()
    end = start
  }

  rows.size - end
}

// Does the same a level at a time, with no branch that depends on the rows. Returns none, and takes
// nothing, if the climbs are long or two of them meet. That's rare in a bushy, shuffled table.
fn climb_abreast(
  leaves: [u32],
  above: [u32],
  edit taken: Bits,
  edit steps: [Step],
  edit rows: [u32],
) -> Int? {
  for at, leaf in leaves { steps[at] = Step { row: leaf, climb: u16(at), height: 0 } }

  var lengths = [u32(0); batch_size], level_start = 0, count = leaves.size
  while level_start < count {
    level_end = count
    if 2 * level_end - level_start > steps.size { return none }
    for step in steps[level_start..level_end] { above.prefetch(step.row) }
    for at in level_start..level_end {
      step = steps[at]
      lengths[step.climb] += 1
      steps[count] = Step { row: above[step.row], climb: step.climb, height: step.height + 1 }
      count += Int(not taken.has(above[step.row]))
    }

    level_start = level_end
  }

  var have_met = false
  for step in steps[leaves.size..count] {
    have_met = have_met | taken.has(step.row)
    taken.add(step.row)
  }

  if have_met {
    for step in steps[leaves.size..count] { taken.remove(step.row) }
    return none
  }

  var starts = [0; batch_size], start = rows.size - count
  for at in 0..leaves.size {
    starts[at] = start
    start += lengths[at]
  }

  for step in steps[..count] { rows[starts[step.climb] + step.height] = step.row }
  count
}

fn widened(numbers: [u32]) -> List<Size> {
  claim result == numbers

  parallel.map(numbers, number => Size(number))
}

fn running_totals(counts: [u32]) -> List<u32> {
  claim result.size == counts.size + 1 and result[0] == 0
  claim every at, count in counts { result[at + 1] == result[at] + count }
  claim is_rising(result)

  var totals = List<u32>.filled(counts.size + 1, 0), total: u32 = 0
  for at, count in counts {
    total += count
    totals[at + 1] = total
  }

  totals
}

fn gather<T: Owned + Copy>(items: [T], places: [u32]) -> List<T> {
  claim result.size == places.size
  claim every at, place in places { place < items.size and identical(result[at], items[place]) }

  parallel.filled_by(places.size, at => {
    items.prefetch(places.get(at + lookahead) else 0)
    copy items[places[at]]
  })
}

// Returns a list of this size that has `item(at)` at `places[at]`, for the places that are in it.
inline fn scatter(places: [u32], size: Size, item: pure fn(Int) -> u32) -> List<u32> {
  claim result.size == size
  claim every place, found in result {
    (any at in 0..places.size { places[at] == place and found == item(at) })
      or (found == 0 and every other in places { other != place })
  }

  var items = List<u32>.filled(size, 0)
  for at, place in places {
    items.prefetch(places.get(at + lookahead) else 0)
    if place < size { items[place] = item(at) }
  }

  items
}
