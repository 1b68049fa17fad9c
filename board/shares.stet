// Which of a round's jobs are each block's.
//
// A round's jobs come in the order of their nodes, or in the sweep nearly so, and so each block has
// a *share* of them. A *stray* is an outcome that turns out to be for another block.

part of board

// Where each block's share of the jobs starts, and lastly where they end.
fn Board.shares(self) -> List<Int> {
  claim result.size == @blocks.size + 1 and result[0] == 0
  claim if every job in @jobs { job.node() < @labels.size } { result[@blocks.size] == @jobs.size }

  // Whatever order the jobs are in, no share starts before an earlier one.
  claim is_rising(result)

  shares = parallel.filled_by(@blocks.size + 1, at => {
    share_start(@jobs, at * @block_size(), 0, @jobs.size)
  })

  prove every later in 0..shares.size {
    every earlier in 0..later { shares[earlier] <= shares[later] }
  } by {
    starts_in_order(@jobs, earlier * @block_size(), later * @block_size(), 0, @jobs.size)
  }

  shares
}

// A binary search, from `low` up to `high`, for the first job at or after this node. A sweep's jobs
// aren't sorted, so there it only finds some place where they cross the node.
//
// `partition_point` won't do, since it's only for sorted items.
fn share_start(jobs: [Job], node: Int, low: Int, high: Int) -> Int {
  require 0 <= low <= high <= jobs.size
  decreases high - low
  claim result == search_end(jobs, node, low, high)
  claim result == low or jobs[result - 1].node() < node
  claim result == high or jobs[result].node() >= node

  if low == high { return low }

  middle = low + (high - low) / 2
  if jobs[middle].node() < node {
    share_start(jobs, node, middle + 1, high)
  } else {
    share_start(jobs, node, low, middle)
  }
}

// The same search, for the lemma below. One about `share_start` itself is proved here, but not in
// every importer's release.
spec fn search_end(jobs: [Job], node: Int, low: Int, high: Int) -> Int {
  require 0 <= low <= high <= jobs.size
  decreases high - low
  claim low <= result <= high

  if low == high { return low }

  middle = low + (high - low) / 2
  if jobs[middle].node() < node {
    search_end(jobs, node, middle + 1, high)
  } else {
    search_end(jobs, node, low, middle)
  }
}

// Two searches take the same steps until they part, and then the later node's goes up.
proof fn starts_in_order(jobs: [Job], earlier: Int, later: Int, low: Int, high: Int) {
  require 0 <= low <= high <= jobs.size, earlier <= later
  decreases high - low
  claim search_end(jobs, earlier, low, high) <= search_end(jobs, later, low, high)

  if low == high { return }

  middle = low + (high - low) / 2
  starts_in_order(jobs, earlier, later, low, middle)
  starts_in_order(jobs, earlier, later, middle + 1, high)
}
