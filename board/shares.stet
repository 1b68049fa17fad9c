// Which of a round's jobs are each block's.
//
// A round's jobs come in the order of their nodes, or in the sweep nearly so, and so each block has
// a *share* of them. A *stray* is an outcome that turns out to be for another block.

part of board

// Where each block's share of the jobs starts, and lastly where they end.
//
// A sweep's jobs aren't sorted, but a binary search for a later block still can't end at an earlier
// job. `record_halves` relies on that, and would panic on shares that went backward.
fn Board.shares(self) -> List<Int> {
  claim result.size == @blocks.size + 1 and result[0] == 0
  claim if every job in @jobs { job.node() < @labels.size } { result[@blocks.size] == @jobs.size }

  parallel.filled_by(@blocks.size + 1, at => {
    @jobs.partition_point(job => job.node() < at * @block_size())
  })
}
