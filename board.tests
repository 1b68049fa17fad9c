// Where the shares of these nodes' jobs start, for four blocks of four nodes.
fn starts(nodes: [u8]) -> List<Int> {
  jobs = nodes.map(node => Job.finish(node % 16))
  List.filled_by(5, block => share_start(jobs, 4 * block, 0, jobs.size))
}

test "jobs that are in order are each in their own block's share" {
  expect starts([0, 3, 4, 12, 13, 15]) == [0, 2, 3, 3, 6]
  expect starts([]) == [0, 0, 0, 0, 0]
}

test "jobs in any order are each in just one share" (nodes: List<u8>) {
  shares = starts(nodes)
  expect shares.is_sorted() and shares[0] == 0 and shares[4] == nodes.size
}
