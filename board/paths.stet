// Which path a round takes.

part of board

// How many jobs are looked at to tell whether a round is scattered.
const sample_count = 32

fn Board.count_far_samples(self) -> Int {
  var count = 0
  for sample in 0..sample_count {
    node = @jobs[@jobs.size * (2 * sample + 1) / (2 * sample_count)].node()
    children = @shape.children(node).first_items(most_to_prefetch)
    count += Int(children.any(child => node - child > @block_size()))
  }

  count
}

internal fn Board.run_round(edit self) {
  proved require @is_at_start()
  claim @is_over()

  // Blocks only keep the cores busy if there are enough shares, and none has too much work.
  if A.is_cheap and @jobs.size >= 4 * @block_size() {
    shares = @shares()
    if @are_fair(shares) {
      if @is_scattered { @run_by_waves(shares) } else { @run_in_place(shares) }
      return
    }
  }

  @run_job_by_job()
}

fn Board.run_job_by_job(edit self) {
  proved require @is_at_start()
  claim @is_over()

  outcomes = @work_all()
  @record_in_order(outcomes)
}

fn Board.work_all(self) -> List<Outcome<A>> {
  proved require @is_at_start()
  claim result.size == @jobs.size
    and every index, outcome in result { @known().is_outcome(@jobs, index, outcome) }

  parallel.filled_by(@jobs.size, index => @work(index))
}

// A share can only outgrow its block in a sweep whose nodes are far out of order.
fn Board.are_fair(self, shares: [Int]) -> Bool {
  claim if result { is_rising(shares) }

  for at in 1..shares.size {
    if not (0 <= shares[at] - shares[at - 1] <= @block_size()) { return false }
  }

  true
}
