// Which path a round takes, and why. All paths give the same values, and differ only in speed.
//
// `run_round` takes the first of these that fits.
// 1. *Job by job*, if the operations aren't cheap, the round is small, or its shares aren't fair.
//    The other two paths give a whole share to one core, which could then leave the rest idle. This
//    one spreads single jobs over the cores, but has to hold all of their outcomes at once.
// 2. *By waves* (waves.stet), if the round is *scattered*, which means that many of its jobs read
//    far-off nodes. Few of those could be done in place, so all jobs make outcomes, but only a few
//    blocks' outcomes are held at a time.
// 3. *In place* (in_place.stet) otherwise. Most jobs then read only their own block, and so can
//    store what they make at once, with no outcome.
//
// A caller who does the jobs is in effect on the first path. On any path, a scattered round's jobs
// prefetch as they make their outcomes (prefetch.stet). recording.stet says how those are recorded.

part of board

// The thresholds are counts of jobs. They scale with a block, so that tests with small blocks take
// every path.

// A smaller round may have too few shares to keep the cores busy.
inline fn Board.least_for_shares(self) -> Int { 4 * @block_size() }

// A wave takes on shares until it has this many jobs. That's enough for several cores, and few
// enough that the outcomes stay in the cache.
inline fn Board.wave_size(self) -> Int { 4 * @block_size() }

// A smaller round is too quick to be worth sampling, and an empty one has nothing to sample.
inline fn Board.least_to_sample(self) -> Int { @block_size() / 16 + 1 }

// Fewer outcomes aren't worth sharing among the cores.
inline fn Board.least_to_record_in_parallel(self) -> Int { (@block_size() + 1) / 2 }

// A round is scattered if over a sixth of a sample of its jobs read a node that's more than a block
// away.
const sample_count = 32
const most_far_samples = sample_count / 6

internal fn Board.run_round(edit self) {
  proved require @is_at_start()
  claim @is_over()

  if A.is_cheap and @jobs.size >= @least_for_shares() {
    shares = @shares()
    if @are_fair(shares) {
      if @is_scattered { @run_by_waves(shares) } else { @run_in_place(shares) }
      return
    }
  }

  @run_job_by_job()
}

// A share can only outgrow its block in a sweep whose nodes are far out of order.
fn Board.are_fair(self, shares: [Int]) -> Bool {
  for at in 1..shares.size {
    if shares[at] - shares[at - 1] > @block_size() { return false }
  }

  true
}

fn Board.looks_scattered(self) -> Bool {
  if @jobs.size < @least_to_sample() { return false }

  var far_samples = 0
  for sample in 0..sample_count {
    node = @jobs[@jobs.size * (2 * sample + 1) / (2 * sample_count)].node()
    children = @shape.children(node).first_items(most_to_prefetch)
    far_samples += Int(children.any(child => node - child > @block_size()))
  }

  far_samples > most_far_samples
}

fn Board.run_job_by_job(edit self) {
  proved require @is_at_start()
  claim @is_over()

  outcomes = @work_all()
  @record_in_order(outcomes)
}

fn Board.work_all(self) -> List<Outcome<A>> {
  proved require @is_at_start()
  claim result.size == @jobs.size
    and every index, outcome in result { @known().is_outcome(@jobs, index, outcome) }

  parallel.filled_by(@jobs.size, index => @work(index))
}
