// Runs a round a few blocks at a time. Each of those *waves* makes its outcomes, and records them.
// So the outcomes stay in the cache, and reuse the same memory.

part of board

fn Board.run_by_waves(edit self, shares: [Int]) {
  proved require A.is_cheap
  proved require @is_at_start() and are_shares(shares, @blocks.size, @jobs.size)
  claim @is_over()

  var first = 0
  while first < @blocks.size {
    // The earlier blocks' shares are done, and the rest are as they were.
    invariant 0 <= first <= @blocks.size == shares.size - 1 and @has_done_before(shares[first])

    width =
      shares[first..@blocks.size].partition_point(start => start < shares[first] + @wave_size())
    @run_wave(first, shares[first..=first + width])
    first += width
  }
}

// `shares` has those of some blocks, from `first` on.
fn Board.run_wave(edit self, first: Int, shares: [Int]) {
  proved require not shares.is_empty()
    and is_rising(shares)
    and 0 <= shares[0]
    and shares[shares.size - 1] <= @jobs.size
  proved require @has_done_before(shares[0])
  claim @has_done_before(shares[shares.size - 1]) and @blocks.size == old @blocks.size

  outcomes = parallel.filled_by(shares.size - 1, at => @work_range(shares[at], shares[at + 1]))
  spec made = outcomes
  @record_wave(first, outcomes)
  proof ends_wave(@known(), @jobs, shares, made, (old self).slots(), @slots())
}

inline fn Board.work_range(self, start: Int, end: Int) -> List<Outcome<A>> {
  proved require @is_midway() and every index in start..end { @has_left(index) }
  claim result.size == end - start
  claim every place, outcome in result { @known().is_outcome(@jobs, start + place, outcome) }

  List.filled_by(end - start, place => @work(start + place))
}
