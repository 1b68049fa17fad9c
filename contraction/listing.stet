// A round's third step, which writes out its jobs, and those of its round of the sweep.

part of contraction

fn Contraction.jobs(self, bounds: [Int], plain: ProofOnly<Remains>) -> List<Job> {
  proved require @fits(plain)
    and @has_all_pairs(plain)
    and are_bounds(plain, :busy, bounds, @live.size)
  claim result == plain.jobs()

  proof lists_by_place(plain, :busy, @live.size * sector_size)
  var jobs = List.filled(bounds[bounds.size - 1], Job.finish(0))
  parallel.parts(edit jobs, bounds, (sector, edit own) => {
    @list_sector(sector, edit own, true, plain)
  })

  jobs
}

// A join skips its inner node, which can be finished once all of the later rounds are over.
fn Contraction.recovery_jobs(self, bounds: [Int], plain: ProofOnly<Remains>) -> List<Job> {
  proved require @fits(plain)
    and @has_all_pairs(plain)
    and are_bounds(plain, :outer, bounds, @live.size)
  claim result == plain.recovery()

  proof lists_by_place(plain, :outer, @live.size * sector_size)
  var jobs = List.filled(bounds[bounds.size - 1], Job.finish(0))
  parallel.parts(edit jobs, bounds, (sector, edit own) => {
    @list_sector(sector, edit own, false, plain)
  })

  jobs
}

// Writes a sector's share of this round's jobs, or else of those that recover its skipped nodes.
inline fn Contraction.list_sector(
  self,
  sector: Int,
  edit jobs: [Job],
  is_now: Bool,
  plain: ProofOnly<Remains>,
) {
  spec role = if is_now { Role.busy } else { Role.outer }
  spec base = plain.count(role, sector * sector_size)
  proved require @fits(plain) and @has_all_pairs(plain) and 0 <= sector < @live.size
  proved require jobs.size == in_sector(plain, role, sector, 64)
  claim every place, job in jobs { job == job_at(plain, role, base + place) }

  var count = 0
  proof skips_dead_groups(plain, role, sector, @live[sector])
  each_bit(@live[sector], at => {
    invariant 0 <= count == in_sector(plain, role, sector, at)
    invariant every place in 0..min(count, jobs.size) {
      jobs[place] == job_at(plain, role, base + place)
    }

    proof opens_group(plain, @groups, 64 * sector + at, plain.size())
    group = @groups[64 * sector + at]
    count += if is_now {
      list_jobs(64 * sector + at, group, @awaited, edit jobs[count..], plain)
    } else {
      list_recovery(64 * sector + at, group, @awaited, edit jobs[count..], plain)
    }
  })
}

// Writes a group's jobs at the start of the list, and returns how many there are.
inline fn list_jobs(
  at: Int,
  group: Group,
  awaited: [Size],
  edit jobs: [Job],
  plain: ProofOnly<Remains>,
) -> Int {
  spec base = plain.count(:busy, 64 * at)
  proved require 0 <= at and knows_all(plain, awaited)
  proved require marks(plain, group.leaves, :leaf, at) and marks(plain, group.outers, :outer, at)
  claim 0 <= result == plain.count(:busy, 64 * at + 64) - base
  claim every place in 0..min(result, jobs.size) {
    jobs[place] == job_at(plain, :busy, base + place)
  }

  (first, busy) = (64 * at, group.leaves | group.outers)
  spec end = min(busy.count_ones(), jobs.size)
  proof {
    places_in_group(plain, :busy, busy, at)
    prove every place in 0..end {
      node = nth(plain, :busy, base + place)
      has_bit(if plain.is_leaf(node) { group.leaves } else { group.outers }, node - first)
        and ones_below(busy, node - first) == place
    }
  }

  each_bit(group.leaves, bit => {
    invariant every place in 0..end {
      node = nth(plain, :busy, base + place)
      if node < first + bit and plain.is_leaf(node) {
        jobs[place] == job_at(plain, :busy, base + place)
      }
    }

    jobs[ones_below(busy, bit)] = :finish(first + bit)
  })

  each_bit(group.outers, bit => {
    invariant every place in 0..end {
      node = nth(plain, :busy, base + place)
      if node < first + bit or plain.is_leaf(node) {
        jobs[place] == job_at(plain, :busy, base + place)
      }
    }

    (outer, inner) = (first + bit, awaited[first + bit])
    prove plain.is_outer(outer) and inner == plain.awaited(outer)
    prove plain.job(outer) == :join(Join { outer, inner, source: awaited[inner] })
    jobs[ones_below(busy, bit)] = :join(Join { outer, inner, source: awaited[inner] })
  })

  busy.count_ones()
}

inline fn list_recovery(
  at: Int,
  group: Group,
  awaited: [Size],
  edit jobs: [Job],
  plain: ProofOnly<Remains>,
) -> Int {
  spec base = plain.count(:outer, 64 * at)
  proved require 0 <= at and knows_all(plain, awaited) and marks(plain, group.outers, :outer, at)
  claim 0 <= result == plain.count(:outer, 64 * at + 64) - base
  claim every place in 0..min(result, jobs.size) {
    jobs[place] == job_at(plain, :outer, base + place)
  }

  proof places_in_group(plain, :outer, group.outers, at)
  each_bit(group.outers, bit => {
    invariant every place in 0..min(group.outers.count_ones(), jobs.size) {
      if nth(plain, :outer, base + place) < 64 * at + bit {
        jobs[place] == job_at(plain, :outer, base + place)
      }
    }

    jobs[ones_below(group.outers, bit)] = :finish(awaited[64 * at + bit])
  })

  group.outers.count_ones()
}
