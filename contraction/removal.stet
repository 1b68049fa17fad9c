// A round's last step, which takes the leaves and the inner nodes out of the tree.

part of contraction

// Takes one node out of the tree for each job.
fn Contraction.remove(
  edit self,
  jobs: [Job],
  bounds: [Int],
  plain: ProofOnly<Remains>,
  next: ProofOnly<Remains>,
) {
  proved require next == plain.next()
  proved require @fits(plain) and @has_all_pairs(plain)
  proved require jobs == plain.jobs() and are_bounds(plain, :busy, bounds, @live.size)
  claim @fits(next) and @awaits_survey(plain, next)

  proof {
    groups_are_paired(plain, @groups)
    round_keeps_margins(plain, @margins)
    lists_by_place(plain, :busy, @live.size * sector_size)
    stays_dead(plain)
  }

  edit live = @live[..]
  edit groups = @groups[..]
  edit finished = @finished.words[..]
  edit awaited = @awaited[..]
  parallel.each_index(bounds.size - 1, sector => {
    invariant every other, word in live {
      if other < sector { marks_live(next, word, other) }
    }

    invariant every other, word in live {
      if other >= sector { marks_live(plain, word, other) }
    }

    invariant every at, group in groups {
      if at < 64 * sector and is_live(plain, at) { marks(next, group.remaining, :remaining, at) }
    }

    invariant every at, group in groups {
      if at >= 64 * sector and is_live(plain, at) { is_paired(plain, at, group) }
    }

    invariant every at, word in finished {
      if at < 64 * sector { marks(next, word, :finished, at) }
    }

    invariant every at, word in finished {
      if at >= 64 * sector { marks(plain, word, :finished, at) }
    }

    invariant every node, own in awaited {
      if node < sector * sector_size { knew(plain, node, own) }
    }

    invariant every node, own in awaited {
      if node >= sector * sector_size { knows(plain, node, own) }
    }

    remove_sector(
      sector,
      jobs,
      bounds[sector],
      edit live[sector],
      edit groups.chunk_up_to(sector, 64),
      edit finished.chunk_up_to(sector, 64),
      edit awaited.chunk_up_to(sector, sector_size),
      plain,
      next,
    )
  })
}

// The sector's jobs begin at `start`, and the other lists are its own parts.
inline fn remove_sector(
  sector: Int,
  jobs: [Job],
  start: Int,
  edit live: u64,
  edit groups: [Group],
  edit finished: [u64],
  edit awaited: [Size],
  plain: ProofOnly<Remains>,
  next: ProofOnly<Remains>,
) {
  spec first = sector * sector_size
  proved require next == plain.next()
  proved require is_sector(plain, sector, live, groups.size, awaited.size)
    and finished.size == groups.size
  proved require lists_jobs(plain, jobs) and start == plain.count(:busy, first)
  proved require every at, group in groups {
    if is_live(plain, 64 * sector + at) { is_paired(plain, 64 * sector + at, group) }
  }

  proved require every at, word in finished { marks(plain, word, :finished, 64 * sector + at) }
  proved require every place, own in awaited { knows(plain, first + place, own) }
  claim marks_live(next, live, sector)
  claim every at, group in groups {
    if has_bit(old live, at) { marks(next, group.remaining, :remaining, 64 * sector + at) }
  }

  claim every at, word in finished { marks(next, word, :finished, 64 * sector + at) }
  claim every place, own in awaited { knew(plain, first + place, own) }

  was_live = live
  var count = start
  proof skips_dead_groups(plain, :busy, sector, was_live)
  each_bit(was_live, at => {
    invariant count == start + in_sector(plain, :busy, sector, at)
    invariant every other in 0..64 {
      has_bit(live, other)
        == (has_bit(was_live, other) and (other >= at or is_live(next, 64 * sector + other)))
    }

    invariant every other, group in groups {
      if has_bit(was_live, other) {
        if other < at {
          marks(next, group.remaining, :remaining, 64 * sector + other)
        } else {
          is_paired(plain, 64 * sector + other, group)
        }
      }
    }

    invariant every other, word in finished {
      if other < at and has_bit(was_live, other) {
        marks(next, word, :finished, 64 * sector + other)
      } else {
        marks(plain, word, :finished, 64 * sector + other)
      }
    }

    invariant every place, own in awaited {
      if place >= 64 * at {
        knows(plain, first + place, own)
      } else if has_bit(was_live, place / 64) {
        knew(plain, first + place, own)
      }
    }

    count = remove_group(
      64 * sector + at,
      jobs,
      count,
      edit groups[at],
      edit finished[at],
      edit awaited.chunk_up_to(at, 64),
      plain,
      next,
    )
    if groups[at].remaining == 0 { live &= ~(1 << at) }
  })

  proof {
    dead_groups_are_empty(plain, sector, was_live)
    stays_dead(plain)
    prove every at, word in finished { marks(next, word, :finished, 64 * sector + at) } by {
      dead_group_finishes_nothing(plain, word, 64 * sector + at)
    }
  }
}

// The group's jobs begin at `start`. Returns where they end.
inline fn remove_group(
  at: Int,
  jobs: [Job],
  start: Int,
  edit group: Group,
  edit finished: u64,
  edit awaited: [Size],
  plain: ProofOnly<Remains>,
  next: ProofOnly<Remains>,
) -> Int {
  proved require next == plain.next()
  proved require 0 <= at and awaited.size == min(plain.size() - 64 * at, 64)
  proved require lists_jobs(plain, jobs) and start == plain.count(:busy, 64 * at)
  proved require is_paired(plain, at, group) and marks(plain, finished, :finished, at)
  proved require every bit, own in awaited { knows(plain, 64 * at + bit, own) }
  claim result == plain.count(:busy, 64 * at + 64)
  claim marks(next, group.remaining, :remaining, at) and marks(next, finished, :finished, at)
  claim (group.remaining != 0) == is_live(next, at)
  claim every bit, own in awaited { knew(plain, 64 * at + bit, own) }

  busy = group.leaves | group.outers
  proof places_in_group(plain, :busy, busy, at)
  each_bit(group.outers, bit => {
    invariant every other, own in awaited {
      if other < bit {
        knew(plain, 64 * at + other, own)
      } else {
        knows(plain, 64 * at + other, own)
      }
    }

    if jobs[start + ones_below(busy, bit)] is :join(join) { awaited[bit] = join.source }
  })

  finished |= group.leaves
  group.remaining &= ~(group.leaves | group.inners)
  proof {
    remains.round_changes(plain)
    prove marks(next, group.remaining, :remaining, at)
    word_tells_life(next, group.remaining, at)
  }

  start + busy.count_ones()
}
