// A round's second step, which chooses the singles that join.

part of contraction

fn Contraction.find_stacked(edit self, plain: ProofOnly<Remains>) {
  proved require @fits(plain) and @is_surveyed(plain)
  claim @fits(plain) and @is_surveyed(plain) and are_stacked(plain, @groups)

  proof single_bits(plain, @singles)
  edit groups = @groups[..]
  parallel.each_index(@live.size, sector => {
    stack_sector(
      sector,
      @live[sector],
      edit groups.chunk_up_to(sector, 64),
      @singles,
      @awaited,
      plain,
    )
  })
}

// `groups` are the sector's own.
inline fn stack_sector(
  sector: Int,
  live: u64,
  edit groups: [Group],
  singles: Bits,
  awaited: [Size],
  plain: ProofOnly<Remains>,
) {
  proved require 0 <= sector
    and marks_live(plain, live, sector)
    and groups.size == min(singles.words.size - 64 * sector, 64)
  proved require has_singles(plain, singles) and knows_all(plain, awaited)
  proved require every at, group in groups {
    if has_bit(live, at) {
      is_fresh(plain, 64 * sector + at, group, singles.words[64 * sector + at])
    }
  }

  claim every at, group in groups {
    if has_bit(live, at) {
      is_fresh(plain, 64 * sector + at, group, singles.words[64 * sector + at])
        and is_stacked(plain, 64 * sector + at, group)
    }
  }

  each_bit(live, at => {
    invariant every other, group in groups {
      if has_bit(live, other) {
        is_fresh(plain, 64 * sector + other, group, singles.words[64 * sector + other])
          and (other >= at or is_stacked(plain, 64 * sector + other, group))
      }
    }

    stack_group(64 * sector + at, edit groups[at], singles, awaited, plain)
  })
}

inline fn stack_group(
  at: Int,
  edit group: Group,
  singles: Bits,
  awaited: [Size],
  plain: ProofOnly<Remains>,
) {
  proved require has_singles(plain, singles) and knows_all(plain, awaited)
  proved require 0 <= at < singles.words.size and is_fresh(plain, at, group, singles.words[at])
  claim is_fresh(plain, at, group, singles.words[at]) and is_stacked(plain, at, group)

  (first, own) = (64 * at, singles.words[at])
  looked_at = if group.is_chain { own & ~(own -% 1) } else { own }
  proof bits.keeps_lowest_bit(own)
  var stacked: u64 = 0
  each_bit(looked_at, bit => {
    invariant every other in 0..64 {
      has_bit(stacked, other)
        == (other < bit and has_bit(looked_at, other) and plain.is_stacked(first + other))
    }

    stacked |= u64(Int(singles.has(awaited[first + bit]))) << bit
  })

  group.stacked = stacked
  proof has_lowest_bit(stacked)
  if stacked != 0 {
    group.first_awaited = awaited[first + stacked.trailing_zeros()]
  }
}

// A single joins the single that it awaits, unless that has joined another.
fn Contraction.pair_up(edit self, plain: ProofOnly<Remains>) -> Bounds {
  proved require @fits(plain) and @is_surveyed(plain) and are_stacked(plain, @groups)
  claim @fits(plain) and @has_all_pairs(plain)
  claim are_bounds(plain, :busy, result.jobs, @live.size)
    and are_bounds(plain, :outer, result.joins, @live.size)

  var bounds = Bounds { jobs: [0], joins: [0] }, leaves = 0, joins = 0
  for sector, live in @live {
    invariant is_pairing(plain, @groups, sector * sector_size)
    invariant leaves == plain.count(:leaf, sector * sector_size)
      and joins == plain.count(:outer, sector * sector_size)

    (more_leaves, more_joins) = pair_up_sector(edit @groups, sector, live, @awaited, plain)
    leaves += more_leaves
    joins += more_joins
    proof remains.counts_add_up(plain, (sector + 1) * sector_size)
    bounds.jobs.push(leaves + joins)
    bounds.joins.push(joins)
  }

  bounds
}

// Returns how many leaves and joins the sector has.
inline fn pair_up_sector(
  edit groups: [Group],
  sector: Int,
  live: u64,
  awaited: [Size],
  plain: ProofOnly<Remains>,
) -> (Int, Int) {
  spec first = sector * sector_size
  proved require 0 <= sector and marks_live(plain, live, sector) and knows_all(plain, awaited)
  proved require is_pairing(plain, groups, first)
  claim is_pairing(plain, groups, first + sector_size)
  claim result.0 == in_sector(plain, :leaf, sector, 64)
    and result.1 == in_sector(plain, :outer, sector, 64)

  var leaves = 0, joins = 0
  spec var done = 0
  proof {
    skips_dead_groups(plain, :leaf, sector, live)
    skips_dead_groups(plain, :outer, sector, live)
  }

  each_bit(live, at => {
    invariant leaves == in_sector(plain, :leaf, sector, done)
      and joins == in_sector(plain, :outer, sector, done)

    proof pairs_dead_groups(plain, groups, sector, live, done, at)
    pair_up_group(edit groups, 64 * sector + at, awaited, plain)
    proof {
      places_in_group(plain, :leaf, groups[64 * sector + at].leaves, 64 * sector + at)
      places_in_group(plain, :outer, groups[64 * sector + at].outers, 64 * sector + at)
      prove in_sector(plain, :leaf, sector, at) == leaves
        and in_sector(plain, :outer, sector, at) == joins
    }

    leaves += groups[64 * sector + at].leaves.count_ones()
    joins += groups[64 * sector + at].outers.count_ones()
    spec done = at + 1
  })

  proof pairs_dead_groups(plain, groups, sector, live, done, 64)
  (leaves, joins)
}

inline fn pair_up_group(edit groups: [Group], at: Int, awaited: [Size], plain: ProofOnly<Remains>) {
  proved require 0 <= at
    and is_live(plain, at)
    and knows_all(plain, awaited)
    and is_pairing(plain, groups, 64 * at)
  claim is_pairing(plain, groups, 64 * at + 64)
  claim at < groups.size
    and marks(plain, groups[at].leaves, :leaf, at)
    and marks(plain, groups[at].outers, :outer, at)

  proof opens_group(plain, groups, at, 64 * at)
  Group { remaining, is_chain, stacked, first_awaited, .. } = groups[at]
  spec end = if is_chain { remaining.trailing_zeros() + 1 } else { 64 }
  spec var done = 0
  each_bit(stacked, bit => {
    invariant 0 <= done <= min(bit, end)
      and every other in done..bit { not has_bit(stacked, other) }
    invariant is_pairing(plain, groups, 64 * at + done)

    inner = if bit == stacked.trailing_zeros() { first_awaited } else { awaited[64 * at + bit] }
    proof pairs_nothing(plain, groups, 64 * at + done, 64 * at + bit)
    pair_up_node(edit groups, at, bit, inner, plain)
    spec done = bit + 1
  })

  proof pairs_nothing(plain, groups, 64 * at + done, 64 * at + end)

  // Along a chain, the first node decides for the rest.
  if is_chain {
    spec before = groups
    pair_up_chain(edit groups[at], at, plain)
    proof pairs_a_chain(plain, before, groups, at, end)
  }

  proof opens_group(plain, groups, at, 64 * at + 64)
}

inline fn pair_up_node(
  edit groups: [Group],
  at: Int,
  bit: Int,
  inner: Size,
  plain: ProofOnly<Remains>,
) {
  spec node = 64 * at + bit
  proved require 0 <= at and 0 <= bit < 64 and is_pairing(plain, groups, node)
  proved require plain.is_stacked(node) and inner == plain.awaited(node)
  claim is_pairing(plain, groups, node + 1)

  joins = (~groups[inner / 64].outers >> (inner % 64)) & 1
  prove joins == u64(Int(plain.is_outer(node)))
  groups[inner / 64].inners |= joins << (inner % 64)
  groups[at].outers |= joins << bit
  proof pairs_a_node(plain, old groups, groups, at, bit)
}

inline fn pair_up_chain(edit group: Group, at: Int, plain: ProofOnly<Remains>) {
  spec end = 64 * at + (old group).remaining.trailing_zeros() + 1
  proved require 0 <= at
    and group.remaining != 0
    and marks(plain, group.remaining, :remaining, at)
    and is_a_chain(plain, at)
  proved require marks_outers(plain, group.outers, at, end)
  claim group == Group { ..old group, outers: group.outers, inners: group.inners }
  claim marks_outers(plain, group.outers, at, 64 * at + 64)
    and marks_inners(plain, group.inners, at, 64 * at + 64)

  remaining = group.remaining
  odd = every_other_bit(remaining)
  proof {
    prove (group.outers == 0) == not plain.is_outer(64 * at + remaining.trailing_zeros())
    chain_alternates(plain, at, remaining)
  }

  group.outers = if group.outers == 0 { remaining & ~odd } else { odd }
  prove marks(plain, group.outers, :outer, at)
  group.inners = remaining & ~group.outers & ~(1 << (remaining.bit_width() - 1))
  proof chain_has_inners(plain, at, remaining)
}
