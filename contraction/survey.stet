// A round's first step, which finds the leaves and the singles.

part of contraction

// Does the first survey too, when a node just awaits all of its children.
fn Contraction.new(shape: Shape) -> Contraction {
  spec plain = Remains.start(shape)
  claim result.fits(plain) and result.is_surveyed(plain)

  (size, group_count) = (shape.size(), shape.size().ceil_div(64))
  live =
    List.filled_by(size.ceil_div(sector_size), sector => lowest_bits(group_count - 64 * sector))
  var groups = List.filled(group_count, Group { remaining: 0 })
  var singles = List<u64>.filled(group_count, 0), awaited = List<Size>.filled(size, 0)
  parallel.each_index(group_count, at => {
    invariant every earlier in 0..at { is_fresh(plain, earlier, groups[earlier], singles[earlier]) }
    invariant every node in 0..min(64 * at, size) { knows(plain, node, awaited[node]) }

    survey = first_survey(shape, at, edit awaited.chunk_up_to(at, 64))
    (groups[at], singles[at]) = (survey.group, survey.singles)
  })

  finished = Bits.new(size)
  margins = List.filled(size, Margins { front: 0, back: 0 })
  proof starts_out(shape, live, finished.words, margins)
  Contraction { shape, live, groups, singles: Bits { words: singles }, finished, awaited, margins }
}

inline fn first_survey(shape: Shape, at: Int, edit awaited: [Size]) -> Survey {
  spec plain = Remains.start(shape)
  proved require 0 <= at and awaited.size == min(shape.size() - 64 * at, 64)
  claim is_fresh(plain, at, result.group, result.singles)
  claim every bit, own in awaited { knows(plain, 64 * at + bit, own) }

  var survey = Survey.new(lowest_bits(shape.size() - 64 * at))
  prove marks(plain, survey.group.remaining, :remaining, at)
  for bit in 0..awaited.size {
    invariant survey.has_seen(plain, at, bit)

    (count, child) = shape.count_and_first_child(64 * at + bit)
    proof open_children_tally(plain, 64 * at + bit, count, child)
    survey.add(at, bit, count, child, proof_only(plain))
    awaited[bit] = child
  }

  survey
}

// Sorts a group's remaining nodes, in rising order, by how many others they await.
type Survey { group: Group, singles: u64 = 0, previous: Int = -1 }

inline fn Survey.new(remaining: u64) -> Survey {
  Survey { group: Group { remaining, is_chain: true } }
}

// The node is at this bit of group `at`.
inline fn Survey.add(
  edit self,
  at: Int,
  bit: Int,
  count: Int,
  awaited: Size,
  plain: ProofOnly<Remains>,
) {
  proved require 0 <= at and 0 <= bit < 64 and @has_seen(plain, at, bit)
  proved require tallies(plain, 64 * at + bit, count, awaited)
  claim @has_seen(plain, at, bit + 1)

  @group.leaves |= u64(Int(count == 0)) << bit
  @singles |= u64(Int(count == 1)) << bit
  @group.is_chain = @group.is_chain & (count == 1) & ((@previous < 0) | (awaited == @previous))
  @previous = 64 * at + bit
}

// Finds the leaves and the singles among the nodes that `was` has left.
fn Contraction.survey(edit self, was: ProofOnly<Remains>, plain: ProofOnly<Remains>) {
  proved require follows(plain, was)
  proved require @fits(plain) and @awaits_survey(was, plain)
  claim @fits(plain) and @is_surveyed(plain)

  edit groups = @groups[..]
  edit singles = @singles.words[..]
  edit awaited = @awaited[..]
  edit margins = @margins[..]
  parallel.each_index(@live.size, sector => {
    invariant every at, group in groups {
      if at < 64 * sector and is_live(plain, at) { is_fresh(plain, at, group, singles[at]) }
    }

    invariant every at, group in groups {
      if at >= 64 * sector and is_live(plain, at) { marks(plain, group.remaining, :remaining, at) }
    }

    invariant every at, word in singles {
      if at >= 64 * sector and is_live(plain, at) { marks(was, word, :single, at) }
    }

    invariant every node, own in awaited {
      if node < sector * sector_size { knows(plain, node, own) }
    }

    invariant every node, own in awaited {
      if node >= sector * sector_size { knew(was, node, own) }
    }

    invariant every node, own in margins { has_margins(plain, node, own) }

    survey_sector(
      @shape,
      @finished,
      sector,
      @live[sector],
      edit groups.chunk_up_to(sector, 64),
      edit singles.chunk_up_to(sector, 64),
      edit awaited.chunk_up_to(sector, sector_size),
      edit margins.chunk_up_to(sector, sector_size),
      was,
      plain,
    )
  })
}

// The lists are the sector's own parts.
inline fn survey_sector(
  shape: Shape,
  finished: Bits,
  sector: Int,
  live: u64,
  edit groups: [Group],
  edit singles: [u64],
  edit awaited: [Size],
  edit margins: [Margins],
  was: ProofOnly<Remains>,
  plain: ProofOnly<Remains>,
) {
  spec first = sector * sector_size
  proved require follows(plain, was)
  proved require shape == plain.progress.shape and marks_finished(plain, finished.words)
  proved require is_sector(plain, sector, live, groups.size, awaited.size)
  proved require singles.size == groups.size and margins.size == awaited.size
  proved require every at, group in groups {
    if is_live(plain, 64 * sector + at) {
      marks(plain, group.remaining, :remaining, 64 * sector + at)
    }
  }

  proved require every at, word in singles {
    if is_live(plain, 64 * sector + at) { marks(was, word, :single, 64 * sector + at) }
  }

  proved require every place, own in awaited { knew(was, first + place, own) }
  proved require every place, own in margins { has_margins(plain, first + place, own) }
  claim every at, group in groups {
    if has_bit(live, at) { is_fresh(plain, 64 * sector + at, group, singles[at]) }
  }

  claim every place, own in awaited { knows(plain, first + place, own) }
  claim every place, own in margins { has_margins(plain, first + place, own) }

  // Once few nodes are left, each one's children are a cache miss, so ask for them all first.
  each_bit(live, at => {
    forks = groups[at].remaining & ~singles[at]
    if forks.count_ones() <= 16 {
      each_bit(forks, bit => {
        shape.children(sector * sector_size + 64 * at + bit).prefetch(0)
        awaited.prefetch(64 * at + bit)
      })
    }
  })

  each_bit(live, at => {
    invariant every other, group in groups {
      if has_bit(live, other) {
        if other < at {
          is_fresh(plain, 64 * sector + other, group, singles[other])
        } else {
          is_stale(was, plain, 64 * sector + other, group, singles[other])
        }
      }
    }

    invariant every place, own in awaited {
      if place >= 64 * at {
        knew(was, first + place, own)
      } else if has_bit(live, place / 64) {
        knows(plain, first + place, own)
      }
    }

    invariant every place, own in margins { has_margins(plain, first + place, own) }

    survey = survey_group(
      shape,
      finished,
      64 * sector + at,
      groups[at],
      singles[at],
      edit awaited.chunk_up_to(at, 64),
      edit margins.chunk_up_to(at, 64),
      was,
      plain,
    )
    (groups[at], singles[at]) = (survey.group, survey.singles)
  })

  proof dead_groups_are_empty(plain, sector, live)
}

inline fn survey_group(
  shape: Shape,
  finished: Bits,
  at: Int,
  group: Group,
  singles: u64,
  edit awaited: [Size],
  edit margins: [Margins],
  was: ProofOnly<Remains>,
  plain: ProofOnly<Remains>,
) -> Survey {
  proved require follows(plain, was)
  proved require shape == plain.progress.shape and marks_finished(plain, finished.words)
  proved require 0 <= at and margins.size == awaited.size == min(plain.size() - 64 * at, 64)
  proved require is_stale(was, plain, at, group, singles)
  proved require every bit, own in awaited { knew(was, 64 * at + bit, own) }
  proved require every bit, own in margins { has_margins(plain, 64 * at + bit, own) }
  claim is_fresh(plain, at, result.group, result.singles)
  claim every bit, own in awaited { knows(plain, 64 * at + bit, own) }
  claim every bit, own in margins { has_margins(plain, 64 * at + bit, own) }

  var survey = Survey.new(group.remaining)
  each_bit(group.remaining, bit => {
    invariant survey.has_seen(plain, at, bit)
    invariant every other, own in awaited {
      if other < bit { knows(plain, 64 * at + other, own) } else { knew(was, 64 * at + other, own) }
    }

    invariant every other, own in margins { has_margins(plain, 64 * at + other, own) }

    (count, child) = if (singles >> bit) & 1 == 1 {
      tally_single(finished, 64 * at + bit, awaited[bit], was, plain)
    } else {
      tally_fork(shape, finished, 64 * at + bit, edit margins[bit], was, plain)
    }

    survey.add(at, bit, count, child, plain)
    awaited[bit] = child
  })

  survey
}

// Returns whether a node that was a single still awaits a node, and which that is.
inline fn tally_single(
  finished: Bits,
  node: Size,
  awaited: Size,
  was: ProofOnly<Remains>,
  plain: ProofOnly<Remains>,
) -> (Int, Size) {
  proved require follows(plain, was) and marks_finished(plain, finished.words)
  proved require plain.has(node) and was.is_single(node) and knew(was, node, awaited)
  claim tallies(plain, node, result.0, result.1)

  proof single_tally(was, node, awaited)

  (Int(not finished.has(awaited)), awaited)
}

// Returns whether any other node awaits 0, 1 or more, and if it's one, which it is.
inline fn tally_fork(
  shape: Shape,
  finished: Bits,
  node: Size,
  edit margins: Margins,
  was: ProofOnly<Remains>,
  plain: ProofOnly<Remains>,
) -> (Int, Size) {
  proved require follows(plain, was)
  proved require shape == plain.progress.shape and marks_finished(plain, finished.words)
  proved require plain.has(node) and not was.is_single(node) and has_margins(plain, node, margins)
  claim tallies(plain, node, result.0, result.1) and has_margins(plain, node, margins)

  (count, child) = unfinished(shape.children(node), finished, edit margins, plain)
  proof {
    remains.fork_is_untouched(was, node)
    open_children_tally(plain, node, count, child)
  }

  (count, child)
}

// Returns whether there are 0, 1 or more unfinished children, and if there's one, which it is.
inline fn unfinished(
  children: [Size],
  finished: Bits,
  edit margins: Margins,
  plain: ProofOnly<Remains>,
) -> (Int, Size) {
  proved require every child in children {
    child < 64 * finished.words.size and finished.has(child) == plain.is_finished(child)
  }

  proved require are_finished(plain, children, margins)
  claim counts_open(plain, children, result.0, result.1) and are_finished(plain, children, margins)

  if children.size <= most_to_rescan {
    var count = 0, found = 0
    for at, child in children {
      invariant counts_open(plain, children[..at], count, found)
        and 0 <= found
        and (count > 0 or found == 0)

      is_open = Int(not finished.has(child))
      count += is_open
      found |= child & -is_open
    }

    return (count, found)
  }

  var front = margins.front, end = children.size - margins.back
  while front < end and finished.has(children[front]) {
    invariant front <= end and every at in 0..front { plain.is_finished(children[at]) }

    front += 1
  }

  while front < end and finished.has(children[end - 1]) { end -= 1 }

  margins = Margins { front, back: children.size - end }
  (end - front, children.get(front) else 0)
}
