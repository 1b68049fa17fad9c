// Moves outcomes into their blocks. There are three ways, which differ in how the outcomes come.
// - `record` takes them in any order, and uses one core. The other two leave their strays to it.
// - `record_wave` takes a list for each block, as the paths that go by shares make them. A parallel
//   loop gives each thread a list and its block.
// - `record_in_order` takes one list in the order of the jobs, as a caller hands it back. Splitting
//   that into a list for each block would move every outcome twice. So it's cut where it lies,
//   along with the blocks, in halves.
//
// Both parallel ways come down to `record_block`.

part of board

// Records any outcomes, one after another.
internal fn Board.record(edit self, take outcomes: List<Outcome<A>>) {
  proved require are_news(outcomes)
  claim are_recorded((old self).slots(), old outcomes, @slots())
    and @blocks.size == old @blocks.size

  for index in 0..outcomes.size {
    if outcomes.get(index + 4 * lookahead) is some(later) {
      @cells.prefetch(later.node)
      @block_of(later.node).prefetch(later.node)
    }

    if outcomes.get(index + 2 * lookahead) is some(later) {
      @cells[later.node].heap_words().prefetch(0)
    }

    node = outcomes[index].node
    @put(node, replace(edit outcomes[index].slot, :untouched))
  }
}

inline fn Board.put(edit self, node: Size, take slot: Slot<A>) {
  proved require slot is not :untouched
  claim @blocks.size == old @blocks.size
  claim every other, found in @slots() {
    identical(found, if other == node { slot } else { (old self).slots()[other] })
  }

  (at, block_size) = (node >> @block_bits, @block_size())
  spec new = slot
  @blocks[at].put(edit @cells.chunk_up_to(at, block_size), node, slot)
  proof puts_one(old @blocks, old @cells, @blocks, @cells, @block_bits, at, node, new)
}

// `outcomes` has a list for each of some blocks, from `first` on.
fn Board.record_wave(edit self, first: Int, take outcomes: List<List<Outcome<A>>>) {
  proved require every own in outcomes { are_made(@known(), @jobs, own) }
  claim has_taken(@known(), @jobs, (old self).slots(), old outcomes, @slots())
    and @blocks.size == old @blocks.size

  spec made = outcomes
  block_size = @block_size()
  record_lists(edit outcomes, first, edit @blocks, edit @cells, block_size)
  proof sorts_out_wave(
    @known(),
    @jobs,
    made,
    outcomes,
    first,
    old @blocks,
    old @cells,
    @blocks,
    @cells,
    @block_bits,
  )

  spec strays = outcomes
  for at, own in take outcomes {
    invariant is_taking(@known(), @jobs, (old self).slots(), made, strays, at, @slots())

    spec slots = @slots()
    @record(own)
    proof takes_strays(@known(), @jobs, (old self).slots(), made, strays, at, slots, @slots())
  }
}

// Moves each list into its block on all cores, and leaves it with the strays.
fn record_lists<A: Algebra>(
  edit outcomes: [List<Outcome<A>>],
  first: Int,
  edit blocks: [Block<A>],
  edit cells: [A.Cell],
  block_size: Size,
) {
  proved require tiles(blocks, 0, cells.size, block_size)
  claim stays(old blocks, blocks)
    and 0 <= first
    and (outcomes.is_empty() or first + outcomes.size <= blocks.size)
  claim each_is_recorded(
    old outcomes,
    outcomes,
    first,
    outcomes.size,
    old blocks,
    old cells,
    blocks,
    cells,
  )

  edit later_cells = cells[first * block_size..]
  edit later_blocks = blocks[first..]
  parallel.each_index(outcomes.size, at => {
    invariant at <= later_blocks.size and stays((old blocks)[first..], later_blocks)
    invariant every other, own in outcomes { other < at or identical(own, (old outcomes)[other]) }
    invariant every other, block in later_blocks {
      other < at or identical(block, (old blocks)[first + other])
    }

    invariant every place, cell in later_cells {
      place < at * block_size or identical(cell, (old cells)[first * block_size + place])
    }

    invariant every other in 0..at {
      are_strays(
        (old outcomes)[other],
        later_blocks[other].first,
        later_blocks[other].end(),
        outcomes[other],
      )
    }

    invariant every other in 0..at {
      every node in later_blocks[other].first..later_blocks[other].end() {
        if are_news((old outcomes)[other]) {
          is_recorded(
            (old outcomes)[other],
            node,
            (old blocks)[first + other].slot(node, old cells, 0),
            later_blocks[other].slot(node, later_cells, first * block_size),
          )
        }
      }
    }

    edit own = outcomes[at]
    own = record_block(
      edit own,
      edit later_blocks[at],
      edit later_cells.chunk_up_to(at, block_size),
    )
  })
}

// `outcomes` has one for each job, in the same order.
internal fn Board.record_in_order(edit self, take outcomes: List<Outcome<A>>) {
  proved require are_news(outcomes)
  claim are_recorded((old self).slots(), old outcomes, @slots())

  if outcomes.size < @least_to_record_in_parallel() { return @record(outcomes) }

  spec made = outcomes
  shares = @shares()
  block_size = @block_size()
  strays =
    record_halves(edit outcomes, shares, edit @blocks, edit @cells, block_size, proof_only(0))
  proof blocks_are_recorded(made, strays, old @blocks, old @cells, @blocks, @cells, @block_bits)
  @record(strays)
}

// Moves the outcomes into their blocks on all cores, and returns the strays.
//
// `is_sound` isn't a `proved require`, since stet can't follow one through this parallel recursion.
fn record_halves<A: Algebra>(
  edit outcomes: [Outcome<A>],
  shares: [Int],
  edit blocks: [Block<A>],
  edit cells: [A.Cell],
  block_size: Size,
  base: ProofOnly<Int>,
) -> List<Outcome<A>> {
  require not blocks.is_empty()
  decreases blocks.size
  spec is_sound = tiles(old blocks, base, (old cells).size, block_size) and are_news(old outcomes)
  claim stays(old blocks, blocks)
  claim if is_sound {
    has_recorded(old outcomes, result, old blocks, old cells, blocks, cells, base)
  }

  if outcomes.is_empty() { return [] }
  if blocks.size == 1 {
    return record_block(edit outcomes, edit blocks[0], edit cells)
  }

  (half, cut) = (blocks.size / 2, shares[blocks.size / 2] - shares[0])
  middle: ProofOnly<Int> = proof_only(blocks[half].first)
  (low, high) = outcomes.edit_split(cut, (low_outcomes, high_outcomes) => {
    blocks.edit_split(half, (low_blocks, high_blocks) => {
      cells.edit_split(half * block_size, (low_cells, high_cells) => {
        parallel.both_complete(
          () => record_halves(
            edit low_outcomes,
            shares[..=half],
            edit low_blocks,
            edit low_cells,
            block_size,
            base,
          ),
          () => record_halves(
            edit high_outcomes,
            shares[half..],
            edit high_blocks,
            edit high_cells,
            block_size,
            middle,
          ),
        )
      })
    })
  })

  proof if is_sound {
    joins_halves(
      old outcomes,
      low,
      high,
      old blocks,
      old cells,
      blocks,
      cells,
      base,
      block_size,
      half,
      cut,
    )
  }

  low + high
}

fn record_block<A: Algebra>(
  edit outcomes: [Outcome<A>],
  edit block: Block<A>,
  edit cells: [A.Cell],
) -> List<Outcome<A>> {
  claim block.first == old block.first and block.size() == (old block).size()
  claim are_strays(old outcomes, block.first, block.end(), result)
  claim if are_news(old outcomes) and cells.size == block.size() {
    every node in block.first..block.end() {
      is_recorded(
        old outcomes,
        node,
        (old block).slot(node, old cells, block.first),
        block.slot(node, cells, block.first),
      )
    }
  }

  var strays = List<Outcome<A>>()
  for at, edit outcome in outcomes {
    invariant are_strays((old outcomes)[..at], block.first, block.end(), strays)
    invariant if are_news(old outcomes) and cells.size == block.size() {
      every node in block.first..block.end() {
        is_recorded(
          (old outcomes)[..at],
          node,
          (old block).slot(node, old cells, block.first),
          block.slot(node, cells, block.first),
        )
      }
    }

    slot = if A.Cell.is_plain { copy outcome.slot } else { replace(edit outcome.slot, :untouched) }
    if block.has(outcome.node) {
      block.put(edit cells, outcome.node, slot)
    } else {
      strays.push(Outcome {
        run_id: outcome.run_id,
        index: outcome.index,
        node: outcome.node,
        slot,
      })
    }
  }

  block.tidy()
  strays
}
