// Asks early for the memory that a scattered round's jobs will read.

part of board

// How many jobs ahead a scattered round prefetches, and for how many of a node's children.
const lookahead = 6
const most_to_prefetch = 32

// Jobs are usually done in order, so this asks for what the next few will read. Each step needs the
// memory that the one before it asked for, some jobs earlier.
inline fn Board.prefetch_after(self, index: Size) {
  if index + 4 * lookahead >= @jobs.size { return }

  node = @jobs[index + 4 * lookahead].node()
  @labels.prefetch(node)
  @shape.prefetch(node)
  @block_of(node).prefetch(node)
  @children_of_job(index + 3 * lookahead).prefetch(0)
  each_of_first(@children_of_job(index + 2 * lookahead), child => @cells.prefetch(child))
  if A.Cell.has_heap_words {
    each_of_first(
      @children_of_job(index + lookahead),
      child => @cells[child].heap_words().prefetch(0),
    )
  }
}

inline fn Board.children_of_job(self, index: Size) -> [Size] {
  @shape.children(@jobs[index].node())
}

// It goes four at a time, even if that repeats the last, so that the loop is easy to predict.
inline fn each_of_first(children: [Size], visit: fn(Size)) {
  for first in 0..min(children.size, most_to_prefetch) by 4 {
    for lane in 0..4 { visit(children[min(first + lane, children.size - 1)]) }
  }
}
