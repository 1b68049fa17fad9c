// Times an ordinary caller on a spine, a comb and a bushy tree. An argument sets the number of
// nodes in each. The times go to standard error, so that two builds' answers can be compared.
//
//     stet build bench/main.stet -o tmp/bench && tmp/bench

import big { Integer }
import parallel
import random
import treefold { Algebra, Plan, Run, Tree }
import treefold/arithmetic { Arithmetic }
import treefold/max_plus { MaxPlus, Score }
import /support/programs { shuffled_parents, size_argument }

type Family = spine | comb | bushy

// Scrambles a node's number, differently for each seed.
fn noise(seed: u64, node: Int) -> u64 {
  mixed = (u64(node) +% (seed << 40)) *% 0x9e37_79b9_7f4a_7c15
  (mixed ^ (mixed >> 32)) *% 0xd6e8_feb8_6659_fd93
}

fn max_plus_label(seed: u64, node: Int, is_leaf: Bool) -> max_plus.Operation {
  bits = noise(seed, node) >> 32
  if is_leaf or bits % 2 == 0 { :plus(Int(bits / 2 % 2001) - 1000) } else { :max }
}

// Only a node with one child multiplies, and mostly by -1, so values take one to three words.
fn arithmetic_label(seed: u64, node: Int, children: Size) -> arithmetic.Operation {
  bits = noise(seed, node)
  choice = bits >> 56
  if children == 0 or choice < 128 { return :add(Int(bits % (1 << 56)) - (1 << 55)) }
  if children > 1 or choice < 192 { return :subtract }
  :multiply(if choice < 248 { -1 } else if choice < 255 { 1000 } else { 0 })
}

fn spine(size: Size) -> Tree<max_plus.Operation> {
  var tree = Tree<max_plus.Operation>.new(), top = tree.add(:plus(0))
  for _ in 1..size { top = tree.add(:plus(1), [top]) }
  tree
}

fn comb(size: Size) -> Tree<max_plus.Operation> {
  var tree = Tree<max_plus.Operation>.new(), top = tree.add(:plus(0))
  for _ in 0..size / 2 { top = tree.add(:max, [top, tree.add(:plus(1))]) }
  tree
}

// Each node hangs below a random earlier one, and the rows are shuffled.
fn bushy_table(size: Size) -> List<Size?> {
  var rng = random.new(1)
  shuffled_parents(size, 1, edit rng, (at, edit dice) => dice.below(at))
}

fn by_rounds<A: Algebra>(take algebra: A, plan: Plan, labels: [A.Label]) -> List<A.Value> {
  var run = Run.new(algebra, plan, labels, id: 1)
  while not run.is_done() { run.run_round() }
  run.into_values()
}

fn by_jobs<A: Algebra>(take algebra: A, plan: Plan, labels: [A.Label]) -> List<A.Value> {
  var run = Run.new(algebra, plan, labels, id: 2)
  while not run.is_done() {
    outcomes = parallel.filled_by(run.jobs().size, index => run.work(index))
    run.end_round(outcomes)
  }

  run.into_values()
}

fn score_bits(score: Score) -> u64 {
  if score is :finite(number) { u64.wrap(number) } else { 1 }
}

fn integer_bits(number: Integer) -> u64 {
  var bits = u64(Int(number.negative))
  for limb in number.magnitude.limbs { bits = bits *% 31 +% limb }
  bits
}

fn checksum<T>(values: [T], bits: pure fn(T) -> u64) -> u64 {
  parallel.fold(
    values.size,
    64,
    u64(0),
    (edit total, node) => { total = total +% bits(values[node]) *% u64(2 * node + 1) },
    (edit total, take part) => { total = total +% part },
  )
}

type Stopwatch { last: MonotonicTime, laps: Text = "" }

fn Stopwatch.lap(edit self, name: Str) {
  now = Clock.monotonic()
  @laps.add("  {name} {(now - @last).ms()}")
  @last = now
}

fn build(family: Family, size: Size, edit watch: Stopwatch) -> Tree<max_plus.Operation> {
  match family {
    :spine => spine(size)
    :comb => comb(size)
    :bushy => {
      parents = bushy_table(size)
      labels = List.filled(size, max_plus.Operation.plus(1))
      watch.lap("table")
      Tree<max_plus.Operation>.from_parents(labels, parents).0
    }
  }
}

fn max_plus_labels(plan: Plan, seed: u64) -> List<max_plus.Operation> {
  shape = plan.shape
  parallel.filled_by(
    shape.size(),
    node => max_plus_label(seed, node, shape.children(node).is_empty()),
  )
}

fn arithmetic_labels(plan: Plan, seed: u64) -> List<arithmetic.Operation> {
  shape = plan.shape
  parallel.filled_by(shape.size(), node => arithmetic_label(seed, node, shape.children(node).size))
}

fn measure(family: Family, size: Size) {
  var watch = Stopwatch { last: Clock.monotonic() }
  tree = build(family, size, edit watch)
  watch.lap("build")
  plan = Plan.new(tree.shape)
  watch.lap("plan")
  first = checksum(by_rounds(MaxPlus {}, plan, max_plus_labels(plan, 1)), score_bits)
  watch.lap("rounds")
  second = checksum(by_jobs(MaxPlus {}, plan, max_plus_labels(plan, 2)), score_bits)
  watch.lap("jobs")
  third = checksum(by_rounds(Arithmetic {}, plan, arithmetic_labels(plan, 3)), integer_bits)
  watch.lap("arithmetic")

  Console.print("{family}: {tree.labels.size} nodes, {plan.rounds.size} rounds")
  Console.print("  {first} {second} {third}")
  Log.line("{family}, in ms:{watch.laps}")
}

fn main() -> u8 {
  size = size_argument(5_000_000) else return 2
  for family in Family.all { measure(family, size) }
  0
}
