// Generated series of calls, checked against plain lists of labels.

import random
import treefold { LiveOutcome, LiveTree, NotUpdating, Plan, Shape }
import /reference { Spelling, numbers }
import /samples { Growth }
import ./helpers { all_outcomes, check_reads }

// What a caller may do next. A node's number is taken modulo one more than the tree's size.
type Action =
  | start(List<(u8, Int)>)
  | run_round
  | by_hand(u64)
  | leave_out(u8)
  | add_late(u8)
  | call_off

test "any series of calls agrees with a plain list of labels" (
  steps: List<Growth>,
  actions: List<Action>,
) {
  shape = samples.grown(steps)
  plan = Plan.new(shape)
  var labels = numbers(shape), next_labels = numbers(shape), late = List<LiveOutcome<Spelling>>()
  var live = LiveTree.new(Spelling {}, plan, labels, id: 1)
  for action in actions {
    var outcomes = all_outcomes(live)
    match action {
      :start(picks) => {
        changes = picks.map(((pick, label)) => (Size(pick % (shape.size() + 1)), label))
        if live.is_updating() {
          expect live.start_update(changes) fails :under_way
        } else if changes.any(change => change.0 == shape.size()) {
          expect live.start_update(changes) fails :unknown(node) and node == shape.size()
        } else {
          live.start_update(changes)
          expect live.is_updating() == not changes.is_empty()
          for (node, label) in changes { next_labels[node] = label }
        }
      }
      :run_round => {
        late.extend(outcomes)
        live.run_round()
      }
      :by_hand(seed) => {
        var rng = random.new(seed)
        late.extend(outcomes)
        if not outcomes.is_empty() { outcomes.push(live.work(rng.below(outcomes.size))) }
        rng.shuffle(edit outcomes)
        live.end_round(outcomes)
      }
      :leave_out(pick) => if live.is_updating() {
        lost = pick % outcomes.size
        _ = outcomes.remove(lost)
        expect live.end_round(outcomes) fails :missing(index) and index == lost
      }
      :add_late(pick) => if not late.is_empty() {
        outcomes.push(late[pick % late.size])
        expect live.end_round(outcomes) fails :from_another_round
      }
      :call_off => if live.is_updating() {
        late.extend(outcomes)
        live.call_off()
        expect not live.is_updating()
        next_labels = labels
      } else {
        expect live.call_off() fails NotUpdating {}
      }
    }

    if not live.is_updating() { labels = next_labels }
    check_reads(live, shape, labels)
  }
}

// A live tree, its id, and the labels that it should have now and after its update.
data Version { live: LiveTree<Spelling>, id: Int, labels: List<Int>, next_labels: List<Int> }

// What a caller who keeps several versions may do with one of them.
type Move = save | start(u8, Int) | end_round | call_off
type Moves = List<(u8, Move)> where it.size <= 40

test "however copies are made, each takes just its own outcomes" (
  steps: List<Growth>,
  moves: Moves,
) {
  shape = samples.grown(steps + [Growth { count: 2, is_reversed: false }])
  plan = Plan.new(shape)
  first = LiveTree.new(Spelling {}, plan, numbers(shape), id: 0)
  var versions =
    [Version { live: first, id: 0, labels: numbers(shape), next_labels: numbers(shape) }].list()
  var made = List<(Int, LiveOutcome<Spelling>)>()
  for (pick, move) in moves {
    at = pick % versions.size
    var own = copy versions[at]
    match move {
      :save => {
        id = versions.size
        versions.push(Version { ..own, live: own.live.copy_with_id(id), id })
        expect versions[id].live.jobs() == own.live.jobs()
      }
      :start(node, label) => if not own.live.is_updating() {
        own.live.start_update([(Size(node % shape.size()), label)])
        own.next_labels[node % shape.size()] = label
      }
      :end_round => own.live.end_round(all_outcomes(own.live))
      :call_off => if own.live.is_updating() {
        own.live.call_off()
        own.next_labels = own.labels
      }
    }

    if not own.live.is_updating() { own.labels = own.next_labels }
    for outcome in all_outcomes(own.live) { made.push((own.id, outcome)) }
    versions[at] = own
    for edit version in versions {
      for (id, outcome) in made.last_items(8) {
        if id != version.id {
          expect version.live.end_round([outcome]) fails :from_another_run
        }
      }

      check_reads(version.live, shape, version.labels)
    }
  }
}
