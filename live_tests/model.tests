// Generated series of calls, checked against plain lists of labels.

import random
import treefold { LiveOutcome, LiveTree, NotUpdating, Plan }
import /reference { Spelling, numbers }
import /samples { Growth }
import ./helpers { all_outcomes, check_reads }

// What a caller may do next with a live tree.
type Action =
  // A node's number is taken modulo one more than the tree's size, so it may be unknown.
  | start(List<(u8, Int)>)
  | run_round
  | by_hand(u64)
  | leave_out(u8)
  | add_late(u8)
  | call_off

// A live tree, and what's expected of it.
data Model {
  plan: read Plan,
  live: LiveTree<Spelling>,
  id: Int,
  // The labels that it should have now, and after any update that's under way.
  labels: List<Int>,
  next_labels: List<Int>,
  // Its own outcomes, from rounds that have ended or been called off.
  late: List<LiveOutcome<Spelling>> = [],
}

fn Model.new(plan: Plan, id: Int) -> Model {
  labels = numbers(plan.shape)
  live = LiveTree.new(Spelling {}, plan, labels, id)
  Model { plan, live, id, labels, next_labels: labels }
}

fn Model.copy_with_id(take self, id: Int) -> Model {
  live = @live.copy_with_id(id)
  expect live.jobs() == @live.jobs()
  Model { ..self, live, id, late: [] }
}

fn Model.check(self) { check_reads(@live, @plan.shape, @labels) }

fn Model.start(edit self, picks: [(u8, Int)]) {
  size = @labels.size
  changes = picks.map(((pick, label)) => (Size(pick % (size + 1)), label))
  if @live.is_updating() {
    expect @live.start_update(changes) fails :under_way
  } else if changes.any(change => change.0 == size) {
    expect @live.start_update(changes) fails :unknown(node) and node == size
  } else {
    @live.start_update(changes)
    expect @live.is_updating() == not changes.is_empty()
    for (node, label) in changes { @next_labels[node] = label }
  }
}

fn Model.act(edit self, action: Action) {
  var outcomes = all_outcomes(@live)
  match action {
    :start(picks) => @start(picks)
    :run_round => {
      @late.extend(outcomes)
      @live.run_round()
    }
    :by_hand(seed) => {
      var rng = random.new(seed)
      @late.extend(outcomes)
      if not outcomes.is_empty() { outcomes.push(@live.work(rng.below(outcomes.size))) }
      rng.shuffle(edit outcomes)
      @live.end_round(outcomes)
    }
    :leave_out(pick) => if @live.is_updating() {
      lost = pick % outcomes.size
      _ = outcomes.remove(lost)
      expect @live.end_round(outcomes) fails :missing(index) and index == lost
    }
    :add_late(pick) => if not @late.is_empty() {
      outcomes.push(@late[pick % @late.size])
      expect @live.end_round(outcomes) fails :from_another_round
    }
    :call_off => if @live.is_updating() {
      @late.extend(outcomes)
      @live.call_off()
      expect not @live.is_updating()
      @next_labels = @labels
    } else {
      expect @live.call_off() fails NotUpdating {}
    }
  }

  if not @live.is_updating() { @labels = @next_labels }
}

test "any series of calls agrees with a plain list of labels" (
  steps: List<Growth>,
  actions: List<Action>,
) {
  plan = Plan.new(samples.grown(steps))
  var model = Model.new(plan, id: 1)
  for action in actions {
    model.act(action)
    model.check()
  }
}

// A caller picks one of their copies, and acts on it. Then they may start changing one of its
// labels, which keeps updates coming, and may save a copy of it.
data Turn { pick: u8, action: Action, change: (u8, Int)?, is_saved: Bool }
type Turns = List<Turn> where it.size <= 40

test "however copies are made, each takes just its own outcomes" (
  steps: List<Growth>,
  turns: Turns,
) {
  plan = Plan.new(samples.grown(steps + [Growth { count: 2, is_reversed: false }]))
  var copies = [Model.new(plan, id: 0)].list(), made = List<(Int, LiveOutcome<Spelling>)>()
  for turn in turns {
    at = turn.pick % copies.size
    copies[at].act(turn.action)
    if turn.change is some(change) { copies[at].act(:start([change])) }
    if turn.is_saved { copies.push(copies[at].copy_with_id(copies.size)) }
    for outcome in all_outcomes(copies[at].live) { made.push((copies[at].id, outcome)) }

    for edit model in copies {
      for (id, outcome) in made.last_items(8) {
        if id != model.id {
          expect model.live.end_round([outcome]) fails :from_another_run
        }
      }

      model.check()
    }
  }
}
