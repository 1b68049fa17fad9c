// What a job of a live tree's update makes.

import ./algebra { Algebra }
import ./outcome { Outcome }

// The result of one job, to be handed back to the live tree that it came from.
//
// Two updates can have the very same job, so unlike a run's outcome, this has to say which round
// it's from. A live tree numbers its rounds through all of its updates.
pub type LiveOutcome<A: Algebra> { internal round: Int, internal outcome: Outcome<A> }

// Makes them a run's outcomes, so that a run's rules can judge them. One from another round loses
// what its job made, and so is for none of this round's jobs.
internal fn for_round<A: Algebra>(
  take outcomes: List<LiveOutcome<A>>,
  round: Int,
) -> List<Outcome<A>> {
  claim identical(result, as_of(old outcomes, round))

  var plain = List<Outcome<A>>()
  plain.reserve_exact(outcomes.size)
  for done, given in take outcomes {
    invariant identical(plain, as_of((old outcomes)[..done], round))

    var outcome = take given.outcome
    if given.round != round { outcome.slot = :untouched }
    plain.push(outcome)
  }

  plain
}

internal spec fn as_of<A: Algebra>(outcomes: [LiveOutcome<A>], round: Int) -> List<Outcome<A>> {
  outcomes.map(given => if given.round == round {
    given.outcome
  } else {
    Outcome { ..given.outcome, slot: :untouched }
  })
}
