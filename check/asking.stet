// The files in this folder only call `keep_going` through `ask`, since a claim can't see it
// otherwise. Each long job that's here has a function of its own, to keep each proof about
// canceling short.

import /layers/narrow { narrow }
import /layers/puzzle { Above, Puzzle, is_valid, missed }
import /layers/solve { Answer, is_best, is_within, solve }
import /paper/drawing { Tolerances }
import /paper/excuses { Fault, checks_each_vertex, faults_of }
import /paper/mesh { Mesh }
import /progress { Canceled, Progress, Stage }

pub fn ask(keep_going: fn(Progress) -> Bool, progress: Progress) fails Canceled {
  if not keep_going(progress) { fail Canceled {} }
}

pub fn faults_found(
  mesh: Mesh,
  tolerances: Tolerances,
  keep_going: fn(Progress) -> Bool,
) -> List<Fault?> {
  claim (ask failed _) == fails Canceled
  claim if succeeds { checks_each_vertex(result, mesh, tolerances) }

  faults_of(mesh, tolerances, step => ask(keep_going, step))
}

// If a stage is given, all the progress is put down to that.
pub fn solved(
  puzzle: Puzzle,
  wishes: [Above],
  most_missed: Size?,
  stage: Stage?,
  keep_going: fn(Progress) -> Bool,
) -> Answer {
  claim (ask failed _) == fails Canceled
  claim if succeeds and result is :order(order) {
    is_best(puzzle, order, wishes) and is_within(most_missed, missed(wishes, order))
  }

  claim if succeeds and result is :conflict(_) {
    every order: List<Above> {
      not (is_valid(puzzle, order) and is_within(most_missed, missed(wishes, order)))
    }
  }

  solve(
    puzzle,
    step => ask(keep_going, Progress { ..step, stage: stage else step.stage }),
    wishes,
    most_missed,
  )
}

pub fn narrowed(puzzle: Puzzle, involved: [Int], keep_going: fn(Progress) -> Bool) -> List<Int> {
  claim (ask failed _) == fails Canceled

  narrow(puzzle, involved, step => ask(keep_going, step))
}
