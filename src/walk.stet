// Reads a table's runs a slot at a time.

import ./format { Slot }
import ./selection {
  Kept, Run, are_runs, inner_runs, is_walk, kept_of, later_runs, next_run, no_end,
}

// How much of a slot's value the runs keep. With `part`, it's a table that has these runs.
pub type Share = nothing | everything | part([Run])

pub spec fn Share.kept(self) -> Kept {
  match self {
    :nothing => :nothing
    :everything => :everything
    :part(runs) => :part(runs)
  }
}

// `rest` is what's left of `runs`, once those that end by `done` are dropped.
pub type Walk { rest: [Run], runs: ProofOnly<[Run]>, done: ProofOnly<Size> }
  claim is_walk(@rest, @runs, @done)

pub inline fn Walk.of(runs: [Run]) -> Walk {
  proved require are_runs(runs)
  claim result.can_reach(runs, 0)

  Walk { rest: runs, runs: proof_only(runs), done: proof_only(0) }
}

pub spec fn Walk.can_reach(self, runs: [Run], slot: Int) -> Bool { @runs == runs and @done <= slot }

// A walk can skip slots, but can't go back.
pub inline fn Walk.to(edit self, slot: Slot) -> Share {
  proved require @done <= slot
  claim @can_reach(old @runs, slot) and result.kept() == kept_of(@runs, slot)
  claim if result is :part(inner) { are_runs(inner) and inner.size < @runs.size }

  while @rest is [run, ..] and run.end <= slot {
    decreases @rest.size

    (@rest, @done) = (later_runs(@rest), proof_only(run.end))
  }

  proof next_run(@rest, @runs, @done)
  if slot < (@rest.first()?.start else no_end) { return :nothing }
  if @rest[0].is_whole { :everything } else { :part(inner_runs(@rest)) }
}
