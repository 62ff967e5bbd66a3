// Reads a table's runs a slot at a time, or a span of slots that they treat alike.

import ./format { Slot }
import ./selection {
  Kept, Run, are_runs, inner_runs, is_walk, kept_of, later_runs, next_run, no_end,
}

// How much of a slot's value the runs keep. With `part`, it's a table that has these runs.
pub type Share = nothing | everything | part([Run])

pub spec fn Share.kept(self) -> Kept {
  match self {
    :nothing => :nothing
    :everything => :everything
    :part(runs) => :part(runs)
  }
}

// `rest` is what's left of `runs`, once those that end by `done` are dropped.
pub type Walk { rest: [Run], runs: ProofOnly<[Run]>, done: ProofOnly<Size> }
  claim is_walk(@rest, @runs, @done)

pub inline fn Walk.of(runs: [Run]) -> Walk {
  proved require are_runs(runs)
  claim result.is_at(runs, 0)

  Walk { rest: runs, runs: proof_only(runs), done: proof_only(0) }
}

pub spec fn Walk.is_at(self, runs: [Run], slot: Int) -> Bool { @runs == runs and @done == slot }

pub spec fn Walk.can_reach(self, runs: [Run], slot: Int) -> Bool { @runs == runs and @done <= slot }

// What the runs keep of a slot. A walk can skip slots, but can't go back.
pub inline fn Walk.to(edit self, slot: Slot) -> Share {
  proved require @done <= slot
  claim @can_reach(old @runs, slot) and result.kept() == kept_of(@runs, slot)
  claim if result is :part(inner) { are_runs(inner) and inner.size < @runs.size }

  while @rest is [run, ..] and run.end <= slot {
    decreases @rest.size

    @pass_run()
  }

  proof next_run(@rest, @runs, @done)
  if slot < (@rest.first()?.start else no_end) { return :nothing }
  share_of_first(@rest)
}

// Passes the run that starts at `first`, or the gap before the next one. Returns what's kept of its
// slots and where they end, which is at `limit` if they go on past it.
pub inline fn Walk.pass_span(edit self, first: Slot, limit: Slot) -> (Share, Slot) {
  proved require @done == first < limit
  claim first < result.1 <= limit and (result.1 == limit or @is_at(old @runs, result.1))
  claim every slot in first..result.1 { kept_of(old @runs, slot) == result.0.kept() }
  claim if result.0 is :part(inner) { are_runs(inner) and inner.size < (old @runs).size }

  proof next_run(@rest, @runs, @done)
  start = @rest.first()?.start else no_end
  if first < start {
    @done = proof_only(start)
    return (:nothing, min(start, limit))
  }

  (share, end) = (share_of_first(@rest), @rest[0].end)
  @pass_run()
  (share, min(end, limit))
}

inline fn Walk.pass_run(edit self) {
  proved require @rest.size > 0

  (@rest, @done) = (later_runs(@rest), proof_only(@rest[0].end))
}

inline fn share_of_first(runs: [Run]) -> Share {
  proved require runs.size > 0 and runs[0].inner_size < runs.size

  if runs[0].is_whole { :everything } else { :part(inner_runs(runs)) }
}
