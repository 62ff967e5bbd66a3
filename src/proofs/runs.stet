// Lemmas about walking through a list of runs.

part of selection

// Whether a walk through `runs` has dealt with the slots before `done`, and has `rest` left.
pub spec fn are_left(rest: [Run], runs: [Run], depth: Int, done: Int) -> Bool {
  0 <= done
    and rest.size <= runs.size
    and are_in_order(rest, depth, done, no_end)
    and every slot in done..no_end { kept_of(runs, slot) == kept_of(rest, slot) }
}

// One step of a walk.
pub proof fn first_run(rest: [Run], runs: [Run], depth: Int, done: Int) {
  require are_left(rest, runs, depth, done)
  claim every slot in done..(if rest.size == 0 { no_end } else { rest[0].start }) {
    kept_of(runs, slot) is :nothing
  }

  claim if rest.size > 0 {
    done <= rest[0].start < rest[0].end <= no_end
      and rest[0].inner_size < (if rest[0].is_whole { 1 } else { rest.size })
      and are_in_order(rest, depth, rest[0].start, no_end)
      and are_in_order(rest[1..1 + rest[0].inner_size], depth + 1, 0, no_end)
      and (rest[0].is_whole or rest[0].inner.describes(rest[1..1 + rest[0].inner_size]))
      and are_left(rest[1 + rest[0].inner_size..], runs, depth, rest[0].end)
      and every slot in rest[0].start..rest[0].end { kept_of(runs, slot) == kept_by_first(rest) }
  }

  if rest.size > 0 { keeps_within(rest, depth, rest[0].start, no_end) }
}

// For code that walks through runs, and has no use for their depth.

pub spec fn are_runs(runs: [Run]) -> Bool { is_walk(runs, runs, 0) }

pub spec fn is_walk(rest: [Run], runs: [Run], done: Int) -> Bool {
  opaque

  are_left(rest, runs, if rest.size == 0 { 0 } else { rest[0].depth }, done)
}

pub spec fn marks_kept(slots: u32, runs: [Run]) -> Bool {
  every slot in 0..32 {
    has_bit32(slots, slot) == (kept_of(runs, slot) is not :nothing)
  }
}

pub proof fn starts_walk(selection: Selection) {
  claim are_runs(selection.runs) and marks_kept(selection.outline.slots, selection.runs)
}

pub proof fn next_run(rest: [Run], runs: [Run], done: Int) {
  require is_walk(rest, runs, done)
  claim 0 <= done and rest.size <= runs.size
  claim every slot in done..(if rest.size == 0 { no_end } else { rest[0].start }) {
    kept_of(runs, slot) is :nothing
  }

  claim if rest.size > 0 {
    run = rest[0]
    done <= run.start < run.end <= no_end
      and run.inner_size < (if run.is_whole { 1 } else { rest.size })
      and are_runs(rest[1..1 + run.inner_size])
      and (run.is_whole
        or (run.inner.describes(rest[1..1 + run.inner_size])
          and marks_kept(run.inner.slots, rest[1..1 + run.inner_size])))
      and is_walk(rest[1 + run.inner_size..], runs, run.end)
      and every slot in run.start..run.end { kept_of(runs, slot) == kept_by_first(rest) }
  }

  first_run(rest, runs, if rest.size == 0 { 0 } else { rest[0].depth }, done)
}

proof fn keeps_within(runs: [Run], depth: Int, from: Int, to: Int) {
  require are_in_order(runs, depth, from, to)
  decreases runs.size
  claim every slot in 0..no_end { from <= slot < to or kept_of(runs, slot) is :nothing }

  if runs.size > 0 {
    keeps_within(runs[1 + runs[0].inner_size..], depth, runs[0].end, to)
  }
}
