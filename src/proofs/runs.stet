// Lemmas about lists of runs.

part of selection

// Whether a walk through `runs` has dealt with the slots before `done`, and has `rest` left.
pub spec fn are_left(rest: [Run], runs: [Run], depth: Int, done: Int) -> Bool {
  0 <= done
    and rest.size <= runs.size
    and are_in_order(rest, depth, done, no_end)
    and every slot in done..no_end { kept_of(runs, slot) == kept_of(rest, slot) }
}

// One step of a walk.
pub proof fn first_run(rest: [Run], runs: [Run], depth: Int, done: Int) {
  require are_left(rest, runs, depth, done)
  claim every slot in done..(if rest.size == 0 { no_end } else { rest[0].start }) {
    kept_of(runs, slot) is :nothing
  }

  claim if rest.size > 0 {
    done <= rest[0].start < rest[0].end <= no_end
      and rest[0].inner_size < (if rest[0].is_whole { 1 } else { rest.size })
      and are_in_order(rest, depth, rest[0].start, no_end)
      and are_in_order(rest[1..1 + rest[0].inner_size], depth + 1, 0, no_end)
      and (rest[0].is_whole or rest[0].inner.describes(rest[1..1 + rest[0].inner_size]))
      and are_left(rest[1 + rest[0].inner_size..], runs, depth, rest[0].end)
      and every slot in rest[0].start..rest[0].end { kept_of(runs, slot) == kept_by_first(rest) }
  }

  if rest.size > 0 { keeps_within(rest, depth, rest[0].start, no_end) }
}

// For code that walks through runs, and has no use for their depth.

pub spec fn are_runs(runs: [Run]) -> Bool { is_walk(runs, runs, 0) }

pub spec fn is_walk(rest: [Run], runs: [Run], done: Int) -> Bool {
  opaque

  are_left(rest, runs, if rest.size == 0 { 0 } else { rest[0].depth }, done)
}

pub spec fn marks_kept(slots: u32, runs: [Run]) -> Bool {
  every slot in 0..32 {
    has_bit32(slots, slot) == (kept_of(runs, slot) is not :nothing)
  }
}

pub proof fn starts_walk(selection: Selection) {
  claim are_runs(selection.runs) and marks_kept(selection.outline.slots, selection.runs)
}

pub proof fn next_run(rest: [Run], runs: [Run], done: Int) {
  require is_walk(rest, runs, done)
  claim 0 <= done and rest.size <= runs.size
  claim every slot in done..(if rest.size == 0 { no_end } else { rest[0].start }) {
    kept_of(runs, slot) is :nothing
  }

  claim if rest.size > 0 {
    run = rest[0]
    done <= run.start < run.end <= no_end
      and run.inner_size < (if run.is_whole { 1 } else { rest.size })
      and are_runs(rest[1..1 + run.inner_size])
      and (run.is_whole
        or (run.inner.describes(rest[1..1 + run.inner_size])
          and marks_kept(run.inner.slots, rest[1..1 + run.inner_size])))
      and is_walk(rest[1 + run.inner_size..], runs, run.end)
      and every slot in run.start..run.end { kept_of(runs, slot) == kept_by_first(rest) }
  }

  first_run(rest, runs, if rest.size == 0 { 0 } else { rest[0].depth }, done)
}

proof fn keeps_within(runs: [Run], depth: Int, from: Int, to: Int) {
  require are_in_order(runs, depth, from, to)
  decreases runs.size
  claim every slot in 0..no_end { from <= slot < to or kept_of(runs, slot) is :nothing }

  if runs.size > 0 {
    keeps_within(runs[1 + runs[0].inner_size..], depth, runs[0].end, to)
  }
}

proof fn widens(runs: [Run], depth: Int, from: Int, to: Int, earlier: Int, later: Int) {
  require are_in_order(runs, depth, from, to), earlier <= from, to <= later
  decreases runs.size
  claim are_in_order(runs, depth, earlier, later)

  if runs.size > 0 {
    widens(runs[1 + runs[0].inner_size..], depth, runs[0].end, to, runs[0].end, later)
  }
}

// Adding a run, with its inner runs, after a table's others.
proof fn appends(runs: [Run], run: Run, inner: [Run], from: Int) {
  require are_in_order(runs, run.depth, from, run.start), run.start < run.end
  require run.inner_size == inner.size, are_in_order(inner, run.depth + 1, 0, no_end)
  require if run.is_whole { inner.size == 0 } else { run.inner.describes(inner) }
  decreases runs.size

  spec longer = runs + ([run] + inner)
  claim are_in_order(longer, run.depth, from, run.end)
  claim every slot in 0..no_end {
    kept_of(longer, slot)
      == if not (run.start <= slot < run.end) {
        kept_of(runs, slot)
      } else if run.is_whole {
        Kept.everything
      } else {
        Kept.part(inner)
      }
  }

  if runs.size == 0 {} else {
    after = 1 + runs[0].inner_size
    appends(runs[after..], run, inner, runs[0].end)
  }
}

// The last of a list's runs may be an inner one.
proof fn last_run(runs: [Run], depth: Int, from: Int, to: Int) {
  require are_in_order(runs, depth, from, to)
  decreases runs.size
  claim runs.size == 0 or runs[runs.size - 1].depth >= depth

  if runs.size > 0 {
    last_run(runs[1..1 + runs[0].inner_size], depth + 1, 0, no_end)
    last_run(runs[1 + runs[0].inner_size..], depth, runs[0].end, to)
  }
}

spec fn lengthened(runs: [Run], end: Size) -> [Run] {
  require runs.size > 0

  runs.with_item_at(runs.size - 1, Run { ..runs[runs.size - 1], end })
}

// Joining some slots to the last run.
proof fn lengthens(runs: [Run], depth: Int, from: Int, start: Int, end: Size) {
  require are_in_order(runs, depth, from, start), start < end, runs.size > 0
  require runs[runs.size - 1].end == start,
    runs[runs.size - 1].depth == depth,
    runs[runs.size - 1].is_whole
  decreases runs.size

  spec longer = lengthened(runs, end)
  claim are_in_order(longer, depth, from, end)
  claim every slot in 0..no_end {
    kept_of(longer, slot) == if start <= slot < end { Kept.everything } else { kept_of(runs, slot) }
  }

  after = 1 + runs[0].inner_size
  last_run(runs[1..after], depth + 1, 0, no_end)
  if after < runs.size { lengthens(runs[after..], depth, runs[0].end, start, end) }
}

// No run is above its table.
proof fn stay_below(runs: [Run], depth: Int, from: Int, to: Int) {
  require are_in_order(runs, depth, from, to)
  decreases runs.size
  claim every at in 0..runs.size { runs[at].depth >= depth }

  if runs.size > 0 {
    stay_below(runs[1..1 + runs[0].inner_size], depth + 1, 0, no_end)
    stay_below(runs[1 + runs[0].inner_size..], depth, runs[0].end, to)
  }
}

spec fn joined(runs: [Run], earlier: Int, last: Int) -> [Run] {
  require 0 <= earlier < last < runs.size

  runs[..last].with_item_at(earlier, Run { ..runs[earlier], end: runs[last].end })
}

// Joining a table's last two runs, which differ only in their slots.
proof fn joins(runs: [Run], depth: Int, from: Int, to: Int, earlier: Int, last: Int) {
  require are_in_order(runs, depth, from, to), 0 <= earlier < last < runs.size
  require runs[earlier].depth == depth, earlier + 1 + runs[earlier].inner_size == last
  require runs[last] == Run { ..runs[earlier], start: runs[earlier].end, end: runs[last].end }
  require runs[earlier + 1..last] == runs[last + 1..]
  decreases runs.size

  spec shorter = joined(runs, earlier, last)
  claim are_in_order(shorter, depth, from, to)
  claim every slot in 0..no_end { kept_of(shorter, slot) == kept_of(runs, slot) }

  after = 1 + runs[0].inner_size
  stay_below(runs[1..after], depth + 1, 0, no_end)
  if earlier > 0 {
    joins(runs[after..], depth, runs[0].end, to, earlier - after, last - after)
  }
}

// Closing a run keeps the places that its inner runs do, and opens no others.
proof fn closing(inner: [Run], keeps_empty: Bool) {
  require inner.size != 1 or inner[0].inner_size == 0
  claim every place: Place {
    closed(inner, keeps_empty).has(place)
        == (Kept.part(inner).has(place) and (keeps_empty or inner.size > 0))
      and (not closed(inner, keeps_empty).opens(place) or Kept.part(inner).opens(place))
  }
}

proof fn closes_merged(merge: Merge, inner: [Run], a: Kept, b: Kept) {
  require is_merged(merge, :part(inner), a, b), inner.size != 1 or inner[0].inner_size == 0
  claim is_merged(merge, closed(inner, true), a, b)
}

// The merges in which one side decides.
spec fn is_simply_merged(merge: Merge, merged: Kept, a: Kept, b: Kept) -> Bool {
  if merge is :union {
    (merged == a and (a is :everything or b is :nothing))
      or (merged == b and (b is :everything or a is :nothing))
  } else {
    (merged == a and (a is :nothing or b is :everything))
      or (merged == b and (b is :nothing or a is :everything))
  }
}

// Whether the table is finished for the slots before `end`, and has nothing for the rest.
spec fn Builder.has_merged(self, merge: Merge, a: [Run], b: [Run], end: Int) -> Bool {
  @done <= end <= no_end and every slot in 0..end {
    is_merged(merge, kept_of(@table, slot), kept_of(a, slot), kept_of(b, slot))
  }
}

// Skips the slots from `done` up to `start`, and keeps this much of those from there up to `end`.
proof fn merges_more(
  merge: Merge,
  a: [Run],
  b: [Run],
  before: Builder,
  after: Builder,
  done: Int,
  start: Int,
  end: Int,
  kept: Kept,
) {
  require before.has_merged(merge, a, b, done), done <= start <= end <= no_end
  require after.has_added(before, start, end, kept)
  require every slot in done..start {
    is_simply_merged(merge, :nothing, kept_of(a, slot), kept_of(b, slot))
  }

  require every slot in start..end {
    is_simply_merged(merge, kept, kept_of(a, slot), kept_of(b, slot))
      or is_merged(merge, kept, kept_of(a, slot), kept_of(b, slot))
  }

  claim after.has_merged(merge, a, b, end)

  keeps_within(before.table, before.depth, 0, before.done)
}

proof fn merges_all(merge: Merge, a: [Run], b: [Run], builder: Builder, done: Int) {
  require builder.has_merged(merge, a, b, done)
  require every slot in done..no_end {
    is_simply_merged(merge, :nothing, kept_of(a, slot), kept_of(b, slot))
  }

  claim is_merged(merge, :part(builder.table), :part(a), :part(b))

  keeps_within(builder.table, builder.depth, 0, builder.done)
}

spec fn is_complement(others: Kept, kept: Kept) -> Bool {
  opaque

  every place: Place { is_complement_at(others, kept, place) }
}

spec fn complements_slots(others: [Run], runs: [Run], end: Int) -> Bool {
  every slot in 0..end { is_complement(kept_of(others, slot), kept_of(runs, slot)) }
}

// Whether the table is the complement of `runs` for the slots before `end`, and has nothing after.
spec fn Builder.has_complemented(self, runs: [Run], end: Int) -> Bool {
  @done <= end <= no_end and complements_slots(@table, runs, end)
}

// Adds the slots from `start` up to `end` whole, since `runs` keep nothing of them.
proof fn fills_gap(runs: [Run], before: Builder, after: Builder, start: Int, end: Int) {
  require before.has_complemented(runs, start), start <= end <= no_end
  require after.has_added(before, start, end, :everything)
  require every slot in start..end { kept_of(runs, slot) is :nothing }
  claim after.has_complemented(runs, end)
}

proof fn complements_table(others: [Run], runs: [Run]) {
  require complements_slots(others, runs, no_end)
  claim every place: Place {
    place is :here or is_complement_at(:part(others), :part(runs), place)
  }
}

// A table has all just if each of its slots does.
proof fn has_all_slots(kept: Kept) {
  claim kept.has_all() == every slot in 0..no_end { kept.of_slot(slot).has_all() }

  prove every slot in 0..no_end {
    every place: Place {
      kept.has(:inside(slot, place)) == kept.of_slot(slot).has(place)
    }
  }
}

// The inner runs are empty just if the table loses nothing, and then it's rightly dropped.
proof fn closes_complement(others: [Run], runs: [Run]) {
  require complements_slots(others, runs, no_end)
  require others.size == 0
    or (others[0].start < others[0].end <= no_end and others[0].inner_size < others.size)
  claim is_complement(closed(others, false), :part(runs))

  complements_table(others, runs)
  has_all_slots(:part(runs))

  if others.size > 0 { prove kept_of(others, others[0].start) is not :nothing }
}
