// Why merging a table a few slots at a time merges all of it.

part of selection

proof fn closes_merged(merge: Merge, inner: [Run], a: Kept, b: Kept) {
  require is_merged(merge, :part(inner), a, b), inner.size != 1 or inner[0].inner_size == 0
  claim is_merged(merge, closed(inner, true), a, b)
}

// The merges in which one side decides.
spec fn is_simply_merged(merge: Merge, merged: Kept, a: Kept, b: Kept) -> Bool {
  if merge is :union {
    (merged == a and (a is :everything or b is :nothing))
      or (merged == b and (b is :everything or a is :nothing))
  } else {
    (merged == a and (a is :nothing or b is :everything))
      or (merged == b and (b is :nothing or a is :everything))
  }
}

// The job of merging two tables' runs.
spec data Merging { merge: Merge, a: List<Run>, b: List<Run> }

spec fn Merging.gives(self, runs: [Run]) -> Bool {
  is_merged(@merge, :part(runs), :part(@a), :part(@b))
}

// Whether the slots from `start` up to `end` are rightly left out.
spec fn Merging.skips(self, start: Int, end: Int) -> Bool {
  every slot in start..end {
    is_simply_merged(@merge, :nothing, kept_of(@a, slot), kept_of(@b, slot))
  }
}

// Whether the table is finished for the slots before `end`, and has nothing for the rest.
spec fn Builder.has_merged(self, job: Merging, end: Int) -> Bool {
  @done <= end <= no_end and every slot in 0..end {
    is_merged(job.merge, kept_of(@table, slot), kept_of(job.a, slot), kept_of(job.b, slot))
  }
}

// Skips the slots from `done` up to `start`, and adds those from there up to `end`.
proof fn merges_more(
  job: Merging,
  before: Builder,
  after: Builder,
  done: Int,
  start: Int,
  end: Int,
) {
  spec kept = kept_of(after.table, start)

  require before.has_merged(job, done), done <= start <= end <= no_end
  require job.skips(done, start), after.has_added(before, start, end, kept)
  require every slot in start..end {
    is_simply_merged(job.merge, kept, kept_of(job.a, slot), kept_of(job.b, slot))
      or is_merged(job.merge, kept, kept_of(job.a, slot), kept_of(job.b, slot))
  }

  claim after.has_merged(job, end)

  keeps_within(before.table, before.depth, 0, before.done)
}

proof fn merges_all(job: Merging, builder: Builder, done: Int) {
  require builder.has_merged(job, done), job.skips(done, no_end)
  claim job.gives(builder.table)

  keeps_within(builder.table, builder.depth, 0, builder.done)
}
