// Why merging a table a few slots at a time merges all of it.

part of selection

proof fn closes_merged(merge: Merge, inner: [Run], a: Kept, b: Kept) {
  require is_merged(merge, :part(inner), a, b), inner.size != 1 or inner[0].inner_size == 0
  claim is_merged(merge, closed(inner, true), a, b)
}

// The merges in which one side decides.
spec fn is_simply_merged(merge: Merge, merged: Kept, a: Kept, b: Kept) -> Bool {
  if merge is :union {
    (merged == a and (a is :everything or b is :nothing))
      or (merged == b and (b is :everything or a is :nothing))
  } else {
    (merged == a and (a is :nothing or b is :everything))
      or (merged == b and (b is :nothing or a is :everything))
  }
}

// Whether the table is finished for the slots before `end`, and has nothing for the rest.
spec fn Builder.has_merged(self, merge: Merge, a: [Run], b: [Run], end: Int) -> Bool {
  @done <= end <= no_end and every slot in 0..end {
    is_merged(merge, kept_of(@table, slot), kept_of(a, slot), kept_of(b, slot))
  }
}

// Skips the slots from `done` up to `start`, and keeps this much of those from there up to `end`.
proof fn merges_more(
  merge: Merge,
  a: [Run],
  b: [Run],
  before: Builder,
  after: Builder,
  done: Int,
  start: Int,
  end: Int,
  kept: Kept,
) {
  require before.has_merged(merge, a, b, done), done <= start <= end <= no_end
  require after.has_added(before, start, end, kept)
  require every slot in done..start {
    is_simply_merged(merge, :nothing, kept_of(a, slot), kept_of(b, slot))
  }

  require every slot in start..end {
    is_simply_merged(merge, kept, kept_of(a, slot), kept_of(b, slot))
      or is_merged(merge, kept, kept_of(a, slot), kept_of(b, slot))
  }

  claim after.has_merged(merge, a, b, end)

  keeps_within(before.table, before.depth, 0, before.done)
}

proof fn merges_all(merge: Merge, a: [Run], b: [Run], builder: Builder, done: Int) {
  require builder.has_merged(merge, a, b, done)
  require every slot in done..no_end {
    is_simply_merged(merge, :nothing, kept_of(a, slot), kept_of(b, slot))
  }

  claim is_merged(merge, :part(builder.table), :part(a), :part(b))

  keeps_within(builder.table, builder.depth, 0, builder.done)
}
