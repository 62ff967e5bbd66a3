// Writes a selection's runs in order, and pays for their room.

part of selection

// It joins neighbors that are wholly selected, and doesn't go into a table that loses nothing, so
// each block is as large as it can be.
type Builder {
  runs: List<Run> = [],
  // How many runs there's memory for, and what's left of the budget after paying for them.
  capacity: Size = 0,
  budget: Budget,
  depth: Size = 0,
  // The runs are those of the table that's being written, after those of the tables around it.
  outer: ProofOnly<List<Run>> = proof_only([]),
  table: ProofOnly<List<Run>> = proof_only([]),
  // The table has no runs from this slot on.
  done: ProofOnly<Size> = proof_only(0),
}
  claim @runs == @outer + @table
    and @runs.size <= @capacity
    and @capacity + @budget.room <= max_runs
  claim @depth <= @outer.size and (@outer.size == 0 or not @outer[@outer.size - 1].is_whole)
  claim @outer.size == 0 or @outer[@outer.size - 1].depth < @depth
  claim @done <= no_end and are_in_order(@table, @depth, 0, @done)

spec fn Builder.room(self) -> Int { @capacity + @budget.room }

// Whether this is still the table that `before` was writing.
spec fn Builder.continues(self, before: Builder) -> Bool {
  @outer == before.outer and @depth == before.depth and @room() == before.room()
}

// Whether the only change since `before` is to keep this much of the slots from `start` up to
// `end`.
spec fn Builder.has_added(self, before: Builder, start: Int, end: Int, kept: Kept) -> Bool {
  @continues(before) and @done <= end and every slot in 0..no_end {
    kept_of(@table, slot) == if start <= slot < end { kept } else { kept_of(before.table, slot) }
  }
}

// `guess` is the likely number of runs. A large one is cut down, since unused room is paid for too.
inline fn Builder.new(guess: Size, budget: Budget) -> Builder fails TooLarge {
  claim if succeeds {
    result.runs.size == 0
      and result.depth == 0
      and result.done == 0
      and result.room() == budget.room
  }

  var builder = Builder { capacity: min(guess, 256), budget }
  builder.budget.hold(builder.capacity)
  builder.runs.reserve(builder.capacity)
  builder
}

// Call this before adding runs. It grows by a quarter, where a list would double, for the same
// reason.
inline fn Builder.make_room(edit self, count: Size) fails TooLarge {
  claim @has_grown(old self) and (fails or @runs.size + count <= @capacity)

  needed = @runs.size + count
  if needed > @capacity { @grow_to(needed + @runs.size / 4 + 8) }
}

fn Builder.grow_to(edit self, capacity: Int) fails TooLarge {
  proved require capacity >= @capacity
  claim @has_grown(old self) and (fails or @capacity == capacity)

  @budget.hold(capacity - @capacity)
  @capacity = capacity
  @runs.reserve_exact(capacity - @runs.size)
}

spec fn Builder.has_grown(self, before: Builder) -> Bool {
  @continues(before) and @runs == before.runs and @table == before.table and @done == before.done
}

inline fn Builder.add_whole(edit self, start: Size, end: Size) fails TooLarge {
  proved require @done <= start <= end <= no_end
  claim if succeeds { @has_added(old self, start, end, :everything) }

  if start >= end { return }

  proof widens(@table, @depth, 0, @done, 0, start)
  if edit @runs.last() is some(last)
      and last.end == start
      and last.depth == @depth
      and last.is_whole {
    last.end = end
    proof lengthens(@table, @depth, 0, start, end)
    @table = proof_only(lengthened(@table, end))
  } else {
    run = Run { start, end, depth: u32(@depth), is_whole: true }
    @make_room(1)
    @runs.push(run)
    proof appends(@table, run, [], 0)
    @table = proof_only(@table + ([run] + []))
  }

  @done = proof_only(end)
}

// Begins a run that goes into its slots. Pass the result to `close`, after adding the inner runs.
inline fn Builder.open(edit self, start: Size, end: Size) -> Size fails TooLarge {
  claim if succeeds {
    result == old @runs.size and @is_inside(old self, start, end)
  }

  claim if succeeds { @table.size == 0 and @done == 0 }

  @make_room(1)
  @runs.push(Run { start, end, depth: u32(@depth), is_whole: false })
  @depth = Size.of(@depth + 1) else panic("each open table has a run")
  (@outer, @table, @done) = (proof_only(@runs), proof_only([]), proof_only(0))
  @runs.size - 1
}

// Whether this is writing the inner runs of a run that was opened in `before`.
spec fn Builder.is_inside(self, before: Builder, start: Int, end: Int) -> Bool {
  @depth == before.depth + 1
    and @room() == before.room()
    and @outer.size == before.runs.size + 1
    and @outer[..before.runs.size] == before.runs
    and @outer[before.runs.size] is Run { is_whole: false, .. }
    and @outer[before.runs.size].start == start
    and @outer[before.runs.size].end == end
    and @outer[before.runs.size].depth == before.depth
}

// Ends a run. If it has no inner runs, `keeps_empty` says whether its tables stay.
inline fn Builder.close(edit self, opened: Size, keeps_empty: Bool, before: ProofOnly<Builder>)
    fails TooLarge {
  proved require opened == before.runs.size and opened < @outer.size
  proved require @is_inside(before, @outer[opened].start, @outer[opened].end)
  proved require before.done <= @outer[opened].start < @outer[opened].end <= no_end
  claim if succeeds {
    @has_added(
      before,
      (old @outer)[opened].start,
      (old @outer)[opened].end,
      closed(old @table, keeps_empty),
    )
  }

  if @depth == 0 or opened >= @runs.size { panic("a run is opened before it's closed") }

  spec run = @outer[opened]
  spec table = @table
  proof widens(table, @depth, 0, @done, 0, no_end)
  proof widens(before.table, before.depth, 0, before.done, 0, run.start)
  @depth -= 1
  (@outer, @table, @done) =
    (proof_only(before.outer), proof_only(before.table), proof_only(before.done))
  inner = @runs[opened + 1..]
  if has_every_slot(inner) {
    (start, end) = (@runs[opened].start, @runs[opened].end)
    @runs.truncate(opened)
    @add_whole(start, end)
  } else if inner.is_empty() and not keeps_empty {
    @runs.truncate(opened)
    proof keeps_within(@table, @depth, 0, @done)
  } else {
    (inner_size, outline) = (inner.size, Outline.of(inner, proof_only(old @depth)))
    @runs[opened] = Run { ..@runs[opened], inner_size, inner: outline }
    proof appends(@table, @runs[opened], table, 0)
    (@table, @done) = (proof_only(@table + ([@runs[opened]] + table)), proof_only(run.end))
  }
}

// What's kept of a slot whose inner runs are these.
spec fn closed(inner: [Run], keeps_empty: Bool) -> Kept {
  if inner.size == 1 and inner[0].is_whole and inner[0].start == 0 and inner[0].end == no_end {
    return :everything
  }

  if inner.size == 0 and not keeps_empty { :nothing } else { :part(inner) }
}

// If the run at `last` ends the table, and differs from its neighbor only in its slots, this makes
// one run of the two.
inline fn Builder.join_alike(edit self, last: Size) {
  proved require @outer.size <= last
  claim @continues(old self) and @done == old @done
  claim every slot in 0..no_end { kept_of(@table, slot) == kept_of(old @table, slot) }

  earlier = last - (@runs.size - last)
  if not (0 <= earlier < last) { return }
  (run, end) = (@runs[earlier], @runs[last].end)
  if run.depth == @depth
      and earlier + 1 + run.inner_size == last
      and @runs[last] == Run { ..run, start: run.end, end }
      and @runs[earlier + 1..last] == @runs[last + 1..] {
    // The earlier run is in this table too. Otherwise the run that's open would be inside it, and
    // the last run would hold a copy of that, which is too shallow.
    proof stay_below(@table, @depth, 0, @done)
    proof joins(@table, @depth, 0, @done, earlier - @outer.size, last - @outer.size)
    spec table = joined(@table, earlier - @outer.size, last - @outer.size)
    @runs[earlier].end = end
    @runs.truncate(last)
    @table = proof_only(table)
  }
}

// Adds what the first of `runs` selects, for the slots from `start` up to `end`.
inline fn Builder.add_copy(edit self, runs: [Run], start: Size, end: Size) fails TooLarge {
  proved require runs.size > 0 and are_in_order(runs, @depth, runs[0].start, no_end)
  proved require @done <= start < end <= no_end
  claim if succeeds { @has_added(old self, start, end, kept_by_first(runs)) }

  if runs[0].is_whole {
    @add_whole(start, end)
  } else {
    (run, inner) = (Run { ..runs[0], start, end }, inner_runs(runs))
    @budget.work(inner.size)
    @make_room(1 + inner.size)
    @runs.push(run)
    @runs.extend(inner)
    proof widens(@table, @depth, 0, @done, 0, start)
    proof appends(@table, run, inner, 0)
    (@table, @done) = (proof_only(@table + ([run] + inner)), proof_only(end))
  }
}

inline fn Builder.finish(take self, edit budget: Budget) -> Selection {
  proved require @depth == 0 and @outer.size == 0
  claim result.runs == @table and result.runs.size + budget.room <= @room()

  budget = @budget
  proof widens(@table, 0, 0, @done, 0, no_end)
  Selection { outline: Outline.of(@runs, proof_only(0)), runs: take @runs }
}
