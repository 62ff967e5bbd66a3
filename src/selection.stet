// Sets of places in a listing, as the moves that trim it. A place is named by the slots that lead
// to it from the top.
//
// A selection is a flat list of runs, so that it takes one allocation and a subtree is copied as a
// block. A table's runs are in order and don't overlap, and a slot that's in none of them is
// dropped. A run that goes into its slots is followed at once by its inner runs.

part matching, proofs/matching, proofs/runs

import ./budget { Budget, TooLarge, max_runs, max_states }
import ./format { Place, Slot }
import ./path { Link, Pattern, Step, links_cover }
import ./shape { Shape, count_tables, find_field, shape_at, slots_are_smaller }

// One more than any slot.
pub const no_end = 1 << 32

// The slots from `start` up to `end`.
pub data Run {
  start: Size,
  end: Size,
  // How many tables are above this one.
  depth: u32,
  // If this is false, each slot is a table that's trimmed by the inner runs. It stays even if there
  // are none. Applying two masks in turn leaves such tables, so their intersection has to as well.
  is_whole: Bool,
  // How many of the runs that follow are inside this one, at any depth.
  inner_size: Size = 0,
  inner: Outline = Outline {},
}

// What trimming needs to know about a table's runs, without going through them.
pub data Outline {
  // A bit for each of the first 32 slots that's in a run.
  slots: u32 = 0,
  // A table with from `block_end` to `block_limit` slots keeps only one block, of the slots from
  // `block_start` up to `block_end`. These are 0 unless the first run is whole and ends early.
  block_start: BlockBound = 0,
  block_end: BlockBound = 0,
  block_limit: u8 = 0,
}

// The order means nothing. It lets selections be sorted.
pub Run is Ordered
pub Outline is Ordered

pub type BlockBound = u8 where it <= 7

pub type Selection { pub readonly runs: List<Run>, pub readonly outline: Outline }
  claim are_in_order(@runs, depth: 0, from: 0, to: no_end)
  claim @outline.describes(@runs)

// Whether these are one table's runs, with their inner runs, for slots from `from` up to `to`.
pub spec fn are_in_order(runs: [Run], depth: Int, from: Int, to: Int) -> Bool {
  decreases runs.size
  claim if result { from <= to }

  if runs.size == 0 { return from <= to }
  run = runs[0]
  from <= run.start < run.end
    and run.depth == depth
    and run.inner_size < (if run.is_whole { 1 } else { runs.size })
    and (run.is_whole or run.inner.describes(runs[1..1 + run.inner_size]))
    and are_in_order(runs[1..1 + run.inner_size], depth + 1, 0, no_end)
    and are_in_order(runs[1 + run.inner_size..], depth, run.end, to)
}

pub spec fn Outline.describes(self, runs: [Run]) -> Bool {
  opaque

  (every slot in 0..32 {
    has_bit32(@slots, slot) == (kept_of(runs, slot) is not :nothing)
  })
    and (@block_end == 0
      or (@block_start < @block_end and every slot in 0..Int(@block_limit) {
        kept_of(runs, slot)
          == if @block_start <= slot < @block_end { Kept.everything } else { Kept.nothing }
      }))
}

// What runs mean: how much of a value they keep. With `part`, it's a table that's trimmed by these
// runs.
pub spec type Kept = nothing | everything | part(List<Run>)

// What a table's runs keep of one slot.
pub spec fn kept_of(runs: [Run], slot: Int) -> Kept {
  decreases runs.size

  if runs.size == 0 or runs[0].inner_size >= runs.size { return :nothing }
  if runs[0].start <= slot < runs[0].end { return kept_by_first(runs) }
  kept_of(runs[1 + runs[0].inner_size..], slot)
}

pub spec fn kept_by_first(runs: [Run]) -> Kept {
  if runs.size == 0 or runs[0].inner_size >= runs.size { return :nothing }
  if runs[0].is_whole { :everything } else { :part(runs[1..1 + runs[0].inner_size]) }
}

pub spec fn Kept.of_slot(self, slot: Int) -> Kept {
  if self is :part(runs) { kept_of(runs, slot) } else { self }
}

pub spec fn Kept.at(self, place: Place) -> Kept {
  if self is :part(runs) and place is :inside(slot, rest) {
    kept_of(runs, slot).at(rest)
  } else {
    self
  }
}

// Whether the place is kept, even if not everything in it is.
pub spec fn Kept.has(self, place: Place) -> Bool { @at(place) is not :nothing }

// Whether nothing is left out, at any depth.
pub spec fn Kept.has_all(self) -> Bool {
  every place: Place { @has(place) }
}

// Whether the value at the place is read as a table, and rebuilt.
pub spec fn Kept.opens(self, place: Place) -> Bool { @at(place) is :part(_) }

pub spec fn Selection.kept(self) -> Kept { :part(@runs) }

pub spec fn Selection.has(self, place: Place) -> Bool { @kept().has(place) }

pub spec fn Selection.opens(self, place: Place) -> Bool { @kept().opens(place) }

// Whether only places that the schema has tables at are opened.
pub spec fn Kept.fits(self, shape: Shape) -> Bool {
  every place: Place { not @opens(place) or shape_at(shape, place).is_table() }
}

pub spec fn Selection.fits(self, root: Shape) -> Bool { @kept().fits(root) }

pub spec fn Selection.is_paid_for(self, before: Budget, after: Budget) -> Bool {
  @runs.size <= before.room - after.room
}

pub spec fn count_runs(selections: [Selection]) -> Int { selections.sum(each => each.runs.size) }

pub spec type Merge = union | intersection

// Whether `merged` has the places that either has, or that both have. It opens no new ones.
pub spec fn is_merged(merge: Merge, merged: Kept, a: Kept, b: Kept) -> Bool {
  opaque

  every place: Place {
    merged.has(place)
        == (if merge is :union {
          a.has(place) or b.has(place)
        } else {
          a.has(place) and b.has(place)
        })
      and (not merged.opens(place) or a.opens(place) or b.opens(place))
  }
}

// Whether `others` has the place just if `kept` lacks it or something in it. It's only opened if
// `kept` opens it.
pub spec fn is_complement_at(others: Kept, kept: Kept, place: Place) -> Bool {
  others.has(place) == not kept.at(place).has_all()
    and (not others.opens(place) or kept.opens(place))
}

// The runs inside the first of `runs`.
pub inline fn inner_runs(runs: [Run]) -> [Run] {
  proved require runs.size > 0 and runs[0].inner_size < runs.size

  runs.slice(1, 1 + runs[0].inner_size) else panic("a run is followed by its inner runs")
}

// The runs of the same table that come after the first of `runs`.
pub inline fn later_runs(runs: [Run]) -> [Run] {
  proved require runs.size > 0 and runs[0].inner_size < runs.size

  runs[1 + inner_runs(runs).size..]
}

// Whether a table's runs keep all of it.
inline fn has_every_slot(runs: [Run]) -> Bool {
  runs is [only] and only.is_whole and only.start == 0 and only.end == no_end
}

fn Outline.of(runs: [Run], depth: ProofOnly<Size>) -> Outline {
  proved require are_in_order(runs, depth, 0, no_end)
  claim result.describes(runs)

  var bits: u64 = 0, rest = runs
  spec var done = 0
  while rest is [run, ..] and run.start < 32 {
    invariant are_left(rest, runs, depth, done)
    invariant every slot in 0..32 {
      has_bit(bits, slot) == (slot < done and kept_of(runs, slot) is not :nothing)
    }

    decreases rest.size

    proof first_run(rest, runs, depth, done)
    spec done = run.end
    bits |= (u64(1) << min(run.end, 32)) -% (u64(1) << run.start)
    rest = later_runs(rest)
  }

  proof first_run(rest, runs, depth, done)
  proof first_run(runs, runs, depth, 0)
  proof if runs.size > 0 and runs[0].is_whole { first_run(runs[1..], runs, depth, runs[0].end) }
  slots = u32.wrap(bits)
  if runs is [first, ..] and first.is_whole and first.start < first.end <= 7 {
    block_limit = u8(min(runs.get(1)?.start else no_end, 255))
    Outline { slots, block_start: u8(first.start), block_end: u8(first.end), block_limit }
  } else {
    Outline { slots }
  }
}

// Writes a selection in order. It joins neighbors that are wholly selected, and doesn't go into a
// table that loses nothing, so each block is as large as it can be.
type Builder {
  runs: List<Run> = [],
  // How many runs there's memory for, and what's left of the budget after paying for them.
  capacity: Size = 0,
  budget: Budget,
  depth: Size = 0,
  // The runs are those of the table that's being written, after those of the tables around it.
  outer: ProofOnly<List<Run>> = proof_only([]),
  table: ProofOnly<List<Run>> = proof_only([]),
  // The table has no runs from this slot on.
  done: ProofOnly<Size> = proof_only(0),
}
  claim @runs == @outer + @table
    and @runs.size <= @capacity
    and @capacity + @budget.room <= max_runs
  claim @depth <= @outer.size and (@outer.size == 0 or not @outer[@outer.size - 1].is_whole)
  claim @outer.size == 0 or @outer[@outer.size - 1].depth < @depth
  claim @done <= no_end and are_in_order(@table, @depth, 0, @done)

spec fn Builder.room(self) -> Int { @capacity + @budget.room }

// Whether this is still the table that `before` was writing.
spec fn Builder.continues(self, before: Builder) -> Bool {
  @outer == before.outer and @depth == before.depth and @room() == before.room()
}

// Whether the only change since `before` is to keep this much of the slots from `start` up to
// `end`.
spec fn Builder.has_added(self, before: Builder, start: Int, end: Int, kept: Kept) -> Bool {
  @continues(before) and @done <= end and every slot in 0..no_end {
    kept_of(@table, slot) == if start <= slot < end { kept } else { kept_of(before.table, slot) }
  }
}

// `guess` is the likely number of runs. A large one is cut down, since unused room is paid for too.
inline fn Builder.new(guess: Size, budget: Budget) -> Builder fails TooLarge {
  claim if succeeds {
    result.runs.size == 0
      and result.depth == 0
      and result.done == 0
      and result.room() == budget.room
  }

  var builder = Builder { capacity: min(guess, 256), budget }
  builder.budget.hold(builder.capacity)
  builder.runs.reserve(builder.capacity)
  builder
}

// Call this before adding runs. It grows by a quarter, where a list would double, for the same
// reason.
inline fn Builder.make_room(edit self, count: Size) fails TooLarge {
  claim @has_grown(old self) and (fails or @runs.size + count <= @capacity)

  needed = @runs.size + count
  if needed > @capacity { @grow_to(needed + @runs.size / 4 + 8) }
}

fn Builder.grow_to(edit self, capacity: Int) fails TooLarge {
  proved require capacity >= @capacity
  claim @has_grown(old self) and (fails or @capacity == capacity)

  @budget.hold(capacity - @capacity)
  @capacity = capacity
  @runs.reserve_exact(capacity - @runs.size)
}

spec fn Builder.has_grown(self, before: Builder) -> Bool {
  @continues(before) and @runs == before.runs and @table == before.table and @done == before.done
}

inline fn Builder.add_whole(edit self, start: Size, end: Size) fails TooLarge {
  proved require @done <= start <= end <= no_end
  claim if succeeds { @has_added(old self, start, end, :everything) }

  if start >= end { return }

  proof widens(@table, @depth, 0, @done, 0, start)
  if edit @runs.last() is some(last)
      and last.end == start
      and last.depth == @depth
      and last.is_whole {
    last.end = end
    proof lengthens(@table, @depth, 0, start, end)
    @table = proof_only(lengthened(@table, end))
  } else {
    run = Run { start, end, depth: u32(@depth), is_whole: true }
    @make_room(1)
    @runs.push(run)
    proof appends(@table, run, [], 0)
    @table = proof_only(@table + ([run] + []))
  }

  @done = proof_only(end)
}

// Begins a run that goes into its slots. Pass the result to `close`, after adding the inner runs.
inline fn Builder.open(edit self, start: Size, end: Size) -> Size fails TooLarge {
  claim if succeeds {
    result == old @runs.size and @is_inside(old self, start, end)
  }

  claim if succeeds { @table.size == 0 and @done == 0 }

  @make_room(1)
  @runs.push(Run { start, end, depth: u32(@depth), is_whole: false })
  @depth = Size.of(@depth + 1) else panic("each open table has a run")
  (@outer, @table, @done) = (proof_only(@runs), proof_only([]), proof_only(0))
  @runs.size - 1
}

// Whether this is writing the inner runs of a run that was opened in `before`.
spec fn Builder.is_inside(self, before: Builder, start: Int, end: Int) -> Bool {
  @depth == before.depth + 1
    and @room() == before.room()
    and @outer.size == before.runs.size + 1
    and @outer[..before.runs.size] == before.runs
    and @outer[before.runs.size] is Run { is_whole: false, .. }
    and @outer[before.runs.size].start == start
    and @outer[before.runs.size].end == end
    and @outer[before.runs.size].depth == before.depth
}

// Ends a run. If it has no inner runs, `keeps_empty` says whether its tables stay.
inline fn Builder.close(edit self, opened: Size, keeps_empty: Bool, before: ProofOnly<Builder>)
    fails TooLarge {
  proved require opened == before.runs.size and opened < @outer.size
  proved require @is_inside(before, @outer[opened].start, @outer[opened].end)
  proved require before.done <= @outer[opened].start < @outer[opened].end <= no_end
  claim if succeeds {
    @has_added(
      before,
      (old @outer)[opened].start,
      (old @outer)[opened].end,
      closed(old @table, keeps_empty),
    )
  }

  if @depth == 0 or opened >= @runs.size { panic("a run is opened before it's closed") }

  spec run = @outer[opened]
  spec table = @table
  proof widens(table, @depth, 0, @done, 0, no_end)
  proof widens(before.table, before.depth, 0, before.done, 0, run.start)
  @depth -= 1
  (@outer, @table, @done) =
    (proof_only(before.outer), proof_only(before.table), proof_only(before.done))
  inner = @runs[opened + 1..]
  if has_every_slot(inner) {
    (start, end) = (@runs[opened].start, @runs[opened].end)
    @runs.truncate(opened)
    @add_whole(start, end)
  } else if inner.is_empty() and not keeps_empty {
    @runs.truncate(opened)
    proof keeps_within(@table, @depth, 0, @done)
  } else {
    (inner_size, outline) = (inner.size, Outline.of(inner, proof_only(old @depth)))
    @runs[opened] = Run { ..@runs[opened], inner_size, inner: outline }
    proof appends(@table, @runs[opened], table, 0)
    (@table, @done) = (proof_only(@table + ([@runs[opened]] + table)), proof_only(run.end))
  }
}

// What's kept of a slot whose inner runs are these.
spec fn closed(inner: [Run], keeps_empty: Bool) -> Kept {
  if inner.size == 1 and inner[0].is_whole and inner[0].start == 0 and inner[0].end == no_end {
    return :everything
  }

  if inner.size == 0 and not keeps_empty { :nothing } else { :part(inner) }
}

// If the run at `last` ends the table, and differs from its neighbor only in its slots, this makes
// one run of the two.
inline fn Builder.join_alike(edit self, last: Size) {
  proved require @outer.size <= last
  claim @continues(old self) and @done == old @done
  claim every slot in 0..no_end { kept_of(@table, slot) == kept_of(old @table, slot) }

  earlier = last - (@runs.size - last)
  if not (0 <= earlier < last) { return }
  (run, end) = (@runs[earlier], @runs[last].end)
  if run.depth == @depth
      and earlier + 1 + run.inner_size == last
      and @runs[last] == Run { ..run, start: run.end, end }
      and @runs[earlier + 1..last] == @runs[last + 1..] {
    // The earlier run is in this table too. Otherwise the run that's open would be inside it, and
    // the last run would hold a copy of that, which is too shallow.
    proof stay_below(@table, @depth, 0, @done)
    proof joins(@table, @depth, 0, @done, earlier - @outer.size, last - @outer.size)
    spec table = joined(@table, earlier - @outer.size, last - @outer.size)
    @runs[earlier].end = end
    @runs.truncate(last)
    @table = proof_only(table)
  }
}

// Adds what the first of `runs` selects, for the slots from `start` up to `end`.
inline fn Builder.add_copy(edit self, runs: [Run], start: Size, end: Size) fails TooLarge {
  proved require runs.size > 0 and are_in_order(runs, @depth, runs[0].start, no_end)
  proved require @done <= start < end <= no_end
  claim if succeeds { @has_added(old self, start, end, kept_by_first(runs)) }

  if runs[0].is_whole {
    @add_whole(start, end)
  } else {
    (run, inner) = (Run { ..runs[0], start, end }, inner_runs(runs))
    @budget.work(inner.size)
    @make_room(1 + inner.size)
    @runs.push(run)
    @runs.extend(inner)
    proof widens(@table, @depth, 0, @done, 0, start)
    proof appends(@table, run, inner, 0)
    (@table, @done) = (proof_only(@table + ([run] + inner)), proof_only(end))
  }
}

inline fn Builder.finish(take self, edit budget: Budget) -> Selection {
  proved require @depth == 0 and @outer.size == 0
  claim result.runs == @table and result.runs.size + budget.room <= @room()

  budget = @budget
  proof widens(@table, 0, 0, @done, 0, no_end)
  Selection { outline: Outline.of(@runs, proof_only(0)), runs: take @runs }
}

fn nothing() -> Selection {
  claim result.runs.size == 0 and every place: Place { result.has(place) == (place is :here) }

  Selection { runs: [], outline: Outline {} }
}

fn everything(edit budget: Budget) -> Selection fails TooLarge {
  claim if succeeds {
    result.is_paid_for(old budget, budget) and every place: Place {
      result.has(place) and result.opens(place) == (place is :here)
    }
  }

  budget.hold(1)
  runs: List<Run> = [Run { start: 0, end: no_end, depth: 0, is_whole: true }]
  outline = Outline { slots: 0xffff_ffff }
  Selection { runs, outline }
}

pub inline fn copy_of(selection: Selection, edit budget: Budget) -> Selection fails TooLarge {
  budget.work(selection.runs.size)
  budget.hold(selection.runs.size)
  selection
}

// A merge writes the same runs, at the same cost, whichever selection comes first.
pub fn union(a: Selection, b: Selection, edit budget: Budget) -> Selection fails TooLarge {
  claim if succeeds { is_merged(:union, result.kept(), a.kept(), b.kept()) }
  claim if succeeds { result.is_paid_for(old budget, budget) }

  if a.runs.is_empty() { return copy_of(b, edit budget) }
  if b.runs.is_empty() { return copy_of(a, edit budget) }

  var builder = Builder.new(a.runs.size + b.runs.size, budget)
  builder.add_union(a.runs, b.runs)
  builder.finish(edit budget)
}

pub fn intersection(a: Selection, b: Selection, edit budget: Budget) -> Selection fails TooLarge {
  claim if succeeds { is_merged(:intersection, result.kept(), a.kept(), b.kept()) }
  claim if succeeds { result.is_paid_for(old budget, budget) }

  if has_every_slot(a.runs) { return copy_of(b, edit budget) }
  if has_every_slot(b.runs) { return copy_of(a, edit budget) }

  var builder = Builder.new(a.runs.size + b.runs.size, budget)
  builder.add_intersection(a.runs, b.runs)
  builder.finish(edit budget)
}

// The places that a selection doesn't keep whole. A table that it keeps in part is in both.
pub fn complement(selection: Selection, edit budget: Budget) -> Selection fails TooLarge {
  claim if succeeds {
    every place: Place {
      place is :here or is_complement_at(result.kept(), selection.kept(), place)
    }
  }

  claim if succeeds { result.is_paid_for(old budget, budget) }

  var builder = Builder.new(2 * selection.runs.size + 1, budget)
  builder.add_complement(selection.runs)
  builder.finish(edit budget)
}

// These use up their selections. They merge by halves, so that a long list doesn't copy the growing
// result once for each item. Once two halves are merged, their room is free again.
pub fn union_of(edit selections: [Selection], edit budget: Budget) -> Selection fails TooLarge {
  decreases selections.size
  claim if succeeds {
    every place: Place {
      place is :here or result.has(place) == any each in old selections { each.has(place) }
    }
  }

  claim if succeeds {
    every place: Place {
      place is :here or not result.opens(place) or any each in old selections { each.opens(place) }
    }
  }

  claim if succeeds { result.is_made_from(old selections, old budget, budget) }

  if selections.is_empty() { return nothing() }
  if selections.size == 1 { return replace(edit selections[0], nothing()) }
  (half, room) = (selections.size / 2, budget.room)
  first = union_of(edit selections[..half], edit budget)
  second = union_of(edit selections[half..], edit budget)
  halves = room - budget.room
  merged = union(first, second, edit budget)
  budget.room += halves
  merged
}

pub fn intersection_of(edit selections: [Selection], edit budget: Budget) -> Selection
    fails TooLarge {
  decreases selections.size
  claim if succeeds {
    every place: Place {
      result.has(place) == every each in old selections { each.has(place) }
    }
  }

  claim if succeeds {
    every place: Place {
      place is :here or not result.opens(place) or any each in old selections { each.opens(place) }
    }
  }

  claim if succeeds { result.is_made_from(old selections, old budget, budget) }

  if selections.is_empty() { return everything(edit budget) }
  if selections.size == 1 { return replace(edit selections[0], nothing()) }
  (half, room) = (selections.size / 2, budget.room)
  first = intersection_of(edit selections[..half], edit budget)
  second = intersection_of(edit selections[half..], edit budget)
  halves = room - budget.room
  merged = intersection(first, second, edit budget)
  budget.room += halves
  merged
}

// Whether this is paid for, or else takes the place of selections that were.
pub spec fn Selection.is_made_from(
  self,
  parts: [Selection],
  before: Budget,
  after: Budget,
) -> Bool {
  after.room <= before.room and @runs.size <= count_runs(parts) + before.room - after.room
}

// Each pass adds the slots from `start` to the next place where a run begins or ends.
fn Builder.add_union(edit self, first: [Run], second: [Run]) fails TooLarge {
  proved require are_in_order(first, @depth, 0, no_end) and are_in_order(second, @depth, 0, no_end)
  proved require @done == 0
  decreases first.size
  claim if succeeds {
    @continues(old self) and is_merged(:union, :part(@table), :part(first), :part(second))
  }

  var a = first, b = second, done: Size = 0
  spec var a_from = 0
  spec var b_from = 0
  while not a.is_empty() and not b.is_empty() {
    invariant @continues(old self) and @has_merged(:union, first, second, done)
    invariant are_left(a, first, @depth, a_from)
      and a_from <= done
      and (a.size == 0 or done < a[0].end)
    invariant are_left(b, second, @depth, b_from)
      and b_from <= done
      and (b.size == 0 or done < b[0].end)
    decreases no_end - done

    @budget.work(1)
    proof first_run(a, first, @depth, a_from)
    proof first_run(b, second, @depth, b_from)
    spec before = self
    spec was_done = done
    (a_start, b_start) = (max(a[0].start, done), max(b[0].start, done))
    if a_start < b_start {
      done = min(a[0].end, b_start)
      @add_copy(a, a_start, done)
      proof merges_more(
        :union,
        first,
        second,
        before,
        self,
        was_done,
        a_start,
        done,
        kept_by_first(a),
      )
    } else if b_start < a_start {
      done = min(b[0].end, a_start)
      @add_copy(b, b_start, done)
      proof merges_more(
        :union,
        first,
        second,
        before,
        self,
        was_done,
        b_start,
        done,
        kept_by_first(b),
      )
    } else {
      done = min(a[0].end, b[0].end)
      if a[0].is_whole or b[0].is_whole {
        @add_whole(a_start, done)
        proof merges_more(:union, first, second, before, self, was_done, a_start, done, :everything)
      } else {
        opened = @open(a_start, done)

        // allow(deep-input): runs are no deeper than their schema.
        @add_union(inner_runs(a), inner_runs(b))
        spec inner = @table
        proof closes_merged(:union, inner, kept_by_first(a), kept_by_first(b))
        @close(opened, keeps_empty: true, before: proof_only(before))
        proof merges_more(
          :union,
          first,
          second,
          before,
          self,
          was_done,
          a_start,
          done,
          closed(inner, true),
        )
      }
    }

    if a[0].end <= done {
      spec a_from = a[0].end
      a = later_runs(a)
    }

    if b[0].end <= done {
      spec b_from = b[0].end
      b = later_runs(b)
    }
  }

  proof first_run(a, first, @depth, a_from)
  proof first_run(b, second, @depth, b_from)
  spec longer = if a.size == 0 { second } else { first }
  spec var from = if a.size == 0 { b_from } else { a_from }

  var rest = if a.is_empty() { b } else { a }
  while not rest.is_empty() {
    invariant are_left(rest, longer, @depth, from) and (rest.size == 0 or done < rest[0].end)
    decreases rest.size

    @budget.work(1)
    proof first_run(rest, longer, @depth, from)
    spec before = self
    start = max(rest[0].start, done)
    @add_copy(rest, start, rest[0].end)
    proof merges_more(
      :union,
      first,
      second,
      before,
      self,
      max(from, done),
      start,
      rest[0].end,
      kept_by_first(rest),
    )
    spec from = rest[0].end
    rest = later_runs(rest)
  }

  proof merges_all(:union, first, second, self, max(from, done))
}

fn Builder.add_intersection(edit self, first: [Run], second: [Run]) fails TooLarge {
  proved require are_in_order(first, @depth, 0, no_end) and are_in_order(second, @depth, 0, no_end)
  proved require @done == 0
  decreases first.size
  claim if succeeds {
    @continues(old self) and is_merged(:intersection, :part(@table), :part(first), :part(second))
  }

  var a = first, b = second
  spec var a_from = 0
  spec var b_from = 0
  spec var done = 0
  while not a.is_empty() and not b.is_empty() {
    invariant @continues(old self) and @has_merged(:intersection, first, second, done)
    invariant done <= max(a_from, b_from) and every slot in done..max(a_from, b_from) {
      kept_of(first, slot) is :nothing or kept_of(second, slot) is :nothing
    }

    decreases a.size + b.size

    @budget.work(1)
    proof first_run(a, first, @depth, a_from)
    proof first_run(b, second, @depth, b_from)
    spec before = self
    (start, end) = (max(a[0].start, b[0].start), min(a[0].end, b[0].end))

    if start < end {
      if a[0].is_whole {
        @add_copy(b, start, end)
        proof merges_more(
          :intersection,
          first,
          second,
          before,
          self,
          done,
          start,
          end,
          kept_by_first(b),
        )
      } else if b[0].is_whole {
        @add_copy(a, start, end)
        proof merges_more(
          :intersection,
          first,
          second,
          before,
          self,
          done,
          start,
          end,
          kept_by_first(a),
        )
      } else {
        opened = @open(start, end)

        // allow(deep-input): runs are no deeper than their schema.
        @add_intersection(inner_runs(a), inner_runs(b))
        spec inner = @table
        proof closes_merged(:intersection, inner, kept_by_first(a), kept_by_first(b))
        @close(opened, keeps_empty: true, before: proof_only(before))
        proof merges_more(
          :intersection,
          first,
          second,
          before,
          self,
          done,
          start,
          end,
          closed(inner, true),
        )
      }

      spec done = end
    }

    if a[0].end == end {
      spec a_from = a[0].end
      a = later_runs(a)
    }

    if b[0].end == end {
      spec b_from = b[0].end
      b = later_runs(b)
    }
  }

  proof merges_all(:intersection, first, second, self, done)
}

// Adds the gaps between a table's runs, and goes into the runs that aren't whole.
fn Builder.add_complement(edit self, runs: [Run]) fails TooLarge {
  proved require are_in_order(runs, @depth, 0, no_end) and @done == 0
  decreases runs.size
  claim if succeeds { @continues(old self) and @has_complemented(runs, no_end) }

  var rest = runs, done: Size = 0
  while rest is [run, ..] {
    invariant @continues(old self) and @has_complemented(runs, done)
    invariant are_left(rest, runs, @depth, done)
    decreases rest.size

    @budget.work(1)
    proof first_run(rest, runs, @depth, done)
    spec before_gap = self
    @add_whole(done, run.start)
    proof fills_gap(runs, before_gap, self, done, run.start)
    spec before = self
    if not run.is_whole {
      opened = @open(run.start, run.end)

      // allow(deep-input): runs are no deeper than their schema.
      @add_complement(inner_runs(rest))
      spec inner = @table
      proof closes_complement(inner, inner_runs(rest))
      @close(opened, keeps_empty: false, before: proof_only(before))
    } else {
      proof keeps_within(@table, @depth, 0, @done)
    }

    done = run.end
    rest = later_runs(rest)
  }

  @add_whole(done, no_end)
}
