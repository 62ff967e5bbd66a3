// Sets of places in a listing, as the moves that trim it. A place is named by the slots that lead
// to it from the top.
//
// A selection is a flat list of runs, so that it takes one allocation and a subtree is copied as a
// block. A table's runs are in order and don't overlap, and a slot that's in none of them is
// dropped. A run that goes into its slots is followed at once by its inner runs.

part matching

import ./format { Slot }
import ./path { Link, Pattern, Step }
import ./shape { Shape, find_field }

// One more than any slot.
pub const no_end = 1 << 32

// The slots from `start` up to `end`.
pub data Run {
  start: Size,
  end: Size,
  // How many tables are above this one.
  depth: Size,
  // If this is false, each slot is a table that's trimmed by the inner runs. It stays even if there
  // are none. Applying two masks in turn leaves such tables, so their intersection has to as well.
  is_whole: Bool,
  // How many of the runs that follow are inside this one, at any depth.
  inner_size: Size = 0,
  inner: Outline = Outline {},
}

// What trimming needs to know about a table's runs, without going through them.
pub data Outline {
  // A bit for each of the first 32 slots that's in a run.
  slots: u32 = 0,
  // A table with from `block_end` to `block_limit` slots keeps only one block, of the slots from
  // `block_start` up to `block_end`. These are 0 unless the first run is whole and ends early.
  block_start: BlockBound = 0,
  block_end: BlockBound = 0,
  block_limit: u8 = 0,
}

pub type BlockBound = u8 where it <= 7

pub type Selection { pub readonly runs: List<Run>, pub readonly outline: Outline }
  tested claim are_in_order(@runs, depth: 0, done: 0)

spec fn are_in_order(runs: [Run], depth: Int, done: Int) -> Bool {
  decreases runs.size

  [run, ..] = runs else return true
  done <= run.start < run.end
    and run.depth == depth
    and run.inner_size < (if run.is_whole { 1 } else { runs.size })
    and are_in_order(runs[1..1 + run.inner_size], depth + 1, 0)
    and are_in_order(runs[1 + run.inner_size..], depth, run.end)
}

// The runs inside the first of `runs`.
pub inline fn inner_runs(runs: [Run]) -> [Run] {
  proved require runs.size > 0

  runs.slice(1, 1 + runs[0].inner_size) else panic("a run is followed by its inner runs")
}

// The runs of the same table that come after the first of `runs`.
pub inline fn later_runs(runs: [Run]) -> [Run] {
  proved require runs.size > 0

  runs[1 + inner_runs(runs).size..]
}

fn Outline.of(runs: [Run]) -> Outline {
  var bits: u64 = 0, rest = runs
  while rest is [run, ..] and run.start < 32 {
    bits |= (u64(1) << min(run.end, 32)) -% (u64(1) << run.start)
    rest = later_runs(rest)
  }

  slots = u32.wrap(bits)
  if runs is [first, ..] and first.is_whole and first.start < first.end <= 7 {
    block_limit = u8(min(runs.get(1)?.start else no_end, 255))
    Outline { slots, block_start: u8(first.start), block_end: u8(first.end), block_limit }
  } else {
    Outline { slots }
  }
}

// Whether the place is selected, even if not everything in it is. The top table always is.
pub spec fn Selection.has(self, place: [Slot]) -> Bool { runs_have(@runs, place) }

spec fn runs_have(runs: [Run], place: [Slot]) -> Bool {
  decreases runs.size

  if place.size == 0 { return true }
  if runs.size == 0 or runs[0].inner_size >= runs.size { return false }
  after = 1 + runs[0].inner_size
  if runs[0].start <= place[0] < runs[0].end {
    runs[0].is_whole or runs_have(runs[1..after], place[1..])
  } else {
    runs_have(runs[after..], place)
  }
}

// Writes a selection in order. It joins neighbors that are wholly selected, and doesn't go into a
// table that loses nothing, so each block is as large as it can be.
type Builder { runs: List<Run> = [], depth: Size = 0 }

// `room` is a guess at the number of runs.
inline fn Builder.new(room: Size) -> Builder {
  var builder = Builder {}
  builder.runs.reserve(room)
  builder
}

inline fn Builder.add_whole(edit self, start: Size, end: Size) {
  if start >= end { return }

  if edit @runs.last() is some(last)
      and last.end == start
      and last.depth == @depth
      and last.is_whole {
    last.end = end
  } else {
    @runs.push(Run { start, end, depth: @depth, is_whole: true })
  }
}

// Begins a run that goes into its slots. Pass the result to `close`, after adding the inner runs.
inline fn Builder.open(edit self, start: Size, end: Size) -> Size {
  @runs.push(Run { start, end, depth: @depth, is_whole: false })
  @depth = Size.of(@depth + 1) else panic("each open table has a run")
  @runs.size - 1
}

// Ends a run. If it has no inner runs, `keeps_empty` says whether its tables stay.
inline fn Builder.close(edit self, opened: Size, keeps_empty: Bool) {
  if @depth == 0 or opened >= @runs.size { panic("a run is opened before it's closed") }

  @depth -= 1
  inner = @runs[opened + 1..]
  if inner is [only] and only.is_whole and only.start == 0 and only.end == no_end {
    (start, end) = (@runs[opened].start, @runs[opened].end)
    @runs.truncate(opened)
    @add_whole(start, end)
  } else if inner.is_empty() and not keeps_empty {
    @runs.truncate(opened)
  } else {
    (inner_size, outline) = (inner.size, Outline.of(inner))
    @runs[opened] = Run { ..@runs[opened], inner_size, inner: outline }
  }
}

// Adds what the first of `runs` selects, for the slots from `start` up to `end`.
inline fn Builder.add_copy(edit self, runs: [Run], start: Size, end: Size) {
  proved require runs.size > 0

  if runs[0].is_whole {
    @add_whole(start, end)
  } else {
    @runs.push(Run { ..runs[0], start, end })
    @runs.extend(inner_runs(runs))
  }
}

fn nothing() -> Selection { Selection { runs: [], outline: Outline {} } }

fn everything() -> Selection {
  Selection {
    runs: [Run { start: 0, end: no_end, depth: 0, is_whole: true }],
    outline: Outline { slots: 0xffff_ffff },
  }
}

pub fn union(a: Selection, b: Selection) -> Selection {
  tested claim every place: [Slot] { result.has(place) == (a.has(place) or b.has(place)) }

  if a.runs.is_empty() { return b }
  if b.runs.is_empty() { return a }

  var builder = Builder.new(a.runs.size + b.runs.size)
  builder.add_union(a.runs, b.runs)
  Selection { outline: Outline.of(builder.runs), runs: take builder.runs }
}

pub fn intersection(a: Selection, b: Selection) -> Selection {
  tested claim every place: [Slot] { result.has(place) == (a.has(place) and b.has(place)) }

  var builder = Builder.new(a.runs.size + b.runs.size)
  builder.add_intersection(a.runs, b.runs)
  Selection { outline: Outline.of(builder.runs), runs: take builder.runs }
}

// These use up their selections. They merge by halves, so that a long list doesn't copy the growing
// result once for each item.
pub fn union_of(edit selections: [Selection]) -> Selection {
  tested claim every place: [Slot] {
    place.size == 0 or result.has(place) == any each in old selections { each.has(place) }
  }

  if selections.is_empty() { return nothing() }
  if selections.size == 1 { return replace(edit selections[0], nothing()) }
  half = selections.size / 2
  first = union_of(edit selections[..half])
  union(first, union_of(edit selections[half..]))
}

pub fn intersection_of(edit selections: [Selection]) -> Selection {
  tested claim every place: [Slot] {
    result.has(place) == every each in old selections { each.has(place) }
  }

  if selections.is_empty() { return everything() }
  if selections.size == 1 { return replace(edit selections[0], nothing()) }
  half = selections.size / 2
  first = intersection_of(edit selections[..half])
  intersection(first, intersection_of(edit selections[half..]))
}

// Each pass adds the slots from `start` to the next place where a run begins or ends.
fn Builder.add_union(edit self, first: [Run], second: [Run]) {
  var a = first, b = second, done: Size = 0
  while not a.is_empty() and not b.is_empty() {
    (a_start, b_start) = (max(a[0].start, done), max(b[0].start, done))
    if a_start < b_start {
      done = min(a[0].end, b_start)
      @add_copy(a, a_start, done)
    } else if b_start < a_start {
      done = min(b[0].end, a_start)
      @add_copy(b, b_start, done)
    } else {
      done = min(a[0].end, b[0].end)
      if a[0].is_whole or b[0].is_whole {
        @add_whole(a_start, done)
      } else {
        opened = @open(a_start, done)
        @add_union(inner_runs(a), inner_runs(b))
        @close(opened, keeps_empty: true)
      }
    }

    if a[0].end <= done { a = later_runs(a) }
    if b[0].end <= done { b = later_runs(b) }
  }

  var rest = if a.is_empty() { b } else { a }
  while not rest.is_empty() {
    @add_copy(rest, max(rest[0].start, done), rest[0].end)
    rest = later_runs(rest)
  }
}

fn Builder.add_intersection(edit self, first: [Run], second: [Run]) {
  var a = first, b = second
  while not a.is_empty() and not b.is_empty() {
    (start, end) = (max(a[0].start, b[0].start), min(a[0].end, b[0].end))
    if start < end {
      if a[0].is_whole {
        @add_copy(b, start, end)
      } else if b[0].is_whole {
        @add_copy(a, start, end)
      } else {
        opened = @open(start, end)
        @add_intersection(inner_runs(a), inner_runs(b))
        @close(opened, keeps_empty: true)
      }
    }

    if a[0].end <= b[0].end { a = later_runs(a) } else { b = later_runs(b) }
  }
}
