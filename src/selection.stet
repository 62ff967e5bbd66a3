// Sets of places in a listing, as the moves that trim it. A place is named by the slots that lead
// to it from the top.
//
// A selection is a flat list of runs, so that it takes one allocation and a subtree is copied as a
// block. A table's runs are in order and don't overlap, and a slot that's in none of them is
// dropped. A run that goes into its slots is followed at once by its inner runs.
//
// This file says what runs mean. Its parts make them, each by a Builder: from a path, by merging
// selections, or as a complement.

part builder, complement, matching, merging
part proofs/builder, proofs/complement, proofs/kept, proofs/matching, proofs/merging, proofs/runs

import ./budget { Budget, TooLarge, max_runs, max_states }
import ./format { Place, Slot }
import ./path { Link, Pattern, Step, links_cover }
import ./shape { Shape, count_tables, find_field, shape_at, slots_are_smaller }

// One more than any slot.
pub const no_end = 1 << 32

// The slots from `start` up to `end`.
pub data Run {
  start: Size,
  end: Size,
  // How many tables are above this one.
  depth: u32,
  // If this is false, each slot is a table that's trimmed by the inner runs. It stays even if there
  // are none. Applying two masks in turn leaves such tables, so their intersection has to as well.
  is_whole: Bool,
  // How many of the runs that follow are inside this one, at any depth.
  inner_size: Size = 0,
  inner: Outline = Outline {},
}

// What trimming needs to know about a table's runs, without going through them.
pub data Outline {
  // A bit for each of the first 32 slots that's in a run.
  slots: u32 = 0,
  // A table with from `block_end` to `block_limit` slots keeps only one block, of the slots from
  // `block_start` up to `block_end`. These are 0 unless the first run is whole and ends early.
  block_start: BlockBound = 0,
  block_end: BlockBound = 0,
  block_limit: u8 = 0,
}

// The order means nothing. It lets selections be sorted.
pub Run is Ordered
pub Outline is Ordered

// `block.write` writes a table's offsets in two groups of four, and eight offsets bound seven
// slots.
const max_block_end = 7

pub type BlockBound = u8 where it <= max_block_end

// Whether the runs seem to go on to the last slot, as those of a wildcard or an exclusion do. Few
// paths name the last slot that has a bit, so this guesses by that, and may only affect speed.
pub inline fn Outline.seems_open_ended(self) -> Bool { @slots >> 31 == 1 }

pub type Selection { pub readonly runs: List<Run>, pub readonly outline: Outline }
  claim are_in_order(@runs, depth: 0, from: 0, to: no_end)
  claim @outline.describes(@runs)

// Whether these are one table's runs, with their inner runs, for slots from `from` up to `to`.
pub spec fn are_in_order(runs: [Run], depth: Int, from: Int, to: Int) -> Bool {
  decreases runs.size
  claim if result { from <= to }

  if runs.size == 0 { return from <= to }
  run = runs[0]
  from <= run.start < run.end
    and run.depth == depth
    and run.inner_size < (if run.is_whole { 1 } else { runs.size })
    and (run.is_whole or run.inner.describes(runs[1..1 + run.inner_size]))
    and are_in_order(runs[1..1 + run.inner_size], depth + 1, 0, no_end)
    and are_in_order(runs[1 + run.inner_size..], depth, run.end, to)
}

pub spec fn Outline.describes(self, runs: [Run]) -> Bool {
  opaque

  (every slot in 0..32 {
    has_bit32(@slots, slot) == (kept_of(runs, slot) is not :nothing)
  })
    and (@block_end == 0
      or (@block_start < @block_end and every slot in 0..Int(@block_limit) {
        kept_of(runs, slot)
          == if @block_start <= slot < @block_end { Kept.everything } else { Kept.nothing }
      }))
}

// What runs mean: how much of a value they keep. With `part`, it's a table that's trimmed by these
// runs.
pub spec type Kept = nothing | everything | part(List<Run>)

// What a table's runs keep of one slot.
pub spec fn kept_of(runs: [Run], slot: Int) -> Kept {
  decreases runs.size

  if runs.size == 0 or runs[0].inner_size >= runs.size { return :nothing }
  if runs[0].start <= slot < runs[0].end { return kept_by_first(runs) }
  kept_of(runs[1 + runs[0].inner_size..], slot)
}

pub spec fn kept_by_first(runs: [Run]) -> Kept {
  if runs.size == 0 or runs[0].inner_size >= runs.size { return :nothing }
  if runs[0].is_whole { :everything } else { :part(runs[1..1 + runs[0].inner_size]) }
}

pub spec fn Kept.of_slot(self, slot: Int) -> Kept {
  if self is :part(runs) { kept_of(runs, slot) } else { self }
}

pub spec fn Kept.at(self, place: Place) -> Kept {
  if self is :part(runs) and place is :inside(slot, rest) {
    kept_of(runs, slot).at(rest)
  } else {
    self
  }
}

// Whether the place is kept, even if not everything in it is.
pub spec fn Kept.has(self, place: Place) -> Bool { @at(place) is not :nothing }

// Whether nothing is left out, at any depth.
pub spec fn Kept.has_all(self) -> Bool {
  every place: Place { @has(place) }
}

// Whether the value at the place is read as a table, and rebuilt.
pub spec fn Kept.opens(self, place: Place) -> Bool { @at(place) is :part(_) }

pub spec fn Selection.kept(self) -> Kept { :part(@runs) }

pub spec fn Selection.has(self, place: Place) -> Bool { @kept().has(place) }

pub spec fn Selection.opens(self, place: Place) -> Bool { @kept().opens(place) }

// Whether only places that the schema has tables at are opened.
pub spec fn Kept.fits(self, shape: Shape) -> Bool {
  every place: Place { not @opens(place) or shape_at(shape, place).is_table() }
}

pub spec fn Selection.fits(self, root: Shape) -> Bool { @kept().fits(root) }

pub spec fn Selection.is_paid_for(self, before: Budget, after: Budget) -> Bool {
  @runs.size <= before.room - after.room
}

// The runs inside the first of `runs`.
pub inline fn inner_runs(runs: [Run]) -> [Run] {
  proved require runs.size > 0 and runs[0].inner_size < runs.size

  runs.slice(1, 1 + runs[0].inner_size) else panic("a run is followed by its inner runs")
}

// The runs of the same table that come after the first of `runs`.
pub inline fn later_runs(runs: [Run]) -> [Run] {
  proved require runs.size > 0 and runs[0].inner_size < runs.size

  runs[1 + inner_runs(runs).size..]
}

// Whether a table's runs keep all of it.
inline fn has_every_slot(runs: [Run]) -> Bool {
  runs is [only] and only.is_whole and only.start == 0 and only.end == no_end
}

fn Outline.of(runs: [Run], depth: ProofOnly<Size>) -> Outline {
  proved require are_in_order(runs, depth, 0, no_end)
  claim result.describes(runs)

  var bits: u64 = 0, rest = runs
  spec var done = 0
  while rest is [run, ..] and run.start < 32 {
    invariant are_left(rest, runs, depth, done)
    invariant every slot in 0..32 {
      has_bit(bits, slot) == (slot < done and kept_of(runs, slot) is not :nothing)
    }

    decreases rest.size

    proof first_run(rest, runs, depth, done)
    spec done = run.end
    bits |= (u64(1) << min(run.end, 32)) -% (u64(1) << run.start)
    rest = later_runs(rest)
  }

  proof first_run(rest, runs, depth, done)
  proof first_run(runs, runs, depth, 0)
  proof if runs.size > 0 and runs[0].is_whole { first_run(runs[1..], runs, depth, runs[0].end) }
  slots = u32.wrap(bits)
  if runs is [first, ..] and first.is_whole and first.start < first.end <= max_block_end {
    block_limit = u8(min(runs.get(1)?.start else no_end, 255))
    Outline { slots, block_start: u8(first.start), block_end: u8(first.end), block_limit }
  } else {
    Outline { slots }
  }
}

fn nothing() -> Selection {
  claim result.runs.size == 0 and every place: Place { result.has(place) == (place is :here) }

  Selection { runs: [], outline: Outline {} }
}

fn everything(edit budget: Budget) -> Selection fails TooLarge {
  claim if succeeds {
    result.is_paid_for(old budget, budget) and every place: Place {
      result.has(place) and result.opens(place) == (place is :here)
    }
  }

  budget.hold(1)
  runs: List<Run> = [Run { start: 0, end: no_end, depth: 0, is_whole: true }]
  outline = Outline { slots: 0xffff_ffff }
  Selection { runs, outline }
}

pub inline fn copy_of(selection: Selection, edit budget: Budget) -> Selection fails TooLarge {
  budget.work(selection.runs.size)
  budget.hold(selection.runs.size)
  selection
}
