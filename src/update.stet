// Updates a stored listing from a listing of changes. Only the tables that the selection goes into
// are read. Everything else is moved in blocks, from the changes if it's selected and from the
// stored listing if it isn't.

import ./check { check_listing }
import ./format { Damaged, Encoded, Slot, Table, header_size, max_size, offset_position }
import ./selection { Run, Selection, inner_runs, later_runs, no_end }
import ./shape { Shape }

// Says which input of an update has the damage.
pub type DamagedInput = changes(Damaged) | stored(Damaged)

DamagedInput is Shown {
  fn text(self) -> Text {
    match self {
      :changes(damaged) => "the changes are damaged: {damaged}"
      :stored(damaged) => "the stored listing is damaged: {damaged}"
    }
  }
}

pub data ResultTooLarge {}

ResultTooLarge is Shown {
  fn text(self) -> Text { "the updated listing would be 4 GiB or more" }
}

// The size of the updated listing. This does all of an update's checking.
pub fn measure(plan: Selection, root: Shape, stored: [u8], changes: [u8]) -> Size
    fails DamagedInput | ResultTooLarge {
  check_listing(root, changes) catch Damaged(damaged) { fail DamagedInput.changes(damaged) }

  // Further down, a table with no bytes is absent, but a listing has to be there.
  if stored.is_empty() {
    fail DamagedInput.stored(Damaged { at: 0, damage: :wrong_type })
  }

  size = measure_table(plan.runs, Encoded { bytes: stored }, changes) catch Damaged(damaged) {
    fail DamagedInput.stored(damaged)
  }

  if size > max_size { fail ResultTooLarge {} }
  size
}

// The size of a table that's kept in part, which is 0 if the update removes it.
fn measure_table(runs: [Run], stored: Encoded, changes: [u8]) -> Size fails Damaged {
  if not stored.bytes.is_empty() { _ = Table.open(stored) }

  (in_stored, in_changes) = (Source.of(stored.bytes), Source.of(changes))
  width = max(in_stored.slot_count, in_changes.slot_count)
  var rest = runs, done: Slot = 0, slot_count: Slot = 0, values: Size = 0
  while done < width {
    span = first_span(rest, done, width)
    if span.origin is :both {
      for slot in done..span.end {
        inside = Encoded { bytes: in_stored.field(slot), at: stored.at + in_stored.offset(slot) }

        // allow(deep-input): runs are no deeper than their schema.
        size = measure_table(span.inner, inside, in_changes.field(slot))
        values += size
        if size > 0 { slot_count = slot + 1 }
      }
    } else {
      source = if span.origin is :changes { in_changes } else { in_stored }
      values += source.block(done, span.end).size
      slot_count = source.end_of_present(done, span.end) else slot_count
    }

    (done, rest) = (span.end, span.later)
  }

  if slot_count == 0 and changes.is_empty() { 0 } else { header_size(slot_count) + values }
}

// Which input a slot's value comes from.
type Origin = stored | changes | both

// Neighboring slots that have the same origin, up to `end`. If that's both, each is a table that's
// updated by the `inner` runs. `later` has the runs of the slots after it.
data Span { end: Slot, origin: Origin, inner: [Run], later: [Run] }

// The span that starts at `done`, which is the first of the runs or the gap before it.
inline fn first_span(rest: [Run], done: Slot, width: Slot) -> Span {
  start = rest.first()?.start else no_end
  if done < start {
    return Span { end: min(start, width), origin: :stored, inner: [], later: rest }
  }

  Span {
    end: min(rest[0].end, width),
    origin: if rest[0].is_whole { :changes } else { :both },
    inner: inner_runs(rest),
    later: later_runs(rest),
  }
}

// A table in one of the inputs, whose offsets have been checked. One that's absent has no bytes.
// Either input's table may be the shorter, so the slots past its end can be read, and are empty.
type Source { bytes: [u8], slot_count: Slot }

inline fn Source.of(bytes: [u8]) -> Source {
  if bytes.is_empty() { return Source { bytes, slot_count: 0 } }
  Source { bytes, slot_count: (Int(bytes.load_le32(offset_position(0))) - header_size(0)) / 4 }
}

inline fn Source.offset(self, slot: Slot) -> Size {
  if slot < @slot_count { Int(@bytes.load_le32(offset_position(slot))) } else { @bytes.size }
}

// The values of the slots from `first` up to `end`.
inline fn Source.block(self, first: Slot, end: Slot) -> [u8] {
  @bytes[@offset(first)..@offset(end)]
}

inline fn Source.field(self, slot: Slot) -> [u8] { @block(slot, slot + 1) }

// One more than the last slot from `first` up to `end` that's present, if any is.
inline fn Source.end_of_present(self, first: Slot, end: Slot) -> Slot? {
  for slot in reverse first..end {
    if @offset(slot) < @offset(slot + 1) { return slot + 1 }
  }

  none
}
