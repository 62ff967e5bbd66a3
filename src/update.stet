// Updates a stored listing from a listing of changes. Only the tables that the selection goes into
// are read. Everything else is moved in blocks, from the changes if it's selected and from the
// stored listing if it isn't.

import ./check { check_listing }
import ./format { Damaged, Encoded, Slot, Table, header_size, max_size, offset_position }
import ./selection { Run, Selection, inner_runs, later_runs, no_end }
import ./shape { Shape }

// Says which input of an update has the damage.
pub type DamagedInput = changes(Damaged) | stored(Damaged)

DamagedInput is Shown {
  fn text(self) -> Text {
    match self {
      :changes(damaged) => "the changes are damaged: {damaged}"
      :stored(damaged) => "the stored listing is damaged: {damaged}"
    }
  }
}

pub data ResultTooLarge {}

ResultTooLarge is Shown {
  fn text(self) -> Text { "the updated listing would be 4 GiB or more" }
}

// The size of the updated listing. This does all of an update's checking.
pub fn measure(plan: Selection, root: Shape, stored: [u8], changes: [u8]) -> Size
    fails DamagedInput | ResultTooLarge {
  check_listing(root, changes) catch Damaged(damaged) { fail DamagedInput.changes(damaged) }

  // Further down, a table with no bytes is absent, but a listing has to be there.
  if stored.is_empty() {
    fail DamagedInput.stored(Damaged { at: 0, damage: :wrong_type })
  }

  size = measure_table(plan.runs, Encoded { bytes: stored }, changes) catch Damaged(damaged) {
    fail DamagedInput.stored(damaged)
  }

  if size > max_size { fail ResultTooLarge {} }
  size
}

// The size of a table that's kept in part, which is 0 if the update removes it.
fn measure_table(runs: [Run], stored: Encoded, changes: [u8]) -> Size fails Damaged {
  if not stored.bytes.is_empty() { _ = Table.open(stored) }

  (in_stored, in_changes) = (Source.of(stored.bytes), Source.of(changes))
  width = max(in_stored.slot_count, in_changes.slot_count)
  var rest = runs, done: Slot = 0, slot_count: Slot = 0, values: Size = 0
  while done < width {
    span = first_span(rest, done, width)
    if span.origin is :both {
      for slot in done..span.end {
        inside = Encoded { bytes: in_stored.field(slot), at: stored.at + in_stored.offset(slot) }

        // allow(deep-input): runs are no deeper than their schema.
        size = measure_table(span.inner, inside, in_changes.field(slot))
        values += size
        if size > 0 { slot_count = slot + 1 }
      }
    } else {
      source = if span.origin is :changes { in_changes } else { in_stored }
      values += source.block(done, span.end).size
      slot_count = source.end_of_present(done, span.end) else slot_count
    }

    (done, rest) = (span.end, span.later)
  }

  if slot_count == 0 and changes.is_empty() { 0 } else { header_size(slot_count) + values }
}

// Writes the updated listing, into exactly the room that `measure` asked for.
pub fn write(plan: Selection, stored: [u8], changes: [u8], edit output: [u8]) {
  _ = write_table(plan.runs, stored, changes, edit output)
}

// Writes a table that's kept in part at the start of `output`, and returns its size.
fn write_table(runs: [Run], stored: [u8], changes: [u8], edit output: [u8]) -> Size {
  slot_count = updated_slot_count(runs, stored, changes)
  if slot_count == 0 and changes.is_empty() { return 0 }

  (in_stored, in_changes) = (Source.of(stored), Source.of(changes))
  output[0] = 0
  var rest = runs, done: Slot = 0, size = header_size(slot_count)
  while done < slot_count {
    span = first_span(rest, done, slot_count)
    if span.origin is :both {
      for slot in done..span.end {
        output.store_le32(offset_position(slot), u32(size))

        // allow(deep-input): runs are no deeper than their schema.
        size += write_table(
          span.inner,
          in_stored.field(slot),
          in_changes.field(slot),
          edit output[size..],
        )
      }
    } else {
      source = if span.origin is :changes { in_changes } else { in_stored }
      size = write_block(source, done, span.end, size, edit output)
    }

    (done, rest) = (span.end, span.later)
  }

  output.store_le32(offset_position(slot_count), u32(size))
  size
}

// Moves the slots from `first` up to `end` as one block, to `size`. Returns where they end.
inline fn write_block(
  source: Source,
  first: Slot,
  end: Slot,
  size: Size,
  edit output: [u8],
) -> Size {
  from = source.offset(first)
  for slot in first..end {
    output.store_le32(offset_position(slot), u32(size + source.offset(slot) - from))
  }

  block = source.block(first, end)
  output[size..size + block.size].copy_from(block)
  size + block.size
}

// A table's values come after its offsets, so its last slot has to be found before they're written.
fn updated_slot_count(runs: [Run], stored: [u8], changes: [u8]) -> Slot {
  (in_stored, in_changes) = (Source.of(stored), Source.of(changes))
  width = max(in_stored.slot_count, in_changes.slot_count)
  var rest = runs, done: Slot = 0, slot_count: Slot = 0
  while done < width {
    span = first_span(rest, done, width)
    if span.origin is :both {
      for slot in reverse done..span.end {
        // A table that the changes lack stays only for the stored fields that are left in it.
        // allow(deep-input): runs are no deeper than their schema.
        if in_changes.field(slot).is_empty()
            and updated_slot_count(span.inner, in_stored.field(slot), []) == 0 {
          continue
        }

        slot_count = slot + 1
        break
      }
    } else {
      source = if span.origin is :changes { in_changes } else { in_stored }
      slot_count = source.end_of_present(done, span.end) else slot_count
    }

    (done, rest) = (span.end, span.later)
  }

  slot_count
}

// Which input a slot's value comes from.
type Origin = stored | changes | both

// Neighboring slots that have the same origin, up to `end`. If that's both, each is a table that's
// updated by the `inner` runs. `later` has the runs of the slots after it.
data Span { end: Slot, origin: Origin, inner: [Run], later: [Run] }

// The span that starts at `done`, which is the first of the runs or the gap before it.
inline fn first_span(rest: [Run], done: Slot, width: Slot) -> Span {
  start = rest.first()?.start else no_end
  if done < start {
    return Span { end: min(start, width), origin: :stored, inner: [], later: rest }
  }

  Span {
    end: min(rest[0].end, width),
    origin: if rest[0].is_whole { :changes } else { :both },
    inner: inner_runs(rest),
    later: later_runs(rest),
  }
}

// A table in one of the inputs, whose offsets have been checked. One that's absent has no bytes.
// Either input's table may be the shorter, so the slots past its end can be read, and are empty.
type Source { bytes: [u8], slot_count: Slot }

inline fn Source.of(bytes: [u8]) -> Source {
  if bytes.is_empty() { return Source { bytes, slot_count: 0 } }
  Source { bytes, slot_count: (Int(bytes.load_le32(offset_position(0))) - header_size(0)) / 4 }
}

inline fn Source.offset(self, slot: Slot) -> Size {
  if slot < @slot_count { Int(@bytes.load_le32(offset_position(slot))) } else { @bytes.size }
}

// The values of the slots from `first` up to `end`.
inline fn Source.block(self, first: Slot, end: Slot) -> [u8] {
  @bytes[@offset(first)..@offset(end)]
}

inline fn Source.field(self, slot: Slot) -> [u8] { @block(slot, slot + 1) }

// One more than the last slot from `first` up to `end` that's present, if any is.
inline fn Source.end_of_present(self, first: Slot, end: Slot) -> Slot? {
  for slot in reverse first..end {
    if @offset(slot) < @offset(slot + 1) { return slot + 1 }
  }

  none
}
