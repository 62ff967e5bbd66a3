// Applies a selection to a listing. Only the tables that it goes into are read. Whatever is wholly
// selected is moved without being looked at.

import hint
import ./block
import ./format { Damaged, Slot, header_size, offset_position }
import ./scan { Header, few, open, row, slot_start }
import ./selection { Outline, Run, Selection, inner_runs, later_runs }

pub data NoRoom {}

NoRoom is Shown {
  fn text(self) -> Text { "the trimmed listing doesn't fit in the buffer" }
}

// The number of bytes that `write` needs.
pub fn measure(plan: Selection, listing: [u8]) -> Size fails Damaged {
  measure_table(plan.runs, plan.outline.slots, listing, 0, listing.size)
}

// Writes the trimmed listing at the start of `output`, and returns its size.
pub inline fn write(plan: Selection, listing: [u8], edit output: [u8]) -> Size
    fails Damaged | NoRoom {
  if plan.outline.block_end > 0 {
    size = write_top_block(plan.outline, listing, edit output)
    if size > 0 { return size }
  }

  write_table(plan.runs, plan.outline.slots, listing, 0, listing.size, edit output)
}

// Returns 0 if the listing is left to the general code.
simd fn write_top_block(outline: Outline, listing: [u8], edit output: [u8]) -> Size {
  block.write<few>(outline, listing, 0, listing.size, edit output) else 0
}

simd fn measure_table(runs: [Run], kept: u32, listing: [u8], at: Size, end: Size) -> Size
    fails Damaged {
  slot_count = trimmed_slot_count(runs, kept, listing, at, open(listing, at, end))
  var size = header_size(slot_count), rest = runs
  while rest is [run, ..] and run.start < slot_count {
    last = min(run.end, slot_count)
    if run.is_whole {
      size += slot_start(listing, at, last) - slot_start(listing, at, run.start)
    } else {
      inner = inner_runs(rest)
      for slot in run.start..last {
        (from, to) = (slot_start(listing, at, slot), slot_start(listing, at, slot + 1))
        if from < to {
          size += measure_table(inner, run.inner.slots, listing, from, to)
        }
      }
    }

    rest = later_runs(rest)
  }

  size
}

simd fn write_table(
  runs: [Run],
  kept: u32,
  listing: [u8],
  at: Size,
  end: Size,
  edit output: [u8],
) -> Size fails Damaged | NoRoom {
  slot_count = trimmed_slot_count(runs, kept, listing, at, open(listing, at, end))
  var size = header_size(slot_count)
  if size > output.size { fail NoRoom {} }

  output[0] = 0
  var next_slot = 0, rest = runs
  while rest is [run, ..] and run.start < slot_count {
    last = min(run.end, slot_count)

    // The dropped slots before this run are empty.
    for slot in next_slot..run.start { output.store_le32(offset_position(slot), u32(size)) }
    next_slot = last

    if run.is_whole {
      (from, to) = (slot_start(listing, at, run.start), slot_start(listing, at, last))
      if to - from > output.size - size { fail NoRoom {} }
      output[size..size + to - from].copy_from(listing[from..to])

      // Every value in the block moves toward the front by the same distance.
      for slot in run.start..last {
        output.store_le32(offset_position(slot), u32(slot_start(listing, at, slot) - from + size))
      }

      size += to - from
    } else {
      inner = inner_runs(rest)
      if run.inner.block_end > 0 {
        var slot = run.start
        while slot < last {
          (slot, size) = write_blocks(run.inner, listing, at, slot, last, edit output, size)
          if slot < last {
            (from, to) = (slot_start(listing, at, slot), slot_start(listing, at, slot + 1))
            if from < to {
              size += write_table(inner, run.inner.slots, listing, from, to, edit output[size..])
            }

            slot += 1
          }
        }
      } else {
        for slot in run.start..last {
          output.store_le32(offset_position(slot), u32(size))
          (from, to) = (slot_start(listing, at, slot), slot_start(listing, at, slot + 1))
          if from < to {
            size += write_table(inner, run.inner.slots, listing, from, to, edit output[size..])
          }
        }
      }
    }

    rest = later_runs(rest)
  }

  output.store_le32(offset_position(slot_count), u32(size))
  size
}

// Trims the slots from `start` up to `end` for as long as `block.write` can. Returns the slot that
// it stopped at, whose offset is written, and the size so far.
simd fn write_blocks(
  outline: Outline,
  listing: [u8],
  at: Size,
  start: Slot,
  end: Slot,
  edit output: [u8],
  written: Size,
) -> (Slot, Size) {
  hint.no_inline()

  source = listing[at..]
  var size = written
  for slot in start..end {
    output.store_le32(offset_position(slot), u32(size))
    (from, to) = (slot_start(source, 0, slot), slot_start(source, 0, slot + 1))
    size += block.write<row>(outline, source, from, to, edit output[size..])
      else return (slot, size)
  }

  (end, size)
}

// A table ends at its last slot that isn't empty, so this finds the last one that's both present
// and kept.
inline fn trimmed_slot_count(
  runs: [Run],
  kept: u32,
  listing: [u8],
  at: Size,
  source: Header,
) -> Slot {
  if source.slot_count <= few { return (source.present & kept).bit_width() }
  last_kept(runs, listing, at, source.slot_count)
}

fn last_kept(runs: [Run], listing: [u8], at: Size, slot_count: Slot) -> Slot {
  hint.no_inline()
  var count: Slot = 0, rest = runs
  while rest is [run, ..] and run.start < slot_count {
    for slot in reverse run.start..min(run.end, slot_count) {
      if slot_start(listing, at, slot) == slot_start(listing, at, slot + 1) { continue }
      count = slot + 1
      break
    }

    rest = later_runs(rest)
  }

  count
}
