// Applies a selection to a listing. Only the tables that it goes into are read. Whatever is wholly
// selected is moved without being looked at.

import ./block
import ./format { Damaged, Slot, header_size, max_size, offset_position }
import ./prefetch { lookahead }
import ./scan { Header, between, few, open, row, slot_range, slot_start }
import ./selection { Outline, Run, Selection, inner_runs, later_runs }

pub data NoRoom {}

NoRoom is Shown {
  fn text(self) -> Text { "the trimmed listing doesn't fit in the buffer" }
}

// The number of bytes that `write` needs.
pub fn measure(plan: Selection, listing: [u8]) -> Size fails Damaged {
  prefetch.tables(plan.runs, listing)
  measure_top(plan, listing)
}

// Writes the trimmed listing at the start of `output`, and returns its size.
pub inline fn write(plan: Selection, listing: [u8], edit output: [u8]) -> Size
    fails Damaged | NoRoom {
  if plan.outline.block_end > 0 {
    size = write_top_block(plan.outline, listing, edit output)
    if size > 0 { return size }
  }

  prefetch.tables(plan.runs, listing)
  write_top(plan, listing, edit output)
}

// `to_list` guesses at the room that it needs, since measuring takes nearly as long as writing.
// These sizes only decide how it gets that room.
const short_result = 128
const stack_result = 4096
const long_listing = 256 * 1024

// Returns what `write` writes.
pub inline fn to_list(plan: Selection, listing: [u8]) -> List<u8> fails Damaged {
  if plan.outline.block_end > 0 and listing.size > short_result {
    // A fixed size lets this go ahead while the listing is still on its way from memory.
    var output = List.filled(short_result, u8(0))
    size = write_top_block(plan.outline, listing, edit output)
    if size > 0 {
      output.truncate(size)
      return output
    }
  }

  to_list_of_any_size(plan, listing)
}

fn to_list_of_any_size(plan: Selection, listing: [u8]) -> List<u8> fails Damaged {
  prefetch.tables(plan.runs, listing)

  // Measuring is quick if only the top table is opened. A mask that keeps whatever it doesn't name
  // seldom has a small result.
  is_flat = plan.runs.all(run => run.is_whole)
  if not is_flat and listing.size > stack_result and plan.outline.slots >> 31 == 0 {
    var scratch = [u8(0); stack_result]
    size = write_top(plan, listing, edit scratch) catch NoRoom(_) { 0 }
    if size > 0 { return scratch[..size].list() }
  }

  is_measured = listing.size > if is_flat { short_result } else { long_listing }
  room = if is_measured { measure_top(plan, listing) } else { listing.size }
  var output = List.filled(room, u8(0))
  size = write_top(plan, listing, edit output) catch NoRoom(_) { panic("a result fits its room") }
  output.truncate(size)
  if not is_measured and room > short_result { output.shrink_to_fit() }
  output
}

inline fn measure_top(plan: Selection, listing: [u8]) -> Size fails Damaged {
  measure_table(plan.runs, plan.outline.slots, listing, 0, listing.size)
}

inline fn write_top(plan: Selection, listing: [u8], edit output: [u8]) -> Size
    fails Damaged | NoRoom {
  // No listing is larger than `max_size`, and so every offset in the result fits.
  write_table(
    plan.runs,
    plan.outline.slots,
    listing,
    0,
    listing.size,
    edit output.first_items(max_size),
  )
}

// Returns 0 if the listing is left to the general code.
simd fn write_top_block(outline: Outline, listing: [u8], edit output: [u8]) -> Size {
  prefetch.lines(listing, 0, 1, 3)
  block.write<few>(outline, listing, 0, listing.size, edit output) else 0
}

simd fn measure_table(runs: [Run], kept: u32, listing: [u8], at: Size, end: Size) -> Size
    fails Damaged {
  proved require at <= end <= listing.size
  claim if succeeds { result <= end - at }

  slot_count = trimmed_slot_count(runs, kept, listing, at, open(listing, at, end))
  var size: Size = grown(0, header_size(slot_count), end - at), rest = runs
  while rest is [run, ..] and run.start < slot_count {
    last = min(run.end, slot_count)
    if run.is_whole {
      block_size = slot_start(listing, at, last) - slot_start(listing, at, run.start)
      size = grown(size, block_size, end - at)
    } else {
      inner = inner_runs(rest)
      for slot in run.start..last {
        if slot + lookahead < last {
          prefetch.item(listing, slot_start(listing, at, slot + lookahead))
        }

        (from, to) = slot_range(listing, at, proof_only(end), slot)
        if block.measure(run.inner, listing, from, to) is some(measured) {
          size = grown(size, measured, end - at)
        } else if from < to {
          size = grown(size, measure_table(inner, run.inner.slots, listing, from, to), end - at)
        }
      }
    }

    rest = later_runs(rest)
  }

  size
}

inline fn grown(size: Size, more: Int, source_size: Size) -> Size {
  if more < 0 or more > source_size - size { panic("a table only loses bytes") }
  size + more
}

simd fn write_table(
  runs: [Run],
  kept: u32,
  listing: [u8],
  at: Size,
  end: Size,
  edit output: [u8],
) -> Size fails Damaged | NoRoom {
  proved require at <= end <= listing.size and output.size <= max_size
  claim if succeeds { result <= output.size }

  slot_count = trimmed_slot_count(runs, kept, listing, at, open(listing, at, end))
  var size = header_size(slot_count)
  if size > output.size { fail NoRoom {} }
  head = listing[at..at + size]

  output[0] = 0
  var next_slot: Slot = 0, rest = runs
  while next_slot < slot_count {
    invariant header_size(slot_count) <= size <= output.size

    [run, ..] = rest else panic("the last slot is in a run")
    (first, last) = (min(run.start, slot_count), min(run.end, slot_count))

    // The dropped slots before this run are empty.
    for slot in next_slot..first { output.store_le32(offset_position(slot), u32(size)) }
    next_slot = last

    if run.is_whole {
      (from, to) = (offset(head, first), offset(head, last))
      block = between(listing, at, from, to)
      if block.size > output.size - size { fail NoRoom {} }

      // Every value in the block moves toward the front by the same distance.
      distance = from -% u32(size)
      for slot in first..last {
        output.store_le32(offset_position(slot), offset(head, slot) -% distance)
      }

      output[size..size + block.size].copy_from(block)
      size += block.size
      rest = rest[1..]
    } else {
      inner = inner_runs(rest)
      outline = run.inner
      for slot in first..last {
        invariant header_size(slot_count) <= size <= output.size

        output.store_le32(offset_position(slot), u32(size))
        if slot + lookahead < last { prefetch.item(listing, at + offset(head, slot + lookahead)) }

        (from, to) = slot_range(listing, at, proof_only(end), slot)
        if outline.block_end > 0
            and block.write<row>(outline, listing, from, to, edit output[size..]) is some(written) {
          size += written
          if written > 64 { prefetch.stream(listing, from) }
        } else if from < to {
          size += write_table(inner, outline.slots, listing, from, to, edit output[size..])
        }
      }

      rest = later_runs(rest)
    }
  }

  output.store_le32(offset_position(slot_count), u32(size))
  size
}

// A table ends at its last slot that isn't empty, so this finds the last one that's both present
// and kept.
inline fn trimmed_slot_count(
  runs: [Run],
  kept: u32,
  listing: [u8],
  at: Size,
  source: Header,
) -> Slot {
  if source.slot_count <= few { return (source.present & kept).bit_width() }
  last_kept(runs, listing, at, source.slot_count)
}

fn last_kept(runs: [Run], listing: [u8], at: Size, slot_count: Slot) -> Slot {
  proved require at + header_size(slot_count) <= listing.size
  claim result <= slot_count

  var count: Slot = 0, rest = runs
  while rest is [run, ..] and run.start < slot_count {
    for slot in reverse run.start..min(run.end, slot_count) {
      if slot_start(listing, at, slot) == slot_start(listing, at, slot + 1) { continue }
      count = slot + 1
      break
    }

    rest = later_runs(rest)
  }

  count
}

inline fn offset(head: [u8], slot: Slot) -> u32 { head.load_le32(offset_position(slot)) }
